// Works out the pieces that an amendment's changes come to: the changed values, and all that's
// calculated from them.
import graph
import ./amendment { Change }
import ./calendar { Day, Period }
import ./formula { Formula, Name, Value }
import ./tables { Entry, Piece, Table }
import ./timeline { Timeline }

pub type Problem = circular(Day, List<Name>) | incalculable(Day, Name, formula.Problem)

pub Problem is Shown {
  fn text(self) -> Text {
    match self {
      :circular(day, names) =>
        "on {day}, a value is calculated from itself, by way of {names.join(", ")}"
      :incalculable(day, name, reason) => "on {day}, {name} is invalid: {reason}"
    }
  }
}

// A table, with new definitions laid over it. A value is *stale* on a day if it's changed then, or
// is calculated from one that's stale. `results` has those days for each value that's been done.
type Overlay {
  published: read Table,
  changed: Map<Name, Timeline<Formula>>,
  results: Map<Name, Timeline<Value>> = Map(),
}

// Returns a piece for each period in which a value's definition or result is different after the
// changes, in order of name and then date. No two changes may define one value on the same day.
pub fn pieces_for(published: Table, changes: [Change]) -> List<Piece> {
  days = extent(changes) else return []
  var overlay = Overlay(published, changes), pieces = Map<Name, List<Piece>>()

  // Each group is cut only at its own dates and its inputs', and not at those of unrelated values.
  for group in overlay.groups() {
    var rest = days
    loop {
      stale = overlay.stale_in_order(group, rest.first)
      period = overlay.steady_part(group, stale, rest)
      for name in stale {
        entry = overlay.calculate(name, period.first)
        overlay.add_result(name, period, entry.value)
        if published.on(name, period.first) == entry { continue }
        add_or_extend(edit pieces.get_or_insert(name, []), Piece { name, period, entry })
      }

      rest = rest.after(period) else break
    }
  }

  pieces.keys().sorted().flat_map(name => pieces[name])
}

// Returns the days from the first that a change names to the last.
fn extent(changes: [Change]) -> Period? {
  Period {
    first: try changes.map(change => change.period.first).min(),
    last: try changes.map(change => change.period.last).max(),
  }
}

fn add_or_extend(edit pieces: List<Piece>, take piece: Piece) {
  if edit pieces.last() is some(previous)
      and previous.period.last + 1 == piece.period.first
      and previous.entry == piece.entry {
    previous.period = Period { first: previous.period.first, last: piece.period.last }
  } else {
    pieces.push(piece)
  }
}

fn Overlay.new(published: Table, changes: [Change]) -> Overlay {
  var changed = Map<Name, Timeline<Formula>>()
  for change in changes {
    changed.get_or_insert(change.name, Timeline.empty()).splice(change.period, change.formula)
  }

  Overlay { published, changed }
}

fn Overlay.formula_on(self, name: Name, day: Day) -> read Formula? {
  if @changed.get(name)?.on(day) is some(formula) { return formula }
  (try @published.on(name, day)).formula
}

fn Overlay.inputs_on(self, name: Name, day: Day) -> Set<Name> {
  @formula_on(name, day)?.inputs() else Set()
}

// Returns the values that the changes can affect, each after those that it's ever calculated from.
// Values that use each other, as they may on different days, share a group. Any other is alone.
fn Overlay.groups(self) -> List<Set<Name>> {
  var users = Users()
  for name, line in @published.timelines {
    for span in line.spans { add_user(edit users, name, span.item.formula) }
  }

  for name, line in @changed {
    for span in line.spans { add_user(edit users, name, span.item) }
  }

  (affected, uses) = affected_by(@changed.keys(), users)
  graph.strongly_connected_components(affected, uses).map(group => Set.of(group))
}

// The values whose formulas use each one.
type Users = Map<Name, Set<Name>>

fn add_user(edit users: Users, name: Name, formula: Formula) {
  for input in formula.inputs() { users.get_or_insert(input, Set()).add(name) }
}

// Returns `sources` and all that's calculated from them, and each (user, input) pair among those.
fn affected_by(sources: [Name], users: Users) -> (List<Name>, List<(Name, Name)>) {
  affected = graph.reachable(sources, name => users.get(name)?.keys() else []).keys()
  var uses = List<(Name, Name)>()
  for input in affected {
    for user in users.get(input) else continue { uses.push((user, input)) }
  }

  (affected, uses)
}

// Returns the group's values that are stale on `day`, each after those that it's calculated from.
fn Overlay.stale_in_order(self, group: Set<Name>, day: Day) -> List<Name> {
  var sources = List<Name>(), users = Users()
  for name in group {
    inputs = @inputs_on(name, day)
    if @changed.get(name)?.on(day) is not none
        or inputs.any(input => @results.get(input)?.on(day) is not none) {
      sources.push(name)
    }

    for input in inputs {
      if group.has(input) { users.get_or_insert(input, Set()).add(name) }
    }
  }

  (stale, uses) = affected_by(sources, users)
  match graph.dependency_order(stale, uses) {
    :sorted(names) => names
    :cycle(names) => fail Problem.circular(day, names)
  }
}

// Returns `period` for as long as the same values of the group are stale, with the same results.
fn Overlay.steady_part(self, group: Set<Name>, stale: [Name], period: Period) -> Period {
  var part = period
  for name in group {
    part = first_part(@changed, name, @published.first_part(name, part))
    for input in @inputs_on(name, part.first) { part = first_part(@results, input, part) }
  }

  for name in stale {
    for input in @inputs_on(name, part.first) { part = @published.first_part(input, part) }
  }

  part
}

// Returns `period` as far as the first place where the value's timeline changes.
fn first_part<T>(timelines: Map<Name, Timeline<T>>, name: Name, period: Period) -> Period {
  line = timelines.get(name) else return period
  Period { first: period.first, last: min(period.last, line.steady_until(period.first)) }
}

fn Overlay.calculate(self, name: Name, day: Day) -> Entry {
  formula = @formula_on(name, day) else panic("a stale value has a formula")
  var inputs = Map<Name, Value>()
  for input in formula.inputs() {
    if @results.get(input)?.on(day) is some(value) {
      inputs[input] = value
    } else if @published.on(input, day) is some(entry) {
      inputs[input] = entry.value
    }
  }

  value = formula.calculate(inputs) catch reason { fail Problem.incalculable(day, name, reason) }
  Entry { formula, value }
}

// A result that stays the same is kept as one span, so its users needn't be calculated again.
fn Overlay.add_result(edit self, name: Name, period: Period, value: Value) {
  edit line = @results.get_or_insert(name, Timeline.empty())
  var first = period.first
  if line.spans.last() is some(previous)
      and previous.period.last + 1 == period.first
      and previous.item == value {
    first = previous.period.first
  }

  line.splice(Period { first, last: period.last }, value)
}
