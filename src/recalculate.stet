// Works out the pieces that an amendment's changes come to: the changed values, and all that's
// calculated from them.
import graph
import ./amendment { Change }
import ./calendar { Day, Period }
import ./formula { Formula, Name, Value }
import ./tables { Entry, Piece, Table }
import ./timeline { Timeline }

pub type Problem = circular(Day, List<Name>) | incalculable(Day, Name, formula.Problem)

pub Problem is Shown {
  fn text(self) -> Text {
    match self {
      :circular(day, names) =>
        "on {day}, a value is calculated from itself, by way of {names.join(", ")}"
      :incalculable(day, name, reason) => "on {day}, {name} is invalid: {reason}"
    }
  }
}

// A table, with new definitions laid over it.
type Overlay {
  published: read Table,
  changed: Map<Name, Timeline<Formula>>,
  users: Map<Name, Set<Name>>,  // the values whose published formulas use each one, on any day
}

// Returns a piece for each period in which a value's definition or result is different after the
// changes, in order of name and then date. No two changes may define one value on the same day.
pub fn pieces_for(published: Table, changes: [Change]) -> List<Piece> {
  overlay = Overlay(published, changes)
  var pieces = Map<Name, List<Piece>>()
  for period in overlay.steady_periods() {
    for name, entry in overlay.entries_on(period.first) {
      if published.on(name, period.first) == entry { continue }
      add_or_extend(edit pieces.get_or_insert(name, []), Piece { name, period, entry })
    }
  }

  pieces.keys().sorted().flat_map(name => pieces[name])
}

fn add_or_extend(edit pieces: List<Piece>, take piece: Piece) {
  if edit pieces.last() is some(previous)
      and previous.period.last + 1 == piece.period.first
      and previous.entry == piece.entry {
    previous.period = Period { first: previous.period.first, last: piece.period.last }
  } else {
    pieces.push(piece)
  }
}

fn Overlay.new(published: Table, changes: [Change]) -> Overlay {
  var changed = Map<Name, Timeline<Formula>>(), users = Map<Name, Set<Name>>()
  for change in changes {
    changed.get_or_insert(change.name, Timeline.empty()).splice(change.period, change.formula)
  }

  for name, line in published.timelines {
    for span in line.spans {
      for input in span.item.formula.inputs() { users.get_or_insert(input, Set()).add(name) }
    }
  }

  Overlay { published, changed, users }
}

fn Overlay.formula_on(self, name: Name, day: Day) -> read Formula? {
  if @changed.get(name)?.on(day) is some(formula) { return formula }
  (try @published.on(name, day)).formula
}

fn Overlay.users_of(self, name: Name) -> List<Name> { @users.get(name)?.keys() else [] }

// Returns periods in which nothing that the changes can affect, or that goes into calculating it,
// begins or ends. One day's results then hold for its whole period.
fn Overlay.steady_periods(self) -> List<Period> {
  var involved = graph.reachable(@changed.keys(), name => @users_of(name))
  var inputs = Set<Name>(), periods = List<Period>()
  for input, users in @users {
    if involved.has_any(users) { inputs.add(input) }
  }

  for _, line in @changed {
    for span in line.spans {
      periods.push(span.period)
      inputs.add_all(span.item.inputs())
    }
  }

  involved.add_all(inputs)
  for name in involved {
    line = @published.timelines.get(name) else continue
    periods.append(line.spans.map(span => span.period))
  }

  calendar.cut_at_edges(periods)
}

// Calculates the values that are changed on `day`, and those that depend on them then.
fn Overlay.entries_on(self, day: Day) -> Map<Name, Entry> {
  changed = @changed.filter_map((name, line) => line.on(day).map(_ => name))
  stale = graph.reachable(changed, name => {
    @users_of(name).filter(user => @formula_on(user, day)?.inputs().has(name) else false)
  })

  var entries = Map<Name, Entry>()
  for name in @calculation_order(stale, day) {
    formula = @formula_on(name, day) else panic("a stale value has a formula")
    var inputs = Map<Name, Value>()
    for input in formula.inputs() {
      latest: read Entry? = entries.get(input) else @published.on(input, day)
      if latest is some(entry) { inputs[input] = entry.value }
    }

    value = formula.calculate(inputs) catch reason { fail Problem.incalculable(day, name, reason) }
    entries[name] = Entry { formula, value }
  }

  entries
}

// Puts each value after those that it's calculated from.
fn Overlay.calculation_order(self, stale: Set<Name>, day: Day) -> List<Name> {
  var uses = List<(Name, Name)>()
  for name in stale {
    formula = @formula_on(name, day) else panic("a stale value has a formula")
    for input in formula.inputs() {
      if stale.has(input) { uses.push((name, input)) }
    }
  }

  match graph.dependency_order(stale.keys(), uses) {
    :sorted(names) => names
    :cycle(names) => fail Problem.circular(day, names)
  }
}
