// Works out the pieces that an amendment's changes come to: the changed values, and all that's
// calculated from them, on the same days or later ones.
import graph
import ./amendment { Change }
import ./calendar { Day, Period }
import ./formula { Formula, Input, Name, Value }
import ./results { Results }
import ./tables { Entry, Piece, Table }
import ./timeline { Timeline }

pub type Problem = circular(Day, List<Name>) | incalculable(Day, Name, formula.Problem)

pub Problem is Shown {
  fn text(self) -> Text {
    match self {
      :circular(day, names) =>
        "on {day}, a value is calculated from itself, by way of {names.join(", ")}"
      :incalculable(day, name, reason) => "on {day}, {name} is invalid: {reason}"
    }
  }
}

// A table, with new definitions laid over it. Each value is worked out from its earlier days to its
// later ones, and is cut only at its own dates and where an input's result changes.
type Overlay {
  published: read Table,
  changed: Map<Name, Timeline<Formula>>,
  old_results: Results,
  new_results: Results = Results.empty(),  // only where they differ from the old ones
  days_left: Map<Name, Period> = Map(),    // for each affected value that isn't finished
  pieces: Map<Name, List<Piece>> = Map(),
}

// Returns a piece for each period in which a value's definition or result is different after the
// changes, in order of name and then date. No two changes may define one value on the same day.
pub fn pieces_for(published: Table, changes: [Change]) -> List<Piece> {
  first = changes.map(change => change.period.first).min() else return []
  var overlay = Overlay(published, changes)
  affected = overlay.affected()
  for name in affected {
    overlay.days_left[name] = Period { first, last: calendar.end_of_time }
  }

  for name in affected { overlay.finish(name) }

  overlay.pieces.keys().sorted().flat_map(name => overlay.pieces[name])
}

fn add_or_extend(edit pieces: List<Piece>, take piece: Piece) {
  if edit pieces.last() is some(previous)
      and previous.period.last + 1 == piece.period.first
      and previous.entry == piece.entry {
    previous.period = Period { first: previous.period.first, last: piece.period.last }
  } else {
    pieces.push(piece)
  }
}

fn Overlay.new(published: Table, changes: [Change]) -> Overlay {
  var changed = Map<Name, Timeline<Formula>>()
  for change in changes {
    changed.get_or_insert(change.name, Timeline.empty()).splice(change.period, change.formula)
  }

  Overlay { published, changed, old_results: Results.of(published) }
}

fn Overlay.formula_on(self, name: Name, day: Day) -> read Formula? {
  if @changed.get(name)?.on(day) is some(formula) { return formula }
  (try @published.on(name, day)).formula
}

// Returns the values that the changes can affect, each after those that it's ever calculated from,
// except where values use each other, as they may on different days.
fn Overlay.affected(self) -> List<Name> {
  var users = Users()
  for name, entries in @published.timelines {
    for span in entries.spans { add_user(edit users, name, span.item.formula) }
  }

  for name, formulas in @changed {
    for span in formulas.spans { add_user(edit users, name, span.item) }
  }

  affected = graph.reachable(@changed.keys(), name => users.get(name)?.keys() else []).keys()
  var uses = List<(Name, Name)>()
  for input in affected {
    for user in users.get(input) else continue { uses.push((user, input)) }
  }

  graph.strongly_connected_components(affected, uses).flat_map(group => group)
}

// The values whose formulas use each one.
type Users = Map<Name, Set<Name>>

fn add_user(edit users: Users, name: Name, formula: Formula) {
  for input in formula.inputs() { users.get_or_insert(input.name, Set()).add(name) }
}

// ## The order of the work

// One value's result on one day.
data Need { name: Name, day: Day }

fn Overlay.is_known(self, need: Need) -> Bool {
  @days_left.get(need.name) is not some(left) or not left.has(need.day)
}

// Works out all of a value's days, and as many of other values' as it needs on the way. This has a
// stack of its own, since a chain of values can be too long for recursion.
fn Overlay.finish(edit self, name: Name) {
  var stack: List<Need> = [Need { name, day: calendar.end_of_time }]
  var waiting = Set<Name>()  // Each of these needs the next, and is only ever removed from the end.
  while stack.last() is some(need) {
    _ = waiting.swap_remove(need.name)
    missing = if @is_known(need) { [] } else { @advance(need.name) }
    if @is_known(need) {
      _ = stack.pop()
      continue
    }

    waiting.add(need.name)
    for input in reverse missing {
      // Nothing needs a later day than its own, so these are all waiting on the same day.
      if waiting.position(input.name) is some(start) {
        fail Problem.circular(input.day, copy waiting.keys()[start..])
      }

      stack.push(input)
    }
  }
}

// Works out a value's days for as long as its inputs are known, and returns those that then aren't.
fn Overlay.advance(edit self, name: Name) -> List<Need> {
  while @days_left.get(name) is some(left) {
    inputs = @formula_on(name, left.first)?.inputs() else Set()
    missing = inputs
      .map(input => Need { name: input.name, day: input.day_read(left.first) })
      .filter(need => not @is_known(need))
    if not missing.is_empty() { return missing }

    period = @steady_part(name, inputs, left)
    if @is_stale(name, inputs, period.first) { @recalculate(name, inputs, period) }
    if left.after(period) is some(rest) {
      @days_left[name] = rest
    } else {
      @days_left.swap_remove(name)
    }
  }

  []
}

// Returns `period` for as long as the value has one formula, and its inputs are known not to
// change.
fn Overlay.steady_part(self, name: Name, inputs: Set<Input>, period: Period) -> Period {
  var part = @published.first_part(name, period)
  if @changed.get(name) is some(formulas) { part = up_to(part, formulas.steady_until(part.first)) }
  for input in inputs {
    if input.date is not none { continue }
    part = @new_results.first_part(input.name, @old_results.first_part(input.name, part))
    if @days_left.get(input.name) is some(left) { part = up_to(part, left.first - 1) }
  }

  part
}

fn up_to(period: Period, last: Day) -> Period {
  Period { first: period.first, last: min(period.last, last) }
}

// ## Calculating

// Whether a change defines the value on `day`, or a result that it reads has changed.
fn Overlay.is_stale(self, name: Name, inputs: Set<Input>, day: Day) -> Bool {
  @changed.get(name)?.on(day) is not none
    or inputs.any(input => @new_results.on(input.name, input.day_read(day)) is not none)
}

fn Overlay.recalculate(edit self, name: Name, inputs: Set<Input>, period: Period) {
  day = period.first
  entry = @calculate(name, inputs, day)
  if @old_results.on(name, day) != entry.value { @new_results.add(name, period, entry.value) }
  if @published.on(name, day) != entry {
    add_or_extend(edit @pieces.get_or_insert(name, []), Piece { name, period, entry })
  }
}

fn Overlay.calculate(self, name: Name, inputs: Set<Input>, day: Day) -> Entry {
  formula = @formula_on(name, day) else panic("a stale value has a formula")
  var values = Map<Input, Value>()
  for input in inputs {
    if @result_on(input.name, input.day_read(day)) is some(value) { values[input] = value }
  }

  value = formula.calculate(values) catch reason { fail Problem.incalculable(day, name, reason) }
  Entry { formula, value }
}

fn Overlay.result_on(self, name: Name, day: Day) -> read Value? {
  @new_results.on(name, day) else @old_results.on(name, day)
}
