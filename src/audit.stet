// Checks the table that an amendment comes to, before it's published for good. It shares none of
// recalculate's reasoning about which values and days a change can affect: it looks at all of them.
import ./amendment { Change }
import ./calendar { Day, Period }
import ./formula { Formula, Input, Name, Value }
import ./named_days { NamedDays }
import ./results { Results }
import ./tables { Entry, Table }

// ## The rules

// The change's formula is in force on all of its days.
pub spec fn is_in_force(change: Change, current: Table) -> Bool {
  every day: Day {
    if change.period.has(day) { current.formula_on(change.name, day) == change.formula }
  }
}

// A value keeps its definition unless a change gives it another, and keeps its result too on the
// days before the first that a change names.
spec fn is_kept(before: Table, changes: [Change], after: Table, name: Name, day: Day) -> Bool {
  (changes.any(change => change.defines(name, day))
      or after.formula_on(name, day) == before.formula_on(name, day))
    and (changes.any(change => change.period.first <= day)
      or after.on(name, day) == before.on(name, day))
}

// What a formula gets for `input`, when it's calculated for `day`.
spec fn value_read(current: Table, input: Input, day: Day) -> Value? {
  results.value_in(current.on(input.name, input.date else day))
}

// Whether `values` has what the table says of each of the inputs for `day`, and nothing else.
spec fn are_values(
  values: Map<Input, Value>,
  inputs: Set<Input>,
  current: Table,
  day: Day,
) -> Bool {
  every input: Input {
    values.get(input) == if inputs.has(input) { value_read(current, input, day) } else { none }
  }
}

// Whether the entry's result is what its formula comes to, when it's given `values`.
spec fn comes_from(entry: Entry, values: Map<Input, Value>) -> Bool {
  opaque

  entry.formula.calculate(values) returns value and value == entry.value
}

// The value's result is calculated from the same table's results for its inputs.
spec fn is_fresh(current: Table, name: Name, day: Day) -> Bool {
  entry = current.on(name, day) else return true
  any values: Map<Input, Value> {
    are_values(values, entry.formula.inputs(), current, day) and comes_from(entry, values)
  }
}

// The value and all of its inputs' results are as they were.
spec fn is_untouched(before: Table, after: Table, name: Name, day: Day) -> Bool {
  entry = after.on(name, day) else return true
  before.on(name, day) == entry
    and entry.formula.inputs() returns _
    and every input in entry.formula.inputs() {
      value_read(before, input, day) == value_read(after, input, day)
    }
}

// A result only changes where a change defines it, or where something that it reads has changed.
spec fn has_cause(before: Table, changes: [Change], after: Table, name: Name, day: Day) -> Bool {
  entry = after.on(name, day) else return true
  before.on(name, day) == entry
    or changes.any(change => change.defines(name, day))
    or (entry.formula.inputs() returns _ and any input in entry.formula.inputs() {
      value_read(before, input, day) != value_read(after, input, day)
    })
}

spec fn is_recalculated(
  before: Table,
  changes: [Change],
  after: Table,
  name: Name,
  day: Day,
) -> Bool {
  has_cause(before, changes, after, name, day)
    and (is_fresh(after, name, day) or is_untouched(before, after, name, day))
}

spec fn is_amended_on(
  before: Table,
  changes: [Change],
  after: Table,
  name: Name,
  day: Day,
) -> Bool {
  is_kept(before, changes, after, name, day) and is_recalculated(before, changes, after, name, day)
}

// Whether `after` is what the changes make of `before`.
pub spec fn is_amended(before: Table, changes: [Change], after: Table) -> Bool {
  (every change in changes { is_in_force(change, after) }) and every name: Name {
    every day: Day { is_amended_on(before, changes, after, name, day) }
  }
}

pub spec fn is_up_to_date(current: Table) -> Bool {
  every name: Name {
    every day: Day { is_fresh(current, name, day) }
  }
}

// No series of amendments leaves a result out of date, on any day.
pub proof fn stays_up_to_date(before: Table, changes: [Change], after: Table) {
  require is_amended(before, changes, after)
  claim if before.timelines.is_empty() or is_up_to_date(before) { is_up_to_date(after) }

  prove every name: Name {
    every day: Day {
      if is_fresh(before, name, day) and is_untouched(before, after, name, day) {
        is_fresh(after, name, day)
      }
    }
  }
}

// ## The check

// Only a bug in this program can cause one of these.
pub type Flaw =
  | not_applied(Name, Period)
  | redefined(Name, Period)
  | other_days(Name, Period)
  | out_of_date(Name, Period)

pub fn check(before: Table, changes: [Change], after: Table) {
  claim if succeeds { is_amended(before, changes, after) }

  for change in changes { check_in_force(change, after) }

  named = NamedDays.of(changes)
  both = BothResults { was: Results.of(before), now: Results.of(after) }
  names = Set.of(before.timelines.keys() + after.timelines.keys())
  for name in names {
    // This spares the prover a long search.
    invariant every done: Name {
      every day: Day {
        (names.has(done) and _rest.has(done)) or is_amended_on(before, changes, after, done, day)
      }
    }

    check_kept(before, changes, named, after, name)
    check_results(before, changes, named, after, both, name)
  }
}

fn check_in_force(change: Change, after: Table) {
  claim if succeeds { is_in_force(change, after) }

  for part in after.cut(change.name, change.period) {
    if not has_formula(after, change.name, part.first, change.formula) {
      fail Flaw.not_applied(change.name, part)
    }
  }
}

fn has_formula(current: Table, name: Name, day: Day, wanted: Formula) -> Bool {
  current.on(name, day) is some(entry) and entry.formula == wanted
}

fn check_kept(before: Table, changes: [Change], named: NamedDays, after: Table, name: Name) {
  proved require named.are_of(changes)
  claim if succeeds {
    every day: Day { is_kept(before, changes, after, name, day) }
  }

  var rest = calendar.all_time
  loop {
    invariant rest.last == calendar.end_of_time
    invariant every day: Day {
      if day < rest.first { is_kept(before, changes, after, name, day) }
    }

    part = steady_part(before, after, name, rest)
    was = before.on(name, part.first)
    now = after.on(name, part.first)
    if was != now {
      if not (named.first is some(first) and first <= part.first) {
        fail Flaw.other_days(name, part)
      }

      is_same_formula = was is some(entry) and has_formula(after, name, part.first, entry.formula)
      if not is_same_formula and not named.has_all(name, part) { fail Flaw.redefined(name, part) }
    }

    rest = rest.after(part) else return
  }
}

// The results that formulas read, before the amendment and after it.
type BothResults { was: Results, now: Results }

spec fn BothResults.are_of(self, before: Table, after: Table) -> Bool {
  @was.are_of(before) and @now.are_of(after)
}

// A result that the amendment doesn't touch isn't calculated again. So if another program has
// published a wrong one, that doesn't stop every amendment after it.
fn check_results(
  before: Table,
  changes: [Change],
  named: NamedDays,
  after: Table,
  both: BothResults,
  name: Name,
) {
  proved require named.are_of(changes), both.are_of(before, after)
  claim if succeeds {
    every day: Day { is_recalculated(before, changes, after, name, day) }
  }

  var rest = calendar.all_time
  loop {
    invariant every day: Day {
      if day < rest.first { is_recalculated(before, changes, after, name, day) }
    }

    part = check_first_result(before, changes, named, after, both, name, rest)
    rest = rest.after(part) else return
  }
}

// Checks the first day of `period`, and returns the days from there that are just like it.
fn check_first_result(
  before: Table,
  changes: [Change],
  named: NamedDays,
  after: Table,
  both: BothResults,
  name: Name,
  period: Period,
) -> Period {
  proved require named.are_of(changes), both.are_of(before, after)
  claim if succeeds {
    result.first == period.first and every day: Day {
      if result.has(day) { is_recalculated(before, changes, after, name, day) }
    }
  }

  first = period.first
  var part = steady_part(before, after, name, period)
  entry = after.on(name, first) else return part
  inputs = entry.formula.inputs()
  part = both.steady_part(inputs, part)
  if not both.differ(inputs, first) {
    if before.on(name, first) == entry { return part }
    if not named.has_all(name, part) { fail Flaw.other_days(name, part) }
  }

  values = values_read(after, inputs, first)
  value = entry.formula.calculate(values) catch _ { fail Flaw.out_of_date(name, part) }
  if value != entry.value { fail Flaw.out_of_date(name, part) }
  prove every day: Day {
    if part.has(day) { are_values(values, inputs, after, day) }
  }

  prove every day: Day {
    if part.has(day) { is_fresh(after, name, day) }
  }

  part
}

// Returns `period` as far as the first place where one of the inputs changes in either table.
fn BothResults.steady_part(self, inputs: Set<Input>, period: Period) -> Period {
  claim result.first == period.first and result.last <= period.last
  claim every input in inputs {
    input.date is not none
      or (@was.is_steady(input.name, result) and @now.is_steady(input.name, result))
  }

  var part = period
  for input in inputs {
    if input.date is none {
      part = @now.first_part(input.name, @was.first_part(input.name, part))
    }
  }

  part
}

fn BothResults.differ(self, inputs: Set<Input>, day: Day) -> Bool {
  inputs.any(
    input => @was.on(input.name, input.day_read(day)) != @now.on(input.name, input.day_read(day))
  )
}

// Returns `period` as far as the first place where the value changes in either table.
fn steady_part(before: Table, after: Table, name: Name, period: Period) -> Period {
  claim result.first == period.first and result.last <= period.last
  claim before.is_steady(name, result) and after.is_steady(name, result)

  after.first_part(name, before.first_part(name, period))
}

fn values_read(current: Table, inputs: Set<Input>, day: Day) -> Map<Input, Value> {
  claim are_values(result, inputs, current, day)

  var values = Map<Input, Value>()
  for input in inputs {
    if current.on(input.name, input.day_read(day)) is some(entry) { values[input] = entry.value }
  }

  values
}
