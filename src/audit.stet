// Checks the table that an amendment comes to, before it's published for good. It shares none of
// recalculate's reasoning about which values and days a change can affect: it looks at all of them.
import ./amendment { Change }
import ./calendar { Day, Period }
import ./formula { Formula, Name, Value }
import ./results { Results }
import ./tables { Entry, Table }
import ./timeline { Timeline }

// ## The rules

spec fn formula_on(current: Table, name: Name, day: Day) -> Formula? {
  if current.on(name, day) is some(entry) { entry.formula } else { none }
}

// The change's formula is in force on all of its days.
pub spec fn is_in_force(change: Change, current: Table) -> Bool {
  every day: Day {
    if change.period.has(day) { formula_on(current, change.name, day) == change.formula }
  }
}

// A value keeps its definition unless a change gives it another, and keeps its result too on a day
// that no change names.
spec fn is_kept(before: Table, changes: [Change], after: Table, name: Name, day: Day) -> Bool {
  (changes.any(change => change.defines(name, day))
      or formula_on(after, name, day) == formula_on(before, name, day))
    and (changes.any(change => change.period.has(day))
      or after.on(name, day) == before.on(name, day))
}

spec fn value_on(current: Table, name: Name, day: Day) -> Value? {
  results.value_in(current.on(name, day))
}

// Whether `values` has what the table says of each of the names on `day`, and nothing else.
spec fn are_values(values: Map<Name, Value>, names: Set<Name>, current: Table, day: Day) -> Bool {
  every name: Name {
    values.get(name) == if names.has(name) { value_on(current, name, day) } else { none }
  }
}

// Whether the entry's result is what its formula comes to, when it's given `values`.
spec fn comes_from(entry: Entry, values: Map<Name, Value>) -> Bool {
  opaque

  entry.formula.calculate(values) returns value and value == entry.value
}

// The value's result is calculated from that day's results for its inputs.
spec fn is_fresh(current: Table, name: Name, day: Day) -> Bool {
  entry = current.on(name, day) else return true
  any values: Map<Name, Value> {
    are_values(values, entry.formula.inputs(), current, day) and comes_from(entry, values)
  }
}

// The value and all of its inputs' results are as they were.
spec fn is_untouched(before: Table, after: Table, name: Name, day: Day) -> Bool {
  entry = after.on(name, day) else return true
  before.on(name, day) == entry
    and entry.formula.inputs() returns _
    and every input in entry.formula.inputs() {
      value_on(before, input, day) == value_on(after, input, day)
    }
}

spec fn is_amended_on(
  before: Table,
  changes: [Change],
  after: Table,
  name: Name,
  day: Day,
) -> Bool {
  is_kept(before, changes, after, name, day)
    and (is_fresh(after, name, day) or is_untouched(before, after, name, day))
}

// Whether `after` is what the changes make of `before`.
pub spec fn is_amended(before: Table, changes: [Change], after: Table) -> Bool {
  (every change in changes { is_in_force(change, after) }) and every name: Name {
    every day: Day { is_amended_on(before, changes, after, name, day) }
  }
}

pub spec fn is_up_to_date(current: Table) -> Bool {
  every name: Name {
    every day: Day { is_fresh(current, name, day) }
  }
}

// No series of amendments leaves a result out of date, on any day.
pub proof fn stays_up_to_date(before: Table, changes: [Change], after: Table) {
  require is_amended(before, changes, after)
  claim if before.timelines.is_empty() or is_up_to_date(before) { is_up_to_date(after) }

  prove every name: Name {
    every day: Day {
      if is_fresh(before, name, day) and is_untouched(before, after, name, day) {
        is_fresh(after, name, day)
      }
    }
  } by {
    untouched_stays_fresh(before, after, name, day)
  }
}

proof fn untouched_stays_fresh(before: Table, after: Table, name: Name, day: Day) {
  require is_fresh(before, name, day), is_untouched(before, after, name, day)
  claim is_fresh(after, name, day)
}

// ## The check

// Only a bug in this program can cause one of these.
pub type Flaw =
  | not_applied(Name, Period)
  | redefined(Name, Period)
  | other_days(Name, Period)
  | out_of_date(Name, Period)

pub fn check(before: Table, changes: [Change], after: Table) {
  claim if succeeds { is_amended(before, changes, after) }

  for change in changes { check_in_force(change, after) }

  named = NamedDays(changes)
  inputs = Inputs { was: Results.of(before), now: Results.of(after) }
  names = Set.of(before.timelines.keys() + after.timelines.keys())
  for name in names {
    // This spares the prover a long search.
    invariant every done: Name {
      every day: Day {
        (names.has(done) and _rest.has(done)) or is_amended_on(before, changes, after, done, day)
      }
    }

    check_kept(before, changes, named, after, name)
    check_results(before, after, inputs, name)
  }
}

fn check_in_force(change: Change, after: Table) {
  claim if succeeds { is_in_force(change, after) }

  for part in after.cut(change.name, change.period) {
    if not has_formula(after, change.name, part.first, change.formula) {
      fail Flaw.not_applied(change.name, part)
    }
  }
}

fn has_formula(current: Table, name: Name, day: Day, wanted: Formula) -> Bool {
  current.on(name, day) is some(entry) and entry.formula == wanted
}

// The days that an amendment names: for any value, and for each one.
type NamedDays { all: Timeline<Bool>, by_name: Map<Name, Timeline<Bool>> }

spec fn NamedDays.are_in(self, changes: [Change]) -> Bool {
  every day: Day {
    (not @all.covers(day) or changes.any(change => change.period.has(day))) and every name: Name {
      if @by_name.get(name) is some(days) and days.covers(day) {
        changes.any(change => change.defines(name, day))
      }
    }
  }
}

fn NamedDays.new(changes: [Change]) -> NamedDays {
  claim result.are_in(changes)

  var named = NamedDays { all: Timeline.empty(), by_name: Map() }
  for change in changes {
    invariant named.are_in(changes)

    named.all.splice(change.period, true)
    named.by_name.get_or_insert(change.name, Timeline.empty()).splice(change.period, true)
  }

  named
}

fn check_kept(before: Table, changes: [Change], named: NamedDays, after: Table, name: Name) {
  proved require named.are_in(changes)
  claim if succeeds {
    every day: Day { is_kept(before, changes, after, name, day) }
  }

  var rest = calendar.all_time
  loop {
    invariant rest.last == calendar.end_of_time
    invariant every day: Day {
      if day < rest.first { is_kept(before, changes, after, name, day) }
    }

    part = steady_part(before, after, name, rest)
    was = before.on(name, part.first)
    now = after.on(name, part.first)
    if was != now {
      if not named.all.covers_all(part) { fail Flaw.other_days(name, part) }

      is_same_formula = was is some(entry) and has_formula(after, name, part.first, entry.formula)
      if not is_same_formula
          and not (named.by_name.get(name) is some(days) and days.covers_all(part)) {
        fail Flaw.redefined(name, part)
      }
    }

    rest = rest.after(part) else return
  }
}

// The results that formulas read, before the amendment and after it.
type Inputs { was: Results, now: Results }

spec fn Inputs.are_of(self, before: Table, after: Table) -> Bool {
  @was.are_of(before) and @now.are_of(after)
}

// A result that the amendment doesn't touch isn't calculated again. So if another program has
// published a wrong one, that doesn't stop every amendment after it.
fn check_results(before: Table, after: Table, inputs: Inputs, name: Name) {
  proved require inputs.are_of(before, after)
  claim if succeeds {
    every day: Day {
      is_fresh(after, name, day) or is_untouched(before, after, name, day)
    }
  }

  var rest = calendar.all_time
  loop {
    invariant every day: Day {
      if day < rest.first {
        is_fresh(after, name, day) or is_untouched(before, after, name, day)
      }
    }

    rest = rest.after(check_first_result(before, after, inputs, name, rest)) else return
  }
}

// Checks the first day of `period`, and returns the days from there that are just like it.
fn check_first_result(
  before: Table,
  after: Table,
  inputs: Inputs,
  name: Name,
  period: Period,
) -> Period {
  proved require inputs.are_of(before, after)
  claim if succeeds {
    result.first == period.first and every day: Day {
      if result.has(day) {
        is_fresh(after, name, day) or is_untouched(before, after, name, day)
      }
    }
  }

  first = period.first
  var part = steady_part(before, after, name, period)
  entry = after.on(name, first) else return part
  used = entry.formula.inputs()
  var is_touched = before.on(name, first) != entry
  for input in used {
    invariant part.first == first and before.is_steady(name, part) and after.is_steady(name, part)
    invariant is_touched or before.on(name, first) == entry
    invariant every done in used {
      _rest.has(done)
        or (inputs.was.is_steady(done, part)
          and inputs.now.is_steady(done, part)
          and (is_touched or inputs.was.on(done, first) == inputs.now.on(done, first)))
    }

    part = inputs.now.first_part(input, inputs.was.first_part(input, part))
    if inputs.was.on(input, first) != inputs.now.on(input, first) { is_touched = true }
  }

  if is_touched {
    values = values_on(after, used, first)
    value = entry.formula.calculate(values) catch _ { fail Flaw.out_of_date(name, part) }
    if value != entry.value { fail Flaw.out_of_date(name, part) }
    prove every day: Day {
      if part.has(day) { are_values(values, used, after, day) }
    }

    prove every day: Day {
      if part.has(day) { is_fresh(after, name, day) }
    }
  }

  part
}

// Returns `period` as far as the first place where the value changes in either table.
fn steady_part(before: Table, after: Table, name: Name, period: Period) -> Period {
  claim result.first == period.first and result.last <= period.last
  claim before.is_steady(name, result) and after.is_steady(name, result)

  after.first_part(name, before.first_part(name, period))
}

fn values_on(current: Table, names: Set<Name>, day: Day) -> Map<Name, Value> {
  claim are_values(result, names, current, day)

  var values = Map<Name, Value>()
  for name in names {
    if current.on(name, day) is some(entry) { values[name] = entry.value }
  }

  values
}
