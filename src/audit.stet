// Checks the table that an amendment comes to, before it's published for good. It shares none of
// recalculate's reasoning about which values and days a change can affect: it looks at all of them.
import ./amendment { Change }
import ./calendar { Day, Period }
import ./formula { Formula, Name }
import ./tables { Table }
import ./timeline { Timeline }

// ## The rules

spec fn formula_on(current: Table, name: Name, day: Day) -> Formula? {
  if current.on(name, day) is some(entry) { entry.formula } else { none }
}

// The change's formula is in force on all of its days.
pub spec fn is_in_force(change: Change, current: Table) -> Bool {
  every day: Day {
    if change.period.has(day) { formula_on(current, change.name, day) == change.formula }
  }
}

// A value keeps its definition unless a change gives it another, and keeps its result too on a day
// that no change names.
spec fn is_kept(before: Table, changes: [Change], after: Table, name: Name, day: Day) -> Bool {
  (changes.any(change => change.defines(name, day))
      or formula_on(after, name, day) == formula_on(before, name, day))
    and (changes.any(change => change.period.has(day))
      or after.on(name, day) == before.on(name, day))
}

// Whether `after` is what the changes make of `before`.
pub spec fn is_amended(before: Table, changes: [Change], after: Table) -> Bool {
  (every change in changes { is_in_force(change, after) }) and every name: Name {
    every day: Day { is_kept(before, changes, after, name, day) }
  }
}

// ## The check

// Only a bug in this program can cause one of these.
pub type Flaw = not_applied(Name, Period) | redefined(Name, Period) | other_days(Name, Period)

pub fn check(before: Table, changes: [Change], after: Table) {
  claim if succeeds { is_amended(before, changes, after) }

  for change in changes {
    for part in after.cut(change.name, change.period) {
      if not has_formula(after, change.name, part.first, change.formula) {
        fail Flaw.not_applied(change.name, part)
      }
    }
  }

  named = NamedDays(changes)
  for name in Set.of(before.timelines.keys() + after.timelines.keys()) {
    check_kept(before, changes, named, after, name)
  }
}

fn has_formula(current: Table, name: Name, day: Day, wanted: Formula) -> Bool {
  current.on(name, day) is some(entry) and entry.formula == wanted
}

// The days that an amendment names: for any value, and for each one.
type NamedDays { all: Timeline<Bool>, by_name: Map<Name, Timeline<Bool>> }

spec fn NamedDays.are_in(self, changes: [Change]) -> Bool {
  every day: Day {
    (not @all.covers(day) or changes.any(change => change.period.has(day))) and every name: Name {
      if @by_name.get(name) is some(days) and days.covers(day) {
        changes.any(change => change.defines(name, day))
      }
    }
  }
}

fn NamedDays.new(changes: [Change]) -> NamedDays {
  claim result.are_in(changes)

  var named = NamedDays { all: Timeline.empty(), by_name: Map() }
  for change in changes {
    invariant named.are_in(changes)

    named.all.splice(change.period, true)
    named.by_name.get_or_insert(change.name, Timeline.empty()).splice(change.period, true)
  }

  named
}

fn check_kept(before: Table, changes: [Change], named: NamedDays, after: Table, name: Name) {
  proved require named.are_in(changes)
  claim if succeeds {
    every day: Day { is_kept(before, changes, after, name, day) }
  }

  var rest = calendar.all_time
  loop {
    invariant rest.last == calendar.end_of_time
    invariant every day: Day {
      if day < rest.first { is_kept(before, changes, after, name, day) }
    }

    part = after.first_part(name, before.first_part(name, rest))
    was = before.on(name, part.first)
    now = after.on(name, part.first)
    if was != now {
      if not named.all.covers_all(part) { fail Flaw.other_days(name, part) }

      is_same_formula = was is some(entry) and has_formula(after, name, part.first, entry.formula)
      if not is_same_formula
          and not (named.by_name.get(name) is some(days) and days.covers_all(part)) {
        fail Flaw.redefined(name, part)
      }
    }

    rest = rest.after(part) else return
  }
}
