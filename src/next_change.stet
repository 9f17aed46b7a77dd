// Finds where a draft's `to next` lines end, which makes it an amendment that can be published.
import ./amendment { Amendment, Change, Draft, Line }
import ./calendar { Day, Period }
import ./definers { Definers }
import ./formula { Formula, Name }
import ./history { History, Revision }
import ./tables { Table }

spec fn begins(line: Line, name: Name, day: Day) -> Bool {
  line.name == name
    and (line.days == :to_next(day) or (line.days is :fixed(period) and period.first == day))
}

spec fn formula_after(revisions: [Revision], name: Name, day: Day) -> Formula? {
  if history.entry_after(revisions, name, day) is some(entry) { entry.formula } else { none }
}

// Whether the value has the same formula on both days, and was last defined by the same revision.
spec fn is_defined_alike(revisions: [Revision], name: Name, day: Day, other: Day) -> Bool {
  formula_after(revisions, name, day) == formula_after(revisions, name, other)
    and history.defined_by(revisions, name, day) == history.defined_by(revisions, name, other)
}

// Whether the value is defined another way on the day after `day`, or a line for it begins then.
spec fn changes_after(revisions: [Revision], lines: [Line], name: Name, day: Day) -> Bool {
  day < calendar.end_of_time
    and (not is_defined_alike(revisions, name, day + 1, day)
      or any line in lines { begins(line, name, day + 1) })
}

// Whether the change ends on the day before its value's next one, or has no end if there's none.
spec fn runs_to_next(change: Change, lines: [Line], revisions: [Revision]) -> Bool {
  every day: Day {
    if change.period.has(day) and day < calendar.end_of_time {
      changes_after(revisions, lines, change.name, day) == (day == change.period.last)
    }
  }
}

// Whether the amendment says just what the draft does, with each `to next` line's end found.
pub spec fn has_ends(amendment: Amendment, draft: Draft, revisions: [Revision]) -> Bool {
  draft.agrees_with(amendment) and every at, line in draft.lines {
    if line.days is :to_next(_) { runs_to_next(amendment.changes[at], draft.lines, revisions) }
  }
}

// Whether each `to next` line only replaces days with the same formula and revision as its first.
pub spec fn keeps_later_changes(amendment: Amendment, draft: Draft, revisions: [Revision]) -> Bool {
  amendment.changes.size == draft.lines.size and every at, line in draft.lines {
    every day: Day {
      if line.days is :to_next(first) and amendment.changes[at].period.has(day) {
        is_defined_alike(revisions, line.name, day, first)
      }
    }
  }
}

// Returns what the draft comes to, if it goes onto the table of revision `number`.
pub fn with_ends(draft: Draft, published: History, number: Int) -> Amendment {
  require 0 <= number <= published.revisions.size
  claim if succeeds { has_ends(result, draft, published.revisions[..number]) }
  claim if succeeds {
    keeps_later_changes(result, draft, published.revisions[..number])
  }

  claim succeeds == (not draft.has_to_next() or published.table_at(number) returns _)

  // Only a `to next` line needs the table, which takes a while to build, and may be damaged.
  if draft.as_written() is some(amendment) { return amendment }

  current = published.table_at(number)
  definers = Definers.of(published.revisions[..number])
  starts = first_days(draft.lines)
  changes = draft.lines.map(line => change_for(line, starts[line.name], current, definers))
  Amendment { author: draft.author, reason: draft.reason, base: draft.base, changes }
}

spec fn are_starts(days: [Day], lines: [Line], name: Name) -> Bool {
  every day: Day {
    days.has(day) == any line in lines { begins(line, name, day) }
  }
}

// Returns the days on which each value's lines begin, in order.
fn first_days(lines: [Line]) -> Map<Name, List<Day>> {
  claim every name, days in result { days.is_sorted() and are_starts(days, lines, name) }

  var starts = Map<Name, List<Day>>()
  by_name = lines.group_by(line => line.name)
  for name, own in by_name {
    invariant every done, days in starts { days.is_sorted() and are_starts(days, lines, done) }

    prove every line in lines { line.name != name or own.has(line) }
    prove every line in own { line.name == name and lines.has(line) }
    starts[name] = own.map(line => line.days.certain().first).sorted()
  }

  starts
}

fn change_for(line: Line, starts: [Day], current: Table, definers: Definers) -> Change {
  proved require starts.is_sorted()

  period = match line.days {
    :fixed(period) => period
    :to_next(first) => {
      until_next_line = until_next_start(first, starts)
      same_formula = current.while_same_formula(line.name, until_next_line)
      definers.while_same_revision(line.name, same_formula)
    }
  }

  Change { name: line.name, period, formula: line.formula }
}

fn until_next_start(first: Day, starts: [Day]) -> Period {
  proved require starts.is_sorted()
  claim result.first == first
    and (result.last == calendar.end_of_time or starts.has(result.last + 1))
  claim every start in starts { start <= first or start > result.last }

  next = starts.get(starts.partition_point(start => start <= first))
  Period { first, last: if next is some(start) { start - 1 } else { calendar.end_of_time } }
}
