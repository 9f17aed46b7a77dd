// Finds where a draft's `to next` lines end, which makes it an amendment that can be published.
import ./amendment { Amendment, Change, Draft, Line }
import ./calendar { Day, Period }
import ./definers { Definers }
import ./formula { Name }
import ./history { Revision }
import ./tables { Table }

spec fn begins(line: Line, name: Name, day: Day) -> Bool {
  line.name == name
    and (line.days == :to_next(day) or (line.days is :fixed(period) and period.first == day))
}

// Whether the value has another formula on the day after `day`, or gains or loses one, or was last
// defined by another revision, or one of the lines for it begins then.
spec fn changes_after(
  current: Table,
  revisions: [Revision],
  lines: [Line],
  name: Name,
  day: Day,
) -> Bool {
  day < calendar.end_of_time
    and (current.formula_on(name, day + 1) != current.formula_on(name, day)
      or history.defined_by(revisions, name, day + 1) != history.defined_by(revisions, name, day)
      or any line in lines { begins(line, name, day + 1) })
}

// Whether the change ends on the day before its value's next one, or has no end if there's none.
spec fn runs_to_next(change: Change, lines: [Line], current: Table, revisions: [Revision]) -> Bool {
  every day: Day {
    if change.period.has(day) and day < calendar.end_of_time {
      changes_after(current, revisions, lines, change.name, day) == (day == change.period.last)
    }
  }
}

// Whether the amendment says just what the draft does, with each `to next` line's end found.
pub spec fn has_ends(
  amendment: Amendment,
  draft: Draft,
  current: Table,
  revisions: [Revision],
) -> Bool {
  draft.agrees_with(amendment) and every at, line in draft.lines {
    if line.days is :to_next(_) {
      runs_to_next(amendment.changes[at], draft.lines, current, revisions)
    }
  }
}

// `current` is the table that the revisions add up to.
pub fn with_ends(draft: Draft, current: Table, revisions: [Revision]) -> Amendment {
  claim has_ends(result, draft, current, revisions)

  // A `to next` line only replaces days with the same formula and revision as its first.
  claim every at, line in draft.lines {
    if line.days is :to_next(first) {
      every day: Day {
        if result.changes[at].period.has(day) {
          current.formula_on(line.name, day) == current.formula_on(line.name, first)
            and history.defined_by(revisions, line.name, day)
              == history.defined_by(revisions, line.name, first)
        }
      }
    }
  }

  starts = first_days(draft.lines)
  definers = Definers.of(revisions)
  changes = draft.lines.map(line => change_for(line, starts[line.name], current, definers))
  Amendment { author: draft.author, reason: draft.reason, base: draft.base, changes }
}

spec fn are_starts(days: [Day], lines: [Line], name: Name) -> Bool {
  every day: Day {
    days.has(day) == any line in lines { begins(line, name, day) }
  }
}

// Returns the days on which each value's lines begin, in order.
fn first_days(lines: [Line]) -> Map<Name, List<Day>> {
  claim every name, days in result { days.is_sorted() and are_starts(days, lines, name) }

  var starts = Map<Name, List<Day>>()
  by_name = lines.group_by(line => line.name)
  for name, own in by_name {
    invariant every done, days in starts { days.is_sorted() and are_starts(days, lines, done) }

    prove every line in lines { line.name != name or own.has(line) }
    prove every line in own { line.name == name and lines.has(line) }
    starts[name] = own.map(line => line.days.certain().first).sorted()
  }

  starts
}

fn change_for(line: Line, starts: [Day], current: Table, definers: Definers) -> Change {
  proved require starts.is_sorted()

  period = match line.days {
    :fixed(period) => period
    :to_next(first) => {
      same_formula = current.until_redefined(line.name, until_next_start(first, starts))
      definers.first_part(line.name, same_formula)
    }
  }

  Change { name: line.name, period, formula: line.formula }
}

fn until_next_start(first: Day, starts: [Day]) -> Period {
  proved require starts.is_sorted()
  claim result.first == first
    and (result.last == calendar.end_of_time or starts.has(result.last + 1))
  claim every start in starts { start <= first or start > result.last }

  next = starts.get(starts.partition_point(start => start <= first))
  Period { first, last: if next is some(start) { start - 1 } else { calendar.end_of_time } }
}
