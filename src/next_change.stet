// Finds where a draft's `to next` lines end, which makes it an amendment that can be published.
import ./amendment { Amendment, Change, Draft, Line }
import ./calendar { Day, Period }
import ./formula { Name }
import ./tables { Table }

pub fn with_ends(draft: Draft, current: Table) -> Amendment {
  starts = first_days(draft.lines)
  changes = draft.lines.map(line => change_for(line, starts[line.name], current))
  Amendment { author: draft.author, reason: draft.reason, base: draft.base, changes }
}

// Returns the days on which each value's lines begin, in order.
fn first_days(lines: [Line]) -> Map<Name, List<Day>> {
  var starts = Map<Name, List<Day>>()
  for line in lines {
    starts.get_or_insert(line.name, []).push(line.days.certain().first)
  }

  for _, edit days in starts { days.sort() }
  starts
}

fn change_for(line: Line, starts: [Day], current: Table) -> Change {
  period = match line.days {
    :fixed(period) => period
    :to_next(first) => current.until_redefined(line.name, until_next_start(first, starts))
  }

  Change { name: line.name, period, formula: line.formula }
}

fn until_next_start(first: Day, starts: [Day]) -> Period {
  next = starts.get(starts.partition_point(start => start <= first))
  Period { first, last: if next is some(start) { start - 1 } else { calendar.end_of_time } }
}
