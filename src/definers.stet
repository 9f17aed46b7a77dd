// Which revision last defined each value on each day. It goes by their lines and not their pieces,
// since a line that restates a formula has no piece, and a result that's recalculated has one.
import ./calendar { Day, Period }
import ./formula { Name }
import ./history { Revision }
import ./timeline { Span, Timeline }

pub type Definers { timelines: Map<Name, Timeline<Int>> }

pub spec fn Definers.on(self, name: Name, day: Day) -> Int? {
  if @timelines.get(name) is some(numbers) and numbers.on(day) is some(number) {
    number
  } else {
    none
  }
}

pub fn Definers.of(revisions: [Revision]) -> Definers {
  claim every name: Name {
    every day: Day {
      result.on(name, day) == history.defined_by(revisions, name, day)
    }
  }

  var defined = Definitions()
  for at, revision in revisions {
    invariant every name: Name {
      every day: Day {
        latest_in(defined, name, day) == history.defined_by(revisions[..at], name, day)
      }
    }

    add_lines(edit defined, revision)
  }

  var definers = Definers { timelines: Map() }
  for name, spans in defined {
    invariant every other: Name {
      every day: Day {
        definers.on(other, day)
          == if _rest.has(other) { none } else { latest_in(defined, other, day) }
      }
    }

    definers.timelines[name] = timeline.layered(spans)
  }

  definers
}

// The days of each value's lines, with their revisions' numbers, as they were published.
type Definitions = Map<Name, List<Span<Int>>>

spec fn latest_in(defined: Definitions, name: Name, day: Day) -> Int? {
  if defined.get(name) is some(spans) { timeline.top_on(spans, day) } else { none }
}

fn add_lines(edit defined: Definitions, revision: Revision) {
  claim every name: Name {
    every day: Day {
      latest_in(defined, name, day)
        == if any change in revision.amendment.changes { change.defines(name, day) } {
          some(revision.number)
        } else {
          latest_in(old defined, name, day)
        }
    }
  }

  for change in revision.amendment.changes {
    defined.get_or_insert(change.name, [])
      .push(Span { period: change.period, item: revision.number })
  }
}

// Returns `period` for as long as one revision last defined the value, or none ever has.
pub fn Definers.while_same_revision(self, name: Name, period: Period) -> Period {
  claim result.first == period.first and result.last <= period.last
  claim every day: Day {
    if result.has(day) { @on(name, day) == @on(name, period.first) }
  }

  claim result.last == period.last or @on(name, result.last + 1) != @on(name, period.first)

  numbers = @timelines.get(name) else return period
  var last = numbers.steady_until(period.first)
  while last < period.last and numbers.on(last + 1) == numbers.on(period.first) {
    last = numbers.steady_until(last + 1)
  }

  Period { first: period.first, last: min(last, period.last) }
}
