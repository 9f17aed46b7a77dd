// The days that each value covers. That's enough to find a gap, without building a table.
import ./calendar { Day, Period }
import ./formula { Name }
import ./tables { Gap, Piece }

pub type Coverage { periods: Map<Name, Period> = Map() }

pub fn Coverage.empty() -> Coverage { Coverage {} }

pub spec fn Coverage.has(self, name: Name, day: Day) -> Bool {
  @periods.get(name) is some(period) and period.has(day)
}

pub spec fn Coverage.has_with(self, pieces: [Piece], name: Name, day: Day) -> Bool {
  @has(name, day) or tables.has_piece(pieces, name, day)
}

// Adds the pieces' days. It fails if that leaves a gap, though one piece may fill another's.
pub fn Coverage.add(edit self, pieces: [Piece]) {
  claim if succeeds {
    every name: Name {
      every day: Day { @has(name, day) == (old self).has_with(pieces, name, day) }
    }
  }

  claim if fails Gap(gap) {
    gap.period.is_gap_in(day => (old self).has_with(pieces, gap.name, day))
  }

  by_name = periods_by_name(pieces)
  for name, added in by_name {
    invariant every other: Name {
      every day: Day {
        @has(other, day)
          == if _rest.has(other) {
            (old self).has(other, day)
          } else {
            (old self).has_with(pieces, other, day)
          }
      }
    }

    var periods = copy added
    if @periods.get(name) is some(covered) { periods.push(covered) }
    prove every day: Day {
      is_in_any(periods, day) == (old self).has_with(pieces, name, day)
    }

    @periods[name] = joined(periods) catch period { fail Gap { name, period } }
  }
}

spec fn is_in_any(periods: [Period], day: Day) -> Bool {
  any period in periods { period.has(day) }
}

fn periods_by_name(pieces: [Piece]) -> Map<Name, List<Period>> {
  claim every name: Name {
    every day: Day {
      (result.get(name) is some(periods) and is_in_any(periods, day))
        == tables.has_piece(pieces, name, day)
    }
  }

  var by_name = Map<Name, List<Period>>()
  for piece in pieces { by_name.get_or_insert(piece.name, []).push(piece.period) }
  by_name
}

// Returns the one period that these make up, or fails with the first days that lie between them.
fn joined(periods: [Period]) -> Period {
  claim if succeeds {
    every day: Day { result.has(day) == is_in_any(periods, day) }
  }

  claim if fails Period(gap) { gap.is_gap_in(day => is_in_any(periods, day)) }

  in_order = periods.sorted_by(period => period.first)
  var whole = in_order[0]
  for at, period in in_order {
    invariant every day: Day { whole.has(day) == is_in_any(in_order[..max(at, 1)], day) }

    if Int(period.first) > Int(whole.last) + 1 {
      fail Period { first: whole.last + 1, last: period.first - 1 }
    }

    whole = Period { first: whole.first, last: max(whole.last, period.last) }
  }

  whole
}
