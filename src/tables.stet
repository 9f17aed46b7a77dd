// The whole tax table as it stands at one revision.
import json { Json }
import ./calendar { Day, Period }
import ./formula { Formula, Name, Value }
import ./timeline { Timeline }

// A definition, and what it came to when it was published.
pub data Entry { formula: Formula, value: Value }

// One value's entry for a period. An amendment is published as a list of these.
pub data Piece { name: Name, period: Period, entry: Entry }

pub Piece is Json

pub type Table { pub readonly timelines: Map<Name, Timeline<Entry>> = Map() }
  // No value has a gap between its first day and its last.
  claim every _, line in @timelines { line.is_unbroken() }

pub fn Table.empty() -> Table { Table {} }

pub data Gap { name: Name, period: Period }

pub Gap is Shown {
  fn text(self) -> Text { "{@name} would have no definition {@period}" }
}

pub fn Table.on(self, name: Name, day: Day) -> read Entry? { (try @timelines.get(name)).on(day) }

// Cuts `period` wherever the value's entry changes, and returns the parts in order.
pub fn Table.cut(self, name: Name, period: Period) -> List<Period> {
  line = @timelines.get(name) else return [period]
  covered = line.during(period).filter_map(span => span.period.shared_with(period))
  calendar.cut_at_edges(covered + [period])
}

spec fn is_replaced(pieces: [Piece], name: Name, day: Day) -> Bool {
  any piece in pieces { piece.name == name and piece.period.has(day) }
}

// Whether each value has the same entry in both tables, on every day that it has no piece for.
spec fn agree_outside(pieces: [Piece], a: Table, b: Table) -> Bool {
  every name: Name {
    every day: Day {
      is_replaced(pieces, name, day) or identical(a.on(name, day), b.on(name, day))
    }
  }
}

// Splices the pieces in. It fails if that leaves a gap, though one piece may fill another's.
pub fn Table.with_pieces(take self, pieces: [Piece]) -> Table {
  claim if succeeds { agree_outside(pieces, result, old self) }

  for name, own in pieces.group_by(piece => piece.name) {
    invariant agree_outside(pieces, self, old self)

    prove every piece in own { piece.name == name and pieces.has(piece) }
    var line = @timelines.swap_remove(name) else Timeline.empty()
    splice_all(edit line, own)
    if line.first_gap() is some(period) { fail Gap { name, period } }
    @timelines[name] = line
  }

  self
}

fn splice_all(edit line: Timeline<Entry>, pieces: [Piece]) {
  claim every day: Day {
    pieces.any(piece => piece.period.has(day)) or identical(line.on(day), (old line).on(day))
  }

  for piece in pieces { line.splice(piece.period, piece.entry) }
}
