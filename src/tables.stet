// The whole tax table as it stands at one revision.
import json { Json }
import ./calendar { Day, Period }
import ./formula { Formula, Name, Value }
import ./timeline { Timeline }

// A definition, and what it came to when it was published.
pub data Entry { formula: Formula, value: Value }

// One value's entry for a period. An amendment is published as a list of these.
pub data Piece { name: Name, period: Period, entry: Entry }

pub Piece is Json

pub type Table { pub readonly timelines: Map<Name, Timeline<Entry>> = Map() }
  // No value has a gap between its first day and its last.
  claim every _, line in @timelines { line.is_unbroken() }

pub fn Table.empty() -> Table { Table {} }

pub data Gap { name: Name, period: Period }

pub Gap is Shown {
  fn text(self) -> Text { "{@name} would have no definition {@period}" }
}

pub fn Table.on(self, name: Name, day: Day) -> read Entry? { (try @timelines.get(name)).on(day) }

// Cuts `period` wherever the value's entry changes, and returns the parts in order.
pub fn Table.cut(self, name: Name, period: Period) -> List<Period> {
  line = @timelines.get(name) else return [period]
  covered = line.during(period).filter_map(span => span.period.shared_with(period))
  calendar.cut_at_edges(covered + [period])
}

// Splices the pieces in. It fails if that leaves a gap, though one piece may fill another's.
pub fn Table.with_pieces(take self, pieces: [Piece]) -> Table {
  for name, own in pieces.group_by(piece => piece.name) {
    var line = @timelines.swap_remove(name) else Timeline.empty()
    for piece in own { line.splice(piece.period, piece.entry) }
    if line.first_gap() is some(period) { fail Gap { name, period } }
    @timelines[name] = line
  }

  self
}
