// The whole tax table as it stands at one revision.
import json { Json }
import ./calendar { Day, Period }
import ./formula { Formula, Name, Value }
import ./timeline { Span, Timeline }

// A definition, and what it came to when it was published.
pub data Entry { formula: Formula, value: Value }

// One value's entry for a period. An amendment is published as a list of these.
pub data Piece { name: Name, period: Period, entry: Entry }

pub Piece is Json

pub type Table { pub readonly timelines: Map<Name, Timeline<Entry>> = Map() }
  // No value has a gap between its first day and its last.
  claim every _, entries in @timelines { entries.is_unbroken() }

pub fn Table.empty() -> Table { Table {} }

pub data Gap { name: Name, period: Period }

pub Gap is Shown {
  fn text(self) -> Text { "{@name} would have no definition {@period}" }
}

pub fn Table.on(self, name: Name, day: Day) -> read Entry? {
  // The other claims see a table through this, and `show` prints its spans, so the two must agree.
  claim (result is not none) == (@timelines.get(name) is some(entries) and entries.covers(day))
  claim if @timelines.get(name) is some(entries) {
    every span in entries.spans {
      not span.period.has(day) or identical(result, some(span.item))
    }
  }

  (try @timelines.get(name)).on(day)
}

// Whether the value has one entry all through `period`, or none at all.
pub spec fn Table.is_steady(self, name: Name, period: Period) -> Bool {
  every day: Day {
    if period.has(day) { identical(@on(name, day), @on(name, period.first)) }
  }
}

// Returns `period` as far as the first place where the value's entry changes.
pub fn Table.first_part(self, name: Name, period: Period) -> Period {
  claim result.first == period.first and result.last <= period.last and @is_steady(name, result)

  entries = @timelines.get(name) else return period
  Period { first: period.first, last: min(period.last, entries.steady_until(period.first)) }
}

// Cuts `period` wherever the value's entry changes, and returns the parts in order.
pub fn Table.cut(self, name: Name, period: Period) -> List<Period> {
  claim every part in result {
    period.has(part.first) and period.has(part.last) and @is_steady(name, part)
  }

  claim every day: Day {
    if period.has(day) { result.any(part => part.has(day)) }
  }

  var parts = List<Period>(), rest = period
  loop {
    invariant period.has(rest.first) and rest.last == period.last

    part = @first_part(name, rest)
    parts.push(part)
    rest = rest.after(part) else return parts
  }
}

pub spec fn Table.formula_on(self, name: Name, day: Day) -> Formula? {
  if @on(name, day) is some(entry) { entry.formula } else { none }
}

// Returns `period` for as long as the value keeps its formula, whatever that comes to, or for as
// long as it has none.
pub fn Table.while_same_formula(self, name: Name, period: Period) -> Period {
  claim result.first == period.first and result.last <= period.last
  claim every day: Day {
    if result.has(day) { @formula_on(name, day) == @formula_on(name, period.first) }
  }

  claim result.last == period.last
    or @formula_on(name, result.last + 1) != @formula_on(name, period.first)

  formula = @on(name, period.first)?.formula
  var part = @first_part(name, period)
  while period.after(part) is some(rest) and @on(name, rest.first)?.formula == formula {
    part = Period { first: period.first, last: @first_part(name, rest).last }
  }

  part
}

pub spec fn Piece.defines(self, name: Name, day: Day) -> Bool { @name == name and @period.has(day) }

pub spec fn has_piece(pieces: [Piece], name: Name, day: Day) -> Bool {
  any piece in pieces { piece.defines(name, day) }
}

// A value's entry on a day, once `pieces` are laid in order over the entry `beneath`.
pub spec fn laid_over(beneath: Entry?, pieces: [Piece], name: Name, day: Day) -> Entry? {
  claim (result is not none) == (beneath is not none or has_piece(pieces, name, day))

  top = pieces.last() else return beneath
  if top.defines(name, day) { return top.entry }
  laid_over(beneath, pieces[..pieces.size - 1], name, day)
}

pub proof fn laid_in_turn(earlier: [Piece], later: [Piece]) {
  claim every name: Name {
    every day: Day {
      identical(
        laid_over(none, earlier + later, name, day),
        laid_over(laid_over(none, earlier, name, day), later, name, day),
      )
    }
  }

  if later.size > 0 { laid_in_turn(earlier, later[..later.size - 1]) }
}

// Whether `after` is `before` with the pieces laid over it.
pub spec fn is_spliced(before: Table, pieces: [Piece], after: Table) -> Bool {
  every name: Name {
    every day: Day {
      identical(after.on(name, day), laid_over(before.on(name, day), pieces, name, day))
    }
  }
}

// Splices the pieces in. It fails if that leaves a gap, though one piece may fill another's.
pub fn Table.with_pieces(take self, pieces: [Piece]) -> Table {
  claim if succeeds { is_spliced(old self, pieces, result) }
  claim if fails Gap(gap) {
    gap.period.is_gap_in(
      day => laid_over((old self).on(gap.name, day), pieces, gap.name, day) is not none
    )
  }

  by_name = pieces.group_by(piece => piece.name)
  for name, own in by_name {
    invariant every other: Name {
      every day: Day {
        identical(
          @on(other, day),
          if _rest.has(other) {
            (old self).on(other, day)
          } else {
            laid_over((old self).on(other, day), pieces, other, day)
          },
        )
      }
    }

    prove every piece in own { piece.name == name and pieces.has(piece) }
    entries = overlaid(@timelines.swap_remove(name) else Timeline.empty(), own)
    prove every day: Day {
      identical(entries.on(day), laid_over((old self).on(name, day), pieces, name, day))
    } by {
      only_own_pieces_count((old self).on(name, day), pieces, name, day)
    }

    if entries.first_gap() is some(period) { fail Gap { name, period } }
    @timelines[name] = entries
  }

  self
}

proof fn only_own_pieces_count(beneath: Entry?, pieces: [Piece], name: Name, day: Day) {
  claim identical(
    laid_over(beneath, pieces.filter(piece => piece.name == name), name, day),
    laid_over(beneath, pieces, name, day),
  )
}

// Lays one value's pieces over each other, and then over its timeline.
fn overlaid(beneath: Timeline<Entry>, pieces: [Piece]) -> Timeline<Entry> {
  claim every name: Name {
    if pieces.all(piece => piece.name == name) {
      every day: Day {
        identical(result.on(day), laid_over(beneath.on(day), pieces, name, day))
      }
    }
  }

  spans = pieces.map(piece => Span { period: piece.period, item: piece.entry })
  proof pieces_lie_as_spans(pieces, spans)
  timeline.layered(spans).over(beneath)
}

proof fn pieces_lie_as_spans(pieces: [Piece], spans: [Span<Entry>]) {
  require spans.size == pieces.size
  require every at, piece in pieces {
    spans[at].period == piece.period and identical(spans[at].item, piece.entry)
  }

  claim every name: Name {
    if pieces.all(piece => piece.name == name) {
      every day: Day {
        every beneath: Entry? {
          identical(laid_over(beneath, pieces, name, day), timeline.top_on(spans, day) else beneath)
        }
      }
    }
  }

  if pieces.size > 0 {
    pieces_lie_as_spans(pieces[..pieces.size - 1], spans[..spans.size - 1])
  }
}
