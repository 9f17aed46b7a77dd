import ./fixtures { day, draft, first_budget, period }
import ./tables

fn amended(take published: Table, changes: Str) -> Table {
  pieces = pieces_for(published, draft("Ann", 0, changes).changes)
  published.with_pieces(pieces)
}

fn budget() -> Table { amended(Table.empty(), first_budget) }

fn pieces_of(published: Table, changes: Str) -> List<Text> {
  pieces = pieces_for(published, draft("Ann", 0, changes).changes)
  pieces.map(piece => "{piece.name} {piece.period}: {piece.entry.value}")
}

test "a backdated change is cut wherever another input changes" {
  published = amended(budget(), "band_width from 2027-01-01 = 35000")
  expect pieces_of(published, "allowance from 2026-07-01 to 2027-06-30 = 11000") == [
    "allowance from 2026-07-01 to 2027-06-30: 11000",
    "higher_threshold from 2026-07-01 to 2026-12-31: 41000",
    "higher_threshold from 2027-01-01 to 2027-06-30: 46000",
    "income_tax from 2026-07-01 to 2026-12-31: 20% over 11000, 40% over 41000",
    "income_tax from 2027-01-01 to 2027-06-30: 20% over 11000, 40% over 46000",
  ]
}

test "a value whose result stays the same gets no piece" {
  expect pieces_of(budget(), "allowance from 2027-01-01 = 10000").is_empty()
  expect pieces_of(budget(), "allowance from 2027-01-01 = 5000 * 2")
    == ["allowance from 2027-01-01: 10000"]
}

test "bands have to ascend on every day, even if the change is to something that they use" {
  published = amended(budget(), "higher_threshold from 2090-01-01 to 2090-01-01 = 11000")
  expect amended(published, "allowance from 2027-01-01 = 11000") fails Problem.incalculable(
    day("2090-01-01"),
    "income_tax",
    :bad_bands(:out_of_order(_, _)),
  )
}

test "bands are judged after all of an amendment's changes" {
  published = amended(budget(), "higher_threshold from 2026-01-01 = 40000")
  changes = "allowance from 2027-01-01 = 50000\nhigher_threshold from 2027-01-01 = 60000"
  expect pieces_of(published, changes).last()
    == "income_tax from 2027-01-01: 20% over 50000, 40% over 60000"
}

test "a formula's inputs have to be defined on all of its days" {
  expect amended(budget(), "credit from 2025-12-31 = allowance / 10") fails Problem.incalculable(
    day("2025-12-31"),
    "credit",
    :undefined("allowance"),
  )
}

test "a circle is refused, but two values may use each other on different days" {
  circle = "allowance from 2027-01-01 = higher_threshold - band_width"
  expect amended(budget(), circle) fails Problem.circular(day("2027-01-01"), _)
  expect amended(budget(), "allowance from 2027-01-01 = allowance + 1") fails Problem.circular(_, _)
  expect pieces_of(budget(), "{circle}\nhigher_threshold from 2027-01-01 = 45000")[0]
    == "allowance from 2027-01-01: 15000"
}

test "a gap is refused, unless another change fills it" {
  early = "allowance from 2024-01-01 to 2024-12-31 = 9000"
  expect amended(budget(), early) fails tables.Gap {
    name: "allowance",
    period: period("2025-01-01", "2025-12-31"),
  }

  filled = amended(budget(), "{early}\nallowance from 2025-01-01 to 2025-12-31 = 9500")
  expect filled.timelines["allowance"].spans.size == 3
}
