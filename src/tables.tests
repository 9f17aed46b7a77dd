import ./fixtures { day, period }

fn piece(name: Name, days: Period, number: Str) -> Piece {
  written = formula.parse(number)
  Piece { name, period: days, entry: Entry { formula: written, value: written.calculate(Map()) } }
}

fn rate_on(current: Table, date: Str) -> Text? {
  current.on("rate", day(date)).map(entry => "{entry.value}")
}

test "a later piece lies over an earlier one, though another value's comes between them" {
  current = Table.empty().with_pieces([
    piece("rate", period("2026-01-01"), "1"),
    piece("other", period("2026-01-01"), "2"),
    piece("rate", period("2026-06-01", "2026-06-30"), "3"),
  ])

  dates = ["2025-12-31", "2026-05-31", "2026-06-01", "2026-06-30", "2026-07-01"]
  expect dates.map(date => rate_on(current, date) else "-") == ["-", "1", "3", "3", "1"]
}

test "a period is cut at the edges of a value's spans, and nowhere else" {
  current = Table.empty().with_pieces([
    piece("rate", period("2026-01-01", "2026-12-31"), "1"),
    piece("rate", period("2027-01-01", "2027-01-01"), "2"),
    piece("other", period("2026-06-01"), "3"),
  ])

  expect current.cut("rate", period("0000-01-01")) == [
    period("0000-01-01", "2025-12-31"),
    period("2026-01-01", "2026-12-31"),
    period("2027-01-01", "2027-01-01"),
    period("2027-01-02"),
  ]

  spring = period("2026-03-01", "2026-05-31")
  expect current.cut(each("rate", "other", "unknown"), spring) == [spring]
}

test "a value keeps its formula until that's spelled another way, begins or ends" {
  var recalculated = piece("rate", period("2027-01-01", "2027-12-31"), "20%")
  recalculated.entry.value = :amount(fixtures.amount("0.3"))
  current = Table.empty().with_pieces([
    piece("rate", period("2026-01-01", "2026-12-31"), "20%"),
    recalculated,
    piece("rate", period("2028-01-01", "2028-01-01"), "0.2"),
  ])

  expected = each(
    period("0000-01-01", "2025-12-31"),
    period("2026-01-01", "2027-12-31"),
    period("2027-12-31", "2027-12-31"),
    period("2028-01-01", "2028-01-01"),
    period("2028-01-02"),
    period("9999-12-31"),
  )
  expect current.while_same_formula("rate", period("{expected.first}")) == expected

  year = period("2026-06-01", "2027-05-31")
  expect current.while_same_formula(each("rate", "unknown"), year) == year
}
