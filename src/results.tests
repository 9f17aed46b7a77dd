import ./fixtures { amended, amount, day, period }

test "a result is steady for as long as it stays the same, whatever its formulas" {
  text = """
    rate from 2026-01-01 to 2026-12-31 = 20%
    rate from 2027-01-01 to 2027-12-31 = 1 / 5
    rate from 2028-01-01 = 21%
    """
  found = Results.of(amended(Table.empty(), text))
  expect found.first_part("rate", period("2025-01-01")) == period("2025-01-01", "2025-12-31")
  expect found.first_part("rate", period("2026-06-01")) == period("2026-06-01", "2027-12-31")
  expect found.on("rate", day("2025-12-31")) is none
  expect found.on("rate", day("2027-12-31")) == :amount(amount("0.2"))
  expect found.on("rate", day("2028-01-01")) == :amount(amount("0.21"))
}
