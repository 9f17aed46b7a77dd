import ./fixtures { day, draft, first_budget, period }
import ./recalculate
import ./tables { Piece }

fn changes_in(text: Str) -> List<Change> { draft("Ann", 0, text).changes }

fn amended(take before: Table, text: Str) -> Table {
  pieces = recalculate.pieces_for(before, changes_in(text))
  before.with_pieces(pieces)
}

fn budget() -> Table { amended(Table.empty(), first_budget) }

const raise = "allowance from 2027-01-01 to 2027-12-31 = 11000"

// Checks `raise` against the table that some other changes come to.
fn check_as_raise(text: Str) { check(budget(), changes_in(raise), amended(budget(), text)) }

expect check_as_raise(raise) succeeds

expect check_as_raise(raise.replace("11000", "11001")) fails :not_applied("allowance", _)

expect check_as_raise(raise.replace("12-31", "12-30")) fails :not_applied(
  "allowance",
  period("2027-12-31", "2027-12-31"),
)

expect check_as_raise("{raise}\nband_width from 2028-01-01 to 2028-01-01 = 1") fails :other_days(
  "band_width",
  period("2028-01-01", "2028-01-01"),
)

expect check_as_raise(
  "{raise}\nband_width from 2027-06-01 to 2027-06-01 = 30000 + 0"
) fails :redefined("band_width", period("2027-06-01", "2027-06-01"))

expect check_as_raise("{raise}\nextra from 2027-06-01 to 2027-06-30 = 1") fails :redefined(
  "extra",
  _,
)

test "a value can't be dropped" {
  before = amended(budget(), "extra from 2027-06-01 to 2027-06-30 = 1")
  expect check(before, changes_in(raise), amended(budget(), raise)) fails :redefined("extra", _)
}

test "a new result can't spill onto a day that the amendment doesn't name" {
  after = amended(budget(), raise)
  entry = after.on("higher_threshold", day("2027-01-01")) else panic("it's defined")
  date = each("2026-12-31", "2028-01-01", "9999-12-31")
  spilled = Piece { name: "higher_threshold", period: period(date, date), entry }
  expect check(budget(), changes_in(raise), after.with_pieces([spilled])) fails :other_days(
    "higher_threshold",
    period(date, date),
  )
}
