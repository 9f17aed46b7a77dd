import ./fixtures { amended, budget, changes_in, day, period }
import ./recalculate
import ./tables { Piece }

const raise = "allowance from 2027-01-01 to 2027-12-31 = 11000"

// Checks `raise` against the table that some other changes come to.
fn check_as_raise(text: Str) { check(budget(), changes_in(raise), amended(budget(), text)) }

expect check_as_raise(raise) succeeds

expect check_as_raise(raise.replace("11000", "11001")) fails :not_applied("allowance", _)

expect check_as_raise(raise.replace("12-31", "12-30")) fails :not_applied(
  "allowance",
  period("2027-12-31", "2027-12-31"),
)

expect check_as_raise("{raise}\nband_width from 2026-12-31 to 2026-12-31 = 1") fails :other_days(
  "band_width",
  period("2026-12-31", "2026-12-31"),
)

expect check_as_raise("{raise}\nband_width from 2028-01-01 to 2028-01-01 = 1") fails :redefined(
  "band_width",
  period("2028-01-01", "2028-01-01"),
)

expect check_as_raise(
  "{raise}\nband_width from 2027-06-01 to 2027-06-01 = 30000 + 0"
) fails :redefined("band_width", period("2027-06-01", "2027-06-01"))

expect check_as_raise("{raise}\nextra from 2027-06-01 to 2027-06-30 = 1") fails :redefined(
  "extra",
  _,
)

test "a value can't be dropped" {
  before = amended(budget(), "extra from 2027-06-01 to 2027-06-30 = 1")
  expect check(before, changes_in(raise), amended(budget(), raise)) fails :redefined("extra", _)
}

test "a new result can't spill onto a day that the amendment doesn't name" {
  after = amended(budget(), raise)
  entry = after.on("higher_threshold", day("2027-01-01")) else panic("it's defined")
  date = each("2026-12-31", "2028-01-01", "9999-12-31")
  spilled = Piece { name: "higher_threshold", period: period(date, date), entry }
  expect check(budget(), changes_in(raise), after.with_pieces([spilled])) fails :other_days(
    "higher_threshold",
    period(date, date),
  )
}

// Lays `text` over the table as if nothing were calculated from what it defines.
fn without_dependents(take before: Table, text: Str) -> Table {
  changes = changes_in(text)
  pieces = recalculate.pieces_for(before, changes)
  before.with_pieces(pieces.filter(piece => changes.any(change => change.name == piece.name)))
}

expect check(budget(), changes_in(raise), without_dependents(budget(), raise)) fails :out_of_date(
  "higher_threshold",
  period("2027-01-01", "2027-12-31"),
)

test "one day's result can't be left as it was" {
  name: Name = each("higher_threshold", "income_tax")
  date = each("2027-01-01", "2027-06-15", "2027-12-31")
  before = budget()
  entry = before.on(name, day(date)) else panic("it's defined")
  after = amended(before, raise).with_pieces([Piece { name, period: period(date, date), entry }])
  expect check(before, changes_in(raise), after) fails :out_of_date(name, period(date, date))
}

test "a piece can't run on past a change in another input" {
  before = amended(budget(), "band_width from 2027-07-01 = 35000")
  uncut = recalculate.pieces_for(budget(), changes_in(raise))
  expect check(before, changes_in(raise), before.with_pieces(uncut)) fails :out_of_date(
    "higher_threshold",
    period("2027-07-01", "2027-12-31"),
  )
}

test "a result that can no longer be calculated can't be kept" {
  before = amended(budget(), "share from 2026-01-01 = 1 / (allowance - 11000)")
  pieces = recalculate.pieces_for(budget(), changes_in(raise))
  expect check(before, changes_in(raise), before.with_pieces(pieces)) fails :out_of_date("share", _)
}

test "a wrong result from another program doesn't stop an amendment, even on its days" {
  before = without_dependents(budget(), "band_width from 2026-01-01 = 35000")
  text = each(raise, "basic_rate from 2027-01-01 = 21%")
  expect check(before, changes_in(text), amended(before, text)) succeeds
}

test "a later year has to follow a result that it reads, and can't move otherwise" {
  before = amended(budget(), "relief from 2030-01-01 = allowance on 2027-12-31 / 10")
  after = amended(before, raise)
  expect check(before, changes_in(raise), after) succeeds

  days = period("2040-01-01")
  was = before.on("relief", days.first) else panic("it's defined")
  left_behind = after.with_pieces([Piece { name: "relief", period: days, entry: was }])
  expect check(before, changes_in(raise), left_behind) fails :out_of_date("relief", days)

  shorter = raise.replace("12-31", "12-30")
  now = after.on("relief", days.first) else panic("it's defined")
  moved = amended(before, shorter).with_pieces([Piece { name: "relief", period: days, entry: now }])
  expect check(before, changes_in(shorter), moved) fails :other_days("relief", days)
}
