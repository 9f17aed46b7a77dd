import ./fixtures { day, draft, first_budget, period }
import ./formula

fn publish(edit published: History, amendment: Amendment) {
  :publish(revision) = plan(published, amendment) else panic("there's something to publish")
  published.add(revision)
}

// Returns the first budget, and then a change by Bob.
fn after_bob(changes: Str) -> History {
  var published = History.empty()
  publish(edit published, draft("Ann", 0, first_budget))
  publish(edit published, draft("Bob", 1, changes))
  published
}

fn latest_value(published: History, name: formula.Name, date: Str) -> Text? {
  published.table_at(published.revisions.size).on(name, day(date)).map(entry => "{entry.value}")
}

test "a change to another value is rebased, and what both feed is calculated from both" {
  var published = after_bob("band_width from 2027-01-01 = 35000")
  publish(edit published, draft("Ann", 1, "allowance from 2027-01-01 = 11000"))
  expect latest_value(published, "higher_threshold", "2027-01-01") == "46000"
}

test "a change to other dates is rebased" {
  var published = after_bob("allowance from 2027-01-01 = 12000")
  publish(edit published, draft("Ann", 1, "allowance from 2026-01-01 to 2026-12-31 = 11000"))
  expect latest_value(published, "allowance", "2026-12-31") == "11000"
  expect latest_value(published, "allowance", "2027-01-01") == "12000"
}

test "a rebased change reaches a value that a colleague has just added" {
  var published = after_bob("credit from 2026-01-01 = allowance / 10")
  publish(edit published, draft("Ann", 1, "allowance from 2027-01-01 = 11000"))
  expect latest_value(published, "credit", "2027-01-01") == "1100"
}

test "one shared day stops for review, whoever wrote it and even if they agree" {
  published = after_bob("allowance from 2027-01-01 = 12000")
  changes = "allowance from 2026-01-01 to 2027-01-01 = {each(11000, 12000)}"
  _ = plan(published, draft(each("Ann", "Bob"), 1, changes)) catch Review.overlaps([only]) {
    expect only.author == "Bob" and only.revision == 2
    expect only.period == period("2027-01-01", "2027-01-01")
    return
  }

  expect false
}

test "after a review, the author moves the base and publishes" {
  var published = after_bob("allowance from 2027-01-01 = 12000")
  publish(edit published, draft("Ann", 2, "allowance from 2026-01-01 = 11000"))
  expect latest_value(published, "allowance", "2027-01-01") == "11000"
}

test "changes that only disorder the bands together stop for review" {
  published = after_bob("higher_threshold from 2027-01-01 = 15000")
  changes = "allowance from 2026-01-01 = 20000"
  expect plan(published, draft("Ann", 1, changes)) fails Review.breaks_a_rule(_)
  expect plan(published, draft("Ann", 2, changes)) fails Refusal { .. }
}

test "an amendment that's run again is recognized, even after it has been replaced" {
  changes = "allowance from 2027-01-01 = 12000"
  var published = after_bob(changes)
  publish(edit published, draft("Ann", 2, "allowance from 2026-01-01 = 11000"))
  expect plan(published, draft("Bob", 1, changes)) == :already_published(published.revisions[1])
}

test "there's nothing to publish if the table already says so, or the base is yet to come" {
  published = after_bob("allowance from 2027-01-01 = 12000")
  expect plan(published, draft("Ann", 2, "allowance from 2028-01-01 = 12000")) == :changes_nothing
  expect plan(published, draft("Ann", 3, "allowance from 2028-01-01 = 1")) fails Refusal { .. }
}

type Month = Int where 1 <= it <= 4
type Input = allowance | band_width | higher_threshold

fn months_change(input: Input, months: (Month, Month), offset: Int) -> Text {
  (first, last) = (min(months.0, months.1), max(months.0, months.1))
  amount = if input is :allowance { 10000 } else { 30000 }
  "{input.name} from 2026-0{first}-01 to 2026-0{last}-01 = {amount + offset}"
}

test "two authors get the same table in either order, or are stopped in either order" (
  anns: (Input, (Month, Month)),
  bobs: (Input, (Month, Month)),
) {
  ann = draft("Ann", 1, months_change(anns.0, anns.1, 1))
  bob = draft("Bob", 1, months_change(bobs.0, bobs.1, 2))
  outcomes = [(ann, bob), (bob, ann)].map(((first, second)) => table_after(first, second))
  expect outcomes[0] == outcomes[1]
  if anns.0 != bobs.0 { expect outcomes[0] is not none }
}

fn table_after(first: Amendment, second: Amendment) -> List<Text?>? {
  var published = History.empty()
  publish(edit published, draft("Cy", 0, first_budget))
  publish(edit published, first)
  publish(edit published, second) catch Review(_) { return none }

  dates = [1, 2, 3, 4].flat_map(month => ["2026-0{month}-01", "2026-0{month}-02"])
  dates.map(date => latest_value(published, "income_tax", date))
}
