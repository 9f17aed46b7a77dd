const headings = "author: Ann Lee\nreason: Budget: item #4\nbase: 3\n"

const example = """
  author: Ann Lee
  reason: Budget: item #4
  base: 3

  # A last day is optional.
  allowance from 2026-04-06 to 2027-04-05 = 12570
  allowance from 2027-04-06 = round(13000 * 1.5%, 10)
  """

test "an amendment is read" {
  amendment = parse(each(example, "\u{feff}" + example.replace("\n", "\r\n")))
  expect amendment.author == "Ann Lee" and amendment.reason == "Budget: item #4"
  expect amendment.base == 3
  expect amendment.changes.map(change => "{change}") == [
    "allowance from 2026-04-06 to 2027-04-05 = 12570",
    "allowance from 2027-04-06 = round(13000 * 1.5%, 10)",
  ]
}

fn mistake_in(text: Str) -> Text {
  _ = parse(text) catch e { return "{e}" }
  "no mistake"
}

expect mistake_in(headings) == "it has no changes"
expect mistake_in(example.replace("base: 3", "")) == "it has no base"
expect mistake_in("base: -1") == "line 1: the base isn't a revision's number"
expect mistake_in("author: ") == "line 1: the author is blank"

expect mistake_in(headings + "base: 4")
  == "line 4: the headings are author, reason and base, once each"

expect mistake_in("rate from 2027-02-29 = 1") == "line 1: expected a date, such as 2027-04-06"

expect mistake_in("rate from 2027-02-02 to 2027-02-01 = 1")
  == "line 1: the last day is before the first"

expect mistake_in("rate from 2027-01-01 = ") == "line 1: expected a number or a name in lower case"

expect mistake_in("rate from 2027-01-01 = 1\nrate from 2026-01-01 to 2027-01-01 = 2")
  == "line 2: line 1 already defines rate on some of these days"

expect mistake_in(headings + "a from 2027-01-01 = b on 2027-01-01") == "no mistake"

expect mistake_in(headings + "a from 2027-01-01 = bands(0: min(1, b on 2027-01-02))")
  == "line 4: it uses b on 2027-01-02, which is after its own first day"

test "a damaged file is read or refused, without a panic" (position: u16, new_byte: u8?) {
  var bytes = copy example.bytes
  at = Int(position) % bytes.size
  if new_byte is some(byte) { bytes[at] = byte } else { bytes.truncate(at) }
  _ = mistake_in(bytes.utf8_lossy())
}
