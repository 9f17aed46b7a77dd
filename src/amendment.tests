const headings = "author: Ann Lee\nreason: Budget: item #4\nbase: 3\n"

const example = """
  author: Ann Lee
  reason: Budget: item #4
  base: 3

  # A last day is optional.
  allowance from 2026-04-06 to 2027-04-05 = 12570
  allowance from 2027-04-06 = round(13000 * 1.5%, 10)
  """

test "an amendment is read" {
  amendment = parse(each(example, "\u{feff}" + example.replace("\n", "\r\n")))
  expect amendment.author == "Ann Lee" and amendment.reason == "Budget: item #4"
  expect amendment.base == 3
  expect amendment.lines.map(line => "{line}") == [
    "allowance from 2026-04-06 to 2027-04-05 = 12570",
    "allowance from 2027-04-06 = round(13000 * 1.5%, 10)",
  ]
}

fn mistake_in(text: Str) -> Text {
  _ = parse(text) catch e { return "{e}" }
  "no mistake"
}

expect mistake_in(headings) == "it has no changes"
expect mistake_in(example.replace("base: 3", "")) == "it has no base"
expect mistake_in("base: -1") == "line 1: the base isn't a revision's number"
expect mistake_in("author: ") == "line 1: the author is blank"

expect mistake_in(headings + "base: 4")
  == "line 4: the headings are author, reason and base, once each"

expect mistake_in("rate from 2027-02-29 = 1") == "line 1: expected a date, such as 2027-04-06"

expect mistake_in("rate from 2027-02-02 to 2027-02-01 = 1")
  == "line 1: the last day is before the first"

expect mistake_in("rate from 2027-01-01 = ") == "line 1: expected a number or a name in lower case"

expect mistake_in("rate from 2027-01-01 = 1\nrate from 2026-01-01 to 2027-01-01 = 2")
  == "line 2: line 1 already defines rate on some of these days"

expect mistake_in(headings + "a from 2027-01-01 = b on 2027-01-01") == "no mistake"

expect mistake_in(headings + "a from 2027-01-01 = bands(0: min(1, b on 2027-01-02))")
  == "line 4: it uses b on 2027-01-02, which is after its own first day"

// ## Yearly lines

fn lines_for(line: Str) -> List<Text> { parse(headings + line).lines.map(change => "{change}") }

expect lines_for("a from 2027-03-01 to 2032-02-29 yearly until 2028 = a on  2027-02-28-2027-01-01")
  == [
    "a from 2027-03-01 to 2028-02-29 = a on  2027-02-28-2027-01-01",
    "a from 2028-03-01 to 2032-02-29 = a on  2028-02-28-2027-01-01",
  ]

expect lines_for(
  "until from 9998-12-31 yearly until 9999 = bands(on on 0000-01-01: on, carbon: on)"
)
  == [
    "until from 9998-12-31 to 9999-12-30 = bands(on on 0000-01-01: on, carbon: on)",
    "until from 9999-12-31 = bands(on on 0001-01-01: on, carbon: on)",
  ]

test "a yearly line is the same as the lines that it stands for" {
  expect parse(headings + "a from 2027-01-01 yearly until 2028 = a on 2026-12-31") == parse(
    headings
      + "a from 2027-01-01 to 2027-12-31 = a on 2026-12-31\na from 2028-01-01 = a on 2027-12-31"
  )
}

test "a yearly line that can't be written out is a mistake" {
  (line, message) = each(
    ("2027-04-06 yearly until 2026 = 1", "the last year is before the first day's"),
    (
      "2027-04-06 to 2029-04-05 yearly until 2029 = 1",
      "the last day is before the last year begins, on 2029-04-06",
    ),
    ("2028-02-29 yearly until 2028 = 1", "29 February doesn't come every year"),
    ("2028-03-01 yearly until 2028 = b on 2028-02-29", "29 February doesn't come every year"),
    (
      "2027-04-06 yearly until 2029 = b on 2027-04-07",
      "it uses b on 2027-04-07, which is after its own first day",
    ),
    ("0027-04-06 yearly until 999 = 1", "expected a year with four digits"),
    ("2027-04-06 yearly until 02029 = 1", "expected a year with four digits"),
    ("2027-04-06 yearly until 2029-04-06 = 1", "expected a year with four digits"),
    ("2027-04-06 yearly 2029 = 1", "expected `until`"),
  )
  expect mistake_in("{headings}a from {line}") == "line 4: {message}"
}

type Extra = Int where 0 <= it <= 9

test "a yearly line's changes follow on, each with its dates a year later" (
  first: Day,
  extra: Extra,
) {
  (year, some(rest)) = "{first}".cut('-') else panic("a date has dashes")
  start = year.to_int() else panic("that's a number")
  until = min(start + extra, 9999)
  text = "{headings}a from {first} yearly until {until.zero_pad(4)} = b on {first}"
  if rest == "02-29" { return }  // The test above shows that this is refused.

  Amendment { changes, .. } = parse(text).as_written() else panic("it has no `to next` line")
  expect changes.size == until - start + 1
  for at, change in changes {
    date = "{(start + at).zero_pad(4)}-{rest}"
    expect "{change.period.first}" == date and "{change.formula}" == "b on {date}"
    expect change.period.last
      == if changes.get(at + 1) is some(next) {
        next.period.first - 1
      } else {
        calendar.end_of_time
      }
  }
}

// ## Lines that run to the next change

test "no other line may define a `to next` line's first day, before it or after" {
  ours = "a from 2027-01-01 to next = 1"
  days = each("2027-01-01 to next", "2026-01-01 to 2027-01-01", "2025-06-01 yearly until 2026")
  (first, second) = each((ours, "a from {days} = 2"), ("a from {days} = 2", ours))
  expect mistake_in("{headings}{first}\n{second}")
    == "line 5: line 4 already defines a on some of these days"
}

test "a `to next` line that's misspelled, or reads a later day, is a mistake" {
  (rest, message) = each(
    ("tonext = 1", "expected `=`"),
    ("next = 1", "expected `=`"),
    ("to next 2028-01-01 = 1", "expected `=`"),
    ("to nextyear = 1", "expected a date, such as 2027-04-06"),
    ("to next = b on 2027-01-02", "it uses b on 2027-01-02, which is after its own first day"),
  )
  expect mistake_in("{headings}a from 2027-01-01 {rest}") == "line 4: {message}"
}

// ## Damage

const yearly_line =
  "\nduty from 2028-02-28 to 2031-01-01 yearly until 2030 = duty on 2028-02-27 + 1"

test "a damaged file is read or refused, without a panic" (position: u16, new_byte: u8?) {
  var bytes = concat([example, yearly_line, "\nduty from 2027-02-28 to next = 1"])
  at = Int(position) % bytes.size
  if new_byte is some(byte) { bytes[at] = byte } else { bytes.truncate(at) }
  _ = mistake_in(bytes.utf8_lossy())
}
