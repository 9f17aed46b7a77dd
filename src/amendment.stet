// An author's amendment, and the file that it's written in.
import json { Json }
import scan
import ./calendar { Day, Period }
import ./formula { Formula, Name }
import ./timeline { Timeline }

// Defines one value for a period, in place of whatever defined it on those days.
pub data Change { name: Name, period: Period, formula: Formula }

pub spec fn Change.defines(self, name: Name, day: Day) -> Bool {
  @name == name and @period.has(day)
}

pub Change is Json

pub Change is Shown {
  fn text(self) -> Text { "{@name} {@period} = {@formula}" }
}

// `base` is the latest revision that the author had seen, or 0 if there wasn't one.
pub data Amendment { author: Text, reason: Text, base: Size, changes: List<Change> }

pub Amendment is Json

pub type Mistake = on_line(Int, Text) | missing(Text)

pub Mistake is Shown {
  fn text(self) -> Text {
    match self {
      :on_line(number, message) => "line {number}: {message}"
      :missing(part) => "it has no {part}"
    }
  }
}

// What has been read so far. `lines` says which line defines each value on each day.
type Draft {
  author: Text? = none,
  reason: Text? = none,
  base: Size? = none,
  changes: List<Change> = [],
  lines: Map<Name, Timeline<Int>> = Map(),
}

pub fn parse(text: Str) -> Amendment {
  var draft = Draft {}
  for index, line in text.trim_prefix("\u{feff}").lines() {
    if line.is_blank() or line.trim().starts_with("#") { continue }
    draft.add_line(index + 1, line) catch e { fail Mistake.on_line(index + 1, e.message) }
  }

  if draft.changes.is_empty() { fail Mistake.missing("changes") }

  Amendment {
    author: draft.author else fail Mistake.missing("author"),
    reason: draft.reason else fail Mistake.missing("reason"),
    base: draft.base else fail Mistake.missing("base"),
    changes: draft.changes,
  }
}

fn Draft.add_line(edit self, number: Int, line: Str) {
  var input = scan.new(line)
  name = formula.parse_name(edit input)
  if input.eat_token(":") { return @add_heading(name, input) }

  (change, until) = parse_change(name, edit input)
  edit lines = @lines.get_or_insert(name, Timeline.empty())
  if lines.during(change.period).first() is some(earlier) {
    fail input.error("line {earlier.item} already defines {name} on some of these days")
  }

  lines.splice(change.period, number)
  if until is some(year) { @changes.append(each_year(change, year)) } else { @changes.push(change) }
}

fn Draft.add_heading(edit self, heading: Str, input: scan.Scanner) {
  text = input.rest.trim()
  if text.is_empty() { fail input.error("the {heading} is blank") }

  match heading {
    "author" if @author is none => @author = text
    "reason" if @reason is none => @reason = text
    "base" if @base is none => {
      number = text.parse_digits(10) else fail input.error("the base isn't a revision's number")
      @base = Size.of(number) else fail input.error("the base is too large")
    }
    else => fail input.error("the headings are author, reason and base, once each")
  }
}

const date_letters = ascii_set("0123456789-")
const word_letters = ascii_set("abcdefghijklmnopqrstuvwxyz")

// Returns the line as one change, and the last year if it's a yearly line.
fn parse_change(name: Name, edit input: scan.Scanner) -> (Change, Int?) {
  input.expect_token("from")
  first = parse_day(edit input)
  last = if input.eat_token("to") { parse_day(edit input) } else { calendar.end_of_time }
  if last < first { fail input.error("the last day is before the first") }

  until = if input.eat_keyword("yearly", word_letters) { parse_until(edit input) } else { none }
  input.expect_token("=")
  definition = formula.parse(input.rest)
  for used in definition.inputs() {
    if used.date is some(date) and date > first {
      fail input.error("it uses {used}, which is after its own first day")
    }
  }

  change = Change { name, period: Period { first, last }, formula: definition }
  if until is some(year) and yearly_mistake(change, year) is some(message) {
    fail input.error(message)
  }

  (change, until)
}

fn parse_day(edit input: scan.Scanner) -> Day {
  Day.read(input.eat_word(date_letters))
    else fail input.error("expected a date, such as 2027-04-06")
}

// ## Yearly lines

fn parse_until(edit input: scan.Scanner) -> Int {
  if not input.eat_keyword("until", word_letters) { fail input.error("expected `until`") }

  digits = input.eat_word(date_letters)
  if digits.size == 4 and digits.parse_digits(10) is some(year) { return year }
  fail input.error("expected a year with four digits")
}

// Returns why the change can't be repeated up to the year `until`, or none if it can.
fn yearly_mistake(change: Change, until: Int) -> Text? {
  Period { first, last } = change.period
  if until < first.year() { return "the last year is before the first day's" }
  if first.is_leap_day() or change.formula.inputs().any(used => used.date?.is_leap_day() == true) {
    return "29 February doesn't come every year"
  }

  final_first = first.plus_years(until - first.year())
  if last < final_first {
    "the last day is before the last year begins, on {final_first}"
  } else {
    none
  }
}

// Returns the changes that a yearly line stands for, which share out its period.
fn each_year(change: Change, until: Int) -> List<Change> {
  Period { first, last } = change.period
  count = until - first.year() + 1
  List.filled_by(count, years => Change {
    name: change.name,
    period: Period {
      first: first.plus_years(years),
      last: if years + 1 < count { first.plus_years(years + 1) - 1 } else { last },
    },
    formula: change.formula.plus_years(years),
  })
}
