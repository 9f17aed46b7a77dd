// An author's amendment, and the file that it's written in.
import json { Json }
import scan
import ./calendar { Day, Period }
import ./formula { Formula, Name }
import ./timeline { Timeline }

// Defines one value for a period, in place of whatever defined it on those days.
pub data Change { name: Name, period: Period, formula: Formula }

pub spec fn Change.defines(self, name: Name, day: Day) -> Bool {
  @name == name and @period.has(day)
}

pub Change is Json

pub Change is Shown {
  fn text(self) -> Text { "{@name} {@period} = {@formula}" }
}

// `base` is the latest revision that the author had seen, or 0 if there wasn't one.
pub data Amendment { author: Text, reason: Text, base: Size, changes: List<Change> }

pub Amendment is Json

// An amendment as its author wrote it. It takes a table to say where its `to next` lines end.
pub data Draft { author: Text, reason: Text, base: Size, lines: List<Line> }

pub spec fn Draft.has_to_next(self) -> Bool { @lines.any(line => line.days is :to_next(_)) }

// Returns the amendment that this is on any table, or none if it has an end to find.
pub fn Draft.as_written(self) -> Amendment? {
  claim (result is none) == @has_to_next()
  claim if result is some(amendment) { @agrees_with(amendment) }

  var changes = List<Change>()
  for line in @lines {
    :fixed(period) = line.days else return none
    changes.push(Change { name: line.name, period, formula: line.formula })
  }

  Amendment { author: @author, reason: @reason, base: @base, changes }
}

// Whether the amendment says just what this does, but for where its `to next` lines end.
pub spec fn Draft.agrees_with(self, amendment: Amendment) -> Bool {
  @author == amendment.author
    and @reason == amendment.reason
    and @base == amendment.base
    and @lines.size == amendment.changes.size
    and every at, line in @lines { line.could_become(amendment.changes[at]) }
}

pub fn Draft.could_become(self, amendment: Amendment) -> Bool {
  claim result == @agrees_with(amendment)

  if @author != amendment.author
      or @reason != amendment.reason
      or @base != amendment.base
      or @lines.size != amendment.changes.size {
    return false
  }

  for at, line in @lines {
    if not line.could_become(amendment.changes[at]) { return false }
  }

  true
}

pub data Line { name: Name, days: Days, formula: Formula }

pub fn Line.could_become(self, change: Change) -> Bool {
  @name == change.name and @formula == change.formula and match @days {
    :fixed(period) => period == change.period
    :to_next(first) => first == change.period.first
  }
}

pub type Days = fixed(Period) | to_next(first: Day)

// Returns the days that a line defines whatever table it goes onto.
pub fn Days.certain(self) -> Period {
  match self {
    :fixed(period) => period
    :to_next(first) => Period { first, last: first }
  }
}

pub Line is Shown {
  fn text(self) -> Text {
    match @days {
      :fixed(period) => "{@name} {period} = {@formula}"
      :to_next(first) => "{@name} from {first} to next = {@formula}"
    }
  }
}

pub type Mistake = on_line(Int, Text) | missing(Text)

pub Mistake is Shown {
  fn text(self) -> Text {
    match self {
      :on_line(number, message) => "line {number}: {message}"
      :missing(part) => "it has no {part}"
    }
  }
}

// What has been read so far. `line_numbers` says which line defines each value on each day.
type Reader {
  author: Text? = none,
  reason: Text? = none,
  base: Size? = none,
  lines: List<Line> = [],
  line_numbers: Map<Name, Timeline<Int>> = Map(),
}

pub fn parse(text: Str) -> Draft {
  var reader = Reader {}
  for index, line in text.trim_prefix("\u{feff}").lines() {
    if line.is_blank() or line.trim().starts_with("#") { continue }
    reader.add_line(index + 1, line) catch e { fail Mistake.on_line(index + 1, e.message) }
  }

  if reader.lines.is_empty() { fail Mistake.missing("changes") }

  Draft {
    author: reader.author else fail Mistake.missing("author"),
    reason: reader.reason else fail Mistake.missing("reason"),
    base: reader.base else fail Mistake.missing("base"),
    lines: reader.lines,
  }
}

fn Reader.add_line(edit self, number: Int, line: Str) {
  var input = scan.new(line)
  name = formula.parse_name(edit input)
  if input.eat_token(":") { return @add_heading(name, input) }

  (parsed, until) = parse_line(name, edit input)
  period = parsed.days.certain()
  edit numbers = @line_numbers.get_or_insert(name, Timeline.empty())
  if numbers.during(period).first() is some(earlier) {
    fail input.error("line {earlier.item} already defines {name} on some of these days")
  }

  numbers.splice(period, number)
  if until is some(year) { @lines.append(each_year(parsed, year)) } else { @lines.push(parsed) }
}

fn Reader.add_heading(edit self, heading: Str, input: scan.Scanner) {
  text = input.rest.trim()
  if text.is_empty() { fail input.error("the {heading} is blank") }

  match heading {
    "author" if @author is none => @author = text
    "reason" if @reason is none => @reason = text
    "base" if @base is none => {
      number = text.parse_digits(10) else fail input.error("the base isn't a revision's number")
      @base = Size.of(number) else fail input.error("the base is too large")
    }
    else => fail input.error("the headings are author, reason and base, once each")
  }
}

const date_letters = ascii_set("0123456789-")
const word_letters = ascii_set("abcdefghijklmnopqrstuvwxyz")

// Returns the line, and its last year if it's a yearly line.
fn parse_line(name: Name, edit input: scan.Scanner) -> (Line, Int?) {
  days = parse_days(edit input)
  until = if input.eat_keyword("yearly", word_letters) { parse_until(edit input) } else { none }
  input.expect_token("=")
  definition = formula.parse(input.rest)
  for used in definition.inputs() {
    if used.date is some(date) and date > days.certain().first {
      fail input.error("it uses {used}, which is after its own first day")
    }
  }

  line = Line { name, days, formula: definition }
  if until is some(year) and yearly_mistake(line, year) is some(message) {
    fail input.error(message)
  }

  (line, until)
}

fn parse_days(edit input: scan.Scanner) -> Days {
  input.expect_token("from")
  first = parse_period_date(edit input)
  has_end = input.eat_keyword("to", word_letters)
  if has_end and input.eat_keyword("next", word_letters) { return :to_next(first) }

  last = if has_end { parse_period_date(edit input) } else { calendar.end_of_time }
  if last < first { fail input.error("the last day is before the first") }
  :fixed(Period { first, last })
}

// Unlike a formula's date, this takes every digit and dash, so `2027-04-06-1` is a mistake.
fn parse_period_date(edit input: scan.Scanner) -> Day {
  text = input.eat_word(date_letters)
  formula.read_date(text, input)
}

// ## Yearly lines

fn parse_until(edit input: scan.Scanner) -> Int {
  if not input.eat_keyword("until", word_letters) { fail input.error("expected `until`") }

  digits = input.eat_word(date_letters)
  if digits.size == 4 and digits.parse_digits(10) is some(year) { return year }
  fail input.error("expected a year with four digits")
}

// Returns why the line can't be repeated up to the year `until`, or none if it can.
fn yearly_mistake(line: Line, until: Int) -> Text? {
  :fixed(Period { first, last }) = line.days else return "a `to next` line can't be yearly"
  if until < first.year() { return "the last year is before the first day's" }
  if first.is_leap_day() or line.formula.inputs().any(used => used.date?.is_leap_day() == true) {
    return "29 February doesn't come every year"
  }

  final_first = first.plus_years(until - first.year())
  if last < final_first {
    "the last day is before the last year begins, on {final_first}"
  } else {
    none
  }
}

// Returns the lines that a yearly line stands for, which share out its period.
fn each_year(line: Line, until: Int) -> List<Line> {
  Period { first, last } = line.days.certain()
  count = until - first.year() + 1
  List.filled_by(count, years => Line {
    name: line.name,
    days: :fixed(Period {
      first: first.plus_years(years),
      last: if years + 1 < count { first.plus_years(years + 1) - 1 } else { last },
    }),
    formula: line.formula.plus_years(years),
  })
}
