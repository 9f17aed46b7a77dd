// A value's definition: a plain number, a calculation from other values, or a set of bands.
import json { Json }
import scan
import ./amounts { Amount, Fraction }
import ./bands { Band, Bands }
import ./calendar { Day }

const name_letters = ascii_set("abcdefghijklmnopqrstuvwxyz0123456789_")
const number_letters = ascii_set("0123456789.")

pub type Name = Text where is_name(it), "must be lower-case letters, digits and _"

fn is_name(text: Str) -> Bool {
  text.get(0) is some('a'..='z') and text.bytes.all(letter => name_letters.has(letter))
}

// What a formula comes to.
pub type Value = amount(Amount) | bands(Bands)

pub Value is Json

pub Value is Shown {
  fn text(self) -> Text {
    match self {
      :amount(amount) => "{amount}"
      :bands(bands) => "{bands}"
    }
  }
}

// A value that a formula reads: on a fixed date, or else on each of the formula's own days.
pub data Input { name: Name, date: Day? = none }

pub Input is Shown {
  fn text(self) -> Text {
    if @date is some(date) { "{@name} on {date}" } else { @name }
  }
}

// Returns the day whose result is read, when a formula is calculated for `day`.
pub fn Input.day_read(self, day: Day) -> Day { @date else day }

// `source` is the author's own text, which is what gets published. Copies of a formula share their
// memory, since a long one may be in thousands of pieces.
pub type Formula { parts: Frozen<Parts> }

data Parts { source: Text, body: Body }

type Body = amount(Expression) | bands(List<(Expression, Expression)>)

// A chain is worked out from left to right, so a long sum is no deeper than a short one.
type Expression = number(Amount) | value(Input) | chain(Expression, List<(Operation, Expression)>)

type Operation = add | subtract | multiply | divide | least | greatest | round(Round)

pub Formula is Equal

pub Formula is Shown, FromText {
  misfit = "must be a formula"

  fn text(self) -> Text { @parts.source }
  fn read(text: Str) -> Formula? {
    parse(text) catch _ { none }
  }
}

// Whether this is just `value`, written as a plain number.
pub fn Formula.spells(self, value: Value) -> Bool {
  @parts.body is :amount(:number(number)) and value == :amount(number)
}

// ## Parsing

pub fn parse(text: Str) -> Formula {
  var input = scan.new(text)
  body = parse_body(edit input) catch TooDeep(_) { fail input.error("it's nested too deeply") }
  input.expect_end()
  Formula { parts: Frozen.of(Parts { source: text.trim(), body }) }
}

pub fn parse_name(edit input: scan.Scanner) -> Name {
  Name.of(input.eat_word(name_letters)) else fail input.error("expected a name in lower case")
}

fn parse_body(edit input: scan.Scanner) -> Body {
  if not input.eat_keyword("bands", name_letters) { return :amount(parse_sum(edit input)) }

  input.expect_token("(")
  var rows = List<(Expression, Expression)>()
  loop {
    threshold = parse_sum(edit input)
    input.expect_token(":")
    rows.push((threshold, parse_sum(edit input)))
    if not input.eat_token(",") { break }
  }

  input.expect_token(")")
  :bands(rows)
}

fn parse_sum(edit input: scan.Scanner) -> Expression {
  first = parse_product(edit input)
  var rest = List<(Operation, Expression)>()
  loop {
    operation: Operation = if input.eat_token("+") {
      :add
    } else if input.eat_token("-") {
      :subtract
    } else {
      break
    }

    rest.push((operation, parse_product(edit input)))
  }

  if rest.is_empty() { first } else { :chain(first, rest) }
}

fn parse_product(edit input: scan.Scanner) -> Expression {
  first = parse_operand(edit input)
  var rest = List<(Operation, Expression)>()
  loop {
    operation: Operation = if input.eat_token("*") {
      :multiply
    } else if input.eat_token("/") {
      :divide
    } else {
      break
    }

    rest.push((operation, parse_operand(edit input)))
  }

  if rest.is_empty() { first } else { :chain(first, rest) }
}

fn parse_operand(edit input: scan.Scanner) -> Expression {
  max_depth 500  // This only keeps a damaged file from overflowing the stack.

  if input.eat_token("-") {
    return :chain(:number(Amount { millionths: 0 }), [(:subtract, parse_operand(edit input))])
  }

  if input.eat_token("(") {
    inner = parse_sum(edit input)
    input.expect_token(")")
    return inner
  }

  match input.skip_to_token() {
    some('0'..='9') => :number(parse_number(edit input))
    some('a'..='z') => parse_value_or_call(edit input)
    else => fail input.error("expected a number or a name in lower case")
  }
}

fn parse_number(edit input: scan.Scanner) -> Amount {
  digits = input.eat_word(number_letters)
  exponent = if input.eat("%") { "e-2" } else { "" }
  Amount.read("{digits}{exponent}")
    else fail input.error("expected a number below 9 trillion, with at most six decimal places")
}

// Every function takes just two arguments, so `min(12,570, x)` is an error and not 12.
table function_named(name: Str) -> Operation? {
  "min"        => :least
  "max"        => :greatest
  "round"      => :round(:half_up)
  "round_up"   => :round(:ceiling)
  "round_down" => :round(:floor)
  else         => none
}

fn parse_value_or_call(edit input: scan.Scanner) -> Expression {
  name = parse_name(edit input)
  if input.eat_keyword("on", name_letters) {
    return :value(Input { name, date: parse_input_date(edit input) })
  }

  if not input.eat_token("(") { return :value(Input { name }) }

  operation = function_named(name) else fail input.error("{name} isn't a function of numbers")
  left = parse_sum(edit input)
  input.expect_token(",")
  right = parse_sum(edit input)
  input.expect_token(")")
  :chain(left, [(operation, right)])
}

// This takes just a date's ten characters, since a `-` after them is a subtraction.
fn parse_input_date(edit input: scan.Scanner) -> Day {
  _ = input.skip_to_token()
  text = input.rest.first_bytes(10)
  date = read_date(text, input)
  input.expect_token(text)
  date
}

// Reads `text`, which is as much of the input as its caller takes a date to be.
pub fn read_date(text: Str, input: scan.Scanner) -> Day {
  Day.read(text) else fail input.error("expected a date, such as 2027-04-06")
}

// Returns this with each of its dates moved on by `years`, and the rest as it was written.
pub fn Formula.plus_years(self, years: Int) -> Formula {
  var input = scan.new(@parts.source), moved = ""
  while not input.is_at_end() {
    start = input.offset()
    _ = input.eat_until_one_of(name_letters)

    // A value that's named `on` is never followed by a digit.
    is_date = input.eat_while(name_letters) == "on" and input.skip_to_token() is some('0'..='9')
    moved.add(input.text_since(start))
    if is_date {
      date = parse_input_date(edit input) catch _ { panic("the formula has been parsed") }
      moved.add("{date.plus_years(years)}")
    }
  }

  parse(moved) catch _ { panic("only its dates have changed") }
}

// ## Calculating

pub type Problem =
  | undefined(Input)
  | not_a_number(Input)
  | division_by_zero
  | too_large
  | bad_bands(bands.Invalid)

pub Problem is Shown {
  fn text(self) -> Text {
    match self {
      :undefined(input) => "it uses {input}, which isn't defined on that day"
      :not_a_number(input) => "it uses {input} as a number, but that's a set of bands"
      :division_by_zero => "it divides by 0, or rounds to a multiple of 0"
      :too_large => "it's too large to publish"
      :bad_bands(reason) => "{reason}"
    }
  }
}

// Returns the values that this is calculated from.
pub fn Formula.inputs(self) -> Set<Input> {
  var inputs = Set<Input>()
  match @parts.body {
    :amount(expression) => expression.add_inputs(edit inputs)
    :bands(rows) => for (threshold, rate) in rows {
      threshold.add_inputs(edit inputs)
      rate.add_inputs(edit inputs)
    }
  }

  inputs
}

fn Expression.add_inputs(self, edit inputs: Set<Input>) {
  match self {
    :number(_) => {}
    :value(input) => inputs.add(input)
    :chain(first, rest) => {
      first.add_inputs(edit inputs)
      for (_, operand) in rest { operand.add_inputs(edit inputs) }
    }
  }
}

pub fn Formula.calculate(self, inputs: Map<Input, Value>) -> Value {
  match @parts.body {
    :amount(expression) => :amount(expression.amount(inputs))
    :bands(rows) => {
      calculated = rows.map(((threshold, rate)) => Band {
        threshold: threshold.amount(inputs),
        rate: rate.amount(inputs),
      })

      :bands(Bands(calculated) catch reason { fail Problem.bad_bands(reason) })
    }
  }
}

fn Expression.amount(self, inputs: Map<Input, Value>) -> Amount {
  @exact(inputs).to_amount() else fail Problem.too_large
}

fn Expression.exact(self, inputs: Map<Input, Value>) -> Fraction {
  match self {
    :number(amount) => Fraction(amount)
    :value(input) => match inputs.get(input) else fail Problem.undefined(input) {
      :amount(amount) => Fraction(amount)
      :bands(_) => fail Problem.not_a_number(input)
    }
    :chain(first, rest) => {
      var total = first.exact(inputs)
      for (operation, operand) in rest {
        total = operation.apply(total, operand.exact(inputs)) else fail Problem.division_by_zero
      }

      total
    }
  }
}

fn Operation.apply(self, left: Fraction, right: Fraction) -> Fraction? {
  match self {
    :add => left.plus(right)
    :subtract => left.minus(right)
    :multiply => left.times(right)
    :divide => left.divided_by(right)
    :least => if right.is_below(left) { right } else { left }
    :greatest => if left.is_below(right) { right } else { left }
    :round(rounding) => left.rounded(right, rounding)
  }
}
