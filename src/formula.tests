import ./fixtures { amount, day }

fn calculated(text: Str) -> Text {
  var inputs = Map<Input, Value>()
  inputs[Input { name: "allowance" }] = :amount(amount("12570"))
  inputs[Input { name: "allowance", date: day("2026-04-05") }] = :amount(amount("12000"))
  inputs[Input { name: "flat_tax" }] = parse("bands(0: 10%)").calculate(Map())
  "{parse(text).calculate(inputs)}"
}

expect calculated("8.75%") == "0.0875"
expect calculated("allowance + 37700") == "50270"
expect calculated("2 + 3 * 4 - 10 / 4") == "11.5"
expect calculated("10 - 3 - 2") == "5"
expect calculated("-(2 + 3) * -4") == "20"
expect calculated("min(allowance, 100) + max(allowance, 100)") == "12670"
expect calculated("round(allowance * 10%, 10)") == "1260"
expect calculated("round_up(1251, 10)") == "1260"
expect calculated("round_down(1259, 10)") == "1250"
expect calculated("round_down(100 / 3 * 3, 1)") == "100"
expect calculated("bands(allowance: 20%, allowance * 4: 40%)") == "20% over 12570, 40% over 50280"

expect calculated("alowance") fails Problem.undefined(Input { name: "alowance", date: none })
expect calculated("flat_tax + 1") fails Problem.not_a_number(Input { name: "flat_tax", date: none })
expect calculated("1 / (allowance - 12570)") fails Problem.division_by_zero
expect calculated("allowance * allowance * allowance * allowance") fails Problem.too_large
expect calculated("bands(allowance: 20%, 100: 40%)") fails Problem.bad_bands(_)

expect calculated("allowance - allowance on 2026-04-05") == "570"
expect calculated("-allowance on 2026-04-05*2") == "-24000"
expect calculated("allowance on 2026-04-05-1") == "11999"
expect calculated("2026-04-05") == "2017"
expect calculated("bands(allowance on 2026-04-05: 20%)") == "20% over 12000"

fn inputs_of(text: Str) -> List<Text> { parse(text).inputs().map(input => "{input}") }

expect inputs_of("bands(a: b, max(c, a) * 2: d)") == ["a", "b", "c", "d"]

expect inputs_of("on on 2027-01-01 + on + min on 2028-02-29")
  == ["on on 2027-01-01", "on", "min on 2028-02-29"]

test "a mistake is refused, and isn't read as some other number" {
  text = each(
    "",
    "12,570",
    "min(12,570, 9)",
    "1 2",
    "1.2.3",
    "1e3",
    "0.00001%",
    "1 +",
    "(1",
    "Rate",
    "sqrt(4, 2)",
    "bands()",
    "1 + bands(0: 1)",
    "a on",
    "a on 2027-02-29",
    "a on 2027-1-1",
    "a on 2027-01-011",
    "a on2027-01-01",
    "a on 2027-01-01 on 2027-01-01",
    "(a) on 2027-01-01",
    "1 on 2027-01-01",
  )
  expect parse(text) fails scan.ParseError { .. }
}

test "a long formula is calculated, and a very deep one is refused" {
  expect calculated("1" + " + 1".repeat(9999)) == "10000"
  expect parse("(".repeat(9999)) fails scan.ParseError { message: "it's nested too deeply", .. }
}
