import ./fixtures { amount }

fn exact(text: Str) -> Fraction { Fraction(amount(text)) }

test "an amount is read as it's printed" (number: Amount) {
  expect Amount.read("{number}") == number
}

expect "{amount("12570.00")} {amount("0.0875")} {amount("0")}" == "12570 0.0875 0"
expect Amount.read("0.0000001") is none

test "nothing is rounded until the end" {
  third = exact("100").divided_by(exact("3")) else panic("3 isn't 0")
  expect third.to_amount() == amount("33.333333")
  expect third.plus(third).to_amount() == amount("66.666667")
  expect third.times(exact("3")).to_amount() == amount("100")
}

test "a negative divisor keeps fractions in order" {
  half = exact("1").divided_by(exact("-2")) else panic("-2 isn't 0")
  expect half.is_below(exact("0")) and exact("-1").is_below(half)
}

expect exact("1").divided_by(exact("0")) is none
expect exact("9000000000000").times(exact("2")).to_amount() is none

expect exact("12575").rounded(exact("10"), :half_up)?.to_amount() == amount("12580")
expect exact("12571").rounded(exact("-10"), :ceiling)?.to_amount() == amount("12580")
expect exact("-0.5").rounded(exact("1"), :floor)?.to_amount() == amount("-1")
expect exact("5").rounded(exact("0"), :floor) is none
