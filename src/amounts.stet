// The numbers in a tax table, and the exact fractions that they're calculated with.
import big

const millionths_in_one = 1_000_000

// A rate or a threshold. Unlike a Decimal, it's text in JSON, so that a registry can't round it.
pub data Amount { millionths: Int }

type SixPlaces = Decimal(6)

pub Amount is Shown, FromText {
  misfit = "must be a number with at most six decimal places"

  fn text(self) -> Text { SixPlaces.units(@millionths).text().without_trailing_zeros() }
  fn read(text: Str) -> Amount? { Amount { millionths: (try SixPlaces.read(text)).units } }
}

pub type Fraction { numerator: big.Integer, denominator: big.Integer }
  claim @denominator.value() > 0

spec fn Fraction.top(self) -> Int { @numerator.value() }
spec fn Fraction.bottom(self) -> Int { @denominator.value() }

// Whether this is exactly `top` divided by `bottom`.
spec fn Fraction.equals(self, top: Int, bottom: Int) -> Bool { @top() * bottom == top * @bottom() }

pub fn Fraction.new(amount: Amount) -> Fraction {
  claim result.equals(amount.millionths, 1_000_000)

  Fraction {
    numerator: big.Integer.from_int(amount.millionths),
    denominator: big.Integer.from_int(millionths_in_one),
  }
}

// Rounds to six places, with ties going away from 0. Returns none if it's too large for an Amount.
pub fn Fraction.to_amount(self) -> Amount? {
  claim if result is some(amount) {
    big.is_rounded_quotient(amount.millionths, @top() * 1_000_000, @bottom(), :half_up)
  }

  millionths = @numerator.mul_int(millionths_in_one).div_rounded(@denominator, :half_up)
    else panic("a denominator is above 0")
  Amount { millionths: try millionths.to_int() }
}

pub fn Fraction.plus(self, other: Fraction) -> Fraction {
  claim result.equals(@top() * other.bottom() + other.top() * @bottom(), @bottom() * other.bottom())

  if @denominator == other.denominator {
    return Fraction { ..self, numerator: @numerator.add(other.numerator) }
  }

  Fraction {
    numerator: @numerator.mul(other.denominator).add(other.numerator.mul(@denominator)),
    denominator: @denominator.mul(other.denominator),
  }
}

pub fn Fraction.minus(self, other: Fraction) -> Fraction {
  claim result.equals(@top() * other.bottom() - other.top() * @bottom(), @bottom() * other.bottom())

  @plus(Fraction { ..other, numerator: other.numerator.neg() })
}

pub fn Fraction.times(self, other: Fraction) -> Fraction {
  claim result.equals(@top() * other.top(), @bottom() * other.bottom())

  Fraction {
    numerator: @numerator.mul(other.numerator),
    denominator: @denominator.mul(other.denominator),
  }
}

// Returns none if `other` is 0.
pub fn Fraction.divided_by(self, other: Fraction) -> Fraction? {
  claim (result is none) == (other.top() == 0)
  claim if result is some(quotient) {
    quotient.equals(@top() * other.bottom(), @bottom() * other.top())
  }

  if other.numerator.is_zero() { return none }

  @times(Fraction {
    numerator: other.denominator.mul_int(other.numerator.sign()),
    denominator: other.numerator.abs(),
  })
}

pub fn Fraction.is_below(self, other: Fraction) -> Bool {
  claim result == (@top() * other.bottom() < other.top() * @bottom())

  difference = @minus(other)
  prove @bottom() * other.bottom() > 0
  prove if difference.numerator.negative { not difference.numerator.magnitude.is_zero() }
  prove difference.numerator.negative == (difference.top() < 0)
  prove (difference.top() < 0) == (difference.top() * (@bottom() * other.bottom()) < 0)
  difference.numerator.negative
}

// Rounds to a multiple of `step`. Returns none if `step` is 0.
pub fn Fraction.rounded(self, step: Fraction, rounding: Round) -> Fraction? {
  size = Fraction { ..step, numerator: step.numerator.abs() }
  steps = try @divided_by(size)
  whole_steps =
    steps.numerator.div_rounded(steps.denominator, rounding) else panic("a denominator is above 0")
  Fraction { ..size, numerator: size.numerator.mul(whole_steps) }
}
