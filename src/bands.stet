// Tax bands, and the tax that they charge.
import json { Json }
import ./amounts { Amount }

const whole_rate = 1_000_000  // 100%, in millionths

// `rate` is charged on the income between `threshold` and the next band's threshold.
pub data Band { threshold: Amount, rate: Amount }

// Income below the first threshold isn't taxed.
pub type Bands { pub readonly rows: List<Band> }
  // The bands are in ascending order.
  claim every at in 1..@rows.size {
    @rows[at - 1].threshold.millionths < @rows[at].threshold.millionths
  }
  claim every band in @rows {
    band.threshold.millionths >= 0 and 0 <= band.rate.millionths <= 1_000_000
  }

pub Bands is Json

pub type Invalid =
  | out_of_order(lower: Amount, higher: Amount)
  | negative_threshold(Amount)
  | impossible_rate(Amount)

pub Invalid is Shown {
  fn text(self) -> Text {
    match self {
      :out_of_order(lower, higher) => "its bands don't ascend, as {higher} comes after {lower}"
      :negative_threshold(threshold) => "the threshold {threshold} is below 0"
      :impossible_rate(rate) => "the rate {rate} isn't between 0 and 1, which is 100%"
    }
  }
}

pub fn Bands.new(rows: [Band]) -> Bands {
  claim if succeeds { result.rows == rows }

  for at, band in rows {
    if band.threshold.millionths < 0 { fail Invalid.negative_threshold(band.threshold) }
    if not (0 <= band.rate.millionths <= whole_rate) { fail Invalid.impossible_rate(band.rate) }
    if at > 0 and band.threshold.millionths <= rows[at - 1].threshold.millionths {
      fail Invalid.out_of_order(rows[at - 1].threshold, band.threshold)
    }
  }

  Bands { rows: copy rows }
}

pub Bands is Shown {
  fn text(self) -> Text {
    @rows.map(band => "{percent(band.rate)} over {band.threshold}").join(", ")
  }
}

type Percent = Decimal(4)

fn percent(rate: Amount) -> Text {
  "{Percent.units(rate.millionths).text().without_trailing_zeros()}%"
}

// ## Tax

pub type Money = Decimal(2)
pub type Income = Money where it >= 0, "an income can't be negative"

const millionths_in_cent = 10_000

// Each band charges its rate on the income inside it, and the total is rounded to the nearest cent,
// with half a cent going up.
pub fn Bands.tax_on(self, income: Income) -> Money {
  // Nobody is paid to earn, or owes more than they earned.
  claim 0 <= result <= income

  var untaxed = i128(income.units) * millionths_in_cent, total: i128 = 0
  for band in reverse @rows {
    invariant total + untaxed * whole_rate <= i128(income.units) * millionths_in_cent * whole_rate

    threshold = i128(band.threshold.millionths)
    if untaxed > threshold {
      total += (untaxed - threshold) * band.rate.millionths
      untaxed = threshold
    }
  }

  cent = millionths_in_cent * whole_rate
  Money.units(Int((total + cent / 2) / cent))
}
