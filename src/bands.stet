// Tax bands, and the tax that they charge.
import json { Json }
import ./amounts { Amount }

const whole_rate = 1_000_000  // 100%, in millionths

// `rate` is charged on the income between `threshold` and the next band's threshold.
pub data Band { threshold: Amount, rate: Amount }

// Income below the first threshold isn't taxed.
pub type Bands { pub readonly rows: List<Band> }
  // The bands are in ascending order.
  claim every at in 1..@rows.size {
    @rows[at - 1].threshold.millionths < @rows[at].threshold.millionths
  }
  claim every band in @rows {
    band.threshold.millionths >= 0 and 0 <= band.rate.millionths <= 1_000_000
  }

pub Bands is Json

pub type Invalid =
  | out_of_order(lower: Amount, higher: Amount)
  | negative_threshold(Amount)
  | impossible_rate(Amount)

pub Invalid is Shown {
  fn text(self) -> Text {
    match self {
      :out_of_order(lower, higher) => "its bands don't ascend, as {higher} comes after {lower}"
      :negative_threshold(threshold) => "the threshold {threshold} is below 0"
      :impossible_rate(rate) => "the rate {rate} isn't between 0 and 1, which is 100%"
    }
  }
}

pub fn Bands.new(rows: [Band]) -> Bands {
  claim if succeeds { result.rows == rows }
  claim succeeds == every at, band in rows {
    band.threshold.millionths >= 0
      and 0 <= band.rate.millionths <= 1_000_000
      and (at == 0 or rows[at - 1].threshold.millionths < band.threshold.millionths)
  }

  for at, band in rows {
    if band.threshold.millionths < 0 { fail Invalid.negative_threshold(band.threshold) }
    if not (0 <= band.rate.millionths <= whole_rate) { fail Invalid.impossible_rate(band.rate) }
    if at > 0 and band.threshold.millionths <= rows[at - 1].threshold.millionths {
      fail Invalid.out_of_order(rows[at - 1].threshold, band.threshold)
    }
  }

  Bands { rows: copy rows }
}

pub Bands is Shown {
  fn text(self) -> Text {
    @rows.map(band => "{percent(band.rate)} over {band.threshold}").join(", ")
  }
}

type Percent = Decimal(4)

fn percent(rate: Amount) -> Text {
  "{Percent.units(rate.millionths).text().without_trailing_zeros()}%"
}

// ## Tax

pub type Money = Decimal(2)
pub type Income = Money where it >= 0, "an income can't be negative"

const millionths_in_cent = 10_000

// The tax that the bands from `at` upward charge, before rounding. `income` is in millionths, and
// so the result is in millionths of millionths.
pub spec fn exact_tax(rows: [Band], at: Int, income: Int) -> Int {
  decreases rows.size - at

  band = rows.get(at) else return 0
  top = if rows.get(at + 1) is some(next) { min(income, next.threshold.millionths) } else { income }
  max(top - band.threshold.millionths, 0) * band.rate.millionths + exact_tax(rows, at + 1, income)
}

// Whether `tax` is the exact tax to the nearest cent, with half a cent going up.
pub spec fn Bands.charges(self, income: Income, tax: Money) -> Bool {
  excess = tax.units * 10_000_000_000 - exact_tax(@rows, 0, income.units * 10_000)
  -5_000_000_000 < excess <= 5_000_000_000
}

// Each band charges its rate on the income inside it, and the total is rounded to the nearest cent,
// with half a cent going up.
pub fn Bands.tax_on(self, income: Income) -> Money {
  claim @charges(income, result)

  // Nobody is paid to earn, or owes more than they earned.
  claim 0 <= result <= income

  var untaxed = i128(income.units) * millionths_in_cent, total: i128 = 0
  for at, band in reverse @rows {
    invariant total == exact_tax(@rows, at, income.units * 10_000)
    invariant untaxed
      == if at == @rows.size {
        income.units * 10_000
      } else {
        min(income.units * 10_000, @rows[at].threshold.millionths)
      }

    invariant total + untaxed * whole_rate <= i128(income.units) * millionths_in_cent * whole_rate

    threshold = i128(band.threshold.millionths)
    if untaxed > threshold {
      total += (untaxed - threshold) * band.rate.millionths
      untaxed = threshold
    }
  }

  cent = millionths_in_cent * whole_rate
  Money.units(Int((total + cent / 2) / cent))
}
