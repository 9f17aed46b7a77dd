import ./fixtures { amount }

fn bands(rows: [(Str, Str)]) -> Bands {
  Bands(rows.map(((threshold, rate)) => Band { threshold: amount(threshold), rate: amount(rate) }))
}

expect "{bands([("0", "0"), ("100", "0.0875"), ("200", "1")])}"
  == "0% over 0, 8.75% over 100, 100% over 200"

// Only the thresholds have to ascend.
expect bands([("100", "0.12"), ("200", "0.02")]).rows.size == 2

expect bands([("200", "0.2"), ("100", "0.4")]) fails :out_of_order(_, _)
expect bands([("100", "0.2"), ("100", "0.4")]) fails :out_of_order(_, _)
expect bands([("-1", "0.2")]) fails :negative_threshold(_)
expect bands([("0", "20")]) fails :impossible_rate(_)
expect bands([("0", "-0.1")]) fails :impossible_rate(_)

fn example() -> Bands {
  bands([("12570", "0.2"), ("50270", "0.4"), ("125140", "0.45")])
}

expect example().tax_on(0) == 0
expect example().tax_on(12570) == 0
expect example().tax_on(30000) == 3486
expect example().tax_on(50270) == 7540
expect example().tax_on(150000) == 48675

expect bands([("0", "0.1")]).tax_on(0.05) == 0.01
expect bands([("0", "0.1")]).tax_on(0.04) == 0
expect bands([("0", "1")]).tax_on(92233720368547758.07) == 92233720368547758.07

test "earning more never lowers the tax, or what's left after it" (
  steps: [(u16, u8)],
  cents: u32,
  extra: u16,
) {
  var rows = List<Band>(), threshold = 0
  for (width, rate) in steps {
    rows.push(Band {
      threshold: Amount { millionths: threshold },
      rate: Amount { millionths: Int(rate) * whole_rate / 255 },
    })

    threshold += (Int(width) + 1) * 1000
  }

  lower = Bands(rows).tax_on(Money.units(cents))
  higher = Bands(rows).tax_on(Money.units(Int(cents) + extra))
  expect lower <= higher <= lower + Money.units(extra)
}
