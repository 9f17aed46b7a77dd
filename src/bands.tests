import ./fixtures { amount }

fn bands(rows: [(Str, Str)]) -> Bands {
  Bands(rows.map(((threshold, rate)) => Band { threshold: amount(threshold), rate: amount(rate) }))
}

expect "{bands([("0", "0"), ("100", "0.0875"), ("200", "1")])}"
  == "0% over 0, 8.75% over 100, 100% over 200"

// Only the thresholds have to ascend.
expect bands([("100", "0.12"), ("200", "0.02")]).rows.size == 2

expect bands([("200", "0.2"), ("100", "0.4")]) fails :out_of_order(_, _)
expect bands([("100", "0.2"), ("100", "0.4")]) fails :out_of_order(_, _)
expect bands([("-1", "0.2")]) fails :negative_threshold(_)
expect bands([("0", "20")]) fails :impossible_rate(_)
expect bands([("0", "-0.1")]) fails :impossible_rate(_)
