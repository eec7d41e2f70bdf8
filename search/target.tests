import ../model/number { Fraction, Number }
import ../model/formula { Formula }

fn rounded(rounding: Rounding, tenths: Int) -> Int? {
  base = Number { digits: tenths, places: 1 }
  Formula { kind: :additive, base, adjustments: [], rounding }.amount([])
}

test "a target has exactly the values that round to its amount, even at its ends" {
  kind = each(Kind.all)
  rounding = Rounding { step: each(1, 5), mode: each(Round.all), ending: each(0, 4) }
  for amount in -12..=12 {
    target = target_for(kind, rounding, amount)
    for tenths in (if kind == :additive { -200 } else { 1 })..=200 {
      is_inside = target is some(found) and found.has(to_scale(kind, F64(tenths) / 10.0))
      expect is_inside == (rounded(rounding, tenths) == amount)
    }
  }
}

test "a negated target has the same values, with the other sign" {
  rounding = Rounding { step: 5, mode: each(Round.all) }
  for amount in -15..=15 by 5 {
    target = target_for(:multiplicative, rounding, amount, is_negated: true)
    if target is some(found) { expect found.allows_zero == (rounded(rounding, 0) == amount) }
    for tenths in 1..=200 {
      is_inside = target is some(found) and found.has((F64(tenths) / 10.0).ln())
      expect is_inside == (rounded(rounding, -tenths) == amount)
    }
  }
}

test "an amount that's beyond the precision of floats has no target" {
  expect target_for(each(Kind.all), Rounding {}, each(Int.max_value(), Int.min_value())) is none
  expect target_for(each(Kind.all), Rounding {}, 1_000_000_000_000) is not none
}
