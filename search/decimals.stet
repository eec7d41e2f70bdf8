// Finds the decimal that a person would have chosen, within a range.
import ../model/formula { Kind }
import ../model/number { Number, Places }
import ./target { from_scale, to_scale }

// `value` is the number on the search's scale. `spacing` is how far apart such simple numbers are
// there, so the larger it is, the simpler the number.
pub data Guess { number: Number, value: F64, spacing: F64 }

// Returns the simplest decimal from `low` to `high`, and of equally simple ones, the closest to
// `near`. The neutral adjustment is the simplest of all, and 1.25 is simpler than 1.24.
pub fn simplest(kind: Kind, low: F64, high: F64, near: F64) -> Guess? {
  if low <= 0.0 <= high {
    return Guess { number: kind.neutral(), value: 0.0, spacing: F64.infinity() }
  }

  wanted = from_scale(kind, near)
  first = wanted.abs().log10().ceil().to_int_clamped(-18, 18)
  for exponent in reverse -18..=first {
    for stride in [5, 1] {
      spacing = F64(stride) * 10.0.powi(exponent)
      nearest = (wanted / spacing).round()
      other = if nearest * spacing > wanted { nearest - 1.0 } else { nearest + 1.0 }
      for multiple in [nearest, other] {
        number = number_of(multiple * F64(stride), exponent) else continue
        value = to_scale(kind, number.to_float())
        if low <= value <= high {
          return Guess { number, value, spacing: to_scale(kind, wanted + spacing) - near }
        }
      }
    }
  }

  none
}

// Returns `digits` times 10 to the power `exponent`, unless that has too many digits.
fn number_of(digits: F64, exponent: Int) -> Number? {
  whole = try digits.to_int()
  if exponent < 0 {
    return Number { digits: whole, places: try Places.of(-exponent) }
  }

  Number { digits: try whole.checked_mul(10.pow(exponent)) }
}
