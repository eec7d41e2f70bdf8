part of rounding

// If a / b is c / d, they round to the same amount.
pub proof fn equal_fractions_round_alike(rounding: Rounding, a: Int, b: Int, c: Int, d: Int) {
  require b > 0, d > 0, a * d == c * b

  claim every amount: Int { rounding.gives(amount, a, b) == rounding.gives(amount, c, d) } by {
    scaling_changes_nothing(rounding, amount, a, b, d)
    scaling_changes_nothing(rounding, amount, c, d, b)
  }
}

proof fn scaling_changes_nothing(
  rounding: Rounding,
  amount: Int,
  numerator: Int,
  denominator: Int,
  scale: Int,
) {
  require denominator > 0, scale > 0

  claim rounding.gives(amount, numerator, denominator)
    == rounding.gives(amount, numerator * scale, denominator * scale)
}
