// The ways that a formula's result may have been rounded.
part lemmas/rounding

import ./number { Fraction }

pub type Step = Int where it >= 1

// Rounds to an amount that is `ending` more than a multiple of `step`, both in the smallest unit.
// In cents, `Rounding { step: 100, mode: :ceiling, ending: 99 }` rounds up to the next x.99.
pub data Rounding { step: Step = 1, mode: Round = :half_up, ending: Int = 0 }

// Whether `amount` is what `numerator / denominator` rounds to. The denominator is positive.
pub spec fn Rounding.gives(self, amount: Int, numerator: Int, denominator: Int) -> Bool {
  // These are all multiplied by the denominator, so that nothing has to be divided.
  step = @step * denominator
  rise = amount * denominator - numerator
  outward = if numerator < @ending * denominator { -rise } else { rise }  // Away from the ending.

  (amount - @ending) % @step == 0 and match @mode {
    :ceiling => 0 <= rise < step
    :floor => -step < rise <= 0
    :up => 0 <= outward < step
    :down => -step < outward <= 0
    :half_up => -step < 2 * outward <= step
    :half_down => -step <= 2 * outward < step
    :half_even =>
      -step < 2 * rise < step or (-step <= 2 * rise <= step and (amount - @ending) / @step % 2 == 0)
  }
}

// Returns none if the rounded amount doesn't fit in an Int.
internal fn Rounding.apply(self, value: Fraction) -> Int? {
  // The amount has the right ending, and is less than a step from the value.
  claim if result is some(amount) { (amount - @ending) % @step == 0 }
  claim if result is some(amount) and value.denominator.value() > 0 {
    (numerator, denominator) = (value.numerator.value(), value.denominator.value())
    (amount - @step) * denominator < numerator < (amount + @step) * denominator
  }

  // It's the one amount that the mode picks, and there's none only if no Int is that amount.
  claim if value.denominator.value() > 0 {
    every amount: Int {
      (result == amount) == @gives(amount, value.numerator.value(), value.denominator.value())
    }
  }

  past_ending = value.numerator.sub(value.denominator.mul_int(@ending))
  steps = past_ending.div_rounded(value.denominator.mul_int(@step), @mode)
    else panic("a denominator is never 0")

  steps.mul_int(@step).add_int(@ending).to_int()
}
