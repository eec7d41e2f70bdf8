// Negative labels are found on any axis, wherever the blanks are.
import gridformula { Formula, Rounding }
import random { Rng }
import ./grids { table_of, worked_out }
import ./helpers { formula_of, numbers_of, rules_for }
import ./planted { Plan, drawn_formula }

test "refunds in a band of amounts don't give correct ones the wrong sign" {
  numbers = "1000 | 1 1.6 2.5 2.7 3.2 3.3 | 1 1.1 1.8 2.3 -2.5 -2.7 3.1 3.2"
  rules = rules_for(worked_out(formula_of(:multiplicative, numbers), (at, amount) => {
    if 0 <= at[1] - at[0] <= 2 { amount } else { none }
  }))

  expect rules.size() == 13 and rules.exceptions() == [] and numbers_of(rules) == numbers
}

// About three labels in ten are refunds.
fn with_refunds(sizes: [Size], edit rng: Rng) -> Formula {
  plan = Plan { sizes, kind: :multiplicative, numbers: :rising, base: 100_000 }
  var formula = drawn_formula(plan, edit rng)
  for edit factors in formula.adjustments {
    for edit factor in factors {
      if rng.chance(0.3) { factor.digits = -factor.digits }
    }
  }

  formula
}

type Blanks = outside_a_band | half_of_two_axes | most_of_three_axes

test "no correct amount is blamed, whichever labels are refunds and whichever cells are blank" (
  seed: u16,
  blanks: Blanks,
) {
  var rng = random.new(seed)
  sizes: List<Size> = if blanks == :most_of_three_axes { [6, 6, 6] } else { [10, 12] }
  grid = worked_out(with_refunds(sizes, edit rng), (at, amount) => {
    is_blank = match blanks {
      :outside_a_band => not (0 <= at[1] - at[0] <= 2)
      :half_of_two_axes => rng.chance(0.5)
      :most_of_three_axes => rng.chance(0.75)
    }

    if is_blank { none } else { amount }
  })

  rules = rules_for(grid)
  expect rules.exceptions() == [] and rules.formula.blocks == []
}

test "an amount that does have the wrong sign is the only exception" {
  var rng = random.new(each(0..20))
  formula = with_refunds([12, 15], edit rng)
  row = rng.between(2, 9)
  typed_at: List<Size> = [row, row + rng.below(4)]
  rules = rules_for(worked_out(formula, (at, amount) => {
    if not (0 <= at[1] - at[0] <= 3) { none } else if at == typed_at { -amount } else { amount }
  }))

  expect rules.exceptions().map(it => some(-it.amount)) == [formula.amount(typed_at)]
}

test "prices that are rounded down to just below 0, or below the fee, aren't taken for refunds" {
  (numbers, fee, ending) = each(
    ("150 | 1 1.6 2.4 3.8 4 4.3 4.4 4.8 | 1 1.4 1.9 2.6 3 3.4 3.8 4.8", 0, 499),
    ("250 | 1 2 3 5 10 15 20 30 | 0.7 0.85 0.9 1 2.3", 2250, 0),
  )

  rounding = Rounding { step: 500, mode: :floor, ending }
  formula = Formula { ..formula_of(:multiplicative, numbers, rounding), fee }
  rules = rules_for(worked_out(formula), [rounding])
  expect rules.exceptions() == [] and rules.formula.blocks == []
}

test "a refund is a negative factor" {
  rules = rules_for(table_of(4, 4, (a, b) => [400, 600, -1000, -1400][a] * [4, 5, -6, -8][b] / 4))
  expect numbers_of(rules) == "400 | 1 1.5 -2.5 -3.5 | 1 1.25 -1.5 -2"
}

test "a grid of debts has a negative base" {
  rules = rules_for(table_of(3, 4, (a, b) => [-400, -600, -1000][a] * [4, 5, 6, 8][b] / 4))
  expect numbers_of(rules) == "-400 | 1 1.5 2.5 | 1 1.25 1.5 2"
}

test "in a grid of debts, a label with no amounts has no factor" {
  rules = rules_for(table_of(5, 4, (a, b) => {
    if a == 4 { none } else { [-400, -400, -600, -1000][a] * [4, 5, 6, 8][b] / 4 }
  }))

  expect numbers_of(rules) == "-400 | 1 1 1.5 2.5 1 | 1 1.25 1.5 2"
}
