// Freight whose lightest parcels cost little more than the fee, and may be only a step above it.
import gridformula { Formula, Grid, Rounding }
import ./grids { worked_out }
import ./helpers { formula_of, rules_for }

const up_to_99 = Rounding { step: 100, mode: :ceiling, ending: 99 }
const weights = "1 2 3 5 10 15 20 30"

// The prices of one weight may have been left at the nearest cent.
fn freight_of(formula: Formula, unrounded: Size?) -> Grid {
  to_the_cent = Formula { ..formula, rounding: Rounding {} }
  worked_out(formula, (at, amount) => if at[0] == unrounded {
    to_the_cent.amount(at)
  } else {
    amount
  })
}

test "with a fee, an unrounded weight's prices are the only exceptions" {
  numbers = "100 | {weights} | 0.8 0.95 1.3 1.75 2.4 | 1 1.5 2.1"
  formula = Formula { ..formula_of(:multiplicative, numbers, up_to_99), fee: 450 }
  rules = rules_for(freight_of(formula, 5), [up_to_99])
  expect rules.size() == 45 and rules.formula.fee != 0 and rules.exception_count() == 15
  expect rules.exceptions()
    .all(it => it.labels[0] == "a5" and (it.expected - it.amount).abs() <= 200)
}

test "no correct price is blamed, however near to the fee the cheapest are" {
  set_time_limit(120s)
  (per_kilo, zones, services) = each(
    (100, "0.8 0.95 1.3 1.75 2.4", "1 1.5 2.1"),
    (50, "0.75 1.15 1.2 1.4 1.45", "1 1.1 1.4"),
    (50, "1.4 1.65 1.75 2.2 2.45", "1 1.8 2.2"),
  )

  numbers = "{per_kilo} | {weights} | {zones} | {services}"
  formula = Formula {
    ..formula_of(:multiplicative, numbers, up_to_99),
    fee: each(350, 520, 600, 790),
  }

  unrounded: Size? = each(none, some(5))
  rules = rules_for(freight_of(formula, unrounded), [up_to_99])
  expect rules.formula.fee != 0 and rules.formula.blocks == []
  expect rules.exceptions().all(it => unrounded is some(weight) and it.labels[0] == "a{weight}")
}
