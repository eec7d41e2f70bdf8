// Freight whose lightest parcels cost little more than the fee, and may be only a step above it.
import gridformula { Formula, Grid, Rounding }
import ./helpers { rules_for }
import ./samples { freight, freight_formula, up_to_99 }

// The prices of one weight may have been left at the nearest cent.
fn with_unrounded_weight(formula: Formula, weight: Size?) -> Grid {
  to_the_cent = Formula { ..formula, rounding: Rounding {} }
  freight(formula, (at, amount) => if at[0] == weight { to_the_cent.amount(at) } else { amount })
}

test "with a fee, an unrounded weight's prices are the only exceptions" {
  rules = rules_for(with_unrounded_weight(freight_formula(450, up_to_99), 5), [up_to_99])
  expect rules.size() == 45 and rules.formula.fee != 0 and rules.exception_count() == 15
  expect rules.exceptions()
    .all(it => it.labels[0] == "15kg" and (it.expected - it.amount).abs() <= 200)
}

test "no correct price is blamed, however near to the fee the cheapest are" {
  set_time_limit(120s)
  (per_kilo, zones, services) = each(
    (100, "0.8 0.95 1.3 1.75 2.4", "1 1.5 2.1"),
    (50, "0.75 1.15 1.2 1.4 1.45", "1 1.1 1.4"),
    (50, "1.4 1.65 1.75 2.2 2.45", "1 1.8 2.2"),
  )

  formula = freight_formula(each(350, 520, 600, 790), up_to_99, per_kilo, zones, services)
  unrounded: Size? = each(none, some(5))
  rules = rules_for(with_unrounded_weight(formula, unrounded), [up_to_99])
  expect rules.formula.fee != 0 and rules.formula.blocks == []
  expect rules.exceptions().all(it => unrounded is not none and it.labels[0] == "15kg")
}
