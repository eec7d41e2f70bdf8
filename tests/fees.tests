// A product's fee is found, and shown only where it pays.
import gridformula { Formula, Grid, Limits, Rounding, explain }
import ./grids { table_of, typed_over }
import ./helpers { exceptions_of, expect_edits_exposed, held_by, lines_of, rules_for }
import ./planted { Plan, plant }
import ./samples { freight, freight_formula, full_freight, to_five, up_to_99 }

test "a handling fee is found, and a typo's expected amount includes it" {
  grid = typed_over(freight(freight_formula(fee: 450)), "5kg / Z3 / Exp", 1245)
  rules = rules_for(grid, [to_five])
  expect rules.size() == 17 and lines_of(rules).has("Fee: +4.50") and rules.formula.fee == 450
  expect rules.formula.limits == Limits {} and rules.formula.blocks == []
  expect exceptions_of(rules) == [("5kg / Z3 / Exp", 1425)]
}

test "a fee, both limits and a flat block above them are found together" {
  rules = rules_for(full_freight(), [to_five])
  expect rules.size() == 21 and rules.formula.blocks.size == 1
  expect lines_of(rules).last_items(5) == [
    "Fee: +4.50",
    "Round (ties away from zero) to a multiple of 0.05",
    "Minimum: 6.99",
    "Maximum: 79.99",
    "Where Zone is Z5, and Service is Night: exactly 120.00",
  ]

  expect held_by(rules, :minimum).size == 14 and held_by(rules, :maximum).size == 4
}

test "of roundings that fit as well, the one with the rounder fee is shown" {
  roundings = [Rounding { step: 5, mode: :ceiling }, to_five, Rounding { step: 5, mode: :floor }]
  rules = rules_for(freight(freight_formula(fee: 450)), roundings)
  expect rules.formula.fee == 450 and rules.formula.rounding == to_five
}

test "a deductible is a negative fee with a minimum of zero" {
  rules = rules_for(freight(freight_formula(fee: -500), (_, amount) => max(amount, 0)), [to_five])
  expect rules.size() == 16
    and lines_of(rules).has("Fee: -5.00")
    and lines_of(rules).has("Minimum: 0.00")
}

test "just the edits are exposed with a fee of any size or sign, under every rounding mode" {
  plan = Plan {
    sizes: [9, 8],
    kind: :multiplicative,
    rounding: Rounding { step: 10, mode: each(Round.all), ending: 9 },
    blank_share: 0.1,
    edit_share: 0.08,
    fee: each(295, -1200, -20_000, 150_000),
  }

  expect_edits_exposed(plan, 0)
}

test "a fee is found among blocks and limits" {
  plan = Plan {
    sizes: [8, 7, 6],
    kind: :multiplicative,
    rounding: Rounding { step: 5 },
    edit_share: 0.03,
    block_count: each(0, 1),
    min_block_width: 3,
    fee: 437,
    raised_percent: each(0, 30),
    cut_percent: 10,
  }

  expect_edits_exposed(plan, each(0..2))
}

test "a fee is found in a list that's too sparse to have rectangles" {
  plan = Plan {
    sizes: [7, 7, 7, 7, 7],
    kind: :multiplicative,
    blank_share: 0.99,
    fee: each(450, -3000),
  }

  expect rules_for(plant(plan, 0).grid).formula.fee == plan.fee
}

test "a fee is shown only if it saves five entries over the grid itself" {
  // The rules have 9 entries.
  (blank_count, fee) = each((6, 4500), (7, 0))
  blanks = [0, 6, 12, 18, 4, 8, 17][..blank_count]
  grid = table_of(4, 5, (a, b) => {
    if blanks.has(5 * a + b) {
      none
    } else {
      [100, 230, 370, 590][a] * [10, 17, 29, 43, 71][b] + 4500
    }
  })

  expect (if explain(grid) is :rules(rules) { rules.formula.fee } else { 0 }) == fee
}

// Both grids have a fee of 20. Without it, a product bends to all but three cells, or all but two.
test "a fee is shown only if it saves five entries over exceptions" {
  rounding = Rounding { step: 10, mode: :floor }
  (base, down, across, fee, exception_count): (Int, List<Int>, List<Int>, Int, Int) = each(
    (4700, [37, 86, 100, 33, 87], [390, 100, 251, 52, 129], 20, 0),
    (4700, [100, 64, 175, 246, 235], [100, 62, 160, 90, 283], 0, 2),
  )

  grid = table_of(down.size, across.size, (a, b) => base * down[a] * across[b] / 100_000 * 10 + 20)
  rules = rules_for(grid, [rounding])
  expect rules.formula.fee == fee and rules.exception_count() == exception_count
}

// The prices of one weight may have been left at the nearest cent.
fn with_unrounded_weight(formula: Formula, weight: Size?) -> Grid {
  to_the_cent = Formula { ..formula, rounding: Rounding {} }
  freight(formula, (at, amount) => if at[0] == weight { to_the_cent.amount(at) } else { amount })
}

test "with a fee, an unrounded weight's prices are the only exceptions" {
  rules = rules_for(with_unrounded_weight(freight_formula(450, up_to_99), 5), [up_to_99])
  expect rules.size() == 45 and rules.formula.fee != 0 and rules.exception_count() == 15
  expect rules.exceptions()
    .all(it => it.labels[0] == "15kg" and (it.expected - it.amount).abs() <= 200)
}

// The lightest parcels cost little more than the fee, and may be only a step above it.
test "no correct price is blamed, however near to the fee the cheapest are" {
  set_time_limit(120s)
  (per_kilo, zones, services) = each(
    (100, "0.8 0.95 1.3 1.75 2.4", "1 1.5 2.1"),
    (50, "0.75 1.15 1.2 1.4 1.45", "1 1.1 1.4"),
    (50, "1.4 1.65 1.75 2.2 2.45", "1 1.8 2.2"),
  )

  formula = freight_formula(each(350, 520, 600, 790), up_to_99, per_kilo, zones, services)
  unrounded: Size? = each(none, some(5))
  rules = rules_for(with_unrounded_weight(formula, unrounded), [up_to_99])
  expect rules.formula.fee != 0 and rules.formula.blocks == []
  expect rules.exceptions().all(it => unrounded is not none and it.labels[0] == "15kg")
}
