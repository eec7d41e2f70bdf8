// Tariffs of the kinds that people really have, with a fee, a minimum charge or a cap.
import gridformula { Block, BlockRule, Grid, Kind, Limit, Limits, Rounding }
import random
import ./grids { typed_over, worked_out }
import ./helpers { exceptions_of, formula_of, held_by, lines_of, numbers_of, rules_for }
import ./planted { Plan, drawn_formula, drawn_labels }
import ./samples { allowances, freight, freight_formula, full_freight, pay_scale, to_five }

fn freight_with_minimum(minimum: Int) -> Grid {
  freight(freight_formula(), (_, amount) => max(amount, minimum))
}

test "a minimum charge is found, and an amount that was left below it doesn't move it" {
  grid = typed_over(freight_with_minimum(500), "5kg / Z3 / Exp", 795)
  rules = rules_for(typed_over(grid, "1kg / Z1 / Std", 80), [to_five])
  expect rules.size() == 19 and rules.formula.blocks == []
  expect lines_of(rules).last_items(3) == [
    "Minimum: 5.00",
    "Exception: 1kg / Z1 / Std is 0.80, but the formula gives 5.00 (below the minimum)",
    "Exception: 5kg / Z3 / Exp is 7.95, but the formula gives 9.75 (perhaps two digits swapped)",
  ]

  expect rules.exceptions().map(exception => exception.beyond) == [some(Limit.minimum), none]
  expect held_by(rules, :minimum).size == 30
}

test "a label may be wholly at the minimum" {
  rules = rules_for(freight_with_minimum(600), [to_five])
  expect rules.size() == 15 and lines_of(rules).has("Minimum: 6.00")
  expect rules.formula.blocks == [] and rules.exceptions() == []
}

test "a product with one flat price stays a flat block, though it's the lowest" {
  rules = rules_for(typed_over(freight(freight_formula()), "1kg", 100), [to_five])
  expect rules.size() == 16 and lines_of(rules).has("Where Weight is 1kg: exactly 1.00")
  expect rules.formula.limits == Limits {} and rules.exceptions() == []
}

test "a product with one flat price and a typo stays a flat block" {
  cell = "1kg / {each("Z1 / Std", "Z3 / Exp", "Z5 / Night")}"
  flat = typed_over(freight(freight_formula()), "1kg", 100)
  rules = rules_for(typed_over(flat, cell, each(10, 101, 1000)), [to_five])
  expect rules.formula.limits == Limits {} and exceptions_of(rules) == [(cell, 100)]
}

test "a capped pay scale with a typo has just that exception" {
  rules = rules_for(pay_scale(), [Rounding { step: 100 }])
  expect rules.size() == 19 and rules.formula.blocks == []
  expect lines_of(rules).has("Maximum: 60000.00")
  [(cell, expected)] = exceptions_of(rules) else panic("there should be one exception")
  expect cell == "G3 / S2 / Boston" and (expected - 4_662_200).abs() <= 100
}

test "a cap on a sum says what it saves, and is a minimum for debts" {
  (sign, limit, line) =
    each((1, Limit.maximum, "Maximum: 135.00"), (-1, Limit.minimum, "Minimum: -135.00"))
  rules = rules_for(allowances(sign, 13_500))
  expect rules.size() == 10 and lines_of(rules).has(line) and rules.exceptions() == []
  expect held_by(rules, limit) == [
    ("D / Sea", some(sign * 14_200)),
    ("E / Abroad", some(sign * 14_000)),
    ("E / Sea", some(sign * 15_000)),
  ]
}

// At 140.00, a third amount equals the cap but isn't cut.
test "a cap that cuts only two amounts isn't shown" {
  rules = rules_for(allowances(1, each(14_100, 14_000)))
  expect rules.size() == 13 and rules.formula.limits == Limits {}
  expect exceptions_of(rules) == [("D / Sea", 14_200), ("E / Sea", 15_000)]
}

test "a handling fee is found, and a typo's expected amount includes it" {
  grid = typed_over(freight(freight_formula(fee: 450)), "5kg / Z3 / Exp", 1245)
  rules = rules_for(grid, [to_five])
  expect rules.size() == 17 and lines_of(rules).has("Fee: +4.50") and rules.formula.fee == 450
  expect rules.formula.limits == Limits {} and rules.formula.blocks == []
  expect exceptions_of(rules) == [("5kg / Z3 / Exp", 1425)]
}

test "a fee, both limits and a flat block above them are found together" {
  rules = rules_for(full_freight(), [to_five])
  expect rules.size() == 21 and rules.formula.blocks.size == 1
  expect lines_of(rules).last_items(5) == [
    "Fee: +4.50",
    "Round (ties away from zero) to a multiple of 0.05",
    "Minimum: 6.99",
    "Maximum: 79.99",
    "Where Zone is Z5, and Service is Night: exactly 120.00",
  ]

  expect held_by(rules, :minimum).size == 14 and held_by(rules, :maximum).size == 4
}

test "of roundings that fit as well, the one with the rounder fee is shown" {
  roundings = [Rounding { step: 5, mode: :ceiling }, to_five, Rounding { step: 5, mode: :floor }]
  rules = rules_for(freight(freight_formula(fee: 450)), roundings)
  expect rules.formula.fee == 450 and rules.formula.rounding == to_five
}

test "a deductible is a negative fee with a minimum of zero" {
  rules = rules_for(freight(freight_formula(fee: -500), (_, amount) => max(amount, 0)), [to_five])
  expect rules.size() == 16
    and lines_of(rules).has("Fee: -5.00")
    and lines_of(rules).has("Minimum: 0.00")
}

test "a typo that equals the minimum doesn't bend its labels" {
  grid = typed_over(freight_with_minimum(500), "3kg / Z4 / Exp", 500)
  expect exceptions_of(rules_for(grid, [to_five])) == [("3kg / Z4 / Exp", 790)]
}

test "a free block with a typo stays a free block, though a minimum would be shorter" {
  numbers = "2000 | 0 1800 2700 2900 4000 4900 | 0 900 1600 2500 3100 4300 4700 5700 5900"
  var formula = formula_of(:additive, numbers)
  block = Block { choices: [:only([2, 5]), :only([1, 2, 3, 4, 6, 7])] }
  formula.blocks.push(BlockRule { block, effect: :flat(0) })

  rules = rules_for(worked_out(formula, (at, amount) => if at == [5, 7] { 1000 } else { amount }))
  expect rules.size() == 26 and numbers_of(rules) == numbers
  expect rules.formula.blocks == formula.blocks and rules.formula.limits == Limits {}
  expect exceptions_of(rules) == [("a5 / b7", 0)]
}

// A limit is cheapest to make up where the block has most of its labels' cells, and where the typo
// is in the cell that would pass the limit first.
test "a flat block beyond every other amount isn't a limit, and a typo in it is exposed" {
  var rng = random.new(each(0..6))
  (kind, is_free, has_typo) = (each(Kind.all), each(true, false), each(true, false))
  plan = Plan { sizes: [6, 9], kind, numbers: :rising, base: 2000 }
  var formula = drawn_formula(plan, edit rng)
  (down, across) = (drawn_labels(6, 2, edit rng), drawn_labels(9, 6, edit rng))
  (flat, typed, corner) = if is_free {
    (0, 100, [down[1], across[5]])
  } else {
    (90_000, 89_900, [down[0], across[0]])
  }

  block = Block { choices: [:only(down), :only(across)] }
  formula.blocks.push(BlockRule { block, effect: :flat(flat) })

  grid = worked_out(formula, (at, amount) => if has_typo and at == corner { typed } else { amount })
  rules = rules_for(grid)
  expect rules.formula.blocks == formula.blocks and rules.formula.limits == Limits {}
  expect rules.exceptions().map(it => (it.amount, it.expected))
    == if has_typo { [(typed, flat)] } else { [] }
}

test "a free block isn't a minimum beside a real cap" {
  var formula =
    formula_of(:additive, "1600 | 0 3800 4200 4700 5700 | 0 1700 3200 3500 4000 4200 4400 5300")
  block = Block { choices: [:only([1, 2]), :only([0, 3, 4, 5, 6])] }
  formula.blocks.push(BlockRule { block, effect: :flat(0) })
  formula.limits = Limits { maximum: 10_699 }

  rules = rules_for(worked_out(formula, (at, amount) => if at == [2, 6] { 100 } else { amount }))
  expect rules.formula.blocks == formula.blocks and rules.formula.limits == formula.limits
  expect exceptions_of(rules) == [("a2 / b6", 0)]
}
