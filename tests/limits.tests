// A minimum and a maximum are found, and aren't made up from flat blocks or equal amounts.
import gridformula { Block, BlockRule, Grid, Kind, Limit, Limits, Rounding, explain }
import random
import ./grids { table_of, typed_over, worked_out }
import ./helpers {
  exceptions_of, expect_edits_exposed, formula_of, held_by, lines_of, numbers_of, rules_for,
}
import ./planted { Plan, drawn_formula, drawn_labels, plant }
import ./samples { allowances, freight, freight_formula, pay_scale, to_five }

fn freight_with_minimum(minimum: Int) -> Grid {
  freight(freight_formula(), (_, amount) => max(amount, minimum))
}

test "a minimum charge is found, and an amount that was left below it doesn't move it" {
  grid = typed_over(freight_with_minimum(500), "5kg / Z3 / Exp", 795)
  rules = rules_for(typed_over(grid, "1kg / Z1 / Std", 80), [to_five])
  expect rules.size() == 19 and rules.formula.blocks == []
  expect lines_of(rules).last_items(3) == [
    "Minimum: 5.00",
    "Exception: 1kg / Z1 / Std is 0.80, but the formula gives 5.00 (below the minimum)",
    "Exception: 5kg / Z3 / Exp is 7.95, but the formula gives 9.75 (perhaps two digits swapped)",
  ]

  expect rules.exceptions().map(exception => exception.beyond) == [some(Limit.minimum), none]
  expect held_by(rules, :minimum).size == 30
}

test "a label may be wholly at the minimum" {
  rules = rules_for(freight_with_minimum(600), [to_five])
  expect rules.size() == 15 and lines_of(rules).has("Minimum: 6.00")
  expect rules.formula.blocks == [] and rules.exceptions() == []
}

test "a product with one flat price stays a flat block, though it's the lowest" {
  rules = rules_for(typed_over(freight(freight_formula()), "1kg", 100), [to_five])
  expect rules.size() == 16 and lines_of(rules).has("Where Weight is 1kg: exactly 1.00")
  expect rules.formula.limits == Limits {} and rules.exceptions() == []
}

test "a product with one flat price and a typo stays a flat block" {
  cell = "1kg / {each("Z1 / Std", "Z3 / Exp", "Z5 / Night")}"
  flat = typed_over(freight(freight_formula()), "1kg", 100)
  rules = rules_for(typed_over(flat, cell, each(10, 101, 1000)), [to_five])
  expect rules.formula.limits == Limits {} and exceptions_of(rules) == [(cell, 100)]
}

test "a capped pay scale with a typo has just that exception" {
  rules = rules_for(pay_scale(), [Rounding { step: 100 }])
  expect rules.size() == 19 and rules.formula.blocks == []
  expect lines_of(rules).has("Maximum: 60000.00")
  [(cell, expected)] = exceptions_of(rules) else panic("there should be one exception")
  expect cell == "G3 / S2 / Boston" and (expected - 4_662_200).abs() <= 100
}

test "a cap on a sum says what it saves, and is a minimum for debts" {
  (sign, limit, line) =
    each((1, Limit.maximum, "Maximum: 135.00"), (-1, Limit.minimum, "Minimum: -135.00"))
  rules = rules_for(allowances(sign, 13_500))
  expect rules.size() == 10 and lines_of(rules).has(line) and rules.exceptions() == []
  expect held_by(rules, limit) == [
    ("D / Sea", some(sign * 14_200)),
    ("E / Abroad", some(sign * 14_000)),
    ("E / Sea", some(sign * 15_000)),
  ]
}

// At 140.00, a third amount equals the cap but isn't cut.
test "a cap that cuts only two amounts isn't shown" {
  rules = rules_for(allowances(1, each(14_100, 14_000)))
  expect rules.size() == 13 and rules.formula.limits == Limits {}
  expect exceptions_of(rules) == [("D / Sea", 14_200), ("E / Sea", 15_000)]
}

test "a typo that equals the minimum doesn't bend its labels" {
  grid = typed_over(freight_with_minimum(500), "3kg / Z4 / Exp", 500)
  expect exceptions_of(rules_for(grid, [to_five])) == [("3kg / Z4 / Exp", 790)]
}

test "a free block with a typo stays a free block, though a minimum would be shorter" {
  numbers = "2000 | 0 1800 2700 2900 4000 4900 | 0 900 1600 2500 3100 4300 4700 5700 5900"
  var formula = formula_of(:additive, numbers)
  block = Block { choices: [:only([2, 5]), :only([1, 2, 3, 4, 6, 7])] }
  formula.blocks.push(BlockRule { block, effect: :flat(0) })

  rules = rules_for(worked_out(formula, (at, amount) => if at == [5, 7] { 1000 } else { amount }))
  expect rules.size() == 26 and numbers_of(rules) == numbers
  expect rules.formula.blocks == formula.blocks and rules.formula.limits == Limits {}
  expect exceptions_of(rules) == [("a5 / b7", 0)]
}

// A limit is cheapest to make up where the block has most of its labels' cells, and where the typo
// is in the cell that would pass the limit first.
test "a flat block beyond every other amount isn't a limit, and a typo in it is exposed" {
  var rng = random.new(each(0..6))
  (kind, is_free, has_typo) = (each(Kind.all), each(true, false), each(true, false))
  plan = Plan { sizes: [6, 9], kind, numbers: :rising, base: 2000 }
  var formula = drawn_formula(plan, edit rng)
  (down, across) = (drawn_labels(6, 2, edit rng), drawn_labels(9, 6, edit rng))
  (flat, typed, corner) = if is_free {
    (0, 100, [down[1], across[5]])
  } else {
    (90_000, 89_900, [down[0], across[0]])
  }

  block = Block { choices: [:only(down), :only(across)] }
  formula.blocks.push(BlockRule { block, effect: :flat(flat) })

  grid = worked_out(formula, (at, amount) => if has_typo and at == corner { typed } else { amount })
  rules = rules_for(grid)
  expect rules.formula.blocks == formula.blocks and rules.formula.limits == Limits {}
  expect rules.exceptions().map(it => (it.amount, it.expected))
    == if has_typo { [(typed, flat)] } else { [] }
}

test "a free block isn't a minimum beside a real cap" {
  var formula =
    formula_of(:additive, "1600 | 0 3800 4200 4700 5700 | 0 1700 3200 3500 4000 4200 4400 5300")
  block = Block { choices: [:only([1, 2]), :only([0, 3, 4, 5, 6])] }
  formula.blocks.push(BlockRule { block, effect: :flat(0) })
  formula.limits = Limits { maximum: 10_699 }

  rules = rules_for(worked_out(formula, (at, amount) => if at == [2, 6] { 100 } else { amount }))
  expect rules.formula.blocks == formula.blocks and rules.formula.limits == formula.limits
  expect exceptions_of(rules) == [("a2 / b6", 0)]
}

test "just the edits are exposed among limits that hold few amounts or most of them" {
  (raised_percent, cut_percent) = each((5, 0), (0, 5), (20, 20), (55, 0), (0, 55))
  plan = Plan {
    sizes: [8, 7, 6],
    kind: each(Kind.all),
    rounding: each(Rounding {}, Rounding { step: 10, mode: :ceiling, ending: 9 }),
    blank_share: 0.1,
    edit_share: 0.03,
    raised_percent,
    cut_percent,
  }

  expect_edits_exposed(plan, 0)
}

test "limits are found among blocks, and a flat one may be outside them" {
  plan = Plan {
    sizes: [16, 14],
    kind: each(Kind.all),
    rounding: Rounding { step: 5 },
    edit_share: 0.03,
    block_count: 1,
    min_block_width: 3,
    wide_flat: each(none, some(100)),
    raised_percent: 10,
    cut_percent: 10,
  }

  planted = plant(plan, each(0..3))
  rules = rules_for(planted.grid, [plan.rounding])
  expect rules.size() <= planted.size() and rules.formula.limits == planted.formula.limits
}

type Twin = Int where 0 <= it <= 2

test "a plain formula with edits gets no fee or limit, however many of its amounts are equal" (
  seed: u16,
  kind: Kind,
  twins: [Twin; 6],
  has_subtle_edits: Bool,
) {
  plan = Plan {
    sizes: [8, 6],
    kind,
    rounding: Rounding { step: 5 },
    edit_share: 0.05,
    has_subtle_edits,
  }

  planted = plant(plan, seed)
  grid = table_of(8, 6, (a, b) => {
    cell = 6 * a + b
    amount = (try planted.grid.amounts[cell]) - (try planted.formula.amount([a, b]))
    amount + (try planted.formula.amount([a, twins[b]]))
  })

  :rules(rules) = explain(grid, [plan.rounding]) else return
  expect rules.formula.fee == 0 and rules.formula.limits == Limits {}
}

test "a cap doesn't hide a typo beside several amounts that are the largest anyway" {
  rules = rules_for(table_of(6, 5, (a, b) => {
    [2900, 4300, 3600, 5700, 3100, 14_100][a] - if b < 4 { 0 } else if a == 5 { 450 } else { 540 }
  }))

  expect rules.exceptions().map(it => (it.amount, it.expected)) == [(13_650, 13_560)]
}

test "a cap isn't made up to explain typos, where the largest amounts need no explaining" {
  rows: List<List<Int?>> = [
    [32_800, 32_800, none, 3280, none],
    [39_400, 39_400, 23_201, 39_400, none],
    [28_700, 28_700, none, none, 28_700],
    [39_400, 39_400, 22_600, 39_400, none],
    [39_400, none, 22_600, 39_400, none],
  ]

  rules = rules_for(table_of(5, 5, (a, b) => rows[a][b]), [Rounding { step: 100 }])
  expect rules.exceptions().map(it => (it.amount, it.expected))
    == [(3280, 32_800), (23_201, 22_600)]
}
