// Tariffs of the kinds that people really have, with a fee, a minimum charge or a cap.
import gridformula {
  Axis, Block, BlockRule, Description, Grid, Kind, Limit, Limits, Rounding, Rules,
}
import random
import ../model/indexes { indexes }
import ./grids { worked_out }
import ./helpers { drawn_formula, drawn_labels, formula_of, numbers_of, rules_for }

const to_five = Rounding { step: 5 }

// An amount that's typed over the formula's. Its cell is named as in "5kg / Z3 / Exp".
data Typed { cell: Text, amount: Int }

fn grid_from(axes: [Axis], typed: [Typed], amount_at: fn([Size]) -> Int) -> Grid {
  var cell_count = 1
  for axis in axes { cell_count *= axis.labels.size }
  layout = Grid(axes, List.filled(cell_count, none)).layout
  amounts = List<Int?>.filled_by(cell_count, cell => {
    name = layout.labels(cell).join(" / ")
    typed.first_where(it => it.cell == name)?.amount else amount_at(layout.position(cell))
  })

  Grid(axes, amounts, places: 2)
}

// `finish` is given each cell's position and its rounded amount.
fn freight(fee: Int, typed: [Typed], finish: fn([Size], Int) -> Int) -> Grid {
  kilos = [1, 2, 3, 5, 10, 15, 20, 30]
  axes: List<Axis> = [
    Axis { name: "Weight", labels: kilos[..].map(weight => "{weight}kg") },
    Axis { name: "Zone", labels: ["Z1", "Z2", "Z3", "Z4", "Z5"] },
    Axis { name: "Service", labels: ["Std", "Exp", "Night"] },
  ]

  grid_from(axes, typed, at => {
    tenths = kilos[at[0]] * [80, 95, 130, 175, 240][at[1]] * [10, 15, 21][at[2]] + 10 * fee
    finish(at, (tenths + 25) / 50 * 5)
  })
}

// It has a fee, both limits and a flat block.
pub fn full_freight() -> Grid {
  freight(450, [], (at, amount) => {
    if at[1] == 4 and at[2] == 2 { 12_000 } else { amount.clamp(699, 7999) }
  })
}

// It has a cap and a typo.
pub fn pay_scale() -> Grid {
  axes: List<Axis> = [
    Axis { name: "Grade", labels: List.filled_by(8, grade => "G{grade}") },
    Axis { name: "Step", labels: List.filled_by(6, step => "S{step}") },
    Axis { name: "City", labels: ["Rest", "Boston", "Denver", "NYC"] },
  ]

  grid_from(axes, [Typed { cell: "G3 / S2 / Boston", amount: 4_626_300 }], at => {
    city = [1.0, 1.3197, 1.2988, 1.3724][at[2]]
    pay = F64(24_000 + 3100 * at[0]) * 1.03.powi(at[1]) * city
    100 * min(60_000, pay.round().to_int() else panic("pay is small"))
  })
}

pub fn allowances(sign: Int, cap: Int) -> Grid {
  axes: List<Axis> = [
    Axis { name: "Rank", labels: ["A", "B", "C", "D", "E"] },
    Axis { name: "Place", labels: ["Town", "City", "Capital", "Abroad", "Sea"] },
  ]

  grid_from(axes, [], at => {
    sign * min(cap, 100 * ([40, 55, 70, 82, 90][at[0]] + [0, 15, 35, 50, 60][at[1]]))
  })
}

pub fn lines_of(rules: Rules) -> List<Text> {
  "{Description.rules(rules)}".lines().map(line => "{line}")
}

pub fn exceptions_of(rules: Rules) -> List<(Text, Int)> {
  rules.exceptions().map(exception => (exception.labels.join(" / "), exception.expected))
}

// Returns the cells that a limit holds, and what each would have been without it.
pub fn held_by(rules: Rules, limit: Limit) -> List<(Text, Int?)> {
  indexes(rules.layout.cell_count)
    .filter(cell => rules.held_by(cell) == limit)
    .map(cell => (rules.layout.labels(cell).join(" / "), rules.before_limits(cell)))
}

test "a minimum charge is found, and an amount that was left below it doesn't move it" {
  typed: List<Typed> = [
    Typed { cell: "5kg / Z3 / Exp", amount: 795 },
    Typed { cell: "1kg / Z1 / Std", amount: 80 },
  ]

  rules = rules_for(freight(0, typed, (_, amount) => max(amount, 500)), [to_five])
  expect rules.size() == 19 and rules.formula.blocks == []
  expect lines_of(rules).last_items(3) == [
    "Minimum: 5.00",
    "Exception: 1kg / Z1 / Std is 0.80, but the formula gives 5.00 (below the minimum)",
    "Exception: 5kg / Z3 / Exp is 7.95, but the formula gives 9.75 (perhaps two digits swapped)",
  ]

  expect rules.exceptions().map(exception => exception.beyond) == [some(Limit.minimum), none]
  expect held_by(rules, :minimum).size == 30
}

test "a label may be wholly at the minimum" {
  rules = rules_for(freight(0, [], (_, amount) => max(amount, 600)), [to_five])
  expect rules.size() == 15 and lines_of(rules).has("Minimum: 6.00")
  expect rules.formula.blocks == [] and rules.exceptions() == []
}

test "a product with one flat price stays a flat block, though it's the lowest" {
  rules =
    rules_for(freight(0, [], (at, amount) => if at[0] == 0 { 100 } else { amount }), [to_five])
  expect rules.size() == 16 and lines_of(rules).has("Where Weight is 1kg: exactly 1.00")
  expect rules.formula.limits == Limits {} and rules.exceptions() == []
}

test "a product with one flat price and a typo stays a flat block" {
  cell = "1kg / {each("Z1 / Std", "Z3 / Exp", "Z5 / Night")}"
  typed = Typed { cell, amount: each(10, 101, 1000) }
  grid = freight(0, [typed], (at, amount) => if at[0] == 0 { 100 } else { amount })
  rules = rules_for(grid, [to_five])
  expect rules.formula.limits == Limits {} and exceptions_of(rules) == [(cell, 100)]
}

test "a capped pay scale with a typo has just that exception" {
  rules = rules_for(pay_scale(), [Rounding { step: 100 }])
  expect rules.size() == 19 and rules.formula.blocks == []
  expect lines_of(rules).has("Maximum: 60000.00")
  [(cell, expected)] = exceptions_of(rules) else panic("there should be one exception")
  expect cell == "G3 / S2 / Boston" and (expected - 4_662_200).abs() <= 100
}

test "a cap on a sum says what it saves, and is a minimum for debts" {
  (sign, limit, line) =
    each((1, Limit.maximum, "Maximum: 135.00"), (-1, Limit.minimum, "Minimum: -135.00"))
  rules = rules_for(allowances(sign, 13_500))
  expect rules.size() == 10 and lines_of(rules).has(line) and rules.exceptions() == []
  expect held_by(rules, limit) == [
    ("D / Sea", some(sign * 14_200)),
    ("E / Abroad", some(sign * 14_000)),
    ("E / Sea", some(sign * 15_000)),
  ]
}

// At 140.00, a third amount equals the cap but isn't cut.
test "a cap that cuts only two amounts isn't shown" {
  rules = rules_for(allowances(1, each(14_100, 14_000)))
  expect rules.size() == 13 and rules.formula.limits == Limits {}
  expect exceptions_of(rules) == [("D / Sea", 14_200), ("E / Sea", 15_000)]
}

test "a handling fee is found, and a typo's expected amount includes it" {
  grid = freight(450, [Typed { cell: "5kg / Z3 / Exp", amount: 1245 }], (_, amount) => amount)
  rules = rules_for(grid, [to_five])
  expect rules.size() == 17 and lines_of(rules).has("Fee: +4.50") and rules.formula.fee == 450
  expect rules.formula.limits == Limits {} and rules.formula.blocks == []
  expect exceptions_of(rules) == [("5kg / Z3 / Exp", 1425)]
}

test "a fee, both limits and a flat block above them are found together" {
  rules = rules_for(full_freight(), [to_five])
  expect rules.size() == 21 and rules.formula.blocks.size == 1
  expect lines_of(rules).last_items(5) == [
    "Fee: +4.50",
    "Round (ties away from zero) to a multiple of 0.05",
    "Minimum: 6.99",
    "Maximum: 79.99",
    "Where Zone is Z5, and Service is Night: exactly 120.00",
  ]

  expect held_by(rules, :minimum).size == 14 and held_by(rules, :maximum).size == 4
}

test "of roundings that fit as well, the one with the rounder fee is shown" {
  roundings = [Rounding { step: 5, mode: :ceiling }, to_five, Rounding { step: 5, mode: :floor }]
  rules = rules_for(freight(450, [], (_, amount) => amount), roundings)
  expect rules.formula.fee == 450 and rules.formula.rounding == to_five
}

test "a deductible is a negative fee with a minimum of zero" {
  // Amounts below zero round differently here, but they're all raised.
  rules = rules_for(freight(-500, [], (_, amount) => max(amount, 0)), [to_five])
  expect rules.size() == 16
    and lines_of(rules).has("Fee: -5.00")
    and lines_of(rules).has("Minimum: 0.00")
}

test "a typo that equals the minimum doesn't bend its labels" {
  grid =
    freight(0, [Typed { cell: "3kg / Z4 / Exp", amount: 500 }], (_, amount) => max(amount, 500))
  expect exceptions_of(rules_for(grid, [to_five])) == [("3kg / Z4 / Exp", 790)]
}

test "a free block with a typo stays a free block, though a minimum would be shorter" {
  numbers = "2000 | 0 1800 2700 2900 4000 4900 | 0 900 1600 2500 3100 4300 4700 5700 5900"
  var formula = formula_of(:additive, numbers)
  block = Block { choices: [:only([2, 5]), :only([1, 2, 3, 4, 6, 7])] }
  formula.blocks.push(BlockRule { block, effect: :flat(0) })

  rules = rules_for(worked_out(formula, (at, amount) => if at == [5, 7] { 1000 } else { amount }))
  expect rules.size() == 26 and numbers_of(rules) == numbers
  expect rules.formula.blocks == formula.blocks and rules.formula.limits == Limits {}
  expect exceptions_of(rules) == [("a5 / b7", 0)]
}

// A limit is cheapest to make up where the block has most of its labels' cells, and where the typo
// is in the cell that would pass the limit first.
test "a flat block beyond every other amount isn't a limit, and a typo in it is exposed" {
  var rng = random.new(each(0..6))
  (kind, is_free, has_typo) = (each(Kind.all), each(true, false), each(true, false))
  var formula = drawn_formula(kind, [6, 9], 2000, Rounding {}, edit rng)
  (down, across) = (drawn_labels(6, 2, edit rng), drawn_labels(9, 6, edit rng))
  (flat, typed, corner) = if is_free {
    (0, 100, [down[1], across[5]])
  } else {
    (90_000, 89_900, [down[0], across[0]])
  }

  block = Block { choices: [:only(down), :only(across)] }
  formula.blocks.push(BlockRule { block, effect: :flat(flat) })

  grid = worked_out(formula, (at, amount) => if has_typo and at == corner { typed } else { amount })
  rules = rules_for(grid)
  expect rules.formula.blocks == formula.blocks and rules.formula.limits == Limits {}
  expect rules.exceptions().map(it => (it.amount, it.expected))
    == if has_typo { [(typed, flat)] } else { [] }
}

test "a free block isn't a minimum beside a real cap" {
  var formula =
    formula_of(:additive, "1600 | 0 3800 4200 4700 5700 | 0 1700 3200 3500 4000 4200 4400 5300")
  block = Block { choices: [:only([1, 2]), :only([0, 3, 4, 5, 6])] }
  formula.blocks.push(BlockRule { block, effect: :flat(0) })
  formula.limits = Limits { maximum: 10_699 }

  rules = rules_for(worked_out(formula, (at, amount) => if at == [2, 6] { 100 } else { amount }))
  expect rules.formula.blocks == formula.blocks and rules.formula.limits == formula.limits
  expect exceptions_of(rules) == [("a2 / b6", 0)]
}
