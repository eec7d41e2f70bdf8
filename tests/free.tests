// In a product, a free label has a factor of 0, and nothing is measured from it.
import gridformula { Formula, Grid, Limits, Number, Rounding, Rules, Start, explain_from }
import random
import ./grids { grid_of, table_of, typed_over, worked_out }
import ./helpers {
  exceptions_of, formula_of, lines_of, measured_from, numbers_of, rules_for, starts_of,
}
import ./planted { Plan, drawn_formula }
import ./samples { up_to_99 }

const with_collection = "1000 | 1 1.5 2.2 3.4 | 0 1 1.6 2.5"

test "a free label's factor is 0, even with a typo" {
  has_typo = each(false, true)
  rules = rules_for(worked_out(formula_of(:multiplicative, with_collection), (at, amount) => {
    if has_typo and at == [2, 0] { 500 } else { amount }
  }))

  expect numbers_of(rules) == with_collection and rules.formula.size() == 7
  expect exceptions_of(rules) == if has_typo { [("a2 / b0", 0)] } else { [] }
}

test "a free label isn't used as a starting label, though another axis's is" {
  grid = worked_out(formula_of(:multiplicative, with_collection))
  starts = [Start { axis: "A", label: "a1" }, Start { axis: "B", label: "b0" }]
  explanation = explain_from(grid, starts)
  :rules(rules) = explanation.description else panic("no rules were found")
  expect explanation.used == starts[..1] and numbers_of(rules).ends_with("| 0 1 1.6 2.5")
}

// A typo of just one step could be a small label's only real amount, so these are larger.
type Typo = Int where 5 <= it <= 100_000

test "just the free labels have a factor of 0, and none is used, whatever the rounding" (
  seed: u16,
  mode: Round,
  is_coarse: Bool,
  free_down: u8?,
  free_across: u8,
  typo: Typo?,
) {
  var rng = random.new(seed)
  rounding = Rounding { step: if is_coarse { 100 } else { 1 }, mode }
  plan = Plan { sizes: [6, 6], kind: :multiplicative, rounding, numbers: :rising, base: 10_000 }
  var formula = drawn_formula(plan, edit rng)
  free = [free_down, some(free_across)][..].map(pick => pick.map(it => Int(it) % 6))
  var starts = List<Start>()
  for axis, pick in free {
    label = pick else continue
    formula.adjustments[axis][label] = Number { digits: 0 }
    starts.push(Start { axis: ["A", "B"][axis], label: "{["a", "b"][axis]}{label}" })
  }

  typed_at = [rng.below(6), Int(free_across) % 6]
  grid = worked_out(formula, (at, amount) => {
    if at == typed_at and typo is some(steps) { steps * rounding.step } else { amount }
  })

  explanation = explain_from(grid, starts, [rounding])
  :rules(rules) = explanation.description else panic("no rules were found")
  expect explanation.used == [] and rules.formula.blocks == []
  expect rules.formula.adjustments.map(factors => factors.map(it => it.digits == 0))
    == formula.adjustments.map(factors => factors.map(it => it.digits == 0))

  expect rules.exceptions().count(it => it.expected == 0) == Int(typo is not none)
}

test "a label with small but real amounts keeps its own factor, even if some round to 0" {
  rounding = Rounding { mode: each(Round.half_up, :floor, :ceiling) }
  numbers = "1000 | 1 1.5 2.2 3.4 4.1 | {each("0.0003", "0.0006", "0.001")} 1 1.6 2.5"
  grid = worked_out(formula_of(:multiplicative, numbers, rounding))
  rules = rules_for(grid, [rounding])
  expect rules.formula.adjustments[1][0].digits > 0 and rules.exceptions() == []
}

test "a free label isn't used in a sum either, where it could have been the base" {
  grid = table_of(4, 4, (_, b) => [0, 500, -700, 1300][b])
  expect explain_from(grid, [Start { axis: "B", label: "b0" }]).used == []
}

// In this list, b0 is free.
fn list(rounding: Rounding = Rounding {}) -> Formula {
  formula_of(:multiplicative, "1000 | 1 1.5 2.2 3.4 4.1 | 0 1 1.6 2.5 3.2", rounding)
}

fn rules_without_b0_as_start(grid: Grid, roundings: [Rounding] = []) -> Rules {
  explanation = explain_from(grid, [Start { axis: "B", label: "b0" }], roundings)
  rules = rules_for(grid, roundings)
  expect explanation.used == [] and explanation.description == :rules(rules)
  rules
}

test "where prices end in 99, a free label is a flat block with no adjustment" {
  grid = typed_over(worked_out(list(up_to_99)), "b0", 0)
  rules = rules_without_b0_as_start(grid, [up_to_99])
  expect rules.size() == 11 and rules.exceptions() == []
  expect lines_of(rules).has("Where B is b0: exactly 0.00")
  expect rules.formula.kind.is_neutral(rules.formula.adjustments[1][0])
}

test "where there's a fee, a free label is a flat block" {
  grid = typed_over(worked_out(Formula { ..list(), fee: 450 }), "b0", 0)
  rules = rules_without_b0_as_start(grid)
  expect rules.size() == 12 and rules.exceptions() == []
  expect lines_of(rules).has("Fee: +4.50") and lines_of(rules).has("Where B is b0: exactly 0.00")
}

test "a lone step in a label's largest cell makes it small, and not free" {
  rules = rules_for(typed_over(worked_out(list()), "a4 / b0", 1))
  expect rules.size() == 9 and rules.exceptions() == []
  expect rules.formula.adjustments[1][0].digits > 0
}

test "a lone step in a free label's smallest cell is a typo" {
  rules = rules_for(typed_over(worked_out(list()), "a0 / b0", 1))
  expect rules.size() == 11 and exceptions_of(rules) == [("a0 / b0", 0)]
  expect lines_of(rules)[2].starts_with("B: b0 ×0, ")
}

test "a label that's free outside a flat block isn't used as a starting label" {
  numbers = "1000 | 1 1.5 2.2 3.4 4.1 4.6 5.3 6.2 | 0 1 1.6 2.5 3.2"
  grid = worked_out(formula_of(:multiplicative, numbers), (at, amount) => {
    if at[0] >= 5 and at[1] <= 2 { 700 } else { amount }
  })

  rules = rules_without_b0_as_start(grid)
  expect rules.size() == 20 and rules.exceptions() == []
  expect lines_of(rules)[2].starts_with("B: b0 ×0, ")
  expect lines_of(rules).has("Where A is a5 or a6 or a7, and B is b0 or b1 or b2: exactly 7.00")
}

test "an unrounded label whose amounts would all round to 0 gets a factor of 0" {
  rounding = Rounding { step: 100 }
  numbers = "1000 | 1 1.5 2.2 3.4 4.1 | 0 1.13 1.67 2.51 3.29 4.03"
  grid = worked_out(formula_of(:multiplicative, numbers, rounding), (at, amount) => {
    if at[1] == 0 { [10, 15, 22, 34, 41][at[0]] } else { amount }
  })

  rules = rules_for(grid, [rounding])
  expect rules.formula.adjustments[1][0].digits == 0
  expect rules.exceptions().map(it => it.expected) == [0, 0, 0, 0, 0]
}

test "labels that are free outside a flat block don't make it a maximum" {
  rows: List<List<Int?>> = [
    [0, 0, 22_170, 22_170, 0, 0],
    [3900, none, 22_170, 22_170, 100, 5100],
    [0, 0, 22_170, 0, 0, none],
    [0, 0, 22_170, none, 0, 0],
    [0, 50, 22_170, 22_170, 0, 0],
    [0, 0, 22_170, 22_170, 0, 0],
    [4650, 6500, 6500, 50, 100, 6050],
    [0, 0, 22_170, 22_170, 0, 0],
  ]

  rules = rules_for(table_of(8, 6, (a, b) => rows[a][b]), [Rounding { step: 50 }])
  expect rules.formula.limits == Limits {}
  expect lines_of(rules).has("Where B is b2 or b3: exactly 22170")
}

test "a label that's free has a factor of 0" {
  rules = rules_for(table_of(4, 5, (a, b) => [0, 400, 600, 1000][a] * [4, 5, 0, 6, 8][b] / 4))
  expect numbers_of(rules) == "400 | 0 1 1.5 2.5 | 1 1.25 0 1.5 2"
  expect rules.formula.blocks == [] and rules.exceptions() == []
}

// Two axes each have a free label, one cell is blank, and one has a typo.
fn with_free_labels(percents: [Int]) -> Grid {
  (down, across, deep) = (percents[..4] + [0], [0] + percents[4..8], percents[8..])
  var amounts = List<Int?>.filled_by(100, at => {
    40.mul_div(down[at / 20] * across[at / 4 % 5] * deep[at % 4], 1_000_000, :half_up)
  })

  (amounts[0], amounts[70]) = (none, some(9999))
  grid_of([5, 5, 4], amounts)
}

test "free labels that cross need no block" {
  rules = rules_for(with_free_labels([50, 50, 50, 64, 172, 174, 174, 174, 50, 50, 174, 174]))
  expect rules.formula.blocks == [] and rules.exception_count() == 1
}

test "free labels that cross make the rules no longer" (drawn: [u8; 12]) {
  rules = rules_for(with_free_labels(drawn[..].map(it => 50 + Int(it))), [Rounding {}])
  expect rules.size() <= 1 + 4 + 4 + 3 + 2 and rules.exception(70) is not none
}

test "a free label stays free, and nothing is measured from it" {
  grid = table_of(4, 5, (a, b) => [0, 400, 600, 1000][a] * [4, 5, 0, 6, 8][b] / 4)
  (rules, used) = measured_from(grid, starts_of("A=a2 B=b2"), [])
  expect used == starts_of("A=a2")
  expect numbers_of(rules) == "600 | 0 0.667 1 1.667 | 1 1.25 0 1.5 2"
}
