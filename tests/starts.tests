// Choosing the labels that the adjustments are measured from.
import gridformula {
  Axis, Block, BlockRule, Explanation, Grid, Kind, Number, Rounding, Rules, Start, StartError,
  explain, explain_from,
}
import random
import ./grids { grid_of, table_of, typed_over, worked_out }
import ./helpers {
  exceptions_of, formula_of, held_by, lines_of, measured_from, numbers_of, starts_of,
}
import ./planted { Plan, drawn_formula, plant }
import ./samples { allowances, full_freight, pay_scale }

const no_cap = Int.max_value()

// Expects each of the labels to be used.
fn rules_from(grid: Grid, names: Str, roundings: [Rounding] = []) -> Rules {
  (rules, used) = measured_from(grid, starts_of(names), roundings)
  expect used == starts_of(names)
  rules
}

const from_the_middle: List<Text> = [
  "Base: 105.00",
  "Rank: A -30.00, B -15.00, D +12.00, E +20.00",
  "Place: Town -35.00, City -20.00, Abroad +15.00, Sea +25.00",
]

test "a pay scale is measured from its lowest pay, with short factors" {
  rules = rules_from(pay_scale(), "Grade=G0 Step=S0 City=Rest", [Rounding { step: 100 }])
  expect rules.size() == 19 and exceptions_of(rules) == [("G3 / S2 / Boston", 4_662_200)]
  expect rules.formula.adjustments.all(factors => factors.all(factor => factor.places <= 8))
  expect lines_of(rules)[0] == "Base: 24000.00" and lines_of(rules).has("Maximum: 60000.00")
  expect lines_of(rules)[2].starts_with("Step: S1 ×1.03, ")
  expect lines_of(rules)[3].starts_with("City: Boston ×1.3197, ")
}

test "a capped sum is measured from its middle, and the cap holds what it did" {
  rules = rules_from(allowances(1, 13_500), "Rank=C Place=Capital")
  expect rules.size() == 10
  expect lines_of(rules)
    == from_the_middle + ["Round (ties away from zero) to a multiple of 0.01", "Maximum: 135.00"]

  expect held_by(rules, :maximum)
    == [("D / Sea", some(14_200)), ("E / Abroad", some(14_000)), ("E / Sea", some(15_000))]
}

test "the starting cell may be an exception or blank" {
  (amount, size, exceptions): (Int?, Size, List<(Text, Int)>) =
    each((15_000, 11, [("C / Capital", 10_500)]), (none, 9, []))

  grid = typed_over(allowances(1, no_cap), "C / Capital", amount)
  rules = rules_from(grid, "Rank=C Place=Capital")
  expect lines_of(rules)[..3] == from_the_middle
  expect rules.size() == size and exceptions_of(rules) == exceptions
}

test "an axis isn't measured from a label with no amounts, but the others are from theirs" {
  grid = typed_over(allowances(1, no_cap), "Sea", none)
  (rules, used) = measured_from(grid, starts_of("Rank=C Place=Sea"), [])
  expect used == starts_of("Rank=C") and rules.size() == 8
  expect lines_of(rules)[..3]
    == ["Base: 70.00", from_the_middle[1], "Place: City +15.00, Capital +35.00, Abroad +50.00"]
}

test "a label with no amounts, or with one flat price, isn't given an adjustment" {
  grid = typed_over(allowances(1, no_cap), "Sea", each(none, some(99_900)))
  expect lines_of(rules_from(grid, "Place=City"))[2]
    == "Place: Town -15.00, Capital +20.00, Abroad +35.00"

  expect measured_from(grid, starts_of("Place=Sea"), []).1 == []
}

test "a label that's wholly at a limit is used" {
  // The cap holds enough of the other labels' amounts for a5 not to be a flat block.
  grid = table_of(6, 6, (a, b) => min(700, [100, 230, 370, 520, 680, 1500][a] + 17 * b * b))
  expect rules_from(grid, "A=a5").formula.limits.maximum == 700
}

test "naming a label twice is the same as naming it once" {
  grid = allowances(1, no_cap)
  expect explain_from(grid, starts_of("Rank=C Rank=C")) == explain_from(grid, starts_of("Rank=C"))
}

test "freight is measured from its lightest weight alone" {
  rules = rules_from(full_freight(), "Weight=1kg", [Rounding { step: 5 }])
  expect rules.size() == 21 and rules.exceptions() == []
  expect lines_of(rules) == [
    "Base: 0.80",
    "Weight: 2kg ×2, 3kg ×3, 5kg ×5, 10kg ×10, 15kg ×15, 20kg ×20, 30kg ×30",
    "Zone: Z2 ×1.1875, Z3 ×1.625, Z4 ×2.188, Z5 ×3",
    "Service: Exp ×1.5, Night ×2.1",
    "Fee: +4.50",
    "Round (ties away from zero) to a multiple of 0.05",
    "Minimum: 6.99",
    "Maximum: 79.99",
    "Where Zone is Z5, and Service is Night: exactly 120.00",
  ]
}

test "measured from a refund, the base and the prices are negative" {
  grid = table_of(4, 4, (a, b) => [400, 600, -1000, -1400][a] * [4, 5, -6, -8][b] / 4)
  expect numbers_of(rules_from(grid, "A=a2")) == "-1000 | -0.4 -0.6 1 1.4 | 1 1.25 -1.5 -2"
}

test "thirds are cut short, and labels that shared a factor still do" {
  grid = table_of(5, 4, (a, b) => [400, 400, 400, 1200, 2000][a] * [4, 5, 6, 8][b] / 4)
  expect numbers_of(rules_from(grid, "A=a3"))
    == "1200 | 0.3335 0.3335 0.3335 1 1.6665 | 1 1.25 1.5 2"
}

test "a label isn't used if the rules would no longer be shorter than the grid" {
  // The rules have three entries, and measuring from a3 or from b3 takes two more.
  (corner, names, size) = each((some(655), "A=a3 B=b3", 7), (none, "A=a3", 5))
  edges = table_of(4, 4, (a, b) => {
    if a == 0 or b == 0 { 500 + 45 * Int(a == 3) + 110 * Int(b == 3) } else { none }
  })

  (rules, used) = measured_from(typed_over(edges, "a3 / b3", corner), starts_of("B=b3 A=a3"), [])
  expect used == starts_of(names) and rules.size() == size
}

test "prices whose ties round both ways can't be measured from one of them, but sizes can" {
  // Nearly every cell is a tie, so only exact ratios would do, and the prices' have no end.
  (prices, sizes) = ([1050, 1150, 1350, 1850, 2350, 2650, 3950], [100, 125, 103, 107, 109, 131])
  grid = table_of(7, 6, (a, b) => prices[a].mul_div(sizes[b], 100, :half_even))
  (rules, used) = measured_from(grid, starts_of("A=a0 B=b1"), [Rounding { mode: :half_even }])
  expect used == starts_of("B=b1")
  expect numbers_of(rules)
    == "1.25 | 1050 1150 1350 1850 2350 2650 3950 | 0.8 1 0.824 0.856 0.872 1.048"
}

test "where ties round both ways, another axis's last digits may move to make room" {
  // In a0, 1050 × 1.03 rounds up and 1050 × 1.01 rounds down, and 1050 / 2900 has no end.
  (prices, sizes) = ([1050, 2100, 2900, 4200], [100, 101, 103, 120])
  grid = table_of(4, 4, (a, b) => prices[a].mul_div(sizes[b], 100, :half_even))
  expect numbers_of(rules_from(grid, "A=a2", [Rounding { mode: :half_even }]))
    == "2900 | 0.36207 0.724 1 1.4482 | 1 1.00997 1.03 1.2"
}

fn most_places(rules: Rules) -> Int {
  numbers = [rules.formula.base] + rules.formula.adjustments.flat_map(numbers => numbers)
  numbers.map(number => Int(number.places)).max() else panic("there's a base")
}

test "factors are short even if the search's own numbers were on ties" {
  rounding = Rounding { step: 50, mode: :half_even }
  formula = formula_of(:multiplicative, "250 | 1 2.2 2.4 3.2 | 1 1.2 1.8 2.2 2.9", rounding)
  rules = rules_from(worked_out(formula), "A=a0 B=b0", [rounding])
  expect rules.size() == 8 and rules.exceptions() == [] and most_places(rules) <= 6
}

test "any starting labels give short numbers, where a coarse rounding makes many ties" {
  set_time_limit(120s)
  rounding = Rounding { step: each(50, 500), mode: each(Round.half_even, :half_up, :ceiling) }
  base = each(3, 5) * rounding.step
  for seed in 0..80 {
    var rng = random.new(seed)
    plan = Plan { sizes: [4, 5], kind: :multiplicative, rounding, numbers: :rising, base }
    formula = drawn_formula(plan, edit rng)
    grid = worked_out(formula)
    starts = picked_starts(grid, [u8(rng.below(4)), u8(rng.below(5))])
    expect most_places(measured_from(grid, starts, [rounding]).0) <= 6
  }
}

test "amounts that are too large for floats to refit are measured by long division" {
  prices = [158_396_822_573, 211_574_211_907, 63_596_937_011, 250_699_743_169, 287_089_575_847]
  grid = table_of(5, 5, (a, b) => prices[a].mul_div([33, 197, 149, 89, 212][b], 100, :half_up))
  _ = rules_from(grid, "A=a{each(0..5)} B=b1")
}

test "with no starting labels, or with those that it would have chosen, nothing changes" {
  (names, used) = each(("", ""), ("Place=Town Rank=A Place=Town", "Rank=A Place=Town"))
  grid = allowances(1, 13_500)
  expect explain_from(grid, starts_of(names))
    == Explanation { description: explain(grid), used: starts_of(used) }
}

test "a label with no amounts isn't said to be used, though it has no adjustment" {
  grid = typed_over(allowances(1, no_cap), "Sea", none)
  expect explain_from(grid, starts_of("Place=Sea"))
    == Explanation { description: explain(grid), used: [] }
}

test "a name that's wrong is an error that says which" {
  (names, error, text) = each(
    ("Grade=C", StartError.unknown_axis("Grade"), "no axis is named Grade"),
    ("Rank=F", StartError.unknown_label("Rank", "F"), "Rank has no label F"),
    ("Place=Sea Rank=Town", StartError.unknown_label("Rank", "Town"), "Rank has no label Town"),
    ("Rank=A Rank=C", StartError.two_labels("Rank"), "Rank can't start from two different labels"),
  )

  grid = allowances(1, no_cap)
  _ = explain_from(grid, starts_of(names)) catch e {
    expect e == error and "{e}" == text
    return
  }

  panic("it should have failed")
}

test "a grid that comes back uses no label, and its names are still checked" {
  axes: List<Axis> = [
    Axis { name: "Size", labels: ["S", "L"] },
    Axis { name: "Colour", labels: ["Red", "Blue"] },
  ]

  grid = Grid(axes, [1000, 2000, 3500, 9900], places: 2)
  expect explain_from(grid, starts_of("Size=L"))
    == Explanation { description: :original(grid), used: [] }

  expect explain_from(grid, starts_of("Size=M")) fails :unknown_label("Size", "M")
}

// Each pick names a label of its axis, or none.
fn picked_starts(grid: Grid, picks: [u8?]) -> List<Start> {
  var starts = List<Start>()
  for at, axis in grid.layout.axes {
    pick = picks[at] else continue
    starts.push(Start { axis: axis.name, label: axis.labels[Int(pick) % axis.labels.size] })
  }

  starts
}

fn expect_only_rewritten(grid: Grid, picks: [u8?], roundings: [Rounding]) {
  starts = picked_starts(grid, picks)
  if explain(grid, roundings) is :rules(_) {
    _ = measured_from(grid, starts, roundings)
  } else {
    expect explain_from(grid, starts, roundings)
      == Explanation { description: :original(grid), used: [] }
  }
}

test "any labels only rewrite any formula, with any edits" (
  kind: Kind,
  down: [i32; 4],
  across: [i32; 5],
  edits: [(u8, Int?); 3],
  picks: [u8?; 2],
) {
  var amounts = List<Int?>.filled_by(20, at => {
    (a, b) = (Int(down[at / 5]), Int(across[at % 5]))
    if kind == :additive { a + b } else { a * b }
  })

  for (at, amount) in edits { amounts[Int(at) % 20] = amount }
  expect_only_rewritten(grid_of([4, 5], amounts), picks, [])
}

test "any labels only rewrite small amounts, with many zeros and repeats" (
  amounts: [i8?; 18],
  mode: Round,
  picks: [u8?; 3],
) {
  grid = grid_of([2, 3, 3], amounts.map(amount => amount.map(it => Int(it) % 4)))
  expect_only_rewritten(grid, picks, [Rounding { step: 2, mode }])
}

test "any labels of a product are used, among blanks, edits, a block, a fee and limits" {
  (mode, seed) = (each(Round.half_up, :floor, :up), each(0..4))
  rounding = Rounding { step: 10, mode, ending: 9 }
  plain = Plan {
    sizes: [6, 5, 4],
    kind: :multiplicative,
    rounding,
    blank_share: 0.1,
    edit_share: 0.02,
  }

  plan = each(
    Plan { ..plain, numbers: :untidy },
    Plan { ..plain, block_count: 1 },
    Plan { ..plain, fee: 450, raised_percent: 10, cut_percent: 10 },
  )

  grid = plant(plan, seed).grid
  starts = picked_starts(grid, [u8(seed), u8(seed + 1), u8(seed + 2)])
  (rules, used) = measured_from(grid, starts, [rounding])
  expect used == starts
  expect rules.formula.adjustments.all(factors => factors.all(factor => factor.places <= 9))
}

test "a sum with fractions gains no needless zeros" {
  rounding = Rounding { step: 5 }
  grid = plant(Plan { sizes: [8, 7], kind: :additive, rounding, numbers: :untidy }, each(0..4)).grid
  starts = picked_starts(grid, [3, 4])
  (rules, used) = measured_from(grid, starts, [rounding])
  numbers = [rules.formula.base] + rules.formula.adjustments.flat_map(numbers => numbers)
  expect used == starts and numbers.all(number => number.places == 0 or number.digits % 10 != 0)
}

test "a band of amounts is measured from a refund" {
  numbers = "1000 | 1 1.6 2.5 2.7 3.2 3.3 | 1 1.1 1.8 2.3 -2.5 -2.7 3.1 3.2"
  grid = worked_out(formula_of(:multiplicative, numbers), (at, amount) => {
    if 0 <= at[1] - at[0] <= 2 { amount } else { none }
  })

  rules = rules_from(grid, "A=a2 B=b4")
  expect rules.size() == 13 and rules.exceptions() == []
  expect lines_of(rules)[0] == "Base: -62.50" and lines_of(rules)[2].contains(" b5 ×1.08, ")
  expect rules.formula.adjustments[1].map(it => it.digits.sign()) == [-1, -1, -1, -1, 1, 1, -1, -1]
}

test "a list with a supplement of 2% is measured from its middle, and keeps its block" {
  rounding = Rounding { step: 100 }
  numbers = "2000 | 1 1.2 1.4 1.6 1.9 2 2.1 2.4 2.7 2.8 | 1 1.4 1.9 2.1 2.2 2.3 2.5 2.6 2.9 3.3"
  var formula = formula_of(:multiplicative, numbers, rounding)
  block = Block { choices: [:only([6, 7, 8, 9]), :only([6, 7, 8, 9])] }
  formula.blocks.push(BlockRule { block, effect: :adjust(Number { digits: 102, places: 2 }) })

  rules = rules_from(worked_out(formula), "A=a5 B=b0", [rounding])
  expect rules.size() == 29 and rules.exceptions() == [] and rules.formula.blocks == formula.blocks
  expect lines_of(rules)[0] == "Base: 40.00" and lines_of(rules)[1].starts_with("A: a0 ×0.5, ")
}
