// What has to hold for any grid at all, checked only through what a caller can see.
import big { Integer }
import gridformula { Formula, Grid, Kind, Limit, Number, Rounding, Rules, explain }
import ./grids { grid_of, table_of }
import ./helpers { expect_readable, rules_for }
import ./planted { Plan, plant }

// Works a cell out as a person would, without the package's arithmetic.
fn by_hand(formula: Formula, position: [Size]) -> Int? {
  (flat, rounded) = steps_by_hand(formula, position)
  if flat is not none { return flat }
  amount = max(try rounded, formula.limits.minimum else Int.min_value())
  min(amount, formula.limits.maximum else Int.max_value())
}

// Returns a cell's flat amount, and what it comes to before the limits.
fn steps_by_hand(formula: Formula, position: [Size]) -> (Int?, Int?) {
  var numbers: List<Number> = [formula.base], flat: Int? = none
  for axis, label in position { numbers.push(formula.adjustments[axis][label]) }
  for rule in formula.blocks {
    var is_inside = true
    for axis, choice in rule.block.choices {
      if choice is :only(labels) and not labels.has(position[axis]) { is_inside = false }
    }

    match rule.effect {
      :adjust(number) => if is_inside { numbers.push(number) }
      :flat(amount) => if is_inside { flat = amount }
    }
  }

  // Every number is taken to 18 places.
  ten = Integer.from_int(10)
  var value = Integer.from_int(Int(formula.kind == :multiplicative))
  for number in numbers {
    digits = ten.pow(18 - number.places).mul_int(number.digits)
    value = if formula.kind == :additive { value.add(digits) } else { value.mul(digits) }
  }

  unit = ten.pow(if formula.kind == :additive { 18 } else { 18 * numbers.size })
  Rounding { step, mode, ending } = formula.rounding
  value = value.add(unit.mul_int(formula.fee))
  steps =
    value.sub(unit.mul_int(ending)).div_rounded(unit.mul_int(step), mode) else panic("a step of 0")
  (flat, steps.mul_int(step).add_int(ending).to_int())
}

// Each limit holds three amounts in labels that have others too, and the rules say which it holds.
fn expect_limits_earned(grid: Grid, rules: Rules) {
  (layout, limits) = (grid.layout, rules.formula.limits)
  cells = List<Size>.filled_by(layout.cell_count, cell => cell)
  var counted = List<Limit>()
  for cell, supplied in grid.amounts {
    amount = supplied else continue
    position = layout.position(cell)
    (flat, rounded) = steps_by_hand(rules.formula, position)
    is_raised = flat is none and limits.minimum == amount and rounded is some(low) and low < amount
    is_cut = flat is none and limits.maximum == amount and rounded is some(high) and high > amount
    held: Limit? = if is_raised { :minimum } else if is_cut { :maximum } else { none }
    expect rules.before_limits(cell) == rounded and rules.held_by(cell) == held

    limit = held else continue
    others = cells.filter(other => (grid.amounts[other] else amount) != amount)
    varies = List.filled_by(
      position.size,
      axis => others.any(other => layout.position(other)[axis] == position[axis]),
    )
    if not varies.has(false) { counted.push(limit) }
  }

  for limit in Limit.all {
    expect limits.get(limit) is none or counted.count(it => it == limit) >= 3
  }
}

fn expect_faithful(grid: Grid, roundings: [Rounding]) {
  description = explain(grid, roundings)
  expect description.to_grid() == grid
  :rules(rules) = description else return
  expect rules.size() < grid.amounts.count(amount => amount is not none)
  expect roundings.has(rules.formula.rounding) or rules.formula.rounding == Rounding {}
  expect_readable(rules, grid)
  expect_limits_earned(grid, rules)

  var departures = List<(List<Text>, Int, Int?)>()
  for cell, supplied in grid.amounts {
    amount = supplied else continue
    expected = by_hand(rules.formula, grid.layout.position(cell))
    if expected != amount {
      departures.push((grid.layout.labels(cell), amount, expected))
    }
  }

  expect rules.exceptions().map(it => (it.labels, it.amount, some(it.expected))) == departures
}

test "any amounts and any rounding" (amounts: [Int?; 12], rounding: Rounding) {
  expect_faithful(grid_of([3, 4], amounts), [rounding])
}

test "small amounts, with many zeros and repeats" (amounts: [i8?; 18], mode: Round) {
  grid = grid_of([2, 3, 3], amounts.map(amount => amount.map(it => Int(it) % 4)))
  expect_faithful(grid, [Rounding { step: 2, mode }])
}

test "any formula, with edits" (
  kind: Kind,
  down: [i32; 4],
  across: [i32; 5],
  edits: [(u8, Int?); 3],
) {
  var amounts = List<Int?>.filled_by(20, at => {
    (a, b) = (Int(down[at / 5]), Int(across[at % 5]))
    if kind == :additive { a + b } else { a * b }
  })

  for (at, amount) in edits { amounts[Int(at) % 20] = amount }
  expect_faithful(grid_of([4, 5], amounts), [])
}

test "any formula between any limits" (
  kind: Kind,
  down: [i8; 5],
  across: [i8; 5],
  low: i8,
  high: i8,
  mode: Round,
) {
  grid = table_of(5, 5, (a, b) => {
    amount = if kind == :additive { Int(down[a]) + across[b] } else { Int(down[a]) * across[b] }
    min(max(amount, low), high)
  })

  expect_faithful(grid, [Rounding { step: 2, mode }])
}

test "any product with any fee" (down: [i16; 5], across: [i32; 5], fee: Int, rounding: Rounding) {
  grid = table_of(5, 5, (a, b) => (Int(down[a]) * across[b]).checked_add(fee))
  expect_faithful(grid, [rounding])
}

test "planted blocks and edits" (seed: u16, kind: Kind, mode: Round) {
  rounding = Rounding { step: 10, mode, ending: 9 }
  plan = Plan { sizes: [5, 6], kind, rounding, blank_share: 0.1, edit_share: 0.1, block_count: 1 }
  expect_faithful(plant(plan, seed).grid, [rounding])
}

test "amounts at the ends of Int's range" {
  extreme = each(Int.max_value(), Int.min_value())
  expect_faithful(table_of(4, 5, (a, b) => extreme - extreme.sign() * (a + 10 * b)), [])
  expect rules_for(table_of(4, 5, (_, _) => extreme)).size() <= 3

  rules = rules_for(table_of(4, 5, (a, b) => if (a, b) == (1, 2) { extreme } else { a + 10 * b }))
  expect rules.exceptions().map(it => (it.amount, it.expected)) == [(extreme, 21)]
}

test "amounts in the trillions are still told apart by a single unit" {
  rules = rules_for(table_of(4, 5, (a, b) => 5_000_000_000_001 + 7 * a + 1001 * b))
  expect rules.exceptions() == [] and rules.formula.base == Number { digits: 5_000_000_000_001 }
}

test "a narrow band of amounts is explained from end to end" {
  rules = rules_for(table_of(60, 60, (a, b) => {
    if (a - b).abs() > 3 { none } else if (a, b) == (30, 30) { 1 } else { a * a + 37 * b }
  }))

  expect rules.exceptions().map(it => (it.amount, it.expected)) == [(1, 2010)]
}

test "axes with one label, and labels with no amounts, change nothing" {
  amounts = List<Int?>.filled_by(20, at => if at < 5 { none } else { at / 5 * 70 + at % 5 * 11 })
  rules = rules_for(grid_of([1, 4, 1, 5], amounts))
  expect rules.size() == 1 + 2 + 4
}

type Factor = Int where -3 <= it <= 3
type Place = Int where 0 <= it <= 4

test "a label with no amounts has no adjustment and costs nothing, whatever the signs" (
  kind: Kind,
  down: [Factor; 4],
  across: [Factor; 5],
  place: Place,
) {
  amounts = List<Int?>.filled_by(20, at => {
    (a, b) = (down[at / 5], across[at % 5])
    if kind == :additive { 100 * a + 10 * b } else { 100 * a * b }
  })

  blanks = List<Int?>.filled(5, none)
  rules = rules_for(grid_of([5, 5], amounts[..5 * place] + blanks + amounts[5 * place..]))
  expect rules.formula.kind.is_neutral(rules.formula.adjustments[0][place])
  expect rules.size() == rules_for(grid_of([4, 5], amounts)).size()
}

test "a formula that leaves few distinct remainders is found on a larger grid" {
  rounding = Rounding { step: 10, mode: :floor }
  rules = rules_for(
    table_of(60, 50, (a, b) => {
      exact = 30 * a + 9 * Int(a % 4 == 0) + 110 * b + 5 * Int(b % 3 == 0)
      exact / 10 * 10
    }),
    [rounding],
  )

  expect rules.exceptions() == [] and rules.formula.blocks == []
}

test "an empty axis makes an empty grid, however long the others are" {
  grid = grid_of([0] + List<Size>.filled(15, 20), [])
  expect explain(grid) == :original(grid)
}
