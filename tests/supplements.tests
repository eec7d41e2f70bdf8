// A block that moves its amounts by only a rounding step or a few is found like a larger one.
import gridformula { Block, BlockRule, Choice, Formula, Kind, Number, Rounding }
import random { Rng }
import ./grids { worked_out }
import ./helpers { formula_of, lines_of, rules_for }
import ./planted { Plan, drawn_formula, drawn_labels }
import ./samples { to_five }

const to_whole = Rounding { step: 100 }

// The labels from `first` up to `end` of both axes.
fn corner(first: Size, end: Size) -> Block {
  labels = List<Size>.filled_by(end - first, at => first + at)
  Block { choices: [:only(labels), :only(labels)] }
}

test "a supplement of 2% on a corner of a rounded list is one block" {
  numbers = "2000 | 1 1.2 1.4 1.6 1.9 2 2.1 2.4 2.7 2.8 | 1 1.4 1.9 2.1 2.2 2.3 2.5 2.6 2.9 3.3"
  var formula = formula_of(:multiplicative, numbers, to_whole)
  factor = Number { digits: 102, places: 2 }
  formula.blocks.push(BlockRule { block: corner(6, 10), effect: :adjust(factor) })

  roundings: List<Rounding> = each([to_whole], [to_whole, to_five, Rounding {}])
  rules = rules_for(worked_out(formula), roundings)
  expect rules.size() == 29 and rules.formula.blocks == formula.blocks and rules.exceptions() == []
  expect rules.formula.rounding == to_whole
  expect lines_of(rules).any(line => line.ends_with(": ×1.02"))
}

test "a supplement of one step on a corner of a rounded sum is one block" {
  var formula = formula_of(:additive, "2000", to_whole)
  for rise in [337, 713] {
    formula.adjustments.push(List.filled_by(30, at => Number { digits: rise * at }))
  }

  formula.blocks.push(BlockRule { block: corner(20, 30), effect: :adjust(Number { digits: 100 }) })

  rules = rules_for(worked_out(formula), [to_whole])
  expect rules.size() <= 81 and rules.formula.blocks.size == 1 and rules.exceptions() == []
}

// A bent formula with the same rounding takes 20 entries.
test "a supplement of one step beats shorter rules with its own rounding, whatever else is offered" {
  rounding = Rounding { step: 5, mode: :ceiling }
  numbers = "2000 | 0 507 3246 3886 4532 6697 7269 | 0 1850 6510 6977 7810 8611 9466 9614"
  var formula = formula_of(:additive, numbers, rounding)
  block = Block { choices: [:only([0, 2, 5]), :only([2, 4, 6])] }
  formula.blocks.push(BlockRule { block, effect: :adjust(Number { digits: -5 }) })

  roundings: List<Rounding> = each([rounding], [to_whole, Rounding { step: 10 }, rounding])
  rules = rules_for(worked_out(formula), roundings)
  expect rules.size() == 22 and rules.formula.blocks == formula.blocks and rules.exceptions() == []
}

// Adds a block on the first two axes, which moves each of its amounts by at least this many cents.
fn add_block(edit formula: Formula, width: Size, cents: Int, edit rng: Rng) {
  var choices = formula.adjustments.map(_ => Choice.all), cheapest = choices.map(_ => Size(0))
  for axis in 0..2 {
    labels = drawn_labels(formula.adjustments[axis].size, width, edit rng)
    (choices[axis], cheapest[axis]) = (:only(labels), labels[0])
  }

  least = formula.amount(cheapest) else panic("the amounts are small")
  number = match formula.kind {
    :additive => Number { digits: cents }
    :multiplicative => Number { digits: 100_000 + 100_000 * cents / least, places: 5 }
  }

  formula.blocks.push(BlockRule { block: Block { choices }, effect: :adjust(number) })
}

test "a block of a step or two blames no correct amount, and hides no typo" {
  set_time_limit(120s)
  (sizes, width): (List<Size>, Size) = each(([10, 10], 4), ([14, 12], 3), ([8, 7, 3], 3))
  (kind, cents) = (each(Kind.all), each(100, -150, 200))
  for seed, mode in [Round.half_up, :floor, :ceiling] {
    var rng = random.new(seed)
    rounding = Rounding { step: 100, mode }
    plan = Plan { sizes, kind, rounding, numbers: :rising, base: 2000 }
    var formula = drawn_formula(plan, edit rng)
    add_block(edit formula, width, cents, edit rng)

    typo = sizes.map(size => Size(rng.below(size)))
    grid = worked_out(formula, (at, amount) => if at == typo { 10 * amount } else { amount })
    rules = rules_for(grid, [rounding])
    expect rules.formula.kind == kind and rules.formula.blocks.size == 1
    expect rules.exceptions().map(it => some(it.amount / 10)) == [formula.amount(typo)]
  }
}

test "two small supplements are two blocks" {
  var rng = random.new(each(0..4))
  plan = Plan { sizes: [16, 16], kind: :additive, rounding: to_whole, numbers: :rising, base: 2000 }
  var formula = drawn_formula(plan, edit rng)
  formula.blocks = [
    BlockRule { block: corner(0, 5), effect: :adjust(Number { digits: 100 }) },
    BlockRule { block: corner(11, 16), effect: :adjust(Number { digits: -150 }) },
  ]

  rules = rules_for(worked_out(formula), [to_whole])
  expect rules.formula.blocks.size == 2 and rules.exceptions() == []
}

test "an edit or two of a few steps aren't taken for a block" {
  var rng = random.new(each(0..20))
  kind = each(Kind.all)
  plan = Plan { sizes: [9, 8], kind, rounding: to_whole, numbers: :rising, base: 2000 }
  formula = drawn_formula(plan, edit rng)
  edits = List.filled_by(2, _ => (rng.below(9), rng.below(8), 100 * rng.between(-3, 3)))
  grid = worked_out(formula, (at, amount) => {
    amount + edits.sum(((a, b, change)) => if at == [a, b] { change } else { 0 })
  })

  expect rules_for(grid, [to_whole]).formula.blocks == []
}
