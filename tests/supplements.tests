// A block that moves its amounts by only a rounding step or a few is found like a larger one.
import gridformula { Block, BlockRule, Number, Rounding }
import ./helpers { formula_of, rules_for, worked_out }

const to_whole = Rounding { step: 100 }

// The labels from `first` up to `end` of both axes.
fn corner(first: Size, end: Size) -> Block {
  labels = List<Size>.filled_by(end - first, at => first + at)
  Block { choices: [:only(labels), :only(labels)] }
}

test "a supplement of 2% on a corner of a rounded list is one block" {
  numbers = "2000 | 1 1.2 1.4 1.6 1.9 2 2.1 2.4 2.7 2.8 | 1 1.4 1.9 2.1 2.2 2.3 2.5 2.6 2.9 3.3"
  var formula = formula_of(:multiplicative, numbers, to_whole)
  factor = Number { digits: 102, places: 2 }
  formula.blocks.push(BlockRule { block: corner(6, 10), effect: :adjust(factor) })

  rules = rules_for(worked_out(formula, (_, amount) => amount), [to_whole])
  expect rules.size() == 29 and rules.formula.blocks == formula.blocks and rules.exceptions() == []
}

test "a supplement of one step on a corner of a rounded sum is one block" {
  var formula = formula_of(:additive, "2000", to_whole)
  for rise in [337, 713] {
    formula.adjustments.push(List.filled_by(30, at => Number { digits: rise * at }))
  }

  formula.blocks.push(BlockRule { block: corner(20, 30), effect: :adjust(Number { digits: 100 }) })

  rules = rules_for(worked_out(formula, (_, amount) => amount), [to_whole])
  expect rules.size() <= 81 and rules.formula.blocks.size == 1 and rules.exceptions() == []
}
