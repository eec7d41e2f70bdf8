// The pattern behind a grid, and the amount that it gives for each cell.
import ./block { Block }
import ./number { Fraction, Number }
import ./rounding { Rounding }

pub type Kind = additive | multiplicative

pub fn Kind.neutral(self) -> Number {
  Number { digits: if self == :additive { 0 } else { 1 } }
}

// Whether an adjustment by this number changes nothing.
pub fn Kind.is_neutral(self, number: Number) -> Bool {
  match self {
    :additive => number.digits == 0
    :multiplicative => number.digits == number.denominator()
  }
}

pub type Effect =
  | adjust(Number)  // One more adjustment, which is made before rounding.
  | flat(Int)       // An amount that replaces the formula's, and isn't rounded.

pub data BlockRule { block: Block, effect: Effect }

// The base and any additive adjustments are in the grid's smallest unit. `adjustments` has a list
// for each axis, with a number for each label. Where flat blocks overlap, the last one wins.
pub data Formula {
  kind: Kind,
  base: Number,
  adjustments: List<List<Number>>,
  blocks: List<BlockRule> = [],
  rounding: Rounding = Rounding {},
}

// Returns the formula's amount at a position, or none if that doesn't fit in an Int.
pub fn Formula.amount(self, position: [Size]) -> Int? {
  if @flat_amount(position) is some(amount) { return amount }
  @rounding.apply(combine(@kind, @base, @adjustments_at(position)))
}

fn Formula.flat_amount(self, position: [Size]) -> Int? {
  for rule in reverse @blocks {
    if rule.effect is :flat(amount) and rule.block.has(position) { return amount }
  }

  none
}

fn Formula.adjustments_at(self, position: [Size]) -> List<Number> {
  var numbers = List.filled_by(@adjustments.size, axis => @adjustments[axis][position[axis]])
  for rule in @blocks {
    if rule.effect is :adjust(number) and rule.block.has(position) { numbers.push(number) }
  }

  numbers
}

fn combine(kind: Kind, base: Number, adjustments: [Number]) -> Fraction {
  var value = Fraction.of(base)
  for number in adjustments {
    value = match kind {
      :additive => value.plus(number)
      :multiplicative => value.times(number)
    }
  }

  value
}

// The number of entries that it takes to write the formula out.
pub fn Formula.size(self) -> Size {
  adjustments = @adjustments.sum(numbers => numbers.count(number => not @kind.is_neutral(number)))
  1 + adjustments + @blocks.sum(rule => rule.block.size())
}
