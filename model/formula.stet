// The pattern behind a grid, and the amount that it gives for each cell.
part lemmas/formula

import ./block { Block }
import ./limits { Limit, Limits }
import ./number { Fraction, Number }
import ./rounding { Rounding, equal_fractions_round_alike }

pub type Kind = additive | multiplicative

pub fn Kind.neutral(self) -> Number {
  Number { digits: if self == :additive { 0 } else { 1 } }
}

// Whether an adjustment by this number changes nothing.
pub fn Kind.is_neutral(self, number: Number) -> Bool {
  match self {
    :additive => number.digits == 0
    :multiplicative => number.digits == number.denominator()
  }
}

pub type Effect =
  | adjust(Number)  // One more adjustment, which is made before rounding.
  | flat(Int)       // An amount that replaces the formula's, and isn't rounded.

pub data BlockRule { block: Block, effect: Effect }

// The base and any additive adjustments are in the grid's smallest unit. `adjustments` has a list
// for each axis, with a number for each label. Where flat blocks overlap, the last one wins.
pub data Formula {
  kind: Kind,
  base: Number,
  adjustments: List<List<Number>>,
  blocks: List<BlockRule> = [],
  rounding: Rounding = Rounding {},

  // It's added just before rounding, and is 0 if there's none. A sum's is part of its base.
  fee: Int = 0,

  // They apply after rounding, and not to the flat blocks.
  limits: Limits = Limits {},
} where kind == :multiplicative or fee == 0

// Whether `amount` is what a person would work out for a position, by exact arithmetic, one
// rounding and then the limits. This and the spec functions below use none of the code that they
// judge.
pub spec fn Formula.gives(self, position: [Size], amount: Int) -> Bool {
  if flat_over(@blocks, position) is some(flat) { return amount == flat }
  any rounded: Int {
    @rounds_to(position, rounded) and @limits.give(amount, rounded)
  }
}

// Whether `amount` is what the numbers and the fee come to, once they're rounded.
pub spec fn Formula.rounds_to(self, position: [Size], amount: Int) -> Bool {
  numbers = [@base] + @label_numbers(position) + numbers_over(@blocks, position)
  denominator = denominator_of(@kind, numbers)
  @rounding.gives(amount, numerator_of(@kind, numbers) + @fee * denominator, denominator)
}

// The amount of the last flat block that has the position.
spec fn flat_over(rules: [BlockRule], position: [Size]) -> Int? {
  last = rules.last() else return none
  if last.effect is :flat(amount) and last.block.includes(position) { return amount }
  flat_over(rules[..rules.size - 1], position)
}

// The adjustments of the blocks that have the position.
spec fn numbers_over(rules: [BlockRule], position: [Size]) -> [Number] {
  last = rules.last() else return []
  earlier = numbers_over(rules[..rules.size - 1], position)
  if last.effect is :adjust(number) and last.block.includes(position) {
    earlier + [number]
  } else {
    earlier
  }
}

spec fn Formula.label_numbers(self, position: [Size]) -> [Number] {
  range_list(0, @adjustments.size).map(axis => @label_number(position, axis))
}

// `amount` panics at a position that has no such number, so there any number will do.
spec fn Formula.label_number(self, position: [Size], axis: Int) -> Number {
  numbers = @adjustments.get(axis) else return @base
  label = position.get(axis) else return @base
  numbers.get(label) else @base
}

// A sum is counted in units of the 18th place. A product has the places of all of its factors.
spec fn numerator_of(kind: Kind, numbers: [Number]) -> Int {
  last = numbers.last() else return if kind == :additive { 0 } else { 1 }
  earlier = numerator_of(kind, numbers[..numbers.size - 1])
  match kind {
    :additive => earlier + last.digits * 10.power(18 - last.places)
    :multiplicative => earlier * last.digits
  }
}

spec fn denominator_of(kind: Kind, numbers: [Number]) -> Int {
  claim result > 0

  10.power(if kind == :additive { 18 } else { numbers.sum(number => number.places) })
}

// Returns the formula's amount at a position, or none if that doesn't fit in an Int before the
// limits.
pub fn Formula.amount(self, position: [Size]) -> Int? {
  claim every amount: Int { (result == amount) == @gives(position, amount) }
  claim if result is some(amount) and not @is_flat(position) { @limits.passed_by(amount) is none }

  if @flat_amount(position) is some(amount) { return amount }
  @limits.apply(try @before_limits(position))
}

// Returns the rounded amount at a position, before any limit or flat block, if it fits in an Int.
pub fn Formula.before_limits(self, position: [Size]) -> Int? {
  claim every amount: Int { (result == amount) == @rounds_to(position, amount) }

  value = combine(@kind, @base, @adjustments_at(position)).plus(Number { digits: @fee })
  spec numbers = [@base] + @label_numbers(position) + numbers_over(@blocks, position)
  proof equal_fractions_round_alike(
    @rounding,
    value.numerator.value(),
    value.denominator.value(),
    numerator_of(@kind, numbers) + @fee * denominator_of(@kind, numbers),
    denominator_of(@kind, numbers),
  )

  @rounding.apply(value)
}

// Returns the limit that an amount at a position is beyond. In a flat block, there's none.
pub fn Formula.limit_passed(self, position: [Size], amount: Int) -> Limit? {
  if @is_flat(position) { none } else { @limits.passed_by(amount) }
}

// Whether a position is in a flat block.
pub fn Formula.is_flat(self, position: [Size]) -> Bool {
  claim result == (flat_over(@blocks, position) is not none)

  @flat_amount(position) is not none
}

fn Formula.flat_amount(self, position: [Size]) -> Int? {
  claim result == flat_over(@blocks, position)

  for rule in reverse @blocks {
    if rule.effect is :flat(amount) and rule.block.has(position) { return amount }
  }

  none
}

fn Formula.adjustments_at(self, position: [Size]) -> List<Number> {
  claim result == @label_numbers(position) + numbers_over(@blocks, position)

  var numbers = List.filled_by(@adjustments.size, axis => @adjustments[axis][position[axis]])
  for rule in @blocks {
    if rule.effect is :adjust(number) and rule.block.has(position) { numbers.push(number) }
  }

  numbers
}

fn combine(kind: Kind, base: Number, adjustments: [Number]) -> Fraction {
  claim is_value_of(result, kind, [base] + adjustments)

  var value = Fraction.of(base)
  for at, number in adjustments {
    invariant is_value_of(value, kind, [base] + adjustments[..at])

    spec before = value
    value = match kind {
      :additive => value.plus(number)
      :multiplicative => value.times(number)
    }

    proof one_more_number(before, value, kind, [base] + adjustments[..at], number)
  }

  value
}

spec fn is_value_of(value: Fraction, kind: Kind, numbers: [Number]) -> Bool {
  value.denominator.value() > 0
    and value.numerator.value() * denominator_of(kind, numbers)
      == numerator_of(kind, numbers) * value.denominator.value()
}

// The number of entries that it takes to write the formula out.
pub fn Formula.size(self) -> Size {
  adjustments = @adjustments.sum(numbers => numbers.count(number => not @kind.is_neutral(number)))
  1 + adjustments + @blocks.sum(rule => rule.block.size()) + Int(@fee != 0) + @limits.count()
}
