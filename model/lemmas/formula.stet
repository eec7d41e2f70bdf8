part of formula

// One step of `combine` keeps its fraction equal to the sum or the product.
proof fn one_more_number(
  before: Fraction,
  after: Fraction,
  kind: Kind,
  numbers: [Number],
  number: Number,
) {
  require is_value_of(before, kind, numbers)
  require after.denominator.value() == before.denominator.value() * 10.power(number.places)
  require after.numerator.value() == match kind {
    :additive => before.numerator.value() * 10.power(number.places)
      + before.denominator.value() * number.digits
    :multiplicative => before.numerator.value() * number.digits
  }

  claim is_value_of(after, kind, numbers + [number])

  prove (numbers + [number])[..numbers.size] == numbers

  if kind == :additive {
    power_of_sum(10, 18 - number.places, number.places)
  } else {
    power_of_sum(10, numbers.sum(other => other.places), number.places)
    prove denominator_of(kind, numbers + [number])
      == denominator_of(kind, numbers) * 10.power(number.places)
  }
}
