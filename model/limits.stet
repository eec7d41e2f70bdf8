// The least and the most that a formula may give.

pub table Limit | title: Str | beyond_words: Str {
  minimum       | "Minimum"  | "below the minimum"
  maximum       | "Maximum"  | "above the maximum"
}

// They're in the grid's smallest unit, and needn't fit its rounding.
pub data Limits { minimum: Int? = none, maximum: Int? = none } where are_in_order(minimum, maximum)

pub fn are_in_order(minimum: Int?, maximum: Int?) -> Bool {
  least = minimum else return true
  most = maximum else return true
  least < most
}

pub fn Limits.get(self, limit: Limit) -> Int? {
  match limit {
    :minimum => @minimum
    :maximum => @maximum
  }
}

pub fn Limits.count(self) -> Size { Int(@minimum is not none) + Int(@maximum is not none) }

// Returns the limit that an amount is beyond, if any.
pub fn Limits.passed_by(self, amount: Int) -> Limit? {
  claim (result == :minimum) == (@minimum is some(least) and amount < least)
  claim (result == :maximum) == (@maximum is some(most) and amount > most)

  if @minimum is some(least) and amount < least { return :minimum }
  if @maximum is some(most) and amount > most { return :maximum }
  none
}

// Whether `amount` is what the limits make of `rounded`.
pub spec fn Limits.give(self, amount: Int, rounded: Int) -> Bool {
  if @minimum is some(least) and rounded < least { return amount == least }
  if @maximum is some(most) and rounded > most { return amount == most }
  amount == rounded
}

internal fn Limits.apply(self, rounded: Int) -> Int {
  claim every amount: Int { (result == amount) == @give(amount, rounded) }
  claim @passed_by(result) is none

  rounded.clamp(@minimum else Int.min_value(), @maximum else Int.max_value())
}
