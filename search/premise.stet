// What one search takes for granted. The search is run for each premise, and the results compared.
import ../model/formula { Kind }
import ../model/limits { Limit, Limits }
import ../model/rounding { Rounding }
import ./items { Items }
import ./patch { Patch }
import ./plateaus { find_plateaus }
import ./target { Target, target_at_limit, target_for }

pub data Premise {
  kind: Kind,
  rounding: Rounding,

  // The search starts with these flat patches.
  plateaus: List<Patch> = [],

  // Whether the formula has to give each amount before it's rounded.
  is_unrounded: Bool = false,
  fee: Int = 0,
  limits: Limits = Limits {},
}

// A plateau may be just a part of the grid where no label has an adjustment, so each kind and
// rounding is tried without the plateaus too.
pub fn premises_for(items: Items, roundings: [Rounding]) -> List<Premise> {
  plateaus = find_plateaus(items)
  var found = List<Premise>()
  for rounding in [Rounding {}] + roundings {
    for kind in Kind.all {
      found.push_unique(Premise { kind, rounding })
      found.push_unique(Premise { kind, rounding, plateaus })
    }
  }

  found
}

pub fn unrounded_sums(premises: [Premise]) -> List<Premise> {
  premises
    .filter(premise => premise.kind == :additive and premise.rounding == Rounding {})
    .map(premise => Premise { ..premise, is_unrounded: true })
}

pub fn with_limits(premises: [Premise], limits: Limits) -> List<Premise> {
  var found = List<Premise>()
  for premise in premises { found.push_unique(premise.with_limits(limits)) }
  found
}

// A plateau that's at a limit is explained by it.
pub fn Premise.with_limits(self, limits: Limits) -> Premise {
  plateaus = @plateaus.filter(plateau => {
    not (plateau.change is :flat(amount) and limit_at(limits, amount) is not none)
  })

  Premise { ..self, limits, plateaus }
}

fn limit_at(limits: Limits, amount: Int) -> Limit? {
  if limits.minimum == amount {
    :minimum
  } else if limits.maximum == amount {
    :maximum
  } else {
    none
  }
}

pub fn Premise.target(self, amount: Int, is_negated: Bool) -> Target? {
  if @limits.passed_by(amount) is not none { return none }
  (rounding, net) = try less_fee(@rounding, amount, @fee)
  target = match limit_at(@limits, amount) {
    some(limit) => target_at_limit(@kind, rounding, net, is_negated, limit)
    none => target_for(@kind, rounding, net, is_negated)
  }

  if @is_unrounded { target?.narrowed() } else { target }
}

// Adding a fee before rounding is the same as adding it after, if the ending is that much less.
pub fn less_fee(rounding: Rounding, amount: Int, fee: Int) -> (Rounding, Int)? {
  (
    Rounding { ..rounding, ending: try rounding.ending.checked_sub(fee) },
    try amount.checked_sub(fee),
  )
}
