// Undoes rounding: which unrounded values would have given an amount?
//
// The search works in floats, on a scale where adjustments add up. That's the amount itself for an
// additive formula, and its logarithm for a multiplicative one.
import ../model/formula { Kind }
import ../model/limits { Limit }
import ../model/rounding { Rounding }

// The sums from `low` to `high` round to the amount. A nice formula often lands exactly on an end
// of that range, so floats mustn't blur which ends belong to it. One that does is moved out by
// `margin`, and one that doesn't is moved in by more.
// `width` is the size of the range. A miss below it is judged in widths, and a miss above it in
// `step`s. They're the same unless the range reaches 0. Then it's so wide on a log scale that any
// price would seem near it.
// `allows_zero` says that a factor of 0, which has no logarithm, would give the amount too.
// `is_approximate` says that no sum gives the amount, and that these only come close.
// The target of an amount that's at a limit is *open*: one of its ends is infinite.
pub data Target {
  low: F64,
  high: F64,
  width: F64,
  step: F64,
  margin: F64,
  allows_zero: Bool,
  is_approximate: Bool = false,
}

// An open target keeps a sum on one side, but doesn't say where it is.
pub fn Target.is_open(self) -> Bool { not (@high - @low).is_finite() }

// Whether the range of a product starts less than half a step from 0.
pub fn Target.is_near_zero(self) -> Bool { @width > @step }

// For an open target, it's the middle of the step at its edge.
pub fn Target.middle(self) -> F64 {
  if not @is_open() { return (@low + @high) / 2.0 }
  if @low.is_finite() { @low + @width / 2.0 } else { @high - @width / 2.0 }
}

pub fn Target.weight(self) -> F64 { 1.0 / (@width * @width) }

pub fn Target.has(self, sum: F64) -> Bool { @low <= sum <= @high }

pub inline fn Target.is_within(self, sum: F64, steps: F64) -> Bool {
  @low - steps * @width <= sum <= @high + steps * @step
}

// How far a sum is inside the range, in widths.
pub fn Target.depth(self, sum: F64) -> F64 { min(sum - @low, @high - sum) / @width }

// How far a sum is outside the range, in steps.
pub fn Target.miss(self, sum: F64) -> F64 {
  max(0.0, max((@low - sum) / @width, (sum - @high) / @step))
}

// How far a sum has to move to be `depth` widths inside the range.
pub inline fn Target.pull(self, sum: F64, depth: F64) -> F64 {
  inset = min(@margin + depth * @width, (@high - @low) / 2.0)
  (low, high) = (@low + inset, @high - inset)
  if sum < low { low - sum } else if sum > high { high - sum } else { 0.0 }
}

// Just the middle of the range, which leaves rounding too little room to change anything.
pub fn Target.narrowed(self) -> Target {
  width = @width / 8.0
  low = if @low.is_finite() { @middle() - width / 2.0 } else { @low }
  high = if @high.is_finite() { @middle() + width / 2.0 } else { @high }
  Target { ..self, low, high, width, step: width }
}

pub fn to_scale(kind: Kind, value: F64) -> F64 {
  if kind == :additive { value } else { value.ln() }
}

pub fn from_scale(kind: Kind, sum: F64) -> F64 {
  if kind == :additive { sum } else { sum.exp() }
}

// One end of a range, as a number of steps from the amount.
data End { steps: F64, is_included: Bool }

// Returns the ends of the range that rounds to this multiple of the step.
fn ends(mode: Round, multiple: i128) -> (End, End) {
  match mode {
    :floor => directed(true, false)
    :ceiling => directed(false, true)
    :down => directed(multiple > 0, multiple < 0)
    :up => directed(multiple <= 0, multiple >= 0)
    :half_up => nearest(multiple > 0, multiple < 0)
    :half_down => nearest(multiple <= 0, multiple >= 0)
    :half_even => nearest(multiple % 2 == 0, multiple % 2 == 0)
  }
}

// A range of a directed mode either stops at the amount, or goes up to the next one.
fn directed(stops_below: Bool, stops_above: Bool) -> (End, End) {
  low = End { steps: if stops_below { 0.0 } else { -1.0 }, is_included: stops_below }
  (low, End { steps: if stops_above { 0.0 } else { 1.0 }, is_included: stops_above })
}

fn nearest(has_lower_tie: Bool, has_upper_tie: Bool) -> (End, End) {
  (End { steps: -0.5, is_included: has_lower_tie }, End { steps: 0.5, is_included: has_upper_tie })
}

// A logarithm has no end at 0, so a range that reaches 0 is cut off at this part of its top.
const nearly_zero = 1e-6

// No range that stays clear of 0 is wider than the one from half a step to one and a half.
const widest_log_step = 3.0.ln()

// On a log scale, a small amount has a wide range. If its margin were as much wider, it would outdo
// what larger amounts' ends are moved in by, and a fit could meet cells that no numbers give
// together.
const widest_for_margin = 0.1

// Returns none if no formula of this kind and rounding could give the amount, or if floats are too
// coarse to tell it from its neighbors. With `is_negated`, the target is for minus the value.
pub fn target_for(
  kind: Kind,
  rounding: Rounding,
  amount: Int,
  is_negated: Bool = false,
) -> Target? {
  past_ending = i128(amount) - rounding.ending
  if past_ending % rounding.step != 0 { return none }
  var (lower, upper) = ends(rounding.mode, past_ending / rounding.step)

  var low = F64(amount) + lower.steps * F64(rounding.step)
  var high = F64(amount) + upper.steps * F64(rounding.step)
  if is_negated { (low, high, lower, upper) = (-high, -low, upper, lower) }

  allows_zero = kind == :multiplicative and (low < 0.0 or (low == 0.0 and lower.is_included))
  if kind == :multiplicative {
    if high <= 0.0 { return none }
    if low <= 0.0 { low = high * nearly_zero }
  }

  // `up` gives its middle amount for just one value, so that range has no width of its own.
  top = if lower.steps == upper.steps { high + F64(rounding.step) } else { high }
  (low, high) = (to_scale(kind, low), to_scale(kind, high))
  width = to_scale(kind, top) - low
  float_error = 8.0 * F64.epsilon() * max(1.0, max(low.abs(), high.abs()))
  if width < float_error { return none }

  room = if kind == :additive { width } else { min(width, widest_for_margin) }
  margin = min(1e-9 * room + float_error, width / 32.0)
  Target {
    low: low - outward(lower, margin),
    high: high + outward(upper, margin),
    width,
    step: if kind == :additive { width } else { min(width, widest_log_step) },
    margin,
    allows_zero,
  }
}

// Returns the open target for an amount that's at a limit, which needn't fit the rounding.
pub fn target_at_limit(
  kind: Kind,
  rounding: Rounding,
  amount: Int,
  is_negated: Bool,
  limit: Limit,
) -> Target? {
  mode = if limit == :minimum { Round.floor } else { :ceiling }
  edge = try target_for(
    kind,
    rounding,
    try round_amount(Rounding { ..rounding, mode }, amount),
    is_negated,
  )
  if (limit == :minimum) != is_negated {
    Target { ..edge, low: -F64.infinity(), allows_zero: false }
  } else {
    Target { ..edge, high: F64.infinity(), allows_zero: false }
  }
}

fn round_amount(rounding: Rounding, amount: Int) -> Int? {
  steps = try (i128(amount) - rounding.ending).div_round(rounding.step, rounding.mode)
  Int.of(steps * rounding.step + rounding.ending)
}

// Floats can tell this many steps of an amount apart, with digits to spare.
const max_steps = 10_000_000_000

// For an amount that has no target, returns the values close to it that round as it would have. An
// amount with the wrong sign still shows the right size, and a huge one its first digits.
pub fn approximate_target(
  kind: Kind,
  rounding: Rounding,
  amount: Int,
  is_negated: Bool,
) -> Target? {
  for nearby in [rounding, Rounding { step: 1 + (amount / max_steps).abs(), mode: :down }] {
    closest = round_amount(nearby, amount) else continue
    target = target_for(kind, nearby, closest, is_negated)
      else target_for(kind, nearby, closest, not is_negated)
      else continue

    if target.allows_zero { return Target { ..target, is_approximate: true } }
    value = if kind == :additive { F64(amount) } else { F64(amount).abs().ln() }
    low = max(target.low, value - target.width / 4.0)
    high = min(target.high, value + target.width / 4.0)
    return Target { ..target, low, high, is_approximate: true }
  }

  none
}

fn outward(end: End, margin: F64) -> F64 {
  if end.is_included { margin } else { -8.0 * margin }
}
