// Finds the fee of a product. With the right fee taken off, the amounts' logarithms are a sum
// again.
//
// A small change of fee changes each logarithm in proportion to 1 / (amount - fee). The labels can
// make up for most of that, and what they can't shows which way the fee is wrong, and by how much.
import ../model/limits { Limits }
import ../model/rules { Rules }
import ./cutoffs { guess_limits }
import ./exact_fit { near, rows_within }
import ./items { Items }
import ./least_squares { Pull, solve }
import ./patch { Patch }
import ./premise { Premise }
import ./problem { Problem }
import ./rectangles { consensus_for_each }
import ./rough_fit { median, rough_fit, vote }
import ./system { System }

// `doubt` is the standard deviation of `fee`, and `scatter` is the typical miss, in steps.
// `gap` is the typical amount less the fee.
pub data FeeEstimate { fee: F64, doubt: F64, scatter: F64, gap: F64 }

const max_rounds = 12
const reweighings = 3

// Below this, the labels can make up for any change of fee, as they can on a single axis.
const min_stiffness = 1e-18

// An estimate is taken to be right to within this many of its deviations.
pub const deviations = 3.0

// A sum is like a product with an endless fee.
pub fn FeeEstimate.rules_out_a_sum(self) -> Bool { deviations * @doubt < @gap.abs() }

// Returns the premises for a product that need a fee, each with about the right one. `without` are
// the best rules that have none.
pub fn with_fees(items: Items, premises: [Premise], without: Rules?) -> List<Premise> {
  products = premises.filter(premise => premise.kind == :multiplicative)
  verdicts = consensus_for_each(items, products.map(premise => premise.rounding))
  max_near_misses = near_misses_to_beat(items, without)
  var guesses = List<Limits>()
  if max_near_misses >= 3 { guesses = [Limits {}] + guess_limits(items, (_, _) => true) }

  var found = List<Premise>()
  for at, premise in products {
    needed = match verdicts[at] {
      :clear(fee) => some(fee)
      :likely(fee) => needed_fee(items, Premise { ..copy premise, fee }, guesses, max_near_misses)
      :unknown => needed_fee(items, premise, guesses, max_near_misses)
      :no_product => none
    }

    if needed is some(fee) and fee != 0 { found.push(Premise { ..copy premise, fee }) }
  }

  found
}

// If a large grid's rules explain most of it, any fee is small, and shows as cells that they miss
// by one step. A fit with a fee has to leave fewer of those, or a whole search would be wasted on
// it.
fn near_misses_to_beat(items: Items, without: Rules?) -> Int {
  rules = without else return items.count()
  if items.is_small() or 2 * rules.size() >= items.count() { return items.count() }
  step = rules.formula.rounding.step
  rules.exceptions().count(it => (i128(it.amount) - it.expected).abs() == step)
}

// Fits with each guess at the limits, and the first close fit decides.
fn needed_fee(items: Items, guessed: Premise, guesses: [Limits], max_near_misses: Int) -> Int? {
  for limits in guesses {
    premise = guessed.with_limits(limits)
    estimate = converge(items, premise) else continue
    if estimate.scatter > 1.0 { continue }

    // Amounts that are all within a step or two of the fee would fit any product.
    is_needed = estimate.rules_out_a_sum()
      and estimate.fee.abs() > deviations * estimate.doubt
      and estimate.gap.abs() > 2.0 * F64(guessed.rounding.step)

    if not is_needed { return none }
    fee = try estimate.fee.round().to_int()
    return if near_misses(items, Premise { ..premise, fee }) < max_near_misses { fee } else { none }
  }

  none
}

fn near_misses(items: Items, premise: Premise) -> Int {
  system = Problem(items, premise).system(premise.plateaus)
  var values = rough_fit(system, List.filled(system.targets.size, 1.0))
  for _ in 0..2 { vote(system, edit values) }
  rows_within(system, values, near).size - system.hits(values).size
}

// Moves a premise's fee until a fit has nothing more to say about it.
fn converge(items: Items, take premise: Premise) -> FeeEstimate? {
  for _ in 0..max_rounds {
    problem = Problem(items, premise)
    system = problem.system(premise.plateaus)
    values = rough_fit(system, List.filled(system.targets.size, 1.0))
    estimate = try estimate_fee(problem, premise.plateaus, system, values)
    is_settled = (estimate.fee - F64(premise.fee)).abs() <= max(1.0, estimate.doubt)
    if is_settled { return estimate }

    // A sum would take it ever further.
    if estimate.fee.abs() > 8.0 * (F64(premise.fee).abs() + estimate.gap.abs()) { return none }
    premise.fee = try estimate.fee.round().to_int()
  }

  none
}

// Estimates the fee from a fit that assumes the problem's. Returns none if the grid can't tell.
pub fn estimate_fee(
  problem: Problem,
  patches: [Patch],
  system: System,
  values: [F64],
) -> FeeEstimate? {
  // A range that nearly reaches the fee is so wide on a log scale that its middle means nothing,
  // and would hold the fee where it is.
  rows = system.closed(system.all_rows()).filter(row => not system.targets[row].is_near_zero())
  items = problem.items_in_system(patches)
  targets = rows.map(row => system.targets[row])
  gaps = rows.map(row => {
    size = system.targets[row].middle().exp()
    if problem.signs.is_negative_item[items[row]] { -size } else { size }
  })

  gap = (try median(gaps.map(it => it.abs()))).copysign(try median(copy gaps))
  var misses = rows.map(row => system.targets[row].middle() - system.sum(row, values))
  var leans = gaps.map(it => 1.0 / it), change = 0.0, stiffness = 0.0, scatter = 0.0
  for _ in 0..reweighings {
    steps = List.filled_by(rows.size, at => misses[at].abs() / targets[at].width)
    scatter = try median(copy steps)
    reach = max(2.0, 4.0 * scatter)
    weights = List.filled_by(
      rows.size,
      at => targets[at].weight() / (1.0 + (steps[at] / reach).powi(2)).powi(2),
    )

    remove_fit(system, rows, weights, edit misses)
    remove_fit(system, rows, weights, edit leans)
    stiffness = weighted_dot(weights, leans, leans)
    if not (stiffness > min_stiffness) { return none }
    more = weighted_dot(weights, leans, misses) / stiffness
    for at, edit miss in misses { miss -= more * leans[at] }
    change += more
  }

  // Rounding alone leaves a deviation of about 0.3 steps.
  doubt = max(0.3, 1.5 * scatter) / stiffness.sqrt()
  FeeEstimate { fee: F64(problem.premise.fee) + tempered(change, gap, gaps), doubt, scatter, gap }
}

// A large change overshoots, since the misses go more nearly with 1 / gap than with the fee. And
// one that passed the smallest amounts would change their signs.
fn tempered(change: F64, gap: F64, gaps: [F64]) -> F64 {
  shares = gaps.map(it => it / gap).filter(share => share > 0.0).sorted_by(share => share)
  gap * min(change / (gap + change), 0.75 * shares[shares.size / 8])
}

// Leaves only the part of some distances that no move of the terms could make.
fn remove_fit(system: System, rows: [Size], weights: [F64], edit distances: [F64]) {
  pulls = List.filled_by(rows.size, at => Pull {
    row: rows[at],
    distance: distances[at],
    weight: weights[at],
  })

  change = solve(system, pulls, Set(), 1e-4)
  for at, row in rows { distances[at] -= system.sum(row, change) }
}

fn weighted_dot(weights: [F64], a: [F64], b: [F64]) -> F64 {
  var sum = 0.0
  for at, weight in weights { sum += weight * a[at] * b[at] }
  sum
}
