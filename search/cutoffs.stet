// Proposes a minimum and a maximum. Either one shows as many equal amounts, with few beyond them.
import ../model/holds { min_holds }
import ../model/indexes { indexes }
import ../model/limits { Limit, Limits, are_in_order }
import ./exact_fit { near }
import ./items { Items }
import ./problem { Problem }

const guesses_per_limit = 2

// Each guess costs a few fits, so a grid gets about as many as add up to this many items.
const guess_allowance = 10_000

// A limit that holds many amounts spoils any fit that doesn't know of it. So these come from the
// amounts alone, with the likeliest first. The commonest may be a flat block outside the limits.
pub fn guess_limits(items: Items, could_pay: fn(Limit, Int) -> Bool) -> List<Limits> {
  var counts = Map<Int, Int>()
  for item in telling_items(items) { counts.increment(items.amounts[item]) }
  rising = counts.entry_list().map(entry => (entry.key, entry.value)).sorted()
  maximums = likeliest(rising.reversed(), amount => could_pay(:maximum, amount))
  var guesses = List<(Limits, Int)>()
  for (minimum, low_score) in likeliest(rising, amount => could_pay(:minimum, amount)) {
    for (maximum, high_score) in maximums {
      limits = limits_of(minimum, maximum) else continue
      if limits.count() > 0 { guesses.push((limits, low_score + high_score)) }
    }
  }

  affordable = 1 + guess_allowance / items.count()
  guesses.sorted_by(((_, score)) => -score).first_items(affordable).map(((limits, _)) => limits)
}

// Given each amount and its count, from the outermost in, returns some of them with scores, and
// then none. Any amount that's beyond a limit needs an exception or a block of its own.
fn likeliest(counts: [(Int, Int)], could_pay: fn(Int) -> Bool) -> List<(Int?, Int)> {
  var found = List<(Int?, Int)>()
  for beyond, (amount, count) in counts.first_items(counts.size.ceil_div(2)) {
    if count >= min_holds and count > beyond and could_pay(amount) {
      found.push((amount, count - beyond))
    }
  }

  found.sort_by(((_, score)) => -score)
  found.truncate(guesses_per_limit)
  found.push((none, 0))
  found
}

fn limits_of(minimum: Int?, maximum: Int?) -> Limits? {
  if are_in_order(minimum, maximum) { Limits { minimum, maximum } } else { none }
}

// A long label that's flat may have this share of typos.
const amounts_per_typo = 32

// Leaves out the labels that have one amount throughout, since any limit at that amount would fit.
fn telling_items(items: Items) -> List<Size> {
  var telling = indexes(items.count())
  for axis, label_count in items.label_counts {
    var by_label = List.filled(label_count, List<Int>())
    for item, amount in items.amounts { by_label[items.label(item, axis)].push(amount) }
    varies = by_label.map(amounts => {
      middle = amounts.sorted().get(amounts.size / 2) else return false
      amounts_per_typo * amounts.count(amount => amount != middle) > amounts.size
    })

    telling.retain(item => varies[items.label(item, axis)])
  }

  telling
}

// How many of the items with one amount a fit puts lower, about there or higher, how many it
// comes near, and how many aren't in its flat patches.
data Tally {
  lower: Int = 0,
  level: Int = 0,
  higher: Int = 0,
  near: Int = 0,
  outside_flats: Int = 0,
}

// Returns the limits that would mend the most of a fit, given each item's sum.
pub fn suggest_limits(problem: Problem, sums: [F64], flats: [Int?]) -> Limits {
  var tallies = Map<Int, Tally>()
  for item in telling_items(problem.items) {
    rise = steps_above(problem, item, sums[item]) else continue
    edit tally = tallies.get_or_insert(problem.items.amounts[item], Tally {})
    if rise < -0.5 {
      tally.lower += 1
    } else if rise > 0.5 {
      tally.higher += 1
    } else {
      tally.level += 1
    }

    if rise.abs() <= 0.5 + near { tally.near += 1 }
    if flats[item] is none { tally.outside_flats += 1 }
  }

  rising = tallies.entry_list().map(entry => (entry.key, entry.value)).sorted_by(it => it.0)
  minimum = best_limit(rising, :minimum)
  limits_of(minimum, best_limit(rising.reversed(), :maximum)) else Limits {}
}

// How many steps above an item's amount a sum puts it.
fn steps_above(problem: Problem, item: Size, sum: F64) -> F64? {
  (target, is_negative) = (try problem.nearest_target(item), problem.signs.is_negative_item[item])
  has_wrong_sign = problem.premise.kind == :multiplicative
    and target.is_approximate
    and (problem.items.amounts[item] < problem.premise.fee) != is_negative

  steps = if has_wrong_sign { F64.infinity() } else { (sum - target.middle()) / target.step }
  if is_negative { -steps } else { steps }
}

// The amounts are from the outermost in. A limit loses the good cells beyond it, and it's likelier
// to be a flat block for each of its own cells that the fit doesn't bring as far.
fn best_limit(tallies: [(Int, Tally)], limit: Limit) -> Int? {
  var best: Int? = none, best_gain = 0, lost = 0, beyond = 0
  good_count = tallies.sum(((_, tally)) => tally.near)
  count = tallies.sum(((_, tally)) => tally.lower + tally.level + tally.higher)
  for (amount, tally) in tallies {
    // With so much of the grid beyond it, even the commonest amount is a flat block or chance.
    if 2 * lost > good_count or 4 * beyond > count { break }
    (held, short) = if limit == :minimum {
      (tally.lower, tally.higher)
    } else {
      (tally.higher, tally.lower)
    }

    gain = held - short - lost
    if held + tally.level >= min_holds and gain > best_gain {
      (best, best_gain) = (some(amount), gain)
    }

    lost += tally.near
    beyond += tally.outside_flats
  }

  best
}
