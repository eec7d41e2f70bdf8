// Takes a fee that's about right to the one that meets the most cells.
import ./fees { deviations }
import ./items { Items }
import ./problem { Premise, Problem }
import ./sketch { Sketch }

// From 5 × 10^17 down to 50, 10, 5 and 1.
const spacings = List.filled_by(36, at => [5, 1][at % 2] * 10.pow(17 - at / 2))

// Tries the round fees near the estimate, and then finer ones near the best of those. Of fees that
// meet as many cells, it keeps the roundest.
pub fn with_exact_fee(items: Items, rough: Sketch) -> Sketch {
  estimate = rough.draft.estimated_fee(Problem(items, rough.premise)) else return rough
  if not estimate.rules_out_a_sum() { return rough }

  var center = estimate.fee, reach = max(1.0, deviations * estimate.doubt)
  var best = copy rough, best_cost = Int.max_value(), loose_cost = rough.draft.cost()
  var tried = Set<Int>.of([0])
  for spacing in spacings {
    for fee in multiples_near(center, reach, spacing) {
      if tried.has(fee) { continue }
      tried.add(fee)
      premise = Premise { ..rough.premise, fee }
      problem = Problem(items, premise)
      draft = rough.draft.refitted(problem, F64(fee) - F64(rough.premise.fee))
      loose_cost = min(loose_cost, draft.cost())
      cost = draft.exact_cost(problem)
      if cost < best_cost {
        (best, best_cost) = (Sketch { ..rough, premise, draft }, cost)
      }

      // No other fee can do better than to meet every cell that's near.
      if cost <= loose_cost { return best }
    }

    if F64(spacing) < reach / 2.0 { (center, reach) = (F64(best.premise.fee), F64(spacing)) }
  }

  best
}

// The nearest are first.
fn multiples_near(center: F64, reach: F64, spacing: Int) -> List<Int> {
  first = ((center - reach) / F64(spacing)).ceil().to_int() else return []
  last = ((center + reach) / F64(spacing)).floor().to_int() else return []
  List
    .filled_by(max(0, last - first + 1), at => first + at)
    .filter_map(it => try it.checked_mul(spacing))
    .sorted_by(fee => (F64(fee) - center).abs())
}
