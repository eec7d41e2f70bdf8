// Takes a fee that's about right to the one that meets the most cells.
import ./fees { deviations }
import ./items { Items }
import ./premise { Premise }
import ./problem { Problem }
import ./sketch { Sketch }

// From 5 × 10^17 down to 50, 10, 5 and 1.
const spacings = List.filled_by(36, at => [5, 1][at % 2] * 10.pow(17 - at / 2))

const max_moves = 4

// Of fees that meet as many cells, it keeps the roundest.
pub fn with_exact_fee(items: Items, rough: Sketch) -> Sketch {
  estimate = rough.draft.estimated_fee(Problem(items, rough.premise)) else return rough
  if not estimate.rules_out_a_sum() { return rough }

  var hunt = Hunt { best: copy rough, loose_cost: rough.draft.cost() }, center = estimate.fee
  reach = max(1.0, deviations * estimate.doubt)
  for _ in 0..max_moves {
    hunt.narrow(items, rough, center, reach)

    // Amounts that are within a few steps of the fee bias the estimate. So if the best fee was near
    // the end of the reach, a better one may be beyond it.
    fee = F64(hunt.best.premise.fee)
    if hunt.is_over() or (fee - center).abs() <= reach / 2.0 { break }
    center = fee
  }

  hunt.best
}

// `loose_cost` is the least that any fee's loose fit has cost.
data Hunt {
  best: Sketch,
  best_cost: Int = Int.max_value(),
  loose_cost: Int,
  tried: Set<Int> = Set.of([0]),
}

// No other fee can do better than to meet every cell that's near.
fn Hunt.is_over(self) -> Bool { @best_cost <= @loose_cost }

// Tries the round fees within reach, and then finer ones near the best of those.
fn Hunt.narrow(edit self, items: Items, rough: Sketch, take center: F64, take reach: F64) {
  for spacing in spacings {
    for fee in multiples_near(center, reach, spacing) {
      if @tried.has(fee) { continue }
      @tried.add(fee)
      premise = Premise { ..rough.premise, fee }
      problem = Problem(items, premise)
      draft = rough.draft.with_other_fee(problem, F64(fee) - F64(rough.premise.fee))
      @loose_cost = min(@loose_cost, draft.cost())
      cost = draft.exact_cost(problem)
      if cost < @best_cost {
        (@best, @best_cost) = (Sketch { ..rough, premise, draft }, cost)
      }

      if @is_over() { return }
    }

    if F64(spacing) < reach / 2.0 { (center, reach) = (F64(@best.premise.fee), F64(spacing)) }
  }
}

// The nearest are first.
fn multiples_near(center: F64, reach: F64, spacing: Int) -> List<Int> {
  first = ((center - reach) / F64(spacing)).ceil().to_int() else return []
  last = ((center + reach) / F64(spacing)).floor().to_int() else return []
  List
    .filled_by(max(0, last - first + 1), at => first + at)
    .filter_map(it => try it.checked_mul(spacing))
    .sorted_by(fee => (F64(fee) - center).abs())
}
