// The top of the search, which decides between a fee and none, and between fractions and whole
// numbers. preference.stet says which rules win, and README.md here has a map of the rest.
import ../model/grid { Grid }
import ../model/rounding { Rounding }
import ../model/rules { Rules }
import ./fees { with_fees }
import ./finish { are_sound }
import ./items { Items }
import ./limit_search { best_with_or_without_limits }
import ./preference {
  could_fee_pay, does_fee_win, has_doubtful_fractions, size_for_fee_to_beat,
  size_for_whole_numbers_to_beat,
}
import ./premise { Premise, premises_for, unrounded_sums }

// Searches without a fee, and then with one if that could pay.
pub fn best_rules(grid: Grid, roundings: [Rounding]) -> Rules? {
  claim if result is some(rules) { are_sound(grid, rules) }

  if grid.size() == 0 { return none }
  items = Items(grid)
  premises = premises_for(items, roundings)
  without = best_without_fee(grid, items, premises, roundings)
  if without is some(rules) and not could_fee_pay(rules) { return without }

  fee_premises = with_fees(items, premises, without)
  if fee_premises.is_empty() { return without }
  size_to_beat = size_for_fee_to_beat(without, items.count())
  finds = best_with_or_without_limits(grid, items, fee_premises, size_to_beat)
  with_fee = finds.best else return without
  if does_fee_win(with_fee, finds.scores, without, items.count()) { with_fee } else { without }
}

// If the best rules are a sum with fractions, it searches again for one with whole numbers.
fn best_without_fee(
  grid: Grid,
  items: Items,
  premises: [Premise],
  roundings: [Rounding],
) -> Rules? {
  claim if result is some(rules) { are_sound(grid, rules) }

  best = try best_with_or_without_limits(grid, items, premises, items.count()).best
  if not has_doubtful_fractions(best, roundings) { return best }

  size_to_beat = size_for_whole_numbers_to_beat(best, items.count())
  whole = best_with_or_without_limits(grid, items, unrounded_sums(premises), size_to_beat).best
    else return best
  if whole.size() < size_to_beat { whole } else { best }
}
