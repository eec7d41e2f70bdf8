// Finds about what a product's fee is, without any fit.
//
// Take four cells at the corners of a rectangle. With the fee taken off, the two diagonals have the
// same product. Edits, blocks and limits spoil some rectangles, but the rest all agree.
import random
import ../model/rounding { Rounding }
import ./items { Items }
import ./rough_fit { most_covered }
import ./target { target_for }

// The amounts, with those of one diagonal first.
data Rectangle { amounts: List<Int> }

const max_tries = 4000
const tries_per_item = 16

// Equal amounts may be flat or at a limit, so a rectangle has none.
fn sample_rectangles(items: Items) -> List<Rectangle> {
  var rectangles = List<Rectangle>(), rng = random.new(0)
  axis_count = items.label_counts.size
  if axis_count < 2 { return rectangles }
  for _ in 0..min(max_tries, tries_per_item * items.count()) {
    (first, second, axis) =
      (rng.below(items.count()), rng.below(items.count()), rng.below(axis_count))
    third = items.moved(first, axis, items.label(second, axis)) else continue
    fourth = items.moved(second, axis, items.label(first, axis)) else continue
    amounts = [first, second, third, fourth][..].map(item => items.amounts[item])
    if Set.of(amounts).size == 4 { rectangles.push(Rectangle { amounts }) }
  }

  rectangles
}

// What the most rectangles agree on.
pub type Consensus =
  | clear(Int)
  | likely(Int)  // About as many would agree to no fee, or to a sum.
  | no_product
  | unknown  // There are too few rectangles to tell.

// Fewer than this could agree by chance, since the fee is chosen to suit them.
const min_agreeing = 8

// With this many, a product that's there is bound to have some that agree.
const plenty = 200

// A rectangle needs four good cells, so even if half of the cells are spoiled, one in this many
// agrees to the right fee.
const rectangles_per_good_one = 16

// A `:clear` fee is searched for with no fit to confirm it, and after `:no_product` none is looked
// for. Doubt only costs a few fits, so those two each need a wide lead. The ratios are judgments.
pub fn consensus_for_each(items: Items, roundings: [Rounding]) -> List<Consensus> {
  rectangles = sample_rectangles(items)
  polls = roundings.map(rounding => poll(rectangles, rounding))
  most = polls.map(it => it.for_fee).max() else 0
  enough = max(min_agreeing, rectangles.size / rectangles_per_good_one)
  polls.map(it => {
    // The fee has twice the votes of both simpler explanations together.
    if it.for_fee >= max(enough, 2 * (it.for_none + it.for_sum)) { return :clear(it.fee) }

    // A product's rectangle looks like a sum's too if its labels are close, so a sum needs a far
    // wider lead than a fee does.
    if it.for_sum > 8 * max(it.for_fee, 1) { return :no_product }

    // A rounding that's well behind the best one is the wrong rounding, whatever the fee.
    if rectangles.size >= plenty and it.for_fee < max(enough, most * 2 / 3) { return :no_product }
    if it.for_fee >= min_agreeing { :likely(it.fee) } else { :unknown }
  })
}

// How many rectangles agree to the best fee, to none and to a sum.
data Poll { fee: Int = 0, for_fee: Int = 0, for_none: Int = 0, for_sum: Int }

fn poll(rectangles: [Rectangle], rounding: Rounding) -> Poll {
  var lows = List<F64>(), highs = List<F64>(), for_sum = 0
  for rectangle in rectangles {
    targets = rectangle.amounts.filter_map(amount => try target_for(:additive, rounding, amount))
    [a, b, c, d] = targets.map(target => target.middle()) else continue

    // In a sum the diagonals add up alike, but for half a step of rounding at each corner.
    (twist, step) = (a + b - c - d, F64(rounding.step))
    if twist.abs() <= 2.0 * step {
      for_sum += 1
      continue
    }

    // This solves (a - fee)(b - fee) = (c - fee)(d - fee). `error` is how far half a step at each
    // corner could move it.
    fee = a - (c - a) * (d - a) / twist
    error = step / 2.0 * [a, b, c, d][..].map(amount => (amount - fee).abs()).sum() / twist.abs()
    lows.push(fee - error)
    highs.push(fee + error)
  }

  fee = most_covered(edit lows, edit highs)
  whole = fee.round().to_int() else return Poll { for_sum }
  Poll {
    fee: whole,
    for_fee: agreeing(lows, highs, fee),
    for_none: agreeing(lows, highs, 0.0),
    for_sum,
  }
}

fn agreeing(lows: [F64], highs: [F64], fee: F64) -> Int {
  lows.count(low => low <= fee) - highs.count(high => high < fee)
}
