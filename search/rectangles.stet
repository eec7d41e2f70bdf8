// Finds about what a product's fee is, without any fit.
//
// Take four cells at the corners of a rectangle. With the fee taken off, the two diagonals have the
// same product. Edits, blocks and limits spoil some rectangles, but the rest all agree.
import arrays
import random
import ../model/rounding { Rounding }
import ./items { Items }
import ./rough_fit { most_covered }
import ./target { target_for }

// The amounts, with those of one diagonal first.
pub data Rectangle { amounts: [Int; 4] }

const max_tries = 4000
const tries_per_item = 16

// Equal amounts may be flat or at a limit, so a rectangle has none.
pub fn sample_rectangles(items: Items) -> List<Rectangle> {
  var rectangles = List<Rectangle>(), rng = random.new(0)
  axis_count = items.label_counts.size
  if axis_count < 2 { return rectangles }
  for _ in 0..min(max_tries, tries_per_item * items.count()) {
    (first, second, axis) =
      (rng.below(items.count()), rng.below(items.count()), rng.below(axis_count))
    third = items.moved(first, axis, items.label(second, axis)) else continue
    fourth = items.moved(second, axis, items.label(first, axis)) else continue
    amounts = arrays.map([first, second, third, fourth], item => items.amounts[item])
    if Set.of(amounts).size == 4 { rectangles.push(Rectangle { amounts }) }
  }

  rectangles
}

// What the most rectangles agree on.
pub type Consensus =
  | clear(Int)
  | likely(Int)  // About as many would agree to no fee, or to a sum.
  | sum
  | unknown

const min_agreeing = 8

pub fn consensus(rectangles: [Rectangle], rounding: Rounding) -> Consensus {
  var lows = List<F64>(), highs = List<F64>(), sum_count = 0
  for rectangle in rectangles {
    targets =
      rectangle.amounts[..].filter_map(amount => try target_for(:additive, rounding, amount))
    [a, b, c, d] = targets.map(target => target.middle()) else continue
    (twist, step) = (a + b - c - d, F64(rounding.step))
    if twist.abs() <= 2.0 * step {
      sum_count += 1
      continue
    }

    fee = a - (c - a) * (d - a) / twist
    error = step / 2.0 * [a, b, c, d][..].map(amount => (amount - fee).abs()).sum() / twist.abs()
    lows.push(fee - error)
    highs.push(fee + error)
  }

  fee = most_covered(edit lows, edit highs)
  whole = fee.round().to_int() else return :unknown
  (for_fee, for_none) = (agreeing(lows, highs, fee), agreeing(lows, highs, 0.0))
  if for_fee >= max(max(min_agreeing, rectangles.size / 16), 2 * (for_none + sum_count)) {
    return :clear(whole)
  }

  if sum_count > 8 * max(for_fee, 1) { return :sum }
  if for_fee >= min_agreeing { :likely(whole) } else { :unknown }
}

fn agreeing(lows: [F64], highs: [F64], fee: F64) -> Int {
  lows.count(low => low <= fee) - highs.count(high => high < fee)
}
