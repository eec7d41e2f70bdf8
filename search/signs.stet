// Logarithms lose signs, so a multiplicative formula's are worked out first.
import random
import ../model/formula { Formula }
import ../model/indexes { indexes }
import ../model/number { Number }
import ./items { Items }
import ./parity { Parity }
import ./patch { Patch }

// Which factors are negative, and so which items are.
pub data Signs { is_negative_label: List<List<Bool>>, is_negative_item: List<Bool> }

const max_rounds = 4

// A grid gets one fresh start, and about as many more as add up to this many items.
const restart_allowance = 4000
const max_restarts = 8

pub fn Signs.all_positive(items: Items) -> Signs {
  Signs {
    is_negative_label: items.label_counts.map(count => List.filled(count, false)),
    is_negative_item: List.filled(items.count(), false),
  }
}

// Values on both sides of the fee may round to the same amount as it does.
pub fn shows_sign(amount: Int, fee: Int, free_amount: Int) -> Bool {
  amount != fee and amount != free_amount
}

// Looks for the signs that the most amounts agree with. A plateau's amount doesn't come from the
// factors, so it has no say. Signs are taken without the fee.
pub fn Signs.of(items: Items, plateaus: [Patch], fee: Int, free_amount: Int) -> Signs {
  var has_say = items.amounts.map(amount => shows_sign(amount, fee, free_amount))
  for plateau in plateaus {
    for item in items.within(plateau.block) { has_say[item] = false }
  }

  var best = Signs.all_positive(items)
  best.vote(items, has_say, fee)
  var wrong_count = best.split(items, has_say, fee).1.size, rng = random.new(0)

  // Among blanks, votes can leave a whole group of labels the wrong way round, each backing the
  // others. Solving for the signs mends that, but follows any typo that comes early in its order.
  for restart in 0..=1 + min(max_restarts, restart_allowance / items.count()) {
    if wrong_count == 0 { break }
    var signs = copy best
    if restart > 0 {
      var order = indexes(items.count()).filter(item => has_say[item])
      rng.shuffle(edit order)
      signs.solve(items, order, fee)
      signs.vote(items, has_say, fee)
    }

    // With the right items first, none of them is lost.
    (right, wrong) = signs.split(items, has_say, fee)
    signs.solve(items, right + wrong, fee)
    count = signs.split(items, has_say, fee).1.size
    if count < wrong_count { (best, wrong_count) = (signs, count) }
  }

  best
}

// Returns the items whose amounts have these signs, and those that have the other.
fn Signs.split(self, items: Items, has_say: [Bool], fee: Int) -> (List<Size>, List<Size>) {
  var right = List<Size>(), wrong = List<Size>()
  for item, amount in items.amounts {
    if not has_say[item] { continue }
    if (amount < fee) == @is_negative_item[item] { right.push(item) } else { wrong.push(item) }
  }

  (right, wrong)
}

// Gives each of these items its amount's sign in turn, unless those before it rule that out.
fn Signs.solve(edit self, items: Items, order: [Size], fee: Int) {
  counts = items.label_counts
  offsets = List.filled_by(counts.size, axis => counts[..axis].sum())
  var parity = Parity(counts.sum())
  for item in order {
    labels = List<Size>.filled_by(counts.size, axis => offsets[axis] + items.label(item, axis))
    parity.demand(labels, (items.amounts[item] < fee) != @is_negative_item[item])
  }

  for axis, offset in offsets {
    @flip(items, axis, parity.is_flipped[offset..offset + counts[axis]])
  }
}

// Flips each label whose amounts mostly have the other sign, until there are none.
fn Signs.vote(edit self, items: Items, has_say: [Bool], fee: Int) {
  for _ in 0..max_rounds {
    var has_changed = false
    for axis in 0..items.label_counts.size {
      if @flip_labels(items, has_say, axis, fee) { has_changed = true }
    }

    if not has_changed { break }
  }
}

pub fn Signs.flip_labels(edit self, items: Items, has_say: [Bool], axis: Size, fee: Int) -> Bool {
  // A label's first vote counts for a little more. Otherwise, a checkerboard would be all ties.
  var votes = List.filled(items.label_counts[axis], 0)
  for item, amount in items.amounts {
    if not has_say[item] { continue }
    edit total = votes[items.label(item, axis)]
    weight = if total == 0 { 3 } else { 2 }
    total += if (amount < fee) == @is_negative_item[item] { -weight } else { weight }
  }

  is_flipped = votes.map(total => total > 0)
  @flip(items, axis, is_flipped)
  is_flipped.has(true)
}

fn Signs.flip(edit self, items: Items, axis: Size, is_flipped: [Bool]) {
  for label, edit is_negative in @is_negative_label[axis] {
    if is_flipped[label] { is_negative = not is_negative }
  }

  for item, edit is_negative in @is_negative_item {
    if is_flipped[items.label(item, axis)] { is_negative = not is_negative }
  }
}

// Gives a sign to the factors of the `fitted` labels of each axis, and leaves the others neutral.
// Where an axis would have more factors of -1 than of 1, the base takes the sign instead.
pub fn Signs.apply(self, edit formula: Formula, fitted: [List<Size>]) {
  for axis, edit factors in formula.adjustments {
    labels = fitted[axis]
    for label in labels {
      if @is_negative_label[axis][label] { factors[label].digits = -factors[label].digits }
    }

    ones = labels.count(label => factors[label] == Number { digits: 1 })
    if labels.count(label => factors[label] == Number { digits: -1 }) > ones {
      for label in labels { factors[label].digits = -factors[label].digits }
      formula.base.digits = -formula.base.digits
    }
  }
}
