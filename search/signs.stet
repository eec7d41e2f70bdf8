// Logarithms lose signs, so a multiplicative formula's are worked out first, by majority.
import ../model/formula { Formula }
import ../model/number { Number }
import ./items { Items }
import ./plateaus { Plateau }

// Which factors are negative, and so which items are.
pub data Signs { is_negative_label: List<List<Bool>>, is_negative_item: List<Bool> }

const max_rounds = 4

pub fn Signs.all_positive(items: Items) -> Signs {
  Signs {
    is_negative_label: items.label_counts.map(count => List.filled(count, false)),
    is_negative_item: List.filled(items.count(), false),
  }
}

// Flips each label whose amounts mostly have the other sign, until there are none. A plateau's
// amount doesn't come from the factors, so it has no say. Signs are taken without the fee.
pub fn Signs.of(items: Items, plateaus: [Plateau], fee: Int) -> Signs {
  var has_say = items.amounts.map(amount => amount != fee)
  for plateau in plateaus {
    for item in items.within(plateau.block) { has_say[item] = false }
  }

  var signs = Signs.all_positive(items)
  for _ in 0..max_rounds {
    var has_changed = false
    for axis in 0..items.label_counts.size {
      if signs.flip_labels(items, has_say, axis, fee) { has_changed = true }
    }

    if not has_changed { break }
  }

  signs
}

pub fn Signs.flip_labels(edit self, items: Items, has_say: [Bool], axis: Size, fee: Int) -> Bool {
  // A label's first vote counts for a little more. Otherwise, a checkerboard would be all ties.
  var votes = List.filled(items.label_counts[axis], 0)
  for item, amount in items.amounts {
    if not has_say[item] { continue }
    edit total = votes[items.label(item, axis)]
    weight = if total == 0 { 3 } else { 2 }
    total += if (amount < fee) == @is_negative_item[item] { -weight } else { weight }
  }

  for label, edit is_negative in @is_negative_label[axis] {
    if votes[label] > 0 { is_negative = not is_negative }
  }

  for item, edit is_negative in @is_negative_item {
    if votes[items.label(item, axis)] > 0 { is_negative = not is_negative }
  }

  votes.any(total => total > 0)
}

// Gives a sign to the factors of the `fitted` labels of each axis, and leaves the others neutral.
// Where an axis would have more factors of -1 than of 1, the base takes the sign instead.
pub fn Signs.apply(self, edit formula: Formula, fitted: [List<Size>]) {
  for axis, edit factors in formula.adjustments {
    labels = fitted[axis]
    for label in labels {
      if @is_negative_label[axis][label] { factors[label].digits = -factors[label].digits }
    }

    ones = labels.count(label => factors[label] == Number { digits: 1 })
    if labels.count(label => factors[label] == Number { digits: -1 }) > ones {
      for label in labels { factors[label].digits = -factors[label].digits }
      formula.base.digits = -formula.base.digits
    }
  }
}
