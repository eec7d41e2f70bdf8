// Picks an axis's *start*, which is the label that the others are measured from. A caller may name
// another, which remeasure.stet applies afterward.
//
// Any label would give the same amounts. But if the factors were 1, 1.15 and 1.4, only the first
// brings those numbers back, and if most labels have no surcharge, they should be the neutral ones.
import ../model/formula { Kind }
import ../model/number { Number }
import ./decimals { simplest }

// Starts that save the same digits for each label, to within this, are about as good.
const close_score = 0.75

// Other things being about equal, people measure from the first label.
const first_score = 0.1

// Halving every factor keeps them as simple, but 1.07 is likelier to have been chosen than 0.535.
const place_score = 0.6

// This many labels are enough to tell whether a start makes the rest simple.
const sample_size = 24

// A label's value is usually known to within `doubt`. But a nice number leaves the same few
// remainders in all of its cells, and then it can be out by `room` more.
pub data LabelEstimate { value: F64, doubt: F64, room: F64 }

// Returns an index into `labels`.
pub fn choose_start(kind: Kind, labels: [LabelEstimate]) -> Size {
  // Differences of short decimals are short whichever one they're taken from, but ratios aren't.
  scores = List.filled_by(labels.size, at => {
    digits = if kind == :additive { 0.0 } else { digits_saved(labels, at, 1.0) }
    if at == 0 { digits + first_score } else { digits }
  })

  best_score = scores.max() else panic("the caller has a label")
  sorted = labels.map(label => label.value).sorted_by(value => value)
  ranks = List.filled_by(labels.size, at => {
    (value, doubt) = (labels[at].value, labels[at].doubt)
    neutral_count = sorted.partition_point(other => other <= value + doubt)
      - sorted.partition_point(other => other < value - doubt)

    (scores[at] >= best_score - close_score, neutral_count, scores[at])
  })

  ranks.find_max_by(rank => rank) else panic("the caller has a label")
}

// Returns the factor of up to three digits for the first label that makes the others simplest.
pub fn choose_first_factor(labels: [LabelEstimate]) -> Number {
  factors = List.filled_by(900, at => {
    hundredths = 100 + at
    if hundredths % 100 == 0 { return Number { digits: hundredths / 100 } }
    if hundredths % 10 == 0 { return Number { digits: hundredths / 10, places: 1 } }
    Number { digits: hundredths, places: 2 }
  })

  // Doubling every factor can save a place, but it costs the prices one.
  factors.max_by(factor => {
    own_places = place_score * F64(factor.places) / F64(labels.size)
    digits_saved(labels, 0, factor.to_float()) - own_places - 2.0 * factor.to_float().log10()
  }) else panic("there are 900")
}

// Estimates how many digits shorter each factor is than chance would make it, if the start has this
// one.
fn digits_saved(labels: [LabelEstimate], start: Size, factor: F64) -> F64 {
  var total = 0.0, count = 0
  for at in 0..labels.size by labels.size.ceil_div(sample_size) {
    if at == start { continue }
    (label, from) = (labels[at], labels[start])
    (value, doubt) = (label.value - from.value + factor.ln(), label.doubt + from.doubt)
    reach = doubt + label.room + from.room
    count += 1
    if simplest(:multiplicative, value - reach, value + reach, value) is some(guess) {
      distance = doubt / 2.0 + max(0.0, (guess.value - value).abs() - label.room - from.room)
      total += (min(guess.spacing, 1.0) / distance).log10()
      total -= place_score * F64(guess.number.places)
    }
  }

  if count == 0 { 0.0 } else { total / F64(count) }
}
