// Picks the label of an axis that the others are measured from.
//
// Any label would give the same amounts. But if the factors were 1, 1.15 and 1.4, only the first
// brings those numbers back, and if most labels have no surcharge, they should be the neutral ones.
import ../model/formula { Kind }
import ./decimals { simplest }

// Scores are in digits saved. A neutral label saves its whole entry.
const neutral_score = 3.0

// Other things being about equal, people measure from the first label.
const first_score = 0.5

// Halving every factor keeps them as simple, but 1.07 is likelier to have been chosen than 0.535.
const place_score = 0.6

// This many labels are enough to tell whether a reference makes the rest simple.
const sample_size = 24

// Returns an index into `values`, each of which is known to within its doubt.
pub fn choose_reference(kind: Kind, values: [F64], doubts: [F64]) -> Size {
  var sorted = copy values
  sorted.sort_by(value => value)
  scores = List.filled_by(values.size, at => {
    (value, doubt) = (values[at], doubts[at])
    equal_count = sorted.partition_point(other => other <= value + doubt)
      - sorted.partition_point(other => other < value - doubt)

    // Differences of short decimals are short whichever one they're taken from, but ratios aren't.
    digits = if kind == :additive { 0.0 } else { digits_saved(values, doubts, at) }
    digits + neutral_score * F64(equal_count) + (if at == 0 { first_score } else { 0.0 })
  })

  scores.find_max_by(score => score) else panic("the caller has a label")
}

// Estimates how much shorter the factors are than chance would make them, with this reference.
fn digits_saved(values: [F64], doubts: [F64], reference: Size) -> F64 {
  var total = 0.0, count = 0
  for at in 0..values.size by values.size.ceil_div(sample_size) {
    if at == reference { continue }
    (value, doubt) = (values[at] - values[reference], doubts[at] + doubts[reference])
    count += 1
    if simplest(:multiplicative, value - doubt, value + doubt, value) is some(guess) {
      total += (min(guess.spacing, 1.0) / ((guess.value - value).abs() + doubt / 2.0)).log10()
      total -= place_score * F64(guess.number.places)
    }
  }

  if count == 0 { 0.0 } else { total / F64(count) * F64(values.size - 1) }
}
