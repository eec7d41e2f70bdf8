// A first fit, which ignores the rows that are far from the pattern, however far they are.
import sorted/numbers { sort_floats }
import ./least_squares { Pull, add_scaled, solve }
import ./system { System }

// This many halvings take a distance as large as any Int down to one unit.
const max_rounds = 64

// Fits all rows by least squares, and then again and again with less weight on those that are far
// off. `trust` is a further weight for each row, and varying it leads to different answers.
pub fn rough_fit(system: System, trust: [F64]) -> List<F64> {
  var values = List.filled(system.rows_of.size, 0.0)
  rows = system.closed(system.all_rows())
  narrowest = rows.map(row => system.targets[row].width).min() else return values

  // A row that's much further off than this has almost no say.
  var reach = system.targets.map(target => target.middle().abs()).max() else 0.0
  for _ in 0..max_rounds {
    pulls = rows.map(row => {
      target = system.targets[row]
      distance = target.middle() - system.sum(row, values)
      doubt = distance * distance + reach * reach + target.width * target.width
      Pull { row, distance, weight: trust[row] / doubt }
    })

    add_scaled(edit values, solve(system, pulls, Set(), 1e-3), 1.0)
    typical = median(pulls.map(pull => pull.distance.abs())) else panic("the system has a row")
    if reach < max(narrowest, typical) / 4.0 { break }
    reach = min(reach / 2.0, max(4.0 * typical, reach / 16.0))
  }

  values
}

// Of an even count, it's the larger of the middle two.
pub fn median(take numbers: List<F64>) -> F64? {
  sort_floats(edit numbers)
  try numbers.get(numbers.size / 2)
}

// Moves each term in turn to where the most of its rows are met. This settles what least squares
// leaves halfway, such as a label with two rows that disagree.
pub fn vote(system: System, edit values: [F64]) {
  var sums = system.sums(values)
  for term, rows in reverse system.rows_of {
    var lows = rows.map(row => system.targets[row].low - sums[row])
    var highs = rows.map(row => system.targets[row].high - sums[row])
    shift = most_covered(edit lows, edit highs, system.inset(rows))
    values[term] += shift
    for row in rows { sums[row] += shift }
  }
}

// Given the ends of some ranges, returns the middle of the stretch that's in the most of them. Of
// equally good stretches, it takes the one nearest 0. The middle of a wide stretch means nothing,
// so it goes no further into one than `inset`.
pub fn most_covered(edit lows: [F64], edit highs: [F64], inset: F64 = F64.infinity()) -> F64 {
  sort_floats(edit lows)
  sort_floats(edit highs)
  var best = 0.0, best_count = 0, closed = 0
  for at, low in lows {
    while closed < at and highs[closed] < low { closed += 1 }
    count = at + 1 - closed
    high = highs[closed]
    is_wide = high - low > 2.0 * inset
    middle = if is_wide { max(low + inset, min(0.0, high - inset)) } else { (low + high) / 2.0 }
    if count > best_count or (count == best_count and middle.abs() < best.abs()) {
      (best, best_count) = (middle, count)
    }
  }

  best
}
