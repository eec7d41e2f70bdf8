// Takes a fit that's close, and moves it until as many rows as possible are within their targets.
//
// Rounding leaves each row a little room, and often only a move of many terms at once can use it.
import ./least_squares { Pull, add_scaled, solve }
import ./meet { meet }
import ./system { System }

// A row that's within this many steps of its target may be off only because the fit is.
pub const near = 1.0

// A row that's further off than this isn't worth a second try.
const far = 4.0

// Where a formula gives few distinct remainders, least squares is biased however many rows there
// are. So a row that's within this many steps always has a chance.
const min_reach = 0.02

// Gives up early where the rows plainly don't follow the pattern, since that's where it's slowest.
pub fn exact_fit(system: System, edit values: List<F64>) {
  nearby = rows_within(system, values, near)
  if nearby.size * 3 < system.targets.size { return }

  center(system, nearby, edit values)
  variances = variances_of(system, nearby)
  hopeful = system.all_rows().filter(row => could_be_met(system, row, values, variances))

  // If many rows are only just out of reach, they're off by noise and not by rounding.
  if hopeful.size * 4 < nearby.size * 3 { return }

  drop_until_met(system, hopeful, edit values)
  readmit(system, edit values)
}

// Dropping few rows at a time spares the most good ones, but on a large grid that takes too long.
// So each round drops a larger share of the suspects.
fn drop_until_met(system: System, take kept: List<Size>, edit values: List<F64>) {
  tries = system.affordable_tries()
  for round in 1..=kept.size {
    center(system, kept, edit values)
    centered = copy values
    if meet(system, kept, Set(), edit values) { return }

    suspects = most_to_blame(system, kept, values, centered)
    count = 1 + suspects.size / 8 + suspects.size * round / (2 * tries)
    culprits = Set.of(suspects.first_items(count))
    if culprits.is_empty() { return }
    kept.retain(row => not culprits.has(row))
  }
}

// Returns the variance of each term, as least squares would find it from these rows alone.
pub fn variances_of(system: System, rows: [Size]) -> List<F64> {
  var weights = List.filled(system.rows_of.size, 0.0)
  for row in system.closed(rows) {
    for term in system.terms_of(row) { weights[term] += system.targets[row].weight() }
  }

  // An error that's spread evenly over one width has a variance of a twelfth.
  weights.map(weight => 1.0 / (12.0 * weight))
}

// On a large grid, least squares is so precise that even a row that's a little off is an edit.
fn could_be_met(system: System, row: Size, values: [F64], variances: [F64]) -> Bool {
  deviation = system.sum(row, variances).sqrt() / system.targets[row].width
  system.miss(row, values) <= min(near, min_reach + 5.0 * deviation)
}

// The rows that are left outside by `stuck` conflict with each other. Of those, the likeliest to be
// edits are the ones that the `centered` fit misses by the most, and they're returned first.
fn most_to_blame(system: System, rows: [Size], stuck: [F64], centered: [F64]) -> List<Size> {
  worst = rows.map(row => system.miss(row, stuck)).max() else 0.0
  suspects = rows.filter(row => system.miss(row, stuck) >= worst / 8.0)
  suspects.sorted_by(row => -system.miss(row, centered))
}

pub fn rows_within(system: System, values: [F64], steps: F64) -> List<Size> {
  system.all_rows().filter(row => system.miss(row, values) <= steps)
}

// Moves to the least squares fit of these rows' middles.
pub fn center(system: System, rows: [Size], edit values: [F64]) {
  pulls = system.closed(rows).map(row => {
    target = system.targets[row]
    distance = target.middle() - system.sum(row, values)
    Pull { row, distance, weight: target.weight() }
  })

  add_scaled(edit values, solve(system, pulls, Set(), 1e-4), 1.0)
}

// Rows are dropped in batches, so good ones go with the bad. This tries them one at a time.
fn readmit(system: System, edit values: List<F64>) {
  var kept = system.hits(values), centered = copy values
  center(system, kept, edit centered)

  var missed = rows_within(system, values, far).filter(row => system.miss(row, values) > 0.0)
  missed.sort_by(row => system.miss(row, centered))
  for row in missed.first_items(system.affordable_tries()) {
    var trial = copy values
    kept.push(row)
    if meet(system, kept, Set(), edit trial) { values = trial } else { _ = kept.pop() }
  }
}
