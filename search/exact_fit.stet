// Takes a fit that's close, and moves it until as many rows as possible are within their targets.
//
// Rounding leaves each row a little room, and often only a move of many terms at once can use it.
import ./least_squares { Pull, add_scaled, solve }
import ./meet { meet }
import ./system { System }

// A row that's within this many widths of its target may be off only because the fit is.
pub const near = 1.0

// A row that's further off than this isn't worth a second try.
const far = 4.0

pub fn exact_fit(system: System, edit values: List<F64>) {
  var kept = rows_within(system, values, near)

  // With so few rows in reach, this isn't the pattern, and the work below would be slow.
  if kept.size * 3 < system.targets.size { return }

  center(system, kept, edit values)
  kept = rows_within(system, values, near)
  loop {
    center(system, kept, edit values)
    centered = copy values
    if meet(system, kept, Set(), edit values) { break }
    culprits = Set.of(most_to_blame(system, kept, values, centered))
    kept.retain(row => not culprits.has(row))
  }

  readmit(system, edit values)
}

// The rows that are left outside by `stuck` conflict with each other. Of those, the likeliest to be
// edits are the ones that the `centered` fit misses by the most.
fn most_to_blame(system: System, rows: [Size], stuck: [F64], centered: [F64]) -> List<Size> {
  worst = rows.map(row => system.miss(row, stuck)).max() else 0.0
  var suspects = rows.filter(row => system.miss(row, stuck) >= worst / 8.0)
  suspects.sort_by(row => -system.miss(row, centered))
  suspects.truncate(1 + suspects.size / 8)
  suspects
}

pub fn rows_within(system: System, values: [F64], widths: F64) -> List<Size> {
  system.all_rows().filter(row => system.miss(row, values) <= widths)
}

// Moves to the least squares fit of these rows' middles.
pub fn center(system: System, rows: [Size], edit values: [F64]) {
  pulls = rows.map(row => {
    target = system.targets[row]
    distance = target.middle() - system.sum(row, values)
    Pull { row, distance, weight: target.weight() }
  })

  add_scaled(edit values, solve(system, pulls, Set(), 1e-6), 1.0)
}

// Rows are dropped in batches, so good ones go with the bad. This tries them one at a time.
fn readmit(system: System, edit values: List<F64>) {
  var kept = system.hits(values), centered = copy values
  center(system, kept, edit centered)

  var missed = rows_within(system, values, far).filter(row => system.miss(row, values) > 0.0)
  missed.sort_by(row => system.miss(row, centered))
  for row in missed.first_items(system.affordable_tries()) {
    var trial = copy values
    kept.push(row)
    if meet(system, kept, Set(), edit trial) { values = trial } else { _ = kept.pop() }
  }
}
