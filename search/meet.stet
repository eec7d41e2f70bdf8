// Decides whether some rows can all be within their targets at once, and finds values if so.
//
// This is Newton's method on the sum of the squared misses. It first aims well inside each target,
// since values at the very edge would need many digits, and aims less deep whenever it gets stuck.
import sorted/numbers { sort_floats }
import ./least_squares { Pull, add_scaled, solve }
import ./system { System }
import ./target { Target }

const max_rounds = 100
const first_depth = 0.05
const watched_per_term = 8

// Moves the terms that aren't pinned until all of these rows are met. If that can't be done, it
// returns false, and the rows that conflict are left outside their targets.
pub fn meet(system: System, rows: [Size], pinned: Set<Size>, edit values: [F64]) -> Bool {
  watch_count = watched_per_term * values.size
  if rows.size <= 4 * watch_count { return meet_all(system, rows, pinned, edit values) }

  // Most rows of a large grid are well inside their targets, and small moves keep them there. So
  // only the tightest are watched, and any others that a move pushes out join them.
  var is_watched = List.filled(rows.size, false), watched = List<Size>()
  for _ in 0..max_rounds {
    depths = rows.map(row => system.targets[row].depth(system.sum(row, values)))
    var inside = depths.filter(depth => depth >= 0.0)
    if inside.size == rows.size { return true }
    sort_floats(edit inside)
    safe_depth = inside.get(watch_count) else F64.infinity()
    for at, row in rows {
      if depths[at] < safe_depth and not is_watched[at] {
        is_watched[at] = true
        watched.push(row)
      }
    }

    if not meet_all(system, watched, pinned, edit values) { return false }
  }

  false
}

fn meet_all(system: System, rows: [Size], pinned: Set<Size>, edit values: [F64]) -> Bool {
  var depth = first_depth, last_loss = F64.infinity()
  for _ in 0..max_rounds {
    sums = rows.map(row => system.sum(row, values))
    strain = strain_at(system, rows, sums, depth)
    if strain.is_met { return true }

    if strain.loss > 0.99 * last_loss {
      // At the least loss, duality says that no values are deeper inside every target than this.
      deepest = depth - strain.loss / strain.total_miss
      if depth == 0.0 or deepest < -depth / 2.0 { return false }
      depth = if deepest < 1e-7 { 0.0 } else { deepest / 2.0 }
      last_loss = F64.infinity()
      continue
    }

    change = solve(system, strain.pulls, pinned, 1e-2)
    part = best_part(system, rows, sums, change, depth)
    add_scaled(edit values, change, part)

    // A short move only shows that another row is in the way, and not that there's no way.
    last_loss = if part > 0.5 { strain.loss } else { F64.infinity() }
  }

  false
}

// The misses are measured in widths, and `loss` is the sum of their squares.
data Strain { pulls: List<Pull> = [], loss: F64 = 0.0, total_miss: F64 = 0.0, is_met: Bool = true }

fn strain_at(system: System, rows: [Size], sums: [F64], depth: F64) -> Strain {
  var strain = Strain {}
  for at, row in rows {
    target = system.targets[row]
    distance = target.pull(sums[at], depth)
    if distance == 0.0 { continue }
    miss = distance.abs() / target.width
    strain.pulls.push(Pull { row, distance, weight: target.weight() })
    strain.loss += miss * miss
    strain.total_miss += miss
    if not target.has(sums[at]) { strain.is_met = false }
  }

  strain
}

data Move { target: Target, sum: F64, change: F64 }

// A whole change may push other rows out, so this returns the part of it that does the most good.
fn best_part(system: System, rows: [Size], sums: [F64], change: [F64], depth: F64) -> F64 {
  var moves = List<Move>()
  for at, row in rows {
    move = Move { target: system.targets[row], sum: sums[at], change: system.sum(row, change) }
    if move.gain(0.0, depth) != 0.0 or move.gain(1.0, depth) != 0.0 { moves.push(move) }
  }

  var low = 0.0, high = 1.0
  for _ in 0..16 {
    middle = (low + high) / 2.0
    if moves.sum(move => move.gain(middle, depth)) >= 0.0 { low = middle } else { high = middle }
  }

  high
}

// How fast this row's squared miss is falling, once a part of the move has been made.
inline fn Move.gain(self, part: F64, depth: F64) -> F64 {
  @target.pull(@sum + part * @change, depth) * @change * @target.weight()
}
