// Weighted least squares by conjugate gradients. There's no matrix, since a grid can have many
// thousands of labels.
import ./system { System }

// A wish that a row's sum should change by `distance`.
pub data Pull { row: Size, distance: F64, weight: F64 }

// A full grid needs a handful of rounds, and a long thin band of amounts needs the most.
const max_rounds = 400

// Returns the change to each term that best meets the pulls, leaving the pinned terms alone. It
// stops once the unmet force has fallen to `precision` times what it was.
pub fn solve(system: System, pulls: [Pull], pinned: Set<Size>, precision: F64) -> List<F64> {
  term_count = system.rows_of.size
  var force = List.filled(term_count, 0.0), stiffness = List.filled(term_count, 0.0)
  for pull in pulls {
    for term in system.terms_of(pull.row) {
      force[term] += pull.weight * pull.distance
      stiffness[term] += pull.weight
    }
  }

  // How far each term would move under a unit of force, if it moved alone.
  var give = stiffness.map(total => if total > 0.0 { 1.0 / total } else { 0.0 })
  for term in pinned { give[term] = 0.0 }

  var change = List.filled(term_count, 0.0)
  var direction = List.filled_by(term_count, term => give[term] * force[term])
  var energy = dot(force, direction)
  enough = energy * precision * precision
  for _ in 0..max_rounds {
    if energy <= enough { break }
    resistance = resist(system, pulls, stiffness, direction)
    length = energy / dot(direction, resistance)
    var next_energy = 0.0
    for term in 0..term_count {
      change[term] += length * direction[term]
      force[term] -= length * resistance[term]
      next_energy += give[term] * force[term] * force[term]
    }

    for term, edit part in direction {
      part = give[term] * force[term] + next_energy / energy * part
    }

    energy = next_energy
  }

  change
}

// Raising one axis and lowering another changes no sum. Without a slight drag on every term, float
// errors could send the answer arbitrarily far in such a direction.
const drag = 1e-12

// Returns the force with which the pulls resist a move.
fn resist(system: System, pulls: [Pull], stiffness: [F64], move: [F64]) -> List<F64> {
  var force = List.filled_by(move.size, term => drag * stiffness[term] * move[term])
  for pull in pulls {
    strain = pull.weight * system.sum(pull.row, move)
    for term in system.terms_of(pull.row) { force[term] += strain }
  }

  force
}

fn dot(a: [F64], b: [F64]) -> F64 {
  var sum = 0.0
  for at, x in a { sum += x * b[at] }
  sum
}

pub fn add_scaled(edit values: [F64], change: [F64], scale: F64) {
  for term, edit value in values { value += scale * change[term] }
}
