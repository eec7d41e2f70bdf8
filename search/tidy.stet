// Turns a fit's floats into short decimals that meet the same rows.
import ../model/formula { Kind }
import ../model/number { Number }
import ./decimals { simplest }
import ./problem { Problem, base_term }
import ./system { System }

// Returns a number for each term, or none if one is too large or too small to write.
pub fn tidy(problem: Problem, system: System, take values: List<F64>) -> List<Number>? {
  for terms in problem.label_terms {
    reference = terms.first_where(term => not system.rows_of[term].is_empty()) else continue
    make_neutral(reference, terms, edit values)
  }

  settle_each(problem.kind, system, values)
}

// Moves one label's adjustment into the base, which changes no sum.
fn make_neutral(reference: Size, terms: [Size], edit values: [F64]) {
  shift = values[reference]
  values[base_term] += shift
  for term in terms { values[term] -= shift }
}

// Gives each term in turn the simplest number that it can have while the others stay put.
fn settle_each(kind: Kind, system: System, values: [F64]) -> List<Number>? {
  var sums = system.sums(values), numbers = List<Number>()
  for term, value in values {
    (down, up) = room(system, sums, term)
    guess = try simplest(kind, value + down, value + up, value)
    for row in system.rows_of[term] { sums[row] += guess.value - value }
    numbers.push(guess.number)
  }

  numbers
}

// Returns how far down and up a term can move alone, without losing a row that's met.
fn room(system: System, sums: [F64], term: Size) -> (F64, F64) {
  var down = -F64.infinity(), up = F64.infinity()
  for row in system.rows_of[term] {
    target = system.targets[row]
    if target.has(sums[row]) {
      (down, up) = (max(down, target.low - sums[row]), min(up, target.high - sums[row]))
    }
  }

  (down, up)
}
