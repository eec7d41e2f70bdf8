// A grid, as it looks to the search for one kind of formula with one rounding.
import ../model/formula { Formula, Kind }
import ../model/grid { Grid }
import ../model/number { Number }
import ../model/rounding { Rounding }
import ./system { System }
import ./target { Target, target_for }

// The base is the first term, and each axis's labels follow in order.
pub const base_term = 0

pub data Problem {
  grid: read Grid,
  kind: Kind,
  rounding: Rounding,

  // For each cell. There's none for a blank, or for an amount that the formula can't give.
  targets: List<Target?>,

  // The terms of each axis's labels.
  label_terms: List<List<Size>>,
  term_count: Size,
}

pub fn Problem.new(grid: Grid, kind: Kind, rounding: Rounding) -> Problem {
  var label_terms = List<List<Size>>(), term_count: Size = base_term + 1
  for axis in grid.layout.axes {
    label_terms.push(List.filled_by(axis.labels.size, label => term_count + label))
    term_count += axis.labels.size
  }

  targets = grid.amounts.map(amount => target_for(kind, rounding, try amount))
  Problem { grid, kind, rounding, targets, label_terms, term_count }
}

pub fn Problem.system(self) -> System {
  var system = System(@term_count)
  for cell, cell_target in @targets {
    if cell_target is some(target) {
      system.add_row(@terms_at(@grid.layout.position(cell)), target)
    }
  }

  system
}

fn Problem.terms_at(self, position: [Size]) -> List<Size> {
  var terms: List<Size> = [base_term]
  for axis, label in position { terms.push(@label_terms[axis][label]) }
  terms
}

// Makes a formula from a number for each term.
pub fn Problem.formula(self, numbers: [Number]) -> Formula {
  adjustments = @label_terms.map(terms => terms.map(term => numbers[term]))
  Formula { kind: @kind, base: numbers[base_term], adjustments, rounding: @rounding }
}
