// The search's problem, with the grid left behind. Each *row* stands for a cell, and asks that the
// values of some *terms* add up to a sum within its target. A term is the base or an adjustment.
import ../model/indexes { indexes }
import ./target { Target }

pub type System {
  pub readonly targets: List<Target>,

  // The rows that each term is part of.
  pub readonly rows_of: List<List<Size>>,

  // Every row's terms, one row after another. A row's begin at `offsets[row]`.
  terms: List<Size>,
  offsets: List<Size>,
}

pub fn System.new(term_count: Size) -> System {
  System { targets: [], rows_of: List.filled(term_count, List<Size>()), terms: [], offsets: [0] }
}

pub fn System.add_row(edit self, terms: [Size], target: Target) {
  for term in terms { @rows_of[term].push(@targets.size) }
  @terms.extend(terms)
  @offsets.push(@terms.size)
  @targets.push(target)
}

// How far inside its range a sum is no longer a tie, in rounding steps.
const tie_clearance = 1e-5

// Takes a little off both ends of each target.
pub fn System.rule_out_ties(edit self) {
  for edit target in @targets {
    target.low += tie_clearance * target.step
    target.high -= tie_clearance * target.step
  }
}

pub fn System.all_rows(self) -> List<Size> { indexes(@targets.size) }

// Leaves out the rows with open targets, which would bend a fit toward a limit.
pub fn System.closed(self, rows: [Size]) -> List<Size> {
  rows.filter(row => not @targets[row].is_open())
}

// If any of these rows has an open target, returns how far inside it a sum is well inside.
pub fn System.inset(self, rows: [Size]) -> F64 {
  rows.first_where(row => @targets[row].is_open()).map(row => @targets[row].step / 2.0)
    else F64.infinity()
}

pub inline fn System.terms_of(self, row: Size) -> [Size] {
  @terms[@offsets[row]..@offsets[row + 1]]
}

pub inline fn System.sum(self, row: Size, values: [F64]) -> F64 {
  var sum = 0.0
  for term in @terms_of(row) { sum += values[term] }
  sum
}

pub fn System.sums(self, values: [F64]) -> List<F64> {
  List.filled_by(@targets.size, row => @sum(row, values))
}

// Returns the rows whose sums are within their targets.
pub fn System.hits(self, values: [F64]) -> List<Size> {
  @all_rows().filter(row => @targets[row].has(@sum(row, values)))
}

pub fn System.miss(self, row: Size, values: [F64]) -> F64 { @targets[row].miss(@sum(row, values)) }

// How often a step may solve the system again to try an idea. A small grid leaves the most in
// doubt, and it's also where tries are cheap.
pub fn System.affordable_tries(self) -> Size { 4 + 300_000 / (1 + @terms.size) }
