// A fit only follows the cells that it meets. A label that they don't hold in place, such as a
// product that was never rounded, would be left with another label's amounts. This gives it its
// own.
import ../model/indexes { indexes }
import ./exact_fit { near, rows_within }
import ./leeway { Clue, Leeway, find_leeways }
import ./meet { meet }
import ./patch { Patch }
import ./problem { Problem }
import ./rough_fit { median, most_covered }
import ./system { System }
import ./target { Target }

// `whole` has a row for every item outside the flat patches.
pub type Anchor { whole: System, leeways: List<Leeway> }

const max_rounds = 8

// An unrounded amount that's within this many steps may be off only because the fit is. Meeting the
// nearest ones brings the others closer.
const reaches = [1.0, 4.0]

// Returns none if the cells that are met, to within `steps`, already hold every label in place.
pub fn Anchor.of(problem: Problem, patches: [Patch], values: [F64], steps: F64) -> Anchor? {
  whole = problem.whole_system(patches)
  leeways = find_leeways(problem, whole, rows_within(whole, values, steps))
  if leeways.is_empty() { none } else { Anchor { whole, leeways } }
}

// Moves the labels to where their own amounts suggest, and returns a system that holds them there.
pub fn Anchor.place(self, edit values: List<F64>) -> System {
  @place_in_order(edit values)
  for _ in 0..max_rounds {
    for leeway in @leeways { @move_to_middle(leeway, leeway.clues, edit values) }
  }

  clues = Set.of(@leeways.flat_map(leeway => leeway.clues.map(clue => clue.row)))
  var system = System(values.size)
  for row, target in @whole.targets {
    if not target.is_approximate or clues.has(row) { system.add_row(@whole.terms_of(row), target) }
  }

  meet_unrounded(system, edit values)
  for leeway in @leeways { @pin(leeway, values, edit system) }
  system
}

// To keep a cell at its limit, a label may have left all of its other amounts behind. Only one side
// would then hold it, so this adds a row for where it is.
fn Anchor.pin(self, leeway: Leeway, values: [F64], edit system: System) {
  rows = leeway.clues.map(clue => clue.row)
  closed = @whole.closed(rows)
  row = closed.min_by(row => @whole.miss(row, values)) else return
  if closed.size == rows.size or @whole.miss(row, values) == 0.0 { return }
  target = @whole.targets[row]
  shift = @whole.sum(row, values) - target.middle()
  system.add_row(@whole.terms_of(row), Target {
    ..target,
    low: target.low + shift,
    high: target.high + shift,
  })
}

// If the amounts are just the formula's before rounding, the other labels have the room to give
// them all. It's all or nothing, since bending to some of a few stray amounts would only add
// entries.
fn meet_unrounded(system: System, edit values: List<F64>) {
  for steps in reaches {
    rows = system.all_rows().filter(row => {
      system.miss(row, values) <= if system.targets[row].is_approximate { steps } else { 0.0 }
    })

    var trial = copy values
    if meet(system, rows, Set(), edit trial) { values = trial } else { return }
  }
}

// A missed cell means little while it depends on another leeway that hasn't been placed. So those
// with a clue of their own go first, and the others wait for as long as any can be placed that way.
fn Anchor.place_in_order(self, edit values: [F64]) {
  var unplaced_counts = List.filled(@whole.targets.size, 0)
  for leeway in @leeways {
    for clue in leeway.clues { unplaced_counts[clue.row] += 1 }
  }

  var waiting = indexes(@leeways.size), max_unplaced = 1
  while not waiting.is_empty() {
    var still_waiting = List<Size>()
    for at in waiting {
      leeway = @leeways[at]
      clues = leeway.clues.filter(clue => clue.is_met or unplaced_counts[clue.row] <= max_unplaced)
      if clues.is_empty() {
        still_waiting.push(at)
        continue
      }

      @move_to_middle(leeway, clues, edit values)
      for clue in leeway.clues { unplaced_counts[clue.row] -= 1 }
      max_unplaced = 1
    }

    if still_waiting.size == waiting.size { max_unplaced += 1 }
    waiting = still_waiting
  }
}

// Takes the median of what the clues suggest. If some can be met, it goes on to the nearest place
// that meets the most. A clue at a limit suggests nothing, but can be met.
fn Anchor.move_to_middle(self, leeway: Leeway, clues: [Clue], edit values: [F64]) {
  closed = clues.filter(clue => not @whole.targets[clue.row].is_open())
  middle = median(closed.map(clue => {
    clue.sign * (@whole.targets[clue.row].middle() - @whole.sum(clue.row, values))
  })) else 0.0

  // A few amounts that were set to a limit by hand mustn't outweigh the rest.
  strays = Set.of(clues.filter_map(clue => {
    (target, sum) = (@whole.targets[clue.row], @whole.sum(clue.row, values) + clue.sign * middle)
    if target.is_open() and target.miss(sum) > near { some(clue.row) } else { none }
  }))

  var lows = List<F64>(), highs = List<F64>()
  for clue in clues {
    (target, sum) = (@whole.targets[clue.row], @whole.sum(clue.row, values))
    if target.is_approximate or (strays.size < closed.size and strays.has(clue.row)) { continue }
    (one, other) = (clue.sign * (target.low - sum), clue.sign * (target.high - sum))
    lows.push(min(one, other) - middle)
    highs.push(max(one, other) - middle)
  }

  inset = @whole.inset(clues.map(clue => clue.row)) / 2.0
  shift = middle + most_covered(edit lows, edit highs, inset)
  for term in leeway.raised { values[term] += shift }
  for term in leeway.lowered { values[term] -= shift }
}
