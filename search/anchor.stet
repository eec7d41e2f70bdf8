// A fit only follows the cells that it meets. A label that has none, such as a product that was
// never rounded, would be left with another label's amounts. This gives it the middle of its own.
import ./exact_fit { near, readmit, rows_within }
import ./problem { Patch, Problem }
import ./rough_fit { median }
import ./system { System }

// A term that can move without losing a met row, and the missed rows that suggest where to.
data Slack { term: Size, clues: List<Size> }

const max_rounds = 8

// Moves each such label, and returns a system whose rows hold it there. Returns none if the met
// cells already fix every amount.
pub fn anchor(problem: Problem, patches: [Patch], edit values: List<F64>) -> System? {
  whole = problem.whole_system(patches)
  slacks = slacks_of(problem, whole, whole.hits(values))
  if slacks.is_empty() { return none }

  place_in_order(whole, slacks, edit values)
  for _ in 0..max_rounds {
    for slack in slacks { slack.move_to_middle(whole, slack.clues, edit values) }
  }

  clues = Set.of(slacks.flat_map(slack => slack.clues))
  var system = System(values.size)
  for row, target in whole.targets {
    if not target.is_approximate or clues.has(row) { system.add_row(whole.terms_of(row), target) }
  }

  // The other labels have some room too, and can often make every clue come out as its own amount,
  // rounded.
  readmit(system, edit values)
  system
}

// Whether a loose fit has such a label.
pub fn needs_anchor(problem: Problem, patches: [Patch], values: [F64]) -> Bool {
  whole = problem.whole_system(patches)
  not slacks_of(problem, whole, rows_within(whole, values, near)).is_empty()
}

fn slacks_of(problem: Problem, system: System, hits: [Size]) -> List<Slack> {
  var is_met = List.filled(system.targets.size, false)
  for row in hits { is_met[row] = not system.targets[row].is_approximate }
  var slacks = List<Slack>()
  for term in problem.label_terms.flat_map(terms => terms) {
    rows = system.rows_of[term]
    if rows.is_empty() or rows.any(row => is_met[row]) { continue }
    slacks.push(Slack { term, clues: rows })
  }

  slacks
}

// A clue means little while it depends on another slack that hasn't been placed. So those with a
// clue of their own go first, and the others wait for as long as any can be placed that way.
fn place_in_order(system: System, slacks: [Slack], edit values: [F64]) {
  var unplaced_counts = List.filled(system.targets.size, 0)
  for slack in slacks {
    for row in slack.clues { unplaced_counts[row] += 1 }
  }

  var waiting = List<Size>.filled_by(slacks.size, at => at), max_unplaced = 1
  while not waiting.is_empty() {
    var still_waiting = List<Size>()
    for at in waiting {
      clues = slacks[at].clues.filter(row => unplaced_counts[row] <= max_unplaced)
      if clues.is_empty() {
        still_waiting.push(at)
        continue
      }

      slacks[at].move_to_middle(system, clues, edit values)
      for row in slacks[at].clues { unplaced_counts[row] -= 1 }
      max_unplaced = 1
    }

    if still_waiting.size == waiting.size { max_unplaced += 1 }
    waiting = still_waiting
  }
}

// Takes the median of what the clues suggest. If some of them can be met, only those count.
fn Slack.move_to_middle(self, system: System, clues: [Size], edit values: [F64]) {
  can_meet = clues.any(row => not system.targets[row].is_approximate)
  shifts = clues
    .filter(row => system.targets[row].is_approximate != can_meet)
    .map(row => system.targets[row].middle() - system.sum(row, values))

  values[@term] += median(shifts) else panic("a slack has a clue")
}
