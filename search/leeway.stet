// Finds the ways in which labels can move without losing a cell that the formula meets.
import graph { UnionFind }
import ./free { likely_zero_terms }
import ./problem { Problem }
import ./system { System }

// Adding the same amount to the `raised` terms, and taking it from the `lowered` ones, changes the
// sums of just the `clues`.
pub data Leeway { raised: List<Size>, lowered: List<Size> = [], clues: List<Clue> = [] }

// `sign` is -1 if the row has a lowered term, and 1 if it has a raised one.
pub data Clue { row: Size, sign: F64, is_met: Bool = false }

// `hits` are the rows that are within their targets.
pub fn find_leeways(problem: Problem, system: System, hits: [Size]) -> List<Leeway> {
  // A cell at a limit holds no label in place, even if it's met.
  met = system.closed(hits).filter(row => not system.targets[row].is_approximate)
  if met.size == system.targets.size { return [] }

  // A cell that's free says nothing about its other labels.
  var states = List.filled(system.targets.size, State.missed)
  for row in met { states[row] = :met }
  for term in likely_zero_terms(system, met) {
    for row in system.rows_of[term] { states[row] = :free }
  }

  var leeways = problem.label_terms
    .flat_map(terms => terms)
    .filter_map(term => leeway_of_label(system, states, term))

  for second in 0..problem.label_terms.size {
    for first in 0..second { leeways.append(islands(system, states, first, second)) }
  }

  leeways
}

type State = met | missed | free

// A label has leeway if none of its cells are met, or if it has more that weren't rounded.
fn leeway_of_label(system: System, states: [State], term: Size) -> Leeway? {
  rows = system.rows_of[term].filter(row => states[row] != :free)
  met_count = rows.count(row => states[row] == :met)
  is_held = met_count >= max(1, rows.count(row => system.targets[row].is_approximate))
  if rows.is_empty() or is_held { return none }
  Leeway {
    raised: [term],
    clues: rows.map(row => Clue { row, sign: 1.0, is_met: states[row] == :met }),
  }
}

// Met cells tie the labels of two axes together. A group that isn't tied to the largest one can
// trade an amount between its two sides, as can a product and a tier that only it has.
fn islands(system: System, states: [State], first: Size, second: Size) -> List<Leeway> {
  ends = List.filled_by(states.size, row => {
    terms = system.terms_of(row)
    (terms[1 + first], terms[1 + second])
  })

  var ties = UnionFind(), sides = List.filled(system.rows_of.size, Side.neither)
  for row, (raised, lowered) in ends {
    if states[row] != :met { continue }
    _ = ties.union(raised, lowered)
    (sides[raised], sides[lowered]) = (:raised, :lowered)
  }

  var groups = Map<Size, Leeway>()
  for term, side in sides {
    if side == :neither { continue }
    edit group = groups.get_or_insert(ties.find(term), Leeway { raised: [] })
    if side == :raised { group.raised.push(term) } else { group.lowered.push(term) }
  }

  for row, (raised, lowered) in ends {
    (up, down) = (ties.find(raised), ties.find(lowered))
    if states[row] != :missed or up == down { continue }
    if edit groups.get(up) is some(group) { group.clues.push(Clue { row, sign: 1.0 }) }
    if edit groups.get(down) is some(group) { group.clues.push(Clue { row, sign: -1.0 }) }
  }

  by_size = groups.values().sorted_by(group => group.raised.size + group.lowered.size)
  by_size.first_items(max(0, by_size.size - 1)).filter(group => not group.clues.is_empty())
}

type Side = neither | raised | lowered
