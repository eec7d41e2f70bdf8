// Equal amounts have other causes than a limit, such as labels with the same adjustment. This tells
// how good the grounds for one are, beyond the three amounts that it has to hold.
import ../model/grid { Grid }
import ../model/holds { min_holds }
import ../model/limits { Limit }
import ../model/rules { Rules }

pub type Grounds =
  // It holds only a flat price that has a typo, or equal amounts that nobody rounded.
  | baseless
  // What it holds might have been equal anyway. Then it only frees a label to bend to a typo.
  | weak
  | strong

// Returns none if the rules don't have this limit. `coarsest` is the largest step on offer.
pub fn grounds_for(grid: Grid, rules: Rules, limit: Limit, coarsest: Int) -> Grounds? {
  amount = try rules.formula.limits.get(limit)
  evidence = evidence_by_label(grid, rules, amount)
  var changed = Set<Int>()
  for cell, supplied in grid.amounts {
    if supplied != amount or rules.held_by(cell) != limit { continue }
    before = rules.before_limits(cell) else panic("the limit changed it")

    // A formula with a finer rounding may be standing in for that one, with a limit to do its job.
    if rules.formula.rounding.step < coarsest and (i128(before) - amount).abs() < coarsest {
      continue
    }

    if is_telling(evidence, grid.layout.position(cell), are_close(rules, before, amount)) {
      changed.add(before)
    }

    if changed.size >= min_holds { return :strong }
  }

  if changed.is_empty() { :baseless } else { :weak }
}

// Whether two amounts are about as close as a rounded one and an unrounded one would be.
fn are_close(rules: Rules, one: Int, other: Int) -> Bool {
  (i128(one) - other).abs() <= 2 * i128(rules.formula.rounding.step)
}

// The amounts that show a label to be away from the limit: those that the formula gives, and those
// that it comes close to. A typo shows nothing.
data Evidence { exact: Int = 0, close: Int = 0 }

// The keys are an axis and a label. A cell in a block is left out, since the block could be what
// takes it away from the limit.
fn evidence_by_label(grid: Grid, rules: Rules, amount: Int) -> Map<(Size, Size), Evidence> {
  var evidence = Map<(Size, Size), Evidence>()
  for cell, supplied in grid.amounts {
    other = supplied else continue
    expected = rules.exception(cell)?.expected else other
    if other == amount or expected == amount or not are_close(rules, expected, other) { continue }
    position = grid.layout.position(cell)
    if rules.formula.blocks.any(rule => rule.block.has(position)) { continue }
    for axis, label in position {
      edit found = evidence.get_or_insert((axis, label), Evidence {})
      if expected == other { found.exact += 1 } else { found.close += 1 }
    }
  }

  evidence
}

// `is_slight` says that the limit changed the amount about as little as rounding would have.
fn is_telling(evidence: Map<(Size, Size), Evidence>, position: [Size], is_slight: Bool) -> Bool {
  for axis, label in position {
    found = evidence.get((axis, label)) else return false

    // An adjustment comes close to any one amount.
    if found.exact < found.close and (is_slight or found.close == 1) { return false }
  }

  true
}
