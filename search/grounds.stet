// Equal amounts have other causes than a limit, such as labels with the same adjustment. This tells
// how good the grounds for one are, beyond the three amounts that it has to hold.
import ../model/block { Block }
import ../model/grid { Grid }
import ../model/holds { min_holds }
import ../model/limits { Limit, Limits }
import ../model/rules { Rules, exception_size }
import ./candidates { Candidates }
import ./finish { finish_sketches }
import ./items { Items }
import ./preference { mending_size }
import ./premise { Premise, with_limits }
import ./sketch { promising_sketches }

pub type Grounds =
  // It fakes a flat block, or holds only a flat price that has a typo, or equal amounts that nobody
  // rounded.
  | baseless
  // What it holds might have been equal anyway. Then it only frees a label to bend to a typo.
  | weak
  | strong

// Returns none if the rules don't have this limit. `plain` are the best rules for the `premises`,
// which have no limits.
pub fn grounds_for(
  grid: Grid,
  items: Items,
  premises: [Premise],
  plain: Rules?,
  candidates: Candidates,
  rules: Rules,
  limit: Limit,
) -> Grounds? {
  amount = try rules.formula.limits.get(limit)
  if fakes_flat_block(grid, items, premises, rules, limit, plain) { return :baseless }

  coarsest = premises.map(premise => premise.rounding.step).max() else panic("there's a premise")
  evidence = evidence_by_label(grid, rules, amount)
  var changed = Set<Int>(), is_firm = false
  for cell, supplied in grid.amounts {
    if supplied != amount or rules.held_by(cell) != limit { continue }
    before = rules.before_limits(cell) else panic("the limit changed it")

    // A formula with a finer rounding may be standing in for that one, with a limit to do its job.
    is_finer = rules.formula.rounding.step < coarsest
    if is_finer and (i128(before) - amount).abs() < coarsest { continue }

    position = grid.layout.position(cell)
    labels = List.filled_by(position.size, axis => evidence[axis][position[axis]])
    if labels.any(label => label.could_be_flat()) { continue }
    if labels.all(label => label.exact >= label.close + label.far) { is_firm = true }
    changed.add(before)
  }

  // Where a label is mostly exceptions, equal amounts may just be more of them.
  least = changed.keys().min() else return :baseless
  if not is_firm and changed.all(before => are_close(rules, before, least)) { return :baseless }
  if changed.size >= min_holds and candidates.would_mend(amount) { :strong } else { :weak }
}

// Whether two amounts are about as close as a rounded one and an unrounded one would be.
fn are_close(rules: Rules, one: Int, other: Int) -> Bool {
  (i128(one) - other).abs() <= 2 * i128(rules.formula.rounding.step)
}

// A label's amounts that are away from the limit, by how well the formula gives them.
data Evidence { exact: Int = 0, close: Int = 0, far: Int = 0 }

// An adjustment comes close to any one amount, even a typo.
fn Evidence.could_be_flat(self) -> Bool { @exact == 0 and @close <= 1 }

// There's a list for each axis. A cell in a block is left out, since the block could be what takes
// it away from the limit.
fn evidence_by_label(grid: Grid, rules: Rules, amount: Int) -> List<List<Evidence>> {
  var evidence = grid.layout.axes.map(axis => List.filled(axis.labels.size, Evidence {}))
  for cell, supplied in grid.amounts {
    other = supplied else continue
    expected = rules.exception(cell)?.expected else other
    if other == amount or expected == amount { continue }
    position = grid.layout.position(cell)
    if rules.formula.blocks.any(rule => rule.block.has(position)) { continue }
    for axis, label in position {
      edit found = evidence[axis][label]
      if expected == other {
        found.exact += 1
      } else if are_close(rules, expected, other) {
        found.close += 1
      } else {
        found.far += 1
      }
    }
  }

  evidence
}

// A limit can fake a flat block. The block's labels are moved beyond it, as far as a typo may ask,
// and their other amounts are brought back by a block or by exceptions. That can be shorter, but it
// shows as a limit that only holds what a flat block would, and leaves more to mend than the block
// does.
fn fakes_flat_block(
  grid: Grid,
  items: Items,
  premises: [Premise],
  rules: Rules,
  limit: Limit,
  plain: Rules?,
) -> Bool {
  var rival = plain else return false
  if flat_block_for(rules, limit, rival) is none { return false }

  // The other limit may be real, so the flat block gets its help too.
  Limits { minimum, maximum } = rules.formula.limits
  other = if limit == :minimum { Limits { maximum } } else { Limits { minimum } }
  if other.count() > 0 {
    sketches = promising_sketches(items, with_limits(premises, other))
    rival = finish_sketches(grid, items, sketches, items.count()).best else return false
  }

  block = flat_block_for(rules, limit, rival) else return false

  // A rival that blames more cells outside the block has gone astray, and shows nothing.
  typo_count = block.cells(grid.layout).count(cell => rival.exception(cell) is not none)
  mending_size(rules) > mending_size(rival) - block.size() + exception_size
    and rules.exception_count() >= rival.exception_count() - typo_count
}

// Returns a flat block of the `rival` rules that gives every amount that a limit holds, if any.
fn flat_block_for(rules: Rules, limit: Limit, rival: Rules) -> Block? {
  amount = try rules.formula.limits.get(limit)
  var blocks = rival.formula.blocks.filter(rule => rule.effect == :flat(amount))
  for cell in 0..rules.layout.cell_count {
    if blocks.is_empty() { break }
    if rules.held_by(cell) != limit { continue }
    blocks.retain(rule => rule.block.has(rules.layout.position(cell)))
  }

  blocks.first()?.block
}
