// A flat amount can explain an unrounded cell, which no adjustment can. So it saves entries even
// where it's only coincidence, and then the cells that it misses are shown another cell's amount.
import ../model/block { Block }
import ./patch { Patch }
import ./problem { Problem }
import ./rough_fit { median }

type Inspector {
  problem: read Problem,
  sums: List<F64>,

  // The number of flat patches that each item is in.
  layers: List<Size>,

  // For each label's term, whether it has an amount outside the flat patches.
  has_adjustment: List<Bool>,

  // The items of the flat patches that lie on top of the one that's being inspected.
  is_hidden: List<Bool>,
}

// Takes out each flat patch, or label of one, that only stands in for an adjustment.
pub fn drop_stand_ins(problem: Problem, patches: [Patch], values: [F64]) -> List<Patch> {
  var inspector = Inspector(problem, patches, values), kept = List<Patch>()
  for patch in reverse patches {
    if patch.change is :flat(amount) {
      block = inspector.trimmed(patch.block, amount) else continue
      if inspector.is_stand_in(block, amount) { continue }
      for item in problem.items.within(block) { inspector.is_hidden[item] = true }
      kept.push(Patch { ..patch, block })
    } else {
      kept.push(patch)
    }
  }

  kept.reversed()
}

fn Inspector.new(problem: Problem, patches: [Patch], values: [F64]) -> Inspector {
  var layers = List<Size>.filled(problem.items.count(), 0)
  for patch in patches {
    if patch.change is not :flat(_) { continue }
    for item in problem.items.within(patch.block) { layers[item] += 1 }
  }

  var has_adjustment = List.filled(problem.term_count, false)
  for item, count in layers {
    if count > 0 { continue }
    for axis, terms in problem.label_terms {
      has_adjustment[terms[problem.items.label(item, axis)]] = true
    }
  }

  is_hidden = List.filled(problem.items.count(), false)
  Inspector { problem, sums: problem.label_sums(values), layers, has_adjustment, is_hidden }
}

// Returns none if no labels are left on some axis.
fn Inspector.trimmed(self, take block: Block, amount: Int) -> Block? {
  // A block that names other axes too, such as a free zone, may well have a label's only amount.
  names_one_axis = block.named_axis_count() == 1
  for axis, terms in @problem.label_terms {
    :only(named) = block.choices[axis] else continue
    by_label = @problem.items.within(block).group_by(item => @problem.items.label(item, axis))
    labels = named.filter(label => {
      if @has_adjustment[terms[label]] { return true }
      items = by_label.get(label) else return true
      if items.size == 1 { not names_one_axis } else { @belongs(@shown(items), amount) }
    })

    if labels.is_empty() { return none }

    // allow(slow-guard): it's one pass over the labels, after one over all their cells
    block.choices[axis] = :only(labels)
  }

  block
}

fn Inspector.shown(self, items: [Size]) -> List<Size> { items.filter(item => not @is_hidden[item]) }

// Whether a label with these items belongs in a flat block that leaves it no adjustment.
fn Inspector.belongs(self, items: [Size], amount: Int) -> Bool {
  missed = items.filter(item => @problem.items.amounts[item] != amount)
  if missed.is_empty() { return true }
  if items.size - missed.size == 1 { return false }

  // If the other amounts were rounded, the flat one is likely to be a minimum charge or a cap.
  missed.all(item => @problem.targets[item] is not none) or not @follows_formula(items, amount)
}

// No adjustment could take the place of a block that lies wholly on another flat one.
fn Inspector.is_stand_in(self, block: Block, amount: Int) -> Bool {
  items = @shown(@problem.items.within(block))
  items.any(item => @layers[item] == 1) and @follows_formula(items, amount)
}

// Whether one adjustment comes near more of these items than the flat amount does, as when those
// that it gives would have had the same amount anyway.
fn Inspector.follows_formula(self, items: [Size], amount: Int) -> Bool {
  matched = items.first_where(item => @problem.items.amounts[item] == amount) else return false
  flat = @problem.nearest_target(matched) else return false
  cells = items.filter_map(item => {
    target = try @problem.nearest_target(item)
    is_given = @problem.items.amounts[item] == amount
    flat_miss = if is_given { 0.0 } else { (target.middle() - flat.middle()).abs() }
    Cell { shift: target.middle() - @sums[item], flat_miss, step: target.step }
  })

  // As a ratio, a step of a tiny flat amount is so large that any sums would seem alike.
  step = cells.map(cell => cell.step).min() else panic("one item has the flat amount")
  middle_shift = median(cells.map(cell => cell.shift)) else panic("one item has the flat amount")
  near_flat = cells.count(cell => cell.flat_miss <= flat.step)

  // The sums may be rough, but they only have to do twice as well as the flat amount.
  [flat.middle() - @sums[matched], middle_shift].any(shift => {
    cells.count(cell => (cell.shift - shift).abs() <= step + cell.flat_miss / 2.0) > near_flat
  })
}

// The adjustment that an item suggests, and how far it is from the flat amount.
data Cell { shift: F64, flat_miss: F64, step: F64 }
