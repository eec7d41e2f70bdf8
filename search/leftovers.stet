// Finds blocks that move their amounts by only a step or a few.
//
// The labels bend to such a block, and share it out among the cells around it. The cells that are
// then missed are scattered, in and out of the block, so counting them doesn't show where it is.
// But what a least squares fit leaves over still leans one way all through it.
import ../model/block { Block }
import ../model/indexes { indexes }
import ./items { Items }
import ./patch { Patch }
import ./problem { Problem }
import ./system { System }

// Rounding alone can look like a block that's thinner than this, or that moves its amounts by fewer
// steps.
pub const min_width = 3
const min_steps = 1.0

// A block that has all but two labels of an axis is written as those two, so such a lead is kept.
pub const min_lead_width = 2

// A cell that's further off counts as this many steps, so that one edit can't make a block.
const max_steps = 1.25

// A block has to take this much off the sum of the squared misses, in steps.
const min_gain = 0.5

const max_seeds = 32
const max_rounds = 4

// What a least squares fit leaves over.
pub type Leftovers {
  items: read Items,

  // For each item. One that wasn't fitted has no weight.
  distances: List<F64>,
  weights: List<F64>,

  // The total weight of each label of each axis.
  label_weights: List<List<F64>>,
}

// `values` are the least squares fit of these `rows` of the system for `patches`.
pub fn Leftovers.new(
  problem: Problem,
  patches: [Patch],
  system: System,
  rows: [Size],
  values: [F64],
) -> Leftovers {
  (items, item_of) = (problem.items, problem.items_in_system(patches))
  var distances = List.filled(items.count(), 0.0), weights = List.filled(items.count(), 0.0)
  var label_weights = items.label_counts.map(count => List.filled(count, 0.0))
  for row in system.closed(rows) {
    (item, target) = (item_of[row], system.targets[row])
    reach = max_steps * target.width
    distances[item] = (target.middle() - system.sum(row, values)).clamp(-reach, reach)
    weights[item] = target.weight()
    for axis, edit totals in label_weights { totals[items.label(item, axis)] += target.weight() }
  }

  Leftovers { items, distances, weights, label_weights }
}

// `gain` is how much the shift would take off the sum of the squared misses.
data Lead { block: Block, shift: F64, gain: F64 }

// Returns the patches that would help the fit, with the likeliest first. The way that a sum rounds
// can make a large block lean too, so they're judged by what they gain for each entry.
pub fn Leftovers.patches(self, affordable_tries: Size) -> List<Patch> {
  if @items.label_counts.size < 2 { return [] }
  var leads =
    @seeds(min(max_seeds, affordable_tries)).filter_map(seed => @shortened(try @grow(seed)))
  leads.retain(lead => is_as_wide(@items, lead.block, min_lead_width))
  leads.sort_by(
    lead => (not is_as_wide(@items, lead.block, min_width), -lead.gain / F64(lead.block.size()))
  )
  leads.dedup_by(lead => lead.block)
  leads.map(lead => Patch { block: lead.block, change: :shift(lead.shift) })
}

// Whether a block names this many labels of each axis that it names. On a short axis, fewer will
// do, since one that's wide enough may be written as the few labels that it leaves out.
pub fn is_as_wide(items: Items, block: Block, width: Size) -> Bool {
  for axis, choice in block.choices {
    :only(labels) = choice else continue
    if labels.size < min(width, items.label_counts[axis] - min_width) { return false }
  }

  true
}

fn Leftovers.steps(self, item: Size) -> F64 { @distances[item].abs() * @weights[item].sqrt() }

// Rounding leaves an amount up to half a step from a perfect fit, and the rest is for this fit's
// own error.
const rounding_steps = 0.55

// Returns some of the items that are furthest off. They're spread over all that are further than
// rounding would leave them, since the very furthest may be edits.
fn Leftovers.seeds(self, wanted: Size) -> List<Size> {
  var pool = indexes(@distances.size)
  if pool.count(item => @steps(item) > rounding_steps) >= wanted {
    pool.retain(item => @steps(item) > rounding_steps)
  } else {
    pool.sort_by(item => -@steps(item))
    pool.truncate(wanted)
  }

  count = min(wanted, pool.size)
  List.filled_by(count, at => pool[at * pool.size / count])
}

// One axis at a time gets the best labels for the others' choices, until nothing changes.
fn Leftovers.grow(self, seed: Size) -> Lead? {
  var lead = Lead { block: Block.at(@items.position(seed)), shift: @distances[seed], gain: 0.0 }
  axis_count = @items.label_counts.size
  for _ in 0..max_rounds {
    before = copy lead.block
    for turn in 0..axis_count {
      lead = try @with_best_labels(lead, (seed + turn) % axis_count)
    }

    if lead.block == before { break }
  }

  if lead.gain > min_gain and could_bend_labels(@items, lead.block) { lead } else { none }
}

// A label bends by about the share of its cells that are in a block, times the block's shift. With
// less than one cell in this many, even three steps bend it by under a tenth of one.
const cells_per_bending_cell = 32

// Where a block has very little of each label, they stay put, and its cells are plainly missed. The
// share of the grid that's across the block is the share that it has of each of this axis's labels.
fn could_bend_labels(items: Items, block: Block) -> Bool {
  for axis, choice in block.choices {
    if choice == :all { continue }
    if cells_per_bending_cell * items.across(block, axis).size >= items.count() { return true }
  }

  false
}

// Some of a block's items. `force` is how hard they ask for a shift, and `stiffness` is how hard
// they would resist one, once their own labels on one axis had bent to it.
data Part { count: Int = 0, weight: F64 = 0.0, force: F64 = 0.0, stiffness: F64 = 0.0 }

// Returns the part that each label of an axis has, or would have if it were in the block.
fn Leftovers.parts(self, lead: Lead, axis: Size) -> List<Part> {
  var parts = List.filled(@items.label_counts[axis], Part {})
  for item in @items.across(lead.block, axis) {
    edit part = parts[@items.label(item, axis)]
    part.count += Int(@weights[item] > 0.0)
    part.weight += @weights[item]
    part.force += 1.0.copysign(lead.shift) * @weights[item] * @distances[item]
  }

  for label, edit part in parts {
    if part.count == 0 { continue }

    // The label would take up the part's share of any shift, and only the rest would be resisted.
    part.stiffness = part.weight * (1.0 - part.weight / @label_weights[axis][label])
  }

  parts
}

// Less stiffness than this, for its weight, is only the error of floats.
const negligible = 1e-9

// Puts the labels in order of the shift that they ask for, and takes as many as gain the most.
//
// Shifting some cells by s takes 2 × force × s - stiffness × s² off the sum of the squared misses,
// which is greatest where s is force / stiffness. No two labels of an axis share a cell, so their
// parts just add up, and `sum` is the part of the labels so far.
fn Leftovers.with_best_labels(self, lead: Lead, axis: Size) -> Lead? {
  parts = @parts(lead, axis)
  labels = indexes(parts.size)
    .filter(label => parts[label].stiffness > negligible * parts[label].weight)
    .sorted_by(label => -parts[label].force / parts[label].stiffness)

  (total, soaked) = (labels.sum(label => parts[label].stiffness), @soaked_share(lead.block, axis))
  var sum = Part {}, best_count = 0, best_shift = 0.0, best_gain = -F64.infinity()
  for at, label in labels {
    sum.count += parts[label].count
    sum.weight += parts[label].weight
    sum.force += parts[label].force
    sum.stiffness += parts[label].stiffness

    // The other axes' labels bend too, in proportion to how much of this axis the block has.
    stiffness = sum.stiffness * (1.0 - soaked * sum.stiffness / total)
    if at + 1 < min(min_width, labels.size) or stiffness <= negligible * total { continue }

    // A weight is 1 / width², so the root is the size of a typical step in these cells.
    shift = max(sum.force / stiffness, min_steps * (F64(sum.count) / sum.weight).sqrt())
    gain = shift * (2.0 * sum.force - shift * stiffness)
    if gain > best_gain { (best_count, best_shift, best_gain) = (at + 1, shift, gain) }
  }

  if best_count == 0 { return none }
  var block = copy lead.block
  chosen = labels[..best_count].sorted()

  // allow(slow-guard): it's one more pass over the labels
  block.choices[axis] = if best_count == labels.size { :all } else { :only(chosen) }
  Lead { block, shift: best_shift.copysign(lead.shift), gain: best_gain }
}

// If a block had every label of this axis, the other axes' labels could make up for this share of
// its shift. That's all of it if it names just one of those axes.
//
// Say that it has the share p of each other axis, and so `inside`, their product, of the grid. Its
// shift is then a pattern of ones and zeros whose variance is inside × (1 - inside). Each axis's
// labels can match inside² × (1 - p) / p of that, and on a full grid those parts add up. The result
// is their sum over the variance.
fn Leftovers.soaked_share(self, block: Block, axis: Size) -> F64 {
  var inside = 1.0, odds = 0.0
  for other, choice in block.choices {
    :only(labels) = choice else continue
    if other == axis { continue }
    share = labels.sum(label => @label_weights[other][label]) / @label_weights[other].sum()
    inside *= share
    odds += (1.0 - share) / share
  }

  odds * inside / (1.0 - inside)
}

// If a block names two axes, the opposite shift on the other labels of either one does as well.
fn Leftovers.shortened(self, take lead: Lead) -> Lead {
  if lead.block.named_axis_count() != 2 { return lead }
  for axis, edit choice in lead.block.choices {
    :only(labels) = choice else continue
    others = indexes(@items.label_counts[axis])
      .filter(label => @label_weights[axis][label] > 0.0 and not choice.has(label))

    // allow(slow-guard): it's one more pass over the labels
    if others.size < labels.size { (choice, lead.shift) = (:only(others), -lead.shift) }
  }

  lead
}
