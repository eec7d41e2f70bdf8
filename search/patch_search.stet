// Finds rules for whole blocks, among the cells that the labels' adjustments miss.
import random
import ../model/block { Block }
import ../model/indexes { indexes }
import ./grow { Grown, grow }
import ./patch { Change, Patch }
import ./problem { Problem }
import ./rough_fit { most_covered }

// A shift that comes from one cell is only known to about a rounding step. So at first, it's taken
// to mend any missed cell that it brings within this many steps of its target.
const seed_slack = 0.5

// What the formula gives for each item, as patches are put on and taken off.
type Canvas {
  problem: read Problem,
  values: List<F64>,
  sums: List<F64>,
  flats: List<Int?>,

  // A cell that's within this many steps of its target counts as met.
  slack: F64,

  // The number of items that have been looked at.
  work: Int = 0,
}

// Reshapes or drops each of the current patches, and adds any new ones that would save entries.
// That can move a shift between a patch and some labels, so it also changes their values.
pub fn find_patches(
  problem: Problem,
  edit values: List<F64>,
  current: [Patch],
  slack: F64,
) -> List<Patch> {
  flats = List<Int?>.filled(problem.targets.size, none)
  var canvas = Canvas { problem, values, sums: problem.label_sums(values), flats, slack }
  for patch in current { canvas.shift(patch, 1.0) }

  var patches = List<Patch>()
  for patch in current.sorted_by(patch => patch.change is :shift(_)) {
    canvas.shift(patch, -1.0)
    canvas.add_if_useful(patch, edit patches)
  }

  proposals = canvas.proposals()
  max_work = canvas.work + canvas.work_allowance()
  for patch in proposals {
    if canvas.work > max_work { break }
    canvas.add_if_useful(patch, edit patches)
  }

  values = canvas.values
  patches
}

// How many items one pass may look at. On a grid without a pattern, it would otherwise take time
// that grows with the square of the size.
fn Canvas.work_allowance(self) -> Int { 2_000_000 + 24 * @sums.size }

fn Canvas.shift(edit self, patch: Patch, sign: F64) {
  :shift(distance) = patch.change else return
  for item in @problem.items.within(patch.block) { @sums[item] += sign * distance }
}

fn Canvas.add_if_useful(edit self, seed: Patch, edit patches: List<Patch>) {
  (patch, _) = @improve(seed) else return
  @shift(patch, 1.0)
  match patch.change {
    :flat(amount) => {
      // It goes beneath the other flat patches, unless it's better than they are where they meet.
      items = @problem.items.within(patch.block)
      shared_items = items.filter(item => @flats[item] is not none)
      is_on_top = shared_items.sum(item => @gain(item, patch.change)) >= 0
      for item in items {
        if is_on_top or @flats[item] is none { @flats[item] = amount }
      }

      patches.insert(if is_on_top { patches.size } else { 0 }, patch)
    }
    :shift(distance) => {
      block = @reclaim(patch.block, distance)
      if not @move_into_labels(block, distance) { patches.push(Patch { ..patch, block }) }
    }
  }
}

// A block that names labels of just one axis needs no rule, since their adjustments can do its job.
fn Canvas.move_into_labels(edit self, block: Block, distance: F64) -> Bool {
  if block.named_axis_count() != 1 { return false }
  for axis, choice in block.choices {
    :only(labels) = choice else continue
    for label in labels { @values[@problem.label_terms[axis][label]] += distance }
  }

  true
}

// Where a block has most of a label's cells, the label's adjustment soaks up the block's shift, and
// it's the label's other cells that look wrong. This adds such labels to the block, and takes the
// shift back out of their adjustments.
fn Canvas.reclaim(edit self, take block: Block, distance: F64) -> Block {
  items = @problem.items
  for at, label_count in items.label_counts {
    if block.choices[at] == :all { continue }
    inside = items.across(block, at)

    // A block with so little of each label can't have swayed its adjustment.
    if 8 * inside.size < items.count() { continue }
    @work += items.count()
    var is_inside = List.filled(items.count(), false)
    for item in inside { is_inside[item] = true }
    var outside_by_label = List.filled(label_count, List<Size>())
    for item in 0..items.count() {
      if not is_inside[item] { outside_by_label[items.label(item, at)].push(item) }
    }

    var labels = List<Size>()
    for label, outside in outside_by_label {
      if not block.choices[at].has(label) {
        if outside.sum(item => @gain(item, :shift(-distance))) <= 0 { continue }
        for item in outside { @sums[item] -= distance }
        @values[@problem.label_terms[at][label]] -= distance
      }

      labels.push(label)
    }

    // allow(slow-guard): it's one pass over the labels, after one over all their cells
    block.choices[at] = :only(labels)
  }

  block
}

// Grows patches from the missed cells, and returns them with the largest saving first. If there are
// too many such cells to try, it samples them, which is least likely to overlook a large block.
fn Canvas.proposals(edit self) -> List<Patch> {
  var seeds = indexes(@sums.size)
  seeds.retain(item => not @is_met(item))
  var rng = random.new(0)
  rng.shuffle(edit seeds)

  max_work = @work + @work_allowance()
  var found = List<(Patch, Int)>(), covered = Set<(Size, Bool)>()
  for seed in seeds {
    if @work > max_work { break }
    for change in @changes_that_mend(seed) {
      is_flat = change is :flat(_)
      if covered.has((seed, is_flat)) { continue }
      (patch, saving) =
        @improve(Patch { block: Block.at(@problem.items.position(seed)), change }) else continue

      for item in @mended_by(patch) { covered.add((item, is_flat)) }
      found.push((patch, saving))
    }
  }

  found.sorted_by(((_, saving)) => -saving).map(((patch, _)) => patch)
}

fn Canvas.changes_that_mend(self, item: Size) -> List<Change> {
  var changes: List<Change> = [:flat(@problem.items.amounts[item])]
  if @distance(item) is some(distance) { changes.push(:shift(distance)) }
  changes
}

// Returns the grown patch and the entries that it saves, or none if it saves nothing.
fn Canvas.improve(edit self, take patch: Patch) -> (Patch, Int)? {
  var grown = @grow(patch, seed_slack)
  if grown.saving > 0 and patch.change is :shift(_) {
    patch.block = grown.block
    patch.change = :shift(@best_shift(@mended_by(patch)))
    grown = @grow(patch, @fit_slack())
  }

  if grown.saving > 0 and patch.change is :flat(_) {
    beneath = @grow_beneath(Patch { ..patch, block: grown.block })
    if beneath.saving > grown.saving { grown = beneath }
  }

  if grown.saving <= 0 { return none }
  (Patch { block: grown.block, change: patch.change }, grown.saving)
}

// Returns the shift that meets the most of these cells.
fn Canvas.best_shift(self, items: [Size]) -> F64 {
  var lows = List<F64>(), highs = List<F64>(), inset = F64.infinity()
  for item in items {
    target = @problem.targets[item] else continue
    slack = @fit_slack() * target.step
    lows.push(target.low - slack - @sums[item])
    highs.push(target.high + slack - @sums[item])
    if target.is_open() { inset = target.step }
  }

  most_covered(edit lows, edit highs, inset)
}

// About how many steps a refit could move a cell, which is less when each term has more cells.
fn Canvas.fit_slack(self) -> F64 {
  min(seed_slack, (F64(@values.size) / F64(@sums.size)).sqrt())
}

fn Canvas.grow(edit self, patch: Patch, slack: F64) -> Grown {
  grown = grow(@problem.items, patch.block, item => @gain(item, patch.change, slack))
  @work += grown.work
  grown
}

// Grows a flat patch as if it were beneath the others, where it can't break their cells.
fn Canvas.grow_beneath(edit self, patch: Patch) -> Grown {
  grown = grow(@problem.items, patch.block, item => {
    if @flats[item] is none { @gain(item, patch.change) } else { 0 }
  })

  @work += grown.work
  grown
}

fn Canvas.mended_by(self, patch: Patch) -> List<Size> {
  @problem.items.within(patch.block).filter(item => @gain(item, patch.change) > 0)
}

// Returns 1 if a change would mend this cell, and -1 if it would break it.
inline fn Canvas.gain(self, item: Size, change: Change, slack: F64 = seed_slack) -> Int {
  was_met = @is_met(item)
  will_be_met = match change {
    :flat(amount) => @problem.items.amounts[item] == amount
    :shift(_) if @flats[item] is not none => was_met
    :shift(distance) => @is_within(item, distance, if was_met { 0.0 } else { slack })
  }

  Int(will_be_met) - Int(was_met)
}

inline fn Canvas.is_met(self, item: Size) -> Bool {
  if @flats[item] is some(flat) { return @problem.items.amounts[item] == flat }
  @is_within(item, 0.0, @slack)
}

inline fn Canvas.is_within(self, item: Size, shift: F64, slack: F64) -> Bool {
  @problem.targets[item] is some(target) and target.is_within(@sums[item] + shift, slack)
}

fn Canvas.distance(self, item: Size) -> F64? { (try @problem.targets[item]).middle() - @sums[item] }
