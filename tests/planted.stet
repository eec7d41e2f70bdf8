// Makes grids from random formulas and edits, so that a test knows how short their rules can be.
import gridformula {
  Axis, Block, BlockRule, Choice, Effect, Formula, Grid, Kind, Labels, Limits, Number, Rounding,
}
import random { Rng }
import ../model/indexes { indexes }
import ./grids { grid_by, worked_out }

// What the labels' adjustments are like.
pub type Numbers =
  | short
  | untidy  // They're long, as after years of indexing to inflation.
  // As in a real price list, each axis rises from a label with no adjustment, by factors of one
  // place up to 5, or by amounts up to 100.00. It has up to 40 labels.
  | rising

pub data Plan {
  sizes: List<Size>,
  kind: Kind,
  rounding: Rounding = Rounding {},
  blank_share: F64 = 0.0,
  edit_share: F64 = 0.0,
  block_count: Size = 0,

  // The fewest labels that a block has on each of its axes.
  min_block_width: Size = 1,

  // If there's an amount, one more block has it throughout. On each of `wide_axis_count` axes, that
  // block has at least half of the labels, and leaves out at least three.
  wide_flat: Int? = none,
  wide_axis_count: Size = 2,

  numbers: Numbers = :short,

  // If there's none, it's drawn too.
  base: Int? = none,

  // Whether every edit is a single rounding step, which is the hardest kind to see.
  has_subtle_edits: Bool = false,

  fee: Int = 0,

  // About how many cells in a hundred are raised to a minimum, and how many are cut to a maximum.
  // The minimum doesn't fit the rounding.
  raised_percent: Size = 0,
  cut_percent: Size = 0,
}

pub data Planted { grid: Grid, formula: Formula, edited: List<Size> }

// The size of the rules that the grid was made from.
pub fn Planted.size(self) -> Size { @formula.size() + 2 * @edited.size }

// If a formula is `given`, it takes the place of the drawn one, and the blanks stay where they
// were.
pub fn plant(plan: Plan, seed: Int, given: Formula? = none) -> Planted {
  var rng = random.new(seed)
  axes = List.filled_by(plan.sizes.size, at => {
    Axis { name: "axis {at}", labels: List.filled_by(plan.sizes[at], label => "{label}") }
  })

  drawn = drawn_formula(plan, edit rng)
  var formula = given else drawn
  if plan.raised_percent + plan.cut_percent > 0 { formula.limits = limits_for(plan, formula) }

  // Most cells may be blank, so those aren't worked out.
  grid = grid_by(axes, 0, at => {
    if rng.chance(plan.blank_share) { return none }
    amount = formula.amount(at) else panic("planted amounts are small")
    if rng.chance(plan.edit_share) { edit_by_hand(plan, amount, edit rng) } else { amount }
  })

  edited = indexes(grid.amounts.size).filter(cell => {
    grid.amounts[cell] is some(amount) and formula.amount(grid.layout.position(cell)) != amount
  })

  Planted { grid, formula, edited }
}

// It has no limits, which `plant` adds.
pub fn drawn_formula(plan: Plan, edit rng: Rng) -> Formula {
  adjustments = plan.sizes.map(size => drawn_axis(plan, size, edit rng))
  base = Number { digits: plan.base else (50 * rng.between(100, 400)) }
  var blocks = List.filled_by(plan.block_count, _ => drawn_block_rule(plan, edit rng))
  if plan.wide_flat is some(amount) {
    blocks.push(BlockRule { block: wide_block(plan, edit rng), effect: :flat(amount) })
  }

  Formula { kind: plan.kind, base, adjustments, blocks, rounding: plan.rounding, fee: plan.fee }
}

fn drawn_axis(plan: Plan, size: Size, edit rng: Rng) -> List<Number> {
  if plan.numbers == :rising {
    return [plan.kind.neutral()] + drawn_labels(40, size - 1, edit rng).map(at => match plan.kind {
      :additive => Number { digits: 250 * at + rng.between(1, 250) }
      :multiplicative => Number { digits: 11 + at, places: 1 }
    })
  }

  var numbers = List.filled_by(size, _ => drawn_adjustment(plan, edit rng))
  numbers[rng.below(size)] = plan.kind.neutral()
  numbers
}

fn limits_for(plan: Plan, formula: Formula) -> Limits {
  unlimited = worked_out(formula, (at, _) => formula.before_limits(at))
  amounts = unlimited.amounts.filter_map(amount => amount).sorted()
  (raised, cut) = (amounts.size * plan.raised_percent / 100, amounts.size * plan.cut_percent / 100)
  Limits {
    minimum: if raised > 0 { amounts[raised] - 1 } else { none },
    maximum: if cut > 0 { amounts[amounts.size - 1 - cut] } else { none },
  }
}

// The block has up to half of the labels of two axes.
fn drawn_block_rule(plan: Plan, edit rng: Rng) -> BlockRule {
  var choices = List.filled(plan.sizes.size, Choice.all)
  for axis in rng.sample(indexes(plan.sizes.size), 2) {
    size = plan.sizes[axis]
    width = plan.min_block_width + rng.below(size / 2 - plan.min_block_width + 1)
    choices[axis] = :only(drawn_labels(size, width, edit rng))
  }

  effect: Effect = if rng.chance(0.3) {
    :flat(rng.between(1000, 9000))
  } else {
    :adjust(drawn_adjustment(plan, edit rng))
  }

  BlockRule { block: Block { choices }, effect }
}

fn wide_block(plan: Plan, edit rng: Rng) -> Block {
  var choices = List.filled(plan.sizes.size, Choice.all)
  for axis in rng.sample(indexes(plan.sizes.size), plan.wide_axis_count) {
    size = plan.sizes[axis]
    width = size / 2 + rng.below(size - 2 - size / 2)
    choices[axis] = :only(drawn_labels(size, width, edit rng))
  }

  Block { choices }
}

pub fn drawn_labels(label_count: Size, width: Size, edit rng: Rng) -> Labels {
  // allow(slow-guard): the list is short
  rng.sample(indexes(label_count), width).sorted()
}

fn drawn_adjustment(plan: Plan, edit rng: Rng) -> Number {
  match (plan.kind, plan.numbers == :untidy) {
    (:additive, false) => Number { digits: rng.between(-1000, 5000) }
    (:additive, true) => Number { digits: rng.between(-1_000_000, 5_000_000), places: 3 }
    (:multiplicative, false) => Number { digits: rng.between(50, 250), places: 2 }
    (:multiplicative, true) => Number { digits: rng.between(5_000_000, 25_000_000), places: 7 }
  }
}

fn edit_by_hand(plan: Plan, amount: Int, edit rng: Rng) -> Int {
  direction = if rng.chance(0.5) { 1 } else { -1 }
  if plan.has_subtle_edits { return amount + direction * plan.rounding.step }
  match rng.below(3) {
    0 => amount * 10 + 1
    1 => amount + direction * plan.rounding.step * rng.between(5, 50)
    else => amount + direction * plan.rounding.step * rng.between(5, 50) + 1
  }
}
