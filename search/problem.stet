// A grid, as it looks to the search under one premise.
import ../model/formula { BlockRule, Effect, Formula }
import ../model/indexes { indexes }
import ../model/number { Number }
import ./items { Items }
import ./patch { Patch }
import ./premise { Premise, less_fee }
import ./signs { Signs, shows_sign }
import ./system { System }
import ./target { Target, approximate_target }

// The base is the first term. Each axis's labels follow in order, and then the patches.
pub const base_term = 0

pub data Problem {
  items: read Items,
  premise: read Premise,
  signs: Signs,

  // What a product with a factor of 0 gives before the limits, which is just its fee, rounded.
  free_amount: Int,

  // For each item. There's none for an amount that the formula can't give.
  targets: List<Target?>,

  // The terms of each axis's labels.
  label_terms: List<List<Size>>,

  // This doesn't count patches.
  term_count: Size,
}

pub fn Problem.new(items: Items, premise: Premise) -> Problem {
  Premise { kind, rounding, fee, .. } = premise
  var label_terms = List<List<Size>>(), term_count: Size = base_term + 1
  for label_count in items.label_counts {
    label_terms.push(List.filled_by(label_count, label => term_count + label))
    term_count += label_count
  }

  free = Formula { kind: :additive, base: Number { digits: fee }, adjustments: [], rounding }
  free_amount = free.amount([]) else fee
  signs = if kind == :multiplicative {
    Signs.of(items, premise.plateaus, fee, free_amount)
  } else {
    Signs.all_positive(items)
  }

  targets = List.filled_by(items.count(), item => {
    premise.target(items.amounts[item], signs.is_negative_item[item])
  })

  Problem { items, premise, signs, free_amount, targets, label_terms, term_count }
}

// Has a row for each item that has a target and isn't in a flat patch.
pub fn Problem.system(self, patches: [Patch]) -> System { @system_for(patches, @targets) }

// Also has an approximate row for each item that has no target.
pub fn Problem.whole_system(self, patches: [Patch]) -> System {
  @system_for(patches, List<Target?>.filled_by(@targets.size, item => @nearest_target(item)))
}

pub fn Problem.nearest_target(self, item: Size) -> Target? {
  if @targets[item] is some(target) { return target }
  (rounding, net) = try less_fee(@premise.rounding, @items.amounts[item], @premise.fee)
  approximate_target(@premise.kind, rounding, net, @signs.is_negative_item[item])
}

// Returns the item for each row of `system`.
pub fn Problem.items_in_system(self, patches: [Patch]) -> List<Size> {
  flats = @flats(patches)
  indexes(flats.size).filter(item => @targets[item] is not none and flats[item] is none)
}

fn Problem.system_for(self, patches: [Patch], targets: [Target?]) -> System {
  flats = @flats(patches)
  var patch_terms = List.filled(@targets.size, List<Size>())
  for at, patch in patches {
    if patch.change is not :shift(_) { continue }
    for item in @items.within(patch.block) { patch_terms[item].push(@term_count + at) }
  }

  var system = System(@term_count + patches.size)
  for item, item_target in targets {
    if item_target is some(target) and flats[item] is none {
      system.add_row(@terms_at(@items.position(item)) + patch_terms[item], target)
    }
  }

  system
}

fn Problem.terms_at(self, position: [Size]) -> List<Size> {
  var terms: List<Size> = [base_term]
  for axis, label in position { terms.push(@label_terms[axis][label]) }
  terms
}

// Returns each item's sum without any patches.
pub fn Problem.label_sums(self, values: [F64]) -> List<F64> {
  var sums = List.filled(@items.count(), values[base_term])
  for axis, terms in @label_terms {
    for item, edit sum in sums { sum += values[terms[@items.label(item, axis)]] }
  }

  sums
}

// Returns the amount that each item gets from the flat patches, if any.
pub fn Problem.flats(self, patches: [Patch]) -> List<Int?> {
  var flats = List<Int?>.filled(@targets.size, none)
  for patch in patches {
    :flat(amount) = patch.change else continue
    for item in @items.within(patch.block) { flats[item] = amount }
  }

  flats
}

// Counts the items that the flat patches get right.
pub fn Problem.flat_hits(self, patches: [Patch]) -> Int {
  var hits = 0
  for item, flat in @flats(patches) { hits += Int(flat == @items.amounts[item]) }

  hits
}

// Makes a formula from a number for each term of a system.
pub fn Problem.formula(self, patches: [Patch], system: System, numbers: [Number]) -> Formula {
  Premise { kind, rounding, fee, limits, .. } = @premise
  var blocks = List<BlockRule>()
  for at, patch in patches {
    number = numbers[@term_count + at]
    effect = if patch.change is :flat(amount) { Effect.flat(amount) } else { :adjust(number) }
    if effect != :adjust(kind.neutral()) { blocks.push(BlockRule { block: patch.block, effect }) }
  }

  adjustments = @label_terms.map(terms => terms.map(term => numbers[term]))
  base = numbers[base_term]
  var formula = Formula { kind, base, adjustments, blocks, rounding, fee, limits }
  if kind == :multiplicative {
    @signs_outside(patches, system).apply(edit formula, @fitted_labels(system))
  }

  formula
}

// A flat patch may have outvoted a label's other amounts. If the label has no row that its sign
// could lose, those vote again.
fn Problem.signs_outside(self, patches: [Patch], system: System) -> Signs {
  flats = @flats(patches)
  var signs = copy @signs
  for axis, terms in @label_terms {
    is_open = terms.map(term => {
      system.rows_of[term].all(
        row => system.targets[row].is_approximate or system.targets[row].allows_zero
      )
    })

    has_say = List.filled_by(flats.size, item => {
      flats[item] is none
        and shows_sign(@items.amounts[item], @premise.fee, @free_amount)
        and is_open[@items.label(item, axis)]
    })

    _ = signs.flip_labels(@items, has_say, axis, @premise.fee)
  }

  signs
}

// Returns the labels of each axis that are in some row of a system.
fn Problem.fitted_labels(self, system: System) -> List<List<Size>> {
  @label_terms.map(terms => {
    indexes(terms.size).filter(label => not system.rows_of[terms[label]].is_empty())
  })
}
