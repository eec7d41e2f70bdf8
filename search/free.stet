// Gives a free label its factor of 0. That has no logarithm, so a fit can only make the factor
// tiny, and when amounts are rounded up, it can't even do that. So while a draft is written as a
// formula, three steps look for such labels. Each catches some that the one before lets by, and
// tests/free.tests fails without any one of them.
// 1. `free_patches` decides from the amounts, and finds nearly all. They're set aside as a flat
//    patch while the other numbers are chosen, and `with_zero_factors` then writes that as ×0.
// 2. `likely_zero_terms` is asked while the loose labels are placed. It gives no label a factor. It
//    keeps a cell of 0 from holding its other labels in place, where step 1 left that cell in, as
//    it does if the label also meets an amount at a limit.
// 3. `meets_only_zeros` is asked as each number is settled, and gives ×0 in place of a tiny factor.
//    By then a label may have been placed by amounts that no formula gives, which step 1 doesn't
//    count, such as small ones that nobody rounded.
//
// Whether a label is too free to start from is another question. model/start.stet reads that off
// the final formula, for sums too.
import ../model/block { Block, Choice }
import ../model/formula { Formula }
import ../model/number { Number }
import ./items { Items }
import ./patch { Patch }
import ./problem { Problem, base_term }
import ./system { System }

// Returns a flat patch for each axis that has free labels. A label is free if a fit meets just its
// free amounts, or if those are most of its amounts and the fit meets no more.
pub fn free_patches(problem: Problem, patches: [Patch], values: [F64]) -> List<Patch> {
  (items, amount) = (problem.items, problem.free_amount)
  if not can_be_free(problem) or not items.amounts.has(amount) { return [] }
  var is_met = List.filled(items.count(), false)
  item_of = problem.items_in_system(patches)
  for row in problem.system(patches).hits(values) { is_met[item_of[row]] = true }

  // A cell that's flat, or in another free label, says nothing about its label.
  var has_say = problem.flats(patches).map(flat => flat is none)
  var free = items.label_counts.map(_ => List<Size>())
  for (axis, label) in labels_with(items, amount) {
    telling = items.within(whole_labels(items, axis, [label])).filter(item => has_say[item])
    met = telling.filter(item => is_met[item])
    free_count = telling.count(item => items.amounts[item] == amount)
    meets_only_free = not met.is_empty() and met.all(item => items.amounts[item] == amount)
    if meets_only_free or (2 * free_count > telling.size and free_count >= met.size) {
      free[axis].push(label)
      for item in telling { has_say[item] = false }
    }
  }

  var found = List<Patch>()
  for axis, labels in free {
    if labels.is_empty() { continue }
    found.push(Patch { block: whole_labels(items, axis, labels), change: :flat(amount) })
  }

  found
}

fn can_be_free(problem: Problem) -> Bool {
  problem.premise.kind == :multiplicative
    and problem.premise.limits.passed_by(problem.free_amount) is none
}

// Returns the axis and label of each label that has this amount, with the largest share of it
// first.
fn labels_with(items: Items, amount: Int) -> List<(Size, Size)> {
  var found = List<(Size, Size, F64)>()
  for axis, label_count in items.label_counts {
    var counts = List.filled(label_count, 0), totals = List.filled(label_count, 0)
    for item, other in items.amounts {
      counts[items.label(item, axis)] += Int(other == amount)
      totals[items.label(item, axis)] += 1
    }

    for label, count in counts {
      if count > 0 { found.push((axis, label, F64(count) / F64(totals[label]))) }
    }
  }

  found.sorted_by(((_, _, share)) => -share).map(((axis, label, _)) => (axis, label))
}

// The block that has every cell of some labels of one axis.
fn whole_labels(items: Items, axis: Size, labels: [Size]) -> Block {
  var choices = List.filled(items.label_counts.size, Choice.all)

  // allow(slow-guard): it's one more pass over the labels
  choices[axis] = :only(labels.sorted())
  Block { choices }
}

// Writes each flat block of whole labels as factors of 0, if those give the same amounts.
pub fn with_zero_factors(problem: Problem, take formula: Formula) -> Formula {
  if not can_be_free(problem) { return formula }
  for at in reverse 0..formula.blocks.size {
    rule = copy formula.blocks[at]
    names_one_axis = rule.block.named_axis_count() == 1
    if rule.effect != :flat(problem.free_amount) or not names_one_axis { continue }
    var freed = copy formula
    _ = freed.blocks.remove(at)
    for axis, choice in rule.block.choices {
      :only(labels) = choice else continue
      for label in labels { freed.adjustments[axis][label] = Number { digits: 0 } }
    }

    is_same = problem.items.within(rule.block).all(item => {
      position = problem.items.position(item)
      freed.amount(position) == formula.amount(position)
    })

    if is_same { formula = freed }
  }

  formula
}

// A factor may be 0 if it only meets amounts of 0. Where two such labels cross, it's the one with
// the larger share of zeros.
pub fn likely_zero_terms(system: System, met: [Size]) -> Set<Size> {
  zeros = met.filter(row => system.targets[row].allows_zero)
  var shares = system.rows_of.map(rows => {
    F64(rows.count(row => system.targets[row].allows_zero)) / F64(max(1, rows.size))
  })

  shares[base_term] = 0.0
  for row in met {
    if system.targets[row].allows_zero { continue }
    for term in system.terms_of(row) { shares[term] = 0.0 }
  }

  likeliest = zeros.filter_map(row => try system.terms_of(row).max_by(term => shares[term]))
  Set.of(likeliest.filter(term => shares[term] > 0.0))
}

// Whether a factor of 0 would meet every row that a term meets now.
pub fn meets_only_zeros(system: System, sums: [F64], term: Size) -> Bool {
  met = system.rows_of[term].filter(row => system.targets[row].has(sums[row]))
  not met.is_empty() and met.all(row => system.targets[row].allows_zero)
}
