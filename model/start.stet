// The labels that a caller wants the adjustments to be measured from.
import ./errors { StartError }
import ./formula { Formula }
import ./grid { Grid }
import ./layout { Axis, Layout }

// A starting label, by its axis's name and its own.
pub data Start { axis: Text, label: Text }

// Each start names a label of some axis, and no two name different labels of the same one.
pub spec fn are_valid(axes: [Axis], starts: [Start]) -> Bool {
  every start in starts {
    has_label(axes, start.axis, start.label)
      and every other in starts { other.axis != start.axis or other.label == start.label }
  }
}

spec fn has_label(axes: [Axis], name: Str, label: Text) -> Bool {
  any axis in axes { axis.name == name and axis.labels.has(label) }
}

spec fn names(starts: [Start], axis: Text, label: Text) -> Bool {
  any start in starts { start.axis == axis and start.label == label }
}

// Each axis's index is that of a label that one of the starts names.
pub spec fn are_named(axes: [Axis], starts: [Start], labels: [Size?]) -> Bool {
  labels.size == axes.size and every at, axis in axes {
    if labels[at] is some(label) {
      label < axis.labels.size and names(starts, axis.name, axis.labels[label])
    }
  }
}

// The formula has no adjustment for the start's label.
pub spec fn is_unadjusted(axes: [Axis], formula: Formula, start: Start) -> Bool {
  any at, axis in axes {
    axis.name == start.axis and any label, name in axis.labels {
      name == start.label
        and formula.adjustments.get(at) is some(numbers)
        and numbers.get(label) is some(number)
        and number.digits == if formula.kind == :additive { 0 } else { 10.power(number.places) }
    }
  }
}

// The start's label isn't free. It has a cell outside the flat blocks where neither the amount nor
// the formula's is 0.
pub spec fn is_charged(grid: Grid, formula: Formula, start: Start) -> Bool {
  any at, axis in grid.layout.axes {
    axis.name == start.axis and any label, name in axis.labels {
      name == start.label and has_charge(grid, formula, at, label)
    }
  }
}

spec fn has_charge(grid: Grid, formula: Formula, axis: Int, label: Int) -> Bool {
  any cell, supplied in grid.amounts {
    position = grid.layout.position(cell)
    position.get(axis) == label
      and not formula.is_flat(position)
      and supplied is not none
      and supplied != 0
      and formula.amount(position) != 0
  }
}

// Returns the index of each axis's starting label, if it has one.
pub fn find_starts(layout: Layout, starts: [Start]) -> List<Size?> fails StartError {
  claim succeeds == are_valid(layout.axes, starts)
  claim if succeeds { are_named(layout.axes, starts, result) }

  var labels = List<Size?>.filled(layout.axes.size, none)
  for done, start in starts {
    invariant are_valid(layout.axes, starts[..done])
      and are_named(layout.axes, starts[..done], labels)
    invariant every earlier in starts[..done] {
      every at, axis in layout.axes {
        if axis.name == earlier.axis {
          labels[at] is some(label) and axis.labels[label] == earlier.label
        }
      }
    }

    at = layout.axes.find_where(axis => axis.name == start.axis)
      else fail StartError.unknown_axis(start.axis)

    label = layout.axes[at].labels.find(start.label)
      else fail StartError.unknown_label(start.axis, start.label)

    if labels[at] is some(other) and other != label { fail StartError.two_labels(start.axis) }
    labels[at] = label
  }

  labels
}

// Returns the axis and label of each label that has an amount outside the flat blocks. The others
// have no adjustment either, but nothing is measured from them.
pub fn measured_labels(grid: Grid, formula: Formula) -> Set<(Size, Size)> {
  var measured = Set<(Size, Size)>()
  for cell, supplied in grid.amounts {
    if supplied is none { continue }
    position = grid.layout.position(cell)
    if formula.is_flat(position) { continue }
    for axis, label in position { measured.add((axis, label)) }
  }

  measured
}

// Whether a label has an amount outside the flat blocks, and isn't free.
pub fn can_start_from(grid: Grid, formula: Formula, axis: Size, label: Size) -> Bool {
  claim if result { has_charge(grid, formula, axis, label) }

  for cell, supplied in grid.amounts {
    if supplied is none or supplied == 0 { continue }
    position = grid.layout.position(cell)
    if position[axis] != label or formula.is_flat(position) { continue }
    if formula.amount(position) != 0 { return true }
  }

  false
}

// Returns the starting labels that a formula is measured from, in the order of the axes.
pub fn used_starts(grid: Grid, formula: Formula, labels: [Size?]) -> List<Start> {
  claim every start in result { is_unadjusted(grid.layout.axes, formula, start) }
  claim every start in result { is_charged(grid, formula, start) }
  claim every start in result {
    any at, axis in grid.layout.axes {
      labels.get(at) is some(some(label))
        and start.axis == axis.name
        and axis.labels.get(label) == start.label
    }
  }

  var used = List<Start>()
  for at, axis in grid.layout.axes {
    label = labels[at] else continue
    if formula.kind.is_neutral(formula.adjustments[at][label])
        and can_start_from(grid, formula, at, label) {
      used.push(Start { axis: axis.name, label: axis.labels[label] })
    }
  }

  used
}
