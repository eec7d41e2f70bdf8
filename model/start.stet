// The labels that a caller wants the adjustments to be measured from.
import ./errors { StartError }
import ./formula { Formula }
import ./grid { Grid }
import ./layout { Layout }

// A starting label, by its axis's name and its own.
pub data Start { axis: Text, label: Text }

// Returns the index of each axis's starting label, if it has one.
pub fn find_starts(layout: Layout, starts: [Start]) -> List<Size?> fails StartError {
  var labels = List<Size?>.filled(layout.axes.size, none)
  for start in starts {
    at = layout.axes.find_where(axis => axis.name == start.axis)
      else fail StartError.unknown_axis(start.axis)

    label = layout.axes[at].labels.find(start.label)
      else fail StartError.unknown_label(start.axis, start.label)

    if labels[at] is some(other) and other != label { fail StartError.two_labels(start.axis) }
    labels[at] = label
  }

  labels
}

// Returns the axis and label of each label that has an amount outside the flat blocks. The others
// have no adjustment either, but nothing is measured from them.
pub fn measured_labels(grid: Grid, formula: Formula) -> Set<(Size, Size)> {
  var measured = Set<(Size, Size)>()
  for cell, supplied in grid.amounts {
    if supplied is none { continue }
    position = grid.layout.position(cell)
    if formula.is_flat(position) { continue }
    for axis, label in position { measured.add((axis, label)) }
  }

  measured
}

// Returns the starting labels that a formula is measured from, in the order of the axes.
pub fn used_starts(grid: Grid, formula: Formula, labels: [Size?]) -> List<Start> {
  measured = measured_labels(grid, formula)
  var used = List<Start>()
  for at, axis in grid.layout.axes {
    label = labels[at] else continue
    if measured.has((at, label)) and formula.kind.is_neutral(formula.adjustments[at][label]) {
      used.push(Start { axis: axis.name, label: axis.labels[label] })
    }
  }

  used
}
