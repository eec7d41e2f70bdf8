part of layout

// `count_of` and `cell_at` take off the last axis. This takes off the first instead.
pub proof fn first_axis(axes: [Axis], position: [Size]) {
  require axes.size > 0, position.size == axes.size

  claim count_of(axes) == axes[0].labels.size * count_of(axes[1..])
  claim cell_at(axes, position)
    == position[0] * count_of(axes[1..]) + cell_at(axes[1..], position[1..])

  last = axes.size - 1
  if last > 0 { first_axis(axes[..last], position[..last]) }
}

// Every position has a cell.
pub proof fn cell_is_in_range(axes: [Axis], position: [Size]) {
  require is_position(axes, position)

  claim 0 <= cell_at(axes, position) < count_of(axes)

  last = axes.size - 1
  if last >= 0 { cell_is_in_range(axes[..last], position[..last]) }
}

// No two positions share a cell.
pub proof fn cells_differ(axes: [Axis], one: [Size], other: [Size]) {
  require is_position(axes, one), is_position(axes, other)
  require cell_at(axes, one) == cell_at(axes, other)

  claim one == other

  last = axes.size - 1
  if last >= 0 { cells_differ(axes[..last], one[..last], other[..last]) }
}

// A position's labels name its cell, and no other labels do.
pub proof fn named_by_its_labels(axes: [Axis], position: [Size], labels: [Text]) {
  require is_position(axes, position), every axis in axes { is_distinct(axis.labels) }

  claim (cell_named(axes, labels) == cell_at(axes, position))
    == are_labels_at(axes, position, labels)

  last = axes.size - 1
  if last >= 0 and labels.size == axes.size {
    named_by_its_labels(axes[..last], position[..last], labels[..last])
  }
}

proof fn unknown_label(axes: [Axis], labels: [Text], at: Int) {
  require 0 <= at < axes.size, labels.size == axes.size

  claim axes[at].labels.has(labels[at]) or cell_named(axes, labels) is none

  last = axes.size - 1
  if at < last { unknown_label(axes[..last], labels[..last], at) }
}

// Different labels never name the same cell.
pub proof fn same_cell_same_labels(axes: [Axis], one: [Text], other: [Text]) {
  claim if cell_named(axes, one) is some(cell) and cell_named(axes, other) == cell { one == other }

  last = axes.size - 1
  if last >= 0 and one.size == axes.size and other.size == axes.size {
    same_cell_same_labels(axes[..last], one[..last], other[..last])
  }
}

// Changing one label of a cell moves it by that many strides.
pub proof fn move_along(layout: Layout, cell: Size, at: Size, label: Size) {
  require cell < layout.cell_count, at < layout.axes.size, label < layout.axes[at].labels.size

  spec position = layout.position(cell)
  spec moved = cell + (label - position[at]) * count_of(layout.axes[at + 1..])
  claim 0 <= moved < layout.cell_count
    and layout.position(moved) == position.with_item_at(at, label)

  with_label(layout.axes, position, at, label)
  cell_is_in_range(layout.axes, position.with_item_at(at, label))
  cells_differ(layout.axes, layout.position(moved), position.with_item_at(at, label))
}

proof fn with_label(axes: [Axis], position: [Size], at: Size, label: Size) {
  require position.size == axes.size, at < axes.size

  claim cell_at(axes, position.with_item_at(at, label))
    == cell_at(axes, position) + (label - position[at]) * count_of(axes[at + 1..])

  last = axes.size - 1
  if at < last { with_label(axes[..last], position[..last], at, label) }
}
