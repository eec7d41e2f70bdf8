// The categories of a grid, and how its cells are numbered.
//
// A *position* has the index of one label for each axis. A *cell* is a position's number, counted
// with the last axis changing fastest, as when a table is read row by row.
part lemmas/layout

import ./errors { GridError }

// One way of dividing the amounts, such as "Size" with the labels "Small" and "Large".
pub data Axis { name: Text, labels: List<Text> }

pub type Layout { pub readonly axes: List<Axis>, pub readonly cell_count: Size }
  claim @cell_count == count_of(@axes)
  claim has_distinct_names(@axes)

pub Layout is Equal

// The number of cells that some axes make.
pub spec fn count_of(axes: [Axis]) -> Int {
  claim result >= 0

  last = axes.last() else return 1
  count_of(axes[..axes.size - 1]) * last.labels.size
}

// No two axes have the same name, and no axis has a label twice.
pub spec fn has_distinct_names(axes: [Axis]) -> Bool {
  is_distinct(axes.map(axis => axis.name)) and every axis in axes { is_distinct(axis.labels) }
}

pub spec fn is_distinct(names: [Text]) -> Bool {
  every later in 0..names.size {
    every earlier in 0..later { names[earlier] != names[later] }
  }
}

pub spec fn is_position(axes: [Axis], position: [Size]) -> Bool {
  position.size == axes.size and every at, axis in axes { position[at] < axis.labels.size }
}

// A position's cell. Each label of an axis has a run of cells for all of the later axes.
pub spec fn cell_at(axes: [Axis], position: [Size]) -> Int {
  axis = axes.last() else return 0
  label = position.last() else return 0
  cell_at(axes[..axes.size - 1], position[..position.size - 1]) * axis.labels.size + label
}

// Whether these are the labels of a position.
pub spec fn are_labels_at(axes: [Axis], position: [Size], labels: [Text]) -> Bool {
  is_position(axes, position)
    and labels.size == axes.size
    and every at, axis in axes { labels[at] == axis.labels[position[at]] }
}

pub fn Layout.new(take axes: List<Axis>) -> Layout fails GridError {
  claim if succeeds { result.axes == old axes }
  claim succeeds == (has_distinct_names(old axes) and is_countable(old axes))

  if first_repeat(axes.map(axis => axis.name)) is some(name) { fail GridError.repeated_axis(name) }

  var cell_count: Size = 1
  for at, axis in axes {
    invariant cell_count == count_of(axes[..at]) and is_countable(axes[..at])

    if first_repeat(axis.labels) is some(label) { fail GridError.repeated_label(axis.name, label) }

    product = cell_count.checked_mul(axis.labels.size) else fail GridError.too_many_cells
    if product > Size.max_items() { fail GridError.too_many_cells }
    cell_count = product
  }

  Layout { axes, cell_count }
}

// The cells fit in a list, and so would those of the first few axes, even if a later one is empty.
pub spec fn is_countable(axes: [Axis]) -> Bool {
  axes.is_empty() or (count_of(axes) <= Size.max_items() and is_countable(axes[..axes.size - 1]))
}

fn first_repeat(names: [Text]) -> Text? {
  claim (result is none) == is_distinct(names)

  var seen = Set<Text>()
  for at, name in names {
    invariant every other: Text { seen.has(other) == names[..at].has(other) }

    if seen.has(name) { return name }
    seen.add(name)
  }

  none
}

pub fn Layout.position(self, cell: Size) -> List<Size> {
  require cell < @cell_count

  claim is_position(@axes, result) and cell_at(@axes, result) == cell

  var position = List<Size>.filled(@axes.size, 0), rest = cell
  for at, axis in reverse @axes {
    invariant position.size == @axes.size and 0 <= rest < count_of(@axes[..at])
    invariant cell == rest * count_of(@axes[at..]) + cell_at(@axes[at..], position[at..])

    position[at] = rest % axis.labels.size
    rest /= axis.labels.size
    proof first_axis(@axes[at..], position[at..])
  }

  position
}

// How far apart two cells are that differ only by one label of this axis.
pub fn Layout.stride(self, axis: Size) -> Size {
  claim result == count_of(@axes[axis + 1..])

  var stride: Size = 1
  for later in @axes[axis + 1..] { stride *= later.labels.size }

  stride
}

pub fn Layout.labels(self, cell: Size) -> List<Text> {
  require cell < @cell_count

  claim are_labels_at(@axes, @position(cell), result)

  position = @position(cell)
  List.filled_by(@axes.size, at => @axes[at].labels[position[at]])
}

// The cell for some labels, if each is on its axis.
pub spec fn cell_named(axes: [Axis], labels: [Text]) -> Int? {
  claim if result is some(cell) { 0 <= cell < count_of(axes) }

  if labels.size != axes.size { return none }
  last = axes.size - 1
  if last < 0 { return 0 }
  earlier = cell_named(axes[..last], labels[..last]) else return none
  label = axes[last].labels.find(labels[last]) else return none
  earlier * axes[last].labels.size + label
}

// Returns the cell that has these labels, one for each axis, or none if there's no such cell.
pub fn Layout.find(self, labels: [Text]) -> Size? {
  claim result == cell_named(@axes, labels)
  claim every cell in 0..@cell_count { (result == cell) == (@labels(cell) == labels) } by {
    named_by_its_labels(@axes, @position(cell), labels)
  }

  if labels.size != @axes.size { return none }
  var cell: Size = 0
  for at, axis in @axes {
    // `cell` is the cell in a grid of just the axes so far.
    invariant cell_named(@axes[..at], labels[..at]) == cell

    proof unknown_label(@axes, labels, at)
    cell = cell * axis.labels.size + (try axis.labels.find(labels[at]))
  }

  cell
}
