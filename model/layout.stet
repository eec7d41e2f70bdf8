// The categories of a grid, and how its cells are numbered.
//
// A *position* has the index of one label for each axis. A *cell* is a position's number, counted
// with the last axis changing fastest, as when a table is read row by row.
import ./errors { GridError }

// One way of dividing the amounts, such as "Size" with the labels "Small" and "Large".
pub data Axis { name: Text, labels: List<Text> }

pub type Layout { pub readonly axes: List<Axis>, pub readonly cell_count: Size }

pub Layout is Equal

pub fn Layout.new(take axes: List<Axis>) -> Layout fails GridError {
  claim if succeeds { result.axes == old axes }

  if first_repeat(axes.map(axis => axis.name)) is some(name) { fail GridError.repeated_axis(name) }

  var cell_count: Size = 1
  for axis in axes {
    if first_repeat(axis.labels) is some(label) { fail GridError.repeated_label(axis.name, label) }

    product = cell_count.checked_mul(axis.labels.size) else fail GridError.too_many_cells
    if product > Size.max_items() { fail GridError.too_many_cells }
    cell_count = product
  }

  Layout { axes, cell_count }
}

fn first_repeat(names: [Text]) -> Text? {
  var seen = Set<Text>()
  for name in names {
    if seen.has(name) { return name }
    seen.add(name)
  }

  none
}

pub fn Layout.position(self, cell: Size) -> List<Size> {
  require cell < @cell_count

  var position = List<Size>.filled(@axes.size, 0), rest = cell
  for at, axis in reverse @axes {
    position[at] = rest % axis.labels.size
    rest /= axis.labels.size
  }

  position
}

// How far apart two cells are that differ only by one label of this axis.
pub fn Layout.stride(self, axis: Size) -> Size {
  var stride: Size = 1
  for later in @axes[axis + 1..] { stride *= later.labels.size }
  stride
}

pub fn Layout.labels(self, cell: Size) -> List<Text> {
  require cell < @cell_count

  position = @position(cell)
  List.filled_by(@axes.size, at => @axes[at].labels[position[at]])
}

// Returns the cell that has these labels, one for each axis, or none if there's no such cell.
pub fn Layout.find(self, labels: [Text]) -> Size? {
  if labels.size != @axes.size { return none }
  var cell: Size = 0
  for at, axis in @axes {
    cell = cell * axis.labels.size + (try axis.labels.find(labels[at]))
  }

  cell
}
