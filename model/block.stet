// A rectangular part of a grid, whose labels needn't be next to each other.

part lemmas/block

import ./layout { Axis, Layout, cell_at, count_of, is_position }

// The indexes of some labels of one axis.
pub type Labels = List<Size> where it.is_sorted()

// Which labels of one axis are in a block.
pub type Choice = all | only(Labels)

pub spec fn Choice.includes(self, label: Int) -> Bool {
  match self {
    :all => true
    :only(labels) => any other in labels { other == label }
  }
}

pub fn Choice.has(self, label: Size) -> Bool {
  claim result == @includes(label)

  match self {
    :all => true
    :only(labels) => labels.get(labels.partition_point(other => other < label)) == label
  }
}

// There's one choice for each axis.
pub data Block { choices: List<Choice> }

pub spec fn Block.includes(self, position: [Size]) -> Bool {
  every axis, choice in @choices { axis < position.size and choice.includes(position[axis]) }
}

pub fn Block.has(self, position: [Size]) -> Bool {
  claim result == @includes(position)

  for axis, choice in @choices {
    if not choice.has(position[axis]) { return false }
  }

  true
}

// The block that has just one position.
pub fn Block.at(position: [Size]) -> Block {
  Block { choices: position.map(label => Choice.only([label])) }
}

// The block has a choice for each of these axes, and names only labels that they have.
pub spec fn Block.fits(self, axes: [Axis]) -> Bool {
  @choices.size == axes.size and every at, choice in @choices { choice.fits(axes[at].labels.size) }
}

spec fn Choice.fits(self, label_count: Int) -> Bool {
  match self {
    :all => true
    :only(labels) => every label in labels { label < label_count }
  }
}

// Returns the cells of a layout that are in the block, in order.
pub fn Block.cells(self, layout: Layout) -> List<Size> {
  spec fits = @fits(layout.axes)

  claim if fits {
    every cell: Size {
      result.has(cell) == (cell < layout.cell_count and @includes(layout.position(cell)))
    }
  } by {
    cells_are_positions(self, layout)
  }

  var cells: List<Size> = [0]
  for axis, choice in @choices {
    invariant if fits {
      every cell: Size {
        cells.has(cell) == has_cell(@choices, layout.axes[..axis], cell)
      }
    }

    cells = with_axis(cells, choice, layout.axes[axis].labels.size)
  }

  cells
}

// Takes the cells of a block's first few axes to those of one more.
fn with_axis(cells: [Size], choice: Choice, label_count: Size) -> List<Size> {
  spec fits = choice.fits(label_count)

  claim if fits { are_extended(result, cells, choice, label_count) }

  var longer = List<Size>()
  for cell in cells {
    spec before = longer
    match choice {
      :all => for label in 0..label_count {
        invariant every other: Size {
          longer.has(other)
            == (before.has(other)
              or (label_count > 0 and other / label_count == cell and other % label_count < label))
        }

        longer.push(cell * label_count + label)
      }
      :only(labels) => for done, label in labels {
        invariant if fits {
          every other: Size {
            longer.has(other)
              == (before.has(other)
                or (label_count > 0
                  and other / label_count == cell
                  and labels[..done].has(other % label_count)))
          }
        }

        longer.push(cell * label_count + label)
      }
    }
  }

  longer
}

// The number of entries that a rule for this block takes: two, and one for each label that it
// names. Were it any cheaper, three like mistakes in one row would pass for a rule.
pub fn Block.size(self) -> Size { 2 + @named_count() }

pub fn Block.named_count(self) -> Size {
  @choices.sum(choice => if choice is :only(labels) { labels.size } else { 0 })
}

// The number of axes of which it has only some labels.
pub fn Block.named_axis_count(self) -> Size { @choices.count(choice => choice != :all) }
