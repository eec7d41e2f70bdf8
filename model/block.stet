// A rectangular part of a grid, whose labels needn't be next to each other.

import ./layout { Layout }

// The indexes of some labels of one axis.
pub type Labels = List<Size> where it.is_sorted()

// Which labels of one axis are in a block.
pub type Choice = all | only(Labels)

pub spec fn Choice.includes(self, label: Int) -> Bool {
  match self {
    :all => true
    :only(labels) => any other in labels { other == label }
  }
}

pub fn Choice.has(self, label: Size) -> Bool {
  claim result == @includes(label)

  match self {
    :all => true
    :only(labels) => labels.get(labels.partition_point(other => other < label)) == label
  }
}

// There's one choice for each axis.
pub data Block { choices: List<Choice> }

pub spec fn Block.includes(self, position: [Size]) -> Bool {
  every axis, choice in @choices { axis < position.size and choice.includes(position[axis]) }
}

pub fn Block.has(self, position: [Size]) -> Bool {
  claim result == @includes(position)

  for axis, choice in @choices {
    if not choice.has(position[axis]) { return false }
  }

  true
}

// The block that has just one position.
pub fn Block.at(position: [Size]) -> Block {
  Block { choices: position.map(label => Choice.only([label])) }
}

// Returns the cells of a layout that are in the block, in order.
pub fn Block.cells(self, layout: Layout) -> List<Size> {
  var cells: List<Size> = [0]
  for axis, choice in @choices {
    label_count = layout.axes[axis].labels.size
    var longer = List<Size>()
    for cell in cells {
      match choice {
        :all => for label in 0..label_count { longer.push(cell * label_count + label) }
        :only(labels) => for label in labels { longer.push(cell * label_count + label) }
      }
    }

    cells = longer
  }

  cells
}

// The number of entries that a rule for this block takes: two, and one for each label that it
// names. Were it any cheaper, three like mistakes in one row would pass for a rule.
pub fn Block.size(self) -> Size { 2 + @named_count() }

pub fn Block.named_count(self) -> Size {
  @choices.sum(choice => if choice is :only(labels) { labels.size } else { 0 })
}
