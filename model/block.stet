// A rectangular part of a grid, whose labels needn't be next to each other.

// Which labels of one axis are in a block. They're given by their indexes.
pub type Choice = all | only(List<Size>)

pub fn Choice.has(self, label: Size) -> Bool {
  match self {
    :all => true
    :only(labels) => labels.has(label)
  }
}

// There's one choice for each axis.
pub data Block { choices: List<Choice> }

pub fn Block.has(self, position: [Size]) -> Bool {
  for axis, choice in @choices {
    if not choice.has(position[axis]) { return false }
  }

  true
}

// The number of entries that a rule for this block takes: its number, and each label that it names.
pub fn Block.size(self) -> Size {
  1 + @choices.sum(choice => if choice is :only(labels) { labels.size } else { 0 })
}
