// Why a grid couldn't be made or explained.

pub type GridError =
  | repeated_axis(Text)
  | repeated_label(Text, Text)  // The axis, and then the label.
  | wrong_amount_count(Mismatch)
  | wrong_label_count(Size, Mismatch)  // The first number is the row's index.
  | conflicting_rows(List<Text>)
  | too_many_cells
  | over_max_cells(Size)

pub data Mismatch { needed: Size, given: Size }

pub GridError is Shown {
  fn text(self) -> Text {
    match self {
      :repeated_axis(name) => "two axes are named {name}"
      :repeated_label(axis, label) => "{axis} has the label {label} twice"
      :wrong_amount_count(count) => "the axes make {count.needed} cells, not {count.given}"
      :wrong_label_count(row, count) =>
        "the row at index {row} should have {count.needed} labels, not {count.given}"
      :conflicting_rows(labels) => "two rows disagree about {labels.join(", ")}"
      :too_many_cells => "the axes make more cells than a list can hold"
      :over_max_cells(limit) => "the labels make more than {limit} cells, which is max_cells"
    }
  }
}

// Why the starting labels don't fit a grid.
pub type StartError =
  | unknown_axis(Text)
  | unknown_label(Text, Text)  // The axis, and then the label.
  | two_labels(Text)           // The axis.

pub StartError is Shown {
  fn text(self) -> Text {
    match self {
      :unknown_axis(axis) => "no axis is named {axis}"
      :unknown_label(axis, label) => "{axis} has no label {label}"
      :two_labels(axis) => "{axis} can't start from two different labels"
    }
  }
}
