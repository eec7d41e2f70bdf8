part of blanks

// Whether a position meets a block's choices on every axis but one.
spec fn is_in_line(block: Block, at: Int, position: [Size]) -> Bool {
  every axis, choice in block.choices {
    axis == at or (axis < position.size and choice.includes(position[axis]))
  }
}

spec fn is_blank_across(
  layout: Layout,
  is_blank: [Bool],
  block: Block,
  at: Int,
  label: Int,
) -> Bool {
  every cell in 0..layout.cell_count {
    if is_in_line(block, at, layout.position(cell)) and layout.position(cell).get(at) == label {
      is_blank.get(cell) == true
    }
  }
}

// `firsts` are the cells in line with the block at an axis's first label. Those at any other label
// are a whole number of strides further on.
proof fn checked_by_stride(
  layout: Layout,
  is_blank: [Bool],
  block: Block,
  at: Size,
  label: Size,
  firsts: [Size],
) {
  require block.fits(layout.axes), at < layout.axes.size, label < layout.axes[at].labels.size
  require every cell: Size {
    firsts.has(cell)
      == (cell < layout.cell_count
        and is_in_line(block, at, layout.position(cell))
        and layout.position(cell)[at] == 0)
  }

  spec offset = label * count_of(layout.axes[at + 1..])
  claim is_blank_across(layout, is_blank, block, at, label)
    == every first in firsts { is_blank.get(first + offset) == true }

  prove every first in firsts {
    first + offset < layout.cell_count
      and is_in_line(block, at, layout.position(first + offset))
      and layout.position(first + offset)[at] == label
  } by {
    move_along(layout, first, at, label)
  }

  prove every cell in 0..layout.cell_count {
    if is_in_line(block, at, layout.position(cell)) and layout.position(cell)[at] == label {
      cell >= offset and firsts.has(cell - offset)
    }
  } by {
    move_along(layout, cell, at, 0)
  }
}

// A blank block stays blank if one axis is given labels that are blank across it.
proof fn stays_blank(layout: Layout, is_blank: [Bool], before: Block, after: Block, at: Size) {
  require is_blank_block(layout, is_blank, before), after.fits(layout.axes), at < layout.axes.size
  require every axis, choice in after.choices { axis == at or choice == before.choices[axis] }
  require after.choices[at] == before.choices[at] or every label in 0..layout.axes[at].labels.size {
    if after.choices[at].includes(label) { is_blank_across(layout, is_blank, before, at, label) }
  }

  claim is_blank_block(layout, is_blank, after)

  prove every cell in 0..layout.cell_count {
    if after.includes(layout.position(cell)) { is_blank.get(cell) == true }
  }
}
