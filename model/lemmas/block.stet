part of block

// Whether a block has a cell of its first few axes.
spec fn has_cell(choices: [Choice], axes: [Axis], cell: Int) -> Bool {
  claim if result and cell >= 0 { cell < count_of(axes) }

  last = axes.size - 1
  if last < 0 { return cell == 0 }
  count = axes[last].labels.size
  count > 0
    and last < choices.size
    and has_cell(choices, axes[..last], cell / count)
    and choices[last].includes(cell % count)
}

// `longer` has each of `cells` with each of the chosen labels of one more axis.
spec fn are_extended(longer: [Size], cells: [Size], choice: Choice, count: Size) -> Bool {
  every cell: Size {
    longer.has(cell) == (count > 0 and cells.has(cell / count) and choice.includes(cell % count))
  }
}

proof fn cells_are_positions(block: Block, layout: Layout) {
  claim every cell in 0..layout.cell_count {
    if block.fits(layout.axes) {
      has_cell(block.choices, layout.axes, cell) == block.includes(layout.position(cell))
    }
  } by {
    has_cell_at(block.choices, layout.axes, layout.position(cell))
  }
}

proof fn has_cell_at(choices: [Choice], axes: [Axis], position: [Size]) {
  require is_position(axes, position), axes.size <= choices.size

  claim cell_at(axes, position) >= 0
  claim has_cell(choices, axes, cell_at(axes, position))
    == every at, label in position { choices[at].includes(label) }

  last = axes.size - 1
  if last >= 0 { has_cell_at(choices, axes[..last], position[..last]) }
}
