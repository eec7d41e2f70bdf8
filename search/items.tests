import ../model/block { Choice }
import ../model/indexes { indexes }
import ../model/layout { Axis }

test "the items in a block are its cells that have amounts" (
  is_given: [Bool; 24],
  given: u8,
  picks: [[Bool; 4]; 3],
) {
  sizes: List<Size> = [3, 2, 4]
  axes = List.filled_by(3, at => {
    Axis { name: "{at}", labels: List.filled_by(sizes[at], label => "{label}") }
  })

  // Each amount is the number of its own cell.
  grid = Grid(axes, List.filled_by(24, cell => {
    if is_given[cell] or cell == Int(given) % 24 { some(cell) } else { none }
  }))

  block = Block {
    choices: List.filled_by(3, at => {
      labels = indexes(sizes[at]).filter(label => picks[at][label])
      if labels.size == sizes[at] { Choice.all } else { :only(labels) }
    }),
  }

  items = Items(grid)
  expect items.within(block).map(item => items.amounts[item])
    == block.cells(grid.layout).filter_map(cell => grid.amounts[cell])

  for item, cell in items.amounts { expect items.position(item) == grid.layout.position(cell) }
}
