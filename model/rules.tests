import ./formula { BlockRule }
import ./layout { Axis }
import ./limits { Limits }
import ./number { Number }

fn grid_of(amounts: [Int?]) -> Grid {
  size = Axis { name: "Size", labels: ["S", "L"] }
  Grid([size, Axis { name: "Zone", labels: ["A", "B", "C"] }], amounts)
}

fn sums(base: Int) -> Formula {
  steps = List.filled_by(3, digits => Number { digits })
  Formula { kind: :additive, base: Number { digits: base }, adjustments: [steps[..2], steps] }
}

test "a cell that the formula misses is an exception, and shows what it would have been" {
  rules = complete(grid_of([10, 11, none, 11, 21, 13]), sums(10)) else panic("the amounts fit")
  expect rules.exceptions() == [Exception { labels: ["L", "B"], amount: 21, expected: 12 }]
  expect rules.amount(2) is none and rules.amount(4) == 21 and rules.amount(5) == 13
  expect rules.size() == 4 + 2
}

test "a limit holds only the amounts that equal it and that it changed" {
  // Before the limits, the formula gives 10, 11, 12, 11, 12 and 13.
  formula = Formula { ..sums(10), limits: Limits { minimum: 11, maximum: 12 } }
  flat = Formula { ..formula, blocks: [BlockRule { block: Block.at([1, 2]), effect: :flat(12) }] }
  (chosen, amounts, held): (Formula, List<Int?>, List<Limit?>) = each(
    (formula, [11, 11, 12, 11, 12, 12], [:minimum, none, none, none, none, :maximum]),
    (formula, [12, 11, 11, 12, 12, 13], [none, none, none, none, none, none]),
    (flat, [none, 11, 12, 11, 12, 12], [none, none, none, none, none, none]),
  )

  rules = complete(grid_of(amounts), chosen) else panic("the amounts fit")
  expect List.filled_by(6, cell => rules.held_by(cell)) == held
  expect rules.before_limits(5) == 13 and rules.before_limits(0) == amounts[0].map(_ => 10)
}

test "even a useless formula gives the grid back" (amounts: [Int?; 6], base: i32) {
  grid = grid_of(amounts)
  expect complete(grid, sums(base))?.to_grid() == grid
}

test "a formula that overflows is dropped, unless it only does so in a blank cell" {
  formula = sums(Int.max_value() - 2)
  expect complete(grid_of([1, 2, 3, 4, 5, 6]), formula) is none
  expect complete(grid_of([1, 2, 3, 4, 5, none]), formula) is not none
}

test "the blank blocks have exactly the blank cells" (is_blank: [Bool; 6]) {
  grid = grid_of(is_blank.map(it => if it { none } else { some(1) }))
  rules = complete(grid, sums(0)) else panic("the amounts fit")
  blocks = rules.blank_blocks()
  for cell in 0..6 {
    expect blocks.any(block => block.has(grid.layout.position(cell))) == is_blank[cell]
  }
}

type LabelCount = Int where 1 <= it <= 4

// Whole slabs are blanked as well as single cells, since chance alone seldom makes a large block.
test "the blank blocks are exact on grids of up to four axes" (
  sizes: [LabelCount; 4],
  slabs: [[Bool; 16]; 2],
  singles: [u8; 6],
) {
  axes = List.filled_by(4, at => {
    Axis { name: "{at}", labels: List.filled_by(sizes[at], label => "{label}") }
  })

  layout = Layout(axes)
  amounts = List<Int?>.filled_by(layout.cell_count, cell => {
    position = layout.position(cell)
    is_in_slab =
      slabs.any(slab => [0, 1, 2, 3].all(at => position[at] == 0 or slab[4 * at + position[at]]))
    is_single = singles.any(single => Int(single) % layout.cell_count == cell)
    if is_in_slab != is_single { none } else { some(0) }
  })

  formula = Formula { kind: :additive, base: Number { digits: 0 }, adjustments: [] }
  blocks = (complete(Grid(axes, amounts), formula) else panic("the amounts fit")).blank_blocks()
  for cell, amount in amounts {
    expect blocks.any(block => block.has(layout.position(cell))) == (amount is none)
  }
}
