import ./layout { Axis }
import ./number { Number }

fn grid_of(amounts: [Int?]) -> Grid {
  size = Axis { name: "Size", labels: ["S", "L"] }
  Grid([size, Axis { name: "Zone", labels: ["A", "B", "C"] }], amounts)
}

fn sums(base: Int) -> Formula {
  steps = List.filled_by(3, digits => Number { digits })
  Formula { kind: :additive, base: Number { digits: base }, adjustments: [steps[..2], steps] }
}

test "a cell that the formula misses is an exception, and shows what it would have been" {
  rules = complete(grid_of([10, 11, none, 11, 21, 13]), sums(10)) else panic("the amounts fit")
  expect rules.exceptions() == [Exception { labels: ["L", "B"], amount: 21, expected: 12 }]
  expect rules.amount(2) is none and rules.amount(4) == 21 and rules.amount(5) == 13
  expect rules.size() == 4 + 2
}

test "even a useless formula gives the grid back" (amounts: [Int?; 6], base: i32) {
  grid = grid_of(amounts)
  expect complete(grid, sums(base))?.to_grid() == grid
}

test "a formula that overflows is dropped, unless it only does so in a blank cell" {
  formula = sums(Int.max_value() - 2)
  expect complete(grid_of([1, 2, 3, 4, 5, 6]), formula) is none
  expect complete(grid_of([1, 2, 3, 4, 5, none]), formula) is not none
}

test "the blank blocks have exactly the blank cells" (is_blank: [Bool; 6]) {
  grid = grid_of(is_blank.map(it => if it { none } else { some(1) }))
  rules = complete(grid, sums(0)) else panic("the amounts fit")
  blocks = rules.blank_blocks()
  for cell in 0..6 {
    expect blocks.any(block => block.has(grid.layout.position(cell))) == is_blank[cell]
  }
}
