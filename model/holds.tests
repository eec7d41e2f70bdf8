import ./block { Block }
import ./formula { BlockRule }
import ./layout { Axis }
import ./limits { Limits }
import ./number { Number }

// Before any limit, the rows are 0 1 2 3, 10 11 12 13 and 11 12 13 14.
fn sums(limits: Limits) -> Formula {
  adjustments = [[0, 10, 11][..], [0, 1, 2, 3]][..].map(all => all.map(digits => Number { digits }))
  Formula { kind: :additive, base: Number { digits: 0 }, adjustments, limits }
}

fn grid_of(amounts: [Int?]) -> Grid {
  size = Axis { name: "Size", labels: ["S", "M", "L"] }
  Grid([size, Axis { name: "Zone", labels: ["A", "B", "C", "D"] }], amounts)
}

test "a limit has to hold three amounts that it changed, outside the flat blocks" {
  capped = sums(Limits { maximum: 12 })
  grid = grid_of([0, 1, 2, 3, 10, 11, 12, 12, 11, 12, 12, 12])
  expect earns_limits(grid, capped)
  expect not earns_limits(grid_of(grid.amounts[..11] + [each(none, some(14))]), capped)

  corner = BlockRule { block: Block.at([2, 3]), effect: :flat(12) }
  expect not earns_limits(grid, Formula { ..capped, blocks: [corner] })
  expect not earns_limits(grid, sums(Limits { minimum: 0, maximum: 12 }))
}

test "a label with one amount throughout doesn't count" {
  var formula = sums(Limits { minimum: 5 })
  expect not earns_limits(grid_of([5, 5, 5, 5, 10, 11, 12, 13, 11, 12, 13, 14]), formula)

  formula.adjustments[1][3].digits = 6
  expect earns_limits(grid_of([5, 5, 5, 6, 10, 11, 12, 16, 11, 12, 13, 17]), formula)
}
