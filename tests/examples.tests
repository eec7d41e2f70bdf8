import gridformula { Exception, Rounding, explain }
import ./grids { grid_of, table_of }
import ./helpers { lines_of, numbers_of, rules_for }

test "an allowance table is a base plus adjustments, with a typo and a blank" {
  rules = rules_for(grid_of([3, 4], [100, 120, 145, 200, 137, none, 128, 237, 160, 180, 205, 260]))
  expect rules.formula.kind == :additive
  expect numbers_of(rules) == "100 | 0 37 60 | 0 20 45 100"
  expect rules.exceptions() == [Exception { labels: ["a1", "b2"], amount: 128, expected: 182 }]
}

test "a price list is a base times factors" {
  rules = rules_for(table_of(3, 4, (a, b) => [400, 600, 1000][a] * [100, 110, 125, 200][b] / 100))
  expect rules.formula.kind == :multiplicative and rules.exceptions() == []
  expect numbers_of(rules) == "400 | 1 1.5 2.5 | 1 1.1 1.25 2"
}

test "a grid without a pattern comes back as it was" {
  grid = grid_of([3, 3], [803, 17, 452, 96, none, 710, 333, 941, 28])
  expect explain(grid) == :original(grid)
}

test "a grid that's too small to shorten comes back as it was" {
  for grid in [
    grid_of([], [7]),
    grid_of([0, 3], []),
    grid_of([2, 2], [none, none, none, none]),
    grid_of([3], [5, 8, 13]),
  ] {
    expect explain(grid) == :original(grid)
  }
}

test "adjustments are measured from the label that makes them simplest" {
  sizes = [85, 100, 130, 175]
  rules = rules_for(table_of(4, 3, (a, b) => 20 * sizes[a] * [107, 123, 100][b] / 10))
  expect numbers_of(rules) == "20000 | 0.85 1 1.3 1.75 | 1.07 1.23 1"
}

test "the labels without a surcharge are the neutral ones" {
  rules = rules_for(table_of(4, 3, (a, b) => 500 + [45, 0, 0, 0][a] + [0, 110, 270][b]))
  expect numbers_of(rules) == "500 | 45 0 0 0 | 0 110 270"
}

test "list prices under banker's rounding have no false exceptions" {
  prices = [5610, 6870, 1370, 4030, 1070, 2990, 3310, 7190]
  (sizes, zones) = ([110, 125, 145, 170], [100, 115, 135, 155, 175])
  grid = grid_of([8, 4, 5], List.filled_by(160, at => {
    prices[at / 20].mul_div(sizes[at / 5 % 4] * zones[at % 5], 10_000, :half_even)
  }))

  rules = rules_for(grid, [Rounding { mode: :half_even }])
  expect rules.exceptions() == [] and rules.formula.blocks == []
}

test "a typo of one day in a table of whole days is exposed" {
  rules = rules_for(table_of(6, 6, (a, b) => 20 + a + 2 * b + Int((a, b) == (2, 3))))
  expect numbers_of(rules) == "20 | 0 1 2 3 4 5 | 0 2 4 6 8 10"
  expect rules.exceptions() == [Exception { labels: ["a2", "b3"], amount: 29, expected: 28 }]
}

test "a list with one axis is a base and the one label that differs" {
  rules = rules_for(grid_of([6], [1200, 1200, 1500, 1200, 1200, 1200], places: 2))
  expect rules.size() == 2 and rules.exceptions() == []
  expect lines_of(rules)[..2] == ["Base: 12.00", "A: a2 +3.00"]
}
