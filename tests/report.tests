import gridformula {
  Axis, Block, BlockRule, Description, Exception, Formula, Grid, Limits, Number, Rounding, explain,
}
import ../model/rules { complete }
import ./grids { grid_of, table_of }

test "additive rules are written in whole units, in the order in which they apply" {
  cents = table_of(6, 7, (a, b) => {
    amount = 1099 + [0, 100, -300, 400, 700, 1300][a] + [0, 0, 0, 800, 1200, 2300, 3700][b]
    match (a, b) {
      (0, 6) | (1, 6) => none
      (0, 1) => -amount
      (2, _) => 450
      (3 | 4, 3 | 4 | 5) => amount - 5000
      else => amount
    }
  })

  grid = Grid(cents.layout.axes, cents.amounts, places: 2)
  expect "{explain(grid)}" == """
    Base: 10.99
    A: a1 +1.00, a3 +4.00, a4 +7.00, a5 +13.00
    B: b3 +8.00, b4 +12.00, b5 +23.00, b6 +37.00
    Where A is a3 or a4, and B is b3 or b4 or b5: -50.00
    Round (ties away from zero) to a multiple of 0.01
    Where A is a2: exactly 4.50
    Where A is a0 or a1, and B is b6: blank
    Exception: a0 / b1 is -10.99, but the formula gives 10.99 (perhaps the wrong sign)
    """
}

test "the fee and the limits are written in the order in which they apply" {
  formula = Formula {
    kind: :multiplicative,
    base: Number { digits: 100 },
    adjustments: [[1, 5, 20, 90][..].map(digits => Number { digits })],
    blocks: [BlockRule { block: Block.at([3]), effect: :flat(12_000) }],
    rounding: Rounding { step: 5 },
    fee: -50,
    limits: Limits { minimum: 199, maximum: 1799 },
  }

  grid = grid_of([4], [50, 4500, 1700, 21_000], places: 2)
  expect "{Description.rules(complete(grid, formula) else panic("the amounts fit"))}" == """
    Base: 1.00
    A: a1 ×5, a2 ×20, a3 ×90
    Fee: -0.50
    Round (ties away from zero) to a multiple of 0.05
    Minimum: 1.99
    Maximum: 17.99
    Where A is a3: exactly 120.00
    Exception: a0 is 0.50, but the formula gives 1.99 (below the minimum)
    Exception: a1 is 45.00, but the formula gives 4.50 (perhaps a misplaced decimal point) (above the maximum)
    Exception: a2 is 17.00, but the formula gives 17.99
    Exception: a3 is 210.00, but the formula gives 120.00 (perhaps two digits swapped)
    """
}

test "a rounding with an ending is spelled out" {
  grid = table_of(5, 5, (a, b) => {
    [1000, 1300, 2100, 3700, 5900][a] * [100, 115, 135, 170, 245][b] / 10_000 * 100 + 99
  })

  text = "{explain(grid, [Rounding { step: 100, mode: :ceiling, ending: 99 }])}"
  expect text.lines().last() == "Round up to 99 more than a multiple of 100"
}

test "a grid that comes back is written a cell to a line" {
  expect "{explain(grid_of([1, 2], [5, none]))}" == "a0 / b0: 5\na0 / b1: blank"
}

test "a grid that comes back is written in whole units" {
  grid = grid_of([2], [-5, 1250], places: 2)
  expect "{explain(grid)}" == "a0: -0.05\na1: 12.50"
}

test "a name is quoted only if it could be misread" {
  labels: List<Text> = ["Sat or Sun", "Leeds, UK", "a\nb", "", "1,000", "10 - 20 kg", `12" N/A`]
  grid = Grid([Axis { name: "A", labels }], [1, 20, 300, 4000, 55, 666, 7777])
  expect "{explain(grid)}" == """
    "Sat or Sun": 1
    "Leeds, UK": 20
    "a\\nb": 300
    "": 4000
    1,000: 55
    10 - 20 kg: 666
    12" N/A: 7777
    """
}

test "a name with a hidden character is quoted, and the character is spelled out" {
  labels: List<Text> = ["Leeds", "Leeds\u{a0}", "\u{feff}Leeds", "a\u{2028}b", "\u{202e}York"]
  grid = Grid([Axis { name: "A", labels }], [1, 20, 300, 4000, 55])
  expect "{explain(grid)}" == """
    Leeds: 1
    "Leeds\\u00a0": 20
    "\\ufeffLeeds": 300
    "a\\u2028b": 4000
    "\\u202eYork": 55
    """
}
