// Explains large grids with the built package.
import gridformula { Grid, Rounding, Row, explain }
import random
import ../tests/planted { Plan, plant }

fn is_explained(name: Str, grid: Grid, roundings: [Rounding], max_size: Size) -> Bool {
  start = Clock.monotonic()
  description = explain(grid, roundings)
  size = if description is :rules(rules) { rules.size() } else { grid.size() }
  Console.print(
    "{name}: {grid.size()} entries became {size} (at most {max_size}) in {Clock.monotonic() - start}"
  )
  size <= max_size and description.to_grid() == grid
}

fn is_recovered(plan: Plan) -> Bool {
  planted = plant(plan, 1)
  is_explained("{plan.kind} {plan.sizes}", planted.grid, [plan.rounding], planted.size())
}

// Amounts at random, from only a few values, are the most tempting to a search for blocks.
fn survives_noise() -> Bool {
  grid = plant(Plan { sizes: [300, 300], kind: :additive }, 1).grid
  var rng = random.new(1)
  noise = Grid(grid.layout.axes, grid.amounts.map(_ => some(rng.below(5))))
  is_explained("noise", noise, [], noise.size())
}

// Every tenth label of each axis is a unit off its rounding, and has to be shown its own amounts.
fn places_unrounded_labels(plan: Plan) -> Bool {
  planted = plant(plan, 1).grid
  grid = Grid(planted.layout.axes, List<Int?>.filled_by(planted.amounts.size, cell => {
    (try planted.amounts[cell]) + Int(planted.layout.position(cell).any(label => label % 10 == 0))
  }))

  start = Clock.monotonic()
  :rules(rules) = explain(grid, [plan.rounding]) else return false
  worst = rules.exceptions().map(it => (it.expected - it.amount).abs()).max() else return false
  Console.print("unrounded {plan.sizes}: off by at most {worst} in {Clock.monotonic() - start}")
  worst <= 2 * plan.rounding.step
}

// A real price list comes as rows in any order, and has none for its blanks.
fn is_read_from_rows(plan: Plan) -> Bool {
  planted = plant(plan, 1).grid
  var rows = List<Row>(), rng = random.new(1)
  for cell, amount in planted.amounts {
    if amount is not none {
      rows.push(Row { labels: planted.layout.labels(cell), amount })
    }
  }

  rng.shuffle(edit rows)
  grid = Grid.from_rows(planted.layout.axes.map(axis => axis.name), rows)
  Console.print("{rows.size} rows made {grid.amounts.size} cells")
  grid.size() == rows.size
    and rows.all(
      row => grid.layout.find(row.labels) is some(cell) and grid.amounts[cell] == row.amount
    )
}

fn main() -> u8 {
  plan = Plan {
    sizes: [500, 500],
    kind: :multiplicative,
    rounding: Rounding { step: 5 },
    blank_share: 0.1,
    edit_share: 0.001,
    block_count: 2,
  }

  results = [
    is_recovered(plan),
    is_recovered(Plan { ..plan, sizes: [10, 10, 10, 10, 10], kind: :additive }),
    is_recovered(Plan { ..plan, sizes: [10_000, 8], block_count: 0, numbers: :untidy }),
    places_unrounded_labels(Plan { ..plan, sizes: [5000, 20], edit_share: 0.0, block_count: 0 }),
    survives_noise(),
    is_read_from_rows(Plan { ..plan, sizes: [100, 50, 50] }),
  ]

  if results.all(has_passed => has_passed) { 0 } else { 1 }
}
