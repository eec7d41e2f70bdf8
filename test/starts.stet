// Measures large grids from starting labels, with the built package.
import gridformula { Rounding, Start, explain, explain_from }
import ../tests/planted { Plan, plant }

// Each axis starts from its last label. They're all used, and only the numbers change.
fn is_remeasured(plan: Plan) -> Bool {
  grid = plant(plan, 1).grid
  starts = grid.layout.axes.map(axis => Start { axis: axis.name, label: "{axis.labels.size - 1}" })
  began = Clock.monotonic()
  :rules(before) = explain(grid, [plan.rounding]) else return false
  between = Clock.monotonic()
  explanation = explain_from(grid, starts, [plan.rounding])
  times = "{Clock.monotonic() - between}, against {between - began} without them"
  Console.print("{plan.sizes}: {explanation.used.size} labels used in {times}")

  :rules(rules) = explanation.description else return false
  explanation.used == starts
    and rules.exceptions() == before.exceptions()
    and rules.to_grid() == grid
}

fn main() -> u8 {
  plan = Plan {
    sizes: [300, 300],
    kind: :multiplicative,
    rounding: Rounding { step: 5 },
    blank_share: 0.1,
    edit_share: 0.001,
  }

  results = [
    is_remeasured(Plan { ..plan, block_count: 2 }),
    is_remeasured(Plan { ..plan, sizes: [5000, 8], numbers: :untidy }),
    is_remeasured(Plan { ..plan, sizes: [10, 10, 10, 10, 10], kind: :additive }),
    is_remeasured(Plan { ..plan, sizes: List.filled(6, 10), blank_share: 0.999 }),
  ]

  if results.all(has_passed => has_passed) { 0 } else { 1 }
}
