// The time that `explain` takes should follow the number of amounts, with little for each blank.
// These lists are short, but their labels make millions of cells.
import gridformula { Kind, Rounding, explain }
import ../tests/planted { Plan, plant }

// Each takes a few seconds, so this leaves room for a slow machine.
const time_limit = 40s

fn is_quick(plan: Plan) -> Bool {
  planted = plant(plan, 1)
  start = Clock.monotonic()
  :rules(rules) = explain(planted.grid, [plan.rounding]) else return false
  time = Clock.monotonic() - start
  Console.print("{plan.sizes}: {planted.grid.size()} entries became {rules.size()} in {time}")
  time < time_limit and rules.size() <= planted.size()
}

// A grid with about this many amounts.
fn sparse(take sizes: List<Size>, amount_count: Int, kind: Kind) -> Plan {
  var cell_count = 1
  for size in sizes { cell_count *= size }
  blank_share = 1.0 - F64(amount_count) / F64(cell_count)
  Plan { sizes, kind, rounding: Rounding { step: 5 }, blank_share, edit_share: 0.02 }
}

// Ten million cells are the most that `Grid.from_rows` accepts by default.
fn main() -> u8 {
  results = [
    is_quick(sparse(List.filled(7, 10), 300, :multiplicative)),
    is_quick(sparse(List.filled(22, 2), 150, :additive)),
    is_quick(Plan { ..sparse(List.filled(6, 12), 600, :additive), block_count: 1 }),
    is_quick(sparse([2000, 2000], 20_000, :multiplicative)),
  ]

  if results.all(has_passed => has_passed) { 0 } else { 1 }
}
