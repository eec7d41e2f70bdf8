// Explains short price lists whose labels make ten million cells, which is the most that
// `Grid.from_rows` accepts by default.
import gridformula { Rounding, explain }
import ../tests/planted { Plan, plant }

// Each takes a few seconds, so this leaves room for a slow machine.
const time_limit = 40s

fn is_quick(plan: Plan) -> Bool {
  planted = plant(plan, 1)
  start = Clock.monotonic()
  :rules(rules) = explain(planted.grid, [plan.rounding]) else return false
  time = Clock.monotonic() - start
  Console.print("{plan.sizes}: {planted.grid.size()} entries became {rules.size()} in {time}")
  time < time_limit and rules.size() <= planted.size()
}

fn main() -> u8 {
  plan = Plan {
    sizes: List.filled(7, 10),
    kind: :multiplicative,
    rounding: Rounding { step: 5 },
    blank_share: 0.999_97,
    edit_share: 0.02,
  }

  if is_quick(plan) { 0 } else { 1 }
}
