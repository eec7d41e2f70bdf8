// Looks for fees and limits in large grids, with the built package.
import gridformula { Rounding, explain }
import ../tests/planted { Plan, plant }

// The rules are as short as the planted ones, and have just their fee and limits.
fn is_recovered(plan: Plan) -> Bool {
  planted = plant(plan, 1)
  start = Clock.monotonic()
  :rules(rules) = explain(planted.grid, [plan.rounding]) else return false
  time = Clock.monotonic() - start
  Console.print("{plan.sizes}: {rules.size()} entries (at most {planted.size()}) in {time}")
  rules.size() <= planted.size()
    and rules.formula.fee == plan.fee
    and rules.formula.limits == planted.formula.limits
}

fn main() -> u8 {
  plan = Plan {
    sizes: [30, 20, 15],
    kind: :multiplicative,
    rounding: Rounding { step: 5 },
    blank_share: 0.1,
    edit_share: 0.002,
  }

  results = [
    is_recovered(Plan { ..plan, fee: 450, raised_percent: 10, cut_percent: 3, block_count: 2 }),
    is_recovered(Plan { ..plan, sizes: [200, 150], kind: :additive, cut_percent: 1 }),

    // Single steps off a coarse rounding look most like a small fee, and equal amounts like a
    // limit.
    is_recovered(Plan {
      ..plan,
      sizes: [200, 150],
      rounding: Rounding { step: 500 },
      has_subtle_edits: true,
    }),
  ]

  if results.all(has_passed => has_passed) { 0 } else { 1 }
}
