// When amounts are rounded up, the cheapest may be a single step, which any smaller value gives
// too.
import gridformula { Rounding, Start, explain_from }
import random
import ./grids { worked_out }
import ./helpers { formula_of, rules_for }
import ./planted { Plan, drawn_formula }

test "rounding up doesn't blame a cheapest price of one step" {
  rounding = Rounding { step: 500, mode: :ceiling }
  formula = formula_of(:multiplicative, "500 | 1 1.5 2.1 3.2 | 1 1.6 2.9 4.7", rounding)
  grid = worked_out(formula)
  rules = rules_for(grid, [rounding])
  expect rules.size() <= 7 and rules.exceptions() == []

  starts = [Start { axis: "A", label: "a0" }, Start { axis: "B", label: "b0" }]
  explanation = explain_from(grid, starts, [rounding])
  :rules(measured) = explanation.description else panic("no rules were found")
  expect explanation.used == starts and measured.formula.base.to_float() <= 500.0
}

test "no correct price is blamed in a list that starts from a step or less" {
  set_time_limit(120s)
  rounding = Rounding { step: 500, mode: each(Round.ceiling, :up) }
  (base, sizes): (Int, List<Size>) = (each(500, 400, 250), each([4, 4], [4, 5]))
  for seed in 0..20 {
    var rng = random.new(seed)
    plan = Plan { sizes, kind: :multiplicative, rounding, numbers: :rising, base }
    formula = drawn_formula(plan, edit rng)
    expect rules_for(worked_out(formula), [rounding]).exceptions() == []
  }
}
