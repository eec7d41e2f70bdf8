// In a product, a free label has a factor of 0, and nothing is measured from it.
import gridformula { Start, explain_from }
import ./helpers { formula_of, numbers_of, rules_for, worked_out }
import ./tariffs { exceptions_of }

const with_collection = "1000 | 1 1.5 2.2 3.4 | 0 1 1.6 2.5"

test "a free label's factor is 0, even with a typo" {
  has_typo = each(false, true)
  rules = rules_for(worked_out(formula_of(:multiplicative, with_collection), (at, amount) => {
    if has_typo and at == [2, 0] { 500 } else { amount }
  }))

  expect numbers_of(rules) == with_collection and rules.formula.size() == 7
  expect exceptions_of(rules) == if has_typo { [("a2 / b0", 0)] } else { [] }
}

test "a free label isn't used as a starting label, though another axis's is" {
  grid = worked_out(formula_of(:multiplicative, with_collection), (_, amount) => amount)
  starts = [Start { axis: "A", label: "a1" }, Start { axis: "B", label: "b0" }]
  explanation = explain_from(grid, starts)
  :rules(rules) = explanation.description else panic("no rules were found")
  expect explanation.used == starts[..1] and numbers_of(rules).ends_with("| 0 1 1.6 2.5")
}
