// Negative labels are found on any axis, wherever the blanks are.
import ./helpers { formula_of, numbers_of, rules_for, worked_out }

test "refunds in a band of amounts don't give correct ones the wrong sign" {
  numbers = "1000 | 1 1.6 2.5 2.7 3.2 3.3 | 1 1.1 1.8 2.3 -2.5 -2.7 3.1 3.2"
  rules = rules_for(worked_out(formula_of(:multiplicative, numbers), (at, amount) => {
    if 0 <= at[1] - at[0] <= 2 { amount } else { none }
  }))

  expect rules.size() == 13 and rules.exceptions() == [] and numbers_of(rules) == numbers
}
