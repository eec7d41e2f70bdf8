// Measures a formula that has been found from other labels. The search isn't run again, since it
// could then find other exceptions.
import ../model/formula { Formula, Kind }
import ../model/grid { Grid }
import ../model/number { Fraction, Number }
import ../model/rewriting { is_rewriting }
import ../model/rules { Rules, with_formula }
import ../model/start { measured_labels }

// `starts` has the index of each axis's starting label, if it has one. An axis that can't be
// measured from its label is left as it is.
pub fn remeasured(grid: Grid, take rules: Rules, starts: [Size?]) -> Rules {
  measured = measured_labels(grid, rules.formula)
  wanted = List<Size?>.filled_by(starts.size, axis => {
    label = try starts[axis]
    if measured.has((axis, label)) { label } else { none }
  })

  formula = rewritten(grid, rules, measured, wanted) else return rules
  with_formula(rules, formula)
}

// Returns a formula that's measured from all of these labels, and keeps the rules shorter than the
// grid.
fn rewritten(grid: Grid, rules: Rules, measured: Set<(Size, Size)>, starts: [Size?]) -> Formula? {
  formula = try shifted(rules.formula, measured, starts)
  is_short = rules.size() - rules.formula.size() + formula.size() < grid.size()
  if is_short and is_rewriting(grid, rules.formula, formula) { formula } else { none }
}

// Moves each starting label's adjustment into the base, if decimals can do that exactly.
fn shifted(formula: Formula, measured: Set<(Size, Size)>, starts: [Size?]) -> Formula? {
  var moved = copy formula
  for axis, start in starts {
    origin = formula.adjustments[axis][start else continue]
    if formula.kind.is_neutral(origin) { continue }
    moved.base = try adjusted(formula.kind, moved.base, origin)
    for label, edit number in moved.adjustments[axis] {
      if measured.has((axis, label)) { number = try unadjusted(formula.kind, number, origin) }
    }
  }

  moved
}

fn adjusted(kind: Kind, number: Number, adjustment: Number) -> Number? {
  match kind {
    :additive => Fraction.of(number).plus(adjustment).to_number()
    :multiplicative => Fraction.of(number).times(adjustment).to_number()
  }
}

fn unadjusted(kind: Kind, number: Number, adjustment: Number) -> Number? {
  match kind {
    :additive => Fraction.of(number).minus(adjustment).to_number()
    :multiplicative => Fraction.of(number).over(adjustment).to_number()
  }
}
