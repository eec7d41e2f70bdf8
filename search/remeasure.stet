// Measures a formula that has been found from other labels. The search isn't run again, since it
// could then find other exceptions.
import ../model/formula { Formula, Kind }
import ../model/grid { Grid }
import ../model/number { Fraction, Number }
import ../model/rewriting { is_rewriting, is_rewritten }
import ../model/rules { Rules, exception_size, with_formula }
import ../model/start { can_start_from, measured_labels }
import ./refit { Scope, refitted }

// A number with more places than this is too long to compare with a policy.
const max_short_places = 8

// `starts` has the index of each axis's starting label, if it has one. An axis that can't be
// measured from its label is left as it is.
pub fn remeasured(grid: Grid, take rules: Rules, starts: [Size?]) -> Rules {
  proved require rules.reproduces(grid)
    and rules.lists_departures(grid)
    and rules.size() < grid.size()

  claim result.reproduces(grid) and result.lists_departures(grid) and result.size() < grid.size()
  claim is_rewritten(grid, (old rules).formula, result.formula)
    and result.has_exceptions_of(old rules)

  measured = measured_labels(grid, rules.formula)
  wanted = List<Size?>.filled_by(starts.size, axis => {
    label = try starts[axis]
    number = rules.formula.adjustments[axis][label]
    if is_movable(rules.formula.kind, number) and can_start_from(grid, rules.formula, axis, label) {
      label
    } else {
      none
    }
  })

  if wanted.all(label => label is none) { return rules }
  formula = rewritten(grid, rules, measured, wanted)
    else partly_rewritten(grid, rules, measured, wanted)
    else return rules

  with_formula(grid, rules, formula)
}

spec fn is_sound(grid: Grid, rules: Rules, formula: Formula) -> Bool {
  is_rewritten(grid, rules.formula, formula)
    and formula.size() + exception_size * rules.exception_count() < grid.size()
}

// An axis that's already measured from its label keeps its numbers, and nothing can be measured
// from a factor of 0.
fn is_movable(kind: Kind, adjustment: Number) -> Bool {
  not kind.is_neutral(adjustment) and adjustment.digits != 0
}

// For labels that can't all be used. It takes each in turn, if it works with those already taken.
fn partly_rewritten(
  grid: Grid,
  rules: Rules,
  measured: Set<(Size, Size)>,
  wanted: [Size?],
) -> Formula? {
  claim if result is some(found) { is_sound(grid, rules, found) }

  var formula: Formula? = none, taken = List<Size?>.filled(wanted.size, none)
  for axis, label in wanted {
    taken[axis] = label
    if label is none or taken == wanted { continue }
    match take rewritten(grid, rules, measured, taken) {
      some(found) => formula = found
      none => taken[axis] = none
    }
  }

  formula
}

// Returns a formula that's measured from all of these labels, and keeps the rules shorter than the
// grid.
fn rewritten(grid: Grid, rules: Rules, measured: Set<(Size, Size)>, starts: [Size?]) -> Formula? {
  claim if result is some(found) { is_sound(grid, rules, found) }

  formula = rules.formula
  direct = shifted(formula, measured, starts)
  if formula.kind == :additive { return shortest_sound(grid, rules, [direct]) }
  refit = refitted(grid, formula, measured, starts, :named_axes, :allowed)
  var first = shortest_sound(grid, rules, [direct, refit])
  if first is some(found) and has_short_numbers(found, starts) { return first }

  // Avoiding ties disturbs more of the numbers, and so does the wider scope. So each is only tried
  // if they're still long.
  for scope in [Scope.named_axes, :every_axis] {
    untied = refitted(grid, formula, measured, starts, scope, :avoided)
    found = shortest_sound(grid, rules, [untied]) else continue
    if has_short_numbers(found, starts) { return found }
    if first is none { first = found }
  }

  first
}

// Only the base and the axes that have a starting label are looked at.
fn has_short_numbers(formula: Formula, starts: [Size?]) -> Bool {
  for axis, numbers in formula.adjustments {
    if starts[axis] is not none and numbers.any(number => number.places > max_short_places) {
      return false
    }
  }

  formula.base.places <= max_short_places
}

fn shortest_sound(grid: Grid, rules: Rules, candidates: [Formula?]) -> Formula? {
  claim if result is some(found) { is_sound(grid, rules, found) }

  max_size = grid.size() - 1 - exception_size * rules.exception_count()
  candidates
    .filter_map(candidate => candidate)
    .sorted_by(formula => (formula.size(), digit_count(formula)))
    .first_where(
      formula => formula.size() <= max_size and is_rewriting(grid, rules.formula, formula)
    )
}

// Zeros at either end aren't counted, so 24000 is shorter than 23999.
fn digit_count(formula: Formula) -> Size {
  numbers = [formula.base] + formula.adjustments.flat_map(numbers => numbers)
  numbers.sum(number => "{number.digits}".trim_chars("0").size)
}

// Moves each starting label's adjustment into the base. That's exact, unless it takes more digits
// than a Number has.
fn shifted(formula: Formula, measured: Set<(Size, Size)>, starts: [Size?]) -> Formula? {
  var moved = copy formula
  for axis, start in starts {
    of_start = formula.adjustments[axis][start else continue]
    moved.base = try adjusted(formula.kind, moved.base, of_start)
    for label, edit number in moved.adjustments[axis] {
      if measured.has((axis, label)) { number = try unadjusted(formula.kind, number, of_start) }
    }
  }

  moved
}

fn adjusted(kind: Kind, number: Number, adjustment: Number) -> Number? {
  match kind {
    :additive => Fraction.of(number).plus(adjustment).to_number()
    :multiplicative => Fraction.of(number).times(adjustment).to_number()
  }
}

fn unadjusted(kind: Kind, number: Number, adjustment: Number) -> Number? {
  match kind {
    :additive => Fraction.of(number).minus(adjustment).to_number()
    :multiplicative => Fraction.of(number).over(adjustment).to_number()
  }
}
