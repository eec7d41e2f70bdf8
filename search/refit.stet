// Measures a product from other labels, when dividing its factors would leave long ones. Rounding
// leaves each amount some room, so this looks for short factors that round the same way.
import ../model/formula { Formula, Kind }
import ../model/grid { Grid }
import ../model/number { Number }
import ./premise { Premise }
import ./problem { base_term }
import ./system { System }
import ./tidy { AxisTerms, retidy }
import ./ties { Ties, move_off_ties }

// A formula's numbers, each as a term of a system. Labels of one axis that share a factor share a
// term, so they'll still share a factor.
data Terms {
  numbers: List<Number>,

  // For each label of each axis.
  of_label: List<List<Size>> = [],

  // A flat block has none.
  of_block: List<Size?> = [],
}

fn Terms.new(formula: Formula) -> Terms {
  var terms = Terms { numbers: [formula.base] }
  for factors in formula.adjustments {
    var known = Map<Number, Size>(), of_label = List<Size>()
    for factor in factors {
      of_label.push(known.get_or_insert_by(factor, () => terms.add(factor)))
    }

    terms.of_label.push(of_label)
  }

  for rule in formula.blocks {
    term = if rule.effect is :adjust(factor) { some(terms.add(factor)) } else { none }
    terms.of_block.push(term)
  }

  terms
}

fn Terms.add(edit self, number: Number) -> Size {
  @numbers.push(number)
  @numbers.size - 1
}

fn Terms.at(self, formula: Formula, position: [Size]) -> List<Size> {
  var found: List<Size> = [base_term]
  for axis, label in position { found.push(@of_label[axis][label]) }
  for at, rule in formula.blocks {
    if @of_block[at] is some(term) and rule.block.has(position) { found.push(term) }
  }

  found
}

// The base and the axes that have a starting label may always change. With `every_axis`, so may any
// label that has an adjustment.
pub type Scope = named_axes | every_axis

// No starting label's factor may be 0.
pub fn refitted(
  grid: Grid,
  formula: Formula,
  measured: Set<(Size, Size)>,
  starts: [Size?],
  scope: Scope,
  ties: Ties,
) -> Formula? {
  terms = Terms(formula)
  var axes = List<AxisTerms>()
  for axis, start in starts {
    of_label = terms.of_label[axis]
    axes.push(AxisTerms { start: of_label[start else continue], all: Set.of(of_label).keys() })
  }

  kept = terms.kept(starts, scope)
  var system = system_for(grid, formula, terms)
  var values = terms.numbers.map(number => number.to_float().abs().ln())
  if ties == :avoided {
    rows = system.all_rows()
    if not move_off_ties(edit system, rows, Set.of(kept.keys()), edit values) { return none }
  }

  sizes = try retidy(system, values, axes, kept)
  var moved = Formula { ..formula, base: with_sign(sizes[base_term], formula.base.digits.sign()) }
  for axis, start in starts {
    sign = start.map(label => formula.adjustments[axis][label].digits.sign()) else 1
    moved.base = with_sign(moved.base, sign)
    for label, edit factor in moved.adjustments[axis] {
      term = terms.of_label[axis][label]
      if kept.has(term) or not measured.has((axis, label)) { continue }
      factor = with_sign(sizes[term], sign * factor.digits.sign())
    }
  }

  moved
}

// Returns the terms that keep their numbers.
fn Terms.kept(self, starts: [Size?], scope: Scope) -> Map<Size, Number> {
  var is_open = List.filled_by(@numbers.size, term => term == base_term)
  for axis, start in starts {
    for term in @of_label[axis] {
      is_open[term] = start is not none
        or (scope == :every_axis and not Kind.multiplicative.is_neutral(@numbers[term]))
    }
  }

  var kept = Map<Size, Number>()
  for term, number in @numbers {
    if not is_open[term] or number.digits == 0 { kept[term] = number }
  }

  kept
}

fn with_sign(number: Number, sign: Int) -> Number {
  Number { ..number, digits: sign * number.digits }
}

// Has a row for each amount outside the flat blocks, unless it has a factor of 0. The target is
// what the formula gives before the limits, so an exception or a capped amount is a row like any.
fn system_for(grid: Grid, formula: Formula, terms: Terms) -> System {
  premise = Premise { kind: formula.kind, rounding: formula.rounding, fee: formula.fee }
  var system = System(terms.numbers.size)
  for cell, supplied in grid.amounts {
    if supplied is none { continue }
    position = grid.layout.position(cell)
    if formula.is_flat(position) { continue }
    row = terms.at(formula, position)
    if row.any(term => terms.numbers[term].digits == 0) { continue }
    rounded = formula.before_limits(position) else panic("the rules have an amount for it")
    is_negative = row.count(term => terms.numbers[term].digits < 0) % 2 == 1
    system.add_row(row, premise.target(rounded, is_negative) else continue)
  }

  system
}
