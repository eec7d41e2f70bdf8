// A limit is cheaper than an exception, so it could hide a typo. It has to hold several amounts.
import ./formula { Formula }
import ./grid { Grid }
import ./limits { Limit }

pub const min_holds = 3

// Each of the formula's limits holds three amounts that count.
pub spec fn limits_are_earned(grid: Grid, formula: Formula) -> Bool {
  every limit: Limit {
    formula.limits.get(limit) is none
      or range_list(0, grid.amounts.size).count(cell => counts(grid, formula, limit, cell)) >= 3
  }
}

// A limit holds a cell's amount, and each of the cell's labels has some other amount too.
spec fn counts(grid: Grid, formula: Formula, limit: Limit, cell: Int) -> Bool {
  if cell < 0 or cell >= grid.amounts.size { return false }
  amount = grid.amounts[cell] else return false
  position = grid.layout.position(cell)
  rounded = formula.before_limits(position) else return false
  formula.limits.get(limit) == amount
    and not formula.is_flat(position)
    and (if limit == :minimum { rounded < amount } else { rounded > amount })
    and every axis, label in position { has_other_amount(grid, axis, label, amount) }
}

spec fn has_other_amount(grid: Grid, axis: Int, label: Int, amount: Int) -> Bool {
  any cell, supplied in grid.amounts {
    supplied is some(other) and other != amount and grid.layout.position(cell).get(axis) == label
  }
}

// Whether a formula's limits may be shown for a grid.
pub fn earns_limits(grid: Grid, formula: Formula) -> Bool {
  claim if result { limits_are_earned(grid, formula) }

  earns(grid, formula, :minimum) and earns(grid, formula, :maximum)
}

fn earns(grid: Grid, formula: Formula, limit: Limit) -> Bool {
  claim if result and formula.limits.get(limit) is not none {
    range_list(0, grid.amounts.size).count(cell => counts(grid, formula, limit, cell)) >= 3
  }

  amount = formula.limits.get(limit) else return true
  varied = varied_labels(grid, amount)
  var count = 0
  for cell, supplied in grid.amounts {
    invariant count <= range_list(0, cell).count(done => counts(grid, formula, limit, done))

    if supplied != amount { continue }
    position = grid.layout.position(cell)
    rounded = formula.before_limits(position) else continue
    if formula.limit_passed(position, rounded) != limit { continue }
    if not has_each(varied, position) { continue }
    prove every axis, label in position { has_other_amount(grid, axis, label, amount) }
    prove counts(grid, formula, limit, cell)
    count += 1
  }

  count >= min_holds
}

fn has_each(labels: Set<(Size, Size)>, position: [Size]) -> Bool {
  claim result == every axis, label in position { labels.has((axis, label)) }

  for axis, label in position {
    if not labels.has((axis, label)) { return false }
  }

  true
}

// Returns the axis and label of each label that has an amount other than this one.
fn varied_labels(grid: Grid, amount: Int) -> Set<(Size, Size)> {
  claim every (axis, label) in result { has_other_amount(grid, axis, label, amount) }

  var varied = Set<(Size, Size)>()
  for cell, supplied in grid.amounts {
    invariant every (axis, label) in varied { has_other_amount(grid, axis, label, amount) }

    if supplied is none or supplied == amount { continue }
    for axis, label in grid.layout.position(cell) { varied.add((axis, label)) }
  }

  varied
}
