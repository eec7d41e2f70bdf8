// Laws about several calls. This file is only here for their proofs, and users can't import it.
import ./gridformula { Block, Description, Grid, Rounding, Row, explain }
import ./model/layout {
  are_labels_at, cell_at, cell_is_in_range, cell_named, cells_differ, is_position,
  same_cell_same_labels,
}

// Explaining a grid and working it out again changes nothing.
pub fn round_trip(grid: Grid, roundings: [Rounding]) -> Grid {
  claim result.amounts == grid.amounts
  claim result.layout == grid.layout and result.places == grid.places

  explain(grid, roundings).to_grid()
}

// Look up any labels in the description of a price list, and you get the amount that the list has
// for them. If it has no such row, you get nothing.
pub fn look_up(axis_names: [Text], rows: [Row], roundings: [Rounding], labels: [Text]) -> Int? {
  claim if succeeds {
    every row in rows { row.labels != labels or result == row.amount }
  }

  claim if succeeds { result is none or rows.any(row => row.labels == labels) }

  grid = Grid.from_rows(axis_names, rows)
  prove every row in rows {
    row.labels == labels
      or cell_named(grid.layout.axes, labels) is none
      or cell_named(grid.layout.axes, labels) != cell_named(grid.layout.axes, row.labels)
  } by {
    same_cell_same_labels(grid.layout.axes, row.labels, labels)
  }

  match explain(grid, roundings) {
    :rules(rules) => rules.amount(try rules.layout.find(labels))
    :original(original) => original.amounts[try original.layout.find(labels)]
  }
}

// Work any cell out by hand, and you get its amount, unless it's an exception. Then you get what
// the exception says was expected, and not the amount. Unlike the claims on `explain`, this claim
// doesn't go through `Formula.amount` or `Layout.position`.
pub fn by_hand(grid: Grid, roundings: [Rounding], position: [Size]) -> Description {
  proved require is_position(grid.layout.axes, position)

  claim if result is :rules(rules) {
    cell = cell_at(grid.layout.axes, position)
    match (grid.amounts[cell], rules.exception(cell)) {
      (none, listed) => listed is none
      (some(amount), none) => rules.formula.gives(position, amount)
      (some(amount), some(exception)) => not rules.formula.gives(position, amount)
        and rules.formula.gives(position, exception.expected)
        and exception.amount == amount
        and are_labels_at(grid.layout.axes, position, exception.labels)
    }
  }

  proof cell_is_in_range(grid.layout.axes, position)
  proof cells_differ(
    grid.layout.axes,
    position,
    grid.layout.position(cell_at(grid.layout.axes, position)),
  )
  explain(grid, roundings)
}

// Outside the flat blocks, nothing that the formula gives is beyond a limit. An amount that is
// beyond one is an exception that says so, and no other exception does.
pub fn against_limits(grid: Grid, roundings: [Rounding], cell: Size) -> Description {
  proved require cell < grid.amounts.size

  claim if result is :rules(rules) and grid.amounts[cell] is some(amount) {
    (limits, exception) = (rules.formula.limits, rules.exception(cell))
    is_limited = not rules.formula.is_flat(grid.layout.position(cell))
    given = exception?.expected else amount
    (not is_limited or (limits.minimum else given) <= given <= (limits.maximum else given))
      and (exception?.beyond == :minimum) == (is_limited and amount < (limits.minimum else amount))
      and (exception?.beyond == :maximum) == (is_limited and amount > (limits.maximum else amount))
  }

  explain(grid, roundings)
}

// A cell is in one of the blank blocks exactly when it was blank in the grid.
pub fn blanks_of(grid: Grid, roundings: [Rounding]) -> List<Block>? {
  claim if result is some(blocks) {
    every cell, supplied in grid.amounts {
      (supplied is none) == any block in blocks { block.includes(grid.layout.position(cell)) }
    }
  }

  :rules(rules) = explain(grid, roundings) else return none
  rules.blank_blocks()
}
