// A formula, together with the blanks and exceptions that make it equal to a grid.
import ./blanks as blank_cells
import ./block { Block }
import ./formula { Formula }
import ./grid as grids { Grid }
import ./layout { Layout }
import ./limits { Limit }
import ./number { Places }
import ./rewriting { is_rewritten }
import ./slip { Slip, slip_between }

// A cell that departs from the pattern. `expected` is what the formula would have given.
// `beyond` is the limit that the amount is below or above, if it's outside the flat blocks.
pub data Exception { labels: List<Text>, amount: Int, expected: Int, beyond: Limit? = none }

// Returns the typing mistake that would account for the difference, if there is one.
pub fn Exception.slip(self) -> Slip? { slip_between(@expected, @amount) }

// An exception takes two entries: its place and its amount.
pub const exception_size = 2

pub type Rules {
  pub readonly layout: Layout,
  pub readonly places: Places,
  pub readonly formula: Formula,
  blanks: Set<Size>,
  exceptions_by_cell: Map<Size, Exception>,
}

pub Rules is Equal

// Lists the cells where a formula differs from a grid. Any formula of the right shape will do, so
// a poor search can make the rules longer but never wrong. Returns none if the formula's amount
// for a supplied cell doesn't fit in an Int, since that couldn't be shown.
pub fn complete(grid: Grid, formula: Formula) -> Rules? {
  claim if result is some(rules) { rules.reproduces(grid) and rules.lists_departures(grid) }
  claim if result is some(rules) { rules.formula == formula }
  claim if result is none {
    any cell, supplied in grid.amounts {
      supplied is not none and formula.amount(grid.layout.position(cell)) is none
    }
  }

  var blanks = Set<Size>(), exceptions_by_cell = Map<Size, Exception>()
  for cell, supplied in grid.amounts {
    invariant every blank in blanks { blank < cell }
    invariant every other, _ in exceptions_by_cell { other < cell }
    invariant every done in 0..cell { blanks.has(done) == (grid.amounts[done] is none) }
    invariant every done in 0..cell {
      is_listed_rightly(grid, formula, done, exceptions_by_cell.get(done))
    }

    if supplied is some(amount) {
      position = grid.layout.position(cell)
      expected = try formula.amount(position)
      if amount != expected {
        (labels, beyond) = (grid.layout.labels(cell), formula.limit_passed(position, amount))
        exceptions_by_cell[cell] = Exception { labels, amount, expected, beyond }
      }
    } else {
      blanks.add(cell)
    }
  }

  Rules { layout: grid.layout, places: grid.places, formula, blanks, exceptions_by_cell }
}

// Writes a grid's rules with another formula that gives the same amounts.
pub fn with_formula(grid: Grid, take rules: Rules, take formula: Formula) -> Rules {
  proved require rules.reproduces(grid) and rules.lists_departures(grid)
  proved require is_rewritten(grid, rules.formula, formula)

  claim result.reproduces(grid) and result.lists_departures(grid)
  claim result.formula == old formula and result.has_exceptions_of(old rules)

  Rules { ..rules, formula }
}

// Returns the amount in a cell, or none if it's blank. `Layout.find` gives a cell from its labels.
pub fn Rules.amount(self, cell: Size) -> Int? {
  require cell < @layout.cell_count

  if @blanks.has(cell) { return none }
  if @exception(cell) is some(exception) { return exception.amount }
  @formula.amount(@layout.position(cell))
}

// Returns what the formula gives for a cell once it's rounded, before any limit or flat block. It's
// none for a blank, or if it doesn't fit in an Int.
pub fn Rules.before_limits(self, cell: Size) -> Int? {
  require cell < @layout.cell_count

  claim if @amount(cell) is not none {
    every amount: Int {
      (result == amount) == @formula.rounds_to(@layout.position(cell), amount)
    }
  }

  if @blanks.has(cell) { none } else { @formula.before_limits(@layout.position(cell)) }
}

// Returns the limit that holds a cell's amount, if any. The amount is then equal to the limit, it's
// outside the flat blocks, and without the limit the formula would have given something beyond it.
pub fn Rules.held_by(self, cell: Size) -> Limit? {
  require cell < @layout.cell_count

  claim every limit: Limit {
    (result == limit)
      == (@amount(cell) is some(amount)
        and @formula.limits.get(limit) == amount
        and not @formula.is_flat(@layout.position(cell))
        and @before_limits(cell) is some(rounded)
        and if limit == :minimum { rounded < amount } else { rounded > amount })
  }

  limit = try @formula.limit_passed(@layout.position(cell), try @before_limits(cell))
  if @amount(cell) == @formula.limits.get(limit) { limit } else { none }
}

pub fn Rules.exception(self, cell: Size) -> Exception? { try @exceptions_by_cell.get(cell) }

pub fn Rules.exception_count(self) -> Size { @exceptions_by_cell.size }

// Returns every exception, in the grid's order.
pub fn Rules.exceptions(self) -> List<Exception> {
  claim result.size == @exception_count()
  claim every cell: Size {
    if @exception(cell) is some(exception) { result.has(exception) }
  }

  @exceptions_by_cell.values()
}

// Returns blocks that together have exactly the blank cells. They may overlap.
pub fn Rules.blank_blocks(self) -> List<Block> {
  claim every block in result { block.fits(@layout.axes) }
  claim every cell in 0..@layout.cell_count {
    @blanks.has(cell) == any block in result { block.includes(@layout.position(cell)) }
  }

  blank_cells.cover(@layout, List.filled_by(@layout.cell_count, cell => @blanks.has(cell)))
}

// The number of entries that it takes to write the rules out, to compare with `Grid.size`.
pub fn Rules.size(self) -> Size { @formula.size() + exception_size * @exception_count() }

// Works out every cell.
pub fn Rules.to_grid(self) -> Grid {
  claim result.layout == @layout and result.places == @places
  claim every cell, amount in result.amounts { amount == @amount(cell) }

  grids.with_layout(@layout, List.filled_by(@layout.cell_count, cell => @amount(cell)), @places)
}

// Every cell comes back as it was supplied, whether it's an amount or a blank.
pub spec fn Rules.reproduces(self, grid: Grid) -> Bool {
  @layout == grid.layout and @places == grid.places and every cell, supplied in grid.amounts {
    @amount(cell) == supplied and @blanks.has(cell) == (supplied is none)
  }
}

pub spec fn Rules.has_exceptions_of(self, other: Rules) -> Bool {
  identical(@exceptions_by_cell, other.exceptions_by_cell)
}

// The exceptions are just the supplied amounts that the formula misses, and each shows both.
pub spec fn Rules.lists_departures(self, grid: Grid) -> Bool {
  (every cell, _ in @exceptions_by_cell { cell < grid.amounts.size })
    and every cell in 0..grid.amounts.size {
      is_listed_rightly(grid, @formula, cell, @exception(cell))
    }
}

spec fn is_listed_rightly(grid: Grid, formula: Formula, cell: Size, listed: Exception?) -> Bool {
  amount = grid.amounts[cell] else return listed is none
  expected = formula.amount(grid.layout.position(cell))
  exception = listed else return expected == amount
  exception.amount == amount
    and expected == exception.expected
    and expected != amount
    and exception.labels == grid.layout.labels(cell)
    and exception.beyond == formula.limit_passed(grid.layout.position(cell), amount)
}
