// A formula, together with the blanks and exceptions that make it equal to a grid.
import ./blanks as blank_cells
import ./block { Block }
import ./formula { Formula }
import ./grid as grids { Grid }
import ./layout { Layout }
import ./number { Places }
import ./slip { Slip, slip_between }

// A cell that departs from the pattern. `expected` is what the formula would have given.
pub data Exception { labels: List<Text>, amount: Int, expected: Int }

// Returns the typing mistake that would account for the difference, if there is one.
pub fn Exception.slip(self) -> Slip? { slip_between(@expected, @amount) }

// An exception takes two entries: its place and its amount.
pub const exception_size = 2

pub type Rules {
  pub readonly layout: Layout,
  pub readonly places: Places,
  pub readonly formula: Formula,
  blanks: Set<Size>,
  exceptions_by_cell: Map<Size, Exception>,
}

pub Rules is Equal

// Lists the cells where a formula differs from a grid. Any formula of the right shape will do, so
// a poor search can make the rules longer but never wrong. Returns none if the formula's amount
// for a supplied cell doesn't fit in an Int, since that couldn't be shown.
pub fn complete(grid: Grid, formula: Formula) -> Rules? {
  var blanks = Set<Size>(), exceptions_by_cell = Map<Size, Exception>()
  for cell, supplied in grid.amounts {
    if supplied is some(amount) {
      expected = try formula.amount(grid.layout.position(cell))
      if amount != expected {
        exceptions_by_cell[cell] = Exception { labels: grid.layout.labels(cell), amount, expected }
      }
    } else {
      blanks.add(cell)
    }
  }

  Rules { layout: grid.layout, places: grid.places, formula, blanks, exceptions_by_cell }
}

// Returns the amount in a cell, or none if it's blank. `Layout.find` gives a cell from its labels.
pub fn Rules.amount(self, cell: Size) -> Int? {
  require cell < @layout.cell_count

  if @blanks.has(cell) { return none }
  if @exception(cell) is some(exception) { return exception.amount }
  @formula.amount(@layout.position(cell))
}

pub fn Rules.exception(self, cell: Size) -> Exception? { try @exceptions_by_cell.get(cell) }

pub fn Rules.exception_count(self) -> Size { @exceptions_by_cell.size }

// Returns every exception, in the grid's order.
pub fn Rules.exceptions(self) -> List<Exception> { @exceptions_by_cell.values() }

// Returns blocks that together have exactly the blank cells. They may overlap.
pub fn Rules.blank_blocks(self) -> List<Block> {
  blank_cells.cover(@layout, List.filled_by(@layout.cell_count, cell => @blanks.has(cell)))
}

// The number of entries that it takes to write the rules out, to compare with `Grid.size`.
pub fn Rules.size(self) -> Size { @formula.size() + exception_size * @exception_count() }

// Works out every cell.
pub fn Rules.to_grid(self) -> Grid {
  grids.with_layout(@layout, List.filled_by(@layout.cell_count, cell => @amount(cell)), @places)
}
