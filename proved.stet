// A law about several calls. This file is only here for its proof, and users can't import it.
import ./gridformula { Grid, Rounding, explain }

// Explaining a grid and working it out again changes nothing.
pub fn round_trip(grid: Grid, roundings: [Rounding]) -> Grid {
  claim result.amounts == grid.amounts
  claim result.layout == grid.layout and result.places == grid.places

  explain(grid, roundings).to_grid()
}
