// When one formula is just another way to write another.
import ./formula { Formula }
import ./grid { Grid }

// Only the base and the labels' adjustments differ, and no amount outside the flat blocks would
// show it, even without the limits.
pub fn is_rewriting(grid: Grid, before: Formula, after: Formula) -> Bool {
  if after != (Formula { ..before, base: after.base, adjustments: after.adjustments }) {
    return false
  }

  for cell, supplied in grid.amounts {
    if supplied is none { continue }
    position = grid.layout.position(cell)
    if before.is_flat(position) { continue }
    if after.before_limits(position) != before.before_limits(position) { return false }
  }

  true
}
