// When one formula is just another way to write another.
import ./formula { Formula }
import ./grid { Grid }

// Only the base and the labels' adjustments differ, and no amount outside the flat blocks would
// show it, even without the limits.
pub spec fn is_rewritten(grid: Grid, before: Formula, after: Formula) -> Bool {
  after.kind == before.kind
    and after.blocks == before.blocks
    and after.fee == before.fee
    and after.rounding == before.rounding
    and after.limits == before.limits
    and every cell, supplied in grid.amounts {
      position = grid.layout.position(cell)
      supplied is none
        or before.is_flat(position)
        or after.before_limits(position) == before.before_limits(position)
    }
}

pub fn is_rewriting(grid: Grid, before: Formula, after: Formula) -> Bool {
  claim if result { is_rewritten(grid, before, after) }

  if after != (Formula { ..before, base: after.base, adjustments: after.adjustments }) {
    return false
  }

  for cell, supplied in grid.amounts {
    if supplied is none { continue }
    position = grid.layout.position(cell)
    if before.is_flat(position) { continue }
    if after.before_limits(position) != before.before_limits(position) { return false }
  }

  true
}
