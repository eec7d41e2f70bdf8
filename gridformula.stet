// Rewrites a grid of amounts as a base, one adjustment per category and a short list of
// exceptions, which exposes the cells that look like mistakes.

pub module

import ./model/errors
import ./model/grid as grids
import ./model/layout as layouts

// What the caller supplies.
pub type Axis = layouts.Axis
pub type Layout = layouts.Layout
pub type Grid = grids.Grid
pub type Row = grids.Row
pub type Places = grids.Places
pub type GridError = errors.GridError
pub type Mismatch = errors.Mismatch
