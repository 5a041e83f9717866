// Draws overlapping simulation grids of different fineness into one picture of water heights,
// using the finest data available and keeping dry land out of the water's averages.

pub module

import ./src/grid

pub type Grid = grid.Grid
pub type GridError = grid.GridError
pub type Layout = grid.Layout
