// Turns a grid of character cells into pixels.

pub module

import ./src/cells
import ./src/grids

pub type Cell = cells.Cell
pub type Grid = grids.Grid
pub type Part = cells.Part
pub type Pen = cells.Pen
pub type Style = cells.Style
