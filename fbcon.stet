// Turns successive grids of character cells into pixels, moving the rows that scrolled and drawing
// only the cells that are left.
//
// Write to a Grid, and hand it to `Screen.update` along with the framebuffer, once for each frame.

pub module

import ./src/cells
import ./src/cursors
import ./src/fonts
import ./src/framebuffers
import ./src/grids
import ./src/moves
import ./src/rectangles
import ./src/reports
import ./src/screens

pub type Screen = screens.Screen
pub type Costs = moves.Costs
pub type Work = screens.Work
pub type DoesNotFit = framebuffers.DoesNotFit

pub type Report = reports.Report
pub type ReportKind = reports.ReportKind
pub type RowCopy = reports.RowCopy
pub type Rectangle = rectangles.Rectangle
pub type Limit = rectangles.Limit

pub type Grid = grids.Grid
pub type Cell = cells.Cell
pub type Part = cells.Part
pub type Pen = cells.Pen
pub type Style = cells.Style
pub type Cursor = cursors.Cursor
pub type CursorShape = cursors.CursorShape

pub type Font = fonts.Font
pub type CellSide = fonts.CellSide
pub type WrongGlyphSize = fonts.WrongGlyphSize
pub type BadHexLine = fonts.BadHexLine
