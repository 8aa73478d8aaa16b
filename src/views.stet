// A grid as a screen is to show it, with the cursor in the cells that it covers. Those then differ
// from the same cells without it, so they're compared, moved, drawn and reported as any others are.
import ./cells { Cell, Pen }
import ./cursors { Cursor }
import ./fonts { Font }
import ./grids { Grid }
import ./lines { Line }
import ./specs/pictures { color_of }
import ./tails { Tail }

// Only the cursor's row is copied, and with no cursor nothing is.
pub type View {
  pub readonly grid: read Grid,
  pub readonly cursor_row: Int,
  cells: List<Cell>,
  tail: Tail,
}
  claim every row in 0..@grid.rows() {
    row_with_cursor(@grid, row) == if row == @cursor_row { @cells } else { @grid.row(row) }
  }
  claim if 0 <= @cursor_row < @grid.rows() { @tail.ends(@cells) }

// One row of a view.
pub type RowView { pub readonly cells: [Cell], pub readonly tail: Tail }
  claim @tail.ends(@cells)

// The cells that a screen shows for one of a grid's rows.
pub spec fn row_with_cursor(grid: Grid, row: Int) -> [Cell] {
  opaque

  claim result.size == if 0 <= row < grid.rows() { grid.columns } else { 0 }

  if not 0 <= row < grid.rows() { return [] }
  cells = grid.row(row)
  range_list(0, cells.size).map(column => {
    if grid.cursor is some(cursor) and cursor.row == row and is_over(cursor, cells, column) {
      cells[column].with_cursor(cursor.shape)
    } else {
      cells[column]
    }
  })
}

// A bar is in the first cell of the cursor's character, and another shape is in all of them.
spec fn is_over(cursor: Cursor, row: [Cell], column: Int) -> Bool {
  first = first_cell_of(row, min(cursor.column, row.size - 1))
  first == if cursor.shape is :bar { column } else { first_cell_of(row, column) }
}

spec fn first_cell_of(row: [Cell], column: Int) -> Int {
  if row.get(column) is some(cell) and cell.part() is :right_half { column - 1 } else { column }
}

pub fn View.of(grid: Grid) -> View {
  require grid.columns > 0
  claim identical(result.grid, grid)

  cursor = grid.cursor
    else return View { grid, cursor_row: -1, cells: [], tail: Tail.of_spaces(Pen {}) }

  line = grid.line(cursor.row)
  (start, end) = columns_under(cursor, line)
  var cells = copy line.cells, tail = line.tail
  for column in start..end { cells[column] = cells[column].with_cursor(cursor.shape) }
  tail.cut(end)
  View { grid, cursor_row: cursor.row, cells, tail }
}

fn columns_under(cursor: Cursor, line: Line) -> (Size, Size) {
  require line.cells.size > 0
  claim result.0 < result.1 <= line.cells.size
  claim every column in 0..line.cells.size {
    is_over(cursor, line.cells, column) == (result.0 <= column < result.1)
  }

  at = min(cursor.column, line.cells.size - 1)
  part = line.cells[at].part()
  start = if part is :right_half { at - 1 } else { at }
  (start, start + if part is :whole or cursor.shape is :bar { 1 } else { 2 })
}

pub inline fn View.row(self, row: Size) -> RowView {
  require row < @grid.rows()
  claim result.cells == row_with_cursor(@grid, row)

  if row == @cursor_row {
    RowView { cells: @cells, tail: @tail }
  } else {
    RowView.of(@grid.line(row))
  }
}

pub inline fn RowView.of(line: Line) -> RowView { RowView { cells: line.cells, tail: line.tail } }

// The cursor changes nothing else about a cell, and is only ever at its own cell or the next one to
// either side. With no cursor, a cell is shown as it is.
pub proof fn cursor_keeps_its_place(grid: Grid, column: Size, row: Size) {
  require column < grid.columns, row < grid.rows()

  spec shown = row_with_cursor(grid, row)[column]
  claim shown.without_cursor() == grid.row(row)[column]
  claim shown == grid.row(row)[column]
    or (grid.cursor is some(cursor)
      and cursor.row == row
      and shown.cursor() == cursor.shape
      and (column - min(cursor.column, grid.columns - 1)).abs() <= 1)
}

// Whatever its shape and the cells' size, a cursor changes a pixel of any cell whose colors differ.
pub proof fn cursor_can_be_seen(grid: Grid, cursor: Cursor, font: Font) {
  require grid.cursor == cursor, grid.columns > 0

  spec cells = grid.row(cursor.row)
  spec first = first_cell_of(cells, min(cursor.column, grid.columns - 1))
  spec shown = row_with_cursor(grid, cursor.row)[first]
  spec bottom = font.height - 1
  claim (color_of(font, shown, 0, bottom) == color_of(font, cells[first], 0, bottom))
    == (cells[first].pen().foreground == cells[first].pen().background)
}
