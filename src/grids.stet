// What a terminal wants on its screen. Columns and rows count from 0, at the top left.
import ./cells { Cell, Pen }
import ./cursors { Cursor, CursorShape }
import ./lines { Line, cells_of, fitting_end, keeps_the_rest }

pub type Grid { pub readonly columns: Size, lines: List<Line>, pub readonly cursor: Cursor? = none }
  claim every line in @lines { line.cells.size == @columns }
  claim if @cursor is some(cursor) { cursor.column <= @columns and cursor.row < @lines.size }
  claim every pub method except [set_cursor, hide_cursor] { @cursor == old @cursor }

// A grid of spaces, with no cursor.
pub fn Grid.new(columns: Size, rows: Size, pen: Pen = Pen {}) -> Grid {
  claim result.columns == columns and result.rows() == rows and result.cursor is none

  Grid { columns, lines: List.filled(rows, Line.new(columns, pen)) }
}

pub fn Grid.rows(self) -> Size { @lines.size }

// The cells of one row, from left to right.
pub fn Grid.row(self, row: Size) -> [Cell] {
  require row < @rows()
  claim result.size == @columns

  @lines[row].cells
}

internal fn Grid.line(self, row: Size) -> read Line {
  require row < @rows()
  claim never panics

  @lines[row]
}

// Puts a character in one cell. Whenever half of a wide character is overwritten, by this method or
// another, its other half becomes a space.
pub fn Grid.put(edit self, column: Size, row: Size, char: Char, pen: Pen = Pen {}) {
  require column < @columns, row < @rows()
  claim @row(row)[column] == Cell.new(char, pen)
  claim @differs_only_in(old self, row, column, column + 1)

  @lines[row].put(column, char, pen)
}

// Puts a character in this cell and the next.
pub fn Grid.put_wide(edit self, column: Size, row: Size, char: Char, pen: Pen = Pen {}) {
  require column + 2 <= @columns, row < @rows()
  claim @row(row)[column] == Cell.new(char, pen, :left_half)
  claim @row(row)[column + 1] == Cell.new(char, pen, :right_half)
  claim @differs_only_in(old self, row, column, column + 2)

  @lines[row].put_wide(column, char, pen)
}

// Puts a narrow character in `count` cells, from this one rightward. A space erases them.
pub fn Grid.fill(edit self, column: Size, row: Size, count: Size, char: Char, pen: Pen = Pen {}) {
  require column + count <= @columns, row < @rows()
  claim every at in column..column + count { @row(row)[at] == Cell.new(char, pen) }
  claim if count == 0 {
    identical(self, old self)
  } else {
    @differs_only_in(old self, row, column, column + count)
  }

  if count > 0 { @lines[row].fill(column, column + count, char, pen) }
}

// Writes as much of `text` as fits in the row, giving each character the width that Unicode does.
// Returns the column after the last character, and the text that didn't fit. Characters with no
// width, such as controls and combining marks, have no cell to go in and are passed over.
pub fn Grid.write(edit self, column: Size, row: Size, text: Str, pen: Pen = Pen {}) -> (Size, Str) {
  require column <= @columns, row < @rows()
  spec room = old @columns - column
  claim column <= result.0 <= @columns
    and @row(row)[column..result.0] == cells_of(text.bytes, 0, room, pen)
  claim result.1 == text[fitting_end(text.bytes, 0, room)..]
  claim if result.0 == column {
    @columns == old @columns
      and @rows() == (old self).rows()
      and every at in 0..@rows() { @row(at) == (old self).row(at) }
  } else {
    @differs_only_in(old self, row, column, result.0)
  }

  (end, size) = @lines[row].write(column, text, pen)
  (end, text[size..])
}

// Moves the rows from `top` up to `bottom` upward by `distance`, or downward if that's negative,
// and blanks the rows that this leaves empty. A Screen isn't told, and finds the rows by itself.
pub fn Grid.scroll(edit self, top: Size, bottom: Size, distance: Int, pen: Pen = Pen {}) {
  require top <= bottom <= @rows()
  claim @columns == old @columns and @rows() == (old self).rows()
  claim every row in 0..@rows() {
    if not top <= row < bottom {
      @row(row) == (old self).row(row)
    } else if top <= row + distance < bottom {
      @row(row) == (old self).row(row + distance)
    } else {
      every cell in @row(row) { cell == Cell.new(' ', pen) }
    }
  }

  height = bottom - top
  count = distance.clamp(-height, height).abs()
  if distance > 0 {
    @lines[top..bottom].rotate_left(count)
  } else {
    @lines[top..bottom].rotate_right(count)
  }

  if @columns == 0 { return }
  first_blank = if distance > 0 { bottom - count } else { top }
  for row in first_blank..first_blank + count { @lines[row].fill(0, @columns, ' ', pen) }
}

// Shows the cursor at a cell, in place of any that there was. The column may be the one just past
// the last, where writing a full row ends, and the cursor then shows as it would on the last cell.
pub fn Grid.set_cursor(edit self, column: Size, row: Size, shape: CursorShape) {
  require column <= @columns, row < @rows()
  claim identical(self, Grid { ..old self, cursor: Cursor { column, row, shape } })

  @cursor = Cursor { column, row, shape }
}

pub fn Grid.hide_cursor(edit self) {
  claim identical(self, Grid { ..old self, cursor: none })

  @cursor = none
}

// Only one range of one row has changed, along with any wide character that it cut in two.
pub spec fn Grid.differs_only_in(self, before: Grid, row: Int, start: Int, end: Int) -> Bool {
  @columns == before.columns and @lines.size == before.lines.size and every at, line in @lines {
    if at == row {
      keeps_the_rest(before.lines[at].cells, line.cells, start, end)
    } else {
      line.cells == before.lines[at].cells
    }
  }
}
