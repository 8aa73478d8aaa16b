// Generates frames from any of a grid's calls, on a grid so small that they often overlap.
import ../cells { Cell, Pen, Style }
import ../cursors { CursorShape }
import ../grids { Grid }
import ./plain { grid_of, plain_row }

const columns = 9
const rows = 9  // A grid needs eight to be shared among cores.
const letters = ['a', 'b', ' ', '日', '本', '┼', '?']

pub const pens = [
  Pen {},
  Pen { foreground: 1 },
  Pen { background: 2 },
  Pen { style: Style { bold: true, underline: true } },
]

pub type Column = Int where 0 <= it < columns
pub type CursorColumn = Int where 0 <= it <= columns
pub type Row = Int where 0 <= it < rows
pub data Mark { letter: u8, pen: u8 }

pub type Edit =
  | put(Column, Row, Mark)
  | put_wide(Column, Row, Mark)
  | fill(Column, Column, Row, Mark)
  | write(Column, Row, Mark, Column)
  | scroll(Row, Row, Row, Bool, Mark)
  | copy_row(Row, Row)
  | swap_rows(Row, Row)
  | set_cursor(CursorColumn, Row, CursorShape)
  | hide_cursor

// A grid for edits to start from, with blank ends of every kind.
pub fn ragged_grid() -> Grid {
  grid_of("abcdefghi/jklm/日本/n o  p/q///rstuvwx/yz".split('/').list())
}

fn Mark.char(self) -> Char { letters[Int(@letter) % letters.size] }
fn Mark.drawn_with(self) -> Pen { pens[Int(@pen) % pens.size] }

fn copy_row(from: [Cell], edit grid: Grid, row: Size) {
  for column, cell in from {
    match cell.part() {
      :whole => grid.put(column, row, cell.char(), cell.pen())
      :left_half => grid.put_wide(column, row, cell.char(), cell.pen())
      :right_half => {}
    }
  }
}

// The same cells, each set by a call of its own, and the same cursor.
pub fn rebuilt(grid: Grid) -> Grid {
  var twin = Grid.new(grid.columns, grid.rows(), Pen { background: 9 })
  if grid.cursor is some(cursor) { twin.set_cursor(cursor.column, cursor.row, cursor.shape) }
  for row in 0..grid.rows() { copy_row(grid.row(row), edit twin, row) }
  twin
}

pub fn Edit.apply(self, edit grid: Grid) {
  before = copy grid
  match self {
    :put(column, row, mark) => grid.put(column, row, mark.char(), mark.drawn_with())
    :put_wide(column, row, mark) =>
      grid.put_wide(min(column, columns - 2), row, mark.char(), mark.drawn_with())
    :fill(a, b, row, mark) =>
      grid.fill(min(a, b), row, (a - b).abs() + 1, mark.char(), mark.drawn_with())
    :write(column, row, mark, padding) => {
      _ = grid.write(column, row, "{mark.char()}" + " ".repeat(padding), mark.drawn_with())
    }
    :scroll(a, b, distance, is_up, mark) => grid.scroll(
      min(a, b),
      max(a, b) + 1,
      if is_up { distance } else { -distance },
      mark.drawn_with(),
    )
    :copy_row(from, to) => copy_row(before.row(from), edit grid, to)
    :swap_rows(a, b) => {
      copy_row(before.row(a), edit grid, b)
      copy_row(before.row(b), edit grid, a)
    }
    :set_cursor(column, row, shape) => grid.set_cursor(column, row, shape)
    :hide_cursor => grid.hide_cursor()
  }
}

pub type Frames = List<List<Edit>> where it.size <= 12

pub type Price = u16 where it <= 5

// How many cells are shown differently in two grids.
pub fn count_differences(a: Grid, b: Grid) -> Int {
  var count = 0
  for row in 0..rows {
    (before, after) = (plain_row(a, row), plain_row(b, row))
    for column in 0..columns { count += Int(before[column] != after[column]) }
  }

  count
}
