// Reports changes all over grids that are very tall or very wide. Anything that took time in the
// square of the rows, the columns or the rectangles wouldn't finish.
import fbcon { Font, Grid, Limit, Pen, Screen }

// Diagonal stripes, one cell in four. Shifting them changes no two rows that touch alike.
fn stripes(columns: Size, rows: Size, shift: Size) -> Grid {
  var grid = Grid.new(columns, rows)
  for row in 0..rows {
    for column in (row + shift) % 4..columns by 4 {
      grid.put(column, row, ' ', Pen { background: 1 })
    }
  }

  grid
}

fn play(columns: Size, rows: Size, limit: Limit?, expected: Int) {
  var screen = Screen.new(Font.new(1, 1)), pixels = List.filled(columns * rows, u32(7))
  _ = screen.update(stripes(columns, rows, 0), edit pixels, columns)
  var second = copy pixels
  var next = stripes(columns, rows, 1)
  (_, report) = screen.update_with_report(next, edit pixels, columns, :plain, limit)
  if report.rectangles.size != expected {
    panic("{columns} by {rows} cells gave {report.rectangles.size} rectangles")
  }

  report.carry_out(pixels, columns, edit second, columns)
  if second != pixels {
    panic("the second buffer is wrong for {columns} by {rows} cells")
  }

  // A cursor that comes to the last corner is one cell more.
  next.set_cursor(columns, rows - 1, :block)
  (work, last) = screen.update_with_report(next, edit pixels, columns, :copying, limit)
  last.carry_out(pixels, columns, edit second, columns)
  if work.cells_drawn != 1 or pixels.last() != Pen {}.foreground or second != pixels {
    panic("the cursor is wrong for {columns} by {rows} cells")
  }
}

fn main() {
  // A row has a run for every four columns, and every fourth row has one more.
  play(4, 300_000, none, 375_000)
  play(4, 300_000, 1000, 1000)
  play(4, 300_000, 1, 1)
  play(300_000, 4, none, 300_001)
  play(300_000, 4, 3, 3)
}
