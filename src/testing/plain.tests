// The slow and obvious way to draw, a pixel at a time and with no caches, for tests to compare
// with.
import random
import unicode
import ../cells { Cell, Pen }
import ../cursors { CursorShape }
import ../fonts { CellSide, Font }
import ../grids { Grid }
import ../ink

// A pixel that no test's pen has, for telling which pixels were written.
pub const unwritten: u32 = 0xdead_beef

pub fn draw_plainly(font: Font, cells: [Cell], edit pixels: [u32], stride: Size) {
  for column, cell in cells {
    pen = cell.pen()
    for at, has_ink in ink.ink_of(font, cell.char(), pen.style, cell.part()) {
      (x, y) = (column * font.width + at % font.width, at / font.width)
      pixels[y * stride + x] = if has_ink { pen.foreground } else { pen.background }
    }

    if cell.cursor() is some(shape) {
      swap_colors(font, pen, shape, edit pixels[column * font.width..], stride)
    }
  }
}

// Draws a cursor over the cell that `pixels` starts with.
fn swap_colors(font: Font, pen: Pen, shape: CursorShape, edit pixels: [u32], stride: Size) {
  thickness = 2 * max(1, min(font.width, font.height) / 8)
  top = if shape is :underline { max(0, font.height - thickness) } else { 0 }
  width = if shape is :bar { min(thickness, font.width) } else { font.width }
  for y in top..font.height {
    for edit pixel in pixels[y * stride..][..width] {
      pixel = if pixel == pen.foreground { pen.background } else { pen.foreground }
    }
  }
}

// A font with random glyphs for a to z, 日 and 本.
pub fn noise_font(width: CellSide, height: CellSide) -> Font {
  var rng = random.new(7), font = Font.new(width, height)
  for char in "abcdefghijklmnopqrstuvwxyz".chars {
    font.add(char, rng.bytes(width.ceil_div(8) * height))
  }

  for char in "日本".chars {
    font.add_wide(char, rng.bytes((2 * width).ceil_div(8) * height))
  }

  font
}

// The noise font, with the rest of printable ASCII. Only such a font has its text drawn in runs.
pub fn ascii_font(width: CellSide, height: CellSide) -> Font {
  var rng = random.new(3), font = noise_font(width, height)
  for code in u8('!')..='~' { font.add(Char(code), rng.bytes(width.ceil_div(8) * height)) }
  font
}

// A row's cells, with the cursor in those that it covers.
pub fn plain_row(grid: Grid, row: Size) -> List<Cell> {
  var cells = copy grid.row(row)
  cursor = grid.cursor else return cells
  if cursor.row != row { return cells }
  column = if cursor.column == grid.columns { grid.columns - 1 } else { cursor.column }
  for at, edit cell in cells {
    is_covered = match cell.part() {
      :whole => at == column
      :left_half => at == column or at + 1 == column
      :right_half => cursor.shape is not :bar and (at == column or at - 1 == column)
    }

    if is_covered { cell = cell.with_cursor(cursor.shape) }
  }

  cells
}

// A full redraw, into pixels that nothing has written.
pub fn redrawn(font: Font, grid: Grid, pixel_count: Size, stride: Size) -> List<u32> {
  var pixels = List.filled(pixel_count, unwritten)
  for row in 0..grid.rows() {
    draw_plainly(font, plain_row(grid, row), edit pixels[row * font.height * stride..], stride)
  }

  pixels
}

// A grid with these rows of text.
pub fn grid_of(rows: [Str]) -> Grid {
  var grid = Grid.new(rows.map(text => unicode.display_width(text)).max() else 0, rows.size)
  for row, text in rows { _ = grid.write(0, row, text) }
  grid
}
