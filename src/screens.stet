// Brings a framebuffer up to date with each new grid.
import ./cells { Cell }
import ./fonts { Font }
import ./grids { Grid }
import ./painters { Painter }

pub type Screen {
  painter: Painter,
  // The cells that the framebuffer shows, row by row. It's empty if that's unknown.
  shown: List<List<Cell>> = [],
  stride: Size = 0,
}

// The work that an update did.
pub data Work { cells_drawn: Int = 0 }

// The grid is wider than the stride, or runs past the end of the pixels.
pub data DoesNotFit {}

DoesNotFit is Shown {
  fn text(self) -> Text { "the grid doesn't fit in the framebuffer" }
}

pub fn Screen.new(take font: Font) -> Screen { Screen { painter: Painter.new(font) } }

// Makes `pixels` show the grid, with its top left corner at `pixels[0]`. `stride` is the number of
// pixels from one line to the next.
//
// The pixels must be as the last update left them, or else call `invalidate` first. Everything is
// drawn the first time, and whenever the grid's size or the stride has changed.
pub fn Screen.update(edit self, grid: Grid, edit pixels: [u32], stride: Size) -> Work
    fails DoesNotFit {
  if not fits(grid, @painter.font, pixels.size, stride) { fail DoesNotFit {} }
  if grid.columns == 0 or grid.rows() == 0 {
    @invalidate()
    return Work {}
  }

  if not @has_layout(grid, stride) { return @redraw(grid, edit pixels, stride) }

  var work = Work {}
  for row in 0..grid.rows() {
    work.cells_drawn += @draw_changes(row, grid.row(row), edit pixels)
  }

  work
}

// Makes the next update draw everything, for when something else has written to the framebuffer.
pub fn Screen.invalidate(edit self) { @shown.clear() }

// The last line needn't have the padding that the stride gives the others.
fn fits(grid: Grid, font: Font, pixel_count: Size, stride: Size) -> Bool {
  width = i128(grid.columns) * font.width
  height = i128(grid.rows()) * font.height
  width == 0
    or height == 0
    or (width <= min(stride, pixel_count) and height - 1 <= (pixel_count - width) / stride)
}

fn Screen.has_layout(self, grid: Grid, stride: Size) -> Bool {
  stride == @stride and @shown.size == grid.rows() and @shown.first()?.size == grid.columns
}

fn Screen.redraw(edit self, grid: Grid, edit pixels: [u32], stride: Size) -> Work {
  @stride = stride
  @shown = List.filled_by(grid.rows(), row => copy grid.row(row))
  for row in 0..grid.rows() {
    @painter.draw(grid.row(row), edit pixels[@offset_of(0, row)..], stride)
  }

  Work { cells_drawn: grid.columns * grid.rows() }
}

// Draws each run of cells that differs from what the row shows, and returns how many cells that
// was.
fn Screen.draw_changes(edit self, row: Size, wanted: [Cell], edit pixels: [u32]) -> Int {
  var drawn = 0, from: Size = 0
  while next_difference(@shown[row], wanted, from) is some((start, end)) {
    @painter.draw(wanted[start..end], edit pixels[@offset_of(start, row)..], @stride)
    @shown[row][start..end].copy_from(wanted[start..end])
    drawn += end - start
    from = end
  }

  drawn
}

// Returns the start and end of the first run of cells that differ, at `from` or later.
fn next_difference(shown: [Cell], wanted: [Cell], from: Size) -> (Size, Size)? {
  require shown.size == wanted.size, from <= wanted.size

  var start = from
  while start < wanted.size and shown[start] == wanted[start] { start += 1 }
  if start == wanted.size { return none }
  var end = start + 1
  while end < wanted.size and shown[end] != wanted[end] { end += 1 }
  (start, end)
}

// Where a cell's top left pixel is.
fn Screen.offset_of(self, column: Size, row: Size) -> Int {
  row * @painter.font.height * @stride + column * @painter.font.width
}
