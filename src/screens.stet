// Brings a framebuffer up to date with each new grid.
//
// Whatever is done to the pixels is also done to `shown`, and an update ends by drawing every cell
// that's still wrong there. So the choice of moves affects how long that takes, but not the
// picture.
import ./cells { Cell }
import ./fonts { Font }
import ./grids { Grid }
import ./matching { Signature, likely_source, signature_of }
import ./moves { Costs, best_span }
import ./ordering { Move, safe_order }
import ./painters { Painter }

pub type Screen {
  painter: Painter,
  costs: Costs,
  // The cells that the framebuffer shows, row by row. It's empty if that's unknown.
  shown: List<List<Cell>> = [],
  signatures: List<Signature> = [],
  stride: Size = 0,
}

// The work that an update did. A cell that's moved and then corrected counts as both.
pub data Work { cells_drawn: Int = 0, cells_moved: Int = 0, rows_moved: Int = 0 }

// The grid is wider than the stride, or runs past the end of the pixels.
pub data DoesNotFit {}

DoesNotFit is Shown {
  fn text(self) -> Text { "the grid doesn't fit in the framebuffer" }
}

pub fn Screen.new(take font: Font, costs: Costs = Costs {}) -> Screen {
  Screen { painter: Painter.new(font), costs }
}

// Makes `pixels` show the grid, with its top left corner at `pixels[0]`. `stride` is the number of
// pixels from one line to the next.
//
// The pixels must be as the last update left them, or else call `invalidate` first. Everything is
// drawn the first time, and whenever the grid's size or the stride has changed.
pub fn Screen.update(edit self, grid: Grid, edit pixels: [u32], stride: Size) -> Work
    fails DoesNotFit {
  claim fails == not fits(grid, old @painter.font, pixels.size, stride)
  claim if fails { pixels == old pixels and identical(self, old self) }

  // Together, these say that the same grid twice in a row causes no writes.
  claim if succeeds { @is_showing(grid, stride) }
  claim if (old self).is_showing(grid, stride) {
    pixels == old pixels and if succeeds { result == Work {} }
  }

  if not fits(grid, @painter.font, pixels.size, stride) { fail DoesNotFit {} }
  if grid.columns == 0 or grid.rows() == 0 {
    @invalidate()
    return Work {}
  }

  if not @has_layout(grid, stride) { return @redraw(grid, edit pixels, stride) }

  changes = @find_changes(grid)
  if changes.is_empty() { return Work {} }

  var work = Work {}
  for move in safe_order(@find_moves(grid, changes), grid.rows()) {
    @copy_span(move, edit pixels)
    work.rows_moved += 1
    work.cells_moved += move.span.end - move.span.start
  }

  for done, change in changes {
    invariant @is_showing_except(grid, changes[done..])

    work.cells_drawn += @draw_changes(change.row, grid.row(change.row), edit pixels)
    @signatures[change.row] = change.signature
  }

  work
}

// Makes the next update draw everything, for when something else has written to the framebuffer.
pub fn Screen.invalidate(edit self) { @shown.clear() }

// Whether the screen's record of the framebuffer is this grid.
pub spec fn Screen.is_showing(self, grid: Grid, stride: Size) -> Bool {
  grid.columns == 0
    or grid.rows() == 0
    or (stride == @stride
      and @shown.size == grid.rows()
      and every row, cells in @shown { cells == grid.row(row) })
}

// The last line needn't have the padding that the stride gives the others.
fn fits(grid: Grid, font: Font, pixel_count: Size, stride: Size) -> Bool {
  width = i128(grid.columns) * font.width
  height = i128(grid.rows()) * font.height
  width == 0
    or height == 0
    or (width <= min(stride, pixel_count) and height - 1 <= (pixel_count - width) / stride)
}

fn Screen.has_layout(self, grid: Grid, stride: Size) -> Bool {
  stride == @stride and @shown.size == grid.rows() and @shown.first()?.size == grid.columns
}

fn Screen.redraw(edit self, grid: Grid, edit pixels: [u32], stride: Size) -> Work {
  @stride = stride
  @shown = List.filled_by(grid.rows(), row => copy grid.row(row))
  @signatures = @shown.map(row => signature_of(row))
  for row in 0..grid.rows() {
    @painter.draw(grid.row(row), edit pixels[@offset_of(0, row)..], stride)
  }

  Work { cells_drawn: grid.columns * grid.rows() }
}

// A row that differs from what's shown, with its new signature.
data Change { row: Size, signature: Signature }

fn Screen.find_changes(self, grid: Grid) -> List<Change> {
  claim every change in result {
    change.row < @shown.size and @shown[change.row] != grid.row(change.row)
  }

  claim every row, cells in @shown {
    cells == grid.row(row) or result.any(change => change.row == row)
  }

  var changes = List<Change>()
  for row, cells in @shown {
    invariant every change in changes {
      change.row < row and @shown[change.row] != grid.row(change.row)
    }

    if cells != grid.row(row) {
      changes.push(Change { row, signature: signature_of(grid.row(row)) })
    }
  }

  changes
}

// Returns a move for each changed row that's cheaper to move than to draw.
fn Screen.find_moves(self, grid: Grid, changes: [Change]) -> List<Move> {
  claim every move in result { changes.any(change => change.row == move.to) }

  var moves = List<Move>(), last_distance = 0
  for Change { row, signature } in changes {
    from = likely_source(@signatures, row, signature, row + last_distance) else continue
    span = best_span(@shown[from], @shown[row], grid.row(row), @costs) else continue
    moves.push(Move { from, to: row, span })
    last_distance = from - row
  }

  moves
}

fn Screen.copy_span(edit self, move: Move, edit pixels: [u32]) {
  claim only_row_differs(old @shown, @shown, move.to)

  (start, end) = (move.span.start, move.span.end)
  (from, to) = (@offset_of(start, move.from), @offset_of(start, move.to))
  width = (end - start) * @painter.font.width
  for y in 0..@painter.font.height {
    pixels.copy_items(from + y * @stride, to + y * @stride, width)
  }

  @shown.edit_two(move.from, move.to, (edit source, edit target) => {
    target[start..end].copy_from(source[start..end])
  })
}

// Draws each run of cells that differs from what the row shows, and returns how many cells that
// was.
fn Screen.draw_changes(edit self, row: Size, wanted: [Cell], edit pixels: [u32]) -> Int {
  claim @shown[row] == wanted and only_row_differs(old @shown, @shown, row)

  var drawn = 0, from: Size = 0
  while next_difference(@shown[row], wanted, from) is some((start, end)) {
    decreases wanted.size - from

    @painter.draw(wanted[start..end], edit pixels[@offset_of(start, row)..], @stride)
    @shown[row][start..end].copy_from(wanted[start..end])
    drawn += end - start
    from = end
  }

  drawn
}

// Returns the start and end of the first run of cells that differ, at `from` or later.
fn next_difference(shown: [Cell], wanted: [Cell], from: Size) -> (Size, Size)? {
  require shown.size == wanted.size, from <= wanted.size
  claim if result is some((start, end)) {
    from <= start < end <= wanted.size
      and (every at in from..start { shown[at] == wanted[at] })
      and every at in start..end { shown[at] != wanted[at] }
  } else {
    every at in from..wanted.size { shown[at] == wanted[at] }
  }

  var start = from
  while start < wanted.size and shown[start] == wanted[start] { start += 1 }
  if start == wanted.size { return none }
  var end = start + 1
  while end < wanted.size and shown[end] != wanted[end] { end += 1 }
  (start, end)
}

// Where a cell's top left pixel is.
fn Screen.offset_of(self, column: Size, row: Size) -> Int {
  row * @painter.font.height * @stride + column * @painter.font.width
}

spec fn Screen.is_showing_except(self, grid: Grid, changes: [Change]) -> Bool {
  @shown.size == grid.rows() and every row, cells in @shown {
    cells == grid.row(row) or changes.any(change => change.row == row)
  }
}

spec fn only_row_differs(before: [List<Cell>], after: [List<Cell>], row: Int) -> Bool {
  after.size == before.size
    and every other, cells in after { other == row or cells == before[other] }
}
