// Brings a framebuffer up to date with each new grid.
//
// Each row is compared cell by cell with what it shows, and with the row that it's moved from, and
// every cell that the move leaves wrong is drawn. So the choice of moves affects how long an update
// takes, but not the picture.
import ./bands { Bands, Shift }
import ./column_sets { bounds_of, each_run, range_bits, words_for }
import ./fonts { Font }
import ./grids { Grid }
import ./lines { Line }
import ./matching { Signature, borrow_bands, likely_source, rehash, signature_of, whole_bands }
import ./moves { Costs, Span, best_span }
import ./ordering { Move, safe_order }
import ./painters { Painter }
import ./shown_rows { ShownRow }

pub type Screen {
  painter: Painter,
  costs: Costs,
  // The cells that the framebuffer shows, row by row. It's empty if that's unknown.
  shown: List<ShownRow> = [],
  signatures: List<Signature> = [],
  stride: Size = 0,
  bands: Bands = Bands.new(),
}

// The work that an update did. A cell that's moved and then corrected counts as both.
pub data Work { cells_drawn: Int = 0, cells_moved: Int = 0, rows_moved: Int = 0 }

// The grid is wider than the stride, or runs past the end of the pixels.
pub data DoesNotFit {}

DoesNotFit is Shown {
  fn text(self) -> Text { "the grid doesn't fit in the framebuffer" }
}

pub fn Screen.new(take font: Font, costs: Costs = Costs {}) -> Screen {
  Screen { painter: Painter.new(font), costs }
}

// Makes `pixels` show the grid, with its top left corner at `pixels[0]`. `stride` is the number of
// pixels from one line to the next.
//
// The pixels must be as the last update left them, or else call `invalidate` first. Everything is
// drawn the first time, and whenever the grid's size or the stride has changed.
pub fn Screen.update(edit self, grid: Grid, edit pixels: [u32], stride: Size) -> Work
    fails DoesNotFit {
  tested claim fails == not fits(grid, old @painter.font, pixels.size, stride)
  tested claim if fails { pixels == old pixels and identical(self, old self) }

  // Together, these say that the same grid twice in a row causes no writes.
  tested claim if succeeds { @is_showing(grid, stride) }
  tested claim if (old self).is_showing(grid, stride) {
    pixels == old pixels and if succeeds { result == Work {} }
  }

  if not fits(grid, @painter.font, pixels.size, stride) { fail DoesNotFit {} }
  if grid.columns == 0 or grid.rows() == 0 {
    @invalidate()
    return Work {}
  }

  if not @has_layout(grid, stride) { return @redraw(grid, edit pixels, stride) }

  var plan = @plan_for(grid)
  if plan.changes.is_empty() { return Work {} }

  var work = Work {}, shifts = List<Shift>()
  var top = plan.changes[0].row, bottom = plan.changes[plan.changes.size - 1].row + 1
  if not plan.moves.is_empty() {
    for move in safe_order(plan.moves, grid.rows()) {
      Span { start, end, saving: _ } = move.span
      work.rows_moved += 1
      work.cells_moved += end - start
      plan.note_move(move)
      width = @painter.font.width
      shifts.push(Shift {
        from: move.from,
        to: move.to,
        left: start * width,
        width: (end - start) * width,
      })

      (top, bottom) = (min(top, move.from), max(bottom, move.from + 1))
    }
  }

  for Change { row, start, end, signature } in plan.changes {
    work.cells_drawn += @queue_columns(row, grid.line(row), plan.wrong.chunk(row, plan.words))
    @shown[row].catch_up(grid.line(row), start, end)
    @signatures[row] = signature
  }

  @paint(shifts, top, bottom, edit pixels)
  work
}

// Makes the next update draw everything, for when something else has written to the framebuffer.
pub fn Screen.invalidate(edit self) { @shown.clear() }

// Whether the screen's record of the framebuffer is this grid.
pub spec fn Screen.is_showing(self, grid: Grid, stride: Size) -> Bool {
  grid.columns == 0
    or grid.rows() == 0
    or (stride == @stride
      and @shown.size == grid.rows()
      and every row, shown in @shown { shown.cells == grid.row(row) })
}

// The last line needn't have the padding that the stride gives the others.
fn fits(grid: Grid, font: Font, pixel_count: Size, stride: Size) -> Bool {
  width = i128(grid.columns) * font.width
  height = i128(grid.rows()) * font.height
  width == 0
    or height == 0
    or (width <= min(stride, pixel_count) and height - 1 <= (pixel_count - width) / stride)
}

fn Screen.has_layout(self, grid: Grid, stride: Size) -> Bool {
  stride == @stride and @shown.size == grid.rows() and @shown.first()?.cells.size == grid.columns
}

fn Screen.redraw(edit self, grid: Grid, edit pixels: [u32], stride: Size) -> Work {
  @stride = stride
  @shown = List.filled_by(grid.rows(), row => ShownRow.of(grid.line(row)))
  @signatures = List.filled_by(grid.rows(), row => signature_of(grid.line(row)))
  for row in 0..grid.rows() { @queue(row, grid.line(row), 0, grid.columns) }
  @paint([], 0, grid.rows(), edit pixels)
  Work { cells_drawn: grid.columns * grid.rows() }
}

// A row that differs from what's shown, though only from `start` up to `end`, with its new
// signature.
data Change { row: Size, start: Size, end: Size, signature: Signature }

// The rows that have changed, and a move for each that's cheaper to move than to draw. `wrong` has
// a set of columns for each row, in which it differs from the grid. `wrong_there` has those in
// which its move's source does.
type Plan {
  words: Size,
  wrong: List<u64>,
  wrong_there: List<u64>,
  changes: List<Change> = [],
  moves: List<Move> = [],
}

simd fn Screen.plan_for(self, grid: Grid) -> Plan {
  (columns, rows, words) = (grid.columns, grid.rows(), words_for(grid.columns))
  var plan = Plan {
    words,
    wrong: List.filled(rows * words, 0),
    wrong_there: List.filled(rows * words, 0),
  }

  var last_distance = 0
  for row in 0..rows {
    wanted = grid.line(row)
    edit wrong = plan.wrong.chunk(row, words)
    @shown[row].mark_differences(wanted, 0, columns, edit wrong)
    (start, end) = bounds_of(wrong) else continue

    // A row has most likely moved as far as the one before it. Wherever it has, its signature is
    // already known.
    edit wrong_there = plan.wrong_there.chunk(row, words)
    expected = row + last_distance
    var signature = @signatures[row]
    if expected != row and 0 <= expected < rows {
      (left, right) = whole_bands(columns, start, end)
      @shown[expected].mark_differences(wanted, left, right, edit wrong_there)
      borrow_bands(edit signature, @signatures[expected], columns, start, end)
      for word in 0..words { wrong_there[word] &= range_bits(word, left, right) }
      if bounds_of(wrong_there) is some((first, last)) {
        rehash(edit signature, wanted, first, last)
      }
    } else {
      rehash(edit signature, wanted, start, end)
    }

    plan.changes.push(Change { row, start, end, signature })
    from = likely_source(@signatures, row, signature, expected) else continue
    if from != expected {
      @shown[from].mark_differences(wanted, start, end, edit wrong_there)
    }

    span = best_span(wrong_there, wrong, @costs) else continue
    plan.moves.push(Move { from, to: row, span })
    last_distance = from - row
  }

  plan
}

// Once a span is copied, it's wrong where its source was.
fn Plan.note_move(edit self, move: Move) {
  edit wrong = @wrong.chunk(move.to, @words)
  for word, wrong_there in @wrong_there.chunk(move.to, @words) {
    moved = range_bits(word, move.span.start, move.span.end)
    wrong[word] = (wrong[word] & ~moved) | (wrong_there & moved)
  }
}

// Queues a set of a row's columns to be drawn, and returns how many there were.
fn Screen.queue_columns(edit self, row: Size, line: Line, set: [u64]) -> Int {
  var count = 0
  for word, bits in set {
    each_run(bits, (first, last) => {
      @queue(row, line, 64 * word + first, 64 * word + last)
      count += last - first
    })
  }

  count
}

fn Screen.queue(edit self, row: Size, line: Line, start: Size, end: Size) {
  tail = line.used.clamp(start, end)
  if start < tail {
    @painter.queue(line.cells[start..tail], @offset_of(start, row))
  }

  @painter.queue_equal(line.cells[tail..end], @offset_of(tail, row))
}

fn Screen.paint(edit self, shifts: [Shift], top: Size, bottom: Size, edit pixels: [u32]) {
  @bands.run(shifts, @painter, top, bottom, edit pixels, @stride)
  @painter.clear_queue()
}

// Where a cell's top left pixel is.
fn Screen.offset_of(self, column: Size, row: Size) -> Int {
  row * @painter.font.height * @stride + column * @painter.font.width
}
