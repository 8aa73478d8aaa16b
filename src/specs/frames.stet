// The terms in which an update's claims are stated. They speak of cells, and know nothing of the
// bit sets and hashes that the code works with.
import ../cells { Cell }
import ../column_sets { has }
import ../grids { Grid }
import ../jobs { Job }
import ../moves { Costs, Move, Span }
import ../painters { Stroke, are_in_row, has_stroke_at }
import ../shown_rows { ShownRow, differ_at, are_same_but_for_cursor, marks }
import ../tails { is_blank_from }
import ../views { row_with_cursor }

// What a screen shows, what it's asked to show, and what the work costs.
pub spec data Frame { shown: List<ShownRow>, grid: Grid, costs: Costs }

pub spec fn Frame.has_one_size(self) -> Bool {
  @shown.size == @grid.rows() and every row in @shown { row.cells.size == @grid.columns }
}

pub spec fn Frame.now(self, row: Int) -> [Cell] {
  if 0 <= row < @shown.size { @shown[row].cells } else { [] }
}

pub spec fn Frame.wanted(self, row: Int) -> [Cell] { row_with_cursor(@grid, row) }

// Whether more than the cursor has changed in a row.
pub spec fn Frame.is_edited(self, row: Int) -> Bool {
  opaque

  claim if result {
    0 <= row < max(@shown.size, @grid.rows()) and @now(row) != @wanted(row)
  }

  not are_same_but_for_cursor(@now(row), @wanted(row))
}

pub spec fn count_differences(a: [Cell], b: [Cell], start: Int, end: Int) -> Int {
  decreases end - start
  claim result >= 0 and if a == b { result == 0 }

  if end <= start {
    0
  } else {
    count_differences(a, b, start, end - 1) + Int(differ_at(a, b, end - 1))
  }
}

// How many cells are wrong in the rows from `top` up to `bottom`.
pub spec fn Frame.count_wrong(self, top: Int, bottom: Int) -> Int {
  decreases bottom - top

  if bottom <= top { return 0 }
  row = bottom - 1
  @count_wrong(top, row) + count_differences(@now(row), @wanted(row), 0, @grid.columns)
}

// How many fewer cells are wrong once some columns have been copied from one row to another.
pub spec fn Frame.mended(self, from: Int, to: Int, start: Int, end: Int) -> Int {
  count_differences(@now(to), @wanted(to), start, end)
    - count_differences(@now(from), @wanted(to), start, end)
}

// The cost of drawing those cells, less the cost of that copy.
pub spec fn Frame.saving(self, from: Int, to: Int, start: Int, end: Int) -> Int {
  opaque
  @mended(from, to, start, end) * @costs.draw_cell
    - (end - start) * @costs.move_cell
    - @costs.move_row
}

// How far a copy may go, which is to where the first of its two rows' blank ends starts.
pub spec fn Frame.text_end(self, from: Int, to: Int) -> Int {
  if not (0 <= from < @shown.size and 0 <= to < @grid.rows()) { return 0 }
  min(@shown[from].text_end(), @grid.line(to).text_end())
}

// Whether a copy that stops at `end` has none of either row's blank end.
pub spec fn Frame.stops_in_text(self, from: Int, to: Int, end: Int) -> Bool {
  opaque

  0 <= to < @grid.rows()
    and not is_blank_from(@now(from), end - 1)
    and not is_blank_from(@grid.row(to), end - 1)
}

// Whether no copy from one row's text to another's saves more than `most`.
pub spec fn Frame.saves_at_most(self, from: Int, to: Int, most: Int) -> Bool {
  every end in 0..@text_end(from, to) + 1 {
    every start in 0..end + 1 { @saving(from, to, start, end) <= most }
  }
}

// Whether a move is into a row that's been edited, and is within both rows' text, and saves
// what it says, more than nothing, and no less than any other such span would.
pub spec fn Frame.is_best(self, move: Move) -> Bool {
  Move { from, to, span } = move
  from != to
    and max(from, to) < @shown.size
    and @is_edited(to)
    and span.start < span.end <= @text_end(from, to) <= @grid.columns
    and @stops_in_text(from, to, span.end)
    and span.saving == @saving(from, to, span.start, span.end)
    and span.saving > 0
    and @saves_at_most(from, to, span.saving)
}

// Whether a set is just the columns in which a row is wrong.
pub spec fn Frame.marks_row(self, set: [u64], row: Int) -> Bool {
  marks(set, @now(row), @wanted(row), 0, @grid.columns)
}

// Whether a set has the columns that a move copies and leaves wrong.
pub spec fn Frame.marks_move(self, set: [u64], move: Move) -> Bool {
  marks(set, @now(move.from), @wanted(move.to), move.span.start, move.span.end)
}

// Whether a set is just the columns in which a row is wrong once any move into it has been made.
pub spec fn Frame.marks_after(self, set: [u64], row: Int, move: Move?) -> Bool {
  every column in 0..64 * set.size {
    from = if move is some(made) and made.copies(column) { made.from } else { row }
    has(set, column) == differ_at(@now(from), @wanted(row), column)
  }
}

// Whether a job's copy costs less than drawing would and reaches neither row's blank end, and its
// strokes are for just the cells of its row that are still wrong after that.
pub spec fn Frame.is_right(self, job: Job, strokes: [Stroke]) -> Bool {
  opaque

  job.row < @grid.rows()
    and job.cells == @wanted(job.row)
    and @now(job.row) != job.cells
    and (if job.move is some(Move { from, to: _, span: Span { start, end, .. } }) {
      from < @shown.size
        and start < end <= @grid.columns
        and @saving(from, job.row, start, end) > 0
        and @stops_in_text(from, job.row, end)
    } else {
      true
    })
    and are_in_row(strokes, job.first_stroke, job.last_stroke, job.cells)
    and every column, cell in job.cells {
      showing = @now(if job.copies(column) { job.source() } else { job.row })
      has_stroke_at(strokes, job.first_stroke, job.last_stroke, column)
        == (showing.get(column) != cell)
    }
}

// Whether there's such a job for each row that's wrong, and no other job.
pub spec fn Frame.is_done_by(self, jobs: [Job], strokes: [Stroke]) -> Bool {
  (every job in jobs { @is_right(job, strokes) }) and every row in 0..@grid.rows() {
    @now(row) == @wanted(row) or any job in jobs { job.row == row }
  }
}

pub proof fn jobs_stay_right(frame: Frame, jobs: [Job], before: [Stroke], after: [Stroke]) {
  require before.is_prefix_of(after), every job in jobs { frame.is_right(job, before) }
  claim every job in jobs { frame.is_right(job, after) }
}

// How many cells are shown differently in two grids' first rows.
pub spec fn count_changes(before: Grid, after: Grid, rows: Int) -> Int {
  decreases rows

  if rows <= 0 { return 0 }
  count_changes(before, after, rows - 1) + count_differences(
    row_with_cursor(before, rows - 1),
    row_with_cursor(after, rows - 1),
    0,
    after.columns,
  )
}

pub proof fn none_edited(frame: Frame, before: Grid) {
  require before.columns == frame.grid.columns, before.rows() == frame.grid.rows()
  require every row in 0..before.rows() {
    frame.now(row) == row_with_cursor(before, row) and before.row(row) == frame.grid.row(row)
  }

  claim every row in 0..before.rows() { not frame.is_edited(row) }

  prove every row in 0..before.rows() {
    every column in 0..before.columns {
      frame.now(row)[column].without_cursor() == frame.wanted(row)[column].without_cursor()
    }
  } by {
    views.cursor_keeps_its_place(before, column, row)
    views.cursor_keeps_its_place(frame.grid, column, row)
  }
}

pub proof fn none_wrong(frame: Frame, top: Int, bottom: Int) {
  require frame.grid.columns == 0
    or every row in top..bottom { frame.now(row) == frame.wanted(row) }
  claim frame.count_wrong(top, bottom) == 0
}

pub proof fn only_wrong_between(frame: Frame, top: Int, bottom: Int, end: Int) {
  require 0 <= top <= bottom, 0 <= end
  require every row in 0..end { top <= row < bottom or frame.now(row) == frame.wanted(row) }
  claim frame.count_wrong(0, end) == frame.count_wrong(top, min(bottom, end))
  decreases end

  if end > 0 { only_wrong_between(frame, top, bottom, end - 1) }
}
