// Brings a framebuffer up to date with each new grid.
//
// Each row is compared cell by cell with what it shows, and with the row that it's moved from, and
// every cell that the move leaves wrong is drawn. So the choice of moves affects how long an update
// takes, but not the picture.
import ./agendas { jobs_for, jobs_for_all }
import ./crews { Sharing }
import ./fonts { Font }
import ./framebuffers { DoesNotFit, fits, has_room }
import ./grids { Grid }
import ./jobs { Job, in_sweeps, is_safe }
import ./moves { Costs, Move }
import ./ordering { safe_order }
import ./outcomes { Outcome }
import ./painters { Painter }
import ./plans { Change, Plan, lists_changes }
import ./rectangles { Limit }
import ./reports { Report, ReportKind }
import ./shown_rows { ShownRow }
import ./signatures { Signature }
import ./specs/displays { leads_to, sends_the_rest }
import ./specs/frames { Frame }
import ./specs/replays { Replay }
import ./specs/spots { Spot, agree_with, is_replay_of, show }
import ./views { View, row_with_cursor }

pub type Screen {
  painter: Painter,
  costs: Costs,
  // The cells that the framebuffer shows, row by row. It's empty if that's unknown.
  shown: List<ShownRow> = [],
  signatures: List<Signature> = [],
  stride: Size = 0,
  sharing: Sharing = Sharing {},
}
  claim every row in @shown { row.cells.size == @shown[0].cells.size }
  claim every pub method { @costs == old @costs }

// The work that an update did. A cell that's moved and then corrected counts as both.
pub data Work { cells_drawn: Int = 0, cells_moved: Int = 0, rows_moved: Int = 0 }

pub spec fn Work.cost(self, costs: Costs) -> Int {
  @cells_drawn * costs.draw_cell + @cells_moved * costs.move_cell + @rows_moved * costs.move_row
}

// Whether this is the work of drawing so many cells, or else costs less than that.
pub spec fn Work.is_thrifty(self, changed: Int, costs: Costs) -> Bool {
  if @rows_moved == 0 {
    @cells_drawn == changed and @cells_moved == 0
  } else {
    @cost(costs) < changed * costs.draw_cell
  }
}

pub fn Screen.new(take font: Font, costs: Costs = Costs {}) -> Screen {
  claim result.costs == costs
  claim every pixels: List<u32> { result.knows(pixels) }

  Screen { painter: Painter.new(font), costs }
}

// Makes `pixels` show the grid and its cursor, with its top left corner at `pixels[0]`. `stride` is
// the number of pixels from one line to the next.
//
// The pixels must be as the last update left them, or else call `invalidate` first. Everything is
// drawn the first time, and whenever the grid's size or the stride has changed.
pub fn Screen.update(edit self, grid: Grid, edit pixels: [u32], stride: Size) -> Work
    fails DoesNotFit {
  spec font = old @painter.font
  spec frame = (old self).frame_for(grid, stride)
  claim identical(@painter.font, font)
  claim fails == not has_room(pixels.size, grid, font, stride)
  claim if fails { pixels == old pixels and identical(self, old self) }

  // Each pixel ends up with a color that depends only on its cell, as it would in a full redraw.
  claim if succeeds and ((old self).knows(old pixels) or not (old self).has_layout(grid, stride)) {
    show(pixels, grid, font, stride) and @knows(pixels)
  }

  // No pixel changes outside the grid, or where it was already right.
  claim if succeeds {
    spares(old pixels, pixels, frame, font, stride, result.rows_moved > 0)
  }

  // Together, these say that the same grid twice in a row causes no writes.
  claim if succeeds { @is_showing(grid, stride) }
  claim if (old self).is_showing(grid, stride) {
    pixels == old pixels and if succeeds { result == Work {} }
  }

  // An update draws just the cells that have changed, unless moving rows makes it cost less.
  spec changed = frame.count_wrong(0, grid.rows())
  claim if succeeds and (old self).has_layout(grid, stride) {
    result.is_thrifty(changed, old @costs)
  }

  // Nothing is moved unless more than the cursor has changed.
  claim if succeeds and result.rows_moved > 0 {
    any row in 0..grid.rows() { frame.is_edited(row) }
  }

  @draw(grid, edit pixels, stride).0
}

// Does just what `update` does, and also reports what that changed, in at most `limit` rectangles.
// A report covers one update, so a display that has missed any needs the whole grid again.
pub fn Screen.update_with_report(
  edit self,
  grid: Grid,
  edit pixels: [u32],
  stride: Size,
  kind: ReportKind,
  limit: Limit? = none,
) -> (Work, Report) fails DoesNotFit {
  spec font = old @painter.font
  spec frame = (old self).frame_for(grid, stride)
  claim fails == not has_room(pixels.size, grid, font, stride)

  // By its type's claims, a report's rectangles aren't empty, don't overlap, and stay within this.
  claim if succeeds {
    result.1.width == grid.columns * font.width and result.1.height == grid.rows() * font.height
  }

  claim if succeeds and limit is some(most) { result.1.rectangles.size <= most }

  // The report turns the old pixels into the new ones.
  spec was_known = (old self).knows(old pixels) or not (old self).has_layout(grid, stride)
  claim if succeeds and was_known { show(pixels, grid, font, stride) and @knows(pixels) }
  claim if succeeds and was_known { leads_to(result.1, old pixels, pixels, stride) }

  // It says no more than it has to.
  claim if succeeds { sends_the_rest(result.1, frame, font, limit is none) }
  claim if succeeds {
    result.1.copies.size == if kind is :copying { result.0.rows_moved } else { 0 }
  }

  claim if succeeds and (old self).is_showing(grid, stride) { result.1.is_empty() }
  claim if succeeds
      and grid.columns > 0
      and grid.rows() > 0
      and not (old self).has_layout(grid, stride) {
    result.1.is_whole_grid()
  }

  (work, outcome) = @draw(grid, edit pixels, stride)
  report = Report.of(outcome, grid, @painter.font, kind, limit, proof_only(frame))
  proof if was_known {
    displays.cells_lead_to_pixels(report, frame, font, old pixels, pixels, stride)
  }

  (work, report)
}

// Does an update. It isn't told whether a report is wanted, so that can't change what it does.
inline fn Screen.draw(edit self, grid: Grid, edit pixels: [u32], stride: Size) -> (Work, Outcome)
    fails DoesNotFit {
  spec font = old @painter.font
  spec frame = (old self).frame_for(grid, stride)
  claim identical(@painter.font, font)
  claim if succeeds {
    result.1.is_for(frame) and result.1.rows_moved() == result.0.rows_moved
  }

  claim if succeeds and ((old self).knows(old pixels) or not (old self).has_layout(grid, stride)) {
    show(pixels, grid, font, stride) and @knows(pixels)
  }

  (width, height) =
    (i128(grid.columns) * @painter.font.width, i128(grid.rows()) * @painter.font.height)
  if not fits(width, height, pixels.size, stride) { fail DoesNotFit {} }
  if grid.columns == 0 or grid.rows() == 0 {
    proof frames.none_wrong(frame, 0, grid.rows())
    @invalidate()
    return (Work {}, :unchanged)
  }

  view = View.of(grid)
  if not @has_layout(grid, stride) {
    return (@redraw(view, edit pixels, stride, proof_only(frame)), :redrawn)
  }

  (top, bottom) = @changed_rows(view) else {
    proof frames.none_wrong(frame, 0, grid.rows())
    return (Work {}, :unchanged)
  }

  proof frames.only_wrong_between(frame, top, bottom, grid.rows())
  plan = Plan.of(@shown, @signatures, view, top, bottom, @costs)
  moves = if plan.moves.is_empty() { [] } else { safe_order(plan.moves, grid.rows()) }
  prove moves.is_empty() or frame.is_edited(moves[0].to)
  todo = jobs_for(plan, moves, view, edit @painter)
  order = if moves.is_empty() { todo } else { in_sweeps(todo, moves, grid.rows()) }
  @run(order, edit pixels, proof_only(frame), proof_only(moves.size > 0))
  record(plan.changes, view, edit @shown, edit @signatures)
  work = work_of(plan, moves)
  (work, :planned(plan, moves))
}

// Makes the next update draw everything, for when something else has written to the framebuffer.
pub fn Screen.invalidate(edit self) {
  claim every pixels: List<u32> { @knows(pixels) }

  @shown.clear()
}

// Whether the screen's record says nothing false about these pixels, so that the next update can
// rely on it.
pub spec fn Screen.knows(self, pixels: [u32]) -> Bool {
  agree_with(pixels, @shown, @painter.font, @stride)
}

// Whether the screen's record of the framebuffer is this grid.
pub spec fn Screen.is_showing(self, grid: Grid, stride: Size) -> Bool {
  grid.columns == 0
    or grid.rows() == 0
    or (stride == @stride
      and @shown.size == grid.rows()
      and every row, shown in @shown { shown.cells == row_with_cursor(grid, row) })
}

// The record is no use for another size of grid, or another stride.
spec fn Screen.frame_for(self, grid: Grid, stride: Size) -> Frame {
  Frame { shown: if @has_layout(grid, stride) { @shown } else { [] }, grid, costs: @costs }
}

// If a screen shows a grid's rows already, the cells that are wrong are the cursor's.
pub proof fn only_cursor_is_wrong(screen: Screen, before: Grid, grid: Grid, stride: Size) {
  require screen.is_showing(before, stride),
    before.columns == grid.columns,
    before.rows() == grid.rows()
  require every row in 0..grid.rows() { before.row(row) == grid.row(row) }

  spec frame = screen.frame_for(grid, stride)
  claim frame.count_wrong(0, grid.rows()) == frames.count_changes(before, grid, grid.rows())
  claim every row in 0..grid.rows() { not frame.is_edited(row) }

  frames.none_edited(frame, before)
}

spec fn spares(
  before: [u32],
  after: [u32],
  frame: Frame,
  font: Font,
  stride: Int,
  has_moves: Bool,
) -> Bool {
  after.size == before.size and every at in 0..after.size {
    if Spot.of(at, font, stride).is_spared(frame, has_moves) { after[at] == before[at] }
  }
}

fn Screen.has_layout(self, grid: Grid, stride: Size) -> Bool {
  stride == @stride and @shown.size == grid.rows() and @shown.first()?.cells.size == grid.columns
}

// Returns the first row that differs from what's shown, and the one after the last that does.
fn Screen.changed_rows(self, view: View) -> (Size, Size)? {
  spec grid = view.grid
  require @shown.size == view.grid.rows()
  proved require every row in @shown { row.cells.size == grid.columns }
  claim every row, shown in @shown {
    if shown.cells != row_with_cursor(grid, row) {
      result is some((top, bottom)) and top <= row < bottom
    }
  }

  claim if result is some((top, bottom)) {
    top < bottom <= @shown.size and @shown[top].cells != row_with_cursor(grid, top)
  }

  for top in 0..@shown.size {
    if @shown[top].shows_row(view, top) { continue }
    for last in reverse top + 1..@shown.size {
      if not @shown[last].shows_row(view, last) { return (top, last + 1) }
    }

    return (top, top + 1)
  }

  none
}

// Makes the record that of a grid.
fn record(changes: [Change], view: View, edit shown: [ShownRow], edit signatures: [Signature]) {
  spec grid = view.grid
  proved require shown.size == grid.rows() and lists_changes(changes, shown, grid, 0, shown.size)
  claim every row in 0..shown.size { shown[row].cells == row_with_cursor(grid, row) }

  for at, Change { row, start, end, signature } in changes {
    // The rows so far have caught up, and each of the others is either as it was or right.
    invariant every change in changes[..at] {
      shown[change.row].cells == row_with_cursor(grid, change.row)
    }

    invariant every other in 0..shown.size {
      shown[other].cells == (old shown)[other].cells
        or shown[other].cells == row_with_cursor(grid, other)
    }

    shown[row].catch_up(view.row(row), start, end)
    signatures[row] = signature
  }
}

fn Screen.redraw(
  edit self,
  view: View,
  edit pixels: [u32],
  stride: Size,
  frame: ProofOnly<Frame>,
) -> Work {
  spec font = old @painter.font
  proved require frame.grid == view.grid and frame.shown.is_empty()
  proved require view.grid.columns > 0 and view.grid.rows() > 0
  proved require has_room(pixels.size, view.grid, font, stride)
  claim @is_showing(view.grid, stride) and identical(@painter.font, font)
  claim show(pixels, view.grid, font, stride)
  claim spares(old pixels, pixels, frame, font, stride, false)

  grid = view.grid
  @stride = stride
  @shown = List.filled_by(grid.rows(), row => ShownRow.of(view.row(row)))
  @signatures = List.filled_by(grid.rows(), row => Signature.of(grid.line(row)))
  todo = jobs_for_all(view, edit @painter, frame)
  @run(todo, edit pixels, frame, proof_only(false))
  Work { cells_drawn: grid.columns * grid.rows() }
}

fn work_of(plan: Plan, moves: [Move]) -> Work {
  proved require every move in moves { plan.moves.has(move) }
  claim result.rows_moved == moves.size and result.is_thrifty(plan.wrong_count, plan.frame.costs)

  var work = Work { cells_drawn: plan.wrong_count }
  for at, move in moves {
    invariant work.rows_moved == at and work.is_thrifty(plan.wrong_count, plan.frame.costs)

    proof unfold plan.frame.saving(move.from, move.to, move.span.start, move.span.end)
    work.rows_moved += 1
    work.cells_moved += move.span.end - move.span.start
    work.cells_drawn -= plan.mended_by(move)
  }

  work
}

fn Screen.run(
  edit self,
  jobs: [Job],
  edit pixels: [u32],
  frame: ProofOnly<Frame>,
  has_moves: ProofOnly<Bool>,
) {
  spec font = old @painter.font
  spec replay = Replay { jobs, painter: old @painter, pixels: old pixels, stride: old @stride }
  proved require is_replay_of(replay, frame) and @shown.size == frame.grid.rows()
  proved require has_moves or every job in jobs { job.move is none }
  claim identical(@painter.font, font)
  claim if agree_with(old pixels, frame.shown, font, @stride) {
    show(pixels, frame.grid, font, @stride)
  }

  claim spares(old pixels, pixels, frame, font, @stride, has_moves)

  proof spots.replay_is_sound(replay, frame)
  crews.run(jobs, @painter, @shown.size, @sharing, edit pixels, @stride)
  prove every at in 0..pixels.size {
    if Spot.of(at, font, @stride).is_spared(frame, has_moves) { pixels[at] == replay.pixels[at] }
  } by {
    spots.pixel_is_spared(replay, frame, at, has_moves)
  }

  prove if agree_with(replay.pixels, frame.shown, font, @stride) {
    show(pixels, frame.grid, font, @stride)
  } by {
    spots.pixels_are_right(replay, frame, pixels)
  }

  @painter.clear_queue()
}
