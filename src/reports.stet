// Says what an update changed, for a display that isn't the memory that's drawn in.
import ./column_sets { has, words_for }
import ./fonts { Font }
import ./framebuffers { DoesNotFit, fits, has_room_for }
import ./grids { Grid }
import ./leftovers { Leftovers }
import ./moves { Move }
import ./outcomes { Outcome }
import ./plans { Change, Plan }
import ./rectangles { Limit, Rectangle, add_runs, gather }
import ./specs/canvases { x_of, y_of }
import ./specs/coverings { are_apart, are_runs, are_tidy, are_within, covers, has_point }
import ./specs/displays {
  are_copies_for, are_safe_copies, covers_wrong_cells, has_copied_lines, is_carried_out,
  is_copy_for, is_left_wrong, is_scaled, is_wrong_after, sends_the_rest,
}
import ./specs/frames { Frame }

// A plain report has no copies, and sends every cell that changed. A copying one has a copy for
// each moved row, and sends the cells that were drawn.
pub type ReportKind = plain | copying

// Copies a rectangle of a display's own pixels straight up or down, so that its top edge is at `y`.
pub data RowCopy { source: Rectangle, y: Size }

pub fn RowCopy.target(self) -> Rectangle { Rectangle { ..@source, y: @y } }

// A display makes the copies one after another, and then takes the rectangles' pixels from the
// updated framebuffer. They're in pixels from the grid's top left corner, as is the grid's size.
pub type Report {
  pub readonly width: Size,
  pub readonly height: Size,
  pub readonly copies: List<RowCopy>,
  pub readonly rectangles: List<Rectangle>,
}
  claim are_tidy(@rectangles) and are_within(@rectangles, @width, @height)
  claim are_safe_copies(@copies, @width, @height)

pub Report is Equal

pub fn Report.is_empty(self) -> Bool { @copies.is_empty() and @rectangles.is_empty() }

pub spec fn Report.is_whole_grid(self) -> Bool {
  @copies.is_empty() and @rectangles == [Rectangle { x: 0, y: 0, width: @width, height: @height }]
}

// Carries the report out on a second buffer, from the framebuffer as its update left it. That only
// writes the rectangles and the copies' targets, and only reads the second buffer for copies.
pub fn Report.carry_out(self, pixels: [u32], stride: Size, edit second: [u32], second_stride: Size)
    fails DoesNotFit {
  claim succeeds
    == (has_room_for(@width, @height, pixels.size, stride)
      and has_room_for(@width, @height, second.size, second_stride))
  claim if fails { second == old second }

  claim if succeeds {
    is_carried_out(self, pixels, stride, old second, second, second_stride)
  }

  // Only the rectangles and the targets change.
  claim every at in 0..second.size {
    if not @writes(x_of(at, second_stride), y_of(at, second_stride)) {
      second[at] == (old second)[at]
    }
  }

  if not (fits(@width, @height, pixels.size, stride)
      and fits(@width, @height, second.size, second_stride)) {
    fail DoesNotFit {}
  }

  for done, row_copy in @copies {
    spec before = second[..]
    copy_within(row_copy, edit second, second_stride)
    proof displays.one_more_copy(old second, before, second, @copies, done, second_stride)
  }

  for rectangle in @rectangles { send(rectangle, pixels, stride, edit second, second_stride) }
}

// Whether a point is in one of the rectangles, or in the target of a copy.
pub spec fn Report.writes(self, x: Int, y: Int) -> Bool {
  covers(@rectangles, x, y) or any each in @copies { has_point(each.target(), x, y) }
}

fn copy_within(row_copy: RowCopy, edit pixels: [u32], stride: Size) {
  proved require row_copy.source.x < row_copy.source.right() <= stride
  proved require are_apart(row_copy.source, row_copy.target())
  claim has_copied_lines(old pixels, pixels, row_copy, row_copy.source.height, stride)

  RowCopy { source, y } = row_copy
  for line in 0..source.height {
    spec before = pixels[..]
    (from, to) = ((source.y + line) * stride + source.x, (y + line) * stride + source.x)
    pixels.copy_items(from, to, source.width)
    proof displays.one_more_line(old pixels, before, pixels, row_copy, line, stride)
  }
}

fn send(
  rectangle: Rectangle,
  pixels: [u32],
  stride: Size,
  edit second: [u32],
  second_stride: Size,
) {
  proved require rectangle.x < rectangle.right() <= second_stride
  claim every at in 0..second.size {
    (x, y) = (x_of(at, second_stride), y_of(at, second_stride))
    second[at]
      == if has_point(rectangle, x, y) { pixels.get(y * stride + x) } else { (old second).get(at) }
  }

  for line in rectangle.y..rectangle.bottom() {
    (from, to) = (line * stride + rectangle.x, line * second_stride + rectangle.x)
    second[to..to + rectangle.width].copy_from(pixels[from..from + rectangle.width])
  }
}

internal fn Report.of(
  outcome: Outcome,
  grid: Grid,
  font: Font,
  kind: ReportKind,
  limit: Limit?,
  frame: ProofOnly<Frame>,
) -> Report {
  proved require frame.grid == grid and outcome.is_for(frame)
  claim result.width == grid.columns * font.width and result.height == grid.rows() * font.height
  claim if limit is some(most) { result.rectangles.size <= most }
  claim sends_the_rest(result, frame, font, limit is none)
  claim result.copies.size == if kind is :copying { outcome.rows_moved() } else { 0 }
  claim if outcome is :unchanged { result.is_empty() }
  claim if outcome is :redrawn { result.is_whole_grid() }

  (width, height) = (grid.columns * font.width, grid.rows() * font.height)
  match outcome {
    :unchanged => Report { width, height, copies: [], rectangles: [] }
    :redrawn => Report {
      width,
      height,
      copies: [],
      rectangles: [Rectangle { x: 0, y: 0, width, height }],
    }
    :planned(plan, moves) =>
      Report.after(plan, if kind is :copying { moves } else { [] }, grid, font, limit)
  }
}

// The report that copies these moves, and sends the cells that they leave wrong.
fn Report.after(plan: Plan, moves: [Move], grid: Grid, font: Font, limit: Limit?) -> Report {
  proved require plan.frame.grid == grid and plan.is_followed_by(moves)
  claim result.width == grid.columns * font.width and result.height == grid.rows() * font.height
  claim if limit is some(most) { result.rectangles.size <= most }
  claim result.copies.size == moves.size and sends_the_rest(result, plan.frame, font, limit is none)

  cells = gather(runs_left(plan, moves, grid), grid.columns, limit, proof_only(grid.rows()))
  copies = moves.map(move => copy_for(move, font))
  rectangles = cells.map(rectangle => in_pixels(rectangle, font))
  proof {
    displays.copies_are_safe(copies, moves, font, grid.columns, grid.rows())

    // Scaling to pixels keeps the rectangles apart and in order.
    displays.pixels_are_tidy(rectangles, cells, font, grid.columns, grid.rows())
  }

  (width, height) = (grid.columns * font.width, grid.rows() * font.height)
  prove every y in 0..height {
    every x in 0..width {
      is_wrong = is_left_wrong(plan.frame, font, copies, x, y)
      if is_wrong or limit is none { covers(rectangles, x, y) == is_wrong }
    }
  } by {
    displays.point_is_as_its_cell(plan.frame, font, copies, moves, x, y)
    displays.pixels_cover_cells(rectangles, cells, font, x, y)
  }

  Report { width, height, copies, rectangles }
}

// The runs of cells that are still wrong once these moves have been made.
fn runs_left(plan: Plan, moves: [Move], grid: Grid) -> List<Rectangle> {
  proved require plan.frame.grid == grid and plan.is_followed_by(moves)
  claim are_runs(result) and are_within(result, grid.columns, grid.rows())
  claim covers_wrong_cells(result, plan.frame, moves, grid.rows())

  leftovers = Leftovers.after(plan, moves, grid.rows())
  var runs = List<Rectangle>(), wrong = List.filled(words_for(grid.columns), u64(0))
  spec var rows_done = 0
  for at, Change { row, .. } in plan.changes {
    invariant rows_done == if at == 0 { 0 } else { plan.changes[at - 1].row + 1 }

    // The rows that the plan passes over have no wrong cells, so they count as done too.
    invariant covers_wrong_cells(runs, plan.frame, moves, rows_done)

    proof displays.pass_right_rows(runs, plan.frame, moves, rows_done, row)
    leftovers.mark(row, edit wrong)
    prove every column: Int {
      has(wrong, column) == is_wrong_after(plan.frame, moves, column, row)
    } by {
      displays.move_decides(moves, moves.size, column, row)
    }

    add_runs(wrong, row, edit runs, proof_only(grid.columns))
    spec rows_done = row + 1
  }

  proof displays.pass_right_rows(runs, plan.frame, moves, rows_done, grid.rows())
  runs
}

fn copy_for(move: Move, font: Font) -> RowCopy {
  claim is_copy_for(result, move, font)

  cells = Rectangle {
    x: move.span.start,
    y: move.from,
    width: move.span.end - move.span.start,
    height: 1,
  }

  RowCopy { source: in_pixels(cells, font), y: move.to * font.height }
}

fn in_pixels(cells: Rectangle, font: Font) -> Rectangle {
  claim is_scaled(result, cells, font)

  Rectangle {
    x: cells.x * font.width,
    y: cells.y * font.height,
    width: cells.width * font.width,
    height: cells.height * font.height,
  }
}
