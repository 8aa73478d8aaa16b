// Says what an update changed, for a display that isn't the memory that's drawn in.
import ./agendas { by_target }
import ./column_sets { words_for }
import ./coverings { are_apart, are_runs, are_tidy, are_within, covers, is_within }
import ./fonts { Font }
import ./framebuffers { DoesNotFit, fits }
import ./frames { Frame }
import ./grids { Grid }
import ./jobs { Shift, are_safe }
import ./plans { Change, Plan, lists_changes }
import ./rectangles { Limit, Rectangle, add_runs, gather }

// A plain report has no copies, and sends every cell that changed. A copying one has a copy for
// each moved row, and sends the cells that were drawn.
pub type ReportKind = plain | copying

// Copies a rectangle of a display's own pixels straight up or down, so that its top edge is at `y`.
pub data RowCopy { source: Rectangle, y: Size }

pub fn RowCopy.target(self) -> Rectangle { Rectangle { ..@source, y: @y } }

// A display makes the copies one after another, and then takes the rectangles' pixels from the
// updated framebuffer. They're in pixels from the grid's top left corner, as is the grid's size.
pub type Report {
  pub readonly width: Size,
  pub readonly height: Size,
  pub readonly copies: List<RowCopy>,
  pub readonly rectangles: List<Rectangle>,
}
  claim are_tidy(@rectangles) and are_within(@rectangles, @width, @height)

pub Report is Equal

pub fn Report.is_empty(self) -> Bool { @copies.is_empty() and @rectangles.is_empty() }

// Carries the report out on a second buffer, from the framebuffer as its update left it. That only
// writes the rectangles and the copies' targets, and only reads the second buffer for copies.
pub fn Report.carry_out(self, pixels: [u32], stride: Size, edit second: [u32], second_stride: Size)
    fails DoesNotFit {
  if not (fits(@width, @height, pixels.size, stride)
      and fits(@width, @height, second.size, second_stride)) {
    fail DoesNotFit {}
  }

  for row_copy in @copies { copy_within(row_copy, edit second, second_stride) }
  for rectangle in @rectangles { send(rectangle, pixels, stride, edit second, second_stride) }
}

fn copy_within(row_copy: RowCopy, edit pixels: [u32], stride: Size) {
  RowCopy { source, y } = row_copy
  for line in 0..source.height {
    pixels.copy_items(
      (source.y + line) * stride + source.x,
      (y + line) * stride + source.x,
      source.width,
    )
  }
}

fn send(
  rectangle: Rectangle,
  pixels: [u32],
  stride: Size,
  edit second: [u32],
  second_stride: Size,
) {
  for y in rectangle.y..rectangle.bottom() {
    (from, to) = (y * stride + rectangle.x, y * second_stride + rectangle.x)
    second[to..to + rectangle.width].copy_from(pixels[from..from + rectangle.width])
  }
}

// What an update did. Its shifts are in a safe order.
pub type Outcome = unchanged | redrawn | planned(Plan, List<Shift>)

// Whether an update of this frame could have had this outcome.
pub spec fn Outcome.is_for(self, frame: Frame) -> Bool {
  has_cells = frame.grid.columns > 0 and frame.grid.rows() > 0
  match self {
    :unchanged => not has_cells
      or every row in 0..frame.grid.rows() { frame.now(row) == frame.wanted(row) }
    :redrawn => has_cells and frame.shown.is_empty()
    :planned(plan, shifts) => plan.frame == frame and is_followed(plan, shifts)
  }
}

// Whether a plan has every row that changed, and these shifts are some of its moves, in a safe
// order.
spec fn is_followed(plan: Plan, shifts: [Shift]) -> Bool {
  lists_changes(plan.changes, plan.frame.shown, plan.frame.grid, 0, plan.frame.shown.size)
    and are_safe(shifts)
    and every shift in shifts { plan.allows(shift) }
}

internal fn Report.of(
  outcome: Outcome,
  grid: Grid,
  font: Font,
  kind: ReportKind,
  limit: Limit?,
  frame: ProofOnly<Frame>,
) -> Report {
  proved require frame.grid == grid and outcome.is_for(frame)
  claim result.width == grid.columns * font.width and result.height == grid.rows() * font.height
  claim if limit is some(most) { result.rectangles.size <= most }

  (width, height) = (grid.columns * font.width, grid.rows() * font.height)
  match outcome {
    :unchanged => Report { width, height, copies: [], rectangles: [] }
    :redrawn => Report {
      width,
      height,
      copies: [],
      rectangles: [Rectangle { x: 0, y: 0, width, height }],
    }
    :planned(plan, all_shifts) => {
      shifts: [Shift] = if kind is :copying { all_shifts } else { [] }
      cells = gather(runs_left(plan, shifts, grid), grid.columns, limit, proof_only(grid.rows()))
      Report {
        width,
        height,
        copies: shifts.map(shift => copy_for(shift, font)),
        rectangles: cells.map(rectangle => in_pixels(rectangle, font)),
      }
    }
  }
}

// The runs of cells that are still wrong once these shifts have been made.
fn runs_left(plan: Plan, shifts: [Shift], grid: Grid) -> List<Rectangle> {
  proved require plan.frame.grid == grid and is_followed(plan, shifts)
  claim are_runs(result) and are_within(result, grid.columns, grid.rows())

  shift_into = by_target(shifts, grid.rows())
  var runs = List<Rectangle>(), wrong = List.filled(words_for(grid.columns), u64(0))
  for at, Change { row, .. } in plan.changes {
    invariant are_runs(runs)
    invariant are_within(runs, grid.columns, if at == 0 { 0 } else { plan.changes[at - 1].row + 1 })

    shift = shift_into.get(row) else none
    plan.mark_wrong(
      row,
      shift?.start else 0,
      shift?.end else 0,
      edit wrong,
      proof_only(shift?.from else row),
    )
    add_runs(wrong, row, edit runs, proof_only(grid.columns))
  }

  runs
}

fn copy_for(shift: Shift, font: Font) -> RowCopy {
  cells = Rectangle { x: shift.start, y: shift.from, width: shift.end - shift.start, height: 1 }
  RowCopy { source: in_pixels(cells, font), y: shift.to * font.height }
}

fn in_pixels(cells: Rectangle, font: Font) -> Rectangle {
  Rectangle {
    x: cells.x * font.width,
    y: cells.y * font.height,
    width: cells.width * font.width,
    height: cells.height * font.height,
  }
}
