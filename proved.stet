// The rules about reports and the cursor that take more than one call to state. Each function makes
// the real calls, and is proved to return true.
import ./src/cursors { Cursor }
import ./src/grids { Grid }
import ./src/rectangles { Limit }
import ./src/reports { ReportKind }
import ./src/screens { Screen }
import ./src/specs/displays { show_the_same }
import ./src/specs/frames { count_changes }

// Asking for a report changes neither the pixels nor the work, nor the screen for later updates,
// nor whether the update is refused.
pub fn report_changes_nothing(
  screen: Screen,
  grid: Grid,
  pixels: [u32],
  stride: Size,
  kind: ReportKind,
  limit: Limit?,
) -> ProofOnly<Bool> {
  claim result

  var silent = copy screen, silent_pixels = copy pixels
  var asked = copy screen, asked_pixels = copy pixels
  silent_work = some(silent.update(grid, edit silent_pixels, stride)) catch _ { none }
  asked_work = some(
    asked.update_with_report(grid, edit asked_pixels, stride, kind, limit).0
  ) catch _ {
    none
  }

  proof_only(
    asked_work == silent_work and asked_pixels == silent_pixels and identical(asked, silent)
  )
}

// A second buffer that showed the old pixels shows the new ones, once it has had the report. If
// that is of the whole grid, it doesn't matter what the buffer showed.
pub fn second_buffer_keeps_up(
  edit screen: Screen,
  grid: Grid,
  edit pixels: [u32],
  stride: Size,
  edit second: [u32],
  second_stride: Size,
  kind: ReportKind,
  limit: Limit?,
) -> ProofOnly<Bool> {
  claim if succeeds { result }

  spec before = pixels[..]
  spec second_before = second[..]
  spec was_known = screen.knows(pixels)
  (_, report) = screen.update_with_report(grid, edit pixels, stride, kind, limit)
  report.carry_out(pixels, stride, edit second, second_stride)

  spec was_in_step =
    was_known and show_the_same(report, before, stride, second_before, second_stride)
  prove if was_in_step or report.is_whole_grid() {
    show_the_same(report, pixels, stride, second, second_stride)
  } by {
    displays.second_follows(report, before, pixels, stride, second_before, second, second_stride)
  }

  proof_only(
    if was_in_step or report.is_whole_grid() {
      show_the_same(report, pixels, stride, second, second_stride)
    } else {
      true
    }
  )
}

// When only the cursor has changed, an update moves nothing, whatever the costs, and draws as many
// cells as it has come to, left or changed shape in.
pub fn cursor_alone_is_drawn(
  edit screen: Screen,
  grid: Grid,
  cursor: Cursor?,
  edit pixels: [u32],
  stride: Size,
) -> ProofOnly<Bool> {
  claim if succeeds { result }

  _ = screen.update(grid, edit pixels, stride)
  var next = copy grid
  if cursor is some(Cursor { column, row, shape }) {
    next.set_cursor(column, row, shape)
  } else {
    next.hide_cursor()
  }

  proof screens.only_cursor_is_wrong(screen, grid, next, stride)
  work = screen.update(next, edit pixels, stride)
  proof_only(
    work.rows_moved == 0
      and work.cells_moved == 0
      and work.cells_drawn == count_changes(grid, next, grid.rows())
  )
}
