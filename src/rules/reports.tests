// What a report has in it, and what carrying it out does.
import ../cells { Pen }
import ../fonts { Font }
import ../framebuffers { DoesNotFit }
import ../grids { Grid }
import ../moves { Costs }
import ../rectangles { Limit }
import ../reports { Report, ReportKind }
import ../screens { Work }
import ../testing/edits { Frames, ragged_grid, rebuilt }
import ../testing/plain { ascii_font, unwritten }
import ../testing/plain_rectangles { measures_of }
import ../testing/plain_reports { carry_out_plainly, plain_report }
import ../testing/rigs { Rig, Setup, cheap_moves, dots }
import ../testing/terminals { Columns, Rows, Terminal }

// A screen of 80 by 24 cells, each of 8 by 16 pixels.
fn page_rig() -> Rig { Rig.blank(ascii_font(8, 16), 80, 24) }

fn Rig.report(edit self, grid: Grid, kind: ReportKind, limit: Limit? = none) -> Report {
  @update_with_report(grid, kind, limit).1
}

// A grid that starts with these rows.
fn page(rows: [Text]) -> Grid {
  var grid = Grid.new(80, 24)
  for row, text in rows { _ = grid.write(0, row, text) }
  grid
}

type Measures = (Int, Int, Int, Int)

// Each copy's source and where it goes, and then the rectangles.
fn Report.parts(self) -> (List<(Measures, Int)>, List<Measures>) {
  (@copies.map(each => (measures_of([each.source])[0], each.y)), measures_of(@rectangles))
}

fn report_between(before: Grid, after: Grid, kind: ReportKind, limit: Limit? = none) -> Report {
  var rig = page_rig()
  _ = rig.update(before)
  rig.report(after, kind, limit)
}

test "an update that draws everything reports the whole grid, and one that's refused is forgotten" {
  var rig = page_rig()
  (grid, kind) = (page([]), each(ReportKind.all))
  expect rig.report(grid, kind).parts() == ([], [(0, 0, 640, 384)])
  expect rig.report(grid, kind).is_empty()
  expect rig.screen.update_with_report(grid, edit rig.pixels, 639, kind) fails DoesNotFit {}
  expect rig.report(grid, kind).is_empty()
  rig.screen.invalidate()
  expect rig.report(grid, kind).parts() == ([], [(0, 0, 640, 384)])
}

test "a change of size or stride reports the whole grid" {
  var rig = page_rig()
  kind = each(ReportKind.all)
  _ = rig.report(page([]), kind)
  expect rig.report(Grid.new(70, 24), kind, 1).parts() == ([], [(0, 0, 560, 384)])
  expect rig.report(Grid.new(70, 20), kind).parts() == ([], [(0, 0, 560, 320)])
  (_, report) = rig.screen.update_with_report(Grid.new(70, 20), edit rig.pixels, 600, kind)
  expect report.parts() == ([], [(0, 0, 560, 320)])
}

test "when a grid shrinks, the pixels that it no longer covers are neither cleared nor reported" {
  var font = Font.new(8, 1), grid = Grid.new(4, 1)
  font.add_wide('日', [0xff, 0xff])
  grid.put_wide(2, 0, '日')
  var rig = Rig.blank(font, 4, 1)
  _ = rig.update(grid)
  (work, report) = rig.update_with_report(Grid.new(3, 1), :plain)
  expect work == Work { cells_drawn: 3 }
  expect report.parts() == ([], [(0, 0, 24, 1)])
  expect rig.pixels == List.filled(24, Pen {}.background) + List.filled(8, Pen {}.foreground)
}

test "a grid with no cells has an empty report, and the next grid is sent whole" {
  var rig = page_rig()
  (empty, kind) = (each(Grid.new(0, 0), Grid.new(0, 3), Grid.new(3, 0)), each(ReportKind.all))
  expect rig.report(empty, kind).is_empty()
  _ = rig.report(page([]), kind)
  expect rig.report(empty, kind).is_empty()
  expect rig.report(page([]), kind).parts() == ([], [(0, 0, 640, 384)])
}

test "a report covers its own update, and not an earlier one that had none" {
  var rig = page_rig()
  _ = rig.report(page([]), :plain)
  _ = rig.update(page(["a"]))
  expect rig.report(page(["ab"]), each(ReportKind.all)).parts() == ([], [(8, 0, 8, 16)])
}

test "each run of changed cells is a rectangle, until there are too many" {
  var grid = page([])
  _ = grid.write(75, 0, "12:00")
  _ = grid.write(2, 3, "ls")
  _ = grid.write(10, 3, "日")
  kind = each(ReportKind.all)
  runs: List<Measures> = [(600, 0, 40, 16), (16, 48, 16, 16), (80, 48, 16, 16)]
  expect report_between(page([]), grid, kind).parts() == ([], runs)
  expect report_between(page([]), grid, kind, 3).parts() == ([], runs)
  expect report_between(page([]), grid, kind, 2).parts()
    == ([], [(600, 0, 40, 16), (16, 48, 80, 16)])
  expect report_between(page([]), grid, kind, 1).parts() == ([], [(16, 0, 624, 64)])
}

test "runs with the same columns join, though there's another run beside them" {
  var grid = page([])
  for row in 2..=4 { grid.fill(5, row, 5, '#') }
  grid.put(0, 3, 'x')
  expect report_between(page([]), grid, each(ReportKind.all)).parts()
    == ([], [(40, 32, 40, 48), (0, 48, 8, 16)])
}

test "the nearest rectangles are joined first, and the topmost on a tie" {
  var grid = page([])
  for row in [0, 5, 7, 9] { grid.put(0, row, 'x') }
  kind = each(ReportKind.all)
  expect report_between(page([]), grid, kind, 3).parts()
    == ([], [(0, 0, 8, 16), (0, 80, 8, 48), (0, 144, 8, 16)])
  expect report_between(page([]), grid, kind, 2).parts() == ([], [(0, 0, 8, 16), (0, 80, 8, 80)])
}

fn three_lines() -> Grid { page(["a".repeat(60), "b".repeat(60), "c".repeat(40)]) }

test "a scroll is sent as pixels in a plain report, and as copies in a copying one" {
  before = three_lines()
  var after = copy before, rig = page_rig()
  after.scroll(0, 24, 1)
  _ = rig.report(before, :plain)
  (work, _) = rig.update_with_report(after, each(ReportKind.all))
  expect work == Work { cells_drawn: 60, cells_moved: 100, rows_moved: 2 }

  copies: List<(Measures, Int)> = [((0, 16, 480, 16), 0), ((0, 32, 320, 16), 16)]
  expect report_between(before, after, :plain).parts() == ([], [(0, 0, 480, 32), (0, 32, 320, 16)])
  expect report_between(before, after, :copying).parts()
    == (copies, [(320, 16, 160, 16), (0, 32, 320, 16)])
  expect report_between(before, after, :copying, 1).parts() == (copies, [(0, 16, 480, 32)])
}

test "a plain report leaves out a cell that was moved, but is as it was" {
  before = page(["a".repeat(30) + "-" + "a".repeat(29), "b".repeat(30) + "-" + "b".repeat(29)])
  var after = copy before
  after.scroll(0, 24, 1)
  expect report_between(before, after, :plain).parts()
    == ([], [(0, 0, 240, 16), (248, 0, 232, 16), (0, 16, 480, 16)])
  expect report_between(before, after, :plain, 2).parts() == ([], [(0, 0, 480, 32)])
  expect report_between(before, after, :copying).parts()
    == ([((0, 16, 480, 16), 0)], [(0, 16, 480, 16)])
}

test "when two rows are swapped, one is copied and the other is sent" {
  (a, b) = ("a".repeat(60), "b".repeat(50))
  expect report_between(page([a, b]), page([b, a]), :plain).parts() == ([], [(0, 0, 480, 32)])
  expect report_between(page([a, b]), page([b, a]), :copying).parts()
    == ([((0, 0, 480, 16), 16)], [(0, 0, 480, 16)])
}

test "rows that scroll down are copied from the bottom up" {
  (a, b) = ("a".repeat(60), "b".repeat(60))
  expect report_between(page([a, b]), page(["", a, b]), :copying).parts()
    == ([((0, 16, 480, 16), 32), ((0, 0, 480, 16), 16)], [(0, 0, 480, 16)])
}

test "a copying report sends a cell that was right until a copy covered it" {
  (a, b) = ("a".repeat(30), "b".repeat(30))
  expect report_between(page(["{a}-{a}", "{b}+{b}"]), page(["{b}-{b}", "{b}+{b}"]), :copying)
      .parts()
    == ([((0, 16, 488, 16), 0)], [(240, 0, 8, 16)])
}

test "a report has the cells that the cursor has left and come to" {
  var before = page(["aa日"]), after = page(["aa日"])
  before.set_cursor(0, 0, :block)
  after.set_cursor(3, 0, :underline)
  expect report_between(before, after, each(ReportKind.all)).parts()
    == ([], [(0, 0, 8, 16), (16, 0, 16, 16)])
}

test "a copying report sends the cell that a copy has carried the cursor to" {
  var before = three_lines()
  before.set_cursor(10, 1, :bar)
  var after = copy before
  after.scroll(0, 24, 1)
  expect report_between(before, after, :copying).parts().1
    == [(80, 0, 8, 32), (320, 16, 160, 16), (0, 32, 320, 16)]
}

test "a second buffer with its own stride keeps up, and keeps its margin" {
  var rig = page_rig(), grid = three_lines(), second = List.filled(700 * 384, u32(7))
  kind = each(ReportKind.all)
  for _ in 0..2 {
    rig.report(grid, kind).carry_out(rig.pixels, 640, edit second, 700)
    for y in 0..384 {
      expect second[700 * y..][..640] == rig.pixels[640 * y..][..640]
      expect second[700 * y..][640..700] == List.filled(60, u32(7))
    }

    grid.scroll(0, 24, 1)
  }
}

test "a report is refused if the grid doesn't fit either buffer, even if it's empty" {
  var rig = page_rig(), grid = three_lines(), second = List.filled(700 * 384, u32(7))
  kind = each(ReportKind.all)

  // The first report is the whole grid, the second is a scroll, and the third is empty.
  for distance in [0, 1, 0] {
    grid.scroll(0, 24, distance)
    report = rig.report(grid, kind)
    for stride in [0, 639, 701, 1 << 56] {
      expect report.carry_out(rig.pixels, 640, edit second, stride) fails DoesNotFit {}
      expect report.carry_out(rig.pixels, stride, edit second, 700) fails DoesNotFit {}
    }

    expect report.carry_out(
      rig.pixels,
      640,
      edit second[..383 * 700 + 639],
      700,
    ) fails DoesNotFit {}
    expect report.carry_out(rig.pixels[1..], 640, edit second, 700) fails DoesNotFit {}
    expect second == List.filled(700 * 384, u32(7))
  }
}

test "a second buffer's last line needs no margin, and a grid with no cells needs no buffer" {
  var rig = page_rig(), second = List.filled(383 * 700 + 640, u32(7))
  rig.report(three_lines(), :plain).carry_out(rig.pixels, 640, edit second, 700)
  expect second.last() == rig.pixels.last()
  rig.report(each(Grid.new(0, 3), Grid.new(3, 0)), :plain).carry_out([], 0, edit second[..0], 0)
}

test "only a report's rectangles and targets are written, and copies read the second buffer" {
  var rig = page_rig(), grid = three_lines(), second = List.filled_by(700 * 384, at => u32(at))
  _ = rig.report(grid, :copying)
  grid.scroll(0, 24, 1)
  rig.report(grid, :copying).carry_out(rig.pixels, 640, edit second, 700)
  expect second == List.filled_by(700 * 384, at => {
    (x, y) = (at % 700, at / 700)
    if (y < 16 and x < 480) or (y < 32 and x < 320) {
      u32(at + 16 * 700)
    } else if (y < 32 and x < 480) or (y < 48 and x < 320) {
      rig.pixels[640 * y + x]
    } else {
      u32(at)
    }
  })
}

// Updates the screen with no report, and copies of it with each kind of report. Expects the same
// pixels and work from all of them, the plain version's reports, and a display that keeps up.
fn Rig.show_with_reports(edit self, before: Grid, grid: Grid, limit: Limit) {
  (old_screen, old_pixels) = (copy @screen, copy @pixels)
  second_stride = grid.columns * @font.width + limit % 3
  work = @update(grid)
  for kind in ReportKind.all {
    for most in [none, some(limit)] {
      var screen = copy old_screen, pixels = copy old_pixels, display = copy old_pixels
      (same_work, report) = screen.update_with_report(grid, edit pixels, @stride, kind, most)
      expect same_work == work and pixels == @pixels
      expect (report.copies, report.rectangles)
        == plain_report(before, grid, @font, @costs, kind, most)

      carry_out_plainly(report, pixels, edit display, @stride)
      expect display == pixels

      var second = @with_stride(old_pixels, grid, second_stride)
      report.carry_out(pixels, @stride, edit second, second_stride)
      expect second == @with_stride(pixels, grid, second_stride)
    }
  }
}

// A grid's pixels, in a buffer that has another stride.
fn Rig.with_stride(self, pixels: [u32], grid: Grid, stride: Size) -> List<u32> {
  (width, height) = (grid.columns * @font.width, grid.rows() * @font.height)
  var buffer = List.filled(height * stride, unwritten)
  for y in 0..height {
    buffer[y * stride..][..width].copy_from(pixels[y * @stride..][..width])
  }

  buffer
}

type SmallLimit = Int where 1 <= it <= 6

test "any run of frames has the plain version's reports" (
  frames: Frames,
  limit: SmallLimit,
  has_margin: Bool,
) {
  set_time_limit(120s)
  var grid = ragged_grid()
  var rig = Rig.showing(grid, cheap_moves, Setup { width: 3, has_margin })
  for edits in frames {
    before = copy grid
    for change in edits { change.apply(edit grid) }
    rig.show_with_reports(before, grid, limit)
  }
}

test "a session on any terminal has the plain version's reports" (
  width: Columns,
  height: Rows,
  seed: u64,
  limit: SmallLimit,
  is_cheap: Bool,
  is_shared: Bool,
) {
  set_time_limit(120s)
  var terminal = Terminal.new(width, height, seed)
  costs = if is_cheap { cheap_moves } else { Costs {} }
  var rig = Rig.showing(terminal.grid, costs, Setup { width: 1, is_shared })
  for _ in 0..5 {
    before = copy terminal.grid
    terminal.advance()
    rig.show_with_reports(before, terminal.grid, limit)
  }
}

test "equal grids have equal reports, whichever calls made them and however they're drawn" (
  frames: Frames,
  kind: ReportKind,
  limit: SmallLimit?,
) {
  var grid = ragged_grid()
  var rig = Rig.showing(grid, cheap_moves, dots)
  var twin =
    Rig.showing(rebuilt(grid), cheap_moves, Setup { ..dots, is_shared: true, has_margin: false })
  for edits in frames {
    for change in edits { change.apply(edit grid) }
    expect rig.update_with_report(grid, kind, limit)
      == twin.update_with_report(rebuilt(grid), kind, limit)
  }
}
