// A screen and its framebuffer, for any test that updates one.
import unicode
import ../cells { Pen, Style }
import ../fonts { Font }
import ../grids { Grid }
import ../moves { Costs }
import ../rectangles { Limit }
import ../reports { Report, ReportKind }
import ../screens { Screen, Work, share_every_update }
import ./plain { ascii_font, noise_font, redrawn, unwritten }

// These make moves common even in the tests' short rows.
pub const cheap_moves = Costs { draw_cell: 4, move_cell: 1, move_row: 2 }

// Cells over 16 pixels wide are drawn from masks, and most of these heights don't divide evenly
// among cores.
pub type Side = Int where 1 <= it <= 19

pub data Setup {
  width: Side = 5,
  height: Side = 2,
  // Whether the font has all of ASCII.
  has_ascii: Bool = false,
  // Whether even a small update is shared among cores, as those on a large screen are.
  is_shared: Bool = false,
  // Whether there are pixels to the right of the grid and below it. Without any, a slice that goes
  // too far panics.
  has_margin: Bool = true,
}

// With these, a count of pixels is a count of cells.
pub const dots = Setup { width: 1, height: 1 }

pub data Rig { font: Font, costs: Costs, screen: Screen, pixels: List<u32>, stride: Size }

// A screen that has shown nothing yet, with room for a grid of this size.
pub fn Rig.blank(
  font: Font,
  columns: Size,
  rows: Size,
  costs: Costs = Costs {},
  has_margin: Bool = false,
) -> Rig {
  stride = columns * font.width + if has_margin { 3 } else { 0 }
  pixels = List.filled(stride * (rows * font.height + Int(has_margin)), unwritten)
  Rig { font, costs, screen: Screen.new(font, costs), pixels, stride }
}

// A screen that has shown a grid, in a font of random glyphs.
pub fn Rig.showing(grid: Grid, costs: Costs = cheap_moves, setup: Setup = Setup {}) -> Rig {
  Setup { width, height, has_ascii, is_shared, has_margin } = setup
  font = if has_ascii { ascii_font(width, height) } else { noise_font(width, height) }
  var rig = Rig.blank(font, grid.columns, grid.rows(), costs, has_margin)
  if is_shared { share_every_update(edit rig.screen) }
  expect rig.show(grid).cells_drawn == grid.columns * grid.rows()
  rig
}

pub fn Rig.update(edit self, grid: Grid) -> Work { @screen.update(grid, edit @pixels, @stride) }

pub fn Rig.update_with_report(
  edit self,
  grid: Grid,
  kind: ReportKind,
  limit: Limit? = none,
) -> (Work, Report) {
  @screen.update_with_report(grid, edit @pixels, @stride, kind, limit)
}

// Updates the screen, and expects the pixels of a full redraw, with the margin untouched, and a
// true report of the work.
pub fn Rig.show(edit self, grid: Grid) -> Work {
  Writes { copied, painted } = @writes_for(grid)
  work = @update(grid)
  expect @pixels == redrawn(@font, grid, @pixels.size, @stride)

  // Some of what's copied may then be painted over, but never all of it.
  area = @font.width * @font.height
  expect painted == work.cells_drawn * area
  expect copied <= work.cells_moved * area <= copied + painted
  expect (copied > 0) == (work.rows_moved > 0)
  work
}

// How many pixels an update leaves with another pixel's value, and how many with a pen's color.
pub data Writes { copied: Int = 0, painted: Int = 0 }

pub const first_marker = 0x1000_0000

// Shows what an update would really write, whatever it reports, by trying it on a framebuffer in
// which every pixel is different.
pub fn Rig.markers_after(self, grid: Grid) -> List<u32> {
  var screen = copy @screen, pixels = List.filled_by(@pixels.size, at => u32(first_marker + at))
  _ = screen.update(grid, edit pixels, @stride)
  pixels
}

pub fn Rig.writes_for(self, grid: Grid) -> Writes {
  pixels = @markers_after(grid)
  var writes = Writes {}
  for at, pixel in pixels {
    if pixel == first_marker + at { continue }
    is_marker = first_marker <= pixel < first_marker + pixels.size
    if is_marker { writes.copied += 1 } else { writes.painted += 1 }
  }

  writes
}

// What a new screen shows for some text, in a row that it fills.
pub fn pixels_of(font: Font, text: Str, pen: Pen = Pen {}) -> List<u32> {
  var grid = Grid.new(unicode.display_width(text), 1), rig = Rig.blank(font, grid.columns, 1)
  _ = grid.write(0, 0, text, pen)
  _ = rig.update(grid)
  rig.pixels
}

// The columns that have ink in each line of some text.
pub fn inked_columns(font: Font, text: Str, style: Style) -> List<List<Int>> {
  pixels = pixels_of(font, text, Pen { foreground: 1, background: 0, style })
  pixels.chunks(pixels.size / font.height)
    .map(line => List.filled_by(line.size, x => Int(x)).filter(x => line[x] == 1))
}
