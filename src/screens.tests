import ./cells { Pen, Style }
import ./fonts { CellSide }
import ./plain { grid_of, noise_font, redrawn, unwritten }

// A screen and its framebuffer, which has a margin to the right of the grid and below it.
type Rig { font: Font, screen: Screen, pixels: List<u32>, stride: Size }

fn Rig.new(grid: Grid, width: CellSide = 5, height: CellSide = 2) -> Rig {
  font = noise_font(width, height)
  stride = grid.columns * width + 3
  pixels = List.filled(stride * (grid.rows() * height + 1), unwritten)
  var rig = Rig { font, screen: Screen.new(font), pixels, stride }
  expect rig.show(grid).cells_drawn == grid.columns * grid.rows()
  rig
}

// Updates the screen, and expects the pixels of a full redraw, with the margin untouched.
fn Rig.show(edit self, grid: Grid) -> Work {
  work = @screen.update(grid, edit @pixels, @stride)
  expect @pixels == redrawn(@font, grid, @pixels.size, @stride)
  work
}

// Counts the pixels that an update would draw or copy into, by trying it on a blank framebuffer
// in which every pixel is different.
fn Rig.count_writes(self, grid: Grid) -> Int {
  var screen = copy @screen, pixels = List.filled_by(@pixels.size, at => u32(0x1000_0000 + at))
  _ = screen.update(grid, edit pixels, @stride)
  var count = 0
  for at, pixel in pixels { count += Int(pixel != 0x1000_0000 + at) }
  count
}

test "only the cells that changed are written" {
  var rig = Rig.new(grid_of(["abcdef", "ghijkl"]))
  next = grid_of(["xbcdyz", "ghijkl"])
  expect rig.count_writes(next) == 3 * 5 * 2
  expect rig.show(next) == Work { cells_drawn: 3 }
}

test "overwriting half of a wide character clears the other half's pixels" {
  var grid = grid_of(["日本"])
  var rig = Rig.new(grid)
  grid.put(1, 0, 'x')
  expect rig.show(grid).cells_drawn == 2
  expect rig.pixels == Rig.new(grid_of([" x本"])).pixels
}

test "everything is drawn after invalidate, or a change of size or stride" {
  var rig = Rig.new(grid_of(["abc", "def"]))
  rig.pixels.fill(unwritten)
  rig.screen.invalidate()
  expect rig.show(grid_of(["abc", "def"])).cells_drawn == 6
  rig.pixels.fill(unwritten)
  rig.stride -= 1
  expect rig.show(grid_of(["abc", "def"])).cells_drawn == 6
  rig.pixels.fill(unwritten)
  expect rig.show(grid_of(["ab", "de"])).cells_drawn == 4
  rig.pixels.fill(unwritten)
  expect rig.show(grid_of(["ab"])).cells_drawn == 2
}

test "a grid that doesn't fit is refused before anything is written" {
  var screen = Screen.new(noise_font(5, 2)), pixels = List.filled(21, unwritten)
  grid = grid_of(["ab"])
  expect screen.update(grid, edit pixels, each(0, 9, 12, 1 << 56)) fails DoesNotFit {}
  expect screen.update(grid, edit pixels[..20], 11) fails DoesNotFit {}
  expect pixels.all(pixel => pixel == unwritten)
  expect screen.update(grid, edit pixels, 11).cells_drawn == 2
}

test "an empty grid needs no pixels" {
  var screen = Screen.new(noise_font(5, 2)), pixels = List<u32>()
  grid = each(Grid.new(0, 0), Grid.new(0, 3), Grid.new(3, 0))
  expect screen.update(grid, edit pixels, each(0, 7)) == Work {}
}

const columns = 9
const rows = 6
const letters = ['a', 'b', ' ', '日', '本', '┼', '?']

const pens = [
  Pen {},
  Pen { foreground: 1 },
  Pen { background: 2 },
  Pen { style: Style { bold: true, underline: true } },
]

type Column = Int where 0 <= it < columns
type Row = Int where 0 <= it < rows
data Mark { letter: u8, pen: u8 }

type Edit =
  | put(Column, Row, Mark)
  | put_wide(Column, Row, Mark)
  | fill(Column, Column, Row, Mark)
  | scroll(Row, Row, Row, Bool)
  | copy_row(Row, Row)
  | swap_rows(Row, Row)

fn Mark.char(self) -> Char { letters[Int(@letter) % letters.size] }
fn Mark.drawn_with(self) -> Pen { pens[Int(@pen) % pens.size] }

fn copy_row(from: [Cell], edit grid: Grid, row: Size) {
  for column, cell in from {
    match cell.part() {
      :whole => grid.put(column, row, cell.char(), cell.pen())
      :left_half => grid.put_wide(column, row, cell.char(), cell.pen())
      :right_half => {}
    }
  }
}

fn Edit.apply(self, edit grid: Grid) {
  before = copy grid
  match self {
    :put(column, row, mark) => grid.put(column, row, mark.char(), mark.drawn_with())
    :put_wide(column, row, mark) =>
      grid.put_wide(min(column, columns - 2), row, mark.char(), mark.drawn_with())
    :fill(a, b, row, mark) =>
      grid.fill(min(a, b), row, (a - b).abs() + 1, mark.char(), mark.drawn_with())
    :scroll(a, b, distance, is_up) =>
      grid.scroll(min(a, b), max(a, b) + 1, if is_up { distance } else { -distance })
    :copy_row(from, to) => copy_row(before.row(from), edit grid, to)
    :swap_rows(a, b) => {
      copy_row(before.row(a), edit grid, b)
      copy_row(before.row(b), edit grid, a)
    }
  }
}

type Width = Int where 1 <= it <= 12
type Frames = List<List<Edit>> where it.size <= 12

test "any run of frames matches full redraws, and repeating one writes nothing" (
  frames: Frames,
  width: Width,
) {
  var grid = grid_of(["abcdefghi", "日本jklmn", "o日pq本rs", "tuvwxyzab", "cd", "e日本日本"])
  var rig = Rig.new(grid, width)
  for edits in frames {
    for change in edits { change.apply(edit grid) }
    _ = rig.show(grid)
    expect rig.count_writes(grid) == 0
  }
}
