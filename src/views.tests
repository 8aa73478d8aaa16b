import ./cells { Pen, Style }
import ./cursors { CursorShape }
import ./fonts { Font }
import ./plain { unwritten }
import ./screens { Screen, Work }

const white = Pen {}.foreground
const black = Pen {}.background

// A screen that has shown its grid. `expected` starts as the pixels that this left.
type Rig { grid: Grid, screen: Screen, stride: Size, pixels: List<u32>, expected: List<u32> }

fn Rig.showing(take grid: Grid, take font: Font) -> Rig {
  stride = grid.columns * font.width
  var pixels = List.filled(stride * grid.rows() * font.height, unwritten), screen = Screen.new(font)
  _ = screen.update(grid, edit pixels, stride)
  Rig { grid, screen, stride, expected: copy pixels, pixels }
}

// Has "aa日" in row 1. The "a" has ink in its left four columns, and the "日" in its top line.
fn Rig.new() -> Rig {
  var font = Font.new(8, 16), grid = Grid.new(80, 24)
  font.add('a', [0xf0; 16])
  font.add_wide('日', List.filled_by(32, at => if at < 2 { u8(0xff) } else { 0 }))
  _ = grid.write(0, 1, "aa日")
  Rig.showing(grid, font)
}

// Returns how many cells an update draws.
fn Rig.update(edit self) -> Int {
  work = @screen.update(@grid, edit @pixels, @stride)
  expect work == Work { cells_drawn: work.cells_drawn }
  work.cells_drawn
}

fn Rig.set(edit self, column: Size, row: Size, shape: CursorShape) -> Int {
  @grid.set_cursor(column, row, shape)
  @update()
}

// A rectangle's x, y, width and height, and its color.
type Patch = (Size, Size, Size, Size, u32)

// Whether these rectangles have these colors, and every other pixel is as it was at the start.
fn Rig.has_just(self, patches: [Patch]) -> Bool {
  var expected = copy @expected
  for (x, y, width, height, color) in patches {
    for line in y..y + height { expected[line * @stride + x..][..width].fill(color) }
  }

  @pixels == expected
}

test "a block is drawn once, and hiding it puts its cell back" {
  var rig = Rig.new()
  expect rig.set(5, 0, :block) == 1
  expect rig.has_just([(40, 0, 8, 16, white)])
  expect rig.set(5, 0, :block) == 0
  rig.grid.hide_cursor()
  expect rig.update() == 1
  expect rig.has_just([])
}

test "a block swaps a letter's colors, and leaves its row as it was" {
  var rig = Rig.new()
  expect rig.set(0, 1, :block) == 1
  expect rig.has_just([(0, 16, 4, 16, black), (4, 16, 4, 16, white)])
  expect rig.grid.row(1) == Rig.new().grid.row(1)
  expect rig.set(1, 1, :block) == 2
  expect rig.has_just([(8, 16, 4, 16, black), (12, 16, 4, 16, white)])
}

test "an underline and a bar are strips along a cell's edges" {
  var rig = Rig.new()
  expect rig.set(5, 0, :underline) == 1
  expect rig.has_just([(40, 14, 8, 2, white)])
  expect rig.set(5, 0, :bar) == 1
  expect rig.has_just([(40, 0, 2, 16, white)])
  expect rig.set(0, 1, :bar) == 2
  expect rig.has_just([(0, 16, 8, 16, black), (2, 16, 2, 16, white)])
}

test "a block or an underline on either half of a wide character covers both" {
  var rig = Rig.new()
  expect rig.set(3, 1, :block) == 2
  expect rig.has_just([(16, 16, 16, 1, black), (16, 17, 16, 15, white)])
  expect rig.set(2, 1, :block) == 0
  expect rig.set(2, 1, :underline) == 2
  expect rig.has_just([(16, 30, 16, 2, white)])
  expect rig.set(3, 1, :underline) == 0
}

test "a bar on either half of a wide character is in its left cell alone" {
  var rig = Rig.new()
  expect rig.set(3, 1, :bar) == 1
  expect rig.has_just([(16, 16, 2, 1, black), (16, 17, 2, 15, white)])
  expect rig.set(2, 1, :bar) == 0
}

test "a block over an inverse letter looks like a plain one" {
  var rig = Rig.new()
  _ = rig.set(5, 0, :block)
  rig.grid.put(5, 0, 'a', Pen { style: Style { inverse: true } })
  expect rig.update() == 1
  expect rig.has_just([(40, 0, 4, 16, white), (44, 0, 4, 16, black)])
}

test "a cursor just past the last column shows as it would on the last cell" {
  var rig = Rig.new()
  expect rig.set(80, 0, :block) == 1
  expect rig.has_just([(632, 0, 8, 16, white)])
  expect rig.grid.cursor == Cursor { column: 80, row: 0, shape: :block }
  expect rig.set(79, 0, :block) == 0
  rig.grid.put_wide(78, 0, '日')
  expect rig.set(80, 0, :bar) == 2
  expect rig.has_just([(626, 0, 14, 1, white), (624, 1, 2, 15, white)])
}

test "a strip's thickness follows the cell's size" {
  var rig = Rig.showing(Grid.new(80, 24), Font.new(16, 32))
  expect rig.set(0, 0, :underline) == 1
  expect rig.has_just([(0, 28, 16, 4, white)])
}

test "a strip is cut off at the cell's edge" {
  var rig = Rig.showing(Grid.new(80, 24), Font.new(1, 1))
  at = each(0, 1)
  expect rig.set(at, at, each(CursorShape.all)) == 1
  expect rig.has_just([(at, at, 1, 1, white)])
}

test "the cursor shrinks when its wide character is overwritten" {
  var rig = Rig.new()
  _ = rig.set(3, 1, :block)
  rig.grid.put(2, 1, ' ')
  expect rig.update() == 2
  expect rig.has_just([(16, 16, 8, 16, black), (24, 16, 8, 16, white)])
}

test "a full redraw has the cursor" {
  var rig = Rig.new()
  rig.screen.invalidate()
  expect rig.set(5, 0, :bar) == 80 * 24
  expect rig.has_just([(40, 0, 2, 16, white)])
  expect rig.update() == 0
}

test "the cursor can't be seen on a cell whose two colors are the same" {
  var rig = Rig.showing(Grid.new(3, 2, Pen { foreground: 5, background: 5 }), Font.new(8, 16))
  expect rig.set(1, 1, each(CursorShape.all)) == 1
  expect rig.has_just([])
}

test "a cursor in a row with no cells shows nowhere" {
  var rig = Rig.showing(Grid.new(0, 2), Font.new(8, 16))
  expect rig.set(0, 1, each(CursorShape.all)) == 0
}
