// How the cursor looks, which cells it has drawn, and what it does to moves.
import ../cells { Pen, Style }
import ../cursors { Cursor, CursorShape }
import ../fonts { Font }
import ../grids { Grid }
import ../moves { Costs }
import ../screens { Work }
import ../testing/edits { CursorColumn, Price, Row, count_differences }
import ../testing/plain { grid_of }
import ../testing/rigs { Rig, dots }

const white = Pen {}.foreground
const black = Pen {}.background

// A grid that has been shown, and the pixels that this left.
type Scene { grid: Grid, rig: Rig, first_pixels: List<u32> }

fn Scene.of(take grid: Grid, font: Font) -> Scene {
  var rig = Rig.blank(font, grid.columns, grid.rows())
  _ = rig.update(grid)
  Scene { grid, first_pixels: copy rig.pixels, rig }
}

// Has "aa日" in row 1. The "a" has ink in its left four columns, and the "日" in its top line.
fn Scene.new() -> Scene {
  var font = Font.new(8, 16), grid = Grid.new(80, 24)
  font.add('a', [0xf0; 16])
  font.add_wide('日', List.filled_by(32, at => if at < 2 { u8(0xff) } else { 0 }))
  _ = grid.write(0, 1, "aa日")
  Scene.of(grid, font)
}

// Returns how many cells an update draws.
fn Scene.update(edit self) -> Int {
  work = @rig.update(@grid)
  expect work == Work { cells_drawn: work.cells_drawn }
  work.cells_drawn
}

fn Scene.set(edit self, column: Size, row: Size, shape: CursorShape) -> Int {
  @grid.set_cursor(column, row, shape)
  @update()
}

// A rectangle's x, y, width and height, and its color.
type Patch = (Size, Size, Size, Size, u32)

// Whether these rectangles have these colors, and every other pixel is as it was at the start.
fn Scene.has_just(self, patches: [Patch]) -> Bool {
  var expected = copy @first_pixels
  for (x, y, width, height, color) in patches {
    for line in y..y + height { expected[line * @rig.stride + x..][..width].fill(color) }
  }

  @rig.pixels == expected
}

test "a block is drawn once, and hiding it puts its cell back" {
  var scene = Scene.new()
  expect scene.set(5, 0, :block) == 1
  expect scene.has_just([(40, 0, 8, 16, white)])
  expect scene.set(5, 0, :block) == 0
  scene.grid.hide_cursor()
  expect scene.update() == 1
  expect scene.has_just([])
}

test "a block swaps a letter's colors, and leaves its row as it was" {
  var scene = Scene.new()
  expect scene.set(0, 1, :block) == 1
  expect scene.has_just([(0, 16, 4, 16, black), (4, 16, 4, 16, white)])
  expect scene.grid.row(1) == Scene.new().grid.row(1)
  expect scene.set(1, 1, :block) == 2
  expect scene.has_just([(8, 16, 4, 16, black), (12, 16, 4, 16, white)])
}

test "an underline and a bar lie along a cell's edges" {
  var scene = Scene.new()
  expect scene.set(5, 0, :underline) == 1
  expect scene.has_just([(40, 14, 8, 2, white)])
  expect scene.set(5, 0, :bar) == 1
  expect scene.has_just([(40, 0, 2, 16, white)])
  expect scene.set(0, 1, :bar) == 2
  expect scene.has_just([(0, 16, 8, 16, black), (2, 16, 2, 16, white)])
}

test "a block or an underline on either half of a wide character covers both" {
  var scene = Scene.new()
  expect scene.set(3, 1, :block) == 2
  expect scene.has_just([(16, 16, 16, 1, black), (16, 17, 16, 15, white)])
  expect scene.set(2, 1, :block) == 0
  expect scene.set(2, 1, :underline) == 2
  expect scene.has_just([(16, 30, 16, 2, white)])
  expect scene.set(3, 1, :underline) == 0
}

test "a bar on either half of a wide character is in its left cell alone" {
  var scene = Scene.new()
  expect scene.set(3, 1, :bar) == 1
  expect scene.has_just([(16, 16, 2, 1, black), (16, 17, 2, 15, white)])
  expect scene.set(2, 1, :bar) == 0
}

test "a block over an inverse letter looks like a plain one" {
  var scene = Scene.new()
  _ = scene.set(5, 0, :block)
  scene.grid.put(5, 0, 'a', Pen { style: Style { inverse: true } })
  expect scene.update() == 1
  expect scene.has_just([(40, 0, 4, 16, white), (44, 0, 4, 16, black)])
}

test "a cursor just past the last column shows as it would on the last cell" {
  var scene = Scene.new()
  expect scene.set(80, 0, :block) == 1
  expect scene.has_just([(632, 0, 8, 16, white)])
  expect scene.grid.cursor == Cursor { column: 80, row: 0, shape: :block }
  expect scene.set(79, 0, :block) == 0
  scene.grid.put_wide(78, 0, '日')
  expect scene.set(80, 0, :bar) == 2
  expect scene.has_just([(626, 0, 14, 1, white), (624, 1, 2, 15, white)])
}

test "an underline's thickness follows the cell's size" {
  var scene = Scene.of(Grid.new(80, 24), Font.new(16, 32))
  expect scene.set(0, 0, :underline) == 1
  expect scene.has_just([(0, 28, 16, 4, white)])
}

test "a cursor is cut off at the cell's edge" {
  var scene = Scene.of(Grid.new(80, 24), Font.new(1, 1))
  at = each(0, 1)
  expect scene.set(at, at, each(CursorShape.all)) == 1
  expect scene.has_just([(at, at, 1, 1, white)])
}

test "the cursor shrinks when its wide character is overwritten" {
  var scene = Scene.new()
  _ = scene.set(3, 1, :block)
  scene.grid.put(2, 1, ' ')
  expect scene.update() == 2
  expect scene.has_just([(16, 16, 8, 16, black), (24, 16, 8, 16, white)])
}

test "a full redraw has the cursor" {
  var scene = Scene.new()
  scene.rig.screen.invalidate()
  expect scene.set(5, 0, :bar) == 80 * 24
  expect scene.has_just([(40, 0, 2, 16, white)])
  expect scene.update() == 0
}

test "the cursor can't be seen on a cell whose two colors are the same" {
  var scene = Scene.of(Grid.new(3, 2, Pen { foreground: 5, background: 5 }), Font.new(8, 16))
  expect scene.set(1, 1, each(CursorShape.all)) == 1
  expect scene.has_just([])
}

test "a cursor in a row with no cells shows nowhere" {
  var scene = Scene.of(Grid.new(0, 2), Font.new(8, 16))
  expect scene.set(0, 1, each(CursorShape.all)) == 0
}

test "a cursor in a blank end doesn't make it text" {
  // Both rows' blank ends would be worth copying, were they text.
  var grid = grid_of(["x".repeat(80), "a".repeat(20)])
  (column, shape) = (each(20, 50, 79, 80), each(CursorShape.all))
  grid.set_cursor(column, 1, shape)
  var rig = Rig.showing(grid, Costs {}, dots), next = grid_of(["a".repeat(20), "y".repeat(80)])
  next.set_cursor(column, 0, shape)
  expect rig.show(next) == Work { cells_drawn: 140, cells_moved: 20, rows_moved: 1 }
}

test "a cursor in a blank end doesn't let it be copied into a longer row" {
  var grid = grid_of(["x".repeat(80), "a".repeat(20)])
  grid.set_cursor(each(20, 50, 80), 1, :block)
  var rig = Rig.showing(grid, Costs {}, dots)
  next = grid_of(["a".repeat(20).pad_end(79) + "z", "y".repeat(80)])
  expect rig.show(next) == Work { cells_drawn: 140, cells_moved: 20, rows_moved: 1 }
}

test "a cursor that stays while its row scrolls leaves no trace" {
  var grid = grid_of(["a".repeat(60), "b".repeat(60), "c".repeat(60)])
  grid.set_cursor(30, 1, each(CursorShape.all))
  var rig = Rig.showing(grid, Costs {})
  grid.scroll(0, 3, 1)
  expect rig.show(grid) == Work { cells_drawn: 62, cells_moved: 120, rows_moved: 2 }
}

test "a cursor that scrolls with its row is copied with it" {
  var grid = grid_of(["a".repeat(60), "b".repeat(60), "c".repeat(60)])
  grid.set_cursor(30, 1, :block)
  var rig = Rig.showing(grid, Costs {})
  grid.scroll(0, 3, 1)
  grid.set_cursor(30, 0, :block)
  expect rig.show(grid) == Work { cells_drawn: 60, cells_moved: 120, rows_moved: 2 }
}

test "a cursor that goes to an equal row is drawn, even if copying is free" {
  var grid = grid_of(["a日b", "a日b", "a日b"])
  grid.set_cursor(1, 0, :block)
  var rig = Rig.showing(grid, Costs { move_cell: 0, move_row: 0 })
  grid.set_cursor(2, 1, :block)
  expect rig.show(grid) == Work { cells_drawn: 4 }
}

test "when only the cursor changes, just its cells are drawn, whatever the costs" (
  cursors: List<(CursorColumn, Row, CursorShape)?>,
  move_cell: Price,
  move_row: Price,
) {
  var grid = grid_of("a日本b/a日本b/a日本b///abcdefg日/abcdefg日/x/x".split('/').list())
  var rig = Rig.showing(grid, Costs { draw_cell: 9, move_cell, move_row }, dots)
  for cursor in cursors {
    before = copy grid
    if cursor is some((column, row, shape)) {
      grid.set_cursor(column, row, shape)
    } else {
      grid.hide_cursor()
    }

    expect rig.show(grid) == Work { cells_drawn: count_differences(before, grid) }
  }
}
