// A row's blank end is filled in and never copied, whichever calls made it.
import random { Rng }
import ../cells { Pen }
import ../grids { Grid }
import ../moves { Costs }
import ../screens { Work }
import ../testing/edits { pens }
import ../testing/plain { grid_of }
import ../testing/plain_screens { plain_text_end }
import ../testing/rigs { Rig, Writes, dots, first_marker }

test "the spaces at the end of a moved row are filled in, and count as drawn" {
  var rig = Rig.showing(grid_of(["abcdef", "ghi"]))
  rig.pixels[2 * rig.stride + 5 * 5] = 77
  work = rig.update(grid_of(["ghi", "jklmno"]))
  expect work == Work { cells_drawn: 9, cells_moved: 3, rows_moved: 1 }
  expect not rig.pixels.has(77)
}

test "the text of a moved row is only copied if that pays without its spaces" {
  // By the default costs, copying 12 cells costs just what drawing them does.
  text = "a".repeat(each(1, 12, 13))
  var rig = Rig.showing(grid_of(["x".repeat(40), text]), Costs {})
  rig.pixels[2 * rig.stride] = 77
  work = rig.update(grid_of([text, "y".repeat(40)]))
  moved = if text.size > 12 { text.size } else { 0 }
  expect work == Work { cells_drawn: 80 - moved, cells_moved: moved, rows_moved: Int(moved > 0) }
  expect rig.pixels.has(77) == (text.size > 12)
}

test "clearing the screen is reported as drawing, though a row was blank already" {
  var rig = Rig.showing(grid_of(["a".repeat(80), "b".repeat(80), ""]), Costs {})
  expect rig.show(Grid.new(80, 3)) == Work { cells_drawn: 160 }
}

const blue = Pen { background: 0xff00_00ff }

// One row of an 80 by 24 page, which has twelve lines of 60 letters from the row `top` on.
fn page_line(top: Size, row: Size) -> Text {
  if top <= row < top + 12 { "{Char(u8('a' + row - top))}".repeat(60) } else { "" }
}

fn write_padded_page(edit grid: Grid, top: Size) {
  for row in 0..24 { _ = grid.write(0, row, page_line(top, row).pad_end(80)) }
}

fn put_padded_page(edit grid: Grid, top: Size) {
  for row in 0..24 {
    for column, char in page_line(top, row).pad_end(80).char_list() { grid.put(column, row, char) }
  }
}

// Expects a page's letters to be copied up by twelve rows, and nothing else to be.
fn Rig.expect_page_to_move(edit self, grid: Grid) {
  markers = @markers_after(grid)
  for row in 0..12 {
    for column in 0..60 {
      expect markers[row * @stride + column] == first_marker + (row + 12) * @stride + column
    }
  }

  expect @writes_for(grid) == Writes { copied: 720, painted: 720 }
  expect @show(grid) == Work { cells_drawn: 720, cells_moved: 720, rows_moved: 12 }
}

test "lines that are padded by write have their letters copied" {
  var grid = Grid.new(80, 24)
  write_padded_page(edit grid, 12)
  var rig = Rig.showing(grid, Costs {}, dots)
  write_padded_page(edit grid, 0)
  rig.expect_page_to_move(grid)
}

test "lines that have a put for every cell have their letters copied" {
  var grid = Grid.new(80, 24)
  put_padded_page(edit grid, 12)
  var rig = Rig.showing(grid, Costs {}, dots)
  put_padded_page(edit grid, 0)
  rig.expect_page_to_move(grid)
}

test "clearing padded lines copies nothing" {
  var grid = Grid.new(80, 24)
  write_padded_page(edit grid, 0)
  var rig = Rig.showing(grid, Costs {}, dots)
  for row in 0..24 { _ = grid.write(0, row, " ".repeat(80)) }
  expect rig.writes_for(grid) == Writes { painted: 720 }
  expect rig.show(grid) == Work { cells_drawn: 720 }
}

test "lines on a filled background have their letters copied" {
  var grid = Grid.new(80, 24)
  for row in 0..24 {
    grid.fill(0, row, 80, ' ', blue)
    _ = grid.write(0, row, page_line(12, row), blue)
  }

  var rig = Rig.showing(grid, Costs {}, dots)
  grid.scroll(0, 24, 12, blue)
  rig.expect_page_to_move(grid)
}

test "spaces in another pen than the blank end's are moved as text" {
  var grid = Grid.new(80, 2)
  _ = grid.write(0, 1, "a".repeat(60))
  _ = grid.write(60, 1, " ".repeat(10), blue)
  _ = grid.write(70, 1, " ".repeat(10))
  var rig = Rig.showing(grid, Costs {}, dots)
  grid.scroll(0, 2, 1)
  expect rig.show(grid) == Work { cells_drawn: 70, cells_moved: 70, rows_moved: 1 }
}

test "a blank end is filled in, though another row has blanks there before more text" {
  clock = "12:00".pad_start(80)
  var rig = Rig.showing(grid_of(["a".repeat(70), clock]), Costs {}, dots)
  expect rig.writes_for(grid_of(["", clock])) == Writes { painted: 70 }
  expect rig.show(grid_of(["", clock])) == Work { cells_drawn: 70 }
}

// Makes any call on the second of two rows, most often with a space, and near the row's end.
fn edit_second_row(edit grid: Grid, edit rng: Rng) {
  (char, pen) = ([' ', ' ', ' ', '\u{a0}', 'a', '日'][rng.below(6)], pens[rng.below(pens.size)])
  column = max(rng.below(grid.columns), rng.below(grid.columns))
  room = grid.columns - column
  count = min(room, rng.between(0, 2 * room))
  match rng.below(9) {
    0 | 1 => grid.put(column, 1, char, pen)
    2 | 3 => if room >= 2 { grid.put_wide(column, 1, char, pen) }
    4 | 5 => grid.fill(column, 1, count, char, pen)
    6 | 7 => { _ = grid.write(column, 1, "{char}" + " ".repeat(count), pen) }
    else => grid.scroll(1, 2, 1, pen)
  }
}

test "any row is copied just as far as its blank end" (seed: u64) {
  var rng = random.new(seed), grid = Grid.new(rng.between(1, 40), 2, pens[rng.below(pens.size)])
  grid.fill(0, 0, grid.columns, 'z')

  // With these costs, every cell that may be copied over the first row is worth copying.
  var rig = Rig.showing(grid, Costs { move_row: 0 }, dots)
  for _ in 0..20 {
    edit_second_row(edit grid, edit rng)
    _ = rig.show(grid)
    var next = copy grid
    next.scroll(0, 2, 1)
    expect rig.writes_for(next).copied == plain_text_end(grid.row(1))
  }
}
