// Which rows are found to have moved, and whether they're copied or drawn.
import random
import ../grids { Grid }
import ../moves { Costs }
import ../screens { Work }
import ../testing/plain { grid_of }
import ../testing/rigs { Rig, Setup, Writes, cheap_moves, dots }

// The work of going from one screen to another. Rows are separated by slashes.
fn work_between(before: Str, after: Str) -> (Int, Int, Int) {
  var rig = Rig.showing(grid_of(before.split('/').list()))
  work = rig.show(grid_of(after.split('/').list()))
  (work.rows_moved, work.cells_moved, work.cells_drawn)
}

test work_between {
  "abc/def/ghi/jkl", "def/ghi/jkl/mno" => (3, 9, 3)  // Up.
  "abc/def/ghi/jkl", "mno/pqr/abc/def" => (2, 6, 6)  // Down.
  "abc/def/ghi/jkl", "def/mno/pqr/ghi" => (2, 6, 6)  // Both ways at once.
  "abc/def/ghi/jkl", "abc/abc/abc/abc" => (3, 9, 0)  // One row to many.
  "abc/def/ghi/jkl", "jkl/def/ghi/abc" => (1, 3, 3)  // A swap.
  "abcde/fghij", "fgxij/klmno"         => (1, 5, 6)  // A row that was edited as it moved.
  "abc│uv/def│wx", "def│uv/ghi│wx"     => (1, 3, 3)  // One pane.
  "abcd/日本", "日本/efgh"             => (1, 4, 4)
  "a/b/c", "b/c/d"                     => (2, 2, 1)
  "abc/def", "ghi/jkl"                 => (0, 0, 6)
}

test "the costs decide whether a scroll is moved or drawn" {
  (before, after) = (grid_of(["abcdef", "ghijkl"]), grid_of(["ghijkl", "mnopqr"]))
  var quick = Rig.showing(before, Costs { draw_cell: 4, move_cell: 3, move_row: 5 })
  var slow = Rig.showing(before, Costs { draw_cell: 4, move_cell: 3, move_row: 6 })
  expect quick.show(after) == Work { cells_drawn: 6, cells_moved: 6, rows_moved: 1 }
  expect slow.show(after) == Work { cells_drawn: 12 }
}

test "a moved row's pixels are copied, and not drawn again" {
  var rig = Rig.showing(grid_of(["abc", "def"]))
  rig.pixels[2 * rig.stride] = 77
  _ = rig.update(grid_of(["def", "ghi"]))
  expect rig.pixels[0] == 77
}

test "text that scrolls up over blank rows is copied" {
  var grid = grid_of(["", "", "a".repeat(70), "b".repeat(70)])
  rig = Rig.showing(grid, Costs {}, dots)
  grid.scroll(0, 4, 2)
  expect rig.writes_for(grid) == Writes { copied: 140, painted: 140 }
}

test "when a short line and a long one trade places, the long one is copied" {
  (short, long) = ("a".repeat(20), "b".repeat(70))
  rig = Rig.showing(grid_of([short, long]), Costs {}, dots)
  expect rig.writes_for(grid_of([long, short])) == Writes { copied: 70, painted: 70 }
}

test "a line is copied over one that has more to erase further right" {
  (line, note) = ("a".repeat(30), "x".repeat(40))
  rig = Rig.showing(grid_of(["b".repeat(30).pad_end(80) + note, line]), Costs {}, dots)
  var next = Grid.new(120, 2)
  _ = next.write(0, 0, line)
  _ = next.write(0, 1, line)
  expect rig.writes_for(next) == Writes { copied: 30, painted: 40 }
}

// A row of two panes, which are 50 and 30 columns wide.
fn panes(left: Str, right: Str) -> Text { left.repeat(50) + right.repeat(30) }

test "when two panes scroll by different amounts, one is moved and the other is drawn" {
  var rig =
    Rig.showing(grid_of([panes("a", "p"), panes("b", "q"), panes("c", "r")]), Costs {}, dots)
  expect rig.show(grid_of([panes("b", "r"), panes("c", "s"), panes("d", "t")]))
    == Work { cells_drawn: 140, cells_moved: 100, rows_moved: 2 }
}

test "where lines repeat, a scroll may draw a row that it could have moved" {
  var grid = Grid.new(80, 4)
  for row, char in "abba".char_list() { grid.fill(0, row, 60, char) }
  var rig = Rig.showing(grid, Costs {}, dots)
  grid.scroll(0, 4, 2)
  expect rig.show(grid) == Work { cells_drawn: 180, cells_moved: 60, rows_moved: 1 }
}

// The work of closing a side pane while the text scrolls up by a row. Each row that has letters
// ends in `edge`, and the bottom row doesn't change.
fn closing_work(edge: Str, bottom: Str) -> Work {
  var before = Grid.new(80, 24), after = Grid.new(80, 24)
  for row in 0..23 {
    text = "{Char(u8('a' + row))}".repeat(30)
    _ = before.write(0, row, text.pad_end(80 - edge.size, '#') + edge)
    if row > 0 {
      _ = after.write(0, row - 1, text.pad_end(80 - edge.size) + edge)
    }
  }

  _ = before.write(0, 23, bottom)
  _ = after.write(0, 23, bottom)
  var rig = Rig.showing(before, Costs {}, dots)
  rig.show(after)
}

test closing_work {
  "", ""  => Work { cells_drawn: 1180, cells_moved: 660, rows_moved: 22 }
  "", "$" => Work { cells_drawn: 1180, cells_moved: 660, rows_moved: 22 }
  "|", "" => Work { cells_drawn: 1158, cells_moved: 660, rows_moved: 22 }
}

test "the band in which a blank end starts doesn't outweigh a band of text" {
  // A band is 15 cells. The second row has the next one of the wanted row, but could only copy its
  // ";".
  (line, other) = ("a".repeat(15) + ";", "b".repeat(15) + ";")
  (top, source) = (other.pad_end(480, '#'), line.pad_end(480, '#'))
  var rig = Rig.showing(grid_of([top, other, source]), Costs {}, dots)
  expect rig.show(grid_of([line.pad_end(479) + each(" ", "|"), other, source]))
    == Work { cells_drawn: 464, cells_moved: 15, rows_moved: 1 }
}

test "a long scroll is found on every frame, with the default costs" {
  var grid = Grid.new(70, 8)
  var rig = Rig.showing(grid, Costs {}, Setup { width: 1 })
  for frame in 0..20 {
    grid.scroll(0, 8, 1)

    // No two lines have the same letter in a column, so whole rows are worth moving.
    for column in 0..70 {
      grid.put(column, 7, Char(u8('a' + (frame + column * column) % 26)))
    }

    work = rig.show(grid)
    if frame >= 8 {
      expect work == Work { cells_drawn: 70, cells_moved: 490, rows_moved: 7 }
    }
  }
}

// Lines of these lengths, from the one at `top` on. No two have the same letter in a column.
fn page_of(lengths: [Int], top: Size, height: Size) -> Grid {
  var grid = Grid.new(70, height)
  for row in 0..height {
    for column in 0..lengths[top + row] {
      grid.put(column, row, Char(u8('a' + (top + row + column * column) % 26)))
    }
  }

  grid
}

test "any scroll copies just the lines that are cheaper to copy than to draw" (
  seed: u64,
  is_up: Bool,
  is_cheap: Bool,
) {
  var rng = random.new(seed)
  costs = if is_cheap { cheap_moves } else { Costs {} }
  height = rng.between(2, 13)
  distance = rng.between(1, height - 1)

  // Half of the lines are blank.
  lengths = List.filled_by(height + distance, _ => rng.below(2) * rng.between(1, 70))
  (top, next_top) = if is_up { (0, distance) } else { (distance, 0) }

  on_both_pages = lengths[distance..height]
  worth_copying = on_both_pages.filter(
    length => length * costs.move_cell + costs.move_row < length * costs.draw_cell
  )
  rig = Rig.showing(page_of(lengths, top, height), costs, dots)
  expect rig.writes_for(page_of(lengths, next_top, height)).copied == worth_copying.sum()
}

type WideColumns = Int where 40 <= it <= 700

// Whatever blanks the other rows have, none of them has any of a row's letters.
test "any scroll is found as a side pane closes, whichever rows are blank or short" (
  width: WideColumns,
  seed: u64,
  is_up: Bool,
  has_edge: Bool,
) {
  var rng = random.new(seed)
  height = rng.between(2, 10)
  distance = rng.between(1, height - 1)
  (top, next_top) = if is_up { (0, distance) } else { (distance, 0) }

  // A line that has letters fills a band, and is worth copying.
  shortest = max(13, width.ceil_div(32))
  lengths =
    List.filled_by(height + distance, _ => min(rng.below(3), 1) * rng.between(shortest, width / 2))
  var before = Grid.new(width, height), after = Grid.new(width, height)
  for row in 0..height {
    write_beside_pane(edit before, row, top + row, lengths[top + row], '#', has_edge)
    write_beside_pane(edit after, row, next_top + row, lengths[next_top + row], ' ', has_edge)
  }

  rig = Rig.showing(before, Costs {}, dots)
  expect rig.writes_for(after).copied == lengths[distance..height].sum()
}

// Writes a line of its own letter, and then the pane. One with no letters is blank, or a prompt.
fn write_beside_pane(
  edit grid: Grid,
  row: Size,
  number: Int,
  length: Size,
  pane: Char,
  has_edge: Bool,
) {
  if length == 0 { return grid.fill(0, row, number % 2, '$') }
  grid.fill(0, row, length, Char(u8('a' + number)))
  grid.fill(length, row, grid.columns - length, pane)
  if has_edge { grid.put(grid.columns - 1, row, '|') }
}
