import random { Rng }
import ./boxes { CellSize }
import ./cells { Cell, Pen, Style }
import ./cursors { CursorShape }
import ./ink { slant }
import ./testing/edits {
  CursorColumn, Frames, Price, Row, count_differences, pens, ragged_grid, rebuilt,
}
import ./testing/plain { ascii_font, grid_of, noise_font, unwritten }
import ./testing/plain_reports { carry_out_plainly, plain_report }
import ./testing/plain_screens { plain_text_end, plain_work }
import ./testing/rigs {
  Rig, Setup, Writes, cheap_moves, dots, first_marker, inked_columns, pixels_of,
}
import ./testing/terminals { Columns, Rows, Terminal }

// Has even a small update shared among cores, as those on a large screen are.
pub fn share_every_update(edit screen: Screen) {
  screen.sharing = Sharing { least_update: 0, least_window: 0 }
}

test "only the cells that changed are written" {
  var rig = Rig.showing(grid_of(["abcdef", "ghijkl"]))
  next = grid_of(["xbcdyz", "ghijkl"])
  expect rig.writes_for(next) == Writes { painted: 3 * 5 * 2 }
  expect rig.show(next) == Work { cells_drawn: 3 }
}

test "overwriting half of a wide character clears the other half's pixels" {
  var grid = grid_of(["日本"])
  var rig = Rig.showing(grid)
  grid.put(1, 0, 'x')
  expect rig.show(grid).cells_drawn == 2
  expect rig.pixels == Rig.showing(grid_of([" x本"])).pixels
}

// Its U+FFFD has ink, so a space that was drawn as a missing character would show.
fn font_with_replacement() -> Font {
  var font = ascii_font(8, 16)
  font.add(' ', [0; 16])
  font.add('\u{fffd}', [0x3c; 16])
  font
}

test "spaces that the font lacks are blank, and keep their widths and characters" {
  text = "a\u{a0}b\u{3000}c\u{202f}"
  var grid = Grid.new(10, 1)
  expect grid.write(0, 0, text) == (7, "")
  expect grid.row(0)[1].char() == '\u{a0}'
  expect pixels_of(font_with_replacement(), text + "   ")
    == pixels_of(font_with_replacement(), "a b  c    ")
}

test "a space that the font lacks shows its style" {
  (font, underlined) = (font_with_replacement(), Pen { style: Style { underline: true } })
  expect pixels_of(font, "\u{a0}", underlined) == pixels_of(font, " ", underlined)
  expect pixels_of(font, "\u{3000}", Pen { style: Style { inverse: true } })
    == List.filled(2 * 8 * 16, Pen {}.foreground)
}

test "the Ogham space mark is drawn as any missing character is" {
  expect pixels_of(font_with_replacement(), "\u{1680}")
    == pixels_of(font_with_replacement(), "\u{fffd}")
}

test "a space is drawn by its own glyph if the font has one" {
  var font = font_with_replacement()
  for char in "x\u{a0}".chars { font.add(char, [0x5a; 16]) }
  expect pixels_of(font, "\u{a0}\u{2003}") == pixels_of(font, "x ")
}

const italic = Style { italic: true }

test "a dashed line is solid if its gaps don't fit" {
  (width, expected) = each((8, copy [0, 2, 4, 6][..]), (7, copy [0, 1, 2, 3, 4, 5, 6][..]))
  for y, line in inked_columns(Font.new(width, 16), "┈", Style {}) {
    expect line == if y == 7 { expected } else { [] }
  }
}

test "a border that's set by put_wide is stretched over its two cells" {
  var grid = Grid.new(3, 1), rig = Rig.blank(Font.new(8, 16), 3, 1)
  pen = Pen { foreground: 1, background: 0 }
  grid.put(0, 0, '│', pen)
  grid.put_wide(1, 0, '│', pen)
  _ = rig.update(grid)
  expect rig.pixels == List.filled_by(24 * 16, at => u32(Int([3, 8 + 6, 8 + 7].has(at % 24))))
}

test "a glyph that a .hex text gives twice is drawn by its last line" {
  expect inked_columns(Font.from_hex(8, 1, "0061:80\n0061:01"), "a", Style {}) == [[7]]
}

// How a 6 by 12 "p" with its stem in the left column is drawn, as a glyph in hex.
fn small_p(style: Style) -> Text {
  font = Font.from_hex(6, 12, "0070:00000000f088888888f08080")
  inked_columns(font, "p", style).map(line => line.sum(x => 0x80 >> x).hex(2)).join(" ")
}

test small_p {
  Style {}                           => "00 00 00 00 f0 88 88 88 88 f0 80 80"
  Style { italic: true }             => "00 00 00 00 f0 88 88 88 88 e0 80 80"
  Style { bold: true, italic: true } => "00 00 00 00 f8 cc cc cc cc f0 c0 c0"
}

test "a wide character in italics keeps its ink at its outer edges, and off its neighbors" {
  font = Font.from_hex(6, 12, "65e5:" + "8210".repeat(12))
  for y, line in inked_columns(font, " 日 ", italic) {
    expected = if y <= 2 { [1, 7, 11] } else if y <= 8 { [0, 6, 11] } else { [0, 5, 10] }
    expect line == expected.map(x => 6 + x)
  }
}

test "a stem in a large cell's left column stays whole in italics" {
  lines = inked_columns(Font.from_hex(24, 48, "006c:" + "800000".repeat(48)), "l", italic)
  expect lines.all(line => line.size == 1)
  expect lines[..3].all(line => line[0] == 4)
  expect lines[21..].all(line => line[0] == 0)
}

type LargeSide = Int where 1 <= it <= 40

// Glyphs have little ink, so that a lost pixel shows, and may be stretched or squeezed.
test "italics move each pixel along its line, and no further than the character's edge" (
  width: LargeSide,
  height: LargeSide,
  seed: u64,
  has_wide_glyph: Bool,
  bold: Bool,
) {
  var rng = random.new(seed), font = ascii_font(width, height)
  glyph_width = if has_wide_glyph { 2 * width } else { width }
  var bits = List.filled(glyph_width.ceil_div(8) * height, u8(0))
  for _ in 0..height {
    (x, y) = (rng.between(-2, glyph_width + 1).clamp(0, glyph_width - 1), rng.below(height))
    bits[y * glyph_width.ceil_div(8) + x / 8] |= u8(0x80) >> (x % 8)
  }

  for char in "l日".chars {
    if has_wide_glyph { font.add_wide(char, bits) } else { font.add(char, bits) }
  }

  // Four letters make a run, and the font lacks the é.
  size = CellSize { width, height }
  for text in ["l", "llll", "日", "é"] {
    span = if text == "日" { 2 * width } else { width }
    slanted = inked_columns(font, text, Style { bold, italic: true })
    for y, upright in inked_columns(font, text, Style {}) {
      expect slanted[y].is_empty() == upright.is_empty()
      var expected = Set<Int>()
      for x in upright {
        (left, right) = (x / span * span, x / span * span + span - 1)
        moved = (x + slant(size, y)).clamp(left, right)
        for at in moved..=min(moved + if bold { size.stroke() } else { 0 }, right) {
          expected.add(at)
        }
      }

      expect slanted[y] == expected.keys().sorted()
    }
  }
}

test "everything is drawn after invalidate, or a change of size or stride" {
  var rig = Rig.showing(grid_of(["abc", "def"]))
  rig.pixels.fill(unwritten)
  rig.screen.invalidate()
  expect rig.show(grid_of(["abc", "def"])).cells_drawn == 6
  rig.pixels.fill(unwritten)
  rig.stride -= 1
  expect rig.show(grid_of(["abc", "def"])).cells_drawn == 6
  rig.pixels.fill(unwritten)
  expect rig.show(grid_of(["ab", "de"])).cells_drawn == 4
  rig.pixels.fill(unwritten)
  expect rig.show(grid_of(["ab"])).cells_drawn == 2
}

test "a grid that doesn't fit is refused before anything is written" {
  var screen = Screen.new(noise_font(5, 2)), pixels = List.filled(21, unwritten)
  grid = grid_of(["ab"])
  expect screen.update(grid, edit pixels, each(0, 9, 12, 1 << 56)) fails DoesNotFit {}
  expect screen.update(grid, edit pixels[..20], 11) fails DoesNotFit {}
  expect pixels.all(pixel => pixel == unwritten)
  expect screen.update(grid, edit pixels, 11).cells_drawn == 2
}

test "an empty grid needs no pixels" {
  var screen = Screen.new(noise_font(5, 2)), pixels = List<u32>()
  grid = each(Grid.new(0, 0), Grid.new(0, 3), Grid.new(3, 0))
  expect screen.update(grid, edit pixels, each(0, 7)) == Work {}
}

// The work of going from one screen to another. Rows are separated by slashes.
fn work_between(before: Str, after: Str) -> (Int, Int, Int) {
  var rig = Rig.showing(grid_of(before.split('/').list()))
  work = rig.show(grid_of(after.split('/').list()))
  (work.rows_moved, work.cells_moved, work.cells_drawn)
}

test work_between {
  "abc/def/ghi/jkl", "def/ghi/jkl/mno" => (3, 9, 3)  // Up.
  "abc/def/ghi/jkl", "mno/pqr/abc/def" => (2, 6, 6)  // Down.
  "abc/def/ghi/jkl", "def/mno/pqr/ghi" => (2, 6, 6)  // Both ways at once.
  "abc/def/ghi/jkl", "abc/abc/abc/abc" => (3, 9, 0)  // One row to many.
  "abc/def/ghi/jkl", "jkl/def/ghi/abc" => (1, 3, 3)  // A swap.
  "abcde/fghij", "fgxij/klmno"         => (1, 5, 6)  // A row that was edited as it moved.
  "abc│uv/def│wx", "def│uv/ghi│wx"     => (1, 3, 3)  // One pane.
  "abcd/日本", "日本/efgh"             => (1, 4, 4)
  "a/b/c", "b/c/d"                     => (2, 2, 1)
  "abc/def", "ghi/jkl"                 => (0, 0, 6)
}

test "the costs decide whether a scroll is moved or drawn" {
  (before, after) = (grid_of(["abcdef", "ghijkl"]), grid_of(["ghijkl", "mnopqr"]))
  var quick = Rig.showing(before, Costs { draw_cell: 4, move_cell: 3, move_row: 5 })
  var slow = Rig.showing(before, Costs { draw_cell: 4, move_cell: 3, move_row: 6 })
  expect quick.show(after) == Work { cells_drawn: 6, cells_moved: 6, rows_moved: 1 }
  expect slow.show(after) == Work { cells_drawn: 12 }
}

test "a moved row's pixels are copied, and not drawn again" {
  var rig = Rig.showing(grid_of(["abc", "def"]))
  rig.pixels[2 * rig.stride] = 77
  _ = rig.update(grid_of(["def", "ghi"]))
  expect rig.pixels[0] == 77
}

test "the spaces at the end of a moved row are filled in, and count as drawn" {
  var rig = Rig.showing(grid_of(["abcdef", "ghi"]))
  rig.pixels[2 * rig.stride + 5 * 5] = 77
  work = rig.update(grid_of(["ghi", "jklmno"]))
  expect work == Work { cells_drawn: 9, cells_moved: 3, rows_moved: 1 }
  expect not rig.pixels.has(77)
}

test "the text of a moved row is only copied if that pays without its spaces" {
  // By the default costs, copying 12 cells costs just what drawing them does.
  text = "a".repeat(each(1, 12, 13))
  var rig = Rig.showing(grid_of(["x".repeat(40), text]), Costs {})
  rig.pixels[2 * rig.stride] = 77
  work = rig.update(grid_of([text, "y".repeat(40)]))
  moved = if text.size > 12 { text.size } else { 0 }
  expect work == Work { cells_drawn: 80 - moved, cells_moved: moved, rows_moved: Int(moved > 0) }
  expect rig.pixels.has(77) == (text.size > 12)
}

test "text that scrolls up over blank rows is copied" {
  var grid = grid_of(["", "", "a".repeat(70), "b".repeat(70)])
  rig = Rig.showing(grid, Costs {}, dots)
  grid.scroll(0, 4, 2)
  expect rig.writes_for(grid) == Writes { copied: 140, painted: 140 }
}

test "when a short line and a long one trade places, the long one is copied" {
  (short, long) = ("a".repeat(20), "b".repeat(70))
  rig = Rig.showing(grid_of([short, long]), Costs {}, dots)
  expect rig.writes_for(grid_of([long, short])) == Writes { copied: 70, painted: 70 }
}

test "a line is copied over one that has more to erase further right" {
  (line, note) = ("a".repeat(30), "x".repeat(40))
  rig = Rig.showing(grid_of(["b".repeat(30).pad_end(80) + note, line]), Costs {}, dots)
  var next = Grid.new(120, 2)
  _ = next.write(0, 0, line)
  _ = next.write(0, 1, line)
  expect rig.writes_for(next) == Writes { copied: 30, painted: 40 }
}

// A row of two panes, which are 50 and 30 columns wide.
fn panes(left: Str, right: Str) -> Text { left.repeat(50) + right.repeat(30) }

test "when two panes scroll by different amounts, one is moved and the other is drawn" {
  var rig =
    Rig.showing(grid_of([panes("a", "p"), panes("b", "q"), panes("c", "r")]), Costs {}, dots)
  expect rig.show(grid_of([panes("b", "r"), panes("c", "s"), panes("d", "t")]))
    == Work { cells_drawn: 140, cells_moved: 100, rows_moved: 2 }
}

test "where lines repeat, a scroll may draw a row that it could have moved" {
  var grid = Grid.new(80, 4)
  for row, char in "abba".char_list() { grid.fill(0, row, 60, char) }
  var rig = Rig.showing(grid, Costs {}, dots)
  grid.scroll(0, 4, 2)
  expect rig.show(grid) == Work { cells_drawn: 180, cells_moved: 60, rows_moved: 1 }
}

test "clearing the screen is reported as drawing, though a row was blank already" {
  var rig = Rig.showing(grid_of(["a".repeat(80), "b".repeat(80), ""]), Costs {})
  expect rig.show(Grid.new(80, 3)) == Work { cells_drawn: 160 }
}

const blue = Pen { background: 0xff00_00ff }

// One row of an 80 by 24 page, which has twelve lines of 60 letters from the row `top` on.
fn page_line(top: Size, row: Size) -> Text {
  if top <= row < top + 12 { "{Char(u8('a' + row - top))}".repeat(60) } else { "" }
}

fn write_padded_page(edit grid: Grid, top: Size) {
  for row in 0..24 { _ = grid.write(0, row, page_line(top, row).pad_end(80)) }
}

fn put_padded_page(edit grid: Grid, top: Size) {
  for row in 0..24 {
    for column, char in page_line(top, row).pad_end(80).char_list() { grid.put(column, row, char) }
  }
}

// Expects a page's letters to be copied up by twelve rows, and nothing else to be.
fn Rig.expect_page_to_move(edit self, grid: Grid) {
  markers = @markers_after(grid)
  for row in 0..12 {
    for column in 0..60 {
      expect markers[row * @stride + column] == first_marker + (row + 12) * @stride + column
    }
  }

  expect @writes_for(grid) == Writes { copied: 720, painted: 720 }
  expect @show(grid) == Work { cells_drawn: 720, cells_moved: 720, rows_moved: 12 }
}

test "lines that are padded by write have their letters copied" {
  var grid = Grid.new(80, 24)
  write_padded_page(edit grid, 12)
  var rig = Rig.showing(grid, Costs {}, dots)
  write_padded_page(edit grid, 0)
  rig.expect_page_to_move(grid)
}

test "lines that have a put for every cell have their letters copied" {
  var grid = Grid.new(80, 24)
  put_padded_page(edit grid, 12)
  var rig = Rig.showing(grid, Costs {}, dots)
  put_padded_page(edit grid, 0)
  rig.expect_page_to_move(grid)
}

test "clearing padded lines copies nothing" {
  var grid = Grid.new(80, 24)
  write_padded_page(edit grid, 0)
  var rig = Rig.showing(grid, Costs {}, dots)
  for row in 0..24 { _ = grid.write(0, row, " ".repeat(80)) }
  expect rig.writes_for(grid) == Writes { painted: 720 }
  expect rig.show(grid) == Work { cells_drawn: 720 }
}

test "lines on a filled background have their letters copied" {
  var grid = Grid.new(80, 24)
  for row in 0..24 {
    grid.fill(0, row, 80, ' ', blue)
    _ = grid.write(0, row, page_line(12, row), blue)
  }

  var rig = Rig.showing(grid, Costs {}, dots)
  grid.scroll(0, 24, 12, blue)
  rig.expect_page_to_move(grid)
}

test "spaces in another pen than the blank end's are moved as text" {
  var grid = Grid.new(80, 2)
  _ = grid.write(0, 1, "a".repeat(60))
  _ = grid.write(60, 1, " ".repeat(10), blue)
  _ = grid.write(70, 1, " ".repeat(10))
  var rig = Rig.showing(grid, Costs {}, dots)
  grid.scroll(0, 2, 1)
  expect rig.show(grid) == Work { cells_drawn: 70, cells_moved: 70, rows_moved: 1 }
}

test "a blank end is filled in, though another row has blanks there before more text" {
  clock = "12:00".pad_start(80)
  var rig = Rig.showing(grid_of(["a".repeat(70), clock]), Costs {}, dots)
  expect rig.writes_for(grid_of(["", clock])) == Writes { painted: 70 }
  expect rig.show(grid_of(["", clock])) == Work { cells_drawn: 70 }
}

// The work of closing a side pane while the text scrolls up by a row. Each row that has letters
// ends in `edge`, and the bottom row doesn't change.
fn closing_work(edge: Str, bottom: Str) -> Work {
  var before = Grid.new(80, 24), after = Grid.new(80, 24)
  for row in 0..23 {
    text = "{Char(u8('a' + row))}".repeat(30)
    _ = before.write(0, row, text.pad_end(80 - edge.size, '#') + edge)
    if row > 0 {
      _ = after.write(0, row - 1, text.pad_end(80 - edge.size) + edge)
    }
  }

  _ = before.write(0, 23, bottom)
  _ = after.write(0, 23, bottom)
  var rig = Rig.showing(before, Costs {}, dots)
  rig.show(after)
}

test closing_work {
  "", ""  => Work { cells_drawn: 1180, cells_moved: 660, rows_moved: 22 }
  "", "$" => Work { cells_drawn: 1180, cells_moved: 660, rows_moved: 22 }
  "|", "" => Work { cells_drawn: 1158, cells_moved: 660, rows_moved: 22 }
}

test "the band in which a blank end starts doesn't outweigh a band of text" {
  // A band is 15 cells. The second row has the next one of the wanted row, but could only copy its
  // ";".
  (line, other) = ("a".repeat(15) + ";", "b".repeat(15) + ";")
  (top, source) = (other.pad_end(480, '#'), line.pad_end(480, '#'))
  var rig = Rig.showing(grid_of([top, other, source]), Costs {}, dots)
  expect rig.show(grid_of([line.pad_end(479) + each(" ", "|"), other, source]))
    == Work { cells_drawn: 464, cells_moved: 15, rows_moved: 1 }
}

test "a cursor in a blank end doesn't make it text" {
  // Both rows' blank ends would be worth copying, were they text.
  var grid = grid_of(["x".repeat(80), "a".repeat(20)])
  (column, shape) = (each(20, 50, 79, 80), each(CursorShape.all))
  grid.set_cursor(column, 1, shape)
  var rig = Rig.showing(grid, Costs {}, dots), next = grid_of(["a".repeat(20), "y".repeat(80)])
  next.set_cursor(column, 0, shape)
  expect rig.show(next) == Work { cells_drawn: 140, cells_moved: 20, rows_moved: 1 }
}

test "a cursor in a blank end doesn't let it be copied into a longer row" {
  var grid = grid_of(["x".repeat(80), "a".repeat(20)])
  grid.set_cursor(each(20, 50, 80), 1, :block)
  var rig = Rig.showing(grid, Costs {}, dots)
  next = grid_of(["a".repeat(20).pad_end(79) + "z", "y".repeat(80)])
  expect rig.show(next) == Work { cells_drawn: 140, cells_moved: 20, rows_moved: 1 }
}

test "a cursor that stays while its row scrolls leaves no trace" {
  var grid = grid_of(["a".repeat(60), "b".repeat(60), "c".repeat(60)])
  grid.set_cursor(30, 1, each(CursorShape.all))
  var rig = Rig.showing(grid, Costs {})
  grid.scroll(0, 3, 1)
  expect rig.show(grid) == Work { cells_drawn: 62, cells_moved: 120, rows_moved: 2 }
}

test "a cursor that scrolls with its row is copied with it" {
  var grid = grid_of(["a".repeat(60), "b".repeat(60), "c".repeat(60)])
  grid.set_cursor(30, 1, :block)
  var rig = Rig.showing(grid, Costs {})
  grid.scroll(0, 3, 1)
  grid.set_cursor(30, 0, :block)
  expect rig.show(grid) == Work { cells_drawn: 60, cells_moved: 120, rows_moved: 2 }
}

test "a cursor that goes to an equal row is drawn, even if copying is free" {
  var grid = grid_of(["a日b", "a日b", "a日b"])
  grid.set_cursor(1, 0, :block)
  var rig = Rig.showing(grid, Costs { move_cell: 0, move_row: 0 })
  grid.set_cursor(2, 1, :block)
  expect rig.show(grid) == Work { cells_drawn: 4 }
}

test "a long scroll is found on every frame, with the default costs" {
  var grid = Grid.new(70, 8)
  var rig = Rig.showing(grid, Costs {}, Setup { width: 1 })
  for frame in 0..20 {
    grid.scroll(0, 8, 1)

    // No two lines have the same letter in a column, so whole rows are worth moving.
    for column in 0..70 {
      grid.put(column, 7, Char(u8('a' + (frame + column * column) % 26)))
    }

    work = rig.show(grid)
    if frame >= 8 {
      expect work == Work { cells_drawn: 70, cells_moved: 490, rows_moved: 7 }
    }
  }
}

test "signatures that mislead cost time, but don't spoil the picture" {
  var rig = Rig.showing(grid_of(["abcd", "efgh", "efgz"]))
  rig.screen.signatures.swap(1, 2)
  expect rig.show(grid_of(["efgh", "efgh", "efgz"]))
    == Work { cells_drawn: 1, cells_moved: 3, rows_moved: 1 }
}

// Expects each frame to match a full redraw, to take the plain version's work, to cost no more than
// drawing its changes would, and to write nothing if it's repeated.
fn play(frames: Frames, costs: Costs, setup: Setup) {
  text = "abcdefghi/日本jklmn/o日pq本rs/tuvwxyzab/cd/e日本日本/A ~! 123//┼─ Zero"
  var grid = grid_of(text.split('/').list())
  var rig = Rig.showing(grid, costs, setup)
  for edits in frames {
    before = copy grid
    for change in edits { change.apply(edit grid) }
    expected = plain_work(before, grid, costs)
    work = rig.show(grid)
    expect work == expected
    changed = count_differences(before, grid)
    if work.rows_moved == 0 {
      expect work == Work { cells_drawn: changed }
    } else {
      spent = work.cells_drawn * costs.draw_cell
        + work.cells_moved * costs.move_cell
        + work.rows_moved * costs.move_row
      expect spent < changed * costs.draw_cell
    }

    expect rig.writes_for(grid) == Writes {}
  }
}

test "any run of frames keeps the rules" (frames: Frames, setup: Setup) {
  set_time_limit(120s)
  play(frames, cheap_moves, setup)
}

test "any costs keep the rules" (
  frames: Frames,
  draw_cell: Price,
  move_cell: Price,
  move_row: Price,
) {
  play(frames, Costs { draw_cell, move_cell, move_row }, Setup { width: 2 })
}

test "equal grids have the same pixels copied, whichever calls made them" (frames: Frames) {
  var grid = ragged_grid()
  var rig = Rig.showing(grid, cheap_moves, dots)
  var twin = Rig.showing(rebuilt(grid), cheap_moves, dots)
  for edits in frames {
    for change in edits { change.apply(edit grid) }
    expect rig.markers_after(grid) == twin.markers_after(rebuilt(grid))
    expect rig.show(grid) == twin.show(rebuilt(grid))
  }
}

test "when only the cursor changes, just its cells are drawn, whatever the costs" (
  cursors: List<(CursorColumn, Row, CursorShape)?>,
  move_cell: Price,
  move_row: Price,
) {
  var grid = grid_of("a日本b/a日本b/a日本b///abcdefg日/abcdefg日/x/x".split('/').list())
  var rig = Rig.showing(grid, Costs { draw_cell: 9, move_cell, move_row }, dots)
  for cursor in cursors {
    before = copy grid
    if cursor is some((column, row, shape)) {
      grid.set_cursor(column, row, shape)
    } else {
      grid.hide_cursor()
    }

    expect rig.show(grid) == Work { cells_drawn: count_differences(before, grid) }
  }
}

// Makes any call on the second of two rows, most often with a space, and near the row's end.
fn edit_second_row(edit grid: Grid, edit rng: Rng) {
  (char, pen) = ([' ', ' ', ' ', '\u{a0}', 'a', '日'][rng.below(6)], pens[rng.below(pens.size)])
  column = max(rng.below(grid.columns), rng.below(grid.columns))
  room = grid.columns - column
  count = min(room, rng.between(0, 2 * room))
  match rng.below(9) {
    0 | 1 => grid.put(column, 1, char, pen)
    2 | 3 => if room >= 2 { grid.put_wide(column, 1, char, pen) }
    4 | 5 => grid.fill(column, 1, count, char, pen)
    6 | 7 => { _ = grid.write(column, 1, "{char}" + " ".repeat(count), pen) }
    else => grid.scroll(1, 2, 1, pen)
  }
}

test "any row is copied just as far as its blank end" (seed: u64) {
  var rng = random.new(seed), grid = Grid.new(rng.between(1, 40), 2, pens[rng.below(pens.size)])
  grid.fill(0, 0, grid.columns, 'z')

  // With these costs, every cell that may be copied over the first row is worth copying.
  var rig = Rig.showing(grid, Costs { move_row: 0 }, dots)
  for _ in 0..20 {
    edit_second_row(edit grid, edit rng)
    _ = rig.show(grid)
    var next = copy grid
    next.scroll(0, 2, 1)
    expect rig.writes_for(next).copied == plain_text_end(grid.row(1))
  }
}

// Lines of these lengths, from the one at `top` on. No two have the same letter in a column.
fn page_of(lengths: [Int], top: Size, height: Size) -> Grid {
  var grid = Grid.new(70, height)
  for row in 0..height {
    for column in 0..lengths[top + row] {
      grid.put(column, row, Char(u8('a' + (top + row + column * column) % 26)))
    }
  }

  grid
}

test "any scroll copies just the lines that are cheaper to copy than to draw" (
  seed: u64,
  is_up: Bool,
  is_cheap: Bool,
) {
  var rng = random.new(seed)
  costs = if is_cheap { cheap_moves } else { Costs {} }
  height = rng.between(2, 13)
  distance = rng.between(1, height - 1)

  // Half of the lines are blank.
  lengths = List.filled_by(height + distance, _ => rng.below(2) * rng.between(1, 70))
  (top, next_top) = if is_up { (0, distance) } else { (distance, 0) }

  on_both_pages = lengths[distance..height]
  worth_copying = on_both_pages.filter(
    length => length * costs.move_cell + costs.move_row < length * costs.draw_cell
  )
  rig = Rig.showing(page_of(lengths, top, height), costs, dots)
  expect rig.writes_for(page_of(lengths, next_top, height)).copied == worth_copying.sum()
}

type WideColumns = Int where 40 <= it <= 700

// Whatever blanks the other rows have, none of them has any of a row's letters.
test "any scroll is found as a side pane closes, whichever rows are blank or short" (
  width: WideColumns,
  seed: u64,
  is_up: Bool,
  has_edge: Bool,
) {
  var rng = random.new(seed)
  height = rng.between(2, 10)
  distance = rng.between(1, height - 1)
  (top, next_top) = if is_up { (0, distance) } else { (distance, 0) }

  // A line that has letters fills a band, and is worth copying.
  shortest = max(13, width.ceil_div(32))
  lengths =
    List.filled_by(height + distance, _ => min(rng.below(3), 1) * rng.between(shortest, width / 2))
  var before = Grid.new(width, height), after = Grid.new(width, height)
  for row in 0..height {
    write_beside_pane(edit before, row, top + row, lengths[top + row], '#', has_edge)
    write_beside_pane(edit after, row, next_top + row, lengths[next_top + row], ' ', has_edge)
  }

  rig = Rig.showing(before, Costs {}, dots)
  expect rig.writes_for(after).copied == lengths[distance..height].sum()
}

// Writes a line of its own letter, and then the pane. One with no letters is blank, or a prompt.
fn write_beside_pane(
  edit grid: Grid,
  row: Size,
  number: Int,
  length: Size,
  pane: Char,
  has_edge: Bool,
) {
  if length == 0 { return grid.fill(0, row, number % 2, '$') }
  grid.fill(0, row, length, Char(u8('a' + number)))
  grid.fill(length, row, grid.columns - length, pane)
  if has_edge { grid.put(grid.columns - 1, row, '|') }
}

fn play_session(width: Size, height: Size, frames: Int, seed: u64, costs: Costs, setup: Setup) {
  var terminal = Terminal.new(width, height, seed)
  var rig = Rig.showing(terminal.grid, costs, setup)
  for _ in 0..frames {
    before = copy terminal.grid
    terminal.advance()
    expected = plain_work(before, terminal.grid, costs)
    expect rig.show(terminal.grid) == expected
  }
}

test "a session on a wide terminal takes the plain version's work" {
  set_time_limit(120s)
  play_session(each(240, 320), 20, 12, 5, Costs {}, Setup { width: 1, is_shared: true })
}

test "runs of letters are shared among cores at heights that don't divide evenly" {
  set_time_limit(120s)
  setup = Setup { width: 2, height: each(1, 3, 7, 9, 13, 17, 19), has_ascii: true, is_shared: true }
  play_session(24, 11, 6, 5, cheap_moves, Setup { ..setup, has_margin: each(false, true) })
}

test "a session on any terminal takes the plain version's work" (
  width: Columns,
  height: Rows,
  seed: u64,
  is_cheap: Bool,
  has_ascii: Bool,
  is_shared: Bool,
) {
  costs = if is_cheap { cheap_moves } else { Costs {} }
  play_session(width, height, 5, seed, costs, Setup { width: 1, has_ascii, is_shared })
}

test "a session with cells of any size takes the plain version's work" (seed: u64, setup: Setup) {
  set_time_limit(120s)
  play_session(18, 9, 3, seed, cheap_moves, setup)
}

// Updates the screen with no report, and copies of it with each kind of report. Expects the same
// pixels and work from all of them, the plain version's reports, and a display that keeps up.
fn Rig.show_with_reports(edit self, before: Grid, grid: Grid, limit: Limit) {
  (old_screen, old_pixels) = (copy @screen, copy @pixels)
  second_stride = grid.columns * @font.width + limit % 3
  work = @update(grid)
  for kind in ReportKind.all {
    for most in [none, some(limit)] {
      var screen = copy old_screen, pixels = copy old_pixels, display = copy old_pixels
      (same_work, report) = screen.update_with_report(grid, edit pixels, @stride, kind, most)
      expect same_work == work and pixels == @pixels
      expect (report.copies, report.rectangles)
        == plain_report(before, grid, @font, @costs, kind, most)

      carry_out_plainly(report, pixels, edit display, @stride)
      expect display == pixels

      var second = @with_stride(old_pixels, grid, second_stride)
      report.carry_out(pixels, @stride, edit second, second_stride)
      expect second == @with_stride(pixels, grid, second_stride)
    }
  }
}

// A grid's pixels, in a buffer that has another stride.
fn Rig.with_stride(self, pixels: [u32], grid: Grid, stride: Size) -> List<u32> {
  (width, height) = (grid.columns * @font.width, grid.rows() * @font.height)
  var buffer = List.filled(height * stride, unwritten)
  for y in 0..height {
    buffer[y * stride..][..width].copy_from(pixels[y * @stride..][..width])
  }

  buffer
}

type SmallLimit = Int where 1 <= it <= 6

test "any run of frames has the plain version's reports" (
  frames: Frames,
  limit: SmallLimit,
  has_margin: Bool,
) {
  set_time_limit(120s)
  var grid = ragged_grid()
  var rig = Rig.showing(grid, cheap_moves, Setup { width: 3, has_margin })
  for edits in frames {
    before = copy grid
    for change in edits { change.apply(edit grid) }
    rig.show_with_reports(before, grid, limit)
  }
}

test "a session on any terminal has the plain version's reports" (
  width: Columns,
  height: Rows,
  seed: u64,
  limit: SmallLimit,
  is_cheap: Bool,
  is_shared: Bool,
) {
  set_time_limit(120s)
  var terminal = Terminal.new(width, height, seed)
  costs = if is_cheap { cheap_moves } else { Costs {} }
  var rig = Rig.showing(terminal.grid, costs, Setup { width: 1, is_shared })
  for _ in 0..5 {
    before = copy terminal.grid
    terminal.advance()
    rig.show_with_reports(before, terminal.grid, limit)
  }
}

test "equal grids have equal reports, whichever calls made them and however they're drawn" (
  frames: Frames,
  kind: ReportKind,
  limit: SmallLimit?,
) {
  var grid = ragged_grid()
  var rig = Rig.showing(grid, cheap_moves, dots)
  var twin =
    Rig.showing(rebuilt(grid), cheap_moves, Setup { ..dots, is_shared: true, has_margin: false })
  for edits in frames {
    for change in edits { change.apply(edit grid) }
    expect rig.update_with_report(grid, kind, limit)
      == twin.update_with_report(rebuilt(grid), kind, limit)
  }
}
