import sim
import tasks
import unicode

// Shows each row, with > for the right half of a wide character.
fn Grid.picture(self) -> Text {
  rows = @lines.map(line => {
    line.cells.map(cell => if cell.part() is :right_half { ">" } else { "{cell.char()}" }).join("")
  })

  rows.join("|")
}

test "text is written with each character's own width" {
  var grid = Grid.new(6, 1)
  expect grid.write(1, 0, "a日e\u{301}\n") == (5, "")
  expect grid.picture() == " a日>e "
}

test "a wide character that doesn't fit is handed back whole" {
  var grid = Grid.new(4, 1)
  expect grid.write(0, 0, "a日本b") == (3, "本b")
  expect grid.write(4, 0, "z") == (4, "z")
  expect grid.picture() == "a日> "
}

test "a tab is passed over, and each code point of an emoji sequence takes its own cells" {
  var grid = Grid.new(10, 1), short = Grid.new(3, 1)
  expect grid.write(0, 0, "a\tb") == (2, "")
  expect grid.write(0, 0, "\u{1f44d}\u{1f3fd}") == (4, "")
  expect short.write(0, 0, "\u{1f44d}\u{1f3fd}") == (2, "\u{1f3fd}")
}

test "erasing through half of a wide character erases all of it" {
  var grid = Grid.new(6, 1)
  _ = grid.write(0, 0, "日本語")
  grid.fill(1, 0, 0, ' ')
  expect grid.picture() == "日>本>語>"
  grid.fill(1, 0, 2, ' ')
  expect grid.picture() == "    語>"
}

fn scrolled(top: Size, bottom: Size, distance: Int) -> Text {
  var grid = Grid.new(1, 5)
  for row, char in "abcde".char_list() { grid.put(0, row, char) }
  grid.scroll(top, bottom, distance)
  grid.picture()
}

test scrolled {
  0, 5, 1               => "b|c|d|e| "
  0, 5, -2              => " | |a|b|c"
  1, 4, 1               => "a|c|d| |e"
  1, 4, -1              => "a| |b|c|e"
  1, 4, 0               => "a|b|c|d|e"
  2, 2, 1               => "a|b|c|d|e"
  1, 4, 9               => "a| | | |e"
  1, 4, Int.min_value() => "a| | | |e"
}

type Row = Int where 0 <= it <= 5
type Distance = Int where -6 <= it <= 6

test "any scrolls leave what moving each row would" (scrolls: List<(Row, Row, Distance, Pen)>) {
  var grid = Grid.new(11, 5)
  for at, (a, b, distance, pen) in scrolls {
    for row in 0..5 { _ = grid.write((at + 3 * row) % 11, row, "{row}日") }
    (top, bottom, before) = (min(a, b), max(a, b), copy grid)
    blank = Grid.new(11, 1, pen)
    grid.scroll(top, bottom, distance, pen)
    for row in 0..5 {
      expect grid.row(row)
        == if not top <= row < bottom {
          before.row(row)
        } else if top <= row + distance < bottom {
          before.row(row + distance)
        } else {
          blank.row(0)
        }
    }
  }
}

// The slow and obvious way to write, a character at a time.
fn Grid.write_plainly(edit self, column: Size, row: Size, text: Str, pen: Pen) -> (Size, Str) {
  var end: Size = column
  for (offset, char) in unicode.char_indices(text) {
    width = unicode.char_width(char)
    if end + width > @columns { return (end, text[offset..]) }
    if width == 1 { @put(end, row, char, pen) }
    if width == 2 { @put_wide(end, row, char, pen) }
    end += width
  }

  (end, "")
}

fn expect_plain_writing(column: Size, text: Str, pen: Pen) {
  var grid = Grid.new(27, 1)
  _ = grid.write_plainly(0, 0, "日本語日本語x日本語日本", Pen { background: 5 })
  var expected = copy grid
  expect grid.write(column, 0, text, pen) == expected.write_plainly(column, 0, text, pen)
  expect grid.row(0) == expected.row(0)
}

test "a run of ASCII of any length is written as the plain version writes it" {
  expect_plain_writing(
    each(0, 1, 12, 20, 27),
    "The quick brown fox ~ jumps over"[..each(0..=32)],
    Pen {},
  )
}

test "a run of ASCII can be broken anywhere" {
  odd = each("\0", "\u{1f}", "\u{7f}", "\u{80}", "é", "日", "\u{301}", "😀")
  expect_plain_writing(each(0, 9), "a".repeat(each(0..20)) + odd + "bcd", Pen {})
}

type Column = Int where 0 <= it <= 27

test "any text is written as the plain version writes it" (column: Column, text: Text, pen: Pen) {
  expect_plain_writing(column, text, pen)
}

test "the rows that a scroll leaves empty are spaces in its pen" {
  (first, second) = (Pen { background: each(1, 2) }, Pen { background: each(1, 2) })
  var grid = Grid.new(20, 1, first)
  _ = grid.write(each(0, 9, 18), 0, "日abcdefghi")
  grid.scroll(0, 1, each(1, -1), second)
  expect grid.row(0) == Grid.new(20, 1, second).row(0)
}

test "a grid with no columns scrolls" {
  var grid = Grid.new(0, 2)
  grid.scroll(0, 2, 1)
  expect grid.picture() == "|"
}

test "a cursor reads back as it was set, until it's hidden" {
  var grid = Grid.new(80, 24)
  expect grid.cursor is none
  (column, row, shape) = (each(0, 79, 80), each(0, 23), each(CursorShape.all))
  grid.set_cursor(5, 5, :bar)
  grid.set_cursor(column, row, shape)
  expect grid.cursor == Cursor { column, row, shape }
  grid.hide_cursor()
  expect grid.cursor is none
}

test "edits leave the cursor alone, and the cursor leaves the text alone" {
  var plain = Grid.new(4, 2)
  _ = plain.write(0, 1, "a日b")
  var grids = [copy plain, copy plain]
  cursor = Cursor { column: each(0..=4), row: 1, shape: each(CursorShape.all) }
  grids[1].set_cursor(cursor.column, cursor.row, cursor.shape)
  for step in 0..6 {
    for edit grid in grids {
      match step {
        0 => {}
        1 => grid.put(2, 1, 'x')
        2 => grid.put_wide(2, 1, '本')
        3 => grid.fill(0, 1, 3, '-')
        4 => { _ = grid.write(1, 1, "日yz") }
        else => grid.scroll(0, 2, 1)
      }
    }

    expect grids[1].cursor == cursor
    for row in 0..2 { expect grids[1].row(row) == grids[0].row(row) }
  }
}

test "a cursor further outside the grid is the caller's mistake" {
  (columns, rows, column, row) = each((80, 24, 81, 0), (80, 24, 0, 24), (0, 1, 1, 0), (1, 0, 0, 0))
  sim.allow_panics(1)
  expect tasks.isolated(() => {
    var grid = Grid.new(columns, rows)
    grid.set_cursor(column, row, :block)
  }) fails tasks.StopReport { .. }
}
