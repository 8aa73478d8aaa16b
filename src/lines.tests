const red = Pen { background: 0xff0000 }

// A line of "日本語" on a red background.
fn japanese() -> Line {
  var line = Line.new(6, Pen {})
  for at, char in "日本語".char_list() { line.put_wide(2 * at, char, red) }
  line
}

fn Line.picture(self) -> Text {
  @cells.map(cell => if cell.part() is :right_half { ">" } else { "{cell.char()}" }).join("")
}

fn after_fill(start: Size, end: Size) -> Text {
  var line = japanese()
  line.fill(start, end, 'x', Pen {})
  line.picture()
}

test after_fill {
  0, 1 => "x 本>語>"
  1, 2 => " x本>語>"
  5, 6 => "日>本> x"
  2, 4 => "日>xx語>"
  1, 5 => " xxxx "
}

test "a wide character that lands across two others removes both" {
  var line = japanese()
  line.put_wide(1, '中', Pen {})
  expect line.picture() == " 中> 語>"
  expect line.cells[0].pen() == red and line.cells[3].pen() == red
}
