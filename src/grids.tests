// Shows each row, with > for the right half of a wide character.
fn Grid.picture(self) -> Text {
  rows = @lines.map(line => {
    line.cells.map(cell => if cell.part() is :right_half { ">" } else { "{cell.char()}" }).join("")
  })

  rows.join("|")
}

test "text is written with each character's own width" {
  var grid = Grid.new(6, 1)
  expect grid.write(1, 0, "a日e\u{301}\n") == (5, "")
  expect grid.picture() == " a日>e "
}

test "a wide character that doesn't fit is handed back whole" {
  var grid = Grid.new(4, 1)
  expect grid.write(0, 0, "a日本b") == (3, "本b")
  expect grid.write(4, 0, "z") == (4, "z")
  expect grid.picture() == "a日> "
}

test "erasing through half of a wide character erases all of it" {
  var grid = Grid.new(6, 1)
  _ = grid.write(0, 0, "日本語")
  grid.fill(1, 0, 0, ' ')
  expect grid.picture() == "日>本>語>"
  grid.fill(1, 0, 2, ' ')
  expect grid.picture() == "    語>"
}

fn scrolled(top: Size, bottom: Size, distance: Int) -> Text {
  var grid = Grid.new(1, 5)
  for row, char in "abcde".char_list() { grid.put(0, row, char) }
  grid.scroll(top, bottom, distance)
  grid.picture()
}

test scrolled {
  0, 5, 1               => "b|c|d|e| "
  0, 5, -2              => " | |a|b|c"
  1, 4, 1               => "a|c|d| |e"
  1, 4, -1              => "a| |b|c|e"
  1, 4, 0               => "a|b|c|d|e"
  2, 2, 1               => "a|b|c|d|e"
  1, 4, 9               => "a| | | |e"
  1, 4, Int.min_value() => "a| | | |e"
}
