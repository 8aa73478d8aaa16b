test "a cell gives back what it was made from" (char: Char, pen: Pen, part: Part) {
  cell = Cell.new(char, pen, part)
  expect cell.char() == char and cell.pen() == pen and cell.part() == part
}

test "a blanked cell keeps its pen" (char: Char, pen: Pen, part: Part) {
  expect Cell.new(char, pen, part).blanked() == Cell.new(' ', pen)
}

test "a cell keeps its text under a cursor" (
  char: Char,
  pen: Pen,
  part: Part,
  cursor: CursorShape?,
) {
  cell = Cell.new(char, pen, part).with_cursor(:bar).with_cursor(cursor)
  expect cell.char() == char and cell.pen() == pen and cell.part() == part
  expect cell.cursor() == cursor and cell.with_cursor(none) == Cell.new(char, pen, part)
}
