test "a cell gives back what it was made from" (char: Char, pen: Pen, part: Part) {
  cell = Cell.new(char, pen, part)
  expect cell.char() == char and cell.pen() == pen and cell.part() == part
}

test "a blanked cell keeps its pen" (char: Char, pen: Pen, part: Part) {
  expect Cell.new(char, pen, part).blanked() == Cell.new(' ', pen)
}
