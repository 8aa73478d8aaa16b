import ./cells { Part, Pen, Style }
import ./cursors { CursorShape }
import ./testing/plain { ascii_font, draw_plainly, noise_font, unwritten }

fn Painter.draw(edit self, cells: [Cell], edit pixels: [u32], stride: Size) {
  @queue(cells, 0, cells.size)
  @flush(cells, edit pixels, stride)
}

fn Painter.flush(edit self, row: [Cell], edit pixels: [u32], stride: Size) {
  @paint(0, @queued(), Lines { first: 0, last: @font.height }, edit pixels, stride, proof_only(row))
  @clear_queue()
}

fn expect_plain_pixels(font: Font, row: [Cell]) {
  stride = row.size * font.width + 3
  var pixels = List.filled(stride * (font.height + 1), unwritten)
  var expected = copy pixels, painter = Painter.new(font)
  painter.draw(row, edit pixels, stride)
  draw_plainly(font, row, edit expected, stride)
  expect pixels == expected
}

test "the leftmost pixel is a glyph's highest bit" {
  var painter = Painter.new(Font.from_hex(9, 2, "0061:C0000180")), pixels = [u32(0); 18]
  painter.draw([Cell.new('a', Pen { foreground: 7, background: 1 })], edit pixels, 9)
  expect pixels == [7, 7, 1, 1, 1, 1, 1, 1, 1, 1, 1, 1, 1, 1, 1, 1, 7, 7]
}

test "cells of every width are drawn as the plain version draws them" {
  row = "ab日┼? a".char_list().map(char => Cell.new(char, Pen {}))
  expect_plain_pixels(noise_font(each(1..=33), each(1, 5)), row)
}

test "any pen is drawn as the plain version draws it" (cells: List<(Pen, Part)>) {
  row = cells.flat_map(((pen, part)) => "a日╬".char_list().map(char => Cell.new(char, pen, part)))
  expect_plain_pixels(noise_font(9, 3), row)
}

// Seventeen lines give a cell of 16 pixels thicker rules and bold, and a last line with no pair.
test "every look is drawn as the plain version draws it" {
  style = Style { bold: each(false, true), italic: each(false, true), underline: each(false, true) }
  pen = Pen { style: Style { ..style, strikethrough: style.underline, inverse: style.bold } }
  row = Part.all.flat_map(part => "a日 ".char_list().map(char => Cell.new(char, pen, part)))
  (width, height) = each((1, 2), (3, 5), (4, 4), (7, 3), (8, 16), (12, 24), (13, 6), (16, 17))
  expect_plain_pixels(noise_font(width, height), row)
}

test "any cell is drawn under a cursor as the plain version draws it" (pen: Pen, part: Part) {
  cursors: List<CursorShape?> = [none, :block, :underline, :bar, none]
  row = "a 日╬?".char_list()
    .flat_map(char => cursors.map(cursor => Cell.new(char, pen, part).with_cursor(cursor)))
  expect_plain_pixels(ascii_font(9, 3), row)
}

test "a cursor of any shape is drawn as the plain version draws it, at any size" {
  row = CursorShape.all.map(shape => Cell.new('a', Pen {}).with_cursor(shape))
  expect_plain_pixels(noise_font(each(1, 2, 3, 8, 15, 16, 25), each(1, 2, 3, 16, 33)), row)
}

test "equal cells are drawn as the plain version draws them" (
  pen: Pen,
  is_space: Bool,
  has_ink: Bool,
  cursor: CursorShape?,
) {
  var font = noise_font(each(8, 17), 5)
  if has_ink { font.add(' ', List.filled(font.bytes_per_line(1) * 5, 0x40)) }
  row = List.filled(3, Cell.new(if is_space { ' ' } else { 'a' }, pen).with_cursor(cursor))
  var pixels = List.filled(60 * 5, unwritten)
  var expected = copy pixels, painter = Painter.new(font)
  painter.queue_equal(row, 0, 3)
  painter.flush(row, edit pixels, 60)
  draw_plainly(font, row, edit expected, 60)
  expect pixels == expected
}

test "a space that the font lacks is drawn as an empty glyph would be" (pen: Pen, part: Part) {
  spaces = "\u{a0}\u{2000}\u{2005}\u{200a}\u{202f}\u{205f}\u{3000}".char_list()

  // It doesn't borrow the glyph of U+0020 or of U+FFFD.
  var font = Font.new(each(8, 17), 5)
  size = font.bytes_per_line(1) * 5
  for char in " \u{fffd}".chars { font.add(char, List.filled(size, 0x40)) }
  font.add('e', List.filled(size, 0))

  stride = spaces.size * font.width
  var pixels = List.filled(stride * 5, unwritten)
  var expected = copy pixels, painter = Painter.new(font)
  painter.draw(spaces.map(char => Cell.new(char, pen, part)), edit pixels, stride)
  painter.draw(List.filled(spaces.size, Cell.new('e', pen, part)), edit expected, stride)
  expect pixels == expected
}

test "a run of ASCII is drawn as the plain version draws it, at every width" {
  style = Style { bold: true, italic: true, underline: true, inverse: each(false, true) }
  row = "A ~!z".char_list().map(char => Cell.new(char, Pen { style }))
  expect_plain_pixels(ascii_font(each(1..=17), 5), row)
}

test "a run of ASCII ends at anything else" {
  other = each(
    Cell.new('\u{1f}', Pen {}),
    Cell.new('\u{7f}', Pen {}),
    Cell.new('\u{141}', Pen {}),
    Cell.new('┼', Pen {}),
    Cell.new('a', Pen {}, :left_half),
    Cell.new('a', Pen {}).with_cursor(:block),
    Cell.new('a', Pen { foreground: 1 }),
    Cell.new('a', Pen { background: 1 }),
    Cell.new('a', Pen { style: Style { inverse: true } }),
  )
  var row =
    "The quick brown fox jumps over the lazy dog".char_list().map(char => Cell.new(char, Pen {}))
  row[each(0, 3, 4, 15, 16, 17, 32, 42)] = other
  expect_plain_pixels(ascii_font(4, 2), row)
}

test "only the cells that are asked for are drawn, though their run goes on" {
  font = ascii_font(4, 1)
  row = List.filled(40, Cell.new('x', Pen {}))
  (start, end) = (each(0, 5), each(6, 16, 21, 39))
  var pixels = List.filled(40 * 4, unwritten)
  var expected = copy pixels, painter = Painter.new(font)
  painter.queue(row, start, end)
  painter.flush(row, edit pixels, 160)
  draw_plainly(font, row[start..end], edit expected[start * 4..], 160)
  expect pixels == expected
}
