import ./cells { Part, Pen }
import ./plain { draw_plainly, noise_font, unwritten }

fn expect_plain_pixels(font: Font, row: [Cell]) {
  stride = row.size * font.width + 3
  var pixels = List.filled(stride * (font.height + 1), unwritten)
  var expected = copy pixels, painter = Painter.new(font)
  painter.draw(row, edit pixels, stride)
  draw_plainly(font, row, edit expected, stride)
  expect pixels == expected
}

test "the leftmost pixel is a glyph's highest bit" {
  var painter = Painter.new(Font.from_hex(9, 2, "0061:C0000180")), pixels = [u32(0); 18]
  painter.draw([Cell.new('a', Pen { foreground: 7, background: 1 })], edit pixels, 9)
  expect pixels == [7, 7, 1, 1, 1, 1, 1, 1, 1, 1, 1, 1, 1, 1, 1, 1, 7, 7]
}

test "cells of every width are drawn as the plain version draws them" {
  row = "ab日┼? a".char_list().map(char => Cell.new(char, Pen {}))
  expect_plain_pixels(noise_font(each(1..=33), each(1, 5)), row)
}

test "any pen is drawn as the plain version draws it" (cells: List<(Pen, Part)>) {
  row = cells.flat_map(((pen, part)) => "a日╬".char_list().map(char => Cell.new(char, pen, part)))
  expect_plain_pixels(noise_font(9, 3), row)
}

test "characters that share a slot of the cache keep their own masks" {
  var font = noise_font(8, 1)
  rival = Char.of('a' + recent_size) else panic("it's a Char")
  font.add(rival, [0x5a])
  expect_plain_pixels(font, ['a', rival, 'a', rival].map(char => Cell.new(char, Pen {})))
}

test "a flood of missing characters makes one mask" {
  var painter = Painter.new(noise_font(8, 1)), pixels = [u32(0); 8]
  for code in 0x3000..0x3400 {
    char = Char.of(u32(code)) else panic("it's a Char")
    painter.draw([Cell.new(char, Pen {})], edit pixels, 8)
  }

  expect painter.starts.size == 1 and painter.masks.size == 1
}
