fn Font.picture(self, char: Char) -> Text {
  glyph = @glyph(char) else return "missing"
  lines = List.filled_by(@height, y => {
    List
      .filled_by(glyph.columns * @width, x => if glyph.has_ink(x, y) { "#" } else { "." })
      .join("")
  })

  lines.join("|")
}

test "a .hex file has narrow and wide glyphs" {
  font = Font.from_hex(5, 2, "0041:88F8\r\n\n65E5:8040ffc0\n")
  expect font.picture('A') == "#...#|#####"
  expect font.picture('日') == "#........#|##########"
  expect font.picture('B') == "missing"
}

test "Unicode says which glyphs are wide when their sizes can't" {
  font = Font.from_hex(3, 1, "0041:A0\n65E5:84")
  expect font.picture('A') == "#.#" and font.picture('日') == "#....#"
}

test "a bad line of a .hex file is refused by its number" {
  line = each(
    "0042",
    "0042:",
    "0042:88",
    "0042:88F8F8",
    "0042:88FG",
    ":88F8",
    "D800:88F8",
    "110000:88F8",
  )
  expect Font.from_hex(5, 2, "0041:88F8\n{line}") fails BadHexLine { line_number: 2 }
}

test "a glyph of the wrong size is refused, and the old one stays" {
  var font = Font.new(9, 1)
  font.add('a', [0x80, 0x80])
  expect font.add('a', [0xff]) fails WrongGlyphSize { char: 'a', expected: 2, actual: 1 }
  expect font.add_wide('a', [0, 0]) fails WrongGlyphSize { char: 'a', expected: 3, actual: 2 }
  expect font.picture('a') == "#.......#"
}

test "a glyph can be replaced by one of either width, again and again, in the same room" {
  var font = Font.new(8, 1)
  font.add('a', [0x80])
  font.add('\u{10ffff}', [0x18])
  for _ in 0..3 {
    font.add_wide('a', [0x01, 0x80])
    expect font.picture('a') == ".......##......."
    font.add('a', [0x03])
    expect font.picture('a') == "......##"
  }

  expect font.picture('\u{10ffff}') == "...##..." and font.picture('\u{10fffe}') == "missing"
  expect font.bits.size == 4 + padding
}
