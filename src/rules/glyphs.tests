// What's drawn for spaces, for missing characters, for a font's own glyphs and for borders.
import ../cells { Pen, Style }
import ../fonts { Font }
import ../grids { Grid }
import ../testing/plain { ascii_font }
import ../testing/rigs { Rig, inked_columns, pixels_of }

// Its U+FFFD has ink, so a space that was drawn as a missing character would show.
fn font_with_replacement() -> Font {
  var font = ascii_font(8, 16)
  font.add(' ', [0; 16])
  font.add('\u{fffd}', [0x3c; 16])
  font
}

test "spaces that the font lacks are blank, and keep their widths and characters" {
  text = "a\u{a0}b\u{3000}c\u{202f}"
  var grid = Grid.new(10, 1)
  expect grid.write(0, 0, text) == (7, "")
  expect grid.row(0)[1].char() == '\u{a0}'
  expect pixels_of(font_with_replacement(), text + "   ")
    == pixels_of(font_with_replacement(), "a b  c    ")
}

test "a space that the font lacks shows its style" {
  (font, underlined) = (font_with_replacement(), Pen { style: Style { underline: true } })
  expect pixels_of(font, "\u{a0}", underlined) == pixels_of(font, " ", underlined)
  expect pixels_of(font, "\u{3000}", Pen { style: Style { inverse: true } })
    == List.filled(2 * 8 * 16, Pen {}.foreground)
}

test "the Ogham space mark is drawn as any missing character is" {
  expect pixels_of(font_with_replacement(), "\u{1680}")
    == pixels_of(font_with_replacement(), "\u{fffd}")
}

test "a space is drawn by its own glyph if the font has one" {
  var font = font_with_replacement()
  for char in "x\u{a0}".chars { font.add(char, [0x5a; 16]) }
  expect pixels_of(font, "\u{a0}\u{2003}") == pixels_of(font, "x ")
}

test "a glyph that a .hex text gives twice is drawn by its last line" {
  expect inked_columns(Font.from_hex(8, 1, "0061:80\n0061:01"), "a", Style {}) == [[7]]
}

test "a dashed line is solid if its gaps don't fit" {
  (width, expected) = each((8, copy [0, 2, 4, 6][..]), (7, copy [0, 1, 2, 3, 4, 5, 6][..]))
  for y, line in inked_columns(Font.new(width, 16), "┈", Style {}) {
    expect line == if y == 7 { expected } else { [] }
  }
}

test "a border that's set by put_wide is stretched over its two cells" {
  var grid = Grid.new(3, 1), rig = Rig.blank(Font.new(8, 16), 3, 1)
  pen = Pen { foreground: 1, background: 0 }
  grid.put(0, 0, '│', pen)
  grid.put_wide(1, 0, '│', pen)
  _ = rig.update(grid)
  expect rig.pixels == List.filled_by(24 * 16, at => u32(Int([3, 8 + 6, 8 + 7].has(at % 24))))
}
