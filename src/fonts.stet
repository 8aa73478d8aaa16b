// A bitmap font whose glyphs are one or two cells wide.
import codec
import unicode

// A cell's width or height, in pixels.
pub type CellSide = Int where 1 <= it <= 65_535

pub type Font {
  pub readonly width: CellSide,
  pub readonly height: CellSide,
  glyphs: Map<Char, Glyph>,
}

internal type Glyph { pub readonly columns: Int, bytes_per_line: Size, bits: List<u8> }

pub data WrongGlyphSize { char: Char, expected: Int, actual: Int }
pub data BadHexLine { line_number: Int }

WrongGlyphSize is Shown {
  fn text(self) -> Text {
    "the glyph for U+{Int(@char).hex(4)} has {@actual} bytes, but needs {@expected}"
  }
}

BadHexLine is Shown {
  fn text(self) -> Text {
    "line {@line_number} isn't a code point and a glyph of the font's size"
  }
}

// A font with no glyphs yet, for cells of this size.
pub fn Font.new(width: CellSide, height: CellSide) -> Font { Font { width, height, glyphs: Map() } }

// Adds or replaces a glyph that's one cell wide. As in PSF and BDF files, `bits` has its lines from
// the top, each padded to whole bytes, with the leftmost pixel in the highest bit.
pub fn Font.add(edit self, char: Char, bits: [u8]) fails WrongGlyphSize { @insert(char, 1, bits) }

// The same, for a glyph that's two cells wide.
pub fn Font.add_wide(edit self, char: Char, bits: [u8]) fails WrongGlyphSize {
  @insert(char, 2, bits)
}

// Reads the .hex format of GNU Unifont, whose cells are 8 by 16. Each line is a code point, a colon
// and a glyph's bytes, all in hex.
pub fn Font.from_hex(width: CellSide, height: CellSide, text: Str) -> Font fails BadHexLine {
  var font = Font.new(width, height)
  for index, line in text.lines() {
    if line.is_blank() { continue }
    problem = BadHexLine { line_number: index + 1 }
    (char, bits) = parse_hex_line(line.trim()) else fail problem
    font.insert(char, font.columns_of(char, bits), bits) catch _ { fail problem }
  }

  font
}

fn parse_hex_line(line: Str) -> (Char, List<u8>)? {
  (code, digits) = line.cut(':')
  char = try Char.of(try u32.of(try code.parse_digits(16)))
  (char, try codec.from_hex(try digits))
}

// A .hex glyph's size shows how wide it is, unless cells are so narrow that two fit in a byte.
fn Font.columns_of(self, char: Char, bits: [u8]) -> Int {
  claim 1 <= result <= 2

  is_wide = if @width <= 4 {
    unicode.char_width(char) == 2
  } else {
    bits.size > @width.ceil_div(8) * @height
  }

  if is_wide { 2 } else { 1 }
}

fn Font.insert(edit self, char: Char, columns: Int, bits: [u8]) fails WrongGlyphSize {
  require 1 <= columns <= 2

  bytes_per_line = (columns * @width).ceil_div(8)
  expected = bytes_per_line * @height
  if bits.size != expected { fail WrongGlyphSize { char, expected, actual: bits.size } }
  @glyphs[char] = Glyph { columns, bytes_per_line, bits }
}

internal fn Font.glyph(self, char: Char) -> read Glyph? { @glyphs.get(char) }

pub fn Glyph.has_ink(self, x: Size, y: Size) -> Bool {
  (@bits[y * @bytes_per_line + x / 8] & (u8(0x80) >> (x % 8))) != 0
}
