// A bitmap font whose glyphs are one or two cells wide.
import codec
import unicode

// A cell's width or height, in pixels.
pub type CellSide = Int where 1 <= it <= 65_535

pub type Font {
  pub readonly width: CellSide,
  pub readonly height: CellSide,
  // Every glyph's bytes, and then some padding, so that 8 can be read from the start of any line.
  bits: List<u8> = List.filled(padding, 0),
  // Where each page of characters starts in `slots`. Those with no glyph share the first page.
  pages: List<u32> = [],
  slots: List<Slot> = List.filled(page_size, Slot { packed: 0 }),
}
  claim @slots.size >= page_size and every start in @pages { start + page_size <= @slots.size }
  claim every slot in @slots { slot.columns() <= slot.room() <= 2 }
  claim @bits.size >= padding and every slot in @slots {
    slot.start() + (slot.room() * @width).ceil_div(8) * @height + padding <= @bits.size
  }

internal const padding = 8
const page_size = 64

// Where a glyph is in its font's bits. From its lowest bit, `packed` has the glyph's columns, which
// are 0 if there's no glyph, how many columns there's room for, and its start.
internal type Slot { packed: u64 }

internal inline fn Slot.columns(self) -> Int { Int(@packed % 4) }
inline fn Slot.room(self) -> Int { Int(@packed / 4 % 4) }
internal inline fn Slot.start(self) -> Int { Int(@packed / 16) }

internal type Glyph { pub readonly columns: Int, bytes_per_line: Size, bits: [u8] }

pub data WrongGlyphSize { char: Char, expected: Int, actual: Int }
pub data BadHexLine { line_number: Int }

WrongGlyphSize is Shown {
  fn text(self) -> Text {
    "the glyph for U+{Int(@char).hex(4)} has {@actual} bytes, but needs {@expected}"
  }
}

BadHexLine is Shown {
  fn text(self) -> Text {
    "line {@line_number} isn't a code point and a glyph of the font's size"
  }
}

// A font with no glyphs yet, for cells of this size.
pub fn Font.new(width: CellSide, height: CellSide) -> Font { Font { width, height } }

// Adds or replaces a glyph that's one cell wide. As in PSF and BDF files, `bits` has its lines from
// the top, each padded to whole bytes, with the leftmost pixel in the highest bit.
pub fn Font.add(edit self, char: Char, bits: [u8]) fails WrongGlyphSize { @insert(char, 1, bits) }

// The same, for a glyph that's two cells wide.
pub fn Font.add_wide(edit self, char: Char, bits: [u8]) fails WrongGlyphSize {
  @insert(char, 2, bits)
}

// Reads the .hex format of GNU Unifont, whose cells are 8 by 16. Each line is a code point, a colon
// and a glyph's bytes, all in hex.
pub fn Font.from_hex(width: CellSide, height: CellSide, text: Str) -> Font fails BadHexLine {
  var font = Font.new(width, height)
  for index, line in text.lines() {
    if line.is_blank() { continue }
    problem = BadHexLine { line_number: index + 1 }
    (char, bits) = parse_hex_line(line.trim()) else fail problem
    font.insert(char, font.columns_of(char, bits), bits) catch _ { fail problem }
  }

  font
}

fn parse_hex_line(line: Str) -> (Char, List<u8>)? {
  (code, digits) = line.cut(':')
  char = try Char.of(try u32.of(try code.parse_digits(16)))
  (char, try codec.from_hex(try digits))
}

// A .hex glyph's size shows how wide it is, unless cells are so narrow that two fit in a byte.
fn Font.columns_of(self, char: Char, bits: [u8]) -> Int {
  claim 1 <= result <= 2

  is_wide = if @width <= 4 {
    unicode.char_width(char) == 2
  } else {
    bits.size > @width.ceil_div(8) * @height
  }

  if is_wide { 2 } else { 1 }
}

fn Font.insert(edit self, char: Char, columns: Int, bits: [u8]) fails WrongGlyphSize {
  require 1 <= columns <= 2

  expected = @bytes_per_line(columns) * @height
  if bits.size != expected { fail WrongGlyphSize { char, expected, actual: bits.size } }

  page = Int(char) / page_size
  @pages.grow_to(page + 1, 0)
  if @pages[page] == 0 {
    @pages[page] = u32(@slots.size)
    @slots.grow_by(page_size, Slot { packed: 0 })
  }

  edit slot = @slots[Int(@pages[page]) + Int(char) % page_size]
  start = if columns <= slot.room() { slot.start() } else { @bits.size - padding }
  if columns > slot.room() { @bits.grow_by(bits.size, 0) }
  @bits[start..start + bits.size].copy_from(bits)
  slot = Slot { packed: u64(start * 16 + max(columns, slot.room()) * 4 + columns) }
}

internal inline fn Font.bytes_per_line(self, columns: Int) -> Size {
  require 0 <= columns <= 2
  claim never panics

  (columns * @width).ceil_div(8)
}

internal inline fn Font.slot(self, code: u32) -> Slot {
  @slots[Int(@pages.get(Int(code) / page_size) else 0) + Int(code) % page_size]
}

internal fn Font.all_bits(self) -> [u8] { @bits }

// How many cells wide a character's glyph is, or 0 if it has none.
internal spec fn Font.glyph_columns(self, char: Char) -> Int {
  claim 0 <= result <= 2

  @slot(u32(Int(char))).columns()
}

// Where a line of a character's glyph starts in `bits`.
internal spec fn Font.line_start(self, char: Char, y: Int) -> Int {
  @slot(u32(Int(char))).start() + y * @bytes_per_line(@glyph_columns(char))
}

internal proof fn line_is_inside(font: Font, char: Char, y: Int) {
  require 0 <= y < font.height
  claim 0 <= font.line_start(char, y) <= font.all_bits().size - padding
}

internal spec fn Font.has_ink(self, char: Char, x: Int, y: Int) -> Bool {
  has_bit(@bits.get(@line_start(char, y) + x / 8) else 0, 7 - x % 8)
}

internal spec fn Glyph.is_of(self, font: Font, char: Char) -> Bool {
  start = font.line_start(char, 0)
  @columns == font.glyph_columns(char)
    and @bytes_per_line == font.bytes_per_line(@columns)
    and @bits.size == @bytes_per_line * font.height
    and every at, byte in @bits { font.bits.get(start + at) == byte }
}

internal fn Font.glyph(self, char: Char) -> Glyph? {
  claim (result is none) == (@glyph_columns(char) == 0)
  claim if result is some(glyph) { glyph.is_of(self, char) }

  slot = @slot(u32(Int(char)))
  if slot.columns() == 0 { return none }
  bytes_per_line = @bytes_per_line(slot.columns())
  Glyph {
    columns: slot.columns(),
    bytes_per_line,
    bits: @bits[slot.start()..][..bytes_per_line * @height],
  }
}

pub fn Glyph.has_ink(self, x: Size, y: Size) -> Bool {
  (@bits[y * @bytes_per_line + x / 8] & (u8(0x80) >> (x % 8))) != 0
}

internal proof fn glyph_has_its_ink(glyph: Glyph, font: Font, char: Char, x: Int, y: Int) {
  require glyph.is_of(font, char), 0 <= y < font.height
  claim if 0 <= x < glyph.columns * font.width { glyph.has_ink(x, y) == font.has_ink(char, x, y) }
}

// Whether a character has no glyph, or one whose bytes are all zero.
internal fn Font.is_blank(self, char: Char) -> Bool {
  claim if result { @has_no_ink(char) }

  glyph = @glyph(char) else return true

  glyph.bits.all(byte => byte == 0)
}

internal spec fn Font.has_no_ink(self, char: Char) -> Bool {
  every y in 0..@height {
    every x in 0..@glyph_columns(char) * @width { not @has_ink(char, x, y) }
  }
}
