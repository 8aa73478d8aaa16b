part of looks

spec fn is_probe(probe: u32, font: Font, cell: Cell, x: Size, y: Size) -> Bool {
  opaque

  if not (x < font.width <= widest_cell and y < font.height) { return false }
  (start, end) = reach_of(size_of(font), cell, x, y)
  (is_wide, columns) = (cell.part() is not :whole, font.glyph_columns(cell.char()))
  every line: u32 {
    ((line & probe) != 0)
      == any at in start..end { (line & fitted_bits(at, is_wide, columns)) != 0 }
  }
}

proof fn looks_are_kept(probes: [Probes], more: [Probes], font: Font) {
  claim keeps_looks(probes, probes + more, font)
}

proof fn form_has_style(a: Cell, b: Cell) {
  require a.form() == b.form()

  spec one = a.pen().style
  spec two = b.pen().style
  claim a.part() == b.part() and one.bold == two.bold and one.italic == two.italic
  claim one.underline == two.underline and one.strikethrough == two.strikethrough
}

proof fn word_has_pixel(bytes: [u8], start: Size, x: Int) {
  require start + 4 <= bytes.size, 0 <= x < 32
  claim ((bytes.load_le32(start) & bit_of(x)) != 0) == has_bit(bytes[start + x / 8], 7 - x % 8)
}

proof fn bits_give_plain_ink(font: Font, char: Char, is_wide: Bool, x: Int, y: Int) {
  require has_looks(font),
    char is not '─'..='╿',
    font.glyph_columns(char) != 0,
    0 <= y < font.height
  require 0 <= x < if is_wide { 2 * font.width } else { font.width }
  claim has_plain_ink(font, char, is_wide, x, y)
    == ((line_of(font, char, y) & fitted_bits(x, is_wide, font.glyph_columns(char))) != 0)

  (bytes, start) = (font.all_bits(), font.line_start(char, y))
  fonts.line_is_inside(font, char, y)
  prove has_plain_ink(font, char, is_wide, x, y) == has_glyph_ink(font, char, is_wide, x, y) by {
    unfold has_plain_ink(font, char, is_wide, x, y)
  }

  if is_wide == (font.glyph_columns(char) == 2) {
    word_has_pixel(bytes, start, x)
  } else if is_wide {
    word_has_pixel(bytes, start, x / 2)
  } else {
    word_has_pixel(bytes, start, 2 * x)
    word_has_pixel(bytes, start, 2 * x + 1)
  }
}

proof fn rule_draws(probes: Probes, font: Font, cell: Cell, other: Cell, y: Size) {
  require probes == Probes { bits: [1; widest_cell], rule: 1 }
  require y < font.height,
    is_ruled(size_of(font), cell.pen().style, y),
    look_alike(font, cell, other)
  claim probes.draw(font, other, y)

  form_has_style(cell, other)
}

proof fn probe_finds_ink(probe: u32, font: Font, cell: Cell, other: Cell, x: Size, y: Size) {
  require x < font.width, y < font.height, is_probe(probe, font, cell, x, y)
  require not is_ruled(size_of(font), cell.pen().style, y), look_alike(font, cell, other)
  claim has_ink(font, other.char(), other.pen().style, other.part(), x, y)
    == ((line_of(font, other.char(), y) & probe) != 0)

  form_has_style(cell, other)
  (start, end) = reach_of(size_of(font), cell, x, y)
  (char, is_wide) = (other.char(), cell.part() is not :whole)
  (line, columns) = (line_of(font, char, y), font.glyph_columns(char))
  prove every at in start..end {
    has_plain_ink(font, char, is_wide, at, y) == ((line & fitted_bits(at, is_wide, columns)) != 0)
  } by {
    bits_give_plain_ink(font, char, is_wide, at, y)
  }

  prove ((line & probe) != 0)
    == any at in start..end { (line & fitted_bits(at, is_wide, columns)) != 0 }
}

proof fn probes_draw(probes: Probes, font: Font, cell: Cell, other: Cell, y: Size) {
  require y < font.height,
    not is_ruled(size_of(font), cell.pen().style, y),
    look_alike(font, cell, other)
  require probes.rule == 0, every x in 0..font.width { is_probe(probes.bits[x], font, cell, x, y) }
  claim probes.draw(font, other, y)

  prove every x in 0..font.width {
    is_ink = (line_of(font, other.char(), y) & probes.bits[x]) != 0
    color_of(font, other, x, y) == if is_ink { ink_color(other) } else { paper_color(other) }
  } by {
    probe_finds_ink(probes.bits[x], font, cell, other, x, y)
  }
}

pub proof fn look_draws(probes: [Probes], font: Font, look: Look, cell: Cell, y: Int) {
  require has_look(probes, font, look, cell), 0 <= y < font.height
  claim look.line_size == font.bytes_per_line(font.glyph_columns(cell.char()))
  claim probes.get(look.start(font.height) + y) is some(line) and line.draw(font, cell, y)
}
