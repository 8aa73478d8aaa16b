part of strips

proof fn mask_is_added(bytes: [u8], mask: [u8], font: Font, new: Cell) {
  require has_mask(mask, font, 0, new)
  claim keeps_masks(bytes, bytes + mask, font) and has_mask(bytes + mask, font, bytes.size, new)
}

spec fn is_drawn_as(font: Font, cell: Cell, drawn: Cell) -> Bool {
  cell.pen().style == drawn.pen().style
    and cell.part() == drawn.part()
    and cell.cursor() == drawn.cursor()
    and (cell.char() == drawn.char()
      or (ink.is_missing(font, cell.char()) and drawn.char() == ink.replacement))
}

proof fn pixel_is_shared(font: Font, cell: Cell, drawn: Cell, x: Int, y: Int) {
  require is_drawn_as(font, cell, drawn)
  claim is_foreground(font, cell, x, y) == is_foreground(font, drawn, x, y)

  is_wide = cell.part() is not :whole
  prove every at in 0..2 * font.width {
    has_plain_ink(font, cell.char(), is_wide, at, y)
      == has_plain_ink(font, drawn.char(), is_wide, at, y)
  }
}

proof fn line_is_shared(byte: u8, font: Font, cell: Cell, drawn: Cell, left: Int, y: Int) {
  require is_drawn_as(font, cell, drawn), is_strip_line(byte, font, drawn, left, y)
  claim is_strip_line(byte, font, cell, left, y)

  prove every lane in 0..strip_width(font.width) {
    has_bit(byte, lane) == is_foreground(font, cell, left + lane, y)
  } by {
    pixel_is_shared(font, cell, drawn, left + lane, y)
  }
}

proof fn strip_is_shared(bytes: [u8], font: Font, start: Int, cell: Cell, drawn: Cell, strip: Int) {
  require is_drawn_as(font, cell, drawn), has_strip(bytes, font, start, drawn, strip)
  claim has_strip(bytes, font, start, cell, strip)

  left = strip_left(font.width, strip)
  prove every at in start..start + font.height {
    is_strip_line(bytes[at], font, cell, left, at - start)
  } by {
    line_is_shared(bytes[at], font, cell, drawn, left, at - start)
  }
}

proof fn mask_fits(bytes: [u8], font: Font, start: Int, cell: Cell, drawn: Cell) {
  require is_drawn_as(font, cell, drawn), has_mask(bytes, font, start, drawn)
  claim has_mask(bytes, font, start, cell)

  prove every strip in 0..strip_count(font.width) {
    has_strip(bytes, font, start + strip * font.height, cell, strip)
  } by {
    strip_is_shared(bytes, font, start + strip * font.height, cell, drawn, strip)
  }
}

// A mask does for any colors, and the replacement's does for any character that's missing.
proof fn mask_is_shared(bytes: [u8], font: Font, start: Int, drawn: Cell, cell: Cell) {
  require is_drawn_as(font, cell, drawn), has_mask(bytes, font, start, drawn)
  claim has_mask_for(bytes, font, start, cell.shape)

  prove every other: Cell {
    if other.shape == cell.shape { has_mask(bytes, font, start, other) }
  } by {
    mask_fits(bytes, font, start, other, drawn)
  }
}
