// What a cell looks like, a pixel at a time. The claims about drawing are all stated in these
// terms, which know nothing of looks, masks or runs, or of what was drawn before.
import ../boxes { CellSize, Weight, figure_of, on_line }
import ../cells { Cell, Part, Style }
import ../cursors { CursorShape }
import ../fonts { Font }
import ../ink { is_ruled, on_hollow_box, replacement, slant }

// The color of one of a cell's pixels. The cursor swaps its ink and its paper.
pub spec fn color_of(font: Font, cell: Cell, x: Int, y: Int) -> u32 {
  opaque

  is_ink = has_ink(font, cell.char(), cell.pen().style, cell.part(), x, y)
  if is_ink != is_under_cursor(font, cell.cursor(), x, y) {
    ink_color(cell)
  } else {
    paper_color(cell)
  }
}

// An underline or a bar is twice as thick as a light line.
pub spec fn is_under_cursor(font: Font, cursor: CursorShape?, x: Int, y: Int) -> Bool {
  shape = cursor else return false
  match shape {
    :block => true
    :underline => y >= font.height - 2 * size_of(font).thickness()
    :bar => x < 2 * size_of(font).thickness()
  }
}

pub spec fn ink_color(cell: Cell) -> u32 {
  if cell.pen().style.inverse { cell.pen().background } else { cell.pen().foreground }
}

pub spec fn paper_color(cell: Cell) -> u32 {
  if cell.pen().style.inverse { cell.pen().foreground } else { cell.pen().background }
}

pub spec fn size_of(font: Font) -> CellSize { CellSize { width: font.width, height: font.height } }

// Italics shift each line, but no pixel goes past the character's edge. Bold then smears the line
// to the right. Neither applies to a border.
pub spec fn has_ink(font: Font, char: Char, style: Style, part: Part, x: Int, y: Int) -> Bool {
  opaque

  if not 0 <= y < font.height { return false }
  (cell, is_text) = (size_of(font), char is not '─'..='╿')
  lean = if style.italic and is_text { slant(cell, y) } else { 0 }
  smear = if style.bold and is_text { cell.thickness() } else { 0 }
  column = x + if part is :right_half { font.width } else { 0 }
  is_ruled(cell, style, y)
    or has_slanted_ink(font, char, part is not :whole, lean, column - smear, column, y)
}

// Whether a line that's shifted by `lean` has ink in any column from `first` to `last`.
pub spec fn has_slanted_ink(
  font: Font,
  char: Char,
  is_wide: Bool,
  lean: Int,
  first: Int,
  last: Int,
  y: Int,
) -> Bool {
  width = if is_wide { 2 * font.width } else { font.width }
  any at in 0..width {
    has_plain_ink(font, char, is_wide, at, y) and first <= (at + lean).clamp(0, width - 1) <= last
  }
}

// The ink of a whole character, with no style.
pub spec fn has_plain_ink(font: Font, char: Char, is_wide: Bool, x: Int, y: Int) -> Bool {
  opaque

  claim if result {
    0 <= x < if is_wide { 2 * font.width } else { font.width }
  }

  width = if is_wide { 2 * font.width } else { font.width }
  if not (0 <= x < width and 0 <= y < font.height) { return false }
  if char is '─'..='╿' {
    return figure_of(char) is some(figure)
      and figure.has_ink(size_of(font), if is_wide { x / 2 } else { x }, y)
  }

  if font.glyph_columns(char) != 0 { return has_glyph_ink(font, char, is_wide, x, y) }
  if is_blank_space(char) { return false }
  if font.glyph_columns(replacement) != 0 { return has_glyph_ink(font, replacement, is_wide, x, y) }
  on_hollow_box(width, font.height, x, y)
}

// Unicode's spaces, apart from U+1680, which has ink.
pub spec fn is_blank_space(char: Char) -> Bool {
  char is ' ' | '\u{a0}' | '\u{2000}'..='\u{200a}' | '\u{202f}' | '\u{205f}' | '\u{3000}'
}

// A glyph is stretched or squeezed to the cells that it's given.
pub spec fn has_glyph_ink(font: Font, char: Char, is_wide: Bool, x: Int, y: Int) -> Bool {
  if is_wide == (font.glyph_columns(char) == 2) { return font.has_ink(char, x, y) }
  if is_wide { return font.has_ink(char, x / 2, y) }
  font.has_ink(char, 2 * x, y) or font.has_ink(char, 2 * x + 1, y)
}

// Every line of a character that has ink when it's upright has ink in italics.
pub proof fn italics_keep_every_line(font: Font, char: Char, style: Style, is_wide: Bool, y: Int) {
  claim if line_has_ink(font, char, Style { ..style, italic: false }, is_wide, y) {
    line_has_ink(font, char, Style { ..style, italic: true }, is_wide, y)
  }

  // Unless they're ruled, both lines have ink just when the plain one does.
  line_keeps_its_ink(font, char, Style { ..style, italic: false }, is_wide, y)
  line_keeps_its_ink(font, char, Style { ..style, italic: true }, is_wide, y)
}

// In any style, a line has ink just if it's ruled, or the plain character has some there.
proof fn line_keeps_its_ink(font: Font, char: Char, style: Style, is_wide: Bool, y: Int) {
  claim line_has_ink(font, char, style, is_wide, y)
    == (0 <= y < font.height
      and (is_ruled(size_of(font), style, y)
        or any at in 0..2 * font.width { has_plain_ink(font, char, is_wide, at, y) }))

  if 0 <= y < font.height {
    prove every at in 0..2 * font.width {
      if has_plain_ink(font, char, is_wide, at, y) { line_has_ink(font, char, style, is_wide, y) }
    } by {
      pixel_stays_in_line(font, char, style, is_wide, at, y)
    }
  }
}

proof fn pixel_stays_in_line(font: Font, char: Char, style: Style, is_wide: Bool, at: Int, y: Int) {
  require 0 <= y < font.height, has_plain_ink(font, char, is_wide, at, y)
  claim line_has_ink(font, char, style, is_wide, y)

  lean = if style.italic and char is not '─'..='╿' { slant(size_of(font), y) } else { 0 }
  column = (at + lean).clamp(0, if is_wide { 2 * font.width - 1 } else { font.width - 1 })
  if column >= font.width {
    prove has_ink(font, char, style, :right_half, column - font.width, y)
  } else {
    prove has_ink(font, char, style, if is_wide { :left_half } else { :whole }, column, y)
  }
}

spec fn line_has_ink(font: Font, char: Char, style: Style, is_wide: Bool, y: Int) -> Bool {
  any x in 0..font.width {
    if is_wide {
      has_ink(font, char, style, :left_half, x, y) or has_ink(font, char, style, :right_half, x, y)
    } else {
      has_ink(font, char, style, :whole, x, y)
    }
  }
}

// In any font and pen, a border has ink at each pixel by which it joins its neighbors. Under the
// cursor, that has the paper's color.
pub proof fn border_reaches_its_edges(font: Font, cell: Cell, x: Int, y: Int) {
  require cell.part() is :whole, 0 <= x < font.width, 0 <= y < font.height

  spec is_swapped = is_under_cursor(font, cell.cursor(), x, y)
  claim if figure_of(cell.char()) is some(figure) and figure.joins_at(size_of(font), x, y) {
    color_of(font, cell, x, y) == if is_swapped { paper_color(cell) } else { ink_color(cell) }
  }

  // It has no stray ink there, unless it's underlined or struck through.
  claim if figure_of(cell.char()) is some(figure) and figure.is_clear_at(size_of(font), x, y) {
    is_ruled(size_of(font), cell.pen().style, y)
      or color_of(font, cell, x, y) == if is_swapped { ink_color(cell) } else { paper_color(cell) }
  }
}

// However small the cell, a line has a pixel to join by.
pub proof fn no_line_vanishes(weight: Weight, cell: CellSize, side: Int) {
  require weight is not :absent, side == cell.width or side == cell.height
  claim any at in 0..side { on_line(weight, cell, at, side) }

  middle = (side - cell.thickness()) / 2
  prove on_line(weight, cell, middle, side)
    or (middle > 0 and on_line(weight, cell, middle - 1, side))
}
