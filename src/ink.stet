// Decides which pixels of a cell get its foreground color. The answers are kept as masks, so this
// runs once for each character and style, and needn't be fast. Most glyphs get the same ink from
// a look (looks.stet), and tests compare the two.
import ./boxes { CellSize, Figure, figure_of }
import ./cells { Part, Style }
import ./cursors { CursorShape }
import ./fonts { Font, Glyph }
import ./specs/pictures { has_plain_ink, has_slanted_ink, is_blank_space, is_under_cursor, size_of }

pub const replacement = '\u{fffd}'

// Where a character's pixels come from.
type Source = glyph(Glyph) | box(Figure) | blank | hollow_box

// Returns the character that's drawn for this one. All that the font lacks are drawn alike,
// apart from spaces.
pub fn drawn_as(font: Font, char: Char) -> Char {
  claim result == if is_missing(font, char) { replacement } else { char }

  if source_of(font, char) is :hollow_box { replacement } else { char }
}

pub spec fn is_missing(font: Font, char: Char) -> Bool {
  char is not '─'..='╿' and not is_blank_space(char) and font.glyph_columns(char) == 0
}

fn source_of(font: Font, char: Char) -> Source {
  if figure_of(char) is some(figure) { return :box(figure) }
  if font.glyph(char) is some(glyph) { return :glyph(glyph) }
  match char {
    ' ' | '\u{a0}' | '\u{2000}'..='\u{200a}' | '\u{202f}' | '\u{205f}' | '\u{3000}' => :blank
    else => :hollow_box
  }
}

// Returns whether each pixel has the foreground color, line by line from the top.
pub fn ink_of(
  font: Font,
  char: Char,
  style: Style,
  part: Part,
  cursor: CursorShape? = none,
) -> List<Bool> {
  claim result.size == font.height * font.width
  claim every y in 0..font.height {
    every x in 0..font.width {
      is_swapped = style.inverse != is_under_cursor(font, cursor, x, y)
      result.get(y * font.width + x)
        == (pictures.has_ink(font, char, style, part, x, y) != is_swapped)
    }
  }

  letter = Letter {
    source: source_of(font, drawn_as(font, char)),
    cell: CellSize { width: font.width, height: font.height },
    columns: if part is :whole { 1 } else { 2 },
    font: proof_only(font),
    char: proof_only(char),
  }

  left = if part is :right_half { font.width } else { 0 }
  var ink = List<Bool>()
  for y in 0..font.height {
    invariant ink.size == y * font.width

    spec before = ink
    for x in 0..font.width {
      invariant ink.size == before.size + x and before.is_prefix_of(ink)
      invariant every done in 0..x {
        is_swapped = style.inverse != is_under_cursor(font, cursor, done, y)
        ink[before.size + done]
          == (pictures.has_ink(font, char, style, part, done, y) != is_swapped)
      }

      ink.push(letter.has_styled_ink(style, left + x, y) != on_cursor(cursor, letter.cell, x, y))
    }
  }

  ink
}

fn on_cursor(cursor: CursorShape?, cell: CellSize, x: Size, y: Size) -> Bool {
  shape = cursor else return false
  thickness = 2 * cell.thickness()
  match shape {
    :block => true
    :underline => cell.height - y <= thickness
    :bar => x < thickness
  }
}

// A whole character. A wide one is styled as one picture, so that there's no seam between its
// cells.
type Letter {
  source: Source,
  cell: CellSize,
  columns: Int,
  font: ProofOnly<Font>,
  char: ProofOnly<Char>,
}
  claim 1 <= @columns <= 2 and @cell == size_of(@font)
  claim @source.is_of(@font, if is_missing(@font, @char) { replacement } else { @char })

spec fn Source.is_of(self, font: Font, char: Char) -> Bool {
  match self {
    :box(figure) => char is '─'..='╿' and figure_of(char) == figure
    :glyph(glyph) => char is not '─'..='╿' and glyph.columns != 0 and glyph.is_of(font, char)
    :blank => is_blank_space(char) and font.glyph_columns(char) == 0
    :hollow_box => is_missing(font, char)
  }
}

fn Letter.has_styled_ink(self, style: Style, x: Int, y: Size) -> Bool {
  spec shift = if style.italic and @source is not :box(_) { slant(@cell, y) } else { 0 }
  spec extra = if style.bold and @source is not :box(_) { @cell.thickness() } else { 0 }
  require 0 <= x < @columns * @cell.width, y < @cell.height
  claim (result != style.inverse)
    == (is_ruled(@cell, style, y)
      or has_slanted_ink(@font, @char, @columns == 2, shift, x - extra, x, y))

  // A slanted or thickened border wouldn't meet its neighbors.
  is_text = @source is not :box(_)
  lean = if style.italic and is_text { slant(@cell, y) } else { 0 }
  smear = if style.bold and is_text { @cell.thickness() } else { 0 }

  // The column at each edge also has the ink that the slant would push past it.
  start = if x <= smear { 0 } else { x - smear - lean }
  end = if x + 1 == @columns * @cell.width { x + 1 } else { x + 1 - lean }
  var has_ink = is_ruled(@cell, style, y)
  for at in start..end {
    invariant has_ink
      == (is_ruled(@cell, style, y)
        or any done in start..at { has_plain_ink(@font, @char, @columns == 2, done, y) })

    has_ink = has_ink or @has_fitted_ink(at, y)
  }

  has_ink != style.inverse
}

// Whether an underline or a strikethrough covers this line.
pub fn is_ruled(cell: CellSize, style: Style, y: Size) -> Bool {
  thickness = cell.thickness()
  (style.underline and y >= cell.height - thickness)
    or (style.strikethrough and 0 <= y - (cell.height - thickness) / 2 < thickness)
}

// How far italics push a line to the right: a sixth of a cell at the top, and as far left at the
// bottom.
pub fn slant(cell: CellSize, y: Size) -> Int {
  require y < cell.height
  claim never panics

  ((cell.height - 1 - 2 * y) * cell.width + 3 * cell.height).floor_div(6 * cell.height)
}

// Stretches or squeezes a glyph if the grid gave it another number of cells than the font did.
fn Letter.has_fitted_ink(self, x: Int, y: Size) -> Bool {
  require y < @cell.height
  claim result == has_plain_ink(@font, @char, @columns == 2, x, y)

  proof unfold has_plain_ink(@font, @char, @columns == 2, x, y)
  if not 0 <= x < @columns * @cell.width { return false }
  proof if @source is :glyph(glyph) {
    char = if is_missing(@font, @char) { replacement } else { @char }
    fonts.glyph_has_its_ink(glyph, @font, char, x * glyph.columns / @columns, y)
    fonts.glyph_has_its_ink(glyph, @font, char, 2 * x + 1, y)
  }

  match @source {
    :blank => false
    :hollow_box => on_hollow_box(@columns * @cell.width, @cell.height, x, y)
    :box(figure) => figure.has_ink(@cell, x / @columns, y)
    :glyph(glyph) if glyph.columns <= @columns => glyph.has_ink(x * glyph.columns / @columns, y)
    :glyph(glyph) => glyph.has_ink(2 * x, y) or glyph.has_ink(2 * x + 1, y)
  }
}

pub fn on_hollow_box(width: Size, height: Size, x: Size, y: Size) -> Bool {
  min(min(x, width - 1 - x) - width / 8, min(y, height - 1 - y) - height / 8) == 0
}
