// Styles a glyph while it's being drawn, so that no mask has to be made or kept for it.
//
// If a cell is at most 16 pixels wide, a line of any glyph fits in a u32. Each pixel of the cell
// then has a probe, which picks out the bits of that line that would give it ink. Bold, italics,
// stretching and taking one half of a wide glyph only change the probes, which all glyphs share.

part proofs/looks

import ./boxes { CellSize }
import ./cells { Cell }
import ./fonts { CellSide, Font }
import ./ink { is_ruled, slant }
import ./specs/pictures {
  color_of, has_glyph_ink, has_ink, has_plain_ink, ink_color, paper_color, size_of,
}

pub const widest_cell = 16

// The probes for one line of a cell. The `rule` is ORed into the glyph's line, to underline it or
// strike it through.
pub data Probes { bits: [u32; widest_cell], rule: u32 }

// How a glyph is styled: which look's probes to use, and how many bytes each of its lines has.
pub data Look { number: LookNumber, line_size: LineSize }

pub type LookNumber = u8 where it < kinds
pub type LineSize = u8 where 1 <= it <= 4

// How many values `kind_of` has.
const kinds = 128

// Where a look's probes start, which are one for each line of a cell.
pub inline fn Look.start(self, height: CellSide) -> Int { Int(@number) * height }

// The looks that have been needed so far.
pub type Looks {
  pub readonly font: ProofOnly<Font>,
  // Each look's probes, one after another.
  pub readonly probes: List<Probes> = [],
  // The look for each style, part and width of glyph.
  by_kind: [Look?; kinds] = [none; kinds],
}
  claim @probes.size == @font.height * @by_kind.count(look => look is not none)
  claim every cell: Cell {
    slot = @by_kind[kind_of(cell, @font.glyph_columns(cell.char()))]
    if is_from_font(@font, cell) and slot is some(look) { has_look(@probes, @font, look, cell) }
  }

pub fn Looks.new(font: ProofOnly<Font>) -> Looks { Looks { font } }

pub inline fn has_looks(font: Font) -> Bool { font.width <= widest_cell }

pub inline fn is_from_font(font: Font, cell: Cell) -> Bool {
  claim result
    == (has_looks(font)
      and cell.cursor() is none
      and cell.char() is not '─'..='╿'
      and font.glyph_columns(cell.char()) != 0)

  has_looks(font)
    and cell.cursor() is none
    and not cell.is_border()
    and font.slot(cell.code()).columns() != 0
}

pub inline fn kind_of(cell: Cell, glyph_columns: Int) -> Int {
  cell.form() * 2 + Int(glyph_columns == 2)
}

// Whether two cells are drawn from the font through the same look.
pub spec fn look_alike(font: Font, a: Cell, b: Cell) -> Bool {
  is_from_font(font, a)
    and is_from_font(font, b)
    and a.form() == b.form()
    and font.glyph_columns(a.char()) == font.glyph_columns(b.char())
}

// Returns a cell's look, making it if need be.
pub inline fn Looks.look_for(edit self, font: Font, cell: Cell, glyph_columns: Int) -> Look {
  proved require identical(font, @font)
    and is_from_font(font, cell)
    and glyph_columns == font.glyph_columns(cell.char())
  claim @extends(old self)
  claim every other: Cell {
    if look_alike(font, cell, other) { has_look(@probes, font, result, other) }
  }

  @by_kind[kind_of(cell, glyph_columns)] else @add(font, cell, glyph_columns)
}

fn Looks.add(edit self, font: Font, cell: Cell, glyph_columns: Int) -> Look {
  proved require identical(font, @font)
    and is_from_font(font, cell)
    and glyph_columns == font.glyph_columns(cell.char())
  proved require @by_kind[kind_of(cell, glyph_columns)] is none
  claim @extends(old self) and @by_kind[kind_of(cell, glyph_columns)] == result

  number = @probes.size / font.height
  prove number == @by_kind.count(look => look is not none) and number < kinds
  look = Look { number: u8(number), line_size: u8(font.bytes_per_line(glyph_columns)) }
  lines = List.filled_by(font.height, y => probes_for(font, cell, glyph_columns, y))
  proof looks_are_kept(@probes, lines, font)
  prove every other: Cell {
    if look_alike(font, cell, other) { has_look(@probes + lines, font, look, other) }
  }

  @probes.append(lines)
  @by_kind[kind_of(cell, glyph_columns)] = look
  look
}

// Whether every look that there was still draws what it did.
pub spec fn Looks.extends(self, before: Looks) -> Bool {
  identical(@font, before.font) and keeps_looks(before.probes, @probes, @font)
}

pub spec fn keeps_looks(before: [Probes], after: [Probes], font: Font) -> Bool {
  every look: Look {
    every cell: Cell {
      if has_look(before, font, look, cell) { has_look(after, font, look, cell) }
    }
  }
}

// Whether a look draws each line of a cell.
pub spec fn has_look(probes: [Probes], font: Font, look: Look, cell: Cell) -> Bool {
  opaque

  look.line_size == font.bytes_per_line(font.glyph_columns(cell.char()))
    and every y in 0..font.height {
      probes.get(look.start(font.height) + y) is some(line) and line.draw(font, cell, y)
    }
}

// Whether these probes give one line of a cell its colors.
pub spec fn Probes.draw(self, font: Font, cell: Cell, y: Int) -> Bool {
  opaque

  font.width <= widest_cell and every x in 0..font.width {
    is_ink = ((line_of(font, cell.char(), y) | @rule) & @bits[x]) != 0
    (is_ink or @rule == 0)
      and color_of(font, cell, x, y) == if is_ink { ink_color(cell) } else { paper_color(cell) }
  }
}

// One line of a glyph, and whatever comes after it.
pub spec fn line_of(font: Font, char: Char, y: Int) -> u32 {
  start = font.line_start(char, y)
  if 0 <= start <= font.all_bits().size - 4 { font.all_bits().load_le32(start) } else { 0 }
}

// Returns the probes for one line. They leave out `inverse`, which swaps the colors.
fn probes_for(font: Font, cell: Cell, glyph_columns: Int, y: Size) -> Probes {
  require font.width <= widest_cell, 1 <= glyph_columns <= 2, y < font.height
  proved require glyph_columns == font.glyph_columns(cell.char())
  claim every other: Cell {
    if look_alike(font, cell, other) { result.draw(font, other, y) }
  }

  (size, style) = (CellSize { width: font.width, height: font.height }, cell.pen().style)
  if is_ruled(size, style, y) {
    ruled = Probes { bits: [1; widest_cell], rule: 1 }
    prove every other: Cell {
      if look_alike(font, cell, other) { ruled.draw(font, other, y) }
    } by {
      rule_draws(ruled, font, cell, other, y)
    }

    return ruled
  }

  var bits = [u32(0); widest_cell]
  for x in 0..font.width {
    invariant every done in 0..x { is_probe(bits[done], font, cell, done, y) }

    (start, end) = reach_of(size, cell, x, y)
    bits[x] = probe_for(start, end, cell.part() is not :whole, glyph_columns)
  }

  probes = Probes { bits, rule: 0 }
  prove every other: Cell {
    if look_alike(font, cell, other) { probes.draw(font, other, y) }
  } by {
    probes_draw(probes, font, cell, other, y)
  }

  probes
}

// The range of the plain character's pixels from which one pixel of a cell takes its ink. The
// column at each edge also has the ink that the slant would push past it.
fn reach_of(size: CellSize, cell: Cell, x: Size, y: Size) -> (Int, Int) {
  require x < size.width, y < size.height

  (style, part) = (cell.pen().style, cell.part())
  lean = if style.italic { slant(size, y) } else { 0 }
  smear = if style.bold { size.thickness() } else { 0 }
  column = x + if part is :right_half { size.width } else { 0 }
  width = if part is :whole { size.width } else { 2 * size.width }
  (
    if column <= smear { 0 } else { max(0, column - smear - lean) },
    if column + 1 == width { width } else { min(column + 1 - lean, width) },
  )
}

fn probe_for(start: Int, end: Int, is_wide: Bool, glyph_columns: Int) -> u32 {
  require 0 <= start, end <= if is_wide { 2 * widest_cell } else { widest_cell }
  claim every line: u32 {
    ((line & result) != 0)
      == any at in start..end { (line & fitted_bits(at, is_wide, glyph_columns)) != 0 }
  }

  var probe: u32 = 0
  for x in start..end {
    bits = fitted_bits(x, is_wide, glyph_columns)
    prove every line: u32 {
      ((line & (probe | bits)) != 0) == ((line & probe) != 0 or (line & bits) != 0)
    }

    probe |= bits
  }

  probe
}

// The bits of a glyph's line for one pixel, once it's been stretched or squeezed to its cells.
fn fitted_bits(x: Int, is_wide: Bool, glyph_columns: Int) -> u32 {
  require 0 <= x < if is_wide { 2 * widest_cell } else { widest_cell }

  if is_wide == (glyph_columns == 2) { return bit_of(x) }
  if is_wide { bit_of(x / 2) } else { bit_of(2 * x) | bit_of(2 * x + 1) }
}

// Sets the pixels of one line of a cell.
pub inline fn draw_line<width>(
  line: u32,
  probes: [u32; widest_cell],
  foreground: u32,
  background: u32,
  edit pixels: [u32],
) {
  require pixels.size == width, width <= widest_cell
  claim every x in 0..width {
    pixels[x] == if (line & probes[x]) != 0 { foreground } else { background }
  }

  var colors = [u32(0); widest_cell]
  for x in 0..widest_cell {
    colors[x] = if (line & probes[x]) != 0 { foreground } else { background }
  }

  for x in 0..width { pixels[x] = colors[x] }
}

// A line's bytes are read as a little-endian number, and each has its leftmost pixel at the top.
fn bit_of(x: Int) -> u32 { u32(1) << (x / 8 * 8 + 7 - x % 8) }
