// Most text is runs of ASCII in one pen. Such a run is kept as a byte for each cell, and a line of
// it takes a few instructions a cell to draw.
import masks
import ./cells { Cell, printable_is_alike }
import ./fonts { Font }
import ./looks { Probes, draw_line, has_looks, line_of, widest_cell }
import ./prefetching { run_distance }

// One line of each ASCII character's glyph.
pub type AsciiLine = [u32; 128]

// Taller cells would only make a large table that's seldom worth it.
const tallest_cell = 64

// Fewer letters than this aren't worth keeping as a run.
pub const shortest_run = 4

// How many cells are looked at at once.
const block = 16

// Returns each line of the glyphs from the top, or nothing unless all that's printable has a narrow
// glyph.
pub fn ascii_lines_of(font: Font) -> List<AsciiLine> {
  claim result.is_empty() or are_ascii_lines(result, font)

  if not has_looks(font) or font.height > tallest_cell { return [] }
  for code in u32(' ')..='~' {
    if font.slot(code).columns() != 1 { return [] }
  }

  List.filled_by(font.height, y => ascii_line(font, y))
}

fn ascii_line(font: Font, y: Size) -> AsciiLine {
  proved require has_narrow_ascii(font)
  claim every letter in u8(' ')..='~' { result[Int(letter)] == line_of(font, Char(letter), y) }

  var line = [u32(0); 128]
  for letter in u8(' ')..'~' + 1 {
    line[Int(letter)] =
      font.all_bits().load_le32(font.slot(letter).start() + y * font.bytes_per_line(1))
  }

  line
}

pub spec fn has_narrow_ascii(font: Font) -> Bool {
  has_looks(font) and every letter in u8(' ')..='~' { font.glyph_columns(Char(letter)) == 1 }
}

pub spec fn are_ascii_lines(lines: [AsciiLine], font: Font) -> Bool {
  has_narrow_ascii(font) and every y, line in lines {
    every letter in u8(' ')..='~' { line[Int(letter)] == line_of(font, Char(letter), y) }
  }
}

// Appends the characters of the first cells, for as long as they're printable ASCII in one pen, up
// to `most` of them. Returns how many that was, or 0 if they're too few.
pub simd fn append_run(edit letters: List<u8>, cells: [Cell], most: Size) -> Size {
  require 0 < most <= cells.size
  claim result <= most
    and letters.size == old letters.size + result
    and (old letters).is_prefix_of(letters)
  claim every at in 0..result {
    is_letter_of(letters[old letters.size + at], cells[at], cells[0])
  }

  first = cells[0]
  if first.part() is not :whole { return 0 }
  (old_size, space) = (letters.size, first.blanked())
  var count: Size = 0
  while count < most and count + block <= cells.size {
    invariant count <= cells.size and every at in 0..count { cells[at].is_printable_like(space) }

    some_cells = cells[count..count + block]
    others = masks.bitmask_x16(k => not some_cells[k].is_printable_like(space))
    count += others.trailing_zeros()
    if others != 0 { break }
  }

  while count < most and cells[count].is_printable_like(space) { count += 1 }
  count = min(count, most)
  if count < shortest_run { return 0 }

  prove every at in 0..count { is_letter_of(u8.wrap(cells[at].code()), cells[at], first) } by {
    printable_is_alike(cells[at], first)
  }

  letters.grow_by(count, 0)
  edit codes = letters[old_size..]
  for at in 0..count { codes[at] = u8.wrap(cells[at].code()) }
  count
}

// Whether a byte is a cell's character, and that's printable, whole and in the pen of `first`, with
// no cursor.
pub spec fn is_letter_of(letter: u8, cell: Cell, first: Cell) -> Bool {
  ' ' <= letter <= '~'
    and cell.char() == Char(letter)
    and cell.cursor() is none
    and cell.form() == first.form()
    and cell.pen() == first.pen()
}

// Draws one line of a run.
pub inline fn draw_letters<width>(
  letters: [u8],
  line: AsciiLine,
  probes: Probes,
  foreground: u32,
  background: u32,
  edit pixels: [u32],
) {
  require 1 <= width <= widest_cell, pixels.size == letters.size * width
  claim every at in 0..pixels.size {
    pixels[at]
      == if run_has_ink(letters, line, probes, width, at) { foreground } else { background }
  }

  bits = probes.bits
  paper = if probes.rule == 0 { background } else { foreground }
  for column, letter in letters {
    at = column * width
    pixels.prefetch(at + run_distance)
    draw_line<width>(line[Int(letter % 128)], bits, foreground, paper, edit pixels[at..at + width])
  }
}

// Whether a pixel of one line of a run has ink.
pub spec fn run_has_ink(
  letters: [u8],
  line: AsciiLine,
  probes: Probes,
  width: Int,
  at: Int,
) -> Bool {
  opaque

  1 <= width <= widest_cell
    and at >= 0
    and letters.get(at / width) is some(letter)
    and (probes.rule != 0 or (line[Int(letter % 128)] & probes.bits[at % width]) != 0)
}

pub proof fn letter_in_run(
  letters: [u8],
  line: AsciiLine,
  probes: Probes,
  width: Int,
  column: Int,
) {
  require 1 <= width <= widest_cell, 0 <= column < letters.size

  spec left = column * width
  claim every at in left..left + width {
    run_has_ink(letters, line, probes, width, at)
      == (probes.rule != 0 or (line[Int(letters[column] % 128)] & probes.bits[at - left]) != 0)
  }
}
