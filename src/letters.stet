// Most text is runs of ASCII in one pen. Such a run is kept as a byte for each cell, and a line of
// it takes a few instructions a cell to draw.
import masks
import ./cells { Cell }
import ./fonts { Font }
import ./looks { Probes, draw_line, widest_cell }

// One line of each ASCII character's glyph.
pub type AsciiLine = [u32; 128]

// Taller cells would only make a large table that's seldom worth it.
const tallest_cell = 64

// Fewer letters than this aren't worth keeping as a run.
pub const shortest_run = 4

// How many cells are looked at at once.
const block = 16

// Returns each line of the glyphs from the top, or nothing unless all that's printable has a narrow
// glyph.
pub fn ascii_lines_of(font: Font) -> List<AsciiLine> {
  if font.height > tallest_cell { return [] }
  for code in u32(' ')..='~' {
    if font.slot(code).columns() != 1 { return [] }
  }

  List.filled_by(font.height, y => {
    var line = [u32(0); 128]
    for code in u32(' ')..='~' {
      line[Int(code)] =
        font.all_bits().load_le32(font.slot(code).start() + y * font.bytes_per_line(1))
    }

    line
  })
}

// Appends the characters of the first cells, for as long as they're printable ASCII in one pen, up
// to `most` of them. Returns how many that was, or 0 if they're too few.
pub simd fn append_run(edit letters: List<u8>, cells: [Cell], most: Size) -> Size {
  require 0 < most <= cells.size

  first = cells[0]
  if first.part() is not :whole { return 0 }
  (old_size, space) = (letters.size, first.blanked())
  var count: Size = 0
  while count < most and count + block <= cells.size {
    some_cells = cells[count..count + block]
    others = masks.bitmask_x16(k => not some_cells[k].is_printable_like(space))
    count += others.trailing_zeros()
    if others != 0 { break }
  }

  while count < most and cells[count].is_printable_like(space) { count += 1 }
  count = min(count, most)
  if count < shortest_run { return 0 }

  letters.grow_by(count, 0)
  edit codes = letters[old_size..]
  for at in 0..count { codes[at] = u8.wrap(cells[at].shape >> 7) }
  count
}

// Draws one line of a run.
pub inline fn draw_letters<width>(
  letters: [u8],
  line: AsciiLine,
  probes: Probes,
  foreground: u32,
  background: u32,
  edit pixels: [u32],
) {
  require 1 <= width <= widest_cell, pixels.size == letters.size * width

  bits = probes.bits
  paper = if probes.rule == 0 { background } else { foreground }
  for column, letter in letters {
    at = column * width
    pixels.prefetch(at + 96)
    draw_line<width>(line[Int(letter % 128)], bits, foreground, paper, edit pixels[at..at + width])
  }
}
