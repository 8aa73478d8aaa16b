// Styles a glyph while it's being drawn, so that no mask has to be made or kept for it.
//
// If a cell is at most 16 pixels wide, a line of any glyph fits in a u32. Each pixel of the cell
// then has a probe, which picks out the bits of that line that would give it ink. Bold, italics,
// stretching and taking one half of a wide glyph only change the probes, which all glyphs share.
import ./boxes { CellSize }
import ./cells { Part, Style }
import ./ink { is_ruled, slant }

pub const widest_cell = 16

// The probes for one line of a cell. The `rule` is ORed into the glyph's line, to underline it or
// strike it through.
pub data Probes { bits: [u32; widest_cell], rule: u32 }

// Returns the probes for each line from the top. They leave out `inverse`, which swaps the colors.
pub fn look_of(cell: CellSize, style: Style, part: Part, glyph_columns: Int) -> List<Probes> {
  require cell.width <= widest_cell, 1 <= glyph_columns <= 2

  columns = if part is :whole { 1 } else { 2 }
  left = if part is :right_half { cell.width } else { 0 }
  smear = if style.bold { cell.stroke() } else { 0 }
  List.filled_by(cell.height, y => {
    if is_ruled(cell, style, y) { return Probes { bits: [1; widest_cell], rule: 1 } }
    var bits = [u32(0); widest_cell]
    lean = if style.italic { slant(cell, y) } else { 0 }
    for x in 0..cell.width {
      upright = left + x - lean
      for at in max(0, upright - smear)..min(upright + 1, columns * cell.width) {
        bits[x] |= if glyph_columns <= columns {
          bit_of(at * glyph_columns / columns)
        } else {
          bit_of(2 * at) | bit_of(2 * at + 1)
        }
      }
    }

    Probes { bits, rule: 0 }
  })
}

// Sets the pixels of one line of a cell.
pub inline fn draw_line<width>(
  line: u32,
  probes: [u32; widest_cell],
  foreground: u32,
  background: u32,
  edit pixels: [u32],
) {
  require pixels.size == width, width <= widest_cell

  var colors = [u32(0); widest_cell]
  for x in 0..widest_cell {
    colors[x] = if (line & probes[x]) != 0 { foreground } else { background }
  }

  for x in 0..width { pixels[x] = colors[x] }
}

// A line's bytes are read as a little-endian number, and each has its leftmost pixel at the top.
fn bit_of(x: Int) -> u32 { u32(1) << (x / 8 * 8 + 7 - x % 8) }
