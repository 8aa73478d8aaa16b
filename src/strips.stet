// Masks for the cells that can't be drawn straight from the font.
//
// A mask is stored as vertical strips, with one byte for each line of a strip, and a byte becomes
// one vector store. If the cell isn't a whole number of strips wide, its last strip overlaps the
// one before, so that no store is partial and none leaves the cell.

part proofs/strips

import ./cells { Cell }
import ./fonts { CellSide, Font }
import ./ink
import ./specs/pictures { has_ink, has_plain_ink, is_under_cursor }

const recent_size = 4096

// How many slots apart a character's styles are. It's odd, so that no two of them share a slot.
const style_gap = 1237

// A byte's lowest bit is its strip's leftmost pixel.
const lane_bits: [u32; 8] = [1, 2, 4, 8, 16, 32, 64, 128]

// Where the mask for a cell's shape starts.
data Recent { shape: u64, start: Size }

// No cell has this shape.
const unused = Recent { shape: u64.max_value(), start: 0 }

pub type Masks {
  pub readonly font: ProofOnly<Font>,
  pub readonly bytes: List<u8> = [],
  // Missing characters share an entry, but for a few spaces, so the font's size limits this and
  // `bytes`.
  starts: Map<u64, Size> = Map(),
  // A direct-mapped cache in front of `starts`. It's empty until there's a mask.
  recent: List<Recent> = [],
}
  claim every shape, start in @starts { has_mask_for(@bytes, @font, start, shape) }
  claim every entry in @recent {
    entry == unused or has_mask_for(@bytes, @font, entry.start, entry.shape)
  }

pub fn Masks.new(font: ProofOnly<Font>) -> Masks { Masks { font } }

// Returns where a cell's mask starts, making it if need be.
pub inline fn Masks.start_of(edit self, font: Font, cell: Cell) -> Size {
  proved require identical(font, @font)
  claim @extends(old self) and has_mask(@bytes, font, result, cell)

  if @recent.is_empty() { @recent.grow_by(recent_size, unused) }

  // Neighboring characters of one style get neighboring slots.
  slot = (Int(cell.code()) + cell.part_and_style() * style_gap) % recent_size
  if @recent[slot].shape != cell.shape {
    @recent[slot] = Recent { shape: cell.shape, start: @find_or_make(font, cell) }
  }

  @recent[slot].start
}

fn Masks.find_or_make(edit self, font: Font, cell: Cell) -> Size {
  proved require identical(font, @font)
  claim @extends(old self) and has_mask_for(@bytes, font, result, cell.shape)

  if @starts.get(cell.shape) is some(start) { return start }
  drawn =
    Cell.new(ink.drawn_as(font, cell.char()), cell.pen(), cell.part()).with_cursor(cell.cursor())
  start = @starts.get(drawn.shape) else @make(font, drawn)
  proof mask_is_shared(@bytes, font, start, drawn, cell)
  start
}

fn Masks.make(edit self, font: Font, cell: Cell) -> Size {
  proved require identical(font, @font)
  claim @extends(old self) and has_mask(@bytes, font, result, cell)

  (start, mask) = (@bytes.size, mask_of(font, cell))
  proof mask_is_added(@bytes, mask, font, cell)
  proof mask_is_shared(@bytes + mask, font, start, cell, cell)
  @bytes.append(mask)
  @starts[cell.shape] = start
  start
}

// Whether every mask that there was is still there.
pub spec fn Masks.extends(self, before: Masks) -> Bool {
  identical(@font, before.font) and keeps_masks(before.bytes, @bytes, @font)
}

pub spec fn keeps_masks(before: [u8], after: [u8], font: Font) -> Bool {
  every start: Size {
    every cell: Cell {
      if has_mask(before, font, start, cell) { has_mask(after, font, start, cell) }
    }
  }
}

spec fn has_mask_for(bytes: [u8], font: Font, start: Int, shape: u64) -> Bool {
  every cell: Cell {
    if cell.shape == shape { has_mask(bytes, font, start, cell) }
  }
}

// Whether a cell's mask is at `start`.
pub spec fn has_mask(bytes: [u8], font: Font, start: Int, cell: Cell) -> Bool {
  opaque

  every strip in 0..strip_count(font.width) {
    has_strip(bytes, font, start + strip * font.height, cell, strip)
  }
}

pub spec fn has_strip(bytes: [u8], font: Font, start: Int, cell: Cell, strip: Int) -> Bool {
  0 <= start and start + font.height <= bytes.size and every at in start..start + font.height {
    is_strip_line(bytes[at], font, cell, strip_left(font.width, strip), at - start)
  }
}

pub spec fn is_strip_line(byte: u8, font: Font, cell: Cell, left: Int, y: Int) -> Bool {
  opaque

  every lane in 0..strip_width(font.width) {
    has_bit(byte, lane) == is_foreground(font, cell, left + lane, y)
  }
}

pub spec fn is_foreground(font: Font, cell: Cell, x: Int, y: Int) -> Bool {
  is_swapped = cell.pen().style.inverse != is_under_cursor(font, cell.cursor(), x, y)
  has_ink(font, cell.char(), cell.pen().style, cell.part(), x, y) != is_swapped
}

// Sets the pixels of one line of a strip.
pub inline fn draw_strip<lanes>(byte: u8, foreground: u32, background: u32, edit pixels: [u32]) {
  require pixels.size == lanes, lanes <= 8
  claim every lane in 0..lanes {
    pixels[lane] == if has_bit(byte, lane) { foreground } else { background }
  }

  for lane in 0..lanes {
    pixels[lane] = if (u32(byte) & lane_bits[lane]) != 0 { foreground } else { background }
  }
}

pub fn strip_width(width: CellSide) -> Int {
  if width >= 8 { 8 } else if width >= 4 { 4 } else { 1 }
}

pub fn strip_count(width: CellSide) -> Int { width.ceil_div(strip_width(width)) }

pub spec fn strip_left(width: CellSide, strip: Int) -> Int {
  min(strip * strip_width(width), width - strip_width(width))
}

fn mask_of(font: Font, cell: Cell) -> List<u8> {
  claim has_mask(result, font, 0, cell)

  pixels = ink.ink_of(font, cell.char(), cell.pen().style, cell.part(), cell.cursor())
  lanes = strip_width(font.width)
  var mask = List<u8>()
  for strip in 0..strip_count(font.width) {
    invariant mask.size == strip * font.height

    left = min(strip * lanes, font.width - lanes)
    spec before = mask
    for y in 0..font.height {
      invariant every at in before.size..mask.size {
        is_strip_line(mask[at], font, cell, left, at - before.size)
      }

      line = pixels[y * font.width + left..][..lanes]
      prove every lane in 0..lanes { line[lane] == is_foreground(font, cell, left + lane, y) }
      byte = to_byte(line)
      mask.push(byte)
    }
  }

  mask
}

fn to_byte(pixels: [Bool]) -> u8 {
  require pixels.size <= 8
  claim every lane in 0..pixels.size { has_bit(result, lane) == pixels[lane] }

  var byte: u8 = 0
  for lane, is_set in pixels { byte |= u8(Int(is_set) << lane) }

  byte
}
