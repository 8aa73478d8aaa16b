// Masks for the cells that can't be drawn straight from the font.
//
// A mask is stored as vertical strips, with one byte for each line of a strip, and a byte becomes
// one vector store. If the cell isn't a whole number of strips wide, its last strip overlaps the
// one before, so that no store is partial and none leaves the cell.
import ./cells { Cell }
import ./fonts { CellSide, Font }
import ./ink

const recent_size = 4096

// A byte's lowest bit is its strip's leftmost pixel.
const lane_bits: [u32; 8] = [1, 2, 4, 8, 16, 32, 64, 128]

// Where the mask for a cell's shape starts.
data Recent { shape: u64, start: Size }

// No cell has this shape, since its character would be out of range.
const unused = Recent { shape: u64.max_value(), start: 0 }

pub type Masks {
  pub readonly bytes: List<u8> = [],
  // Missing characters share an entry, so the font's size limits this and `bytes`.
  starts: Map<u64, Size> = Map(),
  // A direct-mapped cache in front of `starts`. It's empty until there's a mask.
  recent: List<Recent> = [],
}

pub fn Masks.new() -> Masks { Masks {} }

// Returns where a cell's mask starts, making it if need be.
pub inline fn Masks.start_of(edit self, font: Font, cell: Cell) -> Size {
  if @recent.is_empty() { @recent.grow_by(recent_size, unused) }

  // Neighboring characters of one style get neighboring slots.
  slot = Int((cell.shape / 128 + cell.shape % 128 * 1237) % recent_size)
  if @recent[slot].shape != cell.shape {
    @recent[slot] = Recent { shape: cell.shape, start: @find_or_make(font, cell) }
  }

  @recent[slot].start
}

fn Masks.find_or_make(edit self, font: Font, cell: Cell) -> Size {
  if @starts.get(cell.shape) is some(start) { return start }
  char = ink.drawn_as(font, cell.char())
  shape = Cell.new(char, cell.pen(), cell.part()).shape
  if @starts.get(shape) is some(start) { return start }

  start = @bytes.size
  @bytes.append(to_strips(ink.ink_of(font, char, cell.pen().style, cell.part()), font.width))
  @starts[shape] = start
  start
}

// Sets the pixels of one line of a strip.
pub inline fn draw_strip<lanes>(byte: u8, foreground: u32, background: u32, edit pixels: [u32]) {
  require pixels.size == lanes, lanes <= 8

  for lane in 0..lanes {
    pixels[lane] = if (u32(byte) & lane_bits[lane]) != 0 { foreground } else { background }
  }
}

pub fn strip_width(width: CellSide) -> Int {
  if width >= 8 { 8 } else if width >= 4 { 4 } else { 1 }
}

fn to_strips(has_ink: [Bool], width: CellSide) -> List<u8> {
  lanes = strip_width(width)
  var mask = List<u8>()
  for strip in 0..width.ceil_div(lanes) {
    left = min(strip * lanes, width - lanes)
    for line in has_ink.chunks(width) {
      var byte: u8 = 0
      for lane in 0..lanes { byte |= u8(Int(line[left + lane]) << lane) }
      mask.push(byte)
    }
  }

  mask
}
