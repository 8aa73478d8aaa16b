// Expands bit masks into pixels.
//
// A mask is stored as vertical strips, with one byte for each line of a strip, and a byte becomes
// one vector store. If the cell isn't a whole number of strips wide, its last strip overlaps the
// one before, so that no store is partial and none leaves the cell.
import ./cells { Cell }
import ./fonts { CellSide, Font }
import ./ink

const recent_size = 4096

// A byte's lowest bit is its strip's leftmost pixel.
const lane_bits: [u32; 8] = [1, 2, 4, 8, 16, 32, 64, 128]

// Where the mask for a cell's shape starts.
data Recent { shape: u64, start: Size }

// No cell has this shape, since its character would be out of range.
const unused = Recent { shape: u64.max_value(), start: 0 }

pub type Painter {
  pub readonly font: Font,
  masks: List<u8>,
  // Missing characters share an entry, so the font's size limits this and `masks`.
  starts: Map<u64, Size>,
  // A direct-mapped cache in front of `starts`.
  recent: List<Recent>,
}

pub fn Painter.new(take font: Font) -> Painter {
  Painter { font, masks: [], starts: Map(), recent: List.filled(recent_size, unused) }
}

// Draws cells side by side, with the first one's top left corner at `pixels[0]`.
pub fn Painter.draw(edit self, cells: [Cell], edit pixels: [u32], stride: Size) {
  match strip_width(@font.width) {
    8 => draw_in_strips<8>(edit self, cells, edit pixels, stride)
    4 => draw_in_strips<4>(edit self, cells, edit pixels, stride)
    else => draw_in_strips<1>(edit self, cells, edit pixels, stride)
  }
}

fn strip_width(width: CellSide) -> Int {
  if width >= 8 { 8 } else if width >= 4 { 4 } else { 1 }
}

simd fn draw_in_strips<lanes>(
  edit painter: Painter,
  cells: [Cell],
  edit pixels: [u32],
  stride: Size,
) {
  (width, height) = (painter.font.width, painter.font.height)
  for column, cell in cells {
    var start = painter.mask_start(cell)
    (foreground, background) = (cell.foreground(), cell.background())
    for x in 0..width by lanes {
      var at = column * width + min(x, width - lanes)
      for byte in painter.masks[start..start + height] {
        edit strip = pixels[at..at + lanes]
        for lane in 0..lanes {
          strip[lane] = if (u32(byte) & lane_bits[lane]) != 0 { foreground } else { background }
        }

        at += stride
      }

      start += height
    }
  }
}

inline fn Painter.mask_start(edit self, cell: Cell) -> Size {
  // Neighboring characters of one style get neighboring slots.
  slot = Int((cell.shape / 128 + cell.shape % 128 * 1237) % recent_size)
  if @recent[slot].shape != cell.shape {
    @recent[slot] = Recent { shape: cell.shape, start: @find_or_make_mask(cell) }
  }

  @recent[slot].start
}

fn Painter.find_or_make_mask(edit self, cell: Cell) -> Size {
  if @starts.get(cell.shape) is some(start) { return start }
  char = ink.drawn_as(@font, cell.char())
  shape = Cell.new(char, cell.pen(), cell.part()).shape
  if @starts.get(shape) is some(start) { return start }

  start = @masks.size
  @masks.append(to_strips(ink.ink_of(@font, char, cell.pen().style, cell.part()), @font.width))
  @starts[shape] = start
  start
}

fn to_strips(has_ink: [Bool], width: CellSide) -> List<u8> {
  lanes = strip_width(width)
  var mask = List<u8>()
  for strip in 0..width.ceil_div(lanes) {
    left = min(strip * lanes, width - lanes)
    for line in has_ink.chunks(width) {
      var byte: u8 = 0
      for lane in 0..lanes { byte |= u8(Int(line[left + lane]) << lane) }
      mask.push(byte)
    }
  }

  mask
}
