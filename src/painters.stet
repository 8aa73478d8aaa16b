// Expands bit masks into pixels. Cells are first queued, which looks up their bits, and then
// painted, which only reads the painter.
//
// Most cells are drawn straight from the font, through the probes of a look. Borders, missing
// characters and very wide or narrow cells are drawn from masks, which are made once and kept.
import ./boxes { CellSize }
import ./cells { Cell }
import ./fonts { Font, padding }
import ./looks { Probes, draw_line, group_size, look_of, widest_cell }
import ./strips { Masks, strip_width }

// How to draw one cell. For a mask, `place` is where it starts. For a glyph, from its lowest bit,
// it has one less than the bytes in each line (2 bits), the number of a look (7 bits), and where
// the glyph starts.
data Stamp { foreground: u32, background: u32, place: u64 }

// Cells side by side are all one color, or else have a stamp each, from this one on.
type Paint = solid(u32) | glyphs(Size) | masks(Size)

// `at` is the first cell's top left pixel.
data Stroke { at: Size, count: Size, paint: Paint }

const no_look = u16.max_value()

pub type Painter {
  pub readonly font: Font,
  has_blank_space: Bool,
  masks: Masks = Masks.new(),
  // The looks that have been needed so far, one after another.
  probes: List<Probes> = [],
  // For each style, part and width of glyph, the low 9 bits of a stamp's `place`.
  looks: [u16; 128] = [no_look; 128],
  // These are in the order of their rows.
  strokes: List<Stroke> = [],
  stamps: List<Stamp> = [],
}

pub fn Painter.new(take font: Font) -> Painter {
  // With a glyph of its own, a space needs no branch of its own.
  if has_looks(font) and font.glyph(' ') is none {
    font.add(' ', List.filled(font.bytes_per_line(1) * font.height, 0)) catch _ {
      panic("it's a glyph's size")
    }
  }

  has_blank_space = font.glyph(' ')?.is_blank() else true
  Painter { font, has_blank_space }
}

inline fn has_looks(font: Font) -> Bool { 4 <= font.width <= widest_cell }

// Queues cells side by side, with the first one's top left corner at pixel `at`. No row can be
// queued after a lower one.
pub fn Painter.queue(edit self, cells: [Cell], at: Size) {
  var done: Size = 0
  while done < cells.size {
    decreases cells.size - done

    (first, corner) = (@stamps.size, at + done * @font.width)
    is_glyph = is_from_font(@font, cells[done])
    if is_glyph { @stamp_glyphs(cells[done..]) } else { @stamp_masks(cells[done..]) }
    count = @stamps.size - first
    @strokes.push(Stroke {
      at: corner,
      count,
      paint: if is_glyph { :glyphs(first) } else { :masks(first) },
    })

    if count <= 0 { panic("a stroke has at least its first cell") }
    done += count
  }
}

inline fn is_from_font(font: Font, cell: Cell) -> Bool {
  has_looks(font) and not cell.is_border() and font.slot(cell.code()).columns() != 0
}

// The same for cells that are all equal.
pub fn Painter.queue_equal(edit self, cells: [Cell], at: Size) {
  cell = cells.first() else return
  style = cell.pen().style
  if cell.char() != ' ' or not @has_blank_space or style.underline or style.strikethrough {
    return @queue(cells, at)
  }

  @strokes.push(Stroke { at, count: cells.size, paint: :solid(u32.wrap(cell.shown_colors())) })
}

// How many pixels are queued for each line of a row, in all the rows together.
pub fn Painter.queued_width(self) -> Int { @strokes.sum(stroke => stroke.count) * @font.width }

pub fn Painter.clear_queue(edit self) {
  @strokes.clear()
  @stamps.clear()
}

// Stamps cells until one needs a mask.
fn Painter.stamp_glyphs(edit self, cells: [Cell]) {
  for cell in cells {
    slot = @font.slot(cell.code())
    if slot.columns() == 0 or cell.is_border() { return }
    kind = cell.form() * 2 + (slot.columns() - 1) % 2
    if @looks[kind] == no_look { @looks[kind] = @add_look(cell, slot.columns()) }
    colors = cell.shown_colors()
    @stamps.push(Stamp {
      foreground: u32(colors >> 32),
      background: u32.wrap(colors),
      place: (u64(slot.start()) << 9) | u64(@looks[kind]),
    })
  }
}

// Stamps cells until one needs no mask.
fn Painter.stamp_masks(edit self, cells: [Cell]) {
  for cell in cells {
    if is_from_font(@font, cell) { return }
    place = u64(@masks.start_of(@font, cell))
    @stamps.push(Stamp { foreground: cell.foreground(), background: cell.background(), place })
  }
}

fn Painter.add_look(edit self, cell: Cell, glyph_columns: Int) -> u16 {
  number = @probes.size / @groups()
  size = CellSize { width: @font.width, height: @font.height }
  @probes.append(look_of(size, cell.pen().style, cell.part(), glyph_columns))
  u16(number * 4 + @font.bytes_per_line(glyph_columns) - 1)
}

// How many groups of lines a cell has.
pub fn Painter.groups(self) -> Size { @font.height.ceil_div(group_size) }

// Paints one group of lines of each queued cell that starts in `pixels`, which is the part of the
// framebuffer from pixel `origin` on.
pub fn Painter.paint(self, group: Size, edit pixels: [u32], origin: Size, stride: Size) {
  first = @strokes.partition_point(stroke => stroke.at < origin)
  last = @strokes.partition_point(stroke => stroke.at < origin + pixels.size)
  lines = Lines { group, count: min(group_size, @font.height - group * group_size), stride }
  for Stroke { at, count, paint } in @strokes[first..last] {
    edit corner = pixels[at - origin + group * group_size * stride..]
    match paint {
      :solid(color) => fill_lines(lines, count * @font.width, color, edit corner)
      :glyphs(start) => @paint_glyphs(lines, @stamps[start..start + count], edit corner)
      :masks(start) => @paint_masks(lines, @stamps[start..start + count], edit corner)
    }
  }
}

// A group of lines, and how many it has.
data Lines { group: Size where it < 1 << 16, count: Size where it <= group_size, stride: Size }

simd fn fill_lines(lines: Lines, width: Size, color: u32, edit pixels: [u32]) {
  for y in 0..lines.count { pixels[y * lines.stride..][..width].fill(color) }
}

// With its width a constant, a line of a cell takes one or two stores.
simd fn Painter.paint_glyphs(self, lines: Lines, stamps: [Stamp], edit pixels: [u32]) {
  match @font.width {
    4 => paint_at_width<4>(self, lines, stamps, edit pixels)
    5 => paint_at_width<5>(self, lines, stamps, edit pixels)
    6 => paint_at_width<6>(self, lines, stamps, edit pixels)
    7 => paint_at_width<7>(self, lines, stamps, edit pixels)
    8 => paint_at_width<8>(self, lines, stamps, edit pixels)
    9 => paint_at_width<9>(self, lines, stamps, edit pixels)
    10 => paint_at_width<10>(self, lines, stamps, edit pixels)
    11 => paint_at_width<11>(self, lines, stamps, edit pixels)
    12 => paint_at_width<12>(self, lines, stamps, edit pixels)
    13 => paint_at_width<13>(self, lines, stamps, edit pixels)
    14 => paint_at_width<14>(self, lines, stamps, edit pixels)
    15 => paint_at_width<15>(self, lines, stamps, edit pixels)
    else => paint_at_width<16>(self, lines, stamps, edit pixels)
  }
}

inline fn paint_at_width<width>(
  painter: Painter,
  lines: Lines,
  stamps: [Stamp],
  edit pixels: [u32],
) {
  if lines.count == group_size {
    paint_lines<width, group_size>(painter, lines, 0, stamps, edit pixels)
  } else {
    for y in 0..lines.count {
      paint_lines<width, 1>(painter, lines, y, stamps, edit pixels[y * lines.stride..])
    }
  }
}

// Paints `count` of a group's lines, from its `first`.
inline fn paint_lines<width, count>(
  painter: Painter,
  lines: Lines,
  first: Size,
  stamps: [Stamp],
  edit pixels: [u32],
) {
  require 1 <= width <= widest_cell, 1 <= count, first + count <= group_size
  require (count - 1) * lines.stride + stamps.size * width <= pixels.size

  (bits, looks, groups) = (painter.font.all_bits(), painter.probes[lines.group..], painter.groups())
  for column, Stamp { foreground, background, place } in stamps {
    probes = looks[Int(place / 4 % 128) * groups]
    line_size = Int(place % 4) + 1
    start = Int(place >> 9) + lines.group * group_size * line_size
    glyph = bits[start..start + padding]
    for y in 0..count {
      at = y * lines.stride + column * width
      pixels.prefetch(at + 64)
      line = glyph.load_le32((first + y) * line_size) | probes.rules[first + y]
      draw_line<width>(
        line,
        probes.bits[first + y],
        foreground,
        background,
        edit pixels[at..at + width],
      )
    }
  }
}

fn Painter.paint_masks(self, lines: Lines, stamps: [Stamp], edit pixels: [u32]) {
  match strip_width(@font.width) {
    8 => paint_strips<8>(self, lines, stamps, edit pixels)
    4 => paint_strips<4>(self, lines, stamps, edit pixels)
    else => paint_strips<1>(self, lines, stamps, edit pixels)
  }
}

simd fn paint_strips<lanes>(painter: Painter, lines: Lines, stamps: [Stamp], edit pixels: [u32]) {
  for column, Stamp { foreground, background, place } in stamps {
    start = Int(place) + lines.group * group_size
    painter.masks.draw<lanes>(
      painter.font,
      start,
      lines.count,
      foreground,
      background,
      edit pixels[column * painter.font.width..],
      lines.stride,
    )
  }
}
