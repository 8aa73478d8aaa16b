// Expands bit masks into pixels. Cells are first queued, which looks up their bits, and then
// painted, which only reads the painter.
//
// Most cells are drawn straight from the font, through the probes of a look. Borders, missing
// characters and very wide or narrow cells are drawn from masks, which are made once and kept.
import ./boxes { CellSize }
import ./cells { Cell }
import ./fonts { Font, padding }
import ./looks { Probes, draw_line, look_of, widest_cell }
import ./strips { Masks, strip_width }

// How to draw one cell. For a mask, `place` is where it starts. For a glyph, from its lowest bit,
// it has one less than the bytes in each line (2 bits), the number of a look (7 bits), and where
// the glyph starts.
data Stamp { foreground: u32, background: u32, place: u64 }

// Cells side by side are all one color, or else have a stamp each, from this one on.
type Paint = solid(u32) | glyphs(Size) | masks(Size)

// Some cells of a row, from `column` on.
data Stroke { column: Size, count: Size, paint: Paint }

const no_look = u16.max_value()

pub type Painter {
  pub readonly font: Font,
  has_blank_space: Bool,
  masks: Masks = Masks.new(),
  // The looks that have been needed so far, one after another.
  probes: List<Probes> = [],
  // For each style, part and width of glyph, the low 9 bits of a stamp's `place`.
  looks: [u16; 128] = [no_look; 128],
  strokes: List<Stroke> = [],
  stamps: List<Stamp> = [],
}

pub fn Painter.new(take font: Font) -> Painter {
  // With a glyph of its own, a space needs no branch of its own.
  if has_looks(font) and font.glyph(' ') is none {
    font.add(' ', List.filled(font.bytes_per_line(1) * font.height, 0)) catch _ {
      panic("it's a glyph's size")
    }
  }

  has_blank_space = font.glyph(' ')?.is_blank() else true
  Painter { font, has_blank_space }
}

inline fn has_looks(font: Font) -> Bool { 4 <= font.width <= widest_cell }

// Queues cells side by side, from this column of a row.
pub fn Painter.queue(edit self, cells: [Cell], column: Size) {
  var done: Size = 0
  while done < cells.size {
    decreases cells.size - done

    first = @stamps.size
    is_glyph = is_from_font(@font, cells[done])
    if is_glyph { @stamp_glyphs(cells[done..]) } else { @stamp_masks(cells[done..]) }
    count = @stamps.size - first
    @strokes.push(Stroke {
      column: column + done,
      count,
      paint: if is_glyph { :glyphs(first) } else { :masks(first) },
    })

    if count <= 0 { panic("a stroke has at least its first cell") }
    done += count
  }
}

inline fn is_from_font(font: Font, cell: Cell) -> Bool {
  has_looks(font) and not cell.is_border() and font.slot(cell.code()).columns() != 0
}

// The same for cells that are all equal.
pub fn Painter.queue_equal(edit self, cells: [Cell], column: Size) {
  cell = cells.first() else return
  style = cell.pen().style
  if cell.char() != ' ' or not @has_blank_space or style.underline or style.strikethrough {
    return @queue(cells, column)
  }

  @strokes.push(Stroke { column, count: cells.size, paint: :solid(u32.wrap(cell.shown_colors())) })
}

// How many strokes have been queued.
pub fn Painter.queued(self) -> Size { @strokes.size }

pub fn Painter.clear_queue(edit self) {
  @strokes.clear()
  @stamps.clear()
}

// Stamps cells until one needs a mask.
fn Painter.stamp_glyphs(edit self, cells: [Cell]) {
  for cell in cells {
    slot = @font.slot(cell.code())
    if slot.columns() == 0 or cell.is_border() { return }
    kind = cell.form() * 2 + (slot.columns() - 1) % 2
    if @looks[kind] == no_look { @looks[kind] = @add_look(cell, slot.columns()) }
    colors = cell.shown_colors()
    @stamps.push(Stamp {
      foreground: u32(colors >> 32),
      background: u32.wrap(colors),
      place: (u64(slot.start()) << 9) | u64(@looks[kind]),
    })
  }
}

// Stamps cells until one needs no mask.
fn Painter.stamp_masks(edit self, cells: [Cell]) {
  for cell in cells {
    if is_from_font(@font, cell) { return }
    place = u64(@masks.start_of(@font, cell))
    @stamps.push(Stamp { foreground: cell.foreground(), background: cell.background(), place })
  }
}

fn Painter.add_look(edit self, cell: Cell, glyph_columns: Int) -> u16 {
  number = @probes.size / @font.height
  size = CellSize { width: @font.width, height: @font.height }
  @probes.append(look_of(size, cell.pen().style, cell.part(), glyph_columns))
  u16(number * 4 + @font.bytes_per_line(glyph_columns) - 1)
}

// A cell's lines from `first` up to `last`.
pub data Lines { first: LineNumber, last: LineNumber }

pub type LineNumber = Int where 0 <= it <= 65_535

// Paints some lines of the strokes from `first` up to `last`, which are all in one row. `pixels`
// starts with the first of those lines.
pub fn Painter.paint(
  self,
  first: Size,
  last: Size,
  lines: Lines,
  edit pixels: [u32],
  stride: Size,
) {
  for Stroke { column, count, paint } in @strokes[first..last] {
    edit corner = pixels[column * @font.width..]
    match paint {
      :solid(color) => fill_lines(lines, count * @font.width, color, edit corner, stride)
      :glyphs(start) => @paint_glyphs(lines, @stamps[start..start + count], edit corner, stride)
      :masks(start) => @paint_masks(lines, @stamps[start..start + count], edit corner, stride)
    }
  }
}

simd fn fill_lines(lines: Lines, width: Size, color: u32, edit pixels: [u32], stride: Size) {
  for y in 0..lines.last - lines.first {
    edit line = pixels[y * stride..][..width]
    if width < 16 {
      line.fill(color)
      continue
    }

    // The last vector overlaps the one before it.
    vector = [color; 16]
    for x in 0..width by 16 {
      at = min(x, width - 16)
      for k in 0..16 { line[at + k] = vector[k] }
    }
  }
}

// With its width a constant, a line of a cell takes one or two stores.
simd fn Painter.paint_glyphs(
  self,
  lines: Lines,
  stamps: [Stamp],
  edit pixels: [u32],
  stride: Size,
) {
  match @font.width {
    4 => paint_at_width<4>(self, lines, stamps, edit pixels, stride)
    5 => paint_at_width<5>(self, lines, stamps, edit pixels, stride)
    6 => paint_at_width<6>(self, lines, stamps, edit pixels, stride)
    7 => paint_at_width<7>(self, lines, stamps, edit pixels, stride)
    8 => paint_at_width<8>(self, lines, stamps, edit pixels, stride)
    9 => paint_at_width<9>(self, lines, stamps, edit pixels, stride)
    10 => paint_at_width<10>(self, lines, stamps, edit pixels, stride)
    11 => paint_at_width<11>(self, lines, stamps, edit pixels, stride)
    12 => paint_at_width<12>(self, lines, stamps, edit pixels, stride)
    13 => paint_at_width<13>(self, lines, stamps, edit pixels, stride)
    14 => paint_at_width<14>(self, lines, stamps, edit pixels, stride)
    15 => paint_at_width<15>(self, lines, stamps, edit pixels, stride)
    else => paint_at_width<16>(self, lines, stamps, edit pixels, stride)
  }
}

inline fn paint_at_width<width>(
  painter: Painter,
  lines: Lines,
  stamps: [Stamp],
  edit pixels: [u32],
  stride: Size,
) {
  for y in lines.first..lines.last by 2 {
    edit corner = pixels[(y - lines.first) * stride..]
    if y + 2 <= lines.last {
      paint_lines<width, 2>(painter, y, stamps, edit corner, stride)
    } else {
      paint_lines<width, 1>(painter, y, stamps, edit corner, stride)
    }
  }
}

// Paints `count` lines, from the cell's line `top`.
inline fn paint_lines<width, count>(
  painter: Painter,
  top: LineNumber,
  stamps: [Stamp],
  edit pixels: [u32],
  stride: Size,
) {
  require 1 <= width <= widest_cell, 1 <= count <= 2
  require (count - 1) * stride + stamps.size * width <= pixels.size

  (bits, looks, height) = (painter.font.all_bits(), painter.probes[top..], painter.font.height)
  for column, Stamp { foreground, background, place } in stamps {
    probes = looks[Int(place / 4 % 128) * height..][..count]
    line_size = Int(place % 4) + 1
    start = Int(place >> 9) + top * line_size
    glyph = bits[start..start + padding]
    for y in 0..count {
      at = y * stride + column * width
      pixels.prefetch(at + 64)
      line = glyph.load_le32(y * line_size) | probes[y].rule
      draw_line<width>(line, probes[y].bits, foreground, background, edit pixels[at..at + width])
    }
  }
}

fn Painter.paint_masks(self, lines: Lines, stamps: [Stamp], edit pixels: [u32], stride: Size) {
  match strip_width(@font.width) {
    8 => paint_strips<8>(self, lines, stamps, edit pixels, stride)
    4 => paint_strips<4>(self, lines, stamps, edit pixels, stride)
    else => paint_strips<1>(self, lines, stamps, edit pixels, stride)
  }
}

simd fn paint_strips<lanes>(
  painter: Painter,
  lines: Lines,
  stamps: [Stamp],
  edit pixels: [u32],
  stride: Size,
) {
  for column, Stamp { foreground, background, place } in stamps {
    painter.masks.draw<lanes>(
      painter.font,
      Int(place) + lines.first,
      lines.last - lines.first,
      foreground,
      background,
      edit pixels[column * painter.font.width..],
      stride,
    )
  }
}
