// Expands bit masks into pixels. Cells are first queued, which looks up their bits, and then
// painted, which only reads the painter.
//
// Most cells are drawn straight from the font, through the probes of a look, and most of those in
// runs of ASCII. Borders, missing characters and very wide cells are drawn from masks, which are
// made once and kept.
import ./cells { Cell }
import ./fonts { Font, padding }
import ./letters {
  AsciiLine, append_run, are_ascii_lines, ascii_lines_of, draw_letters, shortest_run,
}
import ./looks { Looks, draw_line, has_looks, is_from_font, widest_cell }
import ./strips { Masks, draw_strip, strip_width }

// How to draw one cell. For a mask, `place` is where it starts. For a glyph, from its lowest bit,
// it has one less than the bytes in each line (2 bits), the number of a look (7 bits), and where
// the glyph starts.
data Stamp { foreground: u32, background: u32, place: u64 }

// ASCII in one pen, whose letters are queued from `first` on.
data Run { foreground: u32, background: u32, look: u32, first: Size }

// Cells side by side are all one color, or a run, or else have a stamp each, from this one on.
type Paint = solid(u32) | ascii(Run) | glyphs(Size) | masks(Size)

// Some cells of a row, from `column` on.
data Stroke { column: Size, count: Size, paint: Paint }

// How many cells get stamps before a run is looked for again.
const stamps_at_once = 8

pub type Painter {
  pub readonly font: Font,
  has_blank_space: Bool,
  ascii_lines: List<AsciiLine>,
  masks: Masks,
  looks: Looks,
  strokes: List<Stroke> = [],
  stamps: List<Stamp> = [],
  letters: List<u8> = [],
}
  claim identical(@masks.font, @font) and identical(@looks.font, @font)
  claim @ascii_lines.is_empty() or are_ascii_lines(@ascii_lines, @font)

pub fn Painter.new(take font: Font) -> Painter {
  // With a glyph of its own, a space needs no branch of its own.
  if has_looks(font) and font.glyph(' ') is none {
    font.add(' ', List.filled(font.bytes_per_line(1) * font.height, 0)) catch _ {
      panic("it's a glyph's size")
    }
  }

  has_blank_space = font.glyph(' ')?.is_blank() else true
  ascii_lines = ascii_lines_of(font)
  (masks, looks) = (Masks.new(proof_only(font)), Looks.new(proof_only(font)))
  Painter { font, has_blank_space, ascii_lines, masks, looks }
}

// Queues a row's cells from `start` up to `end`.
pub fn Painter.queue(edit self, cells: [Cell], start: Size, end: Size) {
  require start <= end <= cells.size

  var at = start
  while at < end {
    count = if @may_start_run(cells[at..end]) { @queue_run(cells[at..], at, end - at) } else { 0 }
    at += if count > 0 { count } else { @queue_stamps(cells[at..end], at) }
  }
}

// The same for cells that are all equal.
pub fn Painter.queue_equal(edit self, cells: [Cell], start: Size, end: Size) {
  require start < end <= cells.size

  cell = cells[start]
  style = cell.pen().style
  if cell.code() != ' ' or not @has_blank_space or style.underline or style.strikethrough {
    return @queue(cells, start, end)
  }

  color = u32.wrap(cell.shown_colors())
  @strokes.push(Stroke { column: start, count: end - start, paint: :solid(color) })
}

// How many strokes have been queued.
pub fn Painter.queued(self) -> Size { @strokes.size }

pub fn Painter.clear_queue(edit self) {
  @strokes.clear()
  @stamps.clear()
  @letters.clear()
}

// A quick test that most cells fail if they don't start a run.
inline fn Painter.may_start_run(self, cells: [Cell]) -> Bool {
  if @ascii_lines.is_empty() or cells.size < shortest_run { return false }
  space = cells[0].blanked()
  cells[0].is_printable_like(space)
    & cells[shortest_run / 2].is_printable_like(space)
    & cells[shortest_run - 1].is_printable_like(space)
}

// Queues the first cells if they're a run, up to `most` of them, and returns how many that was.
inline fn Painter.queue_run(edit self, cells: [Cell], column: Size, most: Size) -> Size {
  proved require not @ascii_lines.is_empty()

  first = @letters.size
  count = append_run(edit @letters, cells, most)
  if count == 0 { return 0 }

  colors = cells[0].shown_colors()
  look = u32(@looks.look_for(@font, cells[0], 1) / 4)
  run = Run { foreground: u32(colors >> 32), background: u32.wrap(colors), look, first }
  @strokes.push(Stroke { column, count, paint: :ascii(run) })
  count
}

// Queues the first cell, and those after it that are drawn the same way, unless it comes to a run.
// Returns how many that was.
inline fn Painter.queue_stamps(edit self, cells: [Cell], column: Size) -> Size {
  require cells.size > 0
  claim result > 0

  first = @stamps.size
  are_glyphs = is_from_font(@font, cells[0])
  var count = cells.size
  for at, cell in cells {
    if at > 0
        and (is_from_font(@font, cell) != are_glyphs
          or (at % stamps_at_once == 0 and @may_start_run(cells[at..]))) {
      count = at
      break
    }

    @stamps.push(if are_glyphs { @glyph_stamp(cell) } else { @mask_stamp(cell) })
  }

  @strokes.push(Stroke {
    column,
    count,
    paint: if are_glyphs { :glyphs(first) } else { :masks(first) },
  })

  count
}

inline fn Painter.glyph_stamp(edit self, cell: Cell) -> Stamp {
  proved require is_from_font(@font, cell)

  (slot, colors) = (@font.slot(cell.code()), cell.shown_colors())
  place = (u64(slot.start()) << 9) | u64(@looks.look_for(@font, cell, slot.columns()))
  Stamp { foreground: u32(colors >> 32), background: u32.wrap(colors), place }
}

inline fn Painter.mask_stamp(edit self, cell: Cell) -> Stamp {
  place = u64(@masks.start_of(@font, cell))
  Stamp { foreground: cell.foreground(), background: cell.background(), place }
}

// A cell's lines from `first` up to `last`.
pub data Lines { first: LineNumber, last: LineNumber }

pub type LineNumber = Int where 0 <= it <= 65_535

// Paints some lines of the strokes from `first` up to `last`, which are all in one row. `pixels`
// starts with the first of those lines.
pub fn Painter.paint(
  self,
  first: Size,
  last: Size,
  lines: Lines,
  edit pixels: [u32],
  stride: Size,
) {
  for Stroke { column, count, paint } in @strokes[first..last] {
    edit corner = pixels[column * @font.width..]
    match paint {
      :solid(color) => fill_lines(lines, count * @font.width, color, edit corner, stride)
      :ascii(run) => @paint_run(lines, run, count, edit corner, stride)
      :glyphs(start) => @paint_glyphs(lines, @stamps[start..start + count], edit corner, stride)
      :masks(start) => @paint_masks(lines, @stamps[start..start + count], edit corner, stride)
    }
  }
}

simd fn fill_lines(lines: Lines, width: Size, color: u32, edit pixels: [u32], stride: Size) {
  for y in 0..lines.last - lines.first {
    edit line = pixels[y * stride..][..width]
    if width < 16 {
      line.fill(color)
      continue
    }

    // The last vector overlaps the one before it.
    vector = [color; 16]
    for x in 0..width by 16 {
      at = min(x, width - 16)
      line.prefetch(min(at + 256, width - 16))
      for k in 0..16 { line[at + k] = vector[k] }
    }
  }
}

// With its width a constant, a line of a cell takes one or two stores.
simd fn Painter.paint_run(
  self,
  lines: Lines,
  run: Run,
  count: Size,
  edit pixels: [u32],
  stride: Size,
) {
  letters = @letters[run.first..run.first + count]
  for y in lines.first..lines.last {
    line = @ascii_lines[y]
    probes = @looks.probes[Int(run.look) * @font.height + y]
    edit out = pixels[(y - lines.first) * stride..][..count * @font.width]
    match @font.width {
      1 => draw_letters<1>(letters, line, probes, run.foreground, run.background, edit out)
      2 => draw_letters<2>(letters, line, probes, run.foreground, run.background, edit out)
      3 => draw_letters<3>(letters, line, probes, run.foreground, run.background, edit out)
      4 => draw_letters<4>(letters, line, probes, run.foreground, run.background, edit out)
      5 => draw_letters<5>(letters, line, probes, run.foreground, run.background, edit out)
      6 => draw_letters<6>(letters, line, probes, run.foreground, run.background, edit out)
      7 => draw_letters<7>(letters, line, probes, run.foreground, run.background, edit out)
      8 => draw_letters<8>(letters, line, probes, run.foreground, run.background, edit out)
      9 => draw_letters<9>(letters, line, probes, run.foreground, run.background, edit out)
      10 => draw_letters<10>(letters, line, probes, run.foreground, run.background, edit out)
      11 => draw_letters<11>(letters, line, probes, run.foreground, run.background, edit out)
      12 => draw_letters<12>(letters, line, probes, run.foreground, run.background, edit out)
      13 => draw_letters<13>(letters, line, probes, run.foreground, run.background, edit out)
      14 => draw_letters<14>(letters, line, probes, run.foreground, run.background, edit out)
      15 => draw_letters<15>(letters, line, probes, run.foreground, run.background, edit out)
      else => draw_letters<16>(letters, line, probes, run.foreground, run.background, edit out)
    }
  }
}

simd fn Painter.paint_glyphs(
  self,
  lines: Lines,
  stamps: [Stamp],
  edit pixels: [u32],
  stride: Size,
) {
  match @font.width {
    1 => paint_at_width<1>(self, lines, stamps, edit pixels, stride)
    2 => paint_at_width<2>(self, lines, stamps, edit pixels, stride)
    3 => paint_at_width<3>(self, lines, stamps, edit pixels, stride)
    4 => paint_at_width<4>(self, lines, stamps, edit pixels, stride)
    5 => paint_at_width<5>(self, lines, stamps, edit pixels, stride)
    6 => paint_at_width<6>(self, lines, stamps, edit pixels, stride)
    7 => paint_at_width<7>(self, lines, stamps, edit pixels, stride)
    8 => paint_at_width<8>(self, lines, stamps, edit pixels, stride)
    9 => paint_at_width<9>(self, lines, stamps, edit pixels, stride)
    10 => paint_at_width<10>(self, lines, stamps, edit pixels, stride)
    11 => paint_at_width<11>(self, lines, stamps, edit pixels, stride)
    12 => paint_at_width<12>(self, lines, stamps, edit pixels, stride)
    13 => paint_at_width<13>(self, lines, stamps, edit pixels, stride)
    14 => paint_at_width<14>(self, lines, stamps, edit pixels, stride)
    15 => paint_at_width<15>(self, lines, stamps, edit pixels, stride)
    else => paint_at_width<16>(self, lines, stamps, edit pixels, stride)
  }
}

inline fn paint_at_width<width>(
  painter: Painter,
  lines: Lines,
  stamps: [Stamp],
  edit pixels: [u32],
  stride: Size,
) {
  for y in lines.first..lines.last by 2 {
    edit corner = pixels[(y - lines.first) * stride..]
    if y + 2 <= lines.last {
      paint_lines<width, 2>(painter, y, stamps, edit corner, stride)
    } else {
      paint_lines<width, 1>(painter, y, stamps, edit corner, stride)
    }
  }
}

// Paints `count` lines, from the cell's line `top`.
inline fn paint_lines<width, count>(
  painter: Painter,
  top: LineNumber,
  stamps: [Stamp],
  edit pixels: [u32],
  stride: Size,
) {
  require 1 <= width <= widest_cell, 1 <= count <= 2
  require (count - 1) * stride + stamps.size * width <= pixels.size

  (bits, looks, height) =
    (painter.font.all_bits(), painter.looks.probes[top..], painter.font.height)
  for column, Stamp { foreground, background, place } in stamps {
    probes = looks[Int(place / 4 % 128) * height..][..count]
    line_size = Int(place % 4) + 1
    start = Int(place >> 9) + top * line_size
    glyph = bits[start..start + padding]
    for y in 0..count {
      at = y * stride + column * width
      pixels.prefetch(at + 64)
      line = glyph.load_le32(y * line_size) | probes[y].rule
      draw_line<width>(line, probes[y].bits, foreground, background, edit pixels[at..at + width])
    }
  }
}

fn Painter.paint_masks(self, lines: Lines, stamps: [Stamp], edit pixels: [u32], stride: Size) {
  match strip_width(@font.width) {
    8 => paint_strips<8>(self, lines, stamps, edit pixels, stride)
    4 => paint_strips<4>(self, lines, stamps, edit pixels, stride)
    else => paint_strips<1>(self, lines, stamps, edit pixels, stride)
  }
}

simd fn paint_strips<lanes>(
  painter: Painter,
  lines: Lines,
  stamps: [Stamp],
  edit pixels: [u32],
  stride: Size,
) {
  (width, height, bytes) = (painter.font.width, painter.font.height, painter.masks.bytes[..])
  for column, Stamp { foreground, background, place } in stamps {
    var start = Int(place)
    for x in 0..width by lanes {
      var at = column * width + min(x, width - lanes)
      for byte in bytes[start + lines.first..start + lines.last] {
        draw_strip<lanes>(byte, foreground, background, edit pixels[at..at + lanes])
        at += stride
      }

      start += height
    }
  }
}
