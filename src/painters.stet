// Expands bit masks into pixels. Cells are first queued, which looks up their bits, and then
// painted, which only reads the painter.
//
// Most cells are drawn straight from the font, through the probes of a look, and most of those in
// runs of ASCII. Borders, missing characters and very wide cells are drawn from masks, which are
// made once and kept.

part proofs/painters, proofs/painting

import ./canvases {
  Canvas, cell_in_row, color_in, paints_across, paints_down, paints_line, paints_nothing, x_of,
  y_of,
}
import ./cells { Cell }
import ./fonts { Font, padding }
import ./letters {
  AsciiLine, append_run, are_ascii_lines, ascii_lines_of, draw_letters, is_letter_of, run_has_ink,
  shortest_run,
}
import ./looks {
  Looks, Probes, draw_line, has_look, has_looks, is_from_font, look_alike, widest_cell,
}
import ./pictures { color_of, has_ink, has_plain_ink, ink_color, paper_color }
import ./strips { Masks, draw_strip, has_mask, strip_width }

// How to draw one cell. For a mask, `place` is where it starts. For a glyph, from its lowest bit,
// it has one less than the bytes in each line (2 bits), the number of a look (7 bits), and where
// the glyph starts.
data Stamp { foreground: u32, background: u32, place: u64 }

// ASCII in one pen, whose letters are queued from `first` on.
data Run { foreground: u32, background: u32, look: u16, first: Size }

// Cells side by side are all one color, or a run, or else have a stamp each, from this one on.
type Paint = solid(u32) | ascii(Run) | glyphs(Size) | masks(Size)

// Some cells of a row, from `column` on.
pub type Stroke { row: ProofOnly<List<Cell>>, column: Size, count: Size, paint: Paint }

// How many cells get stamps before a run is looked for again.
const stamps_at_once = 8

pub type Painter {
  pub readonly font: Font,
  has_blank_space: Bool,
  ascii_lines: List<AsciiLine>,
  masks: Masks,
  looks: Looks,
  pub readonly strokes: List<Stroke> = [],
  stamps: List<Stamp> = [],
  letters: List<u8> = [],
}
  claim identical(@masks.font, @font) and identical(@looks.font, @font)
  claim @ascii_lines.is_empty() or are_ascii_lines(@ascii_lines, @font)
  claim if @has_blank_space { @font.has_no_ink(' ') }
  // Each stroke has what it takes to draw its cells.
  claim every stroke in @strokes {
    stroke.is_ready(Supplies {
      font: @font,
      has_ascii: @ascii_lines.size > 0,
      masks: @masks.bytes,
      probes: @looks.probes,
      stamps: @stamps,
      letters: @letters,
    })
  }

pub fn Painter.new(take font: Font) -> Painter {
  // With a glyph of its own, a space needs no branch of its own.
  if has_looks(font) and font.glyph(' ') is none {
    font.add(' ', List.filled(font.bytes_per_line(1) * font.height, 0)) catch _ {
      panic("it's a glyph's size")
    }
  }

  has_blank_space = font.is_blank(' ')
  ascii_lines = ascii_lines_of(font)
  (masks, looks) = (Masks.new(proof_only(font)), Looks.new(proof_only(font)))
  Painter { font, has_blank_space, ascii_lines, masks, looks }
}

// Queues a row's cells from `start` up to `end`.
pub fn Painter.queue(edit self, row: [Cell], start: Size, end: Size) {
  require start <= end <= row.size
  claim @has_queued(old self, row, start, end)

  var at = start
  while at < end {
    invariant start <= at <= end and @has_queued(old self, row, start, at)

    count = if @may_start_run(row[at..end]) { @queue_run(row, at, end) } else { 0 }
    at += if count > 0 { count } else { @queue_stamps(row, at, end) }
  }
}

// The same for cells that are all equal.
pub fn Painter.queue_equal(edit self, row: [Cell], start: Size, end: Size) {
  require start < end <= row.size
  proved require every column in start..min(end, row.size) { row[column] == row[start] }
  claim @has_queued(old self, row, start, end)

  cell = row[start]
  style = cell.pen().style
  if cell.code() != ' ' or not @has_blank_space or style.underline or style.strikethrough {
    return @queue(row, start, end)
  }

  color = u32.wrap(cell.shown_colors())
  proof space_is_solid(@font, cell)
  proof shown_colors_are_right(cell)
  @push(Stroke { row: proof_only(row), column: start, count: end - start, paint: :solid(color) })
}

// Whether all that's been queued since `before` is strokes for just these cells of a row.
pub spec fn Painter.has_queued(self, before: Painter, row: [Cell], start: Int, end: Int) -> Bool {
  @extends(before, row) and every column in 0..row.size {
    cover(@strokes, before.strokes.size, @strokes.size, column) == (start <= column < end)
  }
}

// The same, for any of its cells.
pub spec fn Painter.extends(self, before: Painter, row: [Cell]) -> Bool {
  identical(@font, before.font)
    and before.strokes.is_prefix_of(@strokes)
    and are_in_row(@strokes, before.strokes.size, @strokes.size, row)
}

// Whether any of the strokes from `first` up to `last` covers a column.
pub spec fn cover(strokes: [Stroke], first: Int, last: Int, column: Int) -> Bool {
  any at in max(0, first)..min(last, strokes.size) {
    0 <= column - strokes[at].column < strokes[at].count
  }
}

pub spec fn are_in_row(strokes: [Stroke], first: Int, last: Int, row: [Cell]) -> Bool {
  0 <= first <= last <= strokes.size and every at in first..last {
    strokes[at].row == row and strokes[at].column + strokes[at].count <= row.size
  }
}

// How many strokes have been queued.
pub fn Painter.queued(self) -> Size { @strokes.size }

pub fn Painter.clear_queue(edit self) {
  @strokes.clear()
  @stamps.clear()
  @letters.clear()
}

// A quick test that most cells fail if they don't start a run.
inline fn Painter.may_start_run(self, cells: [Cell]) -> Bool {
  if @ascii_lines.is_empty() or cells.size < shortest_run { return false }
  space = cells[0].blanked()
  cells[0].is_printable_like(space)
    & cells[shortest_run / 2].is_printable_like(space)
    & cells[shortest_run - 1].is_printable_like(space)
}

// Queues the cells from `start` on if they're a run, and returns how many that was.
inline fn Painter.queue_run(edit self, row: [Cell], start: Size, end: Size) -> Size {
  proved require not @ascii_lines.is_empty()
  claim start + result <= end and @has_queued(old self, row, start, start + result)

  spec before = @supplies()
  first = @letters.size
  count = append_run(edit @letters, row[start..], end - start)
  if count == 0 {
    prove @letters == before.letters
    return 0
  }

  colors = row[start].shown_colors()
  proof shown_colors_are_right(row[start])
  prove every column in start..start + count {
    is_letter_of(@letters[first + column - start], row[column], row[start])
  }

  prove every column in start..start + count { look_alike(@font, row[start], row[column]) }
  look = @looks.look_for(@font, row[start], 1)
  proof strokes_stay_ready(@strokes, before, @supplies())
  run = Run { foreground: u32(colors >> 32), background: u32.wrap(colors), look, first }
  stroke = Stroke { row: proof_only(row), column: start, count, paint: :ascii(run) }
  proof unfold stroke.is_ready(@supplies())
  @push(stroke)
  count
}

// Queues the cell at `start`, and those after it that are drawn the same way, unless it comes to a
// run. Returns how many that was.
inline fn Painter.queue_stamps(edit self, row: [Cell], start: Size, end: Size) -> Size {
  require start < end <= row.size
  claim result > 0
  claim start + result <= end and @has_queued(old self, row, start, start + result)

  (first, cells) = (@stamps.size, row[start..end])
  are_glyphs = is_from_font(@font, cells[0])
  var count = cells.size
  for at, cell in cells {
    invariant identical(@font, old @font)
      and @strokes == old @strokes
      and @stamps.size == first + at
      and count == cells.size
    invariant every column in start..start + at {
      @stamps[first + column - start].is_for(row[column], are_glyphs, @supplies())
    }

    if at > 0
        and (is_from_font(@font, cell) != are_glyphs
          or (at % stamps_at_once == 0 and @may_start_run(cells[at..]))) {
      count = at
      break
    }

    @add_stamp(cell, are_glyphs)
  }

  paint = if are_glyphs { Paint.glyphs(first) } else { :masks(first) }
  stroke = Stroke { row: proof_only(row), column: start, count, paint }
  proof unfold stroke.is_ready(@supplies())
  @push(stroke)
  count
}

inline fn Painter.push(edit self, stroke: Stroke) {
  proved require stroke.is_ready(@supplies())
  claim @has_queued(old self, stroke.row, stroke.column, stroke.column + stroke.count)

  proof unfold stroke.is_ready(@supplies())
  @strokes.push(stroke)
  prove @strokes[@strokes.size - 1] == stroke
}

inline fn Painter.add_stamp(edit self, cell: Cell, is_glyph: Bool) {
  proved require if is_glyph { is_from_font(@font, cell) }
  claim @supplies().extend((old self).supplies()) and @strokes == old @strokes
  claim @stamps.size == old @stamps.size + 1
    and @stamps[old @stamps.size].is_for(cell, is_glyph, @supplies())

  spec before = @supplies()
  stamp = if is_glyph {
    glyph_stamp(@font, cell, edit @looks)
  } else {
    mask_stamp(@font, cell, edit @masks)
  }

  @stamps.push(stamp)
  proof strokes_stay_ready(@strokes, before, @supplies())
}

inline fn glyph_stamp(font: Font, cell: Cell, edit looks: Looks) -> Stamp {
  proved require identical(font, looks.font) and is_from_font(font, cell)
  claim looks.extends(old looks) and result.is_glyph(cell, font, looks.probes)

  (slot, colors) = (font.slot(cell.code()), cell.shown_colors())
  proof shown_colors_are_right(cell)
  look = looks.look_for(font, cell, slot.columns())
  prove look < 512 by { unfold has_look(looks.probes, font, look, cell) }
  place = u64(slot.start()) * 512 + u64(look)
  Stamp { foreground: u32(colors >> 32), background: u32.wrap(colors), place }
}

inline fn mask_stamp(font: Font, cell: Cell, edit masks: Masks) -> Stamp {
  proved require identical(font, masks.font)
  claim masks.extends(old masks) and result.is_mask(cell, font, masks.bytes)

  place = u64(masks.start_of(font, cell))
  Stamp { foreground: cell.foreground(), background: cell.background(), place }
}

// A cell's lines from `first` up to `last`.
pub data Lines { first: LineNumber, last: LineNumber }

pub type LineNumber = Int where 0 <= it <= 65_535

// Paints some lines of the strokes from `first` up to `last`, which are all in one row. `pixels`
// starts with the first of those lines.
pub fn Painter.paint(
  self,
  first: Size,
  last: Size,
  lines: Lines,
  edit pixels: [u32],
  stride: Size,
  row: ProofOnly<List<Cell>>,
) {
  proved require are_in_row(@strokes, first, last, row)
    and lines.first <= lines.last <= @font.height
  proved require 0 < row.size * @font.width <= stride
  claim @has_painted(first, last, lines, old pixels, pixels, stride, row)

  for number in first..last {
    invariant @has_painted(first, number, lines, old pixels, pixels, stride, row)

    Stroke { row: _, column, count, paint } = @strokes[number]
    spec site = Site { font: @font, row, stride, column, count, top: lines.first }
    spec before = pixels[..]
    proof unfold @strokes[number].is_ready(@supplies())
    @paint_stroke(
      paint,
      count,
      lines,
      edit pixels[column * @font.width..],
      stride,
      proof_only(site),
    )
    proof paints_within(
      site.canvas(),
      before,
      pixels,
      site.left(),
      site.left(),
      site.right(),
      lines.first,
      lines.last,
    )
    proof one_more_stroke(self, first, number, lines, old pixels, before, pixels, site)
  }
}

// Whether these lines of the strokes' cells have been given their colors, and no other pixel has
// changed.
pub spec fn Painter.has_painted(
  self,
  first: Int,
  last: Int,
  lines: Lines,
  before: [u32],
  after: [u32],
  stride: Int,
  row: [Cell],
) -> Bool {
  after.size == before.size and every at in 0..after.size {
    pixel = lines.first * stride + at
    (x, y) = (x_of(pixel, stride), y_of(pixel, stride))
    after[at]
      == if lines.first <= y < lines.last and cover(@strokes, first, last, x / @font.width) {
        color_in(@font, row, x, y)
      } else {
        before[at]
      }
  }
}

inline fn Painter.paint_stroke(
  self,
  paint: Paint,
  count: Size,
  lines: Lines,
  edit pixels: [u32],
  stride: Size,
  site: ProofOnly<Site>,
) {
  proved require site.is_for(@font, count, lines, stride)
  proved require every column in site.column..site.column + count {
    paint.is_for(site.row[column], column - site.column, @supplies())
  }

  claim site.is_painted(old pixels, pixels, lines.last)

  match paint {
    :solid(color) => {
      proof site_is_solid(site, color)
      fill_lines(lines, count * @font.width, color, edit pixels, stride, site)
    }
    :ascii(run) => @paint_run(lines, run, count, edit pixels, stride, site)
    :glyphs(start) => @paint_glyphs(lines, @stamps[start..start + count], edit pixels, stride, site)
    :masks(start) => @paint_masks(lines, @stamps[start..start + count], edit pixels, stride, site)
  }
}

simd fn fill_lines(
  lines: Lines,
  width: Size,
  color: u32,
  edit pixels: [u32],
  stride: Size,
  site: ProofOnly<Site>,
) {
  proved require site.is_for(site.font, site.count, lines, stride)
    and site.is_solid(color)
    and width == site.right() - site.left()
  claim site.is_painted(old pixels, pixels, lines.last)

  proof starts_unpainted(site, pixels)
  for y in lines.first..lines.last {
    invariant site.is_painted(old pixels, pixels, y)

    spec before = pixels[..]
    fill_line(color, edit pixels[(y - lines.first) * stride..][..width])
    proof one_more_line(site, old pixels, before, pixels, y)
  }
}

inline fn fill_line(color: u32, edit line: [u32]) {
  claim every at in 0..line.size { line[at] == color }

  if line.size < 16 { return line.fill(color) }

  // The last vector overlaps the one before it.
  vector = [color; 16]
  for x in 0..line.size by 16 {
    at = min(x, line.size - 16)
    line.prefetch(min(at + 256, line.size - 16))
    for k in 0..16 { line[at + k] = vector[k] }
  }
}

simd fn Painter.paint_run(
  self,
  lines: Lines,
  run: Run,
  count: Size,
  edit pixels: [u32],
  stride: Size,
  site: ProofOnly<Site>,
) {
  proved require site.is_for(@font, count, lines, stride)
  proved require every column in site.column..site.column + count {
    Paint.ascii(run).is_for(site.row[column], column - site.column, @supplies())
  }

  claim site.is_painted(old pixels, pixels, lines.last)

  letters = @letters[run.first..run.first + count]
  proof starts_unpainted(site, pixels)
  for y in lines.first..lines.last {
    invariant site.is_painted(old pixels, pixels, y)

    line = @ascii_lines[y]
    probes = @looks.probes[Int(run.look / 4) * @font.height + y]
    spec before = pixels[..]
    draw_run(
      @font.width,
      letters,
      line,
      probes,
      run,
      edit pixels[(y - lines.first) * stride..][..count * @font.width],
    )
    proof run_has_colors(self, run, site, y)
    proof one_more_line(site, old pixels, before, pixels, y)
  }
}

// With its width a constant, a line of a cell takes one or two stores.
inline fn draw_run(
  width: Size,
  letters: [u8],
  line: AsciiLine,
  probes: Probes,
  run: Run,
  edit out: [u32],
) {
  proved require 1 <= width <= widest_cell
  claim every at in 0..out.size {
    out[at]
      == if run_has_ink(letters, line, probes, width, at) { run.foreground } else { run.background }
  }

  match width {
    1 => draw_letters<1>(letters, line, probes, run.foreground, run.background, edit out)
    2 => draw_letters<2>(letters, line, probes, run.foreground, run.background, edit out)
    3 => draw_letters<3>(letters, line, probes, run.foreground, run.background, edit out)
    4 => draw_letters<4>(letters, line, probes, run.foreground, run.background, edit out)
    5 => draw_letters<5>(letters, line, probes, run.foreground, run.background, edit out)
    6 => draw_letters<6>(letters, line, probes, run.foreground, run.background, edit out)
    7 => draw_letters<7>(letters, line, probes, run.foreground, run.background, edit out)
    8 => draw_letters<8>(letters, line, probes, run.foreground, run.background, edit out)
    9 => draw_letters<9>(letters, line, probes, run.foreground, run.background, edit out)
    10 => draw_letters<10>(letters, line, probes, run.foreground, run.background, edit out)
    11 => draw_letters<11>(letters, line, probes, run.foreground, run.background, edit out)
    12 => draw_letters<12>(letters, line, probes, run.foreground, run.background, edit out)
    13 => draw_letters<13>(letters, line, probes, run.foreground, run.background, edit out)
    14 => draw_letters<14>(letters, line, probes, run.foreground, run.background, edit out)
    15 => draw_letters<15>(letters, line, probes, run.foreground, run.background, edit out)
    else => draw_letters<16>(letters, line, probes, run.foreground, run.background, edit out)
  }
}

simd fn Painter.paint_glyphs(
  self,
  lines: Lines,
  stamps: [Stamp],
  edit pixels: [u32],
  stride: Size,
  site: ProofOnly<Site>,
) {
  proved require site.is_for(@font, stamps.size, lines, stride) and @has_glyphs(stamps, site)
  claim site.is_painted(old pixels, pixels, lines.last)

  proof glyphs_are_narrow(self, stamps, site)
  match @font.width {
    1 => paint_at_width<1>(self, lines, stamps, edit pixels, stride, site)
    2 => paint_at_width<2>(self, lines, stamps, edit pixels, stride, site)
    3 => paint_at_width<3>(self, lines, stamps, edit pixels, stride, site)
    4 => paint_at_width<4>(self, lines, stamps, edit pixels, stride, site)
    5 => paint_at_width<5>(self, lines, stamps, edit pixels, stride, site)
    6 => paint_at_width<6>(self, lines, stamps, edit pixels, stride, site)
    7 => paint_at_width<7>(self, lines, stamps, edit pixels, stride, site)
    8 => paint_at_width<8>(self, lines, stamps, edit pixels, stride, site)
    9 => paint_at_width<9>(self, lines, stamps, edit pixels, stride, site)
    10 => paint_at_width<10>(self, lines, stamps, edit pixels, stride, site)
    11 => paint_at_width<11>(self, lines, stamps, edit pixels, stride, site)
    12 => paint_at_width<12>(self, lines, stamps, edit pixels, stride, site)
    13 => paint_at_width<13>(self, lines, stamps, edit pixels, stride, site)
    14 => paint_at_width<14>(self, lines, stamps, edit pixels, stride, site)
    15 => paint_at_width<15>(self, lines, stamps, edit pixels, stride, site)
    else => paint_at_width<16>(self, lines, stamps, edit pixels, stride, site)
  }
}

inline fn paint_at_width<width>(
  painter: Painter,
  lines: Lines,
  stamps: [Stamp],
  edit pixels: [u32],
  stride: Size,
  site: ProofOnly<Site>,
) {
  proved require width == painter.font.width
    and site.is_for(painter.font, stamps.size, lines, stride)
    and painter.has_glyphs(stamps, site)
  claim site.is_painted(old pixels, pixels, lines.last)

  proof starts_unpainted(site, pixels)
  for y in lines.first..lines.last by 2 {
    invariant site.is_painted(old pixels, pixels, min(y, lines.last))

    spec before = pixels[..]
    spec lower = Site { ..site, top: y }
    start = (y - lines.first) * stride
    if y + 2 <= lines.last {
      paint_lines<width, 2>(painter, y, stamps, edit pixels[start..], stride, proof_only(lower))
    } else {
      paint_lines<width, 1>(painter, y, stamps, edit pixels[start..], stride, proof_only(lower))
    }

    proof more_lines(site, old pixels, before, pixels, y, min(y + 2, lines.last))
  }
}

// Paints `count` lines, from the cell's line `top`.
inline fn paint_lines<width, count>(
  painter: Painter,
  top: LineNumber,
  stamps: [Stamp],
  edit pixels: [u32],
  stride: Size,
  site: ProofOnly<Site>,
) {
  require 1 <= width <= widest_cell, 1 <= count <= 2
  require (count - 1) * stride + stamps.size * width <= pixels.size
  proved require width == painter.font.width and top + count <= painter.font.height
  proved require site.is_for(painter.font, stamps.size, Lines { first: top, last: top }, stride)
    and painter.has_glyphs(stamps, site)
  claim site.is_painted(old pixels, pixels, top + count)

  (bits, looks, height) =
    (painter.font.all_bits(), painter.looks.probes[top..], painter.font.height)
  proof no_cells_painted(site, pixels, top + count)
  for column, Stamp { foreground, background, place } in stamps {
    invariant site.are_painted(old pixels, pixels, 0, column, top + count)

    probes = looks[Int(place / 4 % 128) * height..][..count]
    line_size = Int(place % 4) + 1
    start = Int(place >> 9) + top * line_size
    glyph = bits[start..start + padding]
    spec before_cell = pixels[..]
    proof cell_is_unpainted(site, pixels, column)
    for y in 0..count {
      invariant site.are_painted(before_cell, pixels, column, column + 1, top + y)

      at = y * stride + column * width
      pixels.prefetch(at + 64)
      line = glyph.load_le32(y * line_size) | probes[y].rule
      spec before = pixels[..]
      draw_line<width>(line, probes[y].bits, foreground, background, edit pixels[at..at + width])
      proof glyph_has_colors(painter, stamps, site, column, y, probes[y], line)
      proof one_more_cell_line(site, before_cell, before, pixels, column, y, at)
    }

    proof one_more_cell(site, old pixels, before_cell, pixels, column, top + count)
  }
}

fn Painter.paint_masks(
  self,
  lines: Lines,
  stamps: [Stamp],
  edit pixels: [u32],
  stride: Size,
  site: ProofOnly<Site>,
) {
  proved require site.is_for(@font, stamps.size, lines, stride) and @has_masks(stamps, site)
  claim site.is_painted(old pixels, pixels, lines.last)

  match strip_width(@font.width) {
    8 => paint_strips<8>(self, lines, stamps, edit pixels, stride, site)
    4 => paint_strips<4>(self, lines, stamps, edit pixels, stride, site)
    else => paint_strips<1>(self, lines, stamps, edit pixels, stride, site)
  }
}

simd fn paint_strips<lanes>(
  painter: Painter,
  lines: Lines,
  stamps: [Stamp],
  edit pixels: [u32],
  stride: Size,
  site: ProofOnly<Site>,
) {
  proved require lanes == strip_width(painter.font.width)
    and site.is_for(painter.font, stamps.size, lines, stride)
    and painter.has_masks(stamps, site)
  claim site.is_painted(old pixels, pixels, lines.last)

  (width, height, bytes) = (painter.font.width, painter.font.height, painter.masks.bytes[..])
  proof no_cells_painted(site, pixels, lines.last)
  for column, stamp in stamps {
    invariant site.are_painted(old pixels, pixels, 0, column, lines.last)

    spec before_cell = pixels[..]
    spec edge = site.edge(column)
    proof paints_nothing(site.canvas(), pixels, edge, edge, lines.first, lines.last)
    for strip in 0..width.ceil_div(lanes) {
      invariant site.canvas().paints(
        before_cell,
        pixels,
        edge,
        edge + min(strip * lanes, width),
        lines.first,
        lines.last,
      )

      (start, left) = (Int(stamp.place) + strip * height, min(strip * lanes, width - lanes))
      strip_bytes = bytes[start + lines.first..start + lines.last]
      spec before = pixels[..]
      proof strip_has_colors(painter, stamps, site, column, strip, lines)
      paint_strip<lanes>(strip_bytes, stamp, column * width + left, edit pixels, stride, site)
      proof paints_across(
        site.canvas(),
        before_cell,
        before,
        pixels,
        (edge, edge + strip * lanes),
        (edge + left, edge + left + lanes),
        lines.first,
        lines.last,
      )
    }

    proof one_more_cell(site, old pixels, before_cell, pixels, column, lines.last)
  }
}

// Paints a line for each byte, `left` pixels from the start of the stroke.
inline fn paint_strip<lanes>(
  bytes: [u8],
  stamp: Stamp,
  left: Size,
  edit pixels: [u32],
  stride: Size,
  site: ProofOnly<Site>,
) {
  spec edge = site.left() + left
  proved require site.fits() and stride == site.stride and edge + lanes <= stride
  proved require site.has_strip(bytes, stamp, edge, lanes)
  claim site.canvas()
    .paints(old pixels, pixels, edge, edge + lanes, site.top, site.top + bytes.size)

  var at = left
  proof paints_nothing(site.canvas(), pixels, edge, edge + lanes, site.top, site.top)
  for y, byte in bytes {
    invariant at == left + y * stride
    invariant site.canvas().paints(old pixels, pixels, edge, edge + lanes, site.top, site.top + y)

    spec before = pixels[..]
    draw_strip<lanes>(byte, stamp.foreground, stamp.background, edit pixels[at..at + lanes])
    proof paints_line(site.canvas(), before, pixels, edge, edge + lanes, site.top + y)
    proof paints_down(
      site.canvas(),
      old pixels,
      before,
      pixels,
      edge,
      edge + lanes,
      site.top,
      site.top + y,
      site.top + y + 1,
    )
    at += stride
  }
}
