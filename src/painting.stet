// Paints the strokes that have been queued.

part of painters

// A cell's lines from `first` up to `last`.
pub data Lines { first: LineNumber, last: LineNumber }

pub type LineNumber = Int where 0 <= it <= 65_535

// Paints some lines of the strokes from `first` up to `last`, which are all in one row. `pixels`
// starts with the first of those lines.
pub fn Painter.paint(
  self,
  first: Size,
  last: Size,
  lines: Lines,
  edit pixels: [u32],
  stride: Size,
  row: ProofOnly<List<Cell>>,
) {
  proved require are_in_row(@strokes, first, last, row)
    and lines.first <= lines.last <= @font.height
  proved require 0 < row.size * @font.width <= stride
  claim @has_painted(first, last, lines, old pixels, pixels, stride, row)

  for number in first..last {
    // The strokes so far have painted their own cells, and nothing else.
    invariant @has_painted(first, number, lines, old pixels, pixels, stride, row)

    Stroke { row: _, column, count, paint } = @strokes[number]
    spec site = Site { font: @font, row, stride, column, count, top: lines.first }
    spec before = pixels[..]
    @paint_stroke(
      paint,
      count,
      lines,
      edit pixels[column * @font.width..],
      stride,
      proof_only(site),
    )
    proof paints_within(
      site.canvas(),
      before,
      pixels,
      site.left(),
      site.left(),
      site.right(),
      lines.first,
      lines.last,
    )
    proof one_more_stroke(self, first, number, lines, old pixels, before, pixels, site)
  }
}

// Whether these lines of the strokes' cells have been given their colors, and no other pixel has
// changed.
pub spec fn Painter.has_painted(
  self,
  first: Int,
  last: Int,
  lines: Lines,
  before: [u32],
  after: [u32],
  stride: Int,
  row: [Cell],
) -> Bool {
  after.size == before.size and every at in 0..after.size {
    pixel = lines.first * stride + at
    (x, y) = (x_of(pixel, stride), y_of(pixel, stride))
    after[at]
      == if lines.first <= y < lines.last
          and has_stroke_at(@strokes, first, last, x / @font.width) {
            color_in(@font, row, x, y)
          } else {
            before[at]
          }
  }
}

inline fn Painter.paint_stroke(
  self,
  paint: Paint,
  count: Size,
  lines: Lines,
  edit pixels: [u32],
  stride: Size,
  site: ProofOnly<Site>,
) {
  proved require site.is_for(@font, count, lines, stride)
  proved require every column in site.column..site.column + count {
    paint.is_for(site.row[column], column - site.column, @supplies())
  }

  claim site.is_painted(old pixels, pixels, lines.last)

  match paint {
    :solid(color) => {
      proof site_is_solid(site, color)
      fill_lines(lines, count * @font.width, color, edit pixels, stride, site)
    }
    :ascii(run) => @paint_run(lines, run, count, edit pixels, stride, site)
    :glyphs(start) =>
      @paint_glyphs(lines, @glyph_stamps[start..start + count], edit pixels, stride, site)
    :masks(start) =>
      @paint_masks(lines, @mask_stamps[start..start + count], edit pixels, stride, site)
  }
}

simd fn fill_lines(
  lines: Lines,
  width: Size,
  color: u32,
  edit pixels: [u32],
  stride: Size,
  site: ProofOnly<Site>,
) {
  proved require site.is_for(site.font, site.count, lines, stride)
    and site.is_solid(color)
    and width == site.right() - site.left()
  claim site.is_painted(old pixels, pixels, lines.last)

  for y in lines.first..lines.last {
    spec before = pixels[..]
    fill_line(color, edit pixels[(y - lines.first) * stride..][..width])
    proof one_more_line(site, old pixels, before, pixels, y)
  }
}

inline fn fill_line(color: u32, edit line: [u32]) {
  claim every at in 0..line.size { line[at] == color }

  if line.size < 16 { return line.fill(color) }

  // The last vector overlaps the one before it.
  vector = [color; 16]
  for x in 0..line.size by 16 {
    at = min(x, line.size - 16)
    line.prefetch(min(at + fill_distance, line.size - 16))
    for k in 0..16 { line[at + k] = vector[k] }
  }
}

simd fn Painter.paint_run(
  self,
  lines: Lines,
  run: Run,
  count: Size,
  edit pixels: [u32],
  stride: Size,
  site: ProofOnly<Site>,
) {
  proved require site.is_for(@font, count, lines, stride)
  proved require every column in site.column..site.column + count {
    Paint.ascii(run).is_for(site.row[column], column - site.column, @supplies())
  }

  claim site.is_painted(old pixels, pixels, lines.last)

  letters = @letters[run.first..run.first + count]
  for y in lines.first..lines.last {
    line = @ascii_lines[y]
    probes = @looks.probes[run.look.start(@font.height) + y]
    spec before = pixels[..]
    draw_run(
      @font.width,
      letters,
      line,
      probes,
      run,
      edit pixels[(y - lines.first) * stride..][..count * @font.width],
    )
    proof run_has_colors(self, run, site, y)
    proof one_more_line(site, old pixels, before, pixels, y)
  }
}

// With its width a constant, a line of a cell takes one or two stores.
inline fn draw_run(
  width: Size,
  letters: [u8],
  line: AsciiLine,
  probes: Probes,
  run: Run,
  edit out: [u32],
) {
  proved require 1 <= width <= widest_cell
  claim every at in 0..out.size {
    out[at]
      == if run_has_ink(letters, line, probes, width, at) { run.foreground } else { run.background }
  }

  match width {
    1 => draw_letters<1>(letters, line, probes, run.foreground, run.background, edit out)
    2 => draw_letters<2>(letters, line, probes, run.foreground, run.background, edit out)
    3 => draw_letters<3>(letters, line, probes, run.foreground, run.background, edit out)
    4 => draw_letters<4>(letters, line, probes, run.foreground, run.background, edit out)
    5 => draw_letters<5>(letters, line, probes, run.foreground, run.background, edit out)
    6 => draw_letters<6>(letters, line, probes, run.foreground, run.background, edit out)
    7 => draw_letters<7>(letters, line, probes, run.foreground, run.background, edit out)
    8 => draw_letters<8>(letters, line, probes, run.foreground, run.background, edit out)
    9 => draw_letters<9>(letters, line, probes, run.foreground, run.background, edit out)
    10 => draw_letters<10>(letters, line, probes, run.foreground, run.background, edit out)
    11 => draw_letters<11>(letters, line, probes, run.foreground, run.background, edit out)
    12 => draw_letters<12>(letters, line, probes, run.foreground, run.background, edit out)
    13 => draw_letters<13>(letters, line, probes, run.foreground, run.background, edit out)
    14 => draw_letters<14>(letters, line, probes, run.foreground, run.background, edit out)
    15 => draw_letters<15>(letters, line, probes, run.foreground, run.background, edit out)
    else => draw_letters<16>(letters, line, probes, run.foreground, run.background, edit out)
  }
}

simd fn Painter.paint_glyphs(
  self,
  lines: Lines,
  stamps: [GlyphStamp],
  edit pixels: [u32],
  stride: Size,
  site: ProofOnly<Site>,
) {
  proved require site.is_for(@font, stamps.size, lines, stride) and @has_glyphs(stamps, site)
  claim site.is_painted(old pixels, pixels, lines.last)

  proof glyphs_are_narrow(self, stamps, site)
  match @font.width {
    1 => paint_at_width<1>(self, lines, stamps, edit pixels, stride, site)
    2 => paint_at_width<2>(self, lines, stamps, edit pixels, stride, site)
    3 => paint_at_width<3>(self, lines, stamps, edit pixels, stride, site)
    4 => paint_at_width<4>(self, lines, stamps, edit pixels, stride, site)
    5 => paint_at_width<5>(self, lines, stamps, edit pixels, stride, site)
    6 => paint_at_width<6>(self, lines, stamps, edit pixels, stride, site)
    7 => paint_at_width<7>(self, lines, stamps, edit pixels, stride, site)
    8 => paint_at_width<8>(self, lines, stamps, edit pixels, stride, site)
    9 => paint_at_width<9>(self, lines, stamps, edit pixels, stride, site)
    10 => paint_at_width<10>(self, lines, stamps, edit pixels, stride, site)
    11 => paint_at_width<11>(self, lines, stamps, edit pixels, stride, site)
    12 => paint_at_width<12>(self, lines, stamps, edit pixels, stride, site)
    13 => paint_at_width<13>(self, lines, stamps, edit pixels, stride, site)
    14 => paint_at_width<14>(self, lines, stamps, edit pixels, stride, site)
    15 => paint_at_width<15>(self, lines, stamps, edit pixels, stride, site)
    else => paint_at_width<16>(self, lines, stamps, edit pixels, stride, site)
  }
}

inline fn paint_at_width<width>(
  painter: Painter,
  lines: Lines,
  stamps: [GlyphStamp],
  edit pixels: [u32],
  stride: Size,
  site: ProofOnly<Site>,
) {
  proved require width == painter.font.width
    and site.is_for(painter.font, stamps.size, lines, stride)
    and painter.has_glyphs(stamps, site)
  claim site.is_painted(old pixels, pixels, lines.last)

  for y in lines.first..lines.last by 2 {
    spec before = pixels[..]
    spec lower = Site { ..site, top: y }
    start = (y - lines.first) * stride
    if y + 2 <= lines.last {
      paint_lines<width, 2>(painter, y, stamps, edit pixels[start..], stride, proof_only(lower))
    } else {
      paint_lines<width, 1>(painter, y, stamps, edit pixels[start..], stride, proof_only(lower))
    }

    proof more_lines(site, old pixels, before, pixels, y, min(y + 2, lines.last))
  }
}

// Paints `count` lines, from the cell's line `top`.
inline fn paint_lines<width, count>(
  painter: Painter,
  top: LineNumber,
  stamps: [GlyphStamp],
  edit pixels: [u32],
  stride: Size,
  site: ProofOnly<Site>,
) {
  require 1 <= width <= widest_cell, 1 <= count <= 2
  require (count - 1) * stride + stamps.size * width <= pixels.size
  proved require width == painter.font.width and top + count <= painter.font.height
  proved require site.is_for(painter.font, stamps.size, Lines { first: top, last: top }, stride)
    and painter.has_glyphs(stamps, site)
  claim site.is_painted(old pixels, pixels, top + count)

  (bits, looks, height) =
    (painter.font.all_bits(), painter.looks.probes[top..], painter.font.height)
  for column, stamp in stamps {
    (foreground, background, look) = (stamp.foreground, stamp.background, stamp.look())
    (probes, line_size) = (looks[look.start(height)..][..count], Int(look.line_size))
    start = stamp.start() + top * line_size
    glyph = bits[start..start + padding]
    spec before_cell = pixels[..]
    proof cell_is_unpainted(site, pixels, column)
    for y in 0..count {
      at = y * stride + column * width
      pixels.prefetch(at + glyph_distance)
      line = glyph.load_le32(y * line_size) | probes[y].rule
      spec before = pixels[..]
      draw_line<width>(line, probes[y].bits, foreground, background, edit pixels[at..at + width])
      proof glyph_has_colors(painter, stamps, site, column, y, probes[y], line)
      proof one_more_cell_line(site, before_cell, before, pixels, column, y, at)
    }

    proof one_more_cell(site, old pixels, before_cell, pixels, column, top + count)
  }
}

fn Painter.paint_masks(
  self,
  lines: Lines,
  stamps: [MaskStamp],
  edit pixels: [u32],
  stride: Size,
  site: ProofOnly<Site>,
) {
  proved require site.is_for(@font, stamps.size, lines, stride) and @has_masks(stamps, site)
  claim site.is_painted(old pixels, pixels, lines.last)

  match strip_width(@font.width) {
    8 => paint_strips<8>(self, lines, stamps, edit pixels, stride, site)
    4 => paint_strips<4>(self, lines, stamps, edit pixels, stride, site)
    else => paint_strips<1>(self, lines, stamps, edit pixels, stride, site)
  }
}

simd fn paint_strips<lanes>(
  painter: Painter,
  lines: Lines,
  stamps: [MaskStamp],
  edit pixels: [u32],
  stride: Size,
  site: ProofOnly<Site>,
) {
  proved require lanes == strip_width(painter.font.width)
    and site.is_for(painter.font, stamps.size, lines, stride)
    and painter.has_masks(stamps, site)
  claim site.is_painted(old pixels, pixels, lines.last)

  (width, height, bytes) = (painter.font.width, painter.font.height, painter.masks.bytes[..])
  strip_count = width.ceil_div(lanes)
  for column, stamp in stamps {
    spec before_cell = pixels[..]
    spec edge = site.edge(column)
    var start = stamp.start
    for strip in 0..strip_count {
      invariant start == stamp.start + strip * height
      invariant site.canvas().paints(
        before_cell,
        pixels,
        edge,
        edge + min(strip * lanes, width),
        lines.first,
        lines.last,
      )

      left = min(strip * lanes, width - lanes)
      strip_bytes = bytes[start + lines.first..start + lines.last]
      start += height
      spec before = pixels[..]
      proof strip_has_colors(painter, stamps, site, column, strip, lines)
      paint_strip<lanes>(strip_bytes, stamp, column * width + left, edit pixels, stride, site)

      // The last strip may overlap the one before it, but gives those pixels the same colors.
      proof paints_across(
        site.canvas(),
        before_cell,
        before,
        pixels,
        (edge, edge + strip * lanes),
        (edge + left, edge + left + lanes),
        lines.first,
        lines.last,
      )
    }
  }
}

// Paints a line for each byte, `left` pixels from the start of the stroke.
inline fn paint_strip<lanes>(
  bytes: [u8],
  stamp: MaskStamp,
  left: Int,
  edit pixels: [u32],
  stride: Size,
  site: ProofOnly<Site>,
) {
  spec edge = site.left() + left
  proved require site.fits() and stride == site.stride and left >= 0 and edge + lanes <= stride
  proved require site.has_strip(bytes, stamp, edge, lanes)
  claim site.canvas()
    .paints(old pixels, pixels, edge, edge + lanes, site.top, site.top + bytes.size)

  var at = left
  for y, byte in bytes {
    invariant at == left + y * stride

    spec before = pixels[..]
    draw_strip<lanes>(byte, stamp.foreground, stamp.background, edit pixels[at..at + lanes])
    proof paints_line(site.canvas(), before, pixels, edge, edge + lanes, site.top + y)
    at += stride
  }
}
