part of painters

// Where a stroke is painted: `count` cells of a row from `column` on, in a slice that starts at the
// line `top` of the first of them.
spec data Site { font: Font, row: List<Cell>, stride: Int, column: Int, count: Int, top: Int }

// The left edge of one of the cells.
spec fn Site.edge(self, cell: Int) -> Int { @column * @font.width + cell * @font.width }
spec fn Site.left(self) -> Int { @edge(0) }
spec fn Site.right(self) -> Int { @edge(@count) }

spec fn Site.canvas(self) -> Canvas {
  Canvas { font: @font, row: @row, stride: @stride, origin: @top * @stride + @left() }
}

spec fn Site.fits(self) -> Bool {
  @column >= 0
    and @count > 0
    and @column + @count <= @row.size
    and 0 < @row.size * @font.width <= @stride
    and @top >= 0
}

spec fn Site.is_for(self, font: Font, count: Int, lines: Lines, stride: Int) -> Bool {
  @fits()
    and identical(@font, font)
    and @count == count
    and @stride == stride
    and @top == lines.first
    and lines.first <= lines.last <= font.height
}

// Whether the cells from `first` up to `last` have been painted down to the line `bottom`.
spec fn Site.are_painted(
  self,
  before: [u32],
  after: [u32],
  first: Int,
  last: Int,
  bottom: Int,
) -> Bool {
  @canvas().paints(before, after, @edge(first), @edge(last), @top, bottom)
}

spec fn Site.is_painted(self, before: [u32], after: [u32], bottom: Int) -> Bool {
  @are_painted(before, after, 0, @count, bottom)
}

spec fn Site.is_solid(self, color: u32) -> Bool {
  every y in 0..@font.height {
    every x in @left()..@right() { color_in(@font, @row, x, y) == color }
  }
}

spec fn Site.has_strip(self, bytes: [u8], stamp: MaskStamp, left: Int, lanes: Int) -> Bool {
  every y, byte in bytes {
    every x in left..left + lanes {
      color_in(@font, @row, x, @top + y)
        == if has_bit(byte, x - left) { stamp.foreground } else { stamp.background }
    }
  }
}

spec fn Painter.has_glyphs(self, stamps: [GlyphStamp], site: Site) -> Bool {
  every at, stamp in stamps {
    site.row.get(site.column + at) is some(cell) and stamp.is_for(cell, @font, @looks.probes)
  }
}

spec fn Painter.has_masks(self, stamps: [MaskStamp], site: Site) -> Bool {
  every at, stamp in stamps {
    site.row.get(site.column + at) is some(cell) and stamp.is_for(cell, @font, @masks.bytes)
  }
}

proof fn cell_is_unpainted(site: Site, pixels: [u32], cell: Int) {
  claim site.are_painted(pixels, pixels, cell, cell + 1, site.top)
}

// Painting a slice paints the same pixels of one that starts `skipped` pixels earlier.
proof fn paints_within(
  canvas: Canvas,
  before: [u32],
  after: [u32],
  skipped: Int,
  left: Int,
  right: Int,
  top: Int,
  bottom: Int,
) {
  require 0 <= skipped <= before.size, after.size == before.size, skipped <= canvas.origin
  require canvas.stride > 0, canvas.place(left, top) == 0, left <= canvas.stride
  require every at in 0..skipped { after[at] == before[at] }
  require canvas.paints(before[skipped..], after[skipped..], left, right, top, bottom)

  spec whole = Canvas { ..canvas, origin: canvas.origin - skipped }
  claim whole.paints(before, after, left, right, top, bottom)
}

proof fn one_more_stroke(
  painter: Painter,
  first: Int,
  number: Int,
  lines: Lines,
  a: [u32],
  b: [u32],
  c: [u32],
  site: Site,
) {
  spec canvas = Canvas { ..site.canvas(), origin: lines.first * site.stride }

  require 0 <= first <= number < painter.strokes.size, site.column == painter.strokes[number].column
  require site.is_for(painter.font, painter.strokes[number].count, lines, site.stride)
  require painter.has_painted(first, number, lines, a, b, site.stride, site.row)
  require canvas.paints(b, c, site.left(), site.right(), lines.first, lines.last)

  claim painter.has_painted(first, number + 1, lines, a, c, site.stride, site.row)

  prove every at in 0..c.size {
    (x, y) = (x_of(canvas.origin + at, site.stride), y_of(canvas.origin + at, site.stride))
    c[at]
      == if lines.first <= y < lines.last
          and has_stroke_at(painter.strokes, first, number + 1, x / site.font.width) {
            color_in(site.font, site.row, x, y)
          } else {
            a[at]
          }
  }
}

proof fn one_more_line(site: Site, a: [u32], b: [u32], c: [u32], y: Int) {
  spec start = (y - site.top) * site.stride

  require site.fits(), site.top <= y, site.is_painted(a, b, y)
  require c.size == b.size,
    every at in 0..c.size {
      c[at]
        == if start <= at < start + site.count * site.font.width {
          color_in(site.font, site.row, site.left() + at - start, y)
        } else {
          b[at]
        }
    }

  claim site.is_painted(a, c, y + 1)
}

proof fn more_lines(site: Site, a: [u32], b: [u32], c: [u32], y: Int, bottom: Int) {
  spec start = (y - site.top) * site.stride
  spec lower = Site { ..site, top: y }

  require site.fits(), site.top <= y <= bottom, site.is_painted(a, b, y)
  require 0 <= start <= b.size, c.size == b.size, every at in 0..start { c[at] == b[at] }
  require lower.is_painted(b[start..], c[start..], bottom)

  claim site.is_painted(a, c, bottom)
}

proof fn one_more_cell(site: Site, a: [u32], b: [u32], c: [u32], cell: Int, bottom: Int) {
  require cell >= 0,
    site.are_painted(a, b, 0, cell, bottom),
    site.are_painted(b, c, cell, cell + 1, bottom)
  claim site.are_painted(a, c, 0, cell + 1, bottom)
}

proof fn one_more_cell_line(
  site: Site,
  a: [u32],
  b: [u32],
  c: [u32],
  cell: Int,
  line: Int,
  start: Int,
) {
  spec y = site.top + line

  require site.fits(), 0 <= cell < site.count, line >= 0, site.are_painted(a, b, cell, cell + 1, y)
  require start == line * site.stride + cell * site.font.width
  require c.size == b.size,
    every at in 0..c.size {
      c[at]
        == if start <= at < start + site.font.width {
          color_of(site.font, site.row[site.column + cell], at - start, y)
        } else {
          b[at]
        }
    }

  claim site.are_painted(a, c, cell, cell + 1, y + 1)

  cell_in_row(site.font, site.row, site.column + cell, y)
}

proof fn site_is_solid(site: Site, color: u32) {
  require site.fits(),
    every column in site.column..site.column + site.count {
      is_solid(site.font, site.row[column], color)
    }

  claim site.is_solid(color)
}

proof fn run_has_colors(painter: Painter, run: Run, site: Site, y: Int) {
  spec number = run.look.start(site.font.height) + y

  require site.fits(),
    identical(site.font, painter.font),
    0 <= y < site.font.height,
    y < painter.ascii_lines.size
  require 0 <= number < painter.looks.probes.size, run.first + site.count <= painter.letters.size
  require every column in site.column..site.column + site.count {
    Paint.ascii(run).is_for(site.row[column], column - site.column, painter.supplies())
  }

  spec codes = painter.letters[run.first..run.first + site.count]
  spec probes = painter.looks.probes[number]
  claim every x in site.left()..site.right() {
    color_in(site.font, site.row, x, y)
      == if run_has_ink(codes, painter.ascii_lines[y], probes, site.font.width, x - site.left()) {
        run.foreground
      } else {
        run.background
      }
  } by {
    column = x / site.font.width
    canvases.column_has_pixel(site.font.width, x, site.column, site.column + site.count)
    prove run.is_for(site.row[column], codes[column - site.column], site.font, painter.looks.probes)
    prove probes.draw(site.font, site.row[column], y)
    prove painter.ascii_lines[y][Int(codes[column - site.column] % 128)]
      == looks.line_of(site.font, site.row[column].char(), y)
    letters.letter_in_run(
      codes,
      painter.ascii_lines[y],
      probes,
      site.font.width,
      column - site.column,
    )
  }
}

proof fn glyphs_are_narrow(painter: Painter, stamps: [GlyphStamp], site: Site) {
  require site.fits(), stamps.size == site.count, painter.has_glyphs(stamps, site)
  claim painter.font.width <= widest_cell

  (look, cell) = (stamps[0].look(), site.row[site.column])
  looks.look_draws(painter.looks.probes, painter.font, look, cell, 0)
}

// This is how `paint_lines` finds a glyph's line and its probes.
proof fn glyph_has_colors(
  painter: Painter,
  stamps: [GlyphStamp],
  site: Site,
  column: Int,
  y: Int,
  probes: Probes,
  line: u32,
) {
  require site.fits(),
    identical(site.font, painter.font),
    stamps.size == site.count,
    painter.has_glyphs(stamps, site)
  require 0 <= column < stamps.size, 0 <= y <= 1, site.top + y < site.font.height

  spec stamp = stamps[column]
  spec line_size = Int(stamp.look().line_size)
  spec start = stamp.start() + site.top * line_size
  spec bits = painter.font.all_bits()

  require painter.looks.probes.get(site.top + stamp.look().start(painter.font.height) + y) == probes
  require 0 <= start <= bits.size - padding,
    line == bits[start..start + padding].load_le32(y * line_size) | probes.rule

  spec cell = site.row[site.column + column]
  claim site.font.width <= widest_cell and every x in 0..site.font.width {
    color_of(site.font, cell, x, site.top + y)
      == if (line & probes.bits[x]) != 0 { stamp.foreground } else { stamp.background }
  }

  looks.look_draws(painter.looks.probes, painter.font, stamp.look(), cell, site.top + y)
}

proof fn strip_has_colors(
  painter: Painter,
  stamps: [MaskStamp],
  site: Site,
  column: Int,
  strip: Int,
  lines: Lines,
) {
  spec font = painter.font

  require site.is_for(font, stamps.size, lines, site.stride), painter.has_masks(stamps, site)
  require 0 <= column < stamps.size, 0 <= strip < strips.strip_count(font.width)

  spec stamp = stamps[column]
  spec start = stamp.start + strip * font.height
  spec left = strips.strip_left(font.width, strip)
  spec edge = site.edge(column) + left
  claim edge + strip_width(font.width) <= site.stride
  claim 0 <= start
    and start + font.height <= painter.masks.bytes.size
    and site.has_strip(
      painter.masks.bytes[start + lines.first..start + lines.last],
      stamp,
      edge,
      strip_width(font.width),
    )

  cell = site.row[site.column + column]

  prove every y, byte in painter.masks.bytes[start + lines.first..start + lines.last] {
    every x in edge..edge + strip_width(font.width) {
      color_in(font, site.row, x, site.top + y)
        == if has_bit(byte, x - edge) { stamp.foreground } else { stamp.background }
    }
  } by {
    prove strips.is_strip_line(byte, font, cell, left, site.top + y)
    cell_in_row(font, site.row, site.column + column, site.top + y)
  }
}
