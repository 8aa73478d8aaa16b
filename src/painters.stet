// Expands bit masks into pixels. Cells are first queued, which looks up their bits, and then
// painted, which only reads the painter.
//
// Most cells are drawn straight from the font, through the probes of a look, and most of those in
// runs of ASCII. Borders, missing characters, very wide cells and those under the cursor are drawn
// from masks, which are made once and kept.

part painting, proofs/painters, proofs/painting

import ./cells { Cell }
import ./fonts { Font, padding }
import ./letters {
  AsciiLine, append_run, are_ascii_lines, ascii_lines_of, draw_letters, is_letter_of, run_has_ink,
  shortest_run,
}
import ./looks {
  Look, Looks, Probes, draw_line, has_look, has_looks, is_from_font, look_alike, widest_cell,
}
import ./prefetching { fill_distance, glyph_distance }
import ./specs/canvases {
  Canvas, cell_in_row, color_in, paints_across, paints_down, paints_line, paints_nothing, x_of,
  y_of,
}
import ./specs/pictures { color_of, has_ink, has_plain_ink, ink_color, paper_color }
import ./stamps { GlyphStamp, MaskStamp }
import ./strips { Masks, draw_strip, has_mask, strip_width }

// ASCII in one pen, whose letters are queued from `first` on.
data Run { foreground: u32, background: u32, look: Look, first: Size }

// Cells side by side are all one color, or a run, or else have a stamp each, from this one on.
type Paint = solid(u32) | ascii(Run) | glyphs(Size) | masks(Size)

// Some cells of a row, from `column` on.
pub type Stroke { row: ProofOnly<List<Cell>>, column: Size, count: Size, paint: Paint }

// How many cells get stamps before a run is looked for again.
const stamps_at_once = 8

pub type Painter {
  pub readonly font: Font,
  has_blank_space: Bool,
  ascii_lines: List<AsciiLine>,
  masks: Masks,
  looks: Looks,
  pub readonly strokes: List<Stroke> = [],
  glyph_stamps: List<GlyphStamp> = [],
  mask_stamps: List<MaskStamp> = [],
  letters: List<u8> = [],
}
  claim identical(@masks.font, @font) and identical(@looks.font, @font)
  claim @ascii_lines.is_empty() or are_ascii_lines(@ascii_lines, @font)
  claim if @has_blank_space { @font.has_no_ink(' ') }
  // Each stroke has what it takes to draw its cells.
  claim every stroke in @strokes {
    stroke.is_ready(Supplies {
      font: @font,
      has_ascii: @ascii_lines.size > 0,
      masks: @masks.bytes,
      probes: @looks.probes,
      glyph_stamps: @glyph_stamps,
      mask_stamps: @mask_stamps,
      letters: @letters,
    })
  }

pub fn Painter.new(take font: Font) -> Painter {
  // With a glyph of its own, a space needs no branch of its own.
  if has_looks(font) and font.glyph(' ') is none {
    font.add(' ', List.filled(font.bytes_per_line(1) * font.height, 0)) catch _ {
      panic("it's a glyph's size")
    }
  }

  has_blank_space = font.is_blank(' ')
  ascii_lines = ascii_lines_of(font)
  (masks, looks) = (Masks.new(proof_only(font)), Looks.new(proof_only(font)))
  Painter { font, has_blank_space, ascii_lines, masks, looks }
}

// Queues a row's cells from `start` up to `end`.
pub fn Painter.queue(edit self, row: [Cell], start: Size, end: Size) {
  require start <= end <= row.size
  claim @has_queued(old self, row, start, end)

  var at = start
  while at < end {
    invariant start <= at <= end and @has_queued(old self, row, start, at)

    count = if @may_start_run(row[at..end]) { @queue_run(row, at, end) } else { 0 }
    at += if count > 0 { count } else { @queue_stamps(row, at, end) }
  }
}

// The same for cells that are all equal.
pub fn Painter.queue_equal(edit self, row: [Cell], start: Size, end: Size) {
  require start < end <= row.size
  proved require every column in start..min(end, row.size) { row[column] == row[start] }
  claim @has_queued(old self, row, start, end)

  cell = row[start]
  style = cell.pen().style
  if cell.code() != ' ' or not @has_blank_space or style.underline or style.strikethrough {
    return @queue(row, start, end)
  }

  (_, color) = cell.shown_colors()
  proof space_is_solid(@font, cell)
  @push(Stroke { row: proof_only(row), column: start, count: end - start, paint: :solid(color) })
}

// Whether all that's been queued since `before` is strokes for just these cells of a row.
pub spec fn Painter.has_queued(self, before: Painter, row: [Cell], start: Int, end: Int) -> Bool {
  @extends(before, row) and every column in 0..row.size {
    has_stroke_at(@strokes, before.strokes.size, @strokes.size, column) == (start <= column < end)
  }
}

// The same, for any of its cells.
pub spec fn Painter.extends(self, before: Painter, row: [Cell]) -> Bool {
  identical(@font, before.font)
    and before.strokes.is_prefix_of(@strokes)
    and are_in_row(@strokes, before.strokes.size, @strokes.size, row)
}

// Whether any of the strokes from `first` up to `last` covers a column.
pub spec fn has_stroke_at(strokes: [Stroke], first: Int, last: Int, column: Int) -> Bool {
  any at in max(0, first)..min(last, strokes.size) {
    0 <= column - strokes[at].column < strokes[at].count
  }
}

pub spec fn are_in_row(strokes: [Stroke], first: Int, last: Int, row: [Cell]) -> Bool {
  0 <= first <= last <= strokes.size and every at in first..last {
    strokes[at].row == row and strokes[at].column + strokes[at].count <= row.size
  }
}

// How many strokes have been queued.
pub fn Painter.queued(self) -> Size { @strokes.size }

pub fn Painter.clear_queue(edit self) {
  @strokes.clear()
  @glyph_stamps.clear()
  @mask_stamps.clear()
  @letters.clear()
}

// A quick test that most cells fail if they don't start a run.
inline fn Painter.may_start_run(self, cells: [Cell]) -> Bool {
  if @ascii_lines.is_empty() or cells.size < shortest_run { return false }
  space = cells[0].blanked()
  cells[0].is_printable_like(space)
    & cells[shortest_run / 2].is_printable_like(space)
    & cells[shortest_run - 1].is_printable_like(space)
}

// Queues the cells from `start` on if they're a run, and returns how many that was.
inline fn Painter.queue_run(edit self, row: [Cell], start: Size, end: Size) -> Size {
  proved require not @ascii_lines.is_empty()
  claim start + result <= end and @has_queued(old self, row, start, start + result)

  spec before = @supplies()
  first = @letters.size
  count = append_run(edit @letters, row[start..], end - start)
  if count == 0 { return 0 }

  (foreground, background) = row[start].shown_colors()

  // This is why the first cell's look will do for the whole run.
  prove every column in start..start + count { look_alike(@font, row[start], row[column]) }
  look = @looks.look_for(@font, row[start], 1)
  proof strokes_stay_ready(@strokes, before, @supplies())
  run = Run { foreground, background, look, first }
  stroke = Stroke { row: proof_only(row), column: start, count, paint: :ascii(run) }
  @push(stroke)
  count
}

// Queues the cell at `start`, and those after it that are drawn the same way, unless it comes to a
// run. Returns how many that was.
inline fn Painter.queue_stamps(edit self, row: [Cell], start: Size, end: Size) -> Size {
  require start < end <= row.size
  claim result > 0
  claim start + result <= end and @has_queued(old self, row, start, start + result)

  cells = row[start..end]
  are_glyphs = is_from_font(@font, cells[0])
  first = @count_stamps(are_glyphs)
  paint = if are_glyphs { Paint.glyphs(first) } else { :masks(first) }
  var count = cells.size
  for at, cell in cells {
    invariant identical(@font, old @font)
      and @strokes == old @strokes
      and @count_stamps(are_glyphs) == first + at
      and count == cells.size
    invariant every column in start..start + at {
      @supplies().has_stamp(first + column - start, row[column], are_glyphs)
    }

    if at > 0
        and (is_from_font(@font, cell) != are_glyphs
          or (at % stamps_at_once == 0 and @may_start_run(cells[at..]))) {
      count = at
      break
    }

    @add_stamp(cell, are_glyphs)
  }

  stroke = Stroke { row: proof_only(row), column: start, count, paint }
  @push(stroke)
  count
}

inline fn Painter.push(edit self, stroke: Stroke) {
  proved require stroke.is_ready(@supplies())
  claim @has_queued(old self, stroke.row, stroke.column, stroke.column + stroke.count)

  @strokes.push(stroke)
}

inline fn Painter.count_stamps(self, are_glyphs: Bool) -> Size {
  if are_glyphs { @glyph_stamps.size } else { @mask_stamps.size }
}

inline fn Painter.add_stamp(edit self, cell: Cell, is_glyph: Bool) {
  spec first = (old self).count_stamps(is_glyph)
  proved require if is_glyph { is_from_font(@font, cell) }
  claim @supplies().extend((old self).supplies()) and @strokes == old @strokes
  claim @count_stamps(is_glyph) == first + 1 and @supplies().has_stamp(first, cell, is_glyph)

  spec before = @supplies()
  if is_glyph {
    @glyph_stamps.push(GlyphStamp.of(@font, cell, edit @looks))
  } else {
    @mask_stamps.push(MaskStamp.of(@font, cell, edit @masks))
  }

  proof strokes_stay_ready(@strokes, before, @supplies())
}
