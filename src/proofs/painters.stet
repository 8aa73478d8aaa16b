part of painters

// All that a painter draws its strokes from.
spec data Supplies {
  font: Font,
  has_ascii: Bool,
  masks: List<u8>,
  probes: List<Probes>,
  glyph_stamps: List<GlyphStamp>,
  mask_stamps: List<MaskStamp>,
  letters: List<u8>,
}

spec fn Painter.supplies(self) -> Supplies {
  Supplies {
    font: @font,
    has_ascii: @ascii_lines.size > 0,
    masks: @masks.bytes,
    probes: @looks.probes,
    glyph_stamps: @glyph_stamps,
    mask_stamps: @mask_stamps,
    letters: @letters,
  }
}

spec fn Supplies.extend(self, before: Supplies) -> Bool {
  identical(@font, before.font)
    and @has_ascii == before.has_ascii
    and strips.keeps_masks(before.masks, @masks, @font)
    and looks.keeps_looks(before.probes, @probes, @font)
    and before.glyph_stamps.is_prefix_of(@glyph_stamps)
    and before.mask_stamps.is_prefix_of(@mask_stamps)
    and before.letters.is_prefix_of(@letters)
}

spec fn Stroke.is_ready(self, supplies: Supplies) -> Bool {
  opaque

  @count > 0 and @column + @count <= @row.size and every column in @column..@column + @count {
    @paint.is_for(@row[column], column - @column, supplies)
  }
}

// Whether a stroke's paint draws a cell, which comes after `at` others.
spec fn Paint.is_for(self, cell: Cell, at: Int, supplies: Supplies) -> Bool {
  match self {
    :solid(color) => is_solid(supplies.font, cell, color)
    :ascii(run) => supplies.has_ascii
      and supplies.letters.get(run.first + at) is some(letter)
      and run.is_for(cell, letter, supplies.font, supplies.probes)
    :glyphs(first) => supplies.has_stamp(first + at, cell, true)
    :masks(first) => supplies.has_stamp(first + at, cell, false)
  }
}

spec fn is_solid(font: Font, cell: Cell, color: u32) -> Bool {
  every y in 0..font.height {
    every x in 0..font.width { color_of(font, cell, x, y) == color }
  }
}

spec fn Run.is_for(self, cell: Cell, letter: u8, font: Font, probes: [Probes]) -> Bool {
  ' ' <= letter <= '~'
    and cell.char() == Char(letter)
    and @foreground == ink_color(cell)
    and @background == paper_color(cell)
    and has_look(probes, font, @look, cell)
}

spec fn Supplies.has_stamp(self, number: Int, cell: Cell, is_glyph: Bool) -> Bool {
  if is_glyph {
    @glyph_stamps.get(number) is some(stamp) and stamp.is_for(cell, @font, @probes)
  } else {
    @mask_stamps.get(number) is some(stamp) and stamp.is_for(cell, @font, @masks)
  }
}

proof fn stroke_stays_ready(stroke: Stroke, before: Supplies, after: Supplies) {
  require after.extend(before), stroke.is_ready(before)
  claim stroke.is_ready(after)
}

proof fn strokes_stay_ready(strokes: [Stroke], before: Supplies, after: Supplies) {
  require after.extend(before), every stroke in strokes { stroke.is_ready(before) }
  claim every stroke in strokes { stroke.is_ready(after) } by {
    // Each stroke finds what it was queued with, since supplies only grow.
    stroke_stays_ready(stroke, before, after)
  }
}

proof fn space_is_solid(font: Font, cell: Cell) {
  require font.has_no_ink(' '), cell.code() == ' '
  require not cell.pen().style.underline, not cell.pen().style.strikethrough
  claim is_solid(font, cell, paper_color(cell))

  is_wide = cell.part() is not :whole
  prove every y in 0..font.height {
    every x in 0..2 * font.width { not has_plain_ink(font, ' ', is_wide, x, y) }
  } by {
    unfold has_plain_ink(font, ' ', is_wide, x, y)
  }

  prove every y in 0..font.height {
    every x in 0..font.width { color_of(font, cell, x, y) == paper_color(cell) }
  } by {
    unfold color_of(font, cell, x, y)
    unfold has_ink(font, ' ', cell.pen().style, cell.part(), x, y)
  }
}
