// What it takes to draw one cell, once its bits have been looked up.
import ./cells { Cell }
import ./fonts { Font }
import ./looks { Look, Looks, Probes, has_look, is_from_font }
import ./specs/pictures { ink_color, paper_color }
import ./strips { Masks, has_mask }

// A cell that's drawn straight from the font. So that it fits in two words, `packed` has, from its
// lowest bit, one less than the look's line size (2 bits), the look's number (7 bits), and where
// the glyph starts in the font's bits.
pub type GlyphStamp { pub readonly foreground: u32, pub readonly background: u32, packed: u64 }

const number_unit = 1 << 2
const start_unit = 1 << 9

pub inline fn GlyphStamp.of(font: Font, cell: Cell, edit looks: Looks) -> GlyphStamp {
  proved require identical(font, looks.font) and is_from_font(font, cell)
  claim looks.extends(old looks) and result.is_for(cell, font, looks.probes)

  slot = font.slot(cell.code())
  (foreground, background) = cell.shown_colors()
  look = looks.look_for(font, cell, slot.columns())
  packed = u64(slot.start()) * start_unit + u64(look.number) * number_unit + u64(look.line_size - 1)
  GlyphStamp { foreground, background, packed }
}

pub inline fn GlyphStamp.start(self) -> Size { Int(@packed / start_unit) }

pub inline fn GlyphStamp.look(self) -> Look {
  Look { number: u8(@packed % start_unit / number_unit), line_size: u8(@packed % number_unit) + 1 }
}

pub spec fn GlyphStamp.is_for(self, cell: Cell, font: Font, probes: [Probes]) -> Bool {
  @foreground == ink_color(cell)
    and @background == paper_color(cell)
    and @start() == font.line_start(cell.char(), 0)
    and has_look(probes, font, @look(), cell)
}

// A cell that's drawn from the mask at `start`. That has `inverse` in it, so the colors don't.
pub data MaskStamp { foreground: u32, background: u32, start: Size }

pub inline fn MaskStamp.of(font: Font, cell: Cell, edit masks: Masks) -> MaskStamp {
  proved require identical(font, masks.font)
  claim masks.extends(old masks) and result.is_for(cell, font, masks.bytes)

  start = masks.start_of(font, cell)
  MaskStamp { foreground: cell.foreground(), background: cell.background(), start }
}

pub spec fn MaskStamp.is_for(self, cell: Cell, font: Font, masks: [u8]) -> Bool {
  @foreground == cell.pen().foreground
    and @background == cell.pen().background
    and has_mask(masks, font, @start, cell)
}
