// The slow and obvious way to draw, a pixel at a time and with no caches, for tests to compare
// with.
import random
import ./cells { Cell }
import ./fonts { CellSide, Font }
import ./ink

// A pixel that no test's pen has, for telling which pixels were written.
pub const unwritten: u32 = 0xdead_beef

pub fn draw_plainly(font: Font, cells: [Cell], edit pixels: [u32], stride: Size) {
  for column, cell in cells {
    pen = cell.pen()
    for at, has_ink in ink.ink_of(font, cell.char(), pen.style, cell.part()) {
      (x, y) = (column * font.width + at % font.width, at / font.width)
      pixels[y * stride + x] = if has_ink { pen.foreground } else { pen.background }
    }
  }
}

// A font with random glyphs for a to z, 日 and 本.
pub fn noise_font(width: CellSide, height: CellSide) -> Font {
  var rng = random.new(7), font = Font.new(width, height)
  for char in "abcdefghijklmnopqrstuvwxyz".chars {
    font.add(char, rng.bytes(width.ceil_div(8) * height))
  }

  for char in "日本".chars {
    font.add_wide(char, rng.bytes((2 * width).ceil_div(8) * height))
  }

  font
}
