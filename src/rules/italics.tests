// Italics keep all of a character's ink within its own cells.
import random
import ../boxes { CellSize }
import ../cells { Style }
import ../fonts { Font }
import ../ink { slant }
import ../testing/plain { ascii_font }
import ../testing/rigs { inked_columns }

const italic = Style { italic: true }

// How a 6 by 12 "p" with its stem in the left column is drawn, as a glyph in hex.
fn small_p(style: Style) -> Text {
  font = Font.from_hex(6, 12, "0070:00000000f088888888f08080")
  inked_columns(font, "p", style).map(line => line.sum(x => 0x80 >> x).hex(2)).join(" ")
}

test small_p {
  Style {}                           => "00 00 00 00 f0 88 88 88 88 f0 80 80"
  Style { italic: true }             => "00 00 00 00 f0 88 88 88 88 e0 80 80"
  Style { bold: true, italic: true } => "00 00 00 00 f8 cc cc cc cc f0 c0 c0"
}

test "a wide character in italics keeps its ink at its outer edges, and off its neighbors" {
  font = Font.from_hex(6, 12, "65e5:" + "8210".repeat(12))
  for y, line in inked_columns(font, " 日 ", italic) {
    expected = if y <= 2 { [1, 7, 11] } else if y <= 8 { [0, 6, 11] } else { [0, 5, 10] }
    expect line == expected.map(x => 6 + x)
  }
}

test "a stem in a large cell's left column stays whole in italics" {
  lines = inked_columns(Font.from_hex(24, 48, "006c:" + "800000".repeat(48)), "l", italic)
  expect lines.all(line => line.size == 1)
  expect lines[..3].all(line => line[0] == 4)
  expect lines[21..].all(line => line[0] == 0)
}

type LargeSide = Int where 1 <= it <= 40

// Glyphs have little ink, so that a lost pixel shows, and may be stretched or squeezed.
test "italics move each pixel along its line, and no further than the character's edge" (
  width: LargeSide,
  height: LargeSide,
  seed: u64,
  has_wide_glyph: Bool,
  bold: Bool,
) {
  var rng = random.new(seed), font = ascii_font(width, height)
  glyph_width = if has_wide_glyph { 2 * width } else { width }
  var bits = List.filled(glyph_width.ceil_div(8) * height, u8(0))
  for _ in 0..height {
    (x, y) = (rng.between(-2, glyph_width + 1).clamp(0, glyph_width - 1), rng.below(height))
    bits[y * glyph_width.ceil_div(8) + x / 8] |= u8(0x80) >> (x % 8)
  }

  for char in "l日".chars {
    if has_wide_glyph { font.add_wide(char, bits) } else { font.add(char, bits) }
  }

  // Four letters make a run, and the font lacks the é.
  size = CellSize { width, height }
  for text in ["l", "llll", "日", "é"] {
    span = if text == "日" { 2 * width } else { width }
    slanted = inked_columns(font, text, Style { bold, italic: true })
    for y, upright in inked_columns(font, text, Style {}) {
      expect slanted[y].is_empty() == upright.is_empty()
      var expected = Set<Int>()
      for x in upright {
        (left, right) = (x / span * span, x / span * span + span - 1)
        moved = (x + slant(size, y)).clamp(left, right)
        for at in moved..=min(moved + if bold { size.thickness() } else { 0 }, right) {
          expected.add(at)
        }
      }

      expect slanted[y] == expected.keys().sorted()
    }
  }
}
