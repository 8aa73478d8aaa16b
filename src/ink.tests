import unicode

// The l is a bar in the middle. The wide glyph has a bar just left of its seam.
fn sample_font() -> Font { Font.from_hex(5, 4, "006C:20202020\n65E5:0800080008000840") }

fn picture(
  font: Font,
  char: Char,
  style: Style,
  part: Part = :whole,
  cursor: CursorShape? = none,
) -> Text {
  pixels = ink_of(font, char, style, part, cursor).map(has_ink => if has_ink { "#" } else { "." })
  pixels.chunks(font.width).map(line => line.join("")).join("|")
}

fn styled(style: Style) -> Text { picture(sample_font(), 'l', style) }

test styled {
  Style {}                                 => "..#..|..#..|..#..|..#.."
  Style { bold: true }                     => "..##.|..##.|..##.|..##."
  Style { italic: true }                   => "...#.|..#..|..#..|.#..."
  Style { underline: true }                => "..#..|..#..|..#..|#####"
  Style { strikethrough: true }            => "..#..|#####|..#..|..#.."
  Style { inverse: true, underline: true } => "##.##|##.##|##.##|....."
}

fn under(cursor: CursorShape, style: Style) -> Text {
  picture(sample_font(), 'l', style, :whole, cursor)
}

test under {
  :block, Style {}                      => "##.##|##.##|##.##|##.##"
  :underline, Style {}                  => "..#..|..#..|##.##|##.##"
  :bar, Style {}                        => "###..|###..|###..|###.."
  :block, Style { inverse: true }       => "..#..|..#..|..#..|..#.."
  :underline, Style { underline: true } => "..#..|..#..|##.##|....."
  :bar, Style { italic: true }          => "##.#.|###..|###..|#...."
}

test "bold carries across the seam of a wide character" {
  bold = Style { bold: true }
  expect picture(sample_font(), '日', bold, :left_half) == "....#|....#|....#|....#"
  expect picture(sample_font(), '日', bold, :right_half) == "#....|#....|#....|#...#"
}

test "a glyph is stretched or squeezed to the cells that it was given" {
  expect picture(sample_font(), 'l', Style {}, :left_half) == "....#|....#|....#|....#"
  expect picture(sample_font(), 'l', Style {}, :right_half) == "#....|#....|#....|#...."
  expect picture(sample_font(), '日', Style {}) == "..#..|..#..|..#..|..#.#"
}

test "a missing character is the font's replacement, or else a hollow box" {
  var font = sample_font()
  expect picture(font, '?', Style {}) == "#####|#...#|#...#|#####"
  font.add('\u{fffd}', [0x80, 0x40, 0x20, 0x10])
  expect picture(font, '?', Style {}) == "#....|.#...|..#..|...#."
  expect picture(font, ' ', Style {}) == ".....|.....|.....|....."
}

test "of the characters that a font lacks, just Unicode's spaces but U+1680 are blank" {
  var font = Font.new(1, 1)
  if each(false, true) { font.add('\u{fffd}', [0x80]) }
  for code in 0..=0xffff {
    char = Char.of(u32(code)) else continue
    if char is '─'..='╿' { continue }
    is_blank = unicode.category(char) is :space_separator and char != '\u{1680}'
    expect (code, ink_of(font, char, Style {}, :whole)) == (code, [not is_blank])
  }
}

test "a border ignores the font, bold and italics" {
  var font = sample_font()
  font.add('┼', [0xff; 4])
  expect picture(font, '┼', Style { bold: true, italic: true }) == "..#..|#####|..#..|..#.."
}
