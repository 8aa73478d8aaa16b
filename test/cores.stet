// Scrolls text on screens that are large enough to be shared among cores, with cells whose heights
// don't divide evenly among them. `stet test` runs a parallel loop in order, but a script doesn't.
import fbcon { CellSide, Font, Grid, Pen, Screen, Style }
import random { Rng }

const width = 1600
const height = 900

const cell_sizes: List<(CellSide, CellSide)> = [
  (5, 7),
  (6, 9),
  (7, 13),
  (9, 17),
  (11, 22),
  (16, 31),
  (20, 41),
]

const words = ["The quick brown fox ", "jumps, ", "~", "    ", "日本", "─┼─", "é"]

fn noise_font(cell_width: CellSide, cell_height: CellSide, edit rng: Rng) -> Font {
  var font = Font.new(cell_width, cell_height)
  for code in u8('!')..='~' {
    font.add(Char(code), rng.bytes(cell_width.ceil_div(8) * cell_height))
  }

  for char in "日本".chars {
    font.add_wide(char, rng.bytes((2 * cell_width).ceil_div(8) * cell_height))
  }

  font
}

// Shows an endless log from the line `top` on.
fn log_from(top: Int, columns: Size, rows: Size) -> Grid {
  var grid = Grid.new(columns, rows)
  for row in 0..rows {
    var rng = random.new(u64(top + row)), end: Size = 0
    for _ in 0..rng.between(columns / 12, columns / 4) {
      style = Style {
        bold: rng.below(4) == 0,
        italic: rng.below(4) == 0,
        underline: rng.below(4) == 0,
      }

      pen = Pen { foreground: u32(rng.below(4)), style }
      end = grid.write(end, row, words[rng.below(words.size)], pen).0
    }
  }

  grid
}

fn play(font: Font) {
  (columns, rows) = (width / font.width, height / font.height)
  var screen = Screen.new(font), single_row = Screen.new(font), rows_moved = 0
  var pixels = List.filled(width * height, u32(7)), expected = copy pixels
  for top in [20, 21, 24, 23, 32, 20, 500] {
    rows_moved += screen.update(log_from(top, columns, rows), edit pixels, width).rows_moved

    // A grid of one row is never shared, and has nothing to move.
    for row in 0..rows {
      single_row.invalidate()
      _ = single_row.update(
        log_from(top + row, columns, 1),
        edit expected[row * font.height * width..],
        width,
      )
    }

    if pixels != expected { panic("the pixels are wrong for cells {font.height} high") }
  }

  if rows_moved < rows {
    panic("too few rows were moved for cells {font.height} high")
  }
}

fn main() {
  var rng = random.new(1)
  for (cell_width, cell_height) in cell_sizes {
    play(noise_font(cell_width, cell_height, edit rng))
  }
}
