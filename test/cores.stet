// Scrolls text on screens that are large enough to be shared among cores, with cells whose heights
// don't divide evenly among them. `stet test` runs a parallel loop in order, but a script doesn't.
import fbcon {
  CellSide, CursorShape, Font, Grid, Pen, Rectangle, Report, ReportKind, Screen, Style,
}
import random { Rng }

const width = 1600
const height = 900

const cell_sizes: List<(CellSide, CellSide)> = [
  (5, 7),
  (6, 9),
  (7, 13),
  (9, 17),
  (11, 22),
  (16, 31),
  (20, 41),
]

const words = ["The quick brown fox ", "jumps, ", "~", "    ", "日本", "─┼─", "é"]

fn noise_font(cell_width: CellSide, cell_height: CellSide, edit rng: Rng) -> Font {
  var font = Font.new(cell_width, cell_height)
  for code in u8('!')..='~' {
    font.add(Char(code), rng.bytes(cell_width.ceil_div(8) * cell_height))
  }

  for char in "日本".chars {
    font.add_wide(char, rng.bytes((2 * cell_width).ceil_div(8) * cell_height))
  }

  font
}

// Shows an endless log from the line `top` on. Its line 35 has a cursor.
fn log_from(top: Int, columns: Size, rows: Size) -> Grid {
  var grid = Grid.new(columns, rows)
  for row in 0..rows {
    var rng = random.new(u64(top + row)), end: Size = 0
    for _ in 0..rng.between(columns / 12, columns / 4) {
      style = Style {
        bold: rng.below(4) == 0,
        italic: rng.below(4) == 0,
        underline: rng.below(4) == 0,
      }

      pen = Pen { foreground: u32(rng.below(4)), style }
      end = grid.write(end, row, words[rng.below(words.size)], pen).0
    }

    if top + row == 35 { grid.set_cursor(end / 2, row, CursorShape.all[columns % 3]) }
  }

  grid
}

fn play(font: Font) {
  (columns, rows) = (width / font.width, height / font.height)
  var screen = Screen.new(font), single_row = Screen.new(font), rows_moved = 0
  var pixels = List.filled(width * height, u32(7)), expected = copy pixels
  for top in [20, 21, 24, 23, 32, 20, 500] {
    rows_moved += screen.update(log_from(top, columns, rows), edit pixels, width).rows_moved

    // A grid of one row is never shared, and has nothing to move.
    for row in 0..rows {
      single_row.invalidate()
      _ = single_row.update(
        log_from(top + row, columns, 1),
        edit expected[row * font.height * width..],
        width,
      )
    }

    if pixels != expected { panic("the pixels are wrong for cells {font.height} high") }
  }

  if rows_moved < rows {
    panic("too few rows were moved for cells {font.height} high")
  }
}

// Each kind of report keeps a second buffer up to date. An update with no report gives the same
// pixels and work, and a screen with cells of one pixel, which is never shared, the same cells.
fn play_with_reports(font: Font, kind: ReportKind) {
  (columns, rows) = (width / font.width, height / font.height)
  var screen = Screen.new(font), silent = Screen.new(font), small = Screen.new(Font.new(1, 1))
  var pixels = List.filled(width * height, u32(7)), expected = copy pixels, second = copy pixels
  var dots = List.filled(columns * rows, u32(7))
  for (top, limit) in [(20, 1), (21, 9999), (24, 5), (23, 9999), (32, 1), (20, 16), (500, 9999)] {
    grid = log_from(top, columns, rows)
    (work, report) = screen.update_with_report(grid, edit pixels, width, kind, limit)
    if work != silent.update(grid, edit expected, width) or pixels != expected {
      panic("a report changed an update for cells {font.height} high")
    }

    report.carry_out(pixels, width, edit second, width)
    if second != pixels {
      panic("the second buffer is wrong for cells {font.height} high")
    }

    (_, alone) = small.update_with_report(grid, edit dots, columns, kind, limit)
    if cells_of(report, font) != cells_of(alone, Font.new(1, 1)) {
      panic("the report differs on one core for cells {font.height} high")
    }
  }
}

// The cells that a report reads, copies to and sends.
fn cells_of(report: Report, font: Font) -> List<Rectangle> {
  all = report.copies.flat_map(each => [each.source, each.target()]) + report.rectangles
  all.map(each => Rectangle {
    x: each.x / font.width,
    y: each.y / font.height,
    width: each.width / font.width,
    height: each.height / font.height,
  })
}

fn main() {
  var rng = random.new(1)
  for (cell_width, cell_height) in cell_sizes {
    font = noise_font(cell_width, cell_height, edit rng)
    play(font)
    for kind in ReportKind.all { play_with_reports(font, kind) }
  }
}
