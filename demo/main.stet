// Scrolls a log beside a panel that stays still, prints the work that each frame took, and saves
// the last frame as console.ppm.
import fbcon { Font, Grid, Pen, Screen, Style }
import io

const columns = 80
const rows = 20
const divider = 58

// ASCII and four wide characters, for cells of 12 by 24.
const font_hex: Str = embed "font.hex"

const paper: u32 = 0x1b2230
const text_pen = Pen { foreground: 0xd8dee9, background: paper }
const border_pen = Pen { foreground: 0x6fa8dc, background: paper }
const accent_pen = Pen { foreground: 0xf0c674, background: paper }

const messages = [
  "mounted the root file system, and found it clean",
  "loaded fonts for 日本 and 中文, two cells each",
  "The quick brown fox jumps over the lazy dog.",
  "link is up at 1000 Mb/s (full duplex)",
  "PACK MY BOX WITH FIVE DOZEN LIQUOR JUGS!",
]

const borders = [
  "┌─┬─┐ ┏━┳━┓ ╭─┬─╮",
  "├─┼─┤ ┣━╋━┫ ├┄┼┄┤",
  "└─┴─┘ ┗━┻━┛ ╰─┴─╯",
  "╔═╦═╗ ╒═╤═╕ ╓─╥─╖",
  "╠═╬═╣ ╞═╪═╡ ╟─╫─╢",
  "╚═╩═╝ ╘═╧═╛ ╙─╨─╜",
]

const styles = [
  ("plain", Style {}),
  ("bold", Style { bold: true }),
  ("italic", Style { italic: true }),
  ("underline", Style { underline: true }),
  ("strikethrough", Style { strikethrough: true }),
  ("inverse", Style { inverse: true }),
]

fn draw_window(edit grid: Grid) {
  for row in 0..rows {
    [left, inside, joint, right] = if row == 0 {
      ['╔', '═', '╤', '╗']
    } else if row == rows - 1 {
      ['╚', '═', '╧', '╝']
    } else {
      ['║', ' ', '│', '║']
    }

    grid.fill(0, row, columns, inside, border_pen)
    grid.put(0, row, left, border_pen)
    grid.put(divider, row, joint, border_pen)
    grid.put(columns - 1, row, right, border_pen)
  }

  _ = grid.write(2, 0, " fbcon ", Pen { ..accent_pen, style: Style { bold: true } })
  for at, line in borders { _ = grid.write(divider + 2, 2 + at, line, accent_pen) }
  for at, (name, style) in styles {
    _ = grid.write(divider + 2, 10 + at, "{name} 日本", Pen { ..text_pen, style })
  }
}

// The whole grid is built afresh for each frame, so the screen has to notice the scroll by itself.
fn frame_at(first_entry: Size) -> Grid {
  var grid = Grid.new(columns, rows, text_pen)
  draw_window(edit grid)
  for row in 1..rows - 1 {
    entry = first_entry + row - 1
    (end, _) = grid.write(2, row, "[{entry.zero_pad(3)}] ", accent_pen)
    _ = grid.write(end, row, messages[entry % messages.size], text_pen)
  }

  grid
}

fn to_ppm(pixels: [u32], width: Int) -> List<u8> {
  var bytes = copy "P6 {width} {pixels.size / width} 255\n".bytes
  for pixel in pixels { bytes.extend(pixel.be_bytes()[1..]) }
  bytes
}

fn main() {
  font = Font.from_hex(12, 24, font_hex)
  width = columns * font.width
  var pixels = List.filled(width * rows * font.height, u32(0))
  var screen = Screen.new(font)
  for (name, first_entry) in [("first", 0), ("same", 0), ("up 1", 1), ("up 3", 4), ("down 2", 2)] {
    work = screen.update(frame_at(first_entry), edit pixels, width)
    Console.print("{name}: moved {work.rows_moved} rows, drew {work.cells_drawn} cells")
  }

  io.save("console.ppm", to_ppm(pixels, width))
}
