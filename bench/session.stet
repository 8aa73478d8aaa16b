// Times a busy terminal's session, from writing the text into the grid to the end of each update.
// The work and the checksum of the pixels that it prints show whether two builds gave one answer.
import fbcon { CellSide, Font, Grid, Pen, Screen, Style, Work }
import random { Rng }

data Display { width: Size, height: Size, cell_width: CellSide, cell_height: CellSide }

const displays = [
  Display { width: 1920, height: 1080, cell_width: 8, cell_height: 16 },
  Display { width: 3840, height: 2160, cell_width: 12, cell_height: 24 },
]

table Scene | frames: Int {
  flood     | 2000
  pager     | 2000
  panes     | 2000
  typing    | 20_000
}

const wide_count = 3000
const log_size = 8192

const colors: [u32; 8] = [
  0xd8dee9, 0xbf616a, 0xa3be8c, 0xebcb8b, 0x81a1c1, 0xb48ead, 0x88c0d0, 0xffffff,
]

fn wide_char(number: Int) -> Char {
  Char.of(u32(0x4e00 + number)) else panic("it's an ideograph")
}

// Random glyphs have ink on every line, so they're the hardest case.
fn noise_font(display: Display, edit rng: Rng) -> Font {
  var font = Font.new(display.cell_width, display.cell_height)
  for char in u8('!')..='~' {
    font.add(Char(char), rng.bytes(font.width.ceil_div(8) * font.height))
  }

  for number in 0..wide_count {
    font.add_wide(wide_char(number), rng.bytes((2 * font.width).ceil_div(8) * font.height))
  }

  font
}

data Run { text: Text, pen: Pen }

fn any_pen(edit rng: Rng) -> Pen {
  Pen {
    foreground: colors[rng.below(colors.size)],
    background: if rng.below(8) == 0 { 0x3b4252 } else { Pen {}.background },
    style: Style {
      bold: rng.below(4) == 0,
      italic: rng.below(8) == 0,
      underline: rng.below(8) == 0,
      inverse: rng.below(16) == 0,
    },
  }
}

fn any_text(columns: Int, has_wide: Bool, edit rng: Rng) -> Text {
  var text = Text(), left = columns
  while left > 0 {
    if has_wide and left >= 2 and rng.below(3) == 0 {
      text.push_char(wide_char(rng.below(wide_count)))
      left -= 2
    } else {
      text.push_char(if rng.below(7) == 0 { ' ' } else { Char(u8(rng.between('!', '~'))) })
      left -= 1
    }
  }

  text
}

fn any_line(edit rng: Rng) -> List<Run> {
  has_wide = rng.below(10) == 0
  var runs = List<Run>(), left = rng.between(0, 160)
  for runs_after in reverse 0..rng.between(1, 4) {
    columns = if runs_after == 0 { left } else { rng.between(0, left) }
    runs.push(Run { text: any_text(columns, has_wide, edit rng), pen: any_pen(edit rng) })
    left -= columns
  }

  runs
}

// `top` is the number of the log's line that's in the top row.
type Terminal { grid: Grid, log: List<List<Run>>, rng: Rng, top: Int = 0, cursor: Size = 0 }

fn Terminal.write_line(edit self, column: Size, row: Size, number: Int) {
  var end = column
  for run in @log[number.floor_mod(log_size)] { end = @grid.write(end, row, run.text, run.pen).0 }
}

// Erases a row of the left pane and writes as much of a line as fits there.
fn Terminal.write_in_pane(edit self, row: Size, number: Int, width: Size) {
  @grid.fill(0, row, width, ' ')
  var end: Size = 0
  for run in @log[number.floor_mod(log_size)] {
    part = start_of(run.text, width - end)
    end = @grid.write(end, row, part, run.pen).0
    if part.size < run.text.size { break }
  }
}

// The log's wide characters are its only ones of three bytes.
fn start_of(text: Str, columns: Int) -> Str {
  if text.size <= columns { return text }
  var size = 0, left = columns
  while size < text.size {
    (bytes, width) = if text.bytes[size] < 0x80 { (1, 1) } else { (3, 2) }
    if width > left { break }
    (size, left) = (size + bytes, left - width)
  }

  text[..size]
}

fn Terminal.advance(edit self, scene: Scene, frame: Int) {
  (columns, rows) = (@grid.columns, @grid.rows())
  match scene {
    :flood => for _ in 0..@rng.between(1, 100) {
      @grid.scroll(0, rows, 1)
      @top += 1
      @write_line(0, rows - 1, @top + rows - 1)
    }
    :pager => {
      @top += @rng.between(1, 3) * if @rng.below(2) == 0 { 1 } else { -1 }
      for row in 0..rows {
        @grid.fill(0, row, columns, ' ')
        @write_line(0, row, @top + row)
      }
    }
    :panes => {
      @top += @rng.between(1, 3)
      for row in 0..rows {
        @write_in_pane(row, @top + row, columns / 2)
        if frame > 0 { continue }
        @grid.fill(columns / 2, row, columns - columns / 2, ' ')
        @grid.put(columns / 2, row, '│')
        @write_line(columns / 2 + 1, row, row)
      }
    }
    :typing => if @rng.below(4) != 0 {
      @cursor = (@cursor + 1) % columns
      @grid.put(@cursor, rows - 1, Char(u8(@rng.between('!', '~'))))
    }
  }
}

fn checksum(pixels: [u32]) -> u64 {
  var sum: u64 = 0
  for pixel in pixels {
    sum = (sum.rotate_left(5) ^ u64(pixel)) *% 0x9e37_79b9_7f4a_7c15
  }

  sum
}

fn play(display: Display) -> Duration {
  var rng = random.new(1)
  var screen = Screen.new(noise_font(display, edit rng))
  var pixels = List.filled(display.width * display.height, u32(1))
  var terminal = Terminal {
    grid: Grid.new(display.width / display.cell_width, display.height / display.cell_height),
    log: List.filled_by(log_size, _ => any_line(edit rng)),
    rng: random.new(2),
  }

  Console.print("{display.width}x{display.height}")
  var total = 0s
  for scene in Scene.all {
    var sum = Work {}
    start = Clock.monotonic()
    for frame in 0..scene.frames {
      terminal.advance(scene, frame)
      work = screen.update(terminal.grid, edit pixels, display.width)
      sum.cells_drawn += work.cells_drawn
      sum.cells_moved += work.cells_moved
      sum.rows_moved += work.rows_moved
    }

    time = Clock.monotonic() - start
    total += time
    Console.print(
      "  {scene.name.pad_end(6)} {"{time.ms()}".pad_start(5)} ms"
        + "  drew {sum.cells_drawn}, moved {sum.cells_moved} in {sum.rows_moved} rows"
        + ", pixels {checksum(pixels).hex(16)}"
    )
  }

  total
}

fn main() {
  var total = 0s
  for display in displays { total += play(display) }
  Console.print("in all {total.ms()} ms")
}
