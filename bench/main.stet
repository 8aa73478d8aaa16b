// Times updates of several kinds, and checks that each run ends with the pixels of a full redraw.
import fbcon { CellSide, Costs, Font, Grid, Pen, Screen }
import random { Rng }

const frames = 200

data Display { width: Size, height: Size, cell_width: CellSide, cell_height: CellSide }

const displays = [
  Display { width: 640, height: 400, cell_width: 8, cell_height: 16 },
  Display { width: 1920, height: 1080, cell_width: 8, cell_height: 16 },
  Display { width: 1920, height: 1080, cell_width: 6, cell_height: 10 },
  Display { width: 3840, height: 2160, cell_width: 8, cell_height: 16 },
  Display { width: 3840, height: 2160, cell_width: 12, cell_height: 24 },
]

type Scene = unchanged | one_key | scroll_short_lines | scroll_full_lines | all_new

// How the screen is told to work.
table Method  | costs: Costs {
  redraw      | Costs {}
  never_move  | Costs { move_cell: 100 }
  by_default  | Costs {}
  always_move | Costs { draw_cell: 100, move_cell: 1, move_row: 0 }
}

fn noise_font(display: Display) -> Font {
  var rng = random.new(1), font = Font.new(display.cell_width, display.cell_height)
  for char in u8('!')..='~' {
    font.add(Char(char), rng.bytes(font.width.ceil_div(8) * font.height))
  }

  font
}

fn write_noise(edit grid: Grid, row: Size, length: Size, edit rng: Rng) {
  for column in 0..length {
    grid.put(column, row, Char(u8(rng.between(' ', '~'))), Pen { foreground: u32(rng.below(2)) })
  }
}

fn Scene.advance(self, edit grid: Grid, edit rng: Rng) {
  match self {
    :unchanged => {}
    :one_key => write_noise(edit grid, rng.below(grid.rows()), 1, edit rng)
    :scroll_short_lines | :scroll_full_lines => {
      grid.scroll(0, grid.rows(), 1)
      length = if self is :scroll_full_lines { grid.columns } else { rng.below(80) }
      write_noise(edit grid, grid.rows() - 1, length, edit rng)
    }
    :all_new => for row in 0..grid.rows() { write_noise(edit grid, row, grid.columns, edit rng) }
  }
}

// Returns the median time of an update.
fn time_scene(display: Display, scene: Scene, method: Method) -> Duration {
  font = noise_font(display)
  var grid = Grid.new(display.width / font.width, display.height / font.height)
  var screen = Screen.new(font, method.costs), rng = random.new(2), times = List<Duration>()
  var pixels = List.filled(display.width * display.height, u32(0)), expected = copy pixels
  for _ in 0..grid.rows() { scene.advance(edit grid, edit rng) }
  for _ in 0..frames {
    scene.advance(edit grid, edit rng)
    if method is :redraw { screen.invalidate() }
    start = Clock.monotonic()
    _ = screen.update(grid, edit pixels, display.width)
    times.push(Clock.monotonic() - start)
  }

  screen.invalidate()
  _ = screen.update(grid, edit expected, display.width)
  if pixels != expected { panic("the pixels differ from a full redraw") }
  times.sorted()[frames / 2]
}

fn main() {
  for display in displays {
    title = "{display.width}x{display.height}, {display.cell_width}x{display.cell_height} cells"
    Console.print(title.pad_end(24) + Method.all.map(method => method.name.pad_start(13)).join(""))
    for scene in Scene.all {
      times =
        Method.all.map(method => "{time_scene(display, scene, method).micros()} us".pad_start(13))
      Console.print("  {scene.name}".pad_end(24) + times.join(""))
    }
  }
}
