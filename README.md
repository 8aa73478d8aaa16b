# fbcon
A Stet package that turns a grid of character cells into pixels, for a terminal on a framebuffer.
Hand it each new grid. It finds the rows that have moved, copies their pixels if that's cheaper than
drawing them, and draws only the cells that are still wrong. It handles double-width characters, and
draws box borders (U+2500 to U+257F) itself, so that they join at any cell size.

Add it to a program with `stet add PATH/TO/THIS/FOLDER local/fbcon`.

```stet
import local/fbcon { Font, Grid, Pen, Screen }

fn main() {
  var font = Font.new(8, 4)
  font.add('o', [0x18, 0x24, 0x24, 0x18])

  var screen = Screen.new(font), grid = Grid.new(40, 3)
  stride = 40 * 8
  var pixels = List.filled(stride * 3 * 4, u32(0))

  _ = grid.write(0, 2, "o─".repeat(20), Pen { foreground: 0xff00_ff00 })
  _ = screen.update(grid, edit pixels, stride)

  grid.scroll(0, 3, 1)
  work = screen.update(grid, edit pixels, stride)
  Console.print("moved {work.cells_moved} cells, drew {work.cells_drawn}")  // moved 80 cells, drew 0
}
```

`stet build demo/main.stet -o tmp/demo && tmp/demo` scrolls a log in a window, and saves the last
frame as console.ppm.

| Call | What it does |
|-|-|
| `Font.new(width, height)`, `add`, `add_wide` | Builds a font from glyphs laid out as in PSF and BDF files. |
| `Font.from_hex(width, height, text)` | Reads GNU Unifont's .hex format. |
| `Grid.new(columns, rows)` | Makes a grid of spaces. `row(n)` reads its cells. |
| `put`, `put_wide`, `fill` | Set cells. A `Pen` has two colors and a `Style`: bold, italic, underline, strikethrough and inverse. |
| `write(column, row, text)` | Sets cells by Unicode's widths. Returns the next column, and the text that didn't fit. |
| `scroll(top, bottom, distance)` | Shifts rows in the grid. It's only a convenience, as the screen finds moved rows by itself. |
| `Screen.new(font, costs)` | Makes a screen. The costs are optional. |
| `update(grid, edit pixels, stride)` | Brings the pixels up to date, and says how much it moved and drew. Fails if the grid doesn't fit. |
| `invalidate()` | Makes the next update draw everything. |

Pixels are 32 bits, in whatever format your colors are. The screen relies on finding them as it left
them, so call `invalidate` if anything else draws there, and give each of two buffers its own screen.

## Speed
bench/session.stet plays a busy terminal's session: a log with colors, styles and wide characters.
These are the mean times of a frame, from writing the text to the end of the update, on a shared
Xeon with four cores. They vary by half with the machine's other work.

| | 1920 by 1080, 8 by 16 cells | 3840 by 2160, 12 by 24 cells |
|-|-:|-:|
| A flood of 1 to 100 new lines | 300 µs | 700 µs |
| A pager that moves 1 to 3 lines | 170 µs | 450 µs |
| One of two panes scrolling | 200 µs | 550 µs |
| Typing | 6 µs | 10 µs |

Scrolling runs at the speed of memory, so an update that writes more than 300,000 pixels is shared
among up to eight cores, which have finished when it returns. On one core those frames take two to
three times as long, though less processor time in all. `STET_CORES=1` asks for that.

bench/main.stet times other screens, and moving against drawing. "Cheaper" is judged by `Costs`, and
not by a clock. Its defaults suit ordinary memory. Video memory is slow to read, so raise `move_cell`
there. Once it reaches `draw_cell`, nothing is moved and no pixel is ever read.

## What's proved
- Half of a wide character is always beside its other half, in every grid. `put`, `put_wide` and
  `fill` turn a half that they cut off into a space, and change no other cell outside their range.
- If the screen's record of what it shows equals the grid, and the stride is the same, an update
  leaves every pixel as it was, and reports no work. A refused update changes nothing.
- The moves that are kept have an order in which none reads or writes a row that an earlier one has
  written. They're then rearranged for speed, which is only tested.
- At every cell size, each arm of a solid, square border has ink wherever a straight line of its
  weight meets that edge of the cell.

## What's only tested
- That after an update the screen's record equals the grid, and so that repeating it writes nothing.
- That the pixels match a full redraw, and that none outside the grid is written. Generated runs of
  edits are compared with a plain version that draws a pixel at a time. test/session.sh checks the
  benchmark's session on several cores.
- That moved rows are found, and that a whole update with moves costs less than drawing its changes.
  What's moved and drawn is compared with a plain version that has no hashes.
- That the part of a row that's chosen for moving costs less to move and touch up than to draw, and
  that no other part would save more from the same source row.
- That the order in which rows are really copied and painted is safe.
- Which arms each border character has (against Unicode's names), that it has no stray ink at its
  edges, that whole frames have no gaps, and arcs, dashes and diagonals.
- Styles, fonts, `write`, `scroll`, and which grids fit.

A column or row outside the grid is checked at run time, and panics.
