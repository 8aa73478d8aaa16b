# fbcon
A Stet package that turns a grid of character cells into pixels, for a terminal on a framebuffer.
Hand it each new grid. It finds the rows that have moved, copies their pixels if that's cheaper than
drawing them, and draws only the cells that are still wrong. It handles double-width characters, and
draws box borders (U+2500 to U+257F) itself, so that they join at any cell size.

Add it to a program with `stet add PATH/TO/THIS/FOLDER local/fbcon`.

```stet
import local/fbcon { Font, Grid, Pen, Screen }

fn main() {
  var font = Font.new(8, 4)
  font.add('o', [0x18, 0x24, 0x24, 0x18])

  var screen = Screen.new(font), grid = Grid.new(40, 3)
  stride = 40 * 8
  var pixels = List.filled(stride * 3 * 4, u32(0))

  _ = grid.write(0, 2, "o─".repeat(20), Pen { foreground: 0xff00_ff00 })
  _ = screen.update(grid, edit pixels, stride)

  grid.scroll(0, 3, 1)
  work = screen.update(grid, edit pixels, stride)
  Console.print("moved {work.cells_moved} cells, drew {work.cells_drawn}")  // moved 40 cells, drew 40
}
```

`stet build demo/main.stet -o tmp/demo && tmp/demo` scrolls a log in a window, and saves the last
frame as console.ppm.

| Call | What it does |
|-|-|
| `Font.new(width, height)`, `add`, `add_wide` | Builds a font from glyphs laid out as in PSF and BDF files. |
| `Font.from_hex(width, height, text)` | Reads GNU Unifont's .hex format. |
| `Grid.new(columns, rows)` | Makes a grid of spaces. `row(n)` reads its cells. |
| `put`, `put_wide`, `fill` | Set cells. A `Pen` has two colors and a `Style`: bold, italic, underline, strikethrough and inverse. |
| `write(column, row, text)` | Sets cells by Unicode's widths. Returns the next column, and the text that didn't fit. |
| `scroll(top, bottom, distance)` | Shifts rows in the grid. It's only a convenience, as the screen finds moved rows by itself. |
| `Screen.new(font, costs)` | Makes a screen. The costs are optional. |
| `update(grid, edit pixels, stride)` | Brings the pixels up to date, and says how much it moved and drew. Fails if the grid doesn't fit. |
| `invalidate()` | Makes the next update draw everything. |

Pixels are 32 bits, in whatever format your colors are. The screen relies on finding them as it left
them, so call `invalidate` if anything else draws there, and give each of two buffers its own screen.

What's moved and drawn depends on the grids' cells, and not on the calls that set them. A row's
*blank end* is the longest run of one-cell U+0020 spaces, all in the same pen, that ends it. That's
filled in and never copied, and those of its cells that have to change count as drawn.

## Limits
- When a grid shrinks, it's for you to clear the pixels that it no longer covers. That includes half
  of a wide character that lay across the new edge.
- A border that's set by `put_wide` is stretched over its two cells, and needn't meet a narrow one.
- A row takes one span from one other row. So if two panes scroll by different amounts in a frame,
  one of them is drawn again.

## Speed
bench/session.stet plays a busy terminal's session: a log with colors, styles and wide characters.
These are the mean times of a frame, from writing the text to the end of the update, on a shared
Xeon with four cores. They vary by half with the machine's other work.

| | 1920 by 1080, 8 by 16 cells | 3840 by 2160, 12 by 24 cells |
|-|-:|-:|
| A flood of 1 to 100 new lines | 300 µs | 700 µs |
| A pager that moves 1 to 3 lines | 170 µs | 450 µs |
| One of two panes scrolling | 200 µs | 550 µs |
| Typing | 6 µs | 10 µs |

Scrolling runs at the speed of memory, so an update that writes more than 300,000 pixels is shared
among up to eight cores, which have finished when it returns. On one core those frames take two to
three times as long, though less processor time in all. `STET_CORES=1` asks for that.

bench/main.stet times other screens, and moving against drawing. "Cheaper" is judged by `Costs`, and
not by a clock. Its defaults suit ordinary memory. Video memory is slow to read, so raise `move_cell`
there. Once it reaches `draw_cell`, nothing is moved and no pixel is ever read.

## What's proved
These hold for every call that returns. That no valid call panics is only tested.

- **An update leaves the pixels of a full redraw,** on any number of cores. Each pixel of the grid
  gets a color that depends only on the screen's font, its cell, and its place in that cell.
  src/pictures.stet defines that color. This needs the pixels to be as the last update left them,
  unless the screen is new or invalidated, or the grid's size or the stride has changed.
- **A space that the font lacks has no ink of its own,** in those colors, even if the font has U+FFFD.
  That's U+0020, U+00A0, U+2000 to U+200A, U+202F, U+205F and U+3000.
- **No pixel outside the grid's rectangle changes,** whatever the pixels held. An update is refused
  just when that rectangle doesn't fit, and then it changes nothing.
- **The same grid twice in a row,** with the same stride, changes no pixel and reports no work. Nor
  does any pixel change in a row that's the same as before. In other rows, just the cells that are
  still wrong after any copy are drawn.
- **Pixels are only copied if that costs less than drawing,** by the `Costs` that the screen was
  given. Unless it has to draw everything, an update reports either just the changed cells as drawn,
  or work with moves that costs less than drawing those.
- **A blank end is never copied,** from the row that has it or into the row that's to have it,
  whichever calls made those rows.
- **The span that's chosen for a move** saves more than nothing, and no less than any other span from
  the same row that stops short of both blank ends. Choosing that row is only tested.
- **Each changed row is brought up to date once,** and never before the copies that read it.
- **Half of a wide character is always beside its other half,** in every grid. `put`, `put_wide`,
  `fill` and `write` set the cells that they're asked to, turn a half that they cut off into a space,
  and change no other cell. `write` stops just at the first character that doesn't fit, by the widths
  that Stet's unicode package gives. `scroll` shifts its rows, blanks those that it empties, and
  leaves the others alone.
- **Borders join at every cell size,** in any font and style. In the colors that are painted, each
  arm of a solid border or an arc has ink wherever a straight line of its weight meets that edge of
  the cell, which is at least one pixel. A diagonal has ink in its corners. In a cell of 5 by 5 or
  more, a solid border or an arc has no other ink on its edges, unless it's underlined or struck
  through. This leaves out dashes, and a border that `put_wide` stretches over two cells. Which arms
  each character has is only tested.

The claims about a whole update are on `Screen.update`. src/frames.stet says what each row's job has
to do, and the longer proofs are in src/proofs/.

## What's only tested
- That valid calls end, and don't panic. Generated runs of edits and of terminal sessions use cells of
  up to 19 by 19, fonts with and without all of ASCII, and framebuffers with and without a margin.
  They're compared with a plain version that draws a pixel at a time. The scripts in test/ run large
  screens on real cores.
- That moved rows are found, and that only the least useful move of a cycle is dropped. A screen that
  never moved a row would keep the claims above. The work is compared with a plain version that has
  no hashes, and generated scrolls have to copy just the lines that are worth copying.
- That two runs of equal grids copy the same pixels and report the same work. The plain version sees
  nothing but cells, and generated runs are played again with a call for each cell.
- That `Work` agrees with the pixels that were really copied and drawn.
- That a font holds the glyphs that it was given or read, and that a screen's font is the one that it
  was given, with a blank space added if need be.
- That the colors in src/pictures.stet look right. It shares these with the code that draws: the slant
  of italics, the thickness of bold, where underlines go, the hollow box, and the shapes of borders.
- Which arms each border character has (against Unicode's names), that whole frames have no gaps, and
  how arcs, dashes and diagonals look.

A column or row outside the grid is checked at run time, and panics.
