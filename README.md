# fbcon
A Stet package that turns a grid of character cells into pixels, for a terminal on a framebuffer.
Hand it each new grid. It finds the rows that have moved, copies their pixels if that's cheaper than
drawing them, and draws only the cells that are still wrong. It handles double-width characters, and
draws box borders (U+2500 to U+257F) itself, so that they join at any cell size.

Add it to a program with `stet add PATH/TO/THIS/FOLDER local/fbcon`.

```stet
import local/fbcon { Font, Grid, Pen, Screen }

fn main() {
  var font = Font.new(8, 4)
  font.add('o', [0x18, 0x24, 0x24, 0x18])

  var screen = Screen.new(font), grid = Grid.new(40, 3)
  stride = 40 * 8
  var pixels = List.filled(stride * 3 * 4, u32(0))

  _ = grid.write(0, 2, "o─".repeat(20), Pen { foreground: 0xff00_ff00 })
  _ = screen.update(grid, edit pixels, stride)

  grid.scroll(0, 3, 1)
  work = screen.update(grid, edit pixels, stride)
  Console.print("moved {work.cells_moved} cells, drew {work.cells_drawn}")  // moved 40 cells, drew 40
}
```

`stet build demo/main.stet -o tmp/demo && tmp/demo` scrolls a log in a window, and saves the last
frame as console.ppm.

| Call | What it does |
|-|-|
| `Font.new(width, height)`, `add`, `add_wide` | Builds a font from glyphs laid out as in PSF and BDF files. |
| `Font.from_hex(width, height, text)` | Reads GNU Unifont's .hex format. |
| `Grid.new(columns, rows)` | Makes a grid of spaces. `row(n)` reads its cells. |
| `put`, `put_wide`, `fill` | Set cells. A `Pen` has two colors and a `Style`: bold, italic, underline, strikethrough and inverse. |
| `write(column, row, text)` | Sets cells by Unicode's widths. Returns the next column, and the text that didn't fit. |
| `scroll(top, bottom, distance)` | Shifts rows in the grid. It's only a convenience, as the screen finds moved rows by itself. |
| `set_cursor(column, row, shape)`, `hide_cursor()` | Set and hide the grid's one cursor. `grid.cursor` reads it back, and is none if it's hidden. |
| `Screen.new(font, costs)` | Makes a screen. The costs are optional. |
| `update(grid, edit pixels, stride)` | Brings the pixels up to date, and says how much it moved and drew. Fails if the grid doesn't fit. |
| `update_with_report(grid, edit pixels, stride, kind, limit)` | Does the same, and returns a `Report` of what changed, beside the work. The limit is optional. |
| `report.carry_out(pixels, stride, edit second, second_stride)` | Carries out a report on a second buffer. Fails if the grid doesn't fit one of the two, even for an empty report. |
| `invalidate()` | Makes the next update draw everything. |

Pixels are 32 bits, in whatever format your colors are. The screen relies on finding them as it left
them, so call `invalidate` if anything else draws there, and give each of two buffers that you
draw in its own screen.

What's moved and drawn depends on the grids' cells and cursors, and not on the calls that set them.
A row's *blank end* is the longest run of one-cell U+0020 spaces, all in the same pen, that ends it,
wherever the cursor is. That's filled in and never copied, and those of its cells that have to
change count as drawn.

## Showing a cursor
A grid can have one cursor, and a new grid has none. It's no part of the text, so rows read back as
they would without it, and neither writing nor scrolling moves it. To make it blink, hide it and set
it again.

```stet
import local/fbcon { Font, Grid, Screen }

fn main() {
  var screen = Screen.new(Font.new(8, 16)), grid = Grid.new(80, 24)
  var pixels = List.filled(640 * 384, u32(0))

  (end, _) = grid.write(0, 0, "$ ls")
  grid.set_cursor(end, 0, :bar)
  _ = screen.update(grid, edit pixels, 640)

  grid.set_cursor(end - 1, 0, :block)
  Console.print("drew {screen.update(grid, edit pixels, 640).cells_drawn}")  // drew 2

  grid.hide_cursor()
  Console.print("drew {screen.update(grid, edit pixels, 640).cells_drawn}")  // drew 1
}
```

The cursor swaps a cell's two colors, after its style, inverse included. **So it can't be seen on a
cell whose two colors are the same.**

| Shape | Where it swaps them | On either half of a wide character |
|-|-|-|
| `:block` | The whole cell | In both cells |
| `:underline` | A strip along the bottom edge | In both cells |
| `:bar` | A strip along the left edge | In the left cell alone |

A strip is twice as thick as a light border line, and is cut off at the cell's edge. The column may
be the one just past the last, where writing a full row ends. The cursor then shows as it would on
the row's last cell, if there is one. Any other place outside the grid panics.

A cell counts as changed, in the work and in reports, if the cursor has come, gone or changed shape
there. When nothing else has changed, an update draws just those cells.

## Sending only what changed
If the display isn't the memory that's drawn in, ask each update for a report. Here `shadow` is
ordinary memory, and `video` stands for video memory, which has its own stride.

```stet
import local/fbcon { Font, Grid, Screen }

fn main() {
  var screen = Screen.new(Font.new(8, 16)), grid = Grid.new(80, 24)
  var shadow = List.filled(640 * 384, u32(0)), video = List.filled(1024 * 768, u32(0))

  for typed in ["", "l", "ls"] {
    _ = grid.write(0, 0, typed)
    (_, report) = screen.update_with_report(grid, edit shadow, 640, :plain)
    report.carry_out(shadow, 640, edit video, 1024)

    // It sent 640 by 384 at 0, 0, then 8 by 16 at 0, 0, and then 8 by 16 at 8, 0.
    for sent in report.rectangles {
      Console.print("sent {sent.width} by {sent.height} at {sent.x}, {sent.y}")
    }
  }
}
```

A report has `copies` and `rectangles`, in pixels from the grid's top left corner, and the grid's
`width` and `height`. A display makes the copies one after another within its own pixels, each from
its `source` to its `target()`. Then it takes the rectangles' pixels from the updated framebuffer.

**A report covers one update, so a display that has missed a report needs the whole grid again.**
That includes an update that asked for none, and a report that `carry_out` refused. Send that
display all of the framebuffer, or call `invalidate`, which makes the next report the whole grid.

| Kind | Copies | Cells to send |
|-|-|-|
| `:plain`, for a display that can't copy, or is slow to read | None | Those that differ from the last grid shown |
| `:copying` | One for each moved row | Those that the work counts as drawn |

An update that draws everything reports one rectangle, the whole grid, and no copies. An unchanged
grid, or one with no cells, gives a report that `is_empty()`. A refused update gives none.

The rectangles are each row's longest runs of cells to send, joined where rows that touch have runs
with the same columns. They're listed by top edge, and then by left edge. A limit is 1 or more, and
copies don't count toward it. If there are more rectangles than that, each row gets one run, from
its first cell to send to its last, and those are joined in the same way. Then, while there are too
many, two neighbors are replaced by the smallest rectangle that holds both. They're the pair for
which that adds the fewest cells, and the topmost on a tie.

## Limits
- When a grid shrinks, it's for you to clear the pixels that it no longer covers. That includes half
  of a wide character that lay across the new edge. No report covers them.
- A border that's set by `put_wide` is stretched over its two cells, and needn't meet a narrow one.
- A row takes one span from one other row. So if two panes scroll by different amounts in a frame,
  one of them is drawn again.
- Where lines repeat, a scroll may draw a row that it could have moved.
- `write` passes over tabs and combining marks with no sign, so expand tabs and compose accents first.
  Scripts that need marks, such as Thai, lose them.
- `write` measures each code point alone, so an emoji sequence takes the cells of all its parts. A
  thumb with a skin tone takes four.
- In cells over 16 pixels wide, a character is much slower the first time that it's drawn in each
  style, and takes memory that the screen keeps. In cells of 24 by 48, a page of 3,600 new Chinese
  characters took from 45 ms in plain text to 140 ms in bold italics, against 1 to 2 ms the next
  time, and kept about 1.3 MB for each style, or 42 MB for all 32.

## Speed
bench/session.stet plays a busy terminal's session: a log with colors, styles and wide characters.
These are the mean times of a frame, from writing the text to the end of the update, on a shared
Xeon with four cores. They vary by half with the machine's other work.

| | 1920 by 1080, 8 by 16 cells | 3840 by 2160, 12 by 24 cells |
|-|-:|-:|
| A flood of 1 to 100 new lines | 300 µs | 700 µs |
| A pager that moves 1 to 3 lines | 170 µs | 450 µs |
| One of two panes scrolling | 200 µs | 550 µs |
| Typing | 6 µs | 10 µs |

Scrolling runs at the speed of memory, so an update that writes more than 300,000 pixels is shared
among up to eight cores, which have finished when it returns. On one core those frames take two to
three times as long, though less processor time in all. `STET_CORES=1` asks for that.

bench/main.stet times other screens, and moving against drawing. "Cheaper" is judged by `Costs`, and
not by a clock. Its defaults suit ordinary memory. Video memory is slow to read, so raise `move_cell`
there. Once it reaches `draw_cell`, nothing is moved and no pixel is ever read.

## What's proved
These hold for every call that returns. That no valid call panics is only tested.

### Pixels
- **An update leaves the pixels of a full redraw,** on any number of cores. Each pixel of the grid
  gets a color that depends only on the screen's font, its cell, any cursor over that cell, and its
  place in the cell. src/specs/pictures.stet defines that color, and src/views.stet which cells the cursor
  is over. This needs the pixels to be as the last update left them, unless the update draws
  everything. It does when the screen is new or invalidated, or the grid's size or the stride has
  changed.
- **No pixel outside the grid's rectangle changes,** whatever the pixels held. An update is refused
  just when that rectangle doesn't fit, and then it changes nothing.
- **A space that the font lacks has no ink of its own,** even if the font has U+FFFD. That's proved
  for U+00A0, U+2000 to U+200A, U+202F, U+205F and U+3000. For the ordinary space, U+0020, it's only
  tested, since the screen may add a glyph for that to its font.
- **Italics leave no line of a character empty.** If a line has ink when it's upright, it has ink in
  italics, in any font and at any cell size. Ink that the slant would push past the character's left
  or right edge stays in the column at that edge.
- **Borders join at every cell size,** in any font and style. Each arm of a solid border or an arc
  meets the cell's edge wherever a straight line of its weight does, which is at least one pixel. A
  diagonal reaches its corners. In a cell of 5 by 5 or more, a solid border or an arc touches the
  edges nowhere else, unless it's underlined or struck through.

  The proof is of the cell's edges alone. Which arms each character has, and that they meet inside
  the cell, is only tested. Dashes end in a gap, so they're left out, as is a border that `put_wide`
  stretches.

### Moving and drawing
- **The same grid twice in a row,** with the same stride, changes no pixel and counts no work.
- **Only what's wrong is drawn,** unless the update draws everything. No pixel changes in a row whose
  cells and cursor are the same as before. In other rows, just the cells that are still wrong after
  any copy are drawn.
- **Pixels are only copied if that costs less than drawing,** by the `Costs` that the screen was
  given. Unless the update draws everything, its work is either to draw just the changed cells, or
  has moves and costs less than that.
- **A blank end is never copied,** from the row that has it or into the row that's to have it,
  whichever calls made those rows.
- **A move copies the span of columns that saves the most,** of those in its source row that stop
  short of both blank ends. Choosing that row is only tested.
- **Each changed row is brought up to date once,** and never before the copies that read it.

### The grid and its cursor
- **Half of a wide character is always beside its other half,** in every grid.
- **An edit changes just what it's asked to.** `put`, `put_wide`, `fill` and `write` set their cells,
  turn a half that they cut off into a space, and change no other cell. `write` passes over
  characters with no width, such as tabs and combining marks, and stops just at the first character
  that doesn't fit. The widths are those of Stet's unicode package. `scroll` shifts its rows, blanks
  those that it empties, and leaves the others alone.
- **The cursor is no part of the text.** Setting or hiding it changes no row, and no other call on
  a grid changes it. It shows no further than one cell to either side of its own, and with no cursor
  every cell is shown as it is.
- **The cursor can be seen:** it changes at least one pixel, in any shape and at any cell size,
  unless its cell's two colors are the same or the grid has no columns.
- **When only the cursor has changed, nothing is moved,** whatever the costs. Just the cells where
  it has come, gone or changed shape are drawn, and the work counts those.

### Reports
- **A display that showed the old pixels, and carries out the report, shows the new ones,** all over
  the grid, for either kind and any limit. This needs the framebuffer to be as the last update left
  it. But an update that draws everything reports just the whole grid, and then it doesn't matter
  what the display or the framebuffer held.
- **The same grid twice in a row,** with the same stride, has an empty report.
- **A report's rectangles are never empty, never overlap, never leave the grid and never outnumber
  the limit,** and are listed by top edge and then by left edge. With no limit, they're just the cells
  that are still wrong after the copies. Which rectangles those are cut into, and which cells a limit
  adds, is only tested.
- **A plain report has no copies, and a copying one has as many as the work has moved rows.** Each
  stays within the grid, and none reads pixels that an earlier one has overwritten.
- **Asking for a report changes neither the pixels nor the work,** nor anything in the screen.
- **`carry_out` makes the copies in order and then sends the rectangles,** and changes no pixel
  outside the rectangles and the copies' targets. It's refused just when the grid doesn't fit one of
  the buffers, and then it changes nothing.

The claims about a whole update are on `Screen.update` and `Screen.update_with_report`, and those
that span several calls are in proved.stet. src/specs/frames.stet says what each row's job has to do,
src/specs/displays.stet says what a display does, and the longer proofs are in src/proofs/.

## What's only tested
- That valid calls end, and don't panic. Generated runs of edits and of terminal sessions use cells of
  up to 19 by 19, fonts with and without all of ASCII, and framebuffers with and without a margin.
  They're compared with a plain version that draws a pixel at a time. The scripts in test/ run large
  screens on real cores.
- That a program that adds the package can be released. A script releases and runs the examples above,
  and a program that makes every call. slow/each_call.sh does that for each call alone.
- That moved rows are found, and that only the least useful move of a cycle is dropped. A screen that
  never moved a row would keep the claims above. The work is compared with a plain version that has
  no hashes, and generated scrolls have to copy just the lines that are worth copying, even as a
  side pane closes among blank rows.
- That two runs of equal grids copy the same pixels and get the same work and reports, on any number
  of cores. The plain version sees nothing but cells and cursors, and generated runs are played again
  with a call for each cell.
- That a report's runs are joined, and cut down to a limit, by just the rules above, and that its
  copies are the spans that were moved. Generated reports are compared with a plain version's. A
  script makes them for grids of 300,000 rows and of 300,000 columns.
- That `Work` agrees with the pixels that were really copied and drawn.
- That a font holds the glyphs that it was given or read, and that a screen's font is the one that it
  was given, with a blank space added if need be.
- That the colors in src/specs/pictures.stet look right. It shares these with the code that draws: the slant
  of italics, the thickness of bold, where underlines go, the hollow box, the shapes of borders, and
  the thickness of a light line, which gives that of the cursor's strips.
- Which arms each border character has (against Unicode's names), that whole frames have no gaps, and
  how arcs, dashes and diagonals look.

A column or row outside the grid is checked at run time, and panics. Only the cursor may be just past
the last column.
