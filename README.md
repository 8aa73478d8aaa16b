# fbcon
fbcon is a Stet package that turns a grid of character cells into pixels, for a terminal that has to
show floods of text on a framebuffer. You hand it each new grid. It finds the rows that have moved,
copies their pixels if that's cheaper than drawing them, and draws only the cells that are still
wrong. It handles double-width characters, and draws box borders (U+2500 to U+257F) itself, so that
they join at any cell size.

## From a grid to pixels
Add the package to a program with `stet add PATH/TO/THIS/FOLDER local/fbcon`. Make a `Font`, and
give it to a `Screen`. Then, for each frame, write text into a `Grid` and pass that to `update`,
along with your pixels and their stride, which is the number of pixels from one line to the next.

```stet
import local/fbcon { Font, Grid, Pen, Screen }

fn main() {
  var font = Font.new(8, 4)
  font.add('o', [0x18, 0x24, 0x24, 0x18])

  var screen = Screen.new(font), grid = Grid.new(40, 3)
  stride = 40 * 8
  var pixels = List.filled(stride * 3 * 4, u32(0))

  _ = grid.write(0, 2, "o─".repeat(20), Pen { foreground: 0xff00_ff00 })
  _ = screen.update(grid, edit pixels, stride)

  grid.scroll(0, 3, 1)
  work = screen.update(grid, edit pixels, stride)
  Console.print("moved {work.cells_moved} cells, drew {work.cells_drawn}")  // moved 40 cells, drew 40
}
```

Pixels are 32 bits, in whatever format your colors are. An update draws everything when the screen
is new, when the grid's size or the stride has changed, or after you call `screen.invalidate()`.
**Any other update relies on finding the pixels as it left them.** So call `invalidate` if anything
else draws there, and if you draw in two buffers, give each its own screen.

An update fails if the grid doesn't fit the pixels. A column or a row outside the grid panics.

| Call | What it does |
|-|-|
| `Font.new(width, height)`, `add`, `add_wide` | They build a font from glyphs that are laid out as in PSF and BDF files. |
| `Font.from_hex(width, height, text)` | It reads GNU Unifont's .hex format. |
| `Grid.new(columns, rows)` | It makes a grid of spaces, whose cells you can read with `row(n)`. |
| `write(column, row, text, pen)` | It sets cells by Unicode's widths, and returns the next column and the text that didn't fit. |
| `put`, `put_wide`, `fill` | They set cells to one character. |
| `scroll(top, bottom, distance)` | It shifts rows. It's only a convenience, since the screen finds moved rows by itself. |
| `Screen.new(font, costs)` | It makes a screen. The costs are optional (see Speed). |

A `Pen` has two colors and a `Style`, which can be bold, italic, underlined, struck through and
inverse. For a larger example, `stet build demo/main.stet -o tmp/demo && tmp/demo` scrolls a log in
a window, and saves the last frame as console.ppm.

## Limits
- When a grid shrinks, it's for you to clear the pixels that it no longer covers. That includes half
  of a wide character that lay across the new edge. No report covers them.
- `write` passes over characters with no width, such as tabs and combining marks, with no sign. So
  expand tabs and compose accents first. Scripts that need marks, such as Thai, lose them.
- `write` measures each code point alone, so an emoji sequence takes the cells of all its parts. A
  thumb with a skin tone takes four.
- A border that's set by `put_wide` is stretched over its two cells, and needn't meet a narrow one.
- A row takes one span from one other row. So if two panes scroll by different amounts in a frame,
  one of them is drawn again. Where lines repeat, a scroll may draw a row that it could have moved.
- In cells over 16 pixels wide, a character is much slower the first time that it's drawn in each
  style, and takes memory that the screen keeps. In cells of 24 by 48, a page of 3,600 new Chinese
  characters took from 45 ms in plain text to 140 ms in bold italics, against 1 to 2 ms the next
  time, and kept about 1.3 MB for each style, or 42 MB for all 32.

## Showing a cursor
A grid can have one cursor, which neither writing nor scrolling moves. `grid.cursor` reads it back,
and is none in a new grid or while it's hidden. To make it blink, hide it and set it again.

```stet
import local/fbcon { Font, Grid, Screen }

fn main() {
  var screen = Screen.new(Font.new(8, 16)), grid = Grid.new(80, 24)
  var pixels = List.filled(640 * 384, u32(0))

  (end, _) = grid.write(0, 0, "$ ls")
  grid.set_cursor(end, 0, :bar)
  _ = screen.update(grid, edit pixels, 640)

  grid.set_cursor(end - 1, 0, :block)
  Console.print("drew {screen.update(grid, edit pixels, 640).cells_drawn}")  // drew 2

  grid.hide_cursor()
  Console.print("drew {screen.update(grid, edit pixels, 640).cells_drawn}")  // drew 1
}
```

The cursor swaps a cell's two colors, after its style. **So it can't be seen on a cell whose two
colors are the same.** A `:block` swaps the whole cell, an `:underline` its bottom edge, and a
`:bar` its left edge. On either half of a wide character, a bar is in the left cell, and the others
are in both. The cursor may be just past the last column, and then shows as it would on the last
cell.

## Sending only what changed
If the display isn't the memory that's drawn in, ask each update for a report. Here `shadow` is
ordinary memory, and `video` stands for video memory, which has its own stride.

```stet
import local/fbcon { Font, Grid, Screen }

fn main() {
  var screen = Screen.new(Font.new(8, 16)), grid = Grid.new(80, 24)
  var shadow = List.filled(640 * 384, u32(0)), video = List.filled(1024 * 768, u32(0))

  for typed in ["", "l", "ls"] {
    _ = grid.write(0, 0, typed)
    (_, report) = screen.update_with_report(grid, edit shadow, 640, :plain)
    report.carry_out(shadow, 640, edit video, 1024)

    // It sent 640 by 384 at 0, 0, then 8 by 16 at 0, 0, and then 8 by 16 at 8, 0.
    for sent in report.rectangles {
      Console.print("sent {sent.width} by {sent.height} at {sent.x}, {sent.y}")
    }
  }
}
```

A report has `copies` and `rectangles`, in pixels from the grid's top left corner. A display makes
the copies in order within its own pixels, each from its `source` to its `target()`, and then takes
the rectangles from the updated framebuffer. `carry_out` does that for a second buffer. It fails if
the grid doesn't fit either buffer, even for a report that `is_empty()`.

A `:plain` report has no copies and sends the cells that changed, which suits a display that can't
copy or is slow to read. A `:copying` report has a copy for each moved row, and sends the cells that
were drawn. An update that draws everything reports just the whole grid. A last argument, of 1 or
more, limits the number of rectangles, and some cells that were right may then be sent too.

**A report covers one update, so a display that has missed a report needs the whole grid again.**
That includes an update that asked for none, and a report that `carry_out` refused. Send that
display all of the framebuffer, or call `invalidate`.

## Speed
"Cheaper" is judged by `Costs`, and not by a clock. Its defaults suit ordinary memory. Video memory
is slow to read, so raise `move_cell` there. Once it reaches `draw_cell`, no pixel is ever read.

A row's *blank end* is the longest run of one-cell U+0020 spaces, all in one pen, that ends it,
wherever the cursor is. That's filled in rather than copied, and counts as drawn where it changes.

These are the mean times of a frame in bench/session.stet, from writing the text to the end of the
update, on a shared Xeon with four cores. They vary by half with the machine's other work.

| | 1920 by 1080, 8 by 16 cells | 3840 by 2160, 12 by 24 cells |
|-|-:|-:|
| A flood of 1 to 100 new lines | 300 µs | 700 µs |
| A pager that moves 1 to 3 lines | 170 µs | 450 µs |
| One of two panes scrolling | 200 µs | 550 µs |
| Typing | 6 µs | 10 µs |

An update that writes more than 300,000 pixels is shared among up to eight cores, which have
finished when it returns. With `STET_CORES=1`, those frames take two to three times as long, though
less processor time in all. bench/main.stet times other screens, and moving against drawing.

## What's proved
These hold for every call that returns.

- **An update leaves the pixels of a full redraw,** on any number of cores, provided that it draws
  everything or finds the pixels as it left them. No pixel outside the grid ever changes. An update
  is refused just when the grid doesn't fit, and then it changes nothing.
- **Only what's wrong is drawn,** unless the update draws everything. Unchanged rows aren't touched,
  and the same grid twice in a row, with the same stride, has no work and an empty report.
- **Pixels are only copied if that costs less than drawing,** and before they're overwritten. A move
  takes the span of its source row that saves the most, short of both rows' blank ends.
- **An edit changes just what it's asked to,** except that the other half of a wide character that
  it cuts becomes a space. So no half is ever left alone.
- **The cursor is no part of the text.** It changes no row, and no edit changes it. It changes at
  least one pixel, unless its cell's two colors are the same or the grid has no columns. When
  nothing else has changed, nothing is moved, and just the cells where it has come, gone or changed
  shape are drawn.
- **Borders join at every cell size.** Each arm meets the cell's edge where a straight line of its
  weight does, and a diagonal reaches its corners. In a cell of 5 by 5 or more, a solid border or an
  arc touches the edges nowhere else, unless it's underlined or struck through. This is about the
  edges alone, and leaves out dashes and borders that `put_wide` stretches.
- **Italics leave no line of a character empty** that has ink when it's upright.
- **A space that the font lacks has no ink of its own,** for U+00A0, U+2000 to U+200A, U+202F,
  U+205F and U+3000.
- **A display that showed the old pixels, and carries out the report, shows the new ones,** on the
  same condition as the first rule. `carry_out` writes only the rectangles and the copies' targets,
  and nothing if it's refused. Asking for a report changes neither the pixels nor the work.
- **A report's rectangles are never empty, never overlap, never leave the grid and never outnumber
  the limit.** With no limit, they're just the cells that its copies leave wrong.

## What's only tested
Most of these are tested against a plain version that takes one cell and one pixel at a time.

- Valid calls end and don't panic, and a program that adds the package can be released.
- Moved rows are found, and only the least useful move of a cycle is dropped. A screen that never
  moved a row would keep all that's proved.
- The work counts the pixels that were really copied and drawn. Equal grids get the same work and
  reports, whichever calls made them, on any number of cores.
- A report's copies are the spans that were moved, and its cells are cut into rectangles as NOTES.md
  says.
- A font holds the glyphs that it was given, a screen uses that font, and a U+0020 that it lacks is
  blank.
- Cells look right. The proofs share these with the code that draws: the slant of italics, the
  thickness of lines and of bold, where underlines go, the box for a missing character, and the
  shapes of borders, including which arms each has and that they meet inside the cell.

## For a programmer
NOTES.md has the rules to keep. An update starts at `Screen.draw` in src/screens.stet, and takes
this path through src/:

1. `views` puts the cursor into the rows of the grid (`grids`, `lines`, `cells`), and `shown_rows`
   compares them with what's on the screen.
2. `plans` marks the wrong cells. `guesses` picks each row's source, using `signatures` of *bands*
   of columns and the scores in `matching`. `moves` picks the span, and `ordering` a safe order.
3. `agendas` makes one of the `jobs` for each row, from the `leftovers` that the moves leave wrong.
   `painters` queues those cells as *strokes*. Most are drawn from the font by `looks` and
   `letters`, and the rest from masks, which `ink` and `boxes` draw and `strips` keeps in vertical
   *strips*.
4. `crews` does the jobs on one core or several, by copying pixels and then calling `painting`.
5. `reports` turns one of the `outcomes` into `rectangles`, which a limit joins as `slabs`.

The files in src/specs/ and src/proofs/ are never built. The main claims are on `Screen.update`, on
`Screen.update_with_report` and in proved.stet, and src/specs/pictures.stet defines each pixel's
color.

A module's own tests are beside it. Tests of whole updates are in src/rules/, with a file for each
subject, and their helpers and the plain versions are in src/testing/. The scripts in test/ run
large screens on real cores and release the examples above, and slow/each_call.sh releases each call
alone. Keep the specs and the plain versions independent of the code that they check, and
src/ink.stet of src/looks.stet.
