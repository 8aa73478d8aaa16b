# Reviews

## 2027-01-07, at dc92640
**One bug was found: a program that calls `write` can't be released.** This review looked where the
one below didn't, from separate programs that added this package, with Stet 20270105-b000e3838.

### The bug
**Input.** Make a project with `stet new DIR tool`, and run `stet add PATH local/fbcon` in it. Empty
src/ and test/, put any of README's three examples, or just this, in src/main.stet, and run
`stet release`.

```stet
import local/fbcon { Grid }

fn main() {
  var grid = Grid.new(4, 1)
  Console.print("{grid.write(0, 0, "a").0}")
}
```

**The right answer** is a released program. SPEC.md asks for a package that other programs import,
and a release is how they ship.

**What it did.** It ends with "release: FAILED: 4 claims aren't proved", and builds nothing. All four
are in the package, and three are at src/proofs/lines.stet:18, 22 and 33. One message is "It couldn't
prove `text.size <= 1 << 48` for `text.decode_char(at)`". README's first example fails in the same
way under `stet prove`, and under `stet release --thorough --fresh`.

With `fill` in place of `write`, that example is released, and runs. `stet build` works either way,
and `stet prove deps` passes in the caller. In this project, `stet prove --thorough` and
`stet release` both pass, so neither shows the bug. Whether the package or the toolchain is at fault
wasn't settled.

### What else was tried, and was right
- 400 random sessions of 18 frames, against a renderer in Python that takes only the borders' shapes
  from the package. They had glyphs replaced by ones of another width, stray bits in a glyph's
  padding, every style and cursor, reports, refused updates, and grids that shrink and grow.
- 200 of those on 1, 3 and 8 cores, without AVX-512, with `--min` and `--dev`, and as Wasm, and 100
  as JavaScript. The pixels, work and rectangles were the same. ARM couldn't be built here.
- All 128 borders at 1,047 cell sizes. None is empty, and none falls apart inside its cell.
- Source code scrolled at three screen sizes, with line numbers, relative numbers, a scroll bar and
  up to three panes. No frame cost over 1.2% more than moving each row by the known distance.
- 16 copies of a screen in use, updated at once by `parallel.map`, `cores.map` and `tasks.map`.
- The benchmark beside 1, 4 and 8 busy processes. At worst it took 1.3 times as long as on one core.
- A grid in the last corner of a larger buffer, the extremes of `scroll` and of a limit, 90 MB of
  text wrapped by `write`, a scroll of 1,024 rows and of 1,025, and the demo.

### For the owner to decide
1. **Should italics cut off a letter's stem?** NOTES.md says that they're cut off at the cell's edge,
   but that can change the letter. In a 6 by 12 font, give "p" the bytes `00000000f088888888f08080`,
   so that its stem is in the left column. In italics it has no descender, and reads as "o" or "D".
2. **Should cells over 16 pixels wide be so much slower at new characters?** A page of 3,600 Chinese
   characters that haven't been shown takes under 1 ms in cells of 16 by 32, and 80 ms in 24 by 48,
   where it takes 1 ms the next time. Each new style pays again, and the memory is kept: about 80 MB
   for 7,200 characters in all 32 styles. README's Speed section doesn't mention it.
3. **Should `write` give an emoji sequence the width of one picture?** It measures each code point,
   so a thumb with a skin tone (U+1F44D U+1F3FD) takes 4 cells, and a family of three joined by
   U+200D takes 6. A program that counts 2 for each will find the rest of its row out of line.

## 2027-01-07, at aa73470
**No bug was found.** Everything was tried from a separate program that added this package, in an
optimized build.

### What was tried
- README's three examples, which print what they say.
- 4,000 random sessions of 25 frames, on four cores and on one. They mixed every call on a grid, all
  three cursors, shuffled and repeated rows, odd costs, cells from 1 by 1 to 40 by 70, and buffers
  that end at the grid's last pixel. Each frame was compared with cells drawn one at a time and a
  cursor worked out from the ticket, as was a second buffer that had only the reports. The work
  matched the reports, and both matched those of an equal grid made by other calls.
- 25,000 scrolls by a known distance, with from 2 to 30 different lines, to see what's found.
- 200,000 rows that scroll, swap, tie or are all new, and 2,000,000 columns: 1.5 s at most. Cells of
  65,535 by 1, 1 by 65,535 and 1,024 by 2,048, and a stride of 2^56.
- .hex files with CR LF, a byte order mark, a glyph twice, a line cut short, and every code point.
- Frames of each kind of border at six cell sizes, by eye.
- bench/session.stet from before the cursor and after it: the same work and pixels, and no slower.
- Gaps that the owner has settled: a shrinking grid, a wide border, two panes, a missed report, and
  a cursor on a cell of one color. Each is as README says.

### For the owner to decide
1. **Should `write` drop combining marks and tabs with no sign?** It's a rule in NOTES.md, but it
   loses text. "cafe" and U+0301 shows as "cafe", and "a", a tab and "b" as "ab". The Korean 한,
   written as three jamo, keeps just its first consonant, and the Thai น้ำที่ loses three of its six
   characters. The text that didn't fit comes back empty, so a caller can't tell.
2. **Should a row that moves and loses most of its text be found?** In an 80 by 24 grid, give rows 0
   to 22 each 30 of its own letter and then 50 of "#". Then show just the letters, one row higher,
   as when a pane closes during a scroll. Nothing is moved, and 1,840 cells are drawn. If row 23 had
   such text too, and wasn't blank, 22 rows are moved and 1,260 cells are drawn. The pixels are right.
3. **Should repeated lines cost a scroll a move?** In an 80 by 4 grid, give the rows 60 of "a", "b",
   "b" and "a", and scroll up by 2. One row is moved and 180 cells are drawn, though no rows traded
   places. With "a", "b", "c" and "d", it's two rows and 120 cells. The pixels are right, and no
   scroll of 24 rows that was tried lost more than two moves.

### What README calls proved
It said that a U+0020 that the font lacks is proved to have no ink. In cells up to 16 pixels wide,
that's only tested: with `Painter.new` giving that space a glyph of solid ink, `stet prove` still
passes, and 44 tests fail. The other rules have claims that say as much as they do.
