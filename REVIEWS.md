# Reviews

## 2027-01-07, at aa73470
**No bug was found.** Everything was tried from a separate program that added this package, in an
optimized build.

### What was tried
- README's three examples, which print what they say.
- 4,000 random sessions of 25 frames, on four cores and on one. They mixed every call on a grid, all
  three cursors, shuffled and repeated rows, odd costs, cells from 1 by 1 to 40 by 70, and buffers
  that end at the grid's last pixel. Each frame was compared with cells drawn one at a time and a
  cursor worked out from the ticket, as was a second buffer that had only the reports. The work
  matched the reports, and both matched those of an equal grid made by other calls.
- 25,000 scrolls by a known distance, with from 2 to 30 different lines, to see what's found.
- 200,000 rows that scroll, swap, tie or are all new, and 2,000,000 columns: 1.5 s at most. Cells of
  65,535 by 1, 1 by 65,535 and 1,024 by 2,048, and a stride of 2^56.
- .hex files with CR LF, a byte order mark, a glyph twice, a line cut short, and every code point.
- Frames of each kind of border at six cell sizes, by eye.
- bench/session.stet from before the cursor and after it: the same work and pixels, and no slower.
- Gaps that the owner has settled: a shrinking grid, a wide border, two panes, a missed report, and
  a cursor on a cell of one color. Each is as README says.

### For the owner to decide
1. **Should `write` drop combining marks and tabs with no sign?** It's a rule in NOTES.md, but it
   loses text. "cafe" and U+0301 shows as "cafe", and "a", a tab and "b" as "ab". The Korean 한,
   written as three jamo, keeps just its first consonant, and the Thai น้ำที่ loses three of its six
   characters. The text that didn't fit comes back empty, so a caller can't tell.
2. **Should a row that moves and loses most of its text be found?** In an 80 by 24 grid, give rows 0
   to 22 each 30 of its own letter and then 50 of "#". Then show just the letters, one row higher,
   as when a pane closes during a scroll. Nothing is moved, and 1,840 cells are drawn. If row 23 had
   such text too, and wasn't blank, 22 rows are moved and 1,260 cells are drawn. The pixels are right.
3. **Should repeated lines cost a scroll a move?** In an 80 by 4 grid, give the rows 60 of "a", "b",
   "b" and "a", and scroll up by 2. One row is moved and 180 cells are drawn, though no rows traded
   places. With "a", "b", "c" and "d", it's two rows and 120 cells. The pixels are right, and no
   scroll of 24 rows that was tried lost more than two moves.

### What README calls proved
It said that a U+0020 that the font lacks is proved to have no ink. In cells up to 16 pixels wide,
that's only tested: with `Painter.new` giving that space a glyph of solid ink, `stet prove` still
passes, and 44 tests fail. The other rules have claims that say as much as they do.
