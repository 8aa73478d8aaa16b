# Notes

## Open questions
- Is "a blank end is never copied" meant of the new grid's rows too? It's taken to be, so a move
  stops at the blank end of the row that it's copied to, as well as that of the row it's copied from.
  The two only differ if a row changed as it moved, or was erased.

## Rules that must always hold
1. After every update, the screen shows exactly what a full redraw of that grid would.
2. Handing over the same grid again writes no pixel, and a cell that's already right isn't drawn again unless a move covers it.
3. A row is moved only when that costs less than drawing it.
4. A row's pixels are never overwritten before they've been copied to where they're going.
5. Half of a wide character is never left behind.
6. Box borders of one cell each join their neighbors at any cell size.
7. Nothing is written outside the grid's rectangle, and an update that's refused writes nothing.
8. Two runs that hand over equal grids, with the same font and costs, copy the same pixels and report the same work.
9. A row's blank end is never copied, and those of its cells that have to change count as drawn. It's the longest run of one-cell U+0020 spaces, all in the same pen, that ends the row.

## Other rules
- The half of a wide character that's cut off becomes a space with that character's pen.
- `write` passes over characters with no width, such as controls and combining marks.
- A character that the font lacks is drawn as its U+FFFD, or else as a hollow box.
- If the font lacks U+0020, U+00A0, U+2000 to U+200A, U+202F, U+205F or U+3000, that has no ink of its own, even if the font has U+FFFD. Its colors and style show as on any cell. U+1680 is drawn as any missing character is.
- A glyph is stretched or squeezed if the grid gives it another number of cells than the font does.
- Bold and italics are made from the plain glyph, and are cut off at the edge of the character's cells.
- Borders ignore the font's own glyphs, bold and italics. Block elements come from the font.
- A light line is an eighth of the cell's shorter side, and at least a pixel. A heavy one is three times that.
- A double line is drawn as a single one if a side of the cell is under 3 pixels, and a dashed line is solid if its gaps don't fit.
- A cell's sides can be from 1 to 65,535 pixels.
- Nothing moves sideways.
- A row is only moved if copying its text pays, without its blank end.
- A moved row is looked for within 1,024 rows of where it now is.
- A move may cover a cell that was right with one that isn't, if it still saves. That cell is then drawn again.
- If moving and drawing cost the same, the row is drawn.
- When rows trade places in a cycle, the one whose move saves least is drawn.
- A change of the grid's size or the stride redraws the whole grid.
