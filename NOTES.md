# Notes

## Open questions
None.

## Rules that must always hold
1. After every update, the screen shows exactly what a full redraw of that grid would, with its cursor.
2. Handing over the same grid again writes no pixel, and a cell that's already right isn't drawn again unless a move covers it.
3. A row is moved only when that costs less than drawing it.
4. A row's pixels are never overwritten before they've been copied to where they're going.
5. Half of a wide character is never left behind.
6. Box borders of one cell each join their neighbors at any cell size.
7. Nothing is written outside the grid's rectangle, and an update that's refused writes nothing.
8. Two runs that hand over equal grids, with the same font and costs, copy the same pixels and report the same work.
9. A row's blank end is never copied, and those of its cells that have to change count as drawn. It's the longest run of one-cell U+0020 spaces, all in the same pen, that ends the row, wherever the cursor is. A move stops at the blank end of both of its rows.
10. A display that showed the old pixels, and carries out an update's report, shows exactly the new ones, for either kind and any limit.
11. A report's rectangles are never empty, never overlap, never leave the grid, and never outnumber the limit.
12. No copy in a report reads pixels that an earlier one has overwritten.
13. Asking for a report changes neither the pixels nor the work, and two runs that hand over equal grids get equal reports, on any number of cores.
14. Carrying out a report on a second buffer writes only its rectangles and the targets of its copies, and reads that buffer only for copies. If the update's grid doesn't fit one of the two buffers, it's refused and writes nothing, even for an empty report.
15. The cursor is no part of the text: every row reads back just as it would without one. Only setting or hiding the cursor changes it.
16. When only the cursor has changed, an update moves nothing, whatever the costs, and draws just the cells where the cursor has come, gone or changed shape.
17. A caller that never sets a cursor gets the same results as it did before there was one, at the same speed.
18. A program that adds this package can be released, whichever of its calls it uses.
19. Every line of a character that has ink when upright has ink in italics, at any cell size.

## Other rules
- The half of a wide character that's cut off becomes a space with that character's pen.
- `write` passes over characters with no width, such as controls and combining marks.
- A character that the font lacks is drawn as its U+FFFD, or else as a hollow box.
- If the font lacks U+0020, U+00A0, U+2000 to U+200A, U+202F, U+205F or U+3000, that has no ink of its own, even if the font has U+FFFD. Its colors and style show as on any cell. U+1680 is drawn as any missing character is.
- A glyph is stretched or squeezed if the grid gives it another number of cells than the font does.
- Bold and italics are made from the plain glyph. Ink that the slant would push past the character's left or right edge stays in the column at that edge. For a wide character, those are its two outer edges.
- Bold thickens a line to the right, after any slant, and is cut off at the character's right edge.
- Borders ignore the font's own glyphs, bold and italics. Block elements come from the font.
- A light line is an eighth of the cell's shorter side, and at least a pixel. A heavy one is three times that.
- A double line is drawn as a single one if a side of the cell is under 3 pixels, and a dashed line is solid if its gaps don't fit.
- A cell's sides can be from 1 to 65,535 pixels.
- Nothing moves sideways.
- A row is only moved if copying its text pays, without its blank end.
- A moved row is looked for within 1,024 rows of where it now is.
- In choosing where a row came from, a match within the blank end of either row never outweighs a match of text that can be copied. It only breaks a tie. The choice is a guess, and needn't be the best.
- A move may cover a cell that was right with one that isn't, if it still saves. That cell is then drawn again.
- If moving and drawing cost the same, the row is drawn.
- When rows trade places in a cycle, the one whose move saves least is drawn.
- A change of the grid's size or the stride redraws the whole grid.
- The cells that joining two rectangles adds are those of the new one that were in neither of them.
- A report's copies are in a safe order, which needn't be from top to bottom.
- A limit below 1 is the caller's mistake, and panics before anything is drawn.
- A hidden cursor reads back as none, and keeps no place or shape.
- A cell differs, for the work and for reports, if the cursor has come, gone or changed shape there, even if its pixels come out the same.
- Moved rows are found by their text alone. A move copies the cursor's pixels with the rest, and any cell that this leaves wrong is drawn.
- A row in which only the cursor has changed is never the target of a move, even if other rows' text has changed.
- In a grid with no columns, the cursor can be set at column 0 of any of its rows, and shows nowhere.
