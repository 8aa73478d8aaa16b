# Notes

## Open questions
None.

## Rules that must always hold
1. After every update, the screen shows exactly what a full redraw of that grid would, with its cursor.
2. A cell that's already right isn't drawn again unless a move covers it, so handing over the same grid again writes no pixel.
3. A row is moved only when that costs less than drawing it. When only the cursor has changed in a row, nothing is moved into it, whatever the costs.
4. A row's blank end is never copied, and those of its cells that have to change count as drawn. A move stops at the blank end of both of its rows, and has to pay without them.
5. No pixels are overwritten before they've been copied to where they're going, either in an update or by a report's copies.
6. Nothing is written outside the grid's rectangle. Carrying out a report writes only its rectangles and the targets of its copies, and reads the second buffer only for copies.
7. An update or a report whose grid doesn't fit a buffer is refused and writes nothing, even if the report is empty.
8. Two runs that hand over equal grids, with the same font and costs, copy the same pixels and get the same work and reports, on any number of cores. Asking for a report changes neither the pixels nor the work.
9. A display that showed the old pixels, and carries out an update's report, shows exactly the new ones, for either kind and any limit.
10. A report's rectangles are never empty, never overlap, never leave the grid, and never outnumber the limit.
11. Half of a wide character is never left behind.
12. Box borders of one cell each join their neighbors at any cell size.
13. Every line of a character that has ink when upright has ink in italics, at any cell size.
14. The cursor is no part of the text: every row reads back just as it would without one. Only setting or hiding the cursor changes it.
15. A program that adds this package can be released, whichever of its calls it uses.

## Other rules
### Drawing
- A cell's sides can be from 1 to 65,535 pixels.
- The space that replaces the cut-off half of a wide character has that character's pen.
- A character that the font lacks is drawn as its U+FFFD, or else as a hollow box. That includes U+1680, but not the spaces that README.md lists, whose colors and style show as on any cell.
- A glyph is stretched or squeezed if the grid gives it another number of cells than the font does.
- Bold and italics are made from the plain glyph, and a wide character is styled as one picture. Ink that the slant would push past the character's left or right edge stays in the column at that edge. Bold then thickens a line to the right, and is cut off at the right edge.
- Borders ignore the font's own glyphs, bold and italics. Block elements come from the font.
- A light line is an eighth of the cell's shorter side, and at least a pixel. A heavy one is three times that.
- A double line is drawn as a single one if a side of the cell is under 3 pixels, and a dashed line is solid if its gaps don't fit.
- An underline or a bar cursor is twice as thick as a light line, and is cut off at the cell's edge.
- In a grid with no columns, the cursor can be set at column 0 of any of its rows, and shows nowhere.

### Moving
- Nothing moves sideways, and a moved row is looked for within 1,024 rows of where it now is.
- In choosing where a row came from, a match within the blank end of either row never outweighs a match of text that can be copied. It only breaks a tie. The choice is a guess, and needn't be the best.
- Moved rows are found without regard to the cursor, whose pixels are copied with the rest.
- A move may cover a cell that was right with one that isn't, if it still saves. Any cell that a move leaves wrong is drawn.
- When rows trade places in a cycle, the one whose move saves least is drawn.

### Reports
- The rectangles are each row's longest runs of cells to send, joined where rows that touch have runs with the same columns. They're listed by top edge, and then by left edge.
- If there are more rectangles than the limit, each row gets one run, from its first cell to send to its last, and those are joined in the same way. Then, while there are too many, two neighbors are replaced by the smallest rectangle that holds both. They're the pair for which that adds the fewest cells that were in neither, and the topmost on a tie.
- Copies don't count toward the limit, and needn't be in order from top to bottom.
- A limit below 1 is the caller's mistake, and panics before anything is drawn.
- A grid with no cells has an empty report.
- A cell counts as changed, in the work and in reports, if the cursor has come, gone or changed shape there, even if its pixels come out the same.
