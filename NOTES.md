# Notes

## Rules that must always hold
1. After every update, the screen shows exactly what a full redraw of that grid would.
2. Handing over the same grid again writes no pixel, and a cell that's already right isn't drawn again.
3. A row is moved only when that costs less than drawing it.
4. A row's pixels are never overwritten before they've been copied to where they're going.
5. Half of a wide character is never left behind.
6. Box borders join their neighbors at any cell size.
7. Nothing is written outside the grid's rectangle, and an update that's refused writes nothing.
