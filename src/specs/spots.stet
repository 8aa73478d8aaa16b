// Which cell each pixel of a framebuffer belongs to, and why an update's jobs leave it right.

part proofs/spots

import ../cells { Cell }
import ../fonts { Font }
import ../framebuffers { has_room }
import ../grids { Grid }
import ../jobs { Job, is_safe }
import ../painters { has_stroke_at }
import ../shown_rows { ShownRow }
import ../views { row_with_cursor }
import ./canvases { color_in, x_of, y_of }
import ./frames { Frame }
import ./pictures { color_of }
import ./replays { Replay }

// A pixel's cell, and where it is in that cell.
pub spec data Spot { row: Int, column: Int, x: Int, y: Int }

pub spec fn Spot.of(pixel: Int, font: Font, stride: Int) -> Spot {
  (x, y) = (x_of(pixel, stride), y_of(pixel, stride))
  Spot { row: y / font.height, column: x / font.width, x: x % font.width, y: y % font.height }
}

// Returns the cell with any cursor that's over it, or none outside the grid's rectangle.
pub spec fn Spot.cell_in(self, grid: Grid) -> Cell? { row_with_cursor(grid, @row).get(@column) }

pub spec fn Spot.shown_in(self, shown: [ShownRow]) -> Cell? {
  if 0 <= @row < shown.size { shown[@row].cells.get(@column) } else { none }
}

// Whether the pixels are what a screen's record says that they are.
pub spec fn agree_with(pixels: [u32], shown: [ShownRow], font: Font, stride: Int) -> Bool {
  every at in 0..pixels.size {
    spot = Spot.of(at, font, stride)
    if spot.shown_in(shown) is some(cell) { pixels[at] == color_of(font, cell, spot.x, spot.y) }
  }
}

// Whether each pixel of a grid's rectangle has the color that its cell gives it.
pub spec fn show(pixels: [u32], grid: Grid, font: Font, stride: Int) -> Bool {
  every at in 0..pixels.size {
    spot = Spot.of(at, font, stride)
    if spot.cell_in(grid) is some(cell) { pixels[at] == color_of(font, cell, spot.x, spot.y) }
  }
}

// Whether a replay is of the right jobs for a frame, in a safe order. A frame whose record is empty
// is drawn in full.
pub spec fn is_replay_of(replay: Replay, frame: Frame) -> Bool {
  frame.grid.columns > 0
    and frame.grid.rows() > 0
    and (frame.shown.is_empty() or frame.has_one_size())
    and has_room(replay.pixels.size, frame.grid, replay.painter.font, replay.stride)
    and frame.is_done_by(replay.jobs, replay.painter.strokes)
    and is_safe(replay.jobs)
}

// Whether an update has no reason to write a pixel: it's outside the grid, or its row is already
// right, or its cell is and nothing is moved.
pub spec fn Spot.is_spared(self, frame: Frame, has_moves: Bool) -> Bool {
  @cell_in(frame.grid) is none
    or frame.now(@row) == frame.wanted(@row)
    or (not has_moves and @shown_in(frame.shown) == @cell_in(frame.grid))
}
