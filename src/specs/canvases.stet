// How the claims say which pixels of a slice have been painted, and that no others have changed.
import ../cells { Cell }
import ../fonts { Font }
import ./pictures { color_of }

// A slice of a row's pixels, from the pixel `origin` on, and the cells that it's to show.
pub spec data Canvas { font: Font, row: List<Cell>, stride: Int, origin: Int }

pub spec fn x_of(pixel: Int, stride: Int) -> Int {
  opaque

  if stride > 0 { pixel % stride } else { 0 }
}

pub spec fn y_of(pixel: Int, stride: Int) -> Int {
  opaque

  if stride > 0 { pixel / stride } else { 0 }
}

// The color of one of a row's pixels.
pub spec fn color_in(font: Font, row: [Cell], x: Int, y: Int) -> u32 {
  opaque

  if row.get(x / font.width) is some(cell) { color_of(font, cell, x % font.width, y) } else { 0 }
}

// Where a pixel is in the slice.
pub spec fn Canvas.place(self, x: Int, y: Int) -> Int { y * @stride + x - @origin }

// Whether a rectangle has been given the row's colors, and nothing else has changed.
pub spec fn Canvas.paints(
  self,
  before: [u32],
  after: [u32],
  left: Int,
  right: Int,
  top: Int,
  bottom: Int,
) -> Bool {
  opaque

  after.size == before.size and every at in 0..after.size {
    (x, y) = (x_of(@origin + at, @stride), y_of(@origin + at, @stride))
    after[at]
      == if left <= x < right and top <= y < bottom {
        color_in(@font, @row, x, y)
      } else {
        before[at]
      }
  }
}

// The pixels of a line lie side by side.
pub proof fn locate(pixel: Int, stride: Int, y: Int) {
  require pixel >= 0, stride > 0
  claim 0 <= x_of(pixel, stride) < stride
  claim (y_of(pixel, stride) < y) == (pixel < y * stride)
  claim (y_of(pixel, stride) <= y) == (pixel < y * stride + stride)
  claim if y_of(pixel, stride) == y { x_of(pixel, stride) == pixel - y * stride }
}

pub proof fn point_at(x: Int, y: Int, stride: Int) {
  require 0 <= x < stride, y >= 0
  claim y * stride + x >= 0
    and x_of(y * stride + x, stride) == x
    and y_of(y * stride + x, stride) == y
}

pub proof fn paints_nothing(
  canvas: Canvas,
  pixels: [u32],
  left: Int,
  right: Int,
  top: Int,
  bottom: Int,
) {
  require right <= left or bottom <= top
  claim canvas.paints(pixels, pixels, left, right, top, bottom)
}

pub proof fn paints_line(
  canvas: Canvas,
  before: [u32],
  after: [u32],
  left: Int,
  right: Int,
  y: Int,
) {
  spec start = canvas.place(left, y)

  require canvas.origin >= 0, canvas.stride > 0, 0 <= left, right <= canvas.stride
  require after.size == before.size,
    every at in 0..after.size {
      after[at]
        == if start <= at < start + right - left {
          color_in(canvas.font, canvas.row, left + at - start, y)
        } else {
          before[at]
        }
    }

  claim canvas.paints(before, after, left, right, y, y + 1)
}

// Painting a rectangle and then the one below it paints both.
pub proof fn paints_down(
  canvas: Canvas,
  a: [u32],
  b: [u32],
  c: [u32],
  left: Int,
  right: Int,
  top: Int,
  middle: Int,
  bottom: Int,
) {
  require top <= middle <= bottom
  require canvas.paints(a, b, left, right, top, middle),
    canvas.paints(b, c, left, right, middle, bottom)
  claim canvas.paints(a, c, left, right, top, bottom)
}

// The same for two side by side, which may overlap.
pub proof fn paints_across(
  canvas: Canvas,
  a: [u32],
  b: [u32],
  c: [u32],
  first: (Int, Int),
  second: (Int, Int),
  top: Int,
  bottom: Int,
) {
  require first.0 <= second.0 <= first.1 <= second.1
  require canvas.paints(a, b, first.0, first.1, top, bottom),
    canvas.paints(b, c, second.0, second.1, top, bottom)
  claim canvas.paints(a, c, first.0, second.1, top, bottom)
}

// A row has a cell's colors where that cell is.
pub proof fn cell_in_row(font: Font, row: [Cell], column: Int, y: Int) {
  require 0 <= column < row.size

  spec left = column * font.width
  claim 0 <= left and left + font.width <= row.size * font.width
  claim every x in left..left + font.width {
    color_in(font, row, x, y) == color_of(font, row[column], x - left, y)
  }
}

pub proof fn column_has_pixel(width: Int, x: Int, start: Int, end: Int) {
  require width > 0, x >= 0
  claim (start <= x / width < end) == (start * width <= x < end * width)
}
