// Whether a grid fits in a framebuffer.
import ./fonts { Font }
import ./grids { Grid }

// Whether all of a grid's rectangle is in the framebuffer. The last line needn't have the padding
// that the stride gives the others.
pub spec fn has_room(pixel_count: Int, grid: Grid, font: Font, stride: Int) -> Bool {
  has_room_for(grid.columns * font.width, grid.rows() * font.height, pixel_count, stride)
}

pub spec fn has_room_for(width: Int, height: Int, pixel_count: Int, stride: Int) -> Bool {
  width == 0 or height == 0 or (width <= stride and (height - 1) * stride + width <= pixel_count)
}

pub fn fits(width: i128, height: i128, pixel_count: Size, stride: Size) -> Bool {
  proved require width >= 0 and height >= 0
  claim result == has_room_for(width, height, pixel_count, stride)

  width == 0
    or height == 0
    or (width <= min(stride, pixel_count) and height - 1 <= (pixel_count - width) / stride)
}

// The grid is wider than the stride, or runs past the end of the pixels.
pub data DoesNotFit {}

DoesNotFit is Shown {
  fn text(self) -> Text { "the grid doesn't fit in the framebuffer" }
}
