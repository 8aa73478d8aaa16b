// What a display shows once it has carried out a report, and why that's what the framebuffer does.

part proofs/displays

import ../fonts { Font }
import ../framebuffers { has_room, has_room_for }
import ../moves { Move }
import ../ordering { are_safe }
import ../rectangles { Rectangle }
import ../reports { Report, RowCopy }
import ../shown_rows { differ_at }
import ./canvases { column_has_pixel, point_at, x_of, y_of }
import ./coverings { are_apart, are_tidy, are_within, covers, has_point, is_within }
import ./frames { Frame }
import ./spots { Spot, agree_with, grid_is_inside, show }

// The line that a point's pixel was on at the start, once so many copies have been made in turn.
pub spec fn first_line(copies: [RowCopy], done: Int, x: Int, y: Int) -> Int {
  decreases done
  claim result == y or any each in copies { has_point(each.target(), x, y) }

  last = copies.get(done - 1) else return y
  is_copied = has_point(last.target(), x, y)
  first_line(copies, done - 1, x, if is_copied { y - last.y + last.source.y } else { y })
}

// Where in a buffer one of its pixels was at the start.
pub spec fn origin_of(copies: [RowCopy], done: Int, pixel: Int, stride: Int) -> Int {
  (x, y) = (x_of(pixel, stride), y_of(pixel, stride))
  pixel + (first_line(copies, done, x, y) - y) * stride
}

pub spec fn has_copies(
  before: [u32],
  after: [u32],
  copies: [RowCopy],
  done: Int,
  stride: Int,
) -> Bool {
  after.size == before.size
    and every at in 0..after.size { after[at] == before.get(origin_of(copies, done, at, stride)) }
}

// Whether the first so many lines of a copy have been made, and nothing else has changed.
pub spec fn has_copied_lines(
  before: [u32],
  after: [u32],
  row_copy: RowCopy,
  lines: Int,
  stride: Int,
) -> Bool {
  after.size == before.size and every at in 0..after.size {
    (x, y) = (x_of(at, stride), y_of(at, stride))
    is_copied = has_point(row_copy.target(), x, y) and y < row_copy.y + lines
    after[at]
      == before.get(if is_copied { at + (row_copy.source.y - row_copy.y) * stride } else { at })
  }
}

// Like `first_line`, for cells and moves.
pub spec fn first_row(moves: [Move], done: Int, column: Int, row: Int) -> Int {
  decreases done

  last = moves.get(done - 1) else return row
  is_copied = last.to == row and last.span.start <= column < last.span.end
  first_row(moves, done - 1, column, if is_copied { last.from } else { row })
}

pub spec fn is_wrong_after(frame: Frame, moves: [Move], column: Int, row: Int) -> Bool {
  differ_at(frame.now(first_row(moves, moves.size, column, row)), frame.wanted(row), column)
}

// Whether some runs are just the cells that the moves leave wrong, in the rows up to `bottom`.
pub spec fn covers_wrong_cells(
  runs: [Rectangle],
  frame: Frame,
  moves: [Move],
  bottom: Int,
) -> Bool {
  every column: Int, row: Int {
    covers(runs, column, row) == (0 <= row < bottom and is_wrong_after(frame, moves, column, row))
  }
}

// Whether each copy stays within a grid of this size, and reads nothing that it or an earlier one
// writes.
pub spec fn are_safe_copies(copies: [RowCopy], width: Int, height: Int) -> Bool {
  every later, each in copies {
    is_within(each.source, width, height)
      and is_within(each.target(), width, height)
      and every earlier in 0..later + 1 { are_apart(copies[earlier].target(), each.source) }
  }
}

// Whether a rectangle has just the pixels of some cells.
pub spec fn is_scaled(pixels: Rectangle, cells: Rectangle, font: Font) -> Bool {
  pixels.x == cells.x * font.width
    and pixels.y == cells.y * font.height
    and pixels.x + pixels.width == (cells.x + cells.width) * font.width
    and pixels.y + pixels.height == (cells.y + cells.height) * font.height
}

pub spec fn are_scaled(pixels: [Rectangle], cells: [Rectangle], font: Font) -> Bool {
  pixels.size == cells.size and every at in 0..cells.size { is_scaled(pixels[at], cells[at], font) }
}

// Whether a copy has just the pixels of a move's cells.
pub spec fn is_copy_for(row_copy: RowCopy, move: Move, font: Font) -> Bool {
  row_copy.source.x == move.span.start * font.width
    and row_copy.source.x + row_copy.source.width == move.span.end * font.width
    and row_copy.source.y == move.from * font.height
    and row_copy.source.height == font.height
    and row_copy.y == move.to * font.height
}

pub spec fn are_copies_for(copies: [RowCopy], moves: [Move], font: Font) -> Bool {
  copies.size == moves.size
    and every at in 0..moves.size { is_copy_for(copies[at], moves[at], font) }
}

// Whether a point's cell is still wrong once some copies have been made. With no record of what's
// shown, every cell is.
pub spec fn is_left_wrong(frame: Frame, font: Font, copies: [RowCopy], x: Int, y: Int) -> Bool {
  line = first_line(copies, copies.size, x, y)
  column = x / font.width
  line % font.height != y % font.height
    or frame.now(line / font.height).get(column) != frame.wanted(y / font.height).get(column)
}

// Whether a report sends each cell that its copies leave wrong, and if it `is_exact`, no other.
pub spec fn sends_the_rest(report: Report, frame: Frame, font: Font, is_exact: Bool) -> Bool {
  every y in 0..report.height {
    every x in 0..report.width {
      is_wrong = is_left_wrong(frame, font, report.copies, x, y)
      if is_wrong or is_exact { covers(report.rectangles, x, y) == is_wrong }
    }
  }
}

// Whether each of the grid's pixels is either sent by a report, or is already right after its
// copies.
pub spec fn leads_to(report: Report, before: [u32], after: [u32], stride: Int) -> Bool {
  every y in 0..report.height {
    every x in 0..report.width {
      line = first_line(report.copies, report.copies.size, x, y)
      covers(report.rectangles, x, y)
        or (0 <= line < report.height
          and after.get(y * stride + x) == before.get(line * stride + x))
    }
  }
}

// Whether a buffer has had a report's copies made in turn, and then taken its rectangles from
// `pixels`.
pub spec fn is_carried_out(
  report: Report,
  pixels: [u32],
  stride: Int,
  before: [u32],
  after: [u32],
  own_stride: Int,
) -> Bool {
  after.size == before.size and every at in 0..after.size {
    (x, y) = (x_of(at, own_stride), y_of(at, own_stride))
    after[at]
      == if covers(report.rectangles, x, y) {
        pixels.get(y * stride + x)
      } else {
        before.get(origin_of(report.copies, report.copies.size, at, own_stride))
      }
  }
}

spec fn pixel_at(pixels: [u32], stride: Int, x: Int, y: Int) -> u32? {
  opaque

  pixels.get(y * stride + x)
}

// Whether two buffers have the same pixels all over a report's grid.
pub spec fn show_the_same(
  report: Report,
  a: [u32],
  a_stride: Int,
  b: [u32],
  b_stride: Int,
) -> Bool {
  every y in 0..report.height {
    every x in 0..report.width { pixel_at(a, a_stride, x, y) == pixel_at(b, b_stride, x, y) }
  }
}
