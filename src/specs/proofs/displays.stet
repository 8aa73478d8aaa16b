part of displays

// In a safe order, a move finds its source as it was at the start.
pub proof fn move_decides(moves: [Move], done: Int, column: Int, row: Int) {
  require are_safe(moves), 0 <= done <= moves.size

  claim every at in 0..done {
    if moves[at].to == row and moves[at].span.start <= column < moves[at].span.end {
      first_row(moves, done, column, row) == moves[at].from
    }
  }

  claim first_row(moves, done, column, row) == row or any at in 0..done {
    moves[at].to == row and moves[at].span.start <= column < moves[at].span.end
  }

  decreases done

  if done > 0 {
    move_decides(moves, done - 1, column, row)
    move_decides(moves, done - 1, column, moves[done - 1].from)
  }
}

// Nothing is moved into a row that's already right, so it stays right.
pub proof fn pass_right_rows(
  runs: [Rectangle],
  frame: Frame,
  moves: [Move],
  top: Int,
  bottom: Int,
) {
  require are_safe(moves), every move in moves { frame.now(move.to) != frame.wanted(move.to) }
  require top <= bottom, every row in top..bottom { frame.now(row) == frame.wanted(row) }
  require covers_wrong_cells(runs, frame, moves, top)
  claim covers_wrong_cells(runs, frame, moves, bottom)

  prove every column: Int, row: Int {
    if top <= row < bottom { not is_wrong_after(frame, moves, column, row) }
  } by {
    move_decides(moves, moves.size, column, row)
  }
}

pub proof fn pixels_are_tidy(
  pixels: [Rectangle],
  cells: [Rectangle],
  font: Font,
  columns: Int,
  rows: Int,
) {
  require are_scaled(pixels, cells, font), are_tidy(cells), are_within(cells, columns, rows)
  claim are_tidy(pixels) and are_within(pixels, columns * font.width, rows * font.height)
}

pub proof fn pixels_cover_cells(
  pixels: [Rectangle],
  cells: [Rectangle],
  font: Font,
  x: Int,
  y: Int,
) {
  require are_scaled(pixels, cells, font), x >= 0, y >= 0
  claim covers(pixels, x, y) == covers(cells, x / font.width, y / font.height)
}

pub proof fn copies_are_safe(
  copies: [RowCopy],
  moves: [Move],
  font: Font,
  columns: Int,
  rows: Int,
) {
  require are_copies_for(copies, moves, font), are_safe(moves)
  require every move in moves {
    move.span.start < move.span.end <= columns and max(move.from, move.to) < rows
  }

  claim are_safe_copies(copies, columns * font.width, rows * font.height)
}

// Copies keep a pixel in its place in its cell, and take that cell where the moves do.
proof fn copies_move_cells(
  copies: [RowCopy],
  moves: [Move],
  font: Font,
  done: Int,
  x: Int,
  y: Int,
) {
  require are_copies_for(copies, moves, font), 0 <= done <= moves.size, x >= 0, y >= 0

  spec line = first_line(copies, done, x, y)
  claim line >= 0 and line % font.height == y % font.height
  claim line / font.height == first_row(moves, done, x / font.width, y / font.height)

  decreases done

  if done > 0 {
    (last, move) = (copies[done - 1], moves[done - 1])
    column_has_pixel(font.width, x, move.span.start, move.span.end)
    column_has_pixel(font.height, y, move.to, move.to + 1)
    if has_point(last.target(), x, y) {
      above = y - last.y + last.source.y
      prove above / font.height == move.from and above % font.height == y % font.height
      copies_move_cells(copies, moves, font, done - 1, x, above)
    } else {
      copies_move_cells(copies, moves, font, done - 1, x, y)
    }
  }
}

pub proof fn point_is_as_its_cell(
  frame: Frame,
  font: Font,
  copies: [RowCopy],
  moves: [Move],
  x: Int,
  y: Int,
) {
  require frame.has_one_size(), are_copies_for(copies, moves, font), are_safe(moves)
  require every move in moves { move.from < frame.grid.rows() }
  require 0 <= x < frame.grid.columns * font.width, 0 <= y < frame.grid.rows() * font.height

  spec column = x / font.width
  spec row = y / font.height
  claim 0 <= column < frame.grid.columns and 0 <= row < frame.grid.rows()
  claim is_left_wrong(frame, font, copies, x, y) == is_wrong_after(frame, moves, column, row)

  copies_move_cells(copies, moves, font, moves.size, x, y)
  move_decides(moves, moves.size, column, row)
}

// A cell that isn't wrong has the right pixels.
proof fn point_is_right(
  frame: Frame,
  font: Font,
  before: [u32],
  after: [u32],
  stride: Int,
  x: Int,
  y: Int,
  line: Int,
) {
  require frame.shown.is_empty() or frame.has_one_size()
  require before.size == after.size, has_room(after.size, frame.grid, font, stride)
  require agree_with(before, frame.shown, font, stride), show(after, frame.grid, font, stride)
  require 0 <= x < frame.grid.columns * font.width, 0 <= y < frame.grid.rows() * font.height
  require line >= 0, line % font.height == y % font.height
  require frame.now(line / font.height).get(x / font.width)
    == frame.wanted(y / font.height).get(x / font.width)
  claim line < frame.grid.rows() * font.height
  claim after.get(y * stride + x) == before.get(line * stride + x)
}

pub proof fn cells_lead_to_pixels(
  report: Report,
  frame: Frame,
  font: Font,
  before: [u32],
  after: [u32],
  stride: Int,
) {
  require frame.shown.is_empty() or frame.has_one_size()
  require before.size == after.size, has_room(after.size, frame.grid, font, stride)
  require agree_with(before, frame.shown, font, stride), show(after, frame.grid, font, stride)
  require report.width == frame.grid.columns * font.width,
    report.height == frame.grid.rows() * font.height
  require sends_the_rest(report, frame, font, false)
  claim leads_to(report, before, after, stride)

  prove every y in 0..report.height {
    every x in 0..report.width {
      line = first_line(report.copies, report.copies.size, x, y)
      covers(report.rectangles, x, y)
        or (0 <= line < report.height
          and after.get(y * stride + x) == before.get(line * stride + x))
    }
  } by {
    if not covers(report.rectangles, x, y) {
      point_is_right(
        frame,
        font,
        before,
        after,
        stride,
        x,
        y,
        first_line(report.copies, report.copies.size, x, y),
      )
    }
  }
}

// A copy's source is apart from its target, so each line is read as it was at the start.
pub proof fn one_more_line(
  a: [u32],
  b: [u32],
  c: [u32],
  row_copy: RowCopy,
  line: Int,
  stride: Int,
) {
  spec source = row_copy.source
  spec from = (source.y + line) * stride + source.x
  spec to = (row_copy.y + line) * stride + source.x

  require 0 <= line < source.height, source.x < source.x + source.width <= stride
  require are_apart(source, row_copy.target()), has_copied_lines(a, b, row_copy, line, stride)
  require c.size == b.size,
    every at in 0..c.size {
      c[at] == b.get(if to <= at < to + source.width { at - to + from } else { at })
    }

  claim has_copied_lines(a, c, row_copy, line + 1, stride)
}

pub proof fn one_more_copy(
  a: [u32],
  b: [u32],
  c: [u32],
  copies: [RowCopy],
  done: Int,
  stride: Int,
) {
  require 0 <= done < copies.size, stride > 0, has_copies(a, b, copies, done, stride)
  require has_copied_lines(b, c, copies[done], copies[done].source.height, stride)
  claim has_copies(a, c, copies, done + 1, stride)

  prove every at in 0..c.size { c[at] == a.get(origin_of(copies, done + 1, at, stride)) } by {
    (x, y) = (x_of(at, stride), y_of(at, stride))
    if has_point(copies[done].target(), x, y) {
      line = y - copies[done].y + copies[done].source.y
      point_at(x, line, stride)
    }
  }
}

pub proof fn second_follows(
  report: Report,
  before: [u32],
  after: [u32],
  stride: Int,
  second_before: [u32],
  second: [u32],
  second_stride: Int,
) {
  require has_room_for(report.width, report.height, second.size, second_stride)
  require is_carried_out(report, after, stride, second_before, second, second_stride)
  require report.is_whole_grid()
    or (leads_to(report, before, after, stride)
      and show_the_same(report, before, stride, second_before, second_stride))
  claim show_the_same(report, after, stride, second, second_stride)

  prove every y in 0..report.height {
    every x in 0..report.width {
      pixel_at(after, stride, x, y) == pixel_at(second, second_stride, x, y)
    }
  } by {
    line = first_line(report.copies, report.copies.size, x, y)
    if not covers(report.rectangles, x, y) {
      prove pixel_at(before, stride, x, line) == pixel_at(second_before, second_stride, x, line)
    }
  }
}
