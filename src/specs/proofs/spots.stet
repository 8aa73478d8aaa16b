part of spots

pub proof fn replay_is_sound(replay: Replay, frame: Frame) {
  require is_replay_of(replay, frame)
  claim replay.is_sound() and replay.stays_in(0, replay.jobs.size, 0, frame.grid.rows())
}

// A row's pixels lie together, and each row's are laid out alike.
proof fn spot_in_row(pixel: Int, font: Font, stride: Int, row: Int) {
  require pixel >= 0, stride > 0

  spec offset = pixel - row * (font.height * stride)
  spec spot = Spot.of(pixel, font, stride)
  claim (spot.row == row) == (0 <= offset < font.height * stride)
  claim if spot.row == row {
    x_of(offset, stride) == x_of(pixel, stride) and y_of(offset, stride) == spot.y
  }
}

// The framebuffer has every pixel of a grid that it has room for.
pub proof fn grid_is_inside(pixel: Int, pixel_count: Int, grid: Grid, font: Font, stride: Int) {
  require pixel >= 0, has_room(pixel_count, grid, font, stride)
  require Spot.of(pixel, font, stride).cell_in(grid) is not none
  claim pixel < pixel_count

  prove 0 < grid.columns * font.width <= stride
}

// A pixel only changes in a job for its row.
proof fn pixel_waits(replay: Replay, pixel: Int, first: Int, last: Int) {
  spec font = replay.painter.font

  require pixel >= 0, replay.stride > 0, 0 <= first <= last <= replay.jobs.size
  require every at in first..last {
    replay.jobs[at].row != Spot.of(pixel, font, replay.stride).row
  }

  claim replay.after(last, pixel) == replay.after(first, pixel)
  claim replay.after(0, pixel) == (replay.pixels.get(pixel) else 0)

  decreases last

  if first < last {
    pixel_waits(replay, pixel, first, last - 1)
    spot_in_row(pixel, font, replay.stride, replay.jobs[last - 1].row)
  }
}

// The same pixel of the row that a job reads.
spec fn source_of(replay: Replay, job: Job, pixel: Int) -> Int {
  job.source() * replay.row_size() + pixel - job.row * replay.row_size()
}

// In a safe order, a job finds its own row and its source as they were at the start.
proof fn job_decides(replay: Replay, number: Int, pixel: Int) {
  require pixel >= 0, replay.stride > 0, 0 <= number < replay.jobs.size, is_safe(replay.jobs)

  spec font = replay.painter.font
  spec job = replay.jobs[number]
  spec spot = Spot.of(pixel, font, replay.stride)
  spec source = source_of(replay, job, pixel)

  require spot.row == job.row

  claim source >= 0 and Spot.of(source, font, replay.stride) == Spot { ..spot, row: job.source() }
  claim replay.after(replay.jobs.size, pixel)
    == if has_stroke_at(replay.painter.strokes, job.first_stroke, job.last_stroke, spot.column) {
      color_in(font, job.cells, x_of(pixel, replay.stride), spot.y)
    } else {
      replay.pixels.get(if job.copies(spot.column) { source } else { pixel }) else 0
    }

  spot_in_row(pixel, font, replay.stride, job.row)
  spot_in_row(source, font, replay.stride, job.source())
  pixel_waits(replay, pixel, 0, number)
  pixel_waits(replay, source, 0, number)
  pixel_waits(replay, pixel, number + 1, replay.jobs.size)
}

pub proof fn pixel_is_spared(replay: Replay, frame: Frame, pixel: Int, has_moves: Bool) {
  spec spot = Spot.of(pixel, replay.painter.font, replay.stride)

  require is_replay_of(replay, frame), 0 <= pixel < replay.pixels.size
  require has_moves or every job in replay.jobs { job.move is none }
  require spot.is_spared(frame, has_moves)

  claim replay.after(replay.jobs.size, pixel) == replay.pixels[pixel]

  if replay.jobs.find_where(job => job.row == spot.row) is some(number) {
    job_decides(replay, number, pixel)
    unfold frame.is_right(replay.jobs[number], replay.painter.strokes)
  } else {
    pixel_waits(replay, pixel, 0, replay.jobs.size)
  }
}

proof fn pixel_is_right(replay: Replay, frame: Frame, pixel: Int) {
  spec font = replay.painter.font
  spec spot = Spot.of(pixel, font, replay.stride)

  require is_replay_of(replay, frame), 0 <= pixel < replay.pixels.size
  require agree_with(replay.pixels, frame.shown, font, replay.stride)
  require spot.cell_in(frame.grid) is not none

  claim spot.cell_in(frame.grid) is some(cell)
    and replay.after(replay.jobs.size, pixel) == color_of(font, cell, spot.x, spot.y)

  replay_is_sound(replay, frame)
  if replay.jobs.find_where(job => job.row == spot.row) is some(number) {
    job = replay.jobs[number]
    job_decides(replay, number, pixel)
    unfold frame.is_right(job, replay.painter.strokes)
    unfold color_in(font, job.cells, x_of(pixel, replay.stride), spot.y)
    if job.copies(spot.column) {
      grid_is_inside(
        source_of(replay, job, pixel),
        replay.pixels.size,
        frame.grid,
        font,
        replay.stride,
      )
    }
  } else {
    pixel_waits(replay, pixel, 0, replay.jobs.size)
  }
}

pub proof fn pixels_are_right(replay: Replay, frame: Frame, pixels: [u32]) {
  spec font = replay.painter.font

  require is_replay_of(replay, frame), agree_with(replay.pixels, frame.shown, font, replay.stride)
  require pixels.size == replay.pixels.size, replay.holds(pixels, 0, replay.jobs.size)

  claim show(pixels, frame.grid, font, replay.stride)

  prove every at in 0..pixels.size {
    spot = Spot.of(at, font, replay.stride)
    if spot.cell_in(frame.grid) is some(cell) { pixels[at] == color_of(font, cell, spot.x, spot.y) }
  } by {
    pixel_is_right(replay, frame, at)
  }
}
