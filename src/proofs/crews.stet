part of crews

// A point in a run, at which so many of its jobs have been done.
spec data Turn { replay: Replay, done: Int }

spec fn Turn.after(self, more: Int) -> Turn { Turn { ..self, done: @done + more } }
spec fn Turn.holds(self, slice: [u32], start: Int) -> Bool { @replay.holds(slice, start, @done) }

spec fn Turn.start_of(self, row: Int, line: Int) -> Int {
  row * @replay.row_size() + line * @replay.stride
}

spec fn Turn.uses_these(self, painter: Painter, stride: Int) -> Bool {
  @replay.is_sound() and identical(@replay.painter, painter) and @replay.stride == stride
}

// Whether these jobs come next.
spec fn Turn.is_for(self, jobs: [Job], painter: Painter, stride: Int) -> Bool {
  @uses_these(painter, stride)
    and 0 <= @done <= @replay.jobs.size - jobs.size
    and jobs == @replay.jobs[@done..@done + jobs.size]
}

spec fn Turn.is_next(self, job: Job, painter: Painter, stride: Int) -> Bool {
  @uses_these(painter, stride) and @replay.jobs.get(@done) == job
}

spec fn Turn.stays_in_window(self, count: Int, top: Int) -> Bool {
  @replay.stays_in(@done, @done + count, top, top + window)
}

spec fn Turn.surrounds(self, top: Int, above: [u32], below: [u32]) -> Bool {
  above.size == @start_of(top, 0) and @holds(above, 0) and @holds(below, @start_of(top + window, 0))
}

spec fn Turn.has_row(self, slice: [u32], row: Int) -> Bool {
  slice.size <= @replay.row_size() and @holds(slice, @start_of(row, 0))
}

spec fn Turn.has_lines(self, slice: [u32], row: Int, lines: Lines) -> Bool {
  opaque

  slice.size <= (lines.last - lines.first) * @replay.stride
    and @holds(slice, @start_of(row, lines.first))
}

spec fn Turn.has_window(self, slices: [[u32]], top: Int, lines: Lines) -> Bool {
  slices.size == window
    and @has_lines(slices[0], top, lines)
    and @has_lines(slices[1], top + 1, lines)
    and @has_lines(slices[2], top + 2, lines)
    and @has_lines(slices[3], top + 3, lines)
    and @has_lines(slices[4], top + 4, lines)
    and @has_lines(slices[5], top + 5, lines)
    and @has_lines(slices[6], top + 6, lines)
    and @has_lines(slices[7], top + 7, lines)
}

// Whether a slice that starts with some lines of a row has none of that row's later lines.
spec fn Turn.may_write(self, slice: [u32], lines: Lines) -> Bool {
  height = @replay.painter.font.height
  lines.first <= lines.last <= height
    and (lines.last == height or slice.size <= (lines.last - lines.first) * @replay.stride)
}

// Whether a row's first `count` pixels are as they'll be at the end, and the rest are as they were.
spec fn is_done_to(count: Int, slice: [u32], row: Int, turn: Turn, end: Turn) -> Bool {
  every at in 0..slice.size {
    slice[at]
      == if at < count {
        turn.replay.after(end.done, turn.start_of(row, 0) + at)
      } else {
        turn.replay.after(turn.done, turn.start_of(row, 0) + at)
      }
  }
}

spec fn is_copied(
  source: [u32],
  before: [u32],
  after: [u32],
  left: Int,
  right: Int,
  top: Int,
  bottom: Int,
  stride: Int,
) -> Bool {
  opaque

  after.size == before.size and every at in 0..after.size {
    (x, y) = (x_of(top * stride + at, stride), y_of(top * stride + at, stride))
    if left <= x < right and top <= y < bottom {
      source.get(at) == after[at]
    } else {
      after[at] == before[at]
    }
  }
}

// A copy and then some strokes do what a replay says that a job does.
proof fn job_is_done(
  turn: Turn,
  job: Job,
  lines: Lines,
  source: [u32],
  a: [u32],
  b: [u32],
  c: [u32],
) {
  spec painter = turn.replay.painter
  spec stride = turn.replay.stride
  spec width = painter.font.width
  spec start = turn.start_of(job.row, lines.first)

  require turn.is_next(job, painter, stride), turn.may_write(a, lines)
  require turn.holds(source, turn.start_of(job.source(), lines.first)), turn.holds(a, start)
  require if job.move is some(move) {
    is_copied(
      source,
      a,
      b,
      move.span.start * width,
      move.span.end * width,
      lines.first,
      lines.last,
      stride,
    )
  } else {
    a == b
  }

  require painter.has_painted(job.first_stroke, job.last_stroke, lines, b, c, stride, job.cells)

  claim turn.after(1).holds(c, start)

  prove every at in 0..c.size { c[at] == turn.replay.after(turn.done + 1, start + at) } by {
    offset = lines.first * stride + at
    locate(offset, stride, lines.first)
    if job.move is some(move) {
      canvases.column_has_pixel(width, x_of(offset, stride), move.span.start, move.span.end)
    }
  }
}

// A job that was given the pixels from its row up to `end` has left the others as they should be.
proof fn rest_holds(turn: Turn, job: Job, before: [u32], after: [u32], end: Int) {
  spec start = turn.start_of(job.row, 0)

  require turn.replay.stride > 0, turn.replay.jobs.get(turn.done) == job, turn.holds(before, 0)
  require 0 <= start <= end <= before.size,
    end == before.size or end >= start + turn.replay.row_size()
  require after.size == before.size,
    every at in 0..after.size { start <= at < end or after[at] == before[at] }
  require turn.after(1).holds(after[start..end], start)

  claim turn.after(1).holds(after, 0)
}

proof fn lines_hold(turn: Turn, job: Job, slice: [u32], row: Int, lines: Lines) {
  require turn.replay.stride > 0, turn.replay.jobs.get(turn.done) == job
  require lines.last <= turn.replay.painter.font.height
  claim if row != job.row and turn.has_lines(slice, row, lines) {
    turn.after(1).has_lines(slice, row, lines)
  }

  if not turn.has_lines(slice, row, lines) { return }
}

proof fn surroundings_hold(turn: Turn, count: Int, top: Int, above: [u32], below: [u32]) {
  require turn.replay.stride > 0,
    turn.stays_in_window(count, top),
    turn.surrounds(top, above, below)
  claim turn.after(count).surrounds(top, above, below)

  (last, bottom) = (turn.done + count, top + window)
  still_holds(turn.replay, above, 0, turn.done, last, top, bottom)
  still_holds(turn.replay, below, turn.start_of(bottom, 0), turn.done, last, top, bottom)
}
