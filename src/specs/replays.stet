// What doing some jobs one after another leaves in each pixel, however they're really shared out.
import ../jobs { Job }
import ../painters { Painter, are_in_row, has_stroke_at }
import ./canvases { color_in, x_of, y_of }

// `pixels` are as they were before the first job.
pub spec data Replay { jobs: List<Job>, painter: Painter, pixels: List<u32>, stride: Int }

// How many pixels there are from one row to the next.
pub spec fn Replay.row_size(self) -> Int { @painter.font.height * @stride }

// The color of a pixel once so many jobs have been done.
pub spec fn Replay.after(self, done: Int, pixel: Int) -> u32 {
  opaque

  decreases done

  job = @jobs.get(done - 1) else return @pixels.get(pixel) else 0
  offset = pixel - job.row * @row_size()
  if not 0 <= offset < @row_size() { return @after(done - 1, pixel) }
  (x, y) = (x_of(offset, @stride), y_of(offset, @stride))
  column = x / @painter.font.width
  if has_stroke_at(@painter.strokes, job.first_stroke, job.last_stroke, column) {
    return color_in(@painter.font, job.cells, x, y)
  }

  @after(done - 1, if job.copies(column) { job.source() * @row_size() + offset } else { pixel })
}

// Whether a slice has the pixels from `start` on, as they are once so many jobs have been done.
pub spec fn Replay.holds(self, slice: [u32], start: Int, done: Int) -> Bool {
  every at in 0..slice.size { slice[at] == @after(done, start + at) }
}

// Whether each job stays within its row's cells, and those fit in the stride.
pub spec fn Replay.is_sound(self) -> Bool {
  @stride > 0 and every job in @jobs { is_sound(job, @painter, @stride) }
}

pub spec fn is_sound(job: Job, painter: Painter, stride: Int) -> Bool {
  are_in_row(painter.strokes, job.first_stroke, job.last_stroke, job.cells)
    and 0 < job.cells.size * painter.font.width <= stride
    and if job.move is some(move) {
      move.span.start <= move.span.end <= job.cells.size
    } else {
      true
    }
}

// Whether the jobs from `first` up to `last` are all for the rows from `top` up to `bottom`.
pub spec fn Replay.stays_in(self, first: Int, last: Int, top: Int, bottom: Int) -> Bool {
  0 <= first <= last <= @jobs.size and every at in first..last { top <= @jobs[at].row < bottom }
}

// Jobs leave other rows alone.
pub proof fn still_holds(
  replay: Replay,
  slice: [u32],
  start: Int,
  first: Int,
  last: Int,
  top: Int,
  bottom: Int,
) {
  require replay.stride > 0,
    replay.stays_in(first, last, top, bottom),
    replay.holds(slice, start, first)
  claim if start + slice.size <= top * replay.row_size() or start >= bottom * replay.row_size() {
    replay.holds(slice, start, last)
  }

  decreases last

  if first < last
      and (start + slice.size <= top * replay.row_size() or start >= bottom * replay.row_size()) {
    still_holds(replay, slice, start, first, last - 1, top, bottom)
  }
}
