// Does an update's jobs. One core can't pull pixels through its cache nearly as fast as it can work
// on them, so a large update is shared among a crew of cores.
//
// Each core takes the same few lines of every row. A shift keeps a pixel on its line, so no core
// ever needs another's pixels, however far rows move, and all of them have the same amount to do.
//
// A parallel loop can only cut up slices that it names, so it takes a window of eight rows at a
// time.
import parallel
import ./jobs { Job, Shift, is_safe }
import ./painters { Lines, Painter }

const crew_size = 8
const window = 8

// How many pixels an update and a window have to write, to be worth waking other cores for.
pub data Sharing { least_update: Size = 300_000, least_window: Size = 8000 }

// Does the jobs in their order. `rows` is how many the grid has.
pub fn run(
  jobs: [Job],
  painter: Painter,
  rows: Size,
  sharing: Sharing,
  edit pixels: [u32],
  stride: Size,
) {
  proved require is_safe(jobs)

  height = painter.font.height
  if rows < window or jobs.sum(job => job.width) * height < sharing.least_update {
    return run_alone(jobs, painter, edit pixels, stride)
  }

  var first: Size = 0, top = rows, bottom = 0, width = 0
  for at, job in jobs {
    (top, bottom, width) = (min(top, job.row), max(bottom, job.row + 1), width + job.width)
    if jobs.get(at + 1) is some(next) and bottom - window <= next.row < top + window { continue }
    if width * height < sharing.least_window {
      run_alone(jobs[first..at + 1], painter, edit pixels, stride)
    } else {
      share_window(jobs[first..at + 1], painter, min(top, rows - window), edit pixels, stride)
    }

    (first, top, bottom, width) = (at + 1, rows, 0, 0)
  }
}

fn run_alone(jobs: [Job], painter: Painter, edit pixels: [u32], stride: Size) {
  height = painter.font.height
  lines = Lines { first: 0, last: height }
  for job in jobs {
    (from, to) = (job.source() * height * stride, job.row * height * stride)
    if from <= to {
      run_job(job, painter, lines, pixels[from..to], edit pixels[to..], stride)
    } else {
      run_job(job, painter, lines, pixels[from..], edit pixels[to..from], stride)
    }
  }
}

// Does jobs whose rows are all in the window that starts at the row `top`.
fn share_window(jobs: [Job], painter: Painter, top: Size, edit pixels: [u32], stride: Size) {
  one = painter.font.height * stride
  (two, four, start) = (2 * one, 4 * one, top * one)
  size = min(window * one, pixels.size - start)
  share_rows(
    jobs,
    painter,
    top,
    stride,
    pixels[..start],
    pixels[start..][size..],
    edit pixels[start..][..size][..four][..two][..one],
    edit pixels[start..][..size][..four][..two][one..],
    edit pixels[start..][..size][..four][two..][..one],
    edit pixels[start..][..size][..four][two..][one..],
    edit pixels[start..][..size][four..][..two][..one],
    edit pixels[start..][..size][four..][..two][one..],
    edit pixels[start..][..size][four..][two..][..one],
    edit pixels[start..][..size][four..][two..][one..],
  )
}

fn share_rows(
  jobs: [Job],
  painter: Painter,
  top: Size,
  stride: Size,
  above: [u32],
  below: [u32],
  edit row_a: [u32],
  edit row_b: [u32],
  edit row_c: [u32],
  edit row_d: [u32],
  edit row_e: [u32],
  edit row_f: [u32],
  edit row_g: [u32],
  edit row_h: [u32],
) {
  around = Surroundings { painter, top, stride, above, below }
  height = painter.font.height
  count = height.ceil_div(crew_size)
  size = count * stride
  parallel.each_index(height.ceil_div(count), part => {
    lines = Lines { first: part * count, last: min((part + 1) * count, height) }
    edit a = row_a.chunk_up_to(part, size)
    edit b = row_b.chunk_up_to(part, size)
    edit c = row_c.chunk_up_to(part, size)
    edit d = row_d.chunk_up_to(part, size)
    edit e = row_e.chunk_up_to(part, size)
    edit f = row_f.chunk_up_to(part, size)
    edit g = row_g.chunk_up_to(part, size)
    edit h = row_h.chunk_up_to(part, size)
    for job in jobs {
      match job.row - top {
        0 => around.run(job, lines, [[], b, c, d, e, f, g, h], edit a)
        1 => around.run(job, lines, [a, [], c, d, e, f, g, h], edit b)
        2 => around.run(job, lines, [a, b, [], d, e, f, g, h], edit c)
        3 => around.run(job, lines, [a, b, c, [], e, f, g, h], edit d)
        4 => around.run(job, lines, [a, b, c, d, [], f, g, h], edit e)
        5 => around.run(job, lines, [a, b, c, d, e, [], g, h], edit f)
        6 => around.run(job, lines, [a, b, c, d, e, f, [], h], edit g)
        else => around.run(job, lines, [a, b, c, d, e, f, g, []], edit h)
      }
    }
  })
}

// What every core can read while it works on the window that starts at the row `top`.
type Surroundings { painter: read Painter, top: Size, stride: Size, above: [u32], below: [u32] }

// `others` has these lines of the window's other rows.
fn Surroundings.run(self, job: Job, lines: Lines, others: [[u32]; window], edit target: [u32]) {
  (from, height) = (job.source(), @painter.font.height)
  source = if from < @top {
    @above[(from * height + lines.first) * @stride..]
  } else if from < @top + window {
    others[from - @top]
  } else {
    @below[((from - @top - window) * height + lines.first) * @stride..]
  }

  run_job(job, @painter, lines, source, edit target, @stride)
}

// Does some lines of a job. `source` and `target` start with the first of them.
fn run_job(
  job: Job,
  painter: Painter,
  lines: Lines,
  source: [u32],
  edit target: [u32],
  stride: Size,
) {
  if job.shift is some(Shift { from: _, to: _, start, end }) {
    (left, width) = (start * painter.font.width, (end - start) * painter.font.width)
    copy_lines(source[left..], edit target[left..], width, lines.last - lines.first, stride)
  }

  painter.paint(job.first_stroke, job.last_stroke, lines, edit target, stride, proof_only([]))
}

// A line is copied in whole vectors, of which the last overlaps the one before.
const lanes = 16

simd fn copy_lines(source: [u32], edit target: [u32], width: Size, count: Size, stride: Size) {
  for y in 0..count {
    from = source[y * stride..][..width]
    edit to = target[y * stride..][..width]
    if width < lanes {
      to.copy_from(from)
      continue
    }

    for x in 0..width by lanes {
      at = min(x, width - lanes)
      var vector = [u32(0); lanes]
      for k in 0..lanes { vector[k] = from[at + k] }
      for k in 0..lanes { to[at + k] = vector[k] }
    }
  }
}
