// Does an update's jobs. One core can't pull pixels through its cache nearly as fast as it can work
// on them, so a large update is shared among a crew of cores.
//
// Each core takes the same few lines of every row. A move keeps a pixel on its line, so no core
// ever needs another's pixels, however far rows move, and all of them have the same amount to do.
//
// A parallel loop can only cut up slices that it names, so it takes a window of eight rows at a
// time.

part proofs/crews

import parallel
import ./jobs { Job, is_safe }
import ./moves { Move }
import ./painters { Lines, Painter }
import ./specs/canvases { locate, x_of, y_of }
import ./specs/replays { Replay, still_holds }

const crew_size = 8
const window = 8

// How many pixels an update and a window have to write, to be worth waking other cores for.
pub data Sharing { least_update: Size = 300_000, least_window: Size = 8000 }

// Does the jobs in their order. `rows` is how many the grid has.
pub fn run(
  jobs: [Job],
  painter: Painter,
  rows: Size,
  sharing: Sharing,
  edit pixels: [u32],
  stride: Size,
) {
  spec replay = Replay { jobs, painter, pixels: old pixels, stride }
  proved require is_safe(jobs) and replay.is_sound() and replay.stays_in(0, jobs.size, 0, rows)
  claim replay.holds(pixels, 0, jobs.size)

  height = painter.font.height
  if rows < window or jobs.sum(job => job.width) * height < sharing.least_update {
    return run_alone(jobs, painter, edit pixels, stride, proof_only(Turn { replay, done: 0 }))
  }

  var first: Size = 0, top = rows, bottom = 0, width = 0
  for at, job in jobs {
    invariant replay.holds(pixels, 0, first) and replay.stays_in(first, at, top, bottom)
    invariant bottom <= rows
      and if first == at {
        top == rows and bottom == 0
      } else {
        at < jobs.size and bottom <= top + window and bottom - window <= jobs[at].row < top + window
      }

    (top, bottom, width) = (min(top, job.row), max(bottom, job.row + 1), width + job.width)
    if jobs.get(at + 1) is some(next) and bottom - window <= next.row < top + window { continue }
    spec turn = Turn { replay, done: first }
    if width * height < sharing.least_window {
      run_alone(jobs[first..at + 1], painter, edit pixels, stride, proof_only(turn))
    } else {
      share_window(
        jobs[first..at + 1],
        painter,
        min(top, rows - window),
        edit pixels,
        stride,
        proof_only(turn),
      )
    }

    (first, top, bottom, width) = (at + 1, rows, 0, 0)
  }
}

fn run_alone(
  jobs: [Job],
  painter: Painter,
  edit pixels: [u32],
  stride: Size,
  turn: ProofOnly<Turn>,
) {
  proved require turn.is_for(jobs, painter, stride) and turn.holds(pixels, 0)
  claim turn.after(jobs.size).holds(pixels, 0)

  height = painter.font.height
  lines = Lines { first: 0, last: height }
  for at, job in jobs {
    invariant turn.after(at).holds(pixels, 0)

    spec now = turn.after(at)
    spec before = pixels[..]
    (from, to) = (job.source() * height * stride, job.row * height * stride)
    prove from == now.start_of(job.source(), 0) and to == now.start_of(job.row, 0)
    if from <= to {
      run_job(job, painter, lines, pixels[from..to], edit pixels[to..], stride, proof_only(now))
      proof rest_holds(now, job, before, pixels, pixels.size)
    } else {
      run_job(job, painter, lines, pixels[from..], edit pixels[to..from], stride, proof_only(now))
      proof rest_holds(now, job, before, pixels, from)
    }
  }
}

// Does jobs whose rows are all in the window that starts at the row `top`.
fn share_window(
  jobs: [Job],
  painter: Painter,
  top: Size,
  edit pixels: [u32],
  stride: Size,
  turn: ProofOnly<Turn>,
) {
  proved require turn.is_for(jobs, painter, stride) and turn.stays_in_window(jobs.size, top)
  proved require turn.holds(pixels, 0)
  claim turn.after(jobs.size).holds(pixels, 0)

  one = painter.font.height * stride
  (two, four, start) = (2 * one, 4 * one, top * one)
  size = min(window * one, pixels.size - start)
  proof if size >= 0 {
    surroundings_hold(turn, jobs.size, top, pixels[..start], pixels[start + size..])
  }

  share_rows(
    turn,
    jobs,
    painter,
    top,
    stride,
    pixels[..start],
    pixels[start..][size..],
    edit pixels[start..][..size][..four][..two][..one],
    edit pixels[start..][..size][..four][..two][one..],
    edit pixels[start..][..size][..four][two..][..one],
    edit pixels[start..][..size][..four][two..][one..],
    edit pixels[start..][..size][four..][..two][..one],
    edit pixels[start..][..size][four..][..two][one..],
    edit pixels[start..][..size][four..][two..][..one],
    edit pixels[start..][..size][four..][two..][one..],
  )
}

fn share_rows(
  turn: ProofOnly<Turn>,
  jobs: [Job],
  painter: Painter,
  top: Size,
  stride: Size,
  above: [u32],
  below: [u32],
  edit row_a: [u32],
  edit row_b: [u32],
  edit row_c: [u32],
  edit row_d: [u32],
  edit row_e: [u32],
  edit row_f: [u32],
  edit row_g: [u32],
  edit row_h: [u32],
) {
  spec end = turn.after(jobs.size)
  proved require turn.is_for(jobs, painter, stride) and turn.stays_in_window(jobs.size, top)
  proved require turn.surrounds(top, above, below)
  proved require turn.has_row(row_a, top), turn.has_row(row_b, top + 1)
  proved require turn.has_row(row_c, top + 2), turn.has_row(row_d, top + 3)
  proved require turn.has_row(row_e, top + 4), turn.has_row(row_f, top + 5)
  proved require turn.has_row(row_g, top + 6), turn.has_row(row_h, top + 7)
  claim end.has_row(row_a, top), end.has_row(row_b, top + 1)
  claim end.has_row(row_c, top + 2), end.has_row(row_d, top + 3)
  claim end.has_row(row_e, top + 4), end.has_row(row_f, top + 5)
  claim end.has_row(row_g, top + 6), end.has_row(row_h, top + 7)

  around = Surroundings { painter, top, stride, above, below }
  height = painter.font.height
  count = height.ceil_div(crew_size)
  size = count * stride
  prove height.ceil_div(count) * count >= height
    and height.ceil_div(count) * size >= turn.replay.row_size()
  parallel.each_index(height.ceil_div(count), part => {
    invariant is_done_to(part * size, row_a, top, turn, end),
      is_done_to(part * size, row_b, top + 1, turn, end)
    invariant is_done_to(part * size, row_c, top + 2, turn, end),
      is_done_to(part * size, row_d, top + 3, turn, end)
    invariant is_done_to(part * size, row_e, top + 4, turn, end),
      is_done_to(part * size, row_f, top + 5, turn, end)
    invariant is_done_to(part * size, row_g, top + 6, turn, end),
      is_done_to(part * size, row_h, top + 7, turn, end)

    lines = Lines { first: part * count, last: min((part + 1) * count, height) }
    prove lines.first < lines.last and lines.first * stride == part * size
    prove lines.last * stride == min(part * size + size, turn.replay.row_size())
    edit a = row_a.chunk_up_to(part, size)
    edit b = row_b.chunk_up_to(part, size)
    edit c = row_c.chunk_up_to(part, size)
    edit d = row_d.chunk_up_to(part, size)
    edit e = row_e.chunk_up_to(part, size)
    edit f = row_f.chunk_up_to(part, size)
    edit g = row_g.chunk_up_to(part, size)
    edit h = row_h.chunk_up_to(part, size)
    around.run_all(
      jobs,
      lines,
      edit a,
      edit b,
      edit c,
      edit d,
      edit e,
      edit f,
      edit g,
      edit h,
      turn,
    )
  })
}

// What every core can read while it works on the window that starts at the row `top`.
type Surroundings { painter: read Painter, top: Size, stride: Size, above: [u32], below: [u32] }

// Does these lines of each job. `a` to `h` are those lines of the window's rows.
inline fn Surroundings.run_all(
  self,
  jobs: [Job],
  lines: Lines,
  edit a: [u32],
  edit b: [u32],
  edit c: [u32],
  edit d: [u32],
  edit e: [u32],
  edit f: [u32],
  edit g: [u32],
  edit h: [u32],
  turn: ProofOnly<Turn>,
) {
  proved require turn.is_for(jobs, @painter, @stride) and turn.stays_in_window(jobs.size, @top)
  proved require turn.surrounds(@top, @above, @below)
    and lines.first <= lines.last <= @painter.font.height
  spec was_right = turn.has_window(old [a, b, c, d, e, f, g, h], @top, lines)
  claim if was_right {
    turn.after(jobs.size).has_window([a, b, c, d, e, f, g, h], @top, lines)
  }

  for at, job in jobs {
    spec now = turn.after(at)

    invariant if was_right { now.has_window([a, b, c, d, e, f, g, h], @top, lines) }

    proof surroundings_hold(turn, at, @top, @above, @below)
    prove now.is_next(job, @painter, @stride) and @top <= job.row < @top + window
    proof {
      lines_hold(now, job, a, @top, lines)
      lines_hold(now, job, b, @top + 1, lines)
      lines_hold(now, job, c, @top + 2, lines)
      lines_hold(now, job, d, @top + 3, lines)
      lines_hold(now, job, e, @top + 4, lines)
      lines_hold(now, job, f, @top + 5, lines)
      lines_hold(now, job, g, @top + 6, lines)
      lines_hold(now, job, h, @top + 7, lines)
    }

    match job.row - @top {
      0 => @run(job, lines, [[], b, c, d, e, f, g, h], edit a, proof_only(now))
      1 => @run(job, lines, [a, [], c, d, e, f, g, h], edit b, proof_only(now))
      2 => @run(job, lines, [a, b, [], d, e, f, g, h], edit c, proof_only(now))
      3 => @run(job, lines, [a, b, c, [], e, f, g, h], edit d, proof_only(now))
      4 => @run(job, lines, [a, b, c, d, [], f, g, h], edit e, proof_only(now))
      5 => @run(job, lines, [a, b, c, d, e, [], g, h], edit f, proof_only(now))
      6 => @run(job, lines, [a, b, c, d, e, f, [], h], edit g, proof_only(now))
      else => @run(job, lines, [a, b, c, d, e, f, g, []], edit h, proof_only(now))
    }
  }
}

// `others` has these lines of the window's other rows.
fn Surroundings.run(
  self,
  job: Job,
  lines: Lines,
  others: [[u32]; window],
  edit target: [u32],
  turn: ProofOnly<Turn>,
) {
  proved require turn.is_next(job, @painter, @stride)
  proved require turn.surrounds(@top, @above, @below)
    and lines.first <= lines.last <= @painter.font.height
  claim if turn.has_lines(old target, job.row, lines) and every k in 0..window {
    others[k].is_empty() or turn.has_lines(others[k], @top + k, lines)
  } {
    turn.after(1).has_lines(target, job.row, lines)
  }

  (from, height) = (job.source(), @painter.font.height)
  source = if from < @top {
    @above[(from * height + lines.first) * @stride..]
  } else if from < @top + window {
    others[from - @top]
  } else {
    @below[((from - @top - window) * height + lines.first) * @stride..]
  }

  run_job(job, @painter, lines, source, edit target, @stride, turn)
}

// Does some lines of a job. `source` and `target` start with the first of them.
fn run_job(
  job: Job,
  painter: Painter,
  lines: Lines,
  source: [u32],
  edit target: [u32],
  stride: Size,
  turn: ProofOnly<Turn>,
) {
  proved require turn.is_next(job, painter, stride)
    and lines.first <= lines.last <= painter.font.height
  spec start_of_target = turn.start_of(job.row, lines.first)
  spec was_right = turn.may_write(old target, lines)
    and turn.holds(old target, start_of_target)
    and turn.holds(source, turn.start_of(job.source(), lines.first))
  claim if was_right { turn.after(1).holds(target, start_of_target) }

  if job.move is some(Move { span, .. }) {
    copy_lines(
      source,
      edit target,
      span.start * painter.font.width,
      span.end * painter.font.width,
      lines,
      stride,
    )
  }

  spec copied = target[..]
  painter.paint(job.first_stroke, job.last_stroke, lines, edit target, stride, job.cells)
  proof if was_right {
    job_is_done(turn, job, lines, source, old target, copied, target)
  }
}

// Copies the pixels from `left` up to `right` of each line.
simd fn copy_lines(
  source: [u32],
  edit target: [u32],
  left: Size,
  right: Size,
  lines: Lines,
  stride: Size,
) {
  proved require stride > 0 and right <= stride and lines.first <= lines.last
  claim is_copied(source, old target, target, left, right, lines.first, lines.last, stride)

  for y in lines.first..lines.last {
    start = (y - lines.first) * stride
    copy_line(source[start + left..start + right], edit target[start + left..start + right])
  }
}

// A line is copied in whole vectors, of which the last overlaps the one before.
const lanes = 16

inline fn copy_line(from: [u32], edit to: [u32]) {
  require from.size == to.size
  claim every at in 0..to.size { to[at] == from[at] }

  if to.size < lanes { return to.copy_from(from) }
  for x in 0..to.size by lanes {
    at = min(x, to.size - lanes)
    var vector = [u32(0); lanes]
    for k in 0..lanes { vector[k] = from[at + k] }
    for k in 0..lanes { to[at + k] = vector[k] }
  }
}
