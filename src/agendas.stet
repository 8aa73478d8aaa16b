// Turns a plan into a job for each row that has changed, and queues the cells that it will paint.
import ./column_sets { Runs, has, range_bits, words_for }
import ./jobs { Job, are_moves_of, is_by_row, is_safe }
import ./leftovers { Leftovers }
import ./moves { Move }
import ./painters { Painter, has_stroke_at }
import ./plans { Change, Plan }
import ./specs/frames { Frame, jobs_stay_right }
import ./views { RowView, View }

pub fn jobs_for(plan: Plan, moves: [Move], view: View, edit painter: Painter) -> List<Job> {
  proved require plan.frame.grid == view.grid and plan.is_followed_by(moves)
  claim is_by_row(result) and are_moves_of(moves, result)
  claim plan.frame.is_done_by(result, painter.strokes) and identical(painter.font, old painter.font)

  leftovers = Leftovers.after(plan, moves, view.grid.rows())
  var jobs = List<Job>(), wrong = List.filled(words_for(view.grid.columns), u64(0))
  jobs.reserve(plan.changes.size)
  for at, Change { row, .. } in plan.changes {
    invariant jobs.size == at and every done, job in jobs {
      job.row == plan.changes[done].row and job.move == leftovers.move_into(job.row)
    }

    invariant identical(painter.font, old painter.font)
    invariant every job in jobs { plan.frame.is_right(job, painter.strokes) }

    leftovers.mark(row, edit wrong)
    spec before = painter.strokes
    job = job_for(row, view.row(row), leftovers.move_into(row), wrong, edit painter)
    proof jobs_stay_right(plan.frame, jobs, before, painter.strokes)
    proof unfold plan.frame.is_right(job, painter.strokes)
    jobs.push(job)
  }

  prove every at, change in plan.changes { jobs[at].row == change.row }
  jobs
}

// The jobs that draw every cell.
pub fn jobs_for_all(view: View, edit painter: Painter, frame: ProofOnly<Frame>) -> List<Job> {
  proved require frame.grid == view.grid and frame.shown.is_empty() and view.grid.columns > 0
  claim is_safe(result)
  claim frame.is_done_by(result, painter.strokes) and identical(painter.font, old painter.font)

  every_column =
    List.filled_by(words_for(view.grid.columns), word => range_bits(word, 0, view.grid.columns))
  var jobs = List<Job>()
  for row in 0..view.grid.rows() {
    invariant jobs.size == row and every at, job in jobs { job.row == at and job.move is none }
    invariant every job in jobs { frame.is_right(job, painter.strokes) }

    spec before = painter.strokes
    job = job_for(row, view.row(row), none, every_column, edit painter)
    proof jobs_stay_right(frame, jobs, before, painter.strokes)
    proof unfold frame.is_right(job, painter.strokes)
    jobs.push(job)
  }

  jobs
}

// Queues a set of a row's columns to be drawn, after a move into that row.
fn job_for(row: Size, wanted: RowView, move: Move?, set: [u64], edit painter: Painter) -> Job {
  claim terminates
  claim result.row == row and result.move == move and result.cells == wanted.cells
  claim result.first_stroke == old painter.strokes.size
    and result.last_stroke == painter.strokes.size
  claim painter.extends(old painter, wanted.cells) and every column in 0..wanted.cells.size {
    has_stroke_at(painter.strokes, result.first_stroke, result.last_stroke, column)
      == has(set, column)
  }

  first_stroke = painter.queued()
  var runs = Runs.of(set), count = 0
  while runs.next() is some((start, end)) {
    decreases 64 * set.size - runs.done
    invariant runs.set == set and painter.extends(old painter, wanted.cells)
    invariant every column in 0..wanted.cells.size {
      has_stroke_at(painter.strokes, first_stroke, painter.strokes.size, column)
        == (column < runs.done and has(set, column))
    }

    queue(wanted, start, end, edit painter)
    count += end - start
  }

  if move is some(Move { span, .. }) { count += span.end - span.start }
  Job {
    row,
    move,
    first_stroke,
    last_stroke: painter.queued(),
    width: count * painter.font.width,
    cells: proof_only(wanted.cells),
  }
}

inline fn queue(wanted: RowView, start: Size, end: Size, edit painter: Painter) {
  claim painter.has_queued(old painter, wanted.cells, start, end)

  middle = wanted.tail.start.clamp(start, end)
  if start < middle { painter.queue(wanted.cells, start, middle) }
  if middle < end { painter.queue_equal(wanted.cells, middle, end) }
}
