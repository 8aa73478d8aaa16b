// What has to be done to the pixels of each row, and in which order.

import ./cells { Cell }
import ./moves { Move }
import ./ordering { are_safe }

// A row is first moved into, and then painted with some of the painter's strokes. `width` is how
// many pixels of each line that writes, and `cells` are what the strokes were queued from.
pub data Job {
  row: Size,
  move: Move?,
  first_stroke: Size,
  last_stroke: Size,
  width: Size,
  cells: ProofOnly<List<Cell>> = proof_only([]),
}

// The row that it reads, or else its own.
pub inline fn Job.source(self) -> Size { @move?.from else @row }

pub spec fn Job.copies(self, column: Int) -> Bool { @move is some(move) and move.copies(column) }

// No job reads or writes a row that an earlier one has written.
pub spec fn is_safe(order: [Job]) -> Bool {
  every later in 0..order.size {
    every earlier in 0..later {
      order[earlier].row != order[later].source() and order[earlier].row != order[later].row
    }
  }
}

pub spec fn is_by_row(jobs: [Job]) -> Bool {
  every later in 0..jobs.size {
    every earlier in 0..later { jobs[earlier].row < jobs[later].row }
  }
}

pub spec fn are_moves_of(moves: [Move], jobs: [Job]) -> Bool {
  (every job in jobs {
    if job.move is some(move) { move.to == job.row and moves.has(move) }
  })
    and every move in moves {
      any job in jobs { job.move == move }
    }
}

// Puts jobs in an order in which no row is written until it has been read, and which mostly goes
// from row to row, so that neighbors can be done together.
pub fn in_sweeps(jobs: [Job], moves: [Move], rows: Size) -> List<Job> {
  proved require is_by_row(jobs) and are_safe(moves) and are_moves_of(moves, jobs)
  claim is_safe(result)

  // Each job is done, and in a safe order none can be done twice.
  claim every job in jobs { result.has(job) }
  claim every job in result { jobs.has(job) }

  var sweep = Sweep.new(jobs, moves, rows)
  for job in jobs { sweep.take_if_ready(job) }
  for job in reverse jobs { sweep.take_if_ready(job) }

  // Only moves that zigzag leave any jobs.
  if sweep.order.size < jobs.size { sweep.finish() }
  prove every job in jobs { sweep.has_done(job.row) }
  sweep.order
}

// For each row, `readers` counts the moves out of it that aren't in `order` yet.
type Sweep { jobs: [Job], moves: [Move], readers: List<Int>, is_done: List<Bool>, order: List<Job> }
  claim is_by_row(@jobs) and are_safe(@moves) and are_moves_of(@moves, @jobs)
  claim @readers.size == @is_done.size and is_safe(@order)
  claim every row, count in @readers { count == count_readers(@moves, @is_done, row) }
  claim every job in @order {
    @jobs.has(job) and is_set(@is_done, job.row) and @readers[job.row] == 0
  }
  claim every job in @jobs {
    if is_set(@is_done, job.row) { @order.has(job) }
  }
  claim @order.size == count_done(@jobs, @is_done)

spec fn is_set(flags: [Bool], row: Int) -> Bool { 0 <= row < flags.size and flags[row] }
spec fn Sweep.has_done(self, row: Int) -> Bool { is_set(@is_done, row) }

spec fn count_readers(moves: [Move], is_done: [Bool], row: Int) -> Int {
  moves.count(move => move.from == row and not is_set(is_done, move.to))
}

spec fn count_done(jobs: [Job], is_done: [Bool]) -> Int {
  jobs.count(job => is_set(is_done, job.row))
}

inline fn Sweep.new(jobs: [Job], moves: [Move], rows: Size) -> Sweep {
  proved require is_by_row(jobs) and are_safe(moves) and are_moves_of(moves, jobs)
  claim result.jobs == jobs and result.moves == moves

  is_done = List.filled(rows, false)
  var readers = List.filled(rows, 0), order = List<Job>()
  for move in moves { readers[move.from] += 1 }

  order.reserve(jobs.size)
  Sweep { jobs, moves, readers, is_done, order }
}

inline fn Sweep.take_if_ready(edit self, job: Job) {
  proved require @jobs.has(job)
  claim @jobs == old @jobs and @moves == old @moves
  claim @is_done.size == old @is_done.size and every row in 0..@is_done.size {
    if (old self).has_done(row) { @has_done(row) }
  }

  claim if every move in @moves { move.from != job.row or (old self).has_done(move.to) } {
    @has_done(job.row)
  }

  if @is_done[job.row] or @readers[job.row] > 0 { return }

  // Doing a job takes one reader from its source, and none from any other row.
  prove every row in 0..@readers.size {
    count_readers(@moves, @is_done.with_item_at(job.row, true), row)
      == @readers[row] - Int(job.move?.from == row)
  }

  @is_done[job.row] = true
  @order.push(job)
  if job.move is some(move) { @readers[move.from] -= 1 }
}

// In the moves' own order, each is ready when its turn comes. After them, every other job is.
fn Sweep.finish(edit self) {
  claim @jobs == old @jobs and every job in @jobs { @has_done(job.row) }

  (jobs, moves) = (@jobs, @moves)
  for at, move in moves {
    invariant every earlier in 0..at { @has_done(moves[earlier].to) }

    @take_if_ready(job_in(jobs, move.to))
  }

  for job in jobs {
    // No row has a reader left, so each job is ready.
    invariant every move in moves { @has_done(move.to) }

    @take_if_ready(job)
  }
}

fn job_in(jobs: [Job], row: Size) -> Job {
  proved require is_by_row(jobs) and any job in jobs { job.row == row }
  claim jobs.has(result) and result.row == row

  jobs[jobs.partition_point(job => job.row < row)]
}
