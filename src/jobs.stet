// What has to be done to the pixels of each row, and in which order.

// Copies the columns from `start` up to `end`, from one row to another.
pub data Shift { from: Size, to: Size, start: Size, end: Size }

// A row is first shifted into, and then painted with some of the painter's strokes. `width` is how
// many pixels of each line that writes.
pub data Job { row: Size, shift: Shift?, first_stroke: Size, last_stroke: Size, width: Size }

// The row that it reads, or else its own.
pub inline fn Job.source(self) -> Size { @shift?.from else @row }

// Puts jobs in an order in which no row is written until it has been read, and which mostly goes
// from row to row, so that neighbors can be done together. `jobs` are in the order of their rows,
// and `shifts` are theirs, in a safe order.
pub fn in_sweeps(jobs: [Job], shifts: [Shift], rows: Size) -> List<Job> {
  var sweep = Sweep { readers: List.filled(rows, 0), is_done: List.filled(rows, false), order: [] }
  sweep.order.reserve(jobs.size)
  for shift in shifts { sweep.readers[shift.from] += 1 }
  for job in jobs { sweep.take_if_ready(job) }
  for job in reverse jobs { sweep.take_if_ready(job) }

  // Only shifts that zigzag leave any jobs.
  if sweep.order.size < jobs.size {
    for shift in shifts {
      sweep.take_if_ready(jobs[jobs.partition_point(job => job.row < shift.to)])
    }

    for job in jobs { sweep.take_if_ready(job) }
  }

  sweep.order
}

// For each row, `readers` counts the shifts out of it that aren't in `order` yet.
type Sweep { readers: List<Int>, is_done: List<Bool>, order: List<Job> }

inline fn Sweep.take_if_ready(edit self, job: Job) {
  if @is_done[job.row] or @readers[job.row] > 0 { return }
  @is_done[job.row] = true
  @order.push(job)
  if job.shift is some(shift) { @readers[shift.from] -= 1 }
}
