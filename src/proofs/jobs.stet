part of jobs

proof fn one_less_reader(jobs: [Job], shifts: [Shift], is_done: [Bool], job: Job, row: Int) {
  require is_by_row(jobs), are_safe(shifts), are_shifts_of(shifts, jobs)
  require jobs.has(job), job.row < is_done.size, not is_done[job.row]

  spec after = is_done.with_item_at(job.row, true)
  claim count_readers(shifts, after, row)
    == count_readers(shifts, is_done, row) - Int(job.shift?.from == row)
}
