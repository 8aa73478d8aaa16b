part of jobs

proof fn one_more_done(jobs: [Job], is_done: [Bool], job: Job) {
  require is_by_row(jobs), jobs.has(job), job.row < is_done.size, not is_done[job.row]

  spec after = is_done.with_item_at(job.row, true)
  claim count_done(jobs, after) == count_done(jobs, is_done) + 1

  if jobs.find(job) is some(at) {
    count_differs_at(
      jobs,
      at,
      other => is_set(is_done, other.row),
      other => is_set(after, other.row),
    )
  }
}

proof fn one_less_reader(jobs: [Job], shifts: [Shift], is_done: [Bool], job: Job, row: Int) {
  require is_by_row(jobs), are_safe(shifts), are_shifts_of(shifts, jobs)
  require jobs.has(job), job.row < is_done.size, not is_done[job.row]

  spec after = is_done.with_item_at(job.row, true)
  claim count_readers(shifts, after, row)
    == count_readers(shifts, is_done, row) - Int(job.shift?.from == row)

  prove every shift in shifts {
    if shift.to == job.row { job.shift == shift }
  }

  if shifts.find_where(shift => shift.to == job.row) is some(at) {
    count_differs_at(
      shifts,
      at,
      shift => shift.from == row and not is_set(is_done, shift.to),
      shift => shift.from == row and not is_set(after, shift.to),
    )
  } else {
    count_same(
      shifts,
      shift => shift.from == row and not is_set(is_done, shift.to),
      shift => shift.from == row and not is_set(after, shift.to),
    )
  }
}
