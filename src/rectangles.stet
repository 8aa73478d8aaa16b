// Gathers the cells that a display has to be sent into rectangles.
import ./column_sets { Runs, has }
import ./slabs { at_most }
import ./specs/coverings { are_slabs, are_runs, are_tidy, are_within, covers, has_point, precedes }

// `x` and `y` are its top left corner. In a report it's measured in pixels, and until then in
// cells.
pub data Rectangle { x: Size, y: Size, width: Size, height: Size }

// The most rectangles that a display takes at once.
pub type Limit = Int where it >= 1

internal fn Rectangle.right(self) -> Int { @x + @width }
internal fn Rectangle.bottom(self) -> Int { @y + @height }
internal fn Rectangle.area(self) -> Int { @width * @height }

// The smallest rectangle that holds both.
internal fn Rectangle.around(self, other: Rectangle) -> Rectangle {
  (x, y) = (min(@x, other.x), min(@y, other.y))
  (right, bottom) = (max(@right(), other.right()), max(@bottom(), other.bottom()))
  Rectangle { x, y, width: right - x, height: bottom - y }
}

// Adds the longest runs in a set of a row's columns, as rectangles that are one row high. The runs
// so far are all in rows above it.
pub fn add_runs(set: [u64], row: Size, edit runs: List<Rectangle>, columns: ProofOnly<Size>) {
  proved require are_runs(runs) and are_within(runs, columns, row)
  proved require every column in columns..64 * set.size { not has(set, column) }
  claim are_runs(runs) and are_within(runs, columns, row + 1)
  claim every x: Int, y: Int {
    covers(runs, x, y) == (covers(old runs, x, y) or (y == row and has(set, x)))
  }

  var in_row = Runs.of(set)
  while in_row.next() is some((start, end)) {
    invariant in_row.set == set and are_within(runs, columns, row + 1)
    invariant has_runs_before(old runs, runs, set, row, in_row.done)

    runs.push(Rectangle { x: start, y: row, width: end - start, height: 1 })
  }
}

// Whether a list of runs has gained just a set's columns before `end`, in its last row.
spec fn has_runs_before(
  before: [Rectangle],
  runs: [Rectangle],
  set: [u64],
  row: Int,
  end: Int,
) -> Bool {
  are_runs(runs)
    and (every run in runs { run.y < row or run.x + run.width <= end })
    and every x: Int, y: Int {
      covers(runs, x, y) == (covers(before, x, y) or (y == row and x < end and has(set, x)))
    }
}

// The rectangles that send these runs, and other cells too if that's needed to keep to the limit.
pub fn gather(
  runs: [Rectangle],
  columns: Size,
  limit: Limit?,
  rows: ProofOnly<Size>,
) -> List<Rectangle> {
  proved require are_runs(runs) and are_within(runs, columns, rows)
  claim are_tidy(result) and are_within(result, columns, rows)
  claim if limit is some(most) { result.size <= most }
  claim every x: Int, y: Int {
    if covers(runs, x, y) { covers(result, x, y) }
  }

  claim if limit is none {
    every x: Int, y: Int { covers(result, x, y) == covers(runs, x, y) }
  }

  exact = stacked(runs, columns, rows)
  most = limit else return exact
  if exact.size <= most { return exact }
  slabs = stacked(one_for_each_row(runs, proof_only(columns), rows), columns, rows)
  at_most(slabs, most, proof_only(columns), rows)
}

// Replaces each row's runs by one, from the first of them to the last.
fn one_for_each_row(
  runs: [Rectangle],
  columns: ProofOnly<Size>,
  rows: ProofOnly<Size>,
) -> List<Rectangle> {
  proved require are_runs(runs) and are_within(runs, columns, rows)
  claim are_runs(result) and are_slabs(result) and are_within(result, columns, rows)
  claim every x: Int, y: Int {
    if covers(runs, x, y) { covers(result, x, y) }
  }

  var long_runs = List<Rectangle>()
  for run in runs {
    if long_runs.last() is some(before) and before.y == run.y {
      long_runs[long_runs.size - 1] = before.around(run)
    } else {
      long_runs.push(run)
    }
  }

  long_runs
}

// Joins the runs that have the same columns, in rows that touch. The runs are listed by top edge
// and then by left edge, and so is the result.
fn stacked(runs: [Rectangle], columns: Size, rows: ProofOnly<Size>) -> List<Rectangle> {
  proved require are_runs(runs) and are_within(runs, columns, rows)
  claim are_tidy(result) and are_within(result, columns, rows)
  claim if are_slabs(runs) { are_slabs(result) }
  claim every x: Int, y: Int { covers(result, x, y) == covers(runs, x, y) }

  var stacks = List<Rectangle>()

  // For each column, the last of the stacks that starts there.
  var latest = List<Size?>.filled(columns, none)
  for done, run in runs {
    invariant are_tidy(stacks) and are_within(stacks, columns, rows)
    invariant every stack in stacks {
      every later in done..runs.size { precedes(stack, runs[later]) }
    }

    // Whichever stack a run goes in, that gains just the run's cells.
    invariant every x: Int, y: Int { covers(stacks, x, y) == covers(runs[..done], x, y) }

    if latest[run.x] is some(at) and stacks[at].is_just_above(run) {
      stacks[at].height += 1
    } else {
      latest[run.x] = stacks.size
      stacks.push(run)
    }
  }

  stacks
}

fn Rectangle.is_just_above(self, other: Rectangle) -> Bool {
  @x == other.x and @width == other.width and @bottom() == other.y
}
