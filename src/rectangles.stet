// Gathers the cells that a display has to be sent into rectangles.
import ./bands { at_most }
import ./column_sets { Runs }

// `x` and `y` are its top left corner. In a report it's measured in pixels, and until then in
// cells.
pub data Rectangle { x: Size, y: Size, width: Size, height: Size }

// The most rectangles that a display takes at once.
pub type Limit = Int where it >= 1

internal fn Rectangle.right(self) -> Int { @x + @width }
internal fn Rectangle.bottom(self) -> Int { @y + @height }
internal fn Rectangle.area(self) -> Int { @width * @height }

// The smallest rectangle that holds both.
internal fn Rectangle.around(self, other: Rectangle) -> Rectangle {
  (x, y) = (min(@x, other.x), min(@y, other.y))
  (right, bottom) = (max(@right(), other.right()), max(@bottom(), other.bottom()))
  Rectangle { x, y, width: right - x, height: bottom - y }
}

// Adds the longest runs in a set of a row's columns, as rectangles that are one row high. The runs
// so far are all in rows above it.
pub fn add_runs(set: [u64], row: Size, edit runs: List<Rectangle>) {
  for word, bits in set {
    var in_word = Runs.of(bits)
    while in_word.next() is some((first, last)) {
      run = Rectangle { x: 64 * word + first, y: row, width: last - first, height: 1 }

      // A run can go on from one word to the next.
      if runs.last() is some(before) and before.y == row and before.right() == run.x {
        runs[runs.size - 1].width += run.width
      } else {
        runs.push(run)
      }
    }
  }
}

// The rectangles that send these runs, and other cells too if that's needed to keep to the limit.
pub fn gather(runs: [Rectangle], columns: Size, limit: Limit?) -> List<Rectangle> {
  exact = stacked(runs, columns)
  most = limit else return exact
  if exact.size <= most { exact } else { at_most(stacked(one_for_each_row(runs), columns), most) }
}

// Replaces each row's runs by one, from the first of them to the last.
fn one_for_each_row(runs: [Rectangle]) -> List<Rectangle> {
  var rows = List<Rectangle>()
  for run in runs {
    if rows.last() is some(before) and before.y == run.y {
      rows[rows.size - 1] = before.around(run)
    } else {
      rows.push(run)
    }
  }

  rows
}

// Joins the runs that have the same columns, in rows that touch. The runs are listed by top edge
// and then by left edge, and so is the result.
fn stacked(runs: [Rectangle], columns: Size) -> List<Rectangle> {
  var stacks = List<Rectangle>()

  // For each column, the last of the stacks that starts there.
  var latest = List<Size?>.filled(columns, none)
  for run in runs {
    if latest[run.x] is some(at) and stacks[at].is_just_above(run) {
      stacks[at].height += 1
    } else {
      latest[run.x] = stacks.size
      stacks.push(run)
    }
  }

  stacks
}

fn Rectangle.is_just_above(self, other: Rectangle) -> Bool {
  @x == other.x and @width == other.width and @bottom() == other.y
}
