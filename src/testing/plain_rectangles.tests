// The slow and obvious way to gather cells into rectangles, for tests to compare with. It follows
// the rules word for word, a cell at a time.
import ../rectangles { Limit, Rectangle }

// `cells` says, row by row, whether each cell is to be sent.
pub fn plain_rectangles(cells: [List<Bool>], limit: Limit?) -> List<Rectangle> {
  exact = joined(cells.map(row => longest_runs(row)))
  most = limit else return exact
  if exact.size <= most { return exact }

  var rectangles = joined(cells.map(row => first_to_last(row)))
  while rectangles.size > most {
    var best = 0
    for at in 0..rectangles.size - 1 {
      if cells_added(rectangles, at) < cells_added(rectangles, best) { best = at }
    }

    rectangles[best] = holding_both(rectangles[best], rectangles[best + 1])
    _ = rectangles.remove(best + 1)
  }

  rectangles
}

fn first_to_last(row: [Bool]) -> List<(Size, Size)> {
  first = row.find(true) else return []
  last = row.find_last(true) else return []
  [(first, last + 1)]
}

fn holding_both(a: Rectangle, b: Rectangle) -> Rectangle {
  (x, y) = (min(a.x, b.x), min(a.y, b.y))
  width = max(a.x + a.width, b.x + b.width) - x
  Rectangle { x, y, width, height: max(a.y + a.height, b.y + b.height) - y }
}

// How many more cells would be sent if this rectangle and the next were replaced by one.
fn cells_added(rectangles: [Rectangle], at: Size) -> Int {
  (a, b) = (rectangles[at], rectangles[at + 1])
  both = holding_both(a, b)
  both.width * both.height - a.width * a.height - b.width * b.height
}

// The first column of each run, and the one after its last.
fn longest_runs(row: [Bool]) -> List<(Size, Size)> {
  var runs = List<(Size, Size)>()
  for start in 0..row.size {
    if not row[start] or (start > 0 and row[start - 1]) { continue }
    var end = start
    while end < row.size and row[end] { end += 1 }
    runs.push((start, end))
  }

  runs
}

fn joined(rows: [List<(Size, Size)>]) -> List<Rectangle> {
  var rectangles = List<Rectangle>()
  for top, runs in rows {
    for run in runs {
      if top > 0 and rows[top - 1].has(run) { continue }
      var bottom = top
      while bottom < rows.size and rows[bottom].has(run) { bottom += 1 }
      rectangles.push(Rectangle { x: run.0, y: top, width: run.1 - run.0, height: bottom - top })
    }
  }

  rectangles
}

// Each rectangle's x, y, width and height, which are shorter to write in a test.
pub fn measures_of(rectangles: [Rectangle]) -> List<(Int, Int, Int, Int)> {
  rectangles.map(each => (each.x, each.y, each.width, each.height))
}
