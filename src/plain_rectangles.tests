// The slow and obvious way to gather cells into rectangles, for tests to compare with. It follows
// the rules word for word, a cell at a time.
import ./rectangles { Rectangle }

// `cells` says, row by row, whether each cell is to be sent.
pub fn plain_rectangles(cells: [List<Bool>]) -> List<Rectangle> {
  joined(cells.map(row => longest_runs(row)))
}

// The first column of each run, and the one after its last.
fn longest_runs(row: [Bool]) -> List<(Size, Size)> {
  var runs = List<(Size, Size)>()
  for start in 0..row.size {
    if not row[start] or (start > 0 and row[start - 1]) { continue }
    var end = start
    while end < row.size and row[end] { end += 1 }
    runs.push((start, end))
  }

  runs
}

fn joined(rows: [List<(Size, Size)>]) -> List<Rectangle> {
  var rectangles = List<Rectangle>()
  for top, runs in rows {
    for run in runs {
      if top > 0 and rows[top - 1].has(run) { continue }
      var bottom = top
      while bottom < rows.size and rows[bottom].has(run) { bottom += 1 }
      rectangles.push(Rectangle { x: run.0, y: top, width: run.1 - run.0, height: bottom - top })
    }
  }

  rectangles
}

// Each rectangle's x, y, width and height, which are shorter to write in a test.
pub fn measures_of(rectangles: [Rectangle]) -> List<(Int, Int, Int, Int)> {
  rectangles.map(each => (each.x, each.y, each.width, each.height))
}
