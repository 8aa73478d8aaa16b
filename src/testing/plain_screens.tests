// The slow and obvious way to choose what to move and what to draw, for tests to compare with. It
// compares cells one at a time, and has no hashes and no pixels.
import ../cells { Cell }
import ../grids { Grid }
import ../moves { Costs, Move, Span }
import ../ordering { safe_order }
import ../screens { Work }
import ./plain { plain_row }

const bands = 32
const reach = 1024

// The work of going from one grid to another of the same size.
pub fn plain_work(shown: Grid, wanted: Grid, costs: Costs) -> Work {
  moves = plain_moves(shown, wanted, costs)
  Work {
    cells_drawn: plain_wrong(shown, wanted, moves).sum(row => row.count(is_wrong => is_wrong)),
    cells_moved: moves.sum(move => move.span.end - move.span.start),
    rows_moved: moves.size,
  }
}

// The moves that are made on the way, in order. The text alone says where a row can come from, and
// how far it can be copied. The cursor only counts in what that would save.
pub fn plain_moves(shown: Grid, wanted: Grid, costs: Costs) -> List<Move> {
  var moves = List<Move>(), last_distance = 0
  for row in 0..wanted.rows() {
    if shown.row(row) == wanted.row(row) { continue }
    from = plain_source(shown, row, wanted.row(row), row + last_distance) else continue
    end = min(plain_text_end(shown.row(from)), plain_text_end(wanted.row(row)))
    (source, current) = (plain_row(shown, from), plain_row(shown, row))
    span = plain_span(source, current, plain_row(wanted, row)[..end], costs) else continue
    moves.push(Move { from, to: row, span })
    last_distance = from - row
  }

  safe_order(moves, wanted.rows())
}

// Row by row, whether each cell is wrong once some moves have been made.
pub fn plain_wrong(shown: Grid, wanted: Grid, moves: [Move]) -> List<List<Bool>> {
  var cells = List.filled_by(shown.rows(), row => plain_row(shown, row))
  for Move { from, to, span } in moves {
    for at in span.start..span.end { cells[to][at] = cells[from][at] }
  }

  List.filled_by(wanted.rows(), row => {
    right = plain_row(wanted, row)
    List.filled_by(wanted.columns, at => cells[row][at] != right[at])
  })
}

// Where a row's blank end starts.
pub fn plain_text_end(row: [Cell]) -> Size {
  var end: Size = 0
  for at, cell in row {
    if cell.char() != ' ' or cell.part() is not :whole {
      end = at + 1
    } else if at > 0 and cell.pen() != row[at - 1].pen() {
      end = at
    }
  }

  end
}

fn plain_source(shown: Grid, row: Size, wanted: [Cell], expected: Int) -> Size? {
  var candidates = List<Size>()
  if 0 <= expected < shown.rows() { candidates.push(expected) }
  for other in max(0, row - reach)..min(shown.rows(), row + reach + 1) { candidates.push(other) }

  var best: Size? = none, best_score = (0, 0, 0)
  for candidate in candidates {
    points = plain_score(shown.row(candidate), shown.row(row), wanted)
    if points.0 > 0 and points > best_score { (best, best_score) = (candidate, points) }
  }

  best
}

// What counts first is the bands that the row lacks, and could copy. One that a blank end cuts
// short counts for half. Then come all the bands that could be copied, and only then the blank
// ends.
fn plain_score(candidate: [Cell], current: [Cell], wanted: [Cell]) -> (Int, Int, Int) {
  size = wanted.size.ceil_div(bands)
  text_end = min(plain_text_end(candidate), plain_text_end(wanted))
  var lacking_halves = 0, in_text = 0, in_all = 0
  for start in 0..wanted.size by size {
    end = min(start + size, wanted.size)
    if candidate[start..end] != wanted[start..end] { continue }
    in_all += 1
    if start >= text_end { continue }
    in_text += 1
    if current[start..end] != wanted[start..end] {
      lacking_halves += if end <= text_end { 2 } else { 1 }
    }
  }

  (lacking_halves, in_text, in_all)
}

// `gain` is what moving the columns so far would save. The best span that ends at a column starts
// wherever that was lowest.
pub fn plain_span(source: [Cell], current: [Cell], wanted: [Cell], costs: Costs) -> Span? {
  var gain = 0, lowest = 0, lowest_at: Size = 0
  var best = Span { start: 0, end: 0, saving: 0 }
  for at in 0..wanted.size {
    if current[at] != wanted[at] { gain += costs.draw_cell }
    if source[at] != wanted[at] { gain -= costs.draw_cell }
    gain -= costs.move_cell
    if gain <= lowest { (lowest, lowest_at) = (gain, at + 1) }
    if gain - lowest - costs.move_row > best.saving {
      best = Span { start: lowest_at, end: at + 1, saving: gain - lowest - costs.move_row }
    }
  }

  if best.saving > 0 { best } else { none }
}
