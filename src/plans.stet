// Finds which rows of a grid have changed, and where they can be moved from.
import ./column_sets { bounds_of, has, range_bits, words_for }
import ./grids { Grid }
import ./matching { Signature, borrow_bands, likely_source, rehash, whole_bands }
import ./moves { Costs, Span, best_span }
import ./ordering { Move }
import ./shown_rows { ShownRow, differ_only_in }

// A row that differs from what's shown, though only from `start` up to `end`, with its new
// signature.
pub data Change { row: Size, start: Size, end: Size, signature: Signature }

// The rows that have changed, and a move for each that's cheaper to move than to draw. `wrong` has
// a set of columns for each row from `top` on, in which it differs from the grid. `wrong_there` has
// those in which its move's source does.
pub type Plan {
  top: Size,
  words: Size,
  wrong: List<u64>,
  wrong_there: List<u64>,
  pub readonly wrong_count: Int = 0,
  pub readonly changes: List<Change> = [],
  pub readonly moves: List<Move> = [],
}

// Only the rows from `top` up to `bottom` can have changed.
pub simd fn Plan.of(
  shown: [ShownRow],
  signatures: [Signature],
  grid: Grid,
  top: Size,
  bottom: Size,
  costs: Costs,
) -> Plan {
  claim lists_changes(result.changes, shown, grid, top, bottom)

  (columns, rows, words) = (grid.columns, grid.rows(), words_for(grid.columns))
  var plan = Plan {
    top,
    words,
    wrong: List.filled((bottom - top) * words, 0),
    wrong_there: List.filled((bottom - top) * words, 0),
  }

  plan.changes.reserve(bottom - top)
  plan.moves.reserve(bottom - top)
  var last_distance = 0
  for row in top..bottom {
    invariant lists_changes(plan.changes, shown, grid, top, row)

    wanted = grid.line(row)
    edit wrong = plan.wrong.chunk(row - top, words)
    shown[row].mark_differences(wanted, 0, columns, edit wrong)
    prove every column in 0..columns {
      has(wrong, column) or shown[row].cells[column] == wanted.cells[column]
    }

    (start, end) = bounds_of(wrong) else {
      prove shown[row].cells == wanted.cells
      continue
    }

    prove differ_only_in(shown[row].cells, wanted.cells, start, end)
    plan.wrong_count += wrong.sum(bits => bits.count_ones())

    // A row has most likely moved as far as the one before it. Wherever it has, its signature is
    // already known.
    edit wrong_there = plan.wrong_there.chunk(row - top, words)
    expected = row + last_distance
    var signature = signatures[row]
    if expected != row and 0 <= expected < rows {
      (left, right) = whole_bands(columns, start, end)
      shown[expected].mark_differences(wanted, left, right, edit wrong_there)
      borrow_bands(edit signature, signatures[expected], columns, start, end)
      for word in 0..words { wrong_there[word] &= range_bits(word, left, right) }
      if bounds_of(wrong_there) is some((first, last)) {
        rehash(edit signature, wanted, first, last)
      }
    } else {
      rehash(edit signature, wanted, start, end)
    }

    plan.changes.push(Change { row, start, end, signature })
    from = likely_source(signatures, row, signature, expected) else continue
    if from != expected {
      shown[from].mark_differences(wanted, start, end, edit wrong_there)
    }

    span = best_span(wrong_there, wrong, costs) else continue
    plan.moves.push(Move { from, to: row, span })
    last_distance = from - row
  }

  plan
}

// Whether there's a change for each row from `top` up to `bottom` that differs, in order.
pub spec fn lists_changes(
  changes: [Change],
  shown: [ShownRow],
  grid: Grid,
  top: Int,
  bottom: Int,
) -> Bool {
  (every change in changes {
    top <= change.row < min(bottom, min(shown.size, grid.rows()))
      and differ_only_in(shown[change.row].cells, grid.row(change.row), change.start, change.end)
  })
    and (every later in 0..changes.size {
      every earlier in 0..later { changes[earlier].row < changes[later].row }
    })
    and every row in 0..min(shown.size, grid.rows()) {
      if top <= row < bottom and shown[row].cells != grid.row(row) {
        any change in changes { change.row == row }
      }
    }
}

pub fn Plan.wrong_in(self, row: Size) -> [u64] { @wrong.chunk(row - @top, @words) }

// How many fewer of a row's cells would be wrong once a span had been moved to it.
pub inline fn Plan.mended_by(self, row: Size, span: Span) -> Int {
  var count = 0
  for word, wrong_there in @wrong_there.chunk(row - @top, @words) {
    moved = range_bits(word, span.start, span.end)
    count += (@wrong_in(row)[word] & moved).count_ones() - (wrong_there & moved).count_ones()
  }

  count
}

// Once some columns are copied to a row, it's wrong there just where its source was.
pub fn Plan.note_copy(edit self, row: Size, start: Size, end: Size) {
  edit wrong = @wrong.chunk(row - @top, @words)
  for word, wrong_there in @wrong_there.chunk(row - @top, @words) {
    copied = range_bits(word, start, end)
    wrong[word] = (wrong[word] & ~copied) | (wrong_there & copied)
  }
}
