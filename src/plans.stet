// Finds which rows of a grid have changed, and where they can be moved from.

part proofs/plans

import ./cells { Cell }
import ./column_sets { bounds_of, count_before, count_in, has, keep_only, splice, words_for }
import ./grids { Grid }
import ./guesses { Guesser }
import ./moves { Choice, Costs, Move, best_span }
import ./ordering { are_safe }
import ./shown_rows { ShownRow, differ_only_in, marks }
import ./signatures { Signature }
import ./specs/frames { Frame, count_differences }
import ./views { RowView, View, row_with_cursor }

// A row that differs from what's shown, though only from `start` up to `end`, with its new
// signature.
pub data Change { row: Size, start: Size, end: Size, signature: Signature }

// The rows that have changed, and a move for each that's cheaper to move than to draw. `wrong` has
// a set of columns for each row from `top` on, in which it differs from the grid. `wrong_there` has
// those in which its move's source does.
pub type Plan {
  pub readonly frame: ProofOnly<Frame>,
  costs: Costs,
  top: Size,
  words: Size,
  wrong: List<u64>,
  wrong_there: List<u64>,
  pub readonly wrong_count: Int,
  pub readonly changes: List<Change>,
  pub readonly moves: List<Move>,
}
  claim @costs == @frame.costs
    and @words == words_for(@frame.grid.columns)
    and @frame.has_one_size()
  claim every change in @changes {
    @frame.marks_row(set_at(@wrong, change.row - @top, @words), change.row)
  }
  claim every move in @moves {
    @frame.is_best(move)
      and @frame.marks_row(set_at(@wrong, move.to - @top, @words), move.to)
      and @frame.marks_move(set_at(@wrong_there, move.to - @top, @words), move)
  }

// Only the rows from `top` up to `bottom` can have changed.
pub simd fn Plan.of(
  shown: [ShownRow],
  signatures: [Signature],
  view: View,
  top: Size,
  bottom: Size,
  costs: Costs,
) -> Plan {
  spec grid = view.grid
  spec frame = Frame { shown, grid, costs }
  proved require frame.has_one_size()
  claim result.frame == frame and lists_changes(result.changes, shown, grid, top, bottom)
  claim result.wrong_count == frame.count_wrong(top, bottom)

  (columns, words) = (view.grid.columns, words_for(view.grid.columns))
  var all_wrong = List.filled((bottom - top) * words, u64(0))
  var all_wrong_there = List.filled((bottom - top) * words, u64(0))
  var guesser = Guesser.new(columns), mendable = List.filled(words, u64(0))
  var changes = List<Change>(), moves = List<Move>(), wrong_count = 0
  changes.reserve(bottom - top)
  moves.reserve(bottom - top)
  for row in top..bottom {
    // Each changed row so far is listed, and its wrong cells are counted.
    invariant lists_changes(changes, shown, grid, top, row)
    invariant wrong_count == frame.count_wrong(top, row)

    // A row's set stays as it was made, since later rows only write their own.
    invariant every change in changes {
      frame.marks_row(set_at(all_wrong, change.row - top, words), change.row)
    }

    invariant every move in moves {
      top <= move.to < row
        and frame.is_best(move)
        and frame.marks_row(set_at(all_wrong, move.to - top, words), move.to)
        and frame.marks_move(set_at(all_wrong_there, move.to - top, words), move)
    }

    (wanted, number) = (view.row(row), row - top)
    (start, end, count) = compare(shown[row], wanted, edit all_wrong, number, words) else continue
    wrong_count += count

    // If only its cursor has changed, a row is drawn, whatever a move would cost.
    if shown[row].is_same_but_for_cursor(wanted, start, end) {
      changes.push(Change { row, start, end, signature: signatures[row] })
      continue
    }

    guess = guesser.guess(shown, signatures, view, row, start, end)
    changes.push(Change { row, start, end, signature: guess.signature })
    from = guess.from else continue

    // The blank end of a row is quicker to fill in than to read from somewhere else. It's left out
    // before a span is chosen, so that it can't take the place of text, here or in a cycle.
    proof chunk_is_set(all_wrong, number, words)
    text_end = min(shown[from].text_end(), view.grid.line(row).text_end())
    mendable.copy_from(all_wrong.chunk(number, words))
    keep_only(edit mendable, 0, text_end)
    move = best_move(
      from,
      row,
      guesser.differences,
      mendable,
      costs,
      proof_only(frame),
      proof_only((start, end)),
    ) else continue

    moves.push(move)
    store_set(guesser.differences, edit all_wrong_there, number, words)
    guesser.follow(from, row)
  }

  Plan {
    frame: proof_only(frame),
    costs,
    top,
    words,
    wrong: all_wrong,
    wrong_there: all_wrong_there,
    wrong_count,
    changes,
    moves,
  }
}

// Marks the columns in which a row is wrong, in one of several sets. Returns the first of them, the
// one after the last and how many there are, or none if the row is right.
inline fn compare(
  shown: ShownRow,
  wanted: RowView,
  edit sets: [u64],
  number: Size,
  words: Size,
) -> (Size, Size, Int)? {
  spec columns = wanted.cells.size
  claim marks(set_at(sets, number, words), shown.cells, wanted.cells, 0, columns)
  claim every other in 0..number { set_at(sets, other, words) == set_at(old sets, other, words) }
  claim (result is none) == (shown.cells == wanted.cells)
  claim if result is some((start, end, count)) {
    end <= columns
      and differ_only_in(shown.cells, wanted.cells, start, end)
      and count == count_differences(shown.cells, wanted.cells, 0, columns)
  }

  edit wrong = sets.chunk(number, words)
  shown.mark_differences(wanted, 0, wanted.cells.size, edit wrong)

  // Counting the set's bits counts the cells that differ.
  proof count_marks(wrong, shown.cells, wanted.cells, 0, columns, 0, columns)
  (start, end) = try bounds_of(wrong)
  (start, end, count_in(wrong, 0, wanted.cells.size))
}

// Replaces one of several sets.
inline fn store_set(set: [u64], edit sets: [u64], number: Size, words: Size) {
  claim set_at(sets, number, words) == set
  claim every other in 0..number { set_at(sets, other, words) == set_at(old sets, other, words) }

  sets.chunk(number, words).copy_from(set)
}

// Returns the move from one row to another that saves the most, or none if drawing is at least as
// cheap. `wrong` has the target's differences as far as both rows' text goes. The source's are
// only needed within `bounds`, where the target has any.
inline fn best_move(
  from: Size,
  to: Size,
  wrong_there: [u64],
  wrong: [u64],
  costs: Costs,
  frame: ProofOnly<Frame>,
  bounds: ProofOnly<(Size, Size)>,
) -> Move? {
  proved require frame.has_one_size() and costs == frame.costs
  proved require from != to and max(from, to) < frame.shown.size and frame.is_edited(to)
  proved require marks(wrong, frame.now(to), frame.wanted(to), 0, frame.text_end(from, to))
  proved require every column in frame.text_end(from, to)..64 * wrong.size {
    not has(wrong, column)
  }

  proved require differ_only_in(frame.now(to), frame.wanted(to), bounds.0, bounds.1)
  proved require marks(wrong_there, frame.now(from), frame.wanted(to), bounds.0, bounds.1)
  claim if result is some(move) {
    move.from == from
      and move.to == to
      and frame.is_best(move)
      and frame.marks_move(wrong_there, move)
  } else {
    frame.saves_at_most(from, to, 0)
  }

  best = best_span(wrong_there, wrong, costs)
  proof none_saves_more(
    frame,
    from,
    to,
    Choice { wrong_there, wrong, costs },
    bounds.0,
    bounds.1,
    best?.saving else 0,
  )
  span = try best
  proof bits_give_saving(
    frame,
    from,
    to,
    Choice { wrong_there, wrong, costs },
    bounds.0,
    bounds.1,
    span.start,
    span.end,
  )
  prove span.start < span.end <= frame.text_end(from, to) <= frame.grid.columns
  prove bounds.0 <= span.start and span.end <= bounds.1
  prove frame.stops_in_text(from, to, span.end) by {
    unfold frame.stops_in_text(from, to, span.end)
  }

  prove frame.marks_move(wrong_there, Move { from, to, span })
  Move { from, to, span }
}

// Whether the plan has every row that changed, and these are some of its moves, in a safe order.
pub spec fn Plan.is_followed_by(self, order: [Move]) -> Bool {
  lists_changes(@changes, @frame.shown, @frame.grid, 0, @frame.shown.size)
    and are_safe(order)
    and every move in order { @moves.has(move) }
}

// How many fewer of a row's cells would be wrong once a move had been made.
pub inline fn Plan.mended_by(self, move: Move) -> Int {
  proved require @moves.has(move)
  claim result == @frame.mended(move.from, move.to, move.span.start, move.span.end)

  (number, start, end) = (move.to - @top, move.span.start, move.span.end)
  (wrong, wrong_there) = (@wrong.chunk(number, @words), @wrong_there.chunk(number, @words))
  proof {
    chunk_is_set(@wrong, number, @words)
    count_marks(
      wrong,
      @frame.now(move.to),
      @frame.wanted(move.to),
      0,
      @frame.grid.columns,
      start,
      end,
    )
    count_marks(wrong_there, @frame.now(move.from), @frame.wanted(move.to), start, end, start, end)
  }

  count_in(wrong, start, end) - count_in(wrong_there, start, end)
}

// Sets `set` to the columns in which a row is wrong once any move into it has been made. Within the
// span, it's wrong just where its source was.
pub inline fn Plan.mark_wrong(self, row: Size, move: Move?, edit set: [u64]) {
  proved require set.size == @words and any change in @changes { change.row == row }
  proved require if move is some(made) { made.to == row and @moves.has(made) }
  claim @frame.marks_after(set, row, move)

  wrong = @wrong.chunk(row - @top, @words)
  proof chunk_is_set(@wrong, row - @top, @words)
  Move { span, .. } = move else return set.copy_from(wrong)
  splice(wrong, @wrong_there.chunk(row - @top, @words), span.start, span.end, edit set)
}

// One of several sets that are kept end to end.
spec fn set_at(sets: [u64], number: Int, words: Int) -> [u64] {
  opaque
  if 0 <= number * words <= number * words + words <= sets.size {
    sets[number * words..number * words + words]
  } else {
    []
  }
}

// Whether there's a change for each row from `top` up to `bottom` that differs, in order, and
// for no other.
pub spec fn lists_changes(
  changes: [Change],
  shown: [ShownRow],
  grid: Grid,
  top: Int,
  bottom: Int,
) -> Bool {
  (every change in changes {
    top <= change.row < min(bottom, min(shown.size, grid.rows()))
      and shown[change.row].cells != row_with_cursor(grid, change.row)
      and differ_only_in(
        shown[change.row].cells,
        row_with_cursor(grid, change.row),
        change.start,
        change.end,
      )
  })
    and (every later in 0..changes.size {
      every earlier in 0..later { changes[earlier].row < changes[later].row }
    })
    and every row in 0..min(shown.size, grid.rows()) {
      if top <= row < bottom and shown[row].cells != row_with_cursor(grid, row) {
        any change in changes { change.row == row }
      }
    }
}
