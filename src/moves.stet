// Decides whether a row is worth moving, and how much of it.

part proofs/moves

import ./column_sets { WordRuns, count_before, has, ones_before, range_bits }

// What each kind of work costs, in any unit. The defaults were measured with 8 by 16 cells in
// ordinary memory, where copying is only a little quicker than drawing. Reading video memory can be
// a hundred times slower, so raise `move_cell` for that.
pub data Costs {
  draw_cell: u16 = 4,
  move_cell: u16 = 3,
  // Paid once for each row that's moved, on top of its cells.
  move_row: u16 = 12,
}

// The columns from `start` up to `end`, and how much less it costs to move them than to draw them.
pub data Span { start: Size, end: Size, saving: Int }

// Copies a span of one row to the same columns of another.
pub data Move { from: Size, to: Size, span: Span }

pub spec fn Move.copies(self, column: Int) -> Bool { @span.start <= column < @span.end }

// `wrong` has the columns in which a row differs from what it should show, and `wrong_there` those
// in which another row does. Returns the span that it saves the most to copy from that row, or none
// if drawing is at least as cheap.
pub simd fn best_span(wrong_there: [u64], wrong: [u64], costs: Costs) -> Span? {
  require wrong_there.size == wrong.size
  spec choice = Choice { wrong_there, wrong, costs }
  claim terminates
  claim if result is some(span) { choice.offers(span) }
  claim choice.saves_at_most(result?.saving else 0, 64 * wrong.size)

  if costs.move_cell >= costs.draw_cell {
    proof nothing_to_save(choice, 64 * wrong.size)
    return none
  }

  // Only the cells that a move would put right save anything, so the best span starts and ends with
  // a run of those.
  var mended = 0, spoiled = 0, search = Search {}
  for word in 0..wrong.size {
    invariant search.has_reached(choice, 64 * word)
    invariant mended - spoiled == choice.mended_before(64 * word)

    spoils = wrong_there[word] & ~wrong[word]
    var runs = WordRuns.of(wrong[word] & ~wrong_there[word])
    spec var done = 0
    while runs.next() is some((first, last)) {
      decreases 64 - runs.done
      invariant runs.word == wrong[word] & ~wrong_there[word] and done == runs.done
      invariant mended - spoiled == choice.mended_before(64 * word) + ones_before(runs.word, done)

      // No span that ends by the last run saves more than the best so far.
      invariant search.has_reached(choice, 64 * word + done)

      (start, end) = (64 * word + first, 64 * word + last)
      spoiled_here = (spoils & range_bits(0, 0, first)).count_ones()
      prove spoiled_here == ones_before(spoils, first) by { unfold ones_before(spoils, first) }
      proof {
        mended_in_word(choice, word, first)
        column_sets.count_run(runs.word, done, first, first)
        column_sets.count_run(runs.word, done, first, last)
        pass_gap(search, choice, 64 * word + done, start)
      }

      prove mended - spoiled - spoiled_here == choice.mended_before(start)
      gain = (mended - spoiled - spoiled_here) * costs.draw_cell - start * costs.move_cell
      search.pass_run(start, end, gain, costs, proof_only(choice))
      mended += end - start
      spec done = last
    }

    proof {
      mended_in_word(choice, word, 64)
      column_sets.count_run(runs.word, done, 64, 64)
      pass_gap(search, choice, 64 * word + done, 64 * word + 64)
    }

    spoiled += spoils.count_ones()
  }

  if search.best.saving > 0 { search.best } else { none }
}

// A column's gain is what moving all of those before it would save. The best span that ends with a
// run starts wherever that was lowest.
type Search {
  lowest: Int = 0,
  lowest_at: Size = 0,
  best: Span = Span { start: 0, end: 0, saving: 0 },
}

// Goes past a run of columns that a move would put right. `gain` is that of the first.
inline fn Search.pass_run(
  edit self,
  start: Size,
  end: Size,
  gain: Int,
  costs: Costs,
  choice: ProofOnly<Choice>,
) {
  proved require costs == choice.costs and costs.move_cell < costs.draw_cell
  proved require start < end and every at in start..end { choice.mends(at) }
  proved require @has_reached(choice, start) and gain == choice.gain_before(start)
  claim @has_reached(choice, end)

  proof gain_rises(choice, start, end)
  if gain <= @lowest { (@lowest, @lowest_at) = (gain, start) }
  saving =
    gain + (end - start) * (Int(costs.draw_cell) - costs.move_cell) - @lowest - costs.move_row
  if saving > @best.saving { @best = Span { start: @lowest_at, end, saving } }
}

// Whether the search has the best span before `end`, and the best start for one that goes further.
spec fn Search.has_reached(self, choice: Choice, end: Int) -> Bool {
  @lowest_at <= end
    and @lowest == choice.gain_before(@lowest_at)
    and (has(choice.wrong, @lowest_at) or choice.gain_before(end) <= @lowest)
    and (every at in 0..end + 1 {
      choice.gain_before(at) >= min(@lowest, choice.gain_before(end))
    })
    and (@best.saving == 0 or choice.offers(@best))
    and choice.saves_at_most(@best.saving, end)
}

// What `best_span` chooses from.
pub spec data Choice { wrong_there: List<u64>, wrong: List<u64>, costs: Costs }

// Whether a span saves what it says, and more than nothing, and has a wrong cell at each end.
pub spec fn Choice.offers(self, span: Span) -> Bool {
  span.start < span.end
    and has(@wrong, span.start)
    and has(@wrong, span.end - 1)
    and span.saving == @saving(span.start, span.end)
    and span.saving > 0
}

// Whether no span within this many columns saves more than `most`.
pub spec fn Choice.saves_at_most(self, most: Int, columns: Int) -> Bool {
  every end in 0..columns + 1 {
    every start in 0..end + 1 { @saving(start, end) <= most }
  }
}

// The cost of drawing a span's wrong cells, less the cost of copying the span and then drawing the
// cells that are still wrong.
pub spec fn Choice.saving(self, start: Int, end: Int) -> Int {
  @gain_before(end) - @gain_before(start) - @costs.move_row
}

pub spec fn Choice.gain_before(self, end: Int) -> Int {
  opaque
  @mended_before(end) * @costs.draw_cell - end * @costs.move_cell
}

spec fn Choice.mended_before(self, end: Int) -> Int {
  count_before(@wrong, end) - count_before(@wrong_there, end)
}

spec fn Choice.mends(self, column: Int) -> Bool {
  has(@wrong, column) and not has(@wrong_there, column)
}
