// Decides whether a row is worth moving, and how much of it.
import ./column_sets { each_run, has, range_bits }

// What each kind of work costs, in any unit. The defaults were measured with 8 by 16 cells in
// ordinary memory, where copying is only a little quicker than drawing. Reading video memory can be
// a hundred times slower, so raise `move_cell` for that.
pub data Costs {
  draw_cell: u16 = 4,
  move_cell: u16 = 3,
  // Paid once for each row that's moved, on top of its cells.
  move_row: u16 = 12,
}

// The columns from `start` up to `end`, and how much less it costs to move them than to draw them.
pub data Span { start: Size, end: Size, saving: Int }

// `wrong` has the columns in which a row differs from what it should show, and `wrong_there` those
// in which another row does. Returns the span that it saves the most to copy from that row, or none
// if drawing is at least as cheap.
pub simd fn best_span(wrong_there: [u64], wrong: [u64], costs: Costs) -> Span? {
  require wrong_there.size == wrong.size
  tested claim if result is some(span) {
    span.start < span.end <= 64 * wrong.size
      and span.saving == saving(wrong_there, wrong, costs, span.start, span.end)
      and span.saving > 0
  }

  tested claim every end in 0..=64 * wrong.size {
    every start in 0..=end {
      saving(wrong_there, wrong, costs, start, end) <= (result?.saving else 0)
    }
  }

  if costs.move_cell >= costs.draw_cell { return none }

  // Only the cells that a move would put right save anything, so the best span starts and ends with
  // a run of those. `gain` is what moving the columns before a run would save, and the best span
  // that ends with a run starts wherever that was lowest.
  (draw, move) = (Int(costs.draw_cell), Int(costs.move_cell))
  var mended = 0, spoiled = 0, lowest = 0, lowest_at: Size = 0
  var best = Span { start: 0, end: 0, saving: 0 }
  for word in 0..wrong.size {
    spoils = wrong_there[word] & ~wrong[word]
    each_run(wrong[word] & ~wrong_there[word], (first, last) => {
      (start, end) = (64 * word + first, 64 * word + last)
      spoiled_here = (spoils & range_bits(0, 0, first)).count_ones()
      gain = (mended - spoiled - spoiled_here) * draw - start * move
      if gain <= lowest { (lowest, lowest_at) = (gain, start) }
      saved = gain + (end - start) * (draw - move) - lowest - costs.move_row
      if saved > best.saving { best = Span { start: lowest_at, end, saving: saved } }
      mended += end - start
    })

    spoiled += spoils.count_ones()
  }

  if best.saving > 0 { best } else { none }
}

// The cost of drawing a span's wrong cells, less the cost of copying the span and then drawing the
// cells that are still wrong.
spec fn saving(wrong_there: [u64], wrong: [u64], costs: Costs, start: Int, end: Int) -> Int {
  gain_before(wrong_there, wrong, costs, end)
    - gain_before(wrong_there, wrong, costs, start)
    - costs.move_row
}

spec fn gain_before(wrong_there: [u64], wrong: [u64], costs: Costs, end: Int) -> Int {
  if end <= 0 { return 0 }
  at = end - 1
  by_drawing = if has(wrong, at) { Int(costs.draw_cell) } else { 0 }
  by_moving = Int(costs.move_cell) + if has(wrong_there, at) { Int(costs.draw_cell) } else { 0 }
  gain_before(wrong_there, wrong, costs, at) + by_drawing - by_moving
}
