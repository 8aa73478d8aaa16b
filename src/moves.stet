// Decides whether a row is worth moving, and how much of it.
import ./cells { Cell }

// What each kind of work costs, in any unit. The defaults were measured with 8 by 16 cells in
// ordinary memory, where copying is only a little quicker than drawing. Reading video memory can be
// a hundred times slower, so raise `move_cell` for that.
pub data Costs {
  draw_cell: u16 = 4,
  move_cell: u16 = 3,
  // Paid once for each row that's moved, on top of its cells.
  move_row: u16 = 12,
}

// The columns from `start` up to `end`, and how much less it costs to move them than to draw them.
pub data Span { start: Size, end: Size, saving: Int }

// A row shows `current` and should show `wanted`, and another row shows `source`. Returns the span
// that it saves the most to copy from that row, or none if drawing is at least as cheap.
pub fn best_span(source: [Cell], current: [Cell], wanted: [Cell], costs: Costs) -> Span? {
  require source.size == wanted.size, current.size == wanted.size
  claim if result is some(span) {
    span.start < span.end <= wanted.size
      and span.saving == saving(source, current, wanted, costs, span.start, span.end)
      and span.saving > 0
  }

  claim every end in 0..=wanted.size {
    every start in 0..=end {
      saving(source, current, wanted, costs, start, end) <= (result?.saving else 0)
    }
  }

  // `gain` is what moving the columns so far would save. The best span that ends at a column starts
  // wherever that was lowest.
  var gain = 0, lowest = 0, lowest_at: Size = 0
  var best = Span { start: 0, end: 0, saving: 0 }
  for at in 0..wanted.size {
    invariant gain == gain_before(source, current, wanted, costs, at)
    invariant lowest_at <= at and lowest == gain_before(source, current, wanted, costs, lowest_at)
    invariant every start in 0..=at { lowest <= gain_before(source, current, wanted, costs, start) }
    invariant every end in 0..=at {
      every start in 0..=end {
        saving(source, current, wanted, costs, start, end) <= best.saving
      }
    }

    if current[at] != wanted[at] { gain += costs.draw_cell }
    if source[at] != wanted[at] { gain -= costs.draw_cell }
    gain -= costs.move_cell
    if gain <= lowest { (lowest, lowest_at) = (gain, at + 1) }
    if gain - lowest - costs.move_row > best.saving {
      best = Span { start: lowest_at, end: at + 1, saving: gain - lowest - costs.move_row }
    }
  }

  if best.saving > 0 { best } else { none }
}

// The cost of drawing a span's wrong cells, less the cost of copying the span and then drawing the
// cells that are still wrong.
spec fn saving(
  source: [Cell],
  current: [Cell],
  wanted: [Cell],
  costs: Costs,
  start: Int,
  end: Int,
) -> Int {
  gain_before(source, current, wanted, costs, end)
    - gain_before(source, current, wanted, costs, start)
    - costs.move_row
}

spec fn gain_before(
  source: [Cell],
  current: [Cell],
  wanted: [Cell],
  costs: Costs,
  end: Int,
) -> Int {
  if end <= 0 { return 0 }
  at = end - 1
  by_drawing = if current.get(at) == wanted.get(at) { 0 } else { Int(costs.draw_cell) }
  by_moving = Int(costs.move_cell)
    + if source.get(at) == wanted.get(at) { 0 } else { Int(costs.draw_cell) }
  gain_before(source, current, wanted, costs, at) + by_drawing - by_moving
}
