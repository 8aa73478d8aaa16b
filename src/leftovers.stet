// The cells that are still wrong once some of a plan's moves have been made. An update draws those,
// and a report sends them.
import ./column_sets { words_for }
import ./moves { Move }
import ./plans { Plan }

pub type Leftovers {
  pub readonly plan: read Plan,
  pub readonly moves: [Move],
  // The move into each row, or nothing if there are no moves.
  by_target: List<Move?>,
}
  claim every move in @moves {
    @plan.moves.has(move) and move.to < @by_target.size and @by_target[move.to] == move
  }
  claim every row, slot in @by_target {
    if slot is some(move) { move.to == row and @moves.has(move) }
  }

pub fn Leftovers.after(plan: Plan, moves: [Move], rows: Size) -> Leftovers {
  proved require plan.is_followed_by(moves)
  claim identical(result.plan, plan) and result.moves == moves

  var by_target = List<Move?>.filled(if moves.is_empty() { 0 } else { rows }, none)
  for move in moves { by_target[move.to] = move }
  Leftovers { plan, moves, by_target }
}

pub inline fn Leftovers.move_into(self, row: Size) -> Move? {
  claim if result is some(move) { move.to == row and @moves.has(move) }
  claim every move in @moves {
    if move.to == row { result == move }
  }

  @by_target.get(row) else none
}

// Sets `set` to the columns in which a changed row is still wrong.
pub inline fn Leftovers.mark(self, row: Size, edit set: [u64]) {
  proved require set.size == words_for(@plan.frame.grid.columns)
  proved require any change in @plan.changes { change.row == row }
  claim @plan.frame.marks_after(set, row, @move_into(row))

  @plan.mark_wrong(row, @move_into(row), edit set)
}
