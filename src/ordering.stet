// Puts moves in an order in which no row is overwritten before it has been copied.
import ./moves { Move }

// Each row may be the target of one move. Moves that form a cycle, as when two rows swap, have no
// safe order, so the one that saves least is left out, and its row has to be drawn.
pub fn safe_order(moves: [Move], rows: Size) -> List<Move> {
  claim are_safe(result)
  claim every move in result { moves.has(move) }

  var queue = Queue.new(moves, rows)
  for row in 0..rows { queue.release_chain(row) }

  // Every move that's left is waiting for another, so they're all in cycles.
  for row in 0..rows {
    if queue.waiting[row] is none { continue }
    dropped = queue.remove(least_in_cycle(queue.waiting, row))
    queue.release_chain(dropped.from)
  }

  queue.order
}

// No move reads a row that it or an earlier one writes, and no two write the same row.
pub spec fn are_safe(moves: [Move]) -> Bool {
  every later in 0..moves.size {
    moves[later].from != moves[later].to and every earlier in 0..later {
      moves[earlier].to != moves[later].from and moves[earlier].to != moves[later].to
    }
  }
}

// `waiting` has the move into each row, and `readers` counts the waiting moves out of each row.
type Queue { moves: [Move], waiting: List<Move?>, readers: List<Int>, order: List<Move> }
  claim @readers.size == @waiting.size and are_safe(@order)
  claim every row, slot in @waiting {
    if slot is some(move) { @moves.has(move) and move.to == row }
  }
  claim every row, count in @readers { count == @waiting.count(slot => reads(slot, row)) }
  claim every move in @order {
    @moves.has(move)
      and move.to < @waiting.size
      and @waiting[move.to] is none
      and @readers[move.to] == 0
  }

spec fn reads(slot: Move?, row: Int) -> Bool { slot is some(move) and move.from == row }

fn Queue.new(moves: [Move], rows: Size) -> Queue {
  var waiting = List<Move?>.filled(rows, none), readers = List.filled(rows, 0)
  for move in moves {
    if waiting[move.to] is not none { panic("a row is the target of two moves") }
    waiting[move.to] = move
    readers[move.from] += 1
  }

  Queue { moves, waiting, readers, order: [] }
}

// Orders the move into a row if nothing needs that row's pixels any more. That may free the row
// that it copies from, and so on.
fn Queue.release_chain(edit self, first_row: Size) {
  var row = first_row
  for _ in 0..@waiting.size {
    if @readers[row] != 0 or @waiting[row] is none { break }
    move = @remove(row)
    @order.push(move)
    row = move.from
  }
}

fn Queue.remove(edit self, row: Size) -> Move {
  move = @waiting[row].take() else panic("only a waiting move is removed")
  @readers[move.from] -= 1
  move
}

// Returns the row whose move saves least, among those in the same cycle as this one's.
fn least_in_cycle(waiting: [Move?], first_row: Size) -> Size {
  var least = waiting[first_row] else panic("the row is in a cycle")
  var row = least.from
  for _ in waiting {
    if row == first_row { break }
    move = waiting[row] else panic("a cycle has no end")
    if move.span.saving < least.span.saving { least = move }
    row = move.from
  }

  least.to
}
