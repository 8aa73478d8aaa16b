// What an update did, in the form that a report can be made from.
import ./moves { Move }
import ./plans { Plan }
import ./specs/frames { Frame }

// A plan comes with those of its moves that were made, in a safe order.
pub type Outcome = unchanged | redrawn | planned(Plan, List<Move>)

// Whether an update of this frame could have had this outcome.
pub spec fn Outcome.is_for(self, frame: Frame) -> Bool {
  has_cells = frame.grid.columns > 0 and frame.grid.rows() > 0
  match self {
    :unchanged => not has_cells
      or every row in 0..frame.grid.rows() { frame.now(row) == frame.wanted(row) }
    :redrawn => has_cells and frame.shown.is_empty()
    :planned(plan, moves) => plan.frame == frame and plan.is_followed_by(moves)
  }
}

pub spec fn Outcome.rows_moved(self) -> Int {
  if self is :planned(_, moves) { moves.size } else { 0 }
}
