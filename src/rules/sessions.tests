// Generated runs of frames have the plain version's pixels and work.
import ../moves { Costs }
import ../screens { Work }
import ../testing/edits { Frames, Price, count_differences, ragged_grid, rebuilt }
import ../testing/plain { grid_of }
import ../testing/plain_screens { plain_work }
import ../testing/rigs { Rig, Setup, Writes, cheap_moves, dots }
import ../testing/terminals { Columns, Rows, Terminal }

// Expects each frame to match a full redraw, to take the plain version's work, to cost no more than
// drawing its changes would, and to write nothing if it's repeated.
fn play(frames: Frames, costs: Costs, setup: Setup) {
  text = "abcdefghi/日本jklmn/o日pq本rs/tuvwxyzab/cd/e日本日本/A ~! 123//┼─ Zero"
  var grid = grid_of(text.split('/').list())
  var rig = Rig.showing(grid, costs, setup)
  for edits in frames {
    before = copy grid
    for change in edits { change.apply(edit grid) }
    expected = plain_work(before, grid, costs)
    work = rig.show(grid)
    expect work == expected
    changed = count_differences(before, grid)
    if work.rows_moved == 0 {
      expect work == Work { cells_drawn: changed }
    } else {
      spent = work.cells_drawn * costs.draw_cell
        + work.cells_moved * costs.move_cell
        + work.rows_moved * costs.move_row
      expect spent < changed * costs.draw_cell
    }

    expect rig.writes_for(grid) == Writes {}
  }
}

test "any run of frames keeps the rules" (frames: Frames, setup: Setup) {
  set_time_limit(120s)
  play(frames, cheap_moves, setup)
}

test "any costs keep the rules" (
  frames: Frames,
  draw_cell: Price,
  move_cell: Price,
  move_row: Price,
) {
  play(frames, Costs { draw_cell, move_cell, move_row }, Setup { width: 2 })
}

test "equal grids have the same pixels copied, whichever calls made them" (frames: Frames) {
  var grid = ragged_grid()
  var rig = Rig.showing(grid, cheap_moves, dots)
  var twin = Rig.showing(rebuilt(grid), cheap_moves, dots)
  for edits in frames {
    for change in edits { change.apply(edit grid) }
    expect rig.markers_after(grid) == twin.markers_after(rebuilt(grid))
    expect rig.show(grid) == twin.show(rebuilt(grid))
  }
}

fn play_session(width: Size, height: Size, frames: Int, seed: u64, costs: Costs, setup: Setup) {
  var terminal = Terminal.new(width, height, seed)
  var rig = Rig.showing(terminal.grid, costs, setup)
  for _ in 0..frames {
    before = copy terminal.grid
    terminal.advance()
    expected = plain_work(before, terminal.grid, costs)
    expect rig.show(terminal.grid) == expected
  }
}

test "a session on a wide terminal takes the plain version's work" {
  set_time_limit(120s)
  play_session(each(240, 320), 20, 12, 5, Costs {}, Setup { width: 1, is_shared: true })
}

test "runs of letters are shared among cores at heights that don't divide evenly" {
  set_time_limit(120s)
  setup = Setup { width: 2, height: each(1, 3, 7, 9, 13, 17, 19), has_ascii: true, is_shared: true }
  play_session(24, 11, 6, 5, cheap_moves, Setup { ..setup, has_margin: each(false, true) })
}

test "a session on any terminal takes the plain version's work" (
  width: Columns,
  height: Rows,
  seed: u64,
  is_cheap: Bool,
  has_ascii: Bool,
  is_shared: Bool,
) {
  costs = if is_cheap { cheap_moves } else { Costs {} }
  play_session(width, height, 5, seed, costs, Setup { width: 1, has_ascii, is_shared })
}

test "a session with cells of any size takes the plain version's work" (seed: u64, setup: Setup) {
  set_time_limit(120s)
  play_session(18, 9, 3, seed, cheap_moves, setup)
}
