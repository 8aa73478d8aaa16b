import ./moves { Span }
import ./ordering { safe_order }

// The order of the jobs that give each row the contents of `sources[row]`, or paint it if that's
// the row itself.
fn swept(sources: [Size]) -> List<Job> {
  span = Span { start: 0, end: 1, saving: 1 }
  wanted = List.filled_by(sources.size, to => Move { from: sources[to], to, span })
  moves = safe_order(wanted.filter(move => move.from != move.to), sources.size)
  all = List.filled_by(sources.size, row => Job {
    row,
    move: moves.find_where(move => move.to == row).map(at => moves[at]),
    first_stroke: 0,
    last_stroke: 0,
    width: 1,
  })

  in_sweeps(all, moves, sources.size)
}

fn rows_in_order(sources: [Size]) -> List<Size> { swept(sources).map(job => job.row) }

test rows_in_order {
  [2, 3, 4, 3, 4] => [0, 1, 2, 3, 4]
  [0, 0, 1, 2, 3] => [4, 3, 2, 1, 0]
  [4, 3, 2, 2, 1] => [0, 4, 1, 3, 2]  // A zigzag.
}

test "every way to rearrange five rows does each job once, and reads no row that's been written" {
  for number in 0..5.pow(5) {
    var is_written = [false; 5]
    for job in swept(List.filled_by(5, row => Size(number / 5.pow(row) % 5))) {
      expect not is_written[job.row] and not is_written[job.source()]
      is_written[job.row] = true
    }

    expect is_written == [true; 5]
  }
}
