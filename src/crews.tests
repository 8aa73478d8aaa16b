import ./cells { Cell, Pen }
import ./jobs { in_sweeps }
import ./moves { Span }
import ./ordering { safe_order }
import ./testing/plain { draw_plainly, noise_font }

const columns = 7

// Where a row comes from, which columns are copied, and which column is painted afterward, if any.
data Task { from: u8, a: u8, b: u8, painted: u8 }

type Tasks = List<Task> where 1 <= it.size <= 24
type Height = Int where 1 <= it <= 14

// Expects the pixels that copying and drawing one at a time would leave.
fn expect_plain_pixels(tasks: [Task], height: Height, least_window: Size) {
  font = noise_font(5, height)
  (rows, stride) = (tasks.size, columns * font.width + 2)
  var wanted = List<Move>()
  for to, Task { from, a, b, painted: _ } in tasks {
    span = Span {
      start: min(a % columns, b % columns),
      end: max(a % columns, b % columns) + 1,
      saving: 1,
    }

    if from % rows != to { wanted.push(Move { from: from % rows, to, span }) }
  }

  moves = safe_order(wanted, rows)

  // The last line has no padding.
  var pixels = List.filled_by(rows * height * stride - 2, at => u32(at))
  var expected = copy pixels
  for Move { from, to, span } in moves {
    for y in 0..height {
      for x in span.start * font.width..span.end * font.width {
        expected[(to * height + y) * stride + x] = expected[(from * height + y) * stride + x]
      }
    }
  }

  letters = List.filled(columns, Cell.new('a', Pen {}))
  var painter = Painter.new(font), all = List<Job>()
  for row, task in tasks {
    first_stroke = painter.queued()
    if task.painted < columns {
      painter.queue(letters, task.painted, task.painted + 1)
      draw_plainly(
        font,
        letters[..1],
        edit expected[row * height * stride + task.painted * font.width..],
        stride,
      )
    }

    move = moves.find_where(other => other.to == row).map(at => moves[at])
    all.push(Job { row, move, first_stroke, last_stroke: painter.queued(), width: 1 })
  }

  sharing = Sharing { least_update: 0, least_window }
  run(in_sweeps(all, moves, rows), painter, rows, sharing, edit pixels, stride)
  expect pixels == expected
}

test "a scroll of any distance is copied as the plain version copies it" {
  (rows, distance) = (each(7, 8, 19), each(-9, -3, -1, 1, 2, 7, 8, 12))
  tasks = List.filled_by(rows, row => Task {
    from: u8(if 0 <= row + distance < rows { row + distance } else { row }),
    a: u8(row % 2),
    b: u8(6 - row % 5),
    painted: u8(row % 9),
  })

  expect_plain_pixels(tasks, each(1, 5, 10), 0)
}

test "any moves are copied as the plain version copies them" (
  tasks: Tasks,
  height: Height,
  least_window: u8,
) {
  expect_plain_pixels(tasks + tasks.reversed(), height, least_window % 32)
}
