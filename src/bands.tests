import ./cells { Cell, Pen }
import ./moves { Span }
import ./ordering { Move, safe_order }
import ./plain { draw_plainly, noise_font }

const columns = 7

// Where a row comes from, which columns are copied, and which column is painted afterward, if any.
data Job { from: u8, a: u8, b: u8, painted: u8 }

type Jobs = List<Job> where 1 <= it.size <= 12
type Height = Int where 1 <= it <= 14

// Expects two updates, the second of which goes backward, to do what a pixel at a time would.
fn expect_plain_pixels(jobs: [Job], top: Size, height: Height, round_size: RoundSize) {
  font = noise_font(5, height)
  stride = columns * font.width + 2
  var painter = Painter.new(font), moves = List<Move>()
  painted = [Cell.new('a', Pen {})]
  for at, Job { from, a, b, painted: column } in jobs {
    span = Span {
      start: min(a % columns, b % columns),
      end: max(a % columns, b % columns) + 1,
      saving: 1,
    }

    if from % jobs.size != at {
      moves.push(Move { from: top + from % jobs.size, to: top + at, span })
    }

    if column < columns {
      painter.queue(painted, (top + at) * height * stride + column * font.width)
    }
  }

  shifts = safe_order(moves, top + jobs.size).map(move => Shift {
    from: move.from,
    to: move.to,
    left: move.span.start * font.width,
    width: (move.span.end - move.span.start) * font.width,
  })

  // The last line has no padding.
  var pixels = List.filled_by((top + jobs.size) * height * stride - 2, at => u32(at))
  var expected = copy pixels, bands = Bands.with_sizes(0, round_size)
  for _ in 0..2 {
    bands.run(shifts, painter, top, top + jobs.size, edit pixels, stride)
    for Shift { from, to, left, width } in shifts {
      for y in 0..height {
        for x in left..left + width {
          expected[(to * height + y) * stride + x] = expected[(from * height + y) * stride + x]
        }
      }
    }

    for at, job in jobs {
      corner = (top + at) * height * stride + job.painted * font.width
      if job.painted < columns { draw_plainly(font, painted, edit expected[corner..], stride) }
    }

    expect pixels == expected
  }
}

test "a scroll of any distance is copied as the plain version copies it" {
  (rows, distance) = (each(5, 11), each(-6, -3, -1, 1, 2, 4, 6))
  jobs = List.filled_by(rows, row => Job {
    from: u8(if 0 <= row + distance < rows { row + distance } else { row }),
    a: u8(row % 2),
    b: u8(6 - row % 3),
    painted: u8(row),
  })

  expect_plain_pixels(jobs, 1, 10, each(1, 900, 100_000))
}

test "any shifts are copied as the plain version copies them" (
  jobs: Jobs,
  is_at_top: Bool,
  height: Height,
  round_size: u16,
) {
  expect_plain_pixels(jobs, if is_at_top { 0 } else { 2 }, height, 1 + round_size % 2000)
}
