// Does an update's copying and painting. One core can't pull pixels through its cache nearly as
// fast as it can work on them, so a large update is shared among cores.
//
// Each core takes a band of rows, and most of a band is still in that core's cache from the last
// update. The work goes in rounds, each of which covers the same few lines of every row. Every
// other update takes the rounds backward, and so starts with the lines that were used last.
//
// A band can't read another's pixels, so it's sent them through the other's outbox, a round ahead.
// That's slow, so a long scroll, most of whose rows would have to be sent, is copied in waves.
import parallel
import ./looks { group_size }
import ./painters { Painter }
import ./shifting { Shift, Waves, copy_line, copy_within, main_distance }

const band_count = 4

pub type RoundSize = Size where it > 0

pub type Bands {
  // Fewer pixels than this aren't worth waking other cores for.
  least_shared: Size = 100_000,
  // About how many pixels a round has. A core only tends to keep its band if its turns are short.
  round_size: RoundSize = 400_000,
  is_backward: Bool = false,
  // For each band, what it's sending in this round, and what it sent in the last.
  outboxes: List<List<u32>> = [],
  sent: List<List<u32>> = [],
}

pub fn Bands.new() -> Bands { Bands {} }

// Tests use this to share small updates.
internal fn Bands.with_sizes(least_shared: Size, round_size: RoundSize) -> Bands {
  Bands { least_shared, round_size }
}

// Does the shifts, which are in a safe order, and then paints what the painter has queued. All of
// that is in the rows from `top` up to `bottom`.
pub fn Bands.run(
  edit self,
  shifts: [Shift],
  painter: Painter,
  top: Size,
  bottom: Size,
  edit pixels: [u32],
  stride: Size,
) {
  height = painter.font.height
  size = (shifts.sum(shift => shift.width) + painter.queued_width()) * height
  if size < @least_shared or bottom - top < 2 {
    for Shift { from, to, left, width } in shifts {
      for y in 0..height {
        pixels.copy_items(
          (from * height + y) * stride + left,
          (to * height + y) * stride + left,
          width,
        )
      }
    }

    for group in 0..painter.groups() { painter.paint(group, edit pixels, 0, stride) }
    return
  }

  band_rows = (bottom - top).ceil_div(band_count)
  layout = Layout { top, band_rows, height, stride }
  far: Int? = if main_distance(shifts) is some(distance) and 3 * distance.abs() > band_rows {
    distance
  } else {
    none
  }

  waves = far.map(distance => Waves.of(shifts, distance))
  routes = Routes.of(shifts, far, layout)
  rounds = size.ceil_div(@round_size).clamp(1, painter.groups())
  most_lines = painter.groups().ceil_div(rounds) * group_size
  @outboxes.grow_to(band_count, [])
  @sent.grow_to(band_count, [])
  for band, width in routes.mail_widths {
    @outboxes[band].grow_to(width * most_lines, 0)
    @sent[band].grow_to(width * most_lines, 0)
  }

  @is_backward = not @is_backward
  band_size = band_rows * height * stride
  has_mail = routes.mail_widths.any(width => width > 0)
  for round in (if has_mail { -1 } else { 0 })..rounds {
    now = groups_in(round, rounds, painter.groups(), @is_backward)
    next = groups_in(round + 1, rounds, painter.groups(), @is_backward)
    if waves is some(copies) and now.first < now.last {
      copies.run(
        now.first * group_size,
        min(now.last * group_size, height),
        height,
        edit pixels,
        stride,
      )
    }

    edit rows = pixels[layout.start_of(top)..min(layout.start_of(bottom), pixels.size)]
    edit outboxes = @outboxes[..]
    sent = @sent[..]
    parallel.each_index(rows.size.ceil_div(band_size), band => {
      edit part = rows.chunk_up_to(band, band_size)
      edit outbox = outboxes[band]
      for group in now.first..now.last {
        shift_group(routes, layout, band, group, group - now.first, sent, edit part)
        painter.paint(group, edit part, layout.start_of(top + band * band_rows), stride)
      }

      for group in next.first..next.last {
        send_group(routes, layout, band, group, group - next.first, part, edit outbox)
      }
    })

    swap(edit @outboxes, edit @sent)
  }
}

// Band 0 starts at the row `top`, and `height` is a row's.
data Layout { top: Size, band_rows: Size, height: Size, stride: Size }

fn Layout.start_of(self, row: Size) -> Size { row * @height * @stride }
fn Layout.lines_in(self, group: Size) -> Size { min(group_size, @height - group * group_size) }

// A shift, with `from` and `to` as pixels of their own bands. If it's mailed, `mail_at` is how
// many pixels of each line the first band sends ahead of these.
data Route {
  from_band: Size,
  from: Size,
  to_band: Size,
  to: Size,
  width: Size,
  is_mailed: Bool,
  mail_at: Size,
}

// `mail_widths` has how many pixels of each line each band sends.
type Routes { all: List<Route>, mail_widths: [Size; band_count] }

// Leaves out the shifts that go as far as the waves do. If there are waves, the rest are all
// mailed, since a wave may overwrite their sources.
fn Routes.of(shifts: [Shift], far: Int?, layout: Layout) -> Routes {
  var routes = Routes { all: [], mail_widths: [0; band_count] }
  for Shift { from, to, left, width } in shifts {
    if from - to == far { continue }
    (from_band, to_band) =
      ((from - layout.top) / layout.band_rows, (to - layout.top) / layout.band_rows)
    is_mailed = from_band != to_band or far is not none
    routes.all.push(Route {
      from_band,
      from: layout.start_of((from - layout.top) % layout.band_rows) + left,
      to_band,
      to: layout.start_of((to - layout.top) % layout.band_rows) + left,
      width,
      is_mailed,
      mail_at: routes.mail_widths[from_band],
    })

    if is_mailed { routes.mail_widths[from_band] += width }
  }

  routes
}

// Where a route's first line is in its outbox, for the `nth` group of a round.
fn Routes.mail_start(self, route: Route, nth: Size) -> Size {
  (nth * @mail_widths[route.from_band] + route.mail_at) * group_size
}

// The groups of lines that a round covers. It has none if it's before the first or after the last.
data Groups { first: Size, last: Size }

fn groups_in(round: Int, rounds: Size, groups: Size, is_backward: Bool) -> Groups {
  if not 0 <= round < rounds { return Groups { first: 0, last: 0 } }
  turn = if is_backward { rounds - 1 - round } else { round }
  Groups { first: turn * groups / rounds, last: (turn + 1) * groups / rounds }
}

fn send_group(
  routes: Routes,
  layout: Layout,
  band: Size,
  group: Size,
  nth: Size,
  pixels: [u32],
  edit outbox: [u32],
) {
  for route in routes.all {
    if route.from_band != band or not route.is_mailed { continue }
    for y in 0..layout.lines_in(group) {
      line = pixels[route.from + (group * group_size + y) * layout.stride..][..route.width]
      copy_line(line, edit outbox[routes.mail_start(route, nth) + y * route.width..][..route.width])
    }
  }
}

fn shift_group(
  routes: Routes,
  layout: Layout,
  band: Size,
  group: Size,
  nth: Size,
  sent: [List<u32>],
  edit pixels: [u32],
) {
  for route in routes.all {
    if route.to_band != band { continue }
    for y in 0..layout.lines_in(group) {
      down = (group * group_size + y) * layout.stride
      if not route.is_mailed {
        copy_within(edit pixels, route.from + down, route.to + down, route.width)
      } else {
        line =
          sent[route.from_band][routes.mail_start(route, nth) + y * route.width..][..route.width]
        copy_line(line, edit pixels[route.to + down..][..route.width])
      }
    }
  }
}
