// Copies pixels from row to row.
import parallel

// Copies `width` pixels from each line of one row to another, from the pixel `left` of each line.
pub data Shift { from: Size, to: Size, left: Size, width: Size }

// How many rows upward it goes.
pub fn Shift.distance(self) -> Int { @from - @to }

// Returns the distance that more than half of the pixels go, if there is one.
pub fn main_distance(shifts: [Shift]) -> Int? {
  // Pixels that go different distances cancel each other, and only a majority is sure to survive.
  var distance = 0, lead = 0
  for shift in shifts {
    lead += if shift.distance() == distance { shift.width } else { -shift.width }
    if lead < 0 { (distance, lead) = (shift.distance(), -lead) }
  }

  margin =
    shifts.sum(shift => if shift.distance() == distance { shift.width } else { -shift.width })
  if margin > 0 { distance } else { none }
}

// Shifts that all go one distance. They're done a wave at a time, each of that many rows, so that
// no row of a wave is the source of another, and all cores can share them.
pub type Waves {
  distance: Int,
  // The first row that's a target, and the shift into each row from there on.
  top: Size,
  by_row: List<Shift?>,
}

pub fn Waves.of(shifts: [Shift], distance: Int) -> Waves {
  require distance != 0

  chosen = shifts.filter(shift => shift.distance() == distance)
  top = chosen.map(shift => shift.to).min() else 0
  var by_row = List<Shift?>()
  for shift in chosen {
    by_row.grow_to(shift.to - top + 1, none)
    by_row[shift.to - top] = shift
  }

  Waves { distance, top, by_row }
}

// Copies each row's lines from `first_line` up to `last_line`. `height` is a row's.
pub fn Waves.run(
  self,
  first_line: Size,
  last_line: Size,
  height: Size,
  edit pixels: [u32],
  stride: Size,
) {
  (reach, row_size) = (@distance.abs(), height * stride)
  count = @by_row.size.ceil_div(reach)
  for turn in 0..count {
    first = reach * if @distance > 0 { turn } else { count - 1 - turn }
    wave = @by_row[first..min(first + reach, @by_row.size)]
    start = (@top + first) * row_size
    end = min(start + wave.size * row_size, pixels.size)
    if @distance > 0 {
      copy_wave(
        wave,
        first_line,
        last_line,
        row_size,
        stride,
        edit pixels[start..end],
        pixels[end..],
        end,
      )
    } else {
      copy_wave(
        wave,
        first_line,
        last_line,
        row_size,
        stride,
        edit pixels[start..end],
        pixels[..start],
        0,
      )
    }
  }
}

// `sources` is the part of the framebuffer from pixel `origin` on.
fn copy_wave(
  wave: [Shift?],
  first_line: Size,
  last_line: Size,
  row_size: Size,
  stride: Size,
  edit targets: [u32],
  sources: [u32],
  origin: Size,
) {
  parallel.each_index(wave.size, at => {
    edit target = targets.chunk_up_to(at, row_size)
    if wave[at] is some(Shift { from, to: _, left, width }) {
      source = sources[from * row_size - origin..]
      for y in first_line..last_line {
        copy_line(source[y * stride + left..][..width], edit target[y * stride + left..][..width])
      }
    }
  })
}

// A line is copied in whole vectors, of which the last overlaps the one before.
const lanes = 16

pub simd fn copy_line(source: [u32], edit target: [u32]) {
  require source.size == target.size

  if source.size < lanes { return target.copy_from(source) }
  for x in 0..source.size by lanes {
    at = min(x, source.size - lanes)
    var vector = [u32(0); lanes]
    for k in 0..lanes { vector[k] = source[at + k] }
    for k in 0..lanes { target[at + k] = vector[k] }
  }
}

// The same within one slice. The two ranges can't overlap.
pub inline fn copy_within(edit pixels: [u32], from: Size, to: Size, width: Size) {
  if from < to {
    copy_line(pixels[..to][from..from + width], edit pixels[to..to + width])
  } else {
    copy_line(pixels[from..from + width], edit pixels[..from][to..to + width])
  }
}
