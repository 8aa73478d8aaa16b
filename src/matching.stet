// Guesses where a row was on the last frame. A guess is always checked cell by cell, so a hash
// collision can cost time but can't spoil the picture.
//
// Rows are hashed in bands of columns and not as a whole, so that a row is still recognized if it
// was edited as it moved, or if only one pane of a split screen scrolled.
import ./cells { Cell }

const bands = 32

// How many rows up and down a search looks. That's all of any real screen, and it keeps the time
// for a very tall grid from growing with the square of its height.
const reach = 1024

pub type Signature = [u32; bands]

pub fn signature_of(row: [Cell]) -> Signature {
  var signature = [u32(0); bands]
  band_size = row.size.ceil_div(bands)
  for band in 0..bands {
    var hash: u64 = 0
    for cell in row[min(band * band_size, row.size)..min((band + 1) * band_size, row.size)] {
      word = cell.shape +% cell.colors *% 0xd6e8_feb8_6659_fd93
      hash = (hash.rotate_left(29) ^ word) *% 0x9e37_79b9_7f4a_7c15
    }

    signature[band] = u32(hash >> 32)
  }

  signature
}

// Returns the row of `shown` that has the most of the bands that `row` lacks, or none if no row has
// any. A tie goes to the row that has more of the other bands, and then to `expected`, so that
// repeated lines move along with their neighbors.
pub simd fn likely_source(
  shown: [Signature],
  row: Size,
  wanted: Signature,
  expected: Int,
) -> Size? {
  require row < shown.size

  // One band that the row lacks counts for more than all of the others.
  var weights = [u32(0); bands]
  for band in 0..bands {
    weights[band] = if shown[row][band] != wanted[band] { bands + 1 } else { 1 }
  }

  perfect = score(wanted, wanted, weights)

  var best: Size? = none, best_score: u32 = bands
  if 0 <= expected < shown.size and score(shown[expected], wanted, weights) > best_score {
    (best, best_score) = (expected, score(shown[expected], wanted, weights))
  }

  for candidate in max(0, row - reach)..min(shown.size, row + reach + 1) {
    if best_score == perfect { break }
    points = score(shown[candidate], wanted, weights)
    if points > best_score { (best, best_score) = (candidate, points) }
  }

  best
}

inline fn score(candidate: Signature, wanted: Signature, weights: [u32; bands]) -> u32 {
  var points: u32 = 0
  for band in 0..bands {
    points = points +% if candidate[band] == wanted[band] { weights[band] } else { 0 }
  }

  points
}
