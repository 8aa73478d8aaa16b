// Guesses where a row was on the last frame. A guess is always checked cell by cell, so a hash
// collision can cost time but can't spoil the picture.
//
// Rows are hashed in bands of columns and not as a whole, so that a row is still recognized if it
// was edited as it moved, or if only one pane of a split screen scrolled.
import masks
import ./cells { Cell }
import ./lines { Line }

const bands = 32

// How many rows up and down a search looks. That's all of any real screen, and it keeps the time
// for a very tall grid from growing with the square of its height.
const reach = 1024

// More than the rows that are within reach.
const places = 4 * reach

// More than any count of bands, so that a score can hold one count above another.
const tier = 2 * bands

// No row scores more than this unless it has something to copy.
const useless = tier * tier - 1

// `with_text` has a bit for each band that starts before the row's blank end, and `all_text` for
// each that has none of that end.
pub type Signature { hashes: [u32; bands] = [0; bands], with_text: u32 = 0, all_text: u32 = 0 }

pub fn signature_of(line: Line) -> Signature {
  var signature = Signature {}
  rehash(edit signature, line, 0, line.cells.size)
  set_text_end(edit signature, line.cells.size, line.text_end())
  signature
}

// Records the column at which the row's blank end starts.
pub inline fn set_text_end(edit signature: Signature, columns: Size, text_end: Size) {
  (whole, started) = bands_of(columns, text_end, text_end)
  signature.with_text = first_bands(started)
  signature.all_text = first_bands(if text_end == columns { started } else { whole })
}

inline fn first_bands(count: Size) -> u32 { u32((1 << count) - 1) }

// Hashes again each band that has any of the columns from `start` up to `end`.
pub fn rehash(edit signature: Signature, line: Line, start: Size, end: Size) {
  (first, last) = bands_of(line.cells.size, start, end)
  size = band_size(line.cells.size)
  for band in first..last {
    (left, right) = (band * size, min((band + 1) * size, line.cells.size))
    repeats = band > first and left - size >= line.used and right - left == size
    signature.hashes[band] = if repeats {
      signature.hashes[band - 1]
    } else {
      hash_of(line.cells[left..right])
    }
  }
}

// Takes from another row's signature each band that has any of the columns from `start` up to
// `end`.
pub inline fn borrow_bands(
  edit signature: Signature,
  other: Signature,
  columns: Size,
  start: Size,
  end: Size,
) {
  (first, last) = bands_of(columns, start, end)
  for band in 0..bands {
    signature.hashes[band] = if (u32(band) >= u32(first)) & (u32(band) < u32(last)) {
      other.hashes[band]
    } else {
      signature.hashes[band]
    }
  }
}

// Widens a range of columns to whole bands.
pub inline fn whole_bands(columns: Size, start: Size, end: Size) -> (Size, Size) {
  (first, last) = bands_of(columns, start, end)
  (first * band_size(columns), min(last * band_size(columns), columns))
}

inline fn band_size(columns: Size) -> Size { max(1, columns.ceil_div(bands)) }

inline fn bands_of(columns: Size, start: Size, end: Size) -> (Size, Size) {
  (start / band_size(columns), end.ceil_div(band_size(columns)))
}

inline fn hash_of(cells: [Cell]) -> u32 {
  var hash: u64 = 0
  for cell in cells {
    word = cell.shape +% cell.colors *% 0xd6e8_feb8_6659_fd93
    hash = (hash.rotate_left(29) ^ word) *% 0x9e37_79b9_7f4a_7c15
  }

  u32(hash >> 32)
}

// Returns the row of `shown` from which the most of the bands that `row` lacks could be copied, or
// none if no row has any. A tie goes to the row that has more of the other bands, and then to
// `expected`, so that repeated lines move along with their neighbors.
pub simd fn likely_source(
  shown: [Signature],
  row: Size,
  wanted: Signature,
  expected: Int,
) -> Size? {
  require row < shown.size
  claim if result is some(from) { from < shown.size and from != row }

  lacking = ~matches(shown[row], wanted) & wanted.with_text
  if lacking == 0 { return none }

  var best: Size? = none, best_score = useless, best_bands: u32 = 0
  if 0 <= expected < shown.size {
    found = matches(shown[expected], wanted)
    if found == u32.max_value() { return expected }
    best_bands = found & shown[expected].with_text
    if (best_bands & lacking) != 0 {
      (best, best_score) = (expected, score(shown[expected], wanted, found, lacking))
    }
  }

  first = max(0, row - reach)
  nearby = shown[first..min(shown.size, row + reach + 1)]

  // If that row has every band that's lacking, so must a better one, and one band rules out most.
  if (best_bands & lacking) == lacking {
    band = lacking.trailing_zeros()
    if nearby.count(other => other.hashes[band] == wanted.hashes[band])
        == Int((expected - row).abs() <= reach) {
      return best
    }
  }

  // Most rows have too few of the lacking bands to be worth scoring.
  fewest = max(1, (best_bands & lacking).count_ones())

  // A rank is a score and then how early the row comes, so that finding the best takes no branch.
  var best_rank = 0
  for at, candidate in nearby {
    found = matches(candidate, wanted)
    if (found & candidate.with_text & lacking).count_ones() < fewest { continue }
    if found == u32.max_value() { return first + at }
    best_rank = max(best_rank, score(candidate, wanted, found, lacking) * places + places - 1 - at)
  }

  if best_rank / places > best_score { first + places - 1 - best_rank % places } else { best }
}

// A bit for each band in which two signatures agree.
inline fn matches(a: Signature, b: Signature) -> u32 {
  masks.bitmask_x32(band => a.hashes[band] == b.hashes[band])
}

// A blank end is never copied, so a match in either row's only breaks a tie. One band of text
// counts for more than all of those, and one that the row lacks for more than all of the others.
// That's halved if a blank end starts in it, since the blanks may be all that the row lacks there.
inline fn score(candidate: Signature, wanted: Signature, found: u32, lacking: u32) -> Int {
  claim result >= 0 and if (found & lacking) == 0 { result <= useless }

  text = found & candidate.with_text & wanted.with_text
  mended = text & lacking
  halves = mended.count_ones() + (mended & candidate.all_text & wanted.all_text).count_ones()
  (halves * tier + text.count_ones()) * tier + found.count_ones()
}
