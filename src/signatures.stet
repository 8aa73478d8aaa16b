// A short summary of a row, by which it can be recognized once it has moved. The cursor is no part
// of it, so that can't hide where a row came from.
//
// Rows are hashed in bands of columns and not as a whole, so that a row is still recognized if it
// was edited as it moved, or if only one pane of a split screen scrolled.
import masks
import ./cells { Cell }
import ./lines { Line }

const bands = 32

// Some of a row's bands, with a bit for each.
pub type BandSet = u32

pub const every_band: BandSet = u32.max_value()

pub type Signature {
  pub readonly hashes: [u32; bands] = [0; bands],
  // The bands that start before the row's blank end.
  pub readonly with_text: BandSet = 0,
  // The bands that have none of that end.
  pub readonly all_text: BandSet = 0,
}

pub fn Signature.of(line: Line) -> Signature { Signature {}.after_edit(line, 0, line.cells.size) }

// The signature of a line that differs from this one's row only from `start` up to `end`.
pub inline fn Signature.after_edit(self, line: Line, start: Size, end: Size) -> Signature {
  var signature = self
  signature.rehash(line, start, end)
  signature.set_text_end(line)
  signature
}

// The same, but quicker if the line has moved from the row whose signature is `source`, since only
// the bands in which the two differ are hashed. `differences_in` is called once, with a range that
// includes `start` up to `end`, and returns the bounds of their differences in that range.
pub inline fn Signature.after_move(
  self,
  source: Signature,
  line: Line,
  start: Size,
  end: Size,
  differences_in: fn(Size, Size) -> (Size, Size)?,
) -> Signature {
  (first, last) = bands_of(line.cells.size, start, end)
  size = band_size(line.cells.size)
  differences = differences_in(first * size, min(last * size, line.cells.size))

  var signature = self
  signature.borrow_bands(source, first, last)
  if differences is some((left, right)) { signature.rehash(line, left, right) }
  signature.set_text_end(line)
  signature
}

// The bands in which two signatures agree.
pub inline fn Signature.matches(self, other: Signature) -> BandSet {
  masks.bitmask_x32(band => @hashes[band] == other.hashes[band])
}

// Hashes again each band that has any of the columns from `start` up to `end`.
fn Signature.rehash(edit self, line: Line, start: Size, end: Size) {
  (first, last) = bands_of(line.cells.size, start, end)
  size = band_size(line.cells.size)
  for band in first..last {
    (left, right) = (band * size, min((band + 1) * size, line.cells.size))
    repeats = band > first and left - size >= line.tail.start and right - left == size
    @hashes[band] = if repeats { @hashes[band - 1] } else { hash_of(line.cells[left..right]) }
  }
}

// Takes the hashes of the bands from `first` up to `last` from another signature.
inline fn Signature.borrow_bands(edit self, other: Signature, first: Size, last: Size) {
  for band in 0..bands {
    is_borrowed = (u32(band) >= u32(first)) & (u32(band) < u32(last))
    @hashes[band] = if is_borrowed { other.hashes[band] } else { @hashes[band] }
  }
}

// Records where a line's blank end starts.
inline fn Signature.set_text_end(edit self, line: Line) {
  (columns, text_end) = (line.cells.size, line.text_end())
  (whole, started) = bands_of(columns, text_end, text_end)
  @with_text = first_bands(started)
  @all_text = first_bands(if text_end == columns { started } else { whole })
}

inline fn first_bands(count: Size) -> BandSet { u32((1 << count) - 1) }
inline fn band_size(columns: Size) -> Size { max(1, columns.ceil_div(bands)) }

// The first band that has any of the columns from `start` up to `end`, and the one after the last.
inline fn bands_of(columns: Size, start: Size, end: Size) -> (Size, Size) {
  (start / band_size(columns), end.ceil_div(band_size(columns)))
}

inline fn hash_of(cells: [Cell]) -> u32 {
  var hash: u64 = 0
  for cell in cells {
    word = cell.shape +% cell.colors *% 0xd6e8_feb8_6659_fd93
    hash = (hash.rotate_left(29) ^ word) *% 0x9e37_79b9_7f4a_7c15
  }

  u32(hash >> 32)
}
