// Sets of a row's columns, with a bit for each. Rows are compared once to make them, and the rest
// of an update's choices are made from the bits.
import masks

// How many words a set of this many columns has.
pub fn words_for(columns: Size) -> Size { columns.ceil_div(64) }

pub spec fn has(set: [u64], column: Int) -> Bool {
  0 <= column < 64 * set.size and ((set[column / 64] >> (column % 64)) & 1) == 1
}

// The first column of a set and the one after its last, or none if it's empty.
pub inline fn bounds_of(set: [u64]) -> (Size, Size)? {
  first = try set.find_where(word => word != 0)
  last = try set.find_last_where(word => word != 0)
  (first * 64 + set[first].trailing_zeros(), last * 64 + 64 - set[last].leading_zeros())
}

// The bits of one word that stand for the columns from `start` up to `end`.
pub inline fn range_bits(word: Size, start: Int, end: Int) -> u64 {
  bits_below(end - 64 * word) & ~bits_below(start - 64 * word)
}

inline fn bits_below(count: Int) -> u64 {
  if count >= 64 { u64.max_value() } else { (u64(1) << max(count, 0)) - 1 }
}

// Calls `f` with the start and end of each run of bits in a word.
pub inline fn each_run(word: u64, f: fn(Size, Size)) {
  var firsts = word & ~(word <<% 1), lasts = word & ~(word >> 1)
  for _ in 0..firsts.count_ones() {
    f(masks.first_set_bit(firsts), masks.first_set_bit(lasts) + 1)
    (firsts, lasts) = (masks.clear_first_set_bit(firsts), masks.clear_first_set_bit(lasts))
  }
}
