// Sets of a row's columns, with a bit for each. Rows are compared once to make them, and the rest
// of an update's choices are made from the bits.

part proofs/column_sets

// How many words a set of this many columns has.
pub fn words_for(columns: Size) -> Size { columns.ceil_div(64) }

pub spec fn has(set: [u64], column: Int) -> Bool {
  0 <= column < 64 * set.size and has_bit(set[column / 64], column % 64)
}

// How many of the columns before `end` are in a set.
pub spec fn count_before(set: [u64], end: Int) -> Int {
  if end <= 0 { 0 } else { count_before(set, end - 1) + Int(has(set, end - 1)) }
}

pub inline fn add_if(edit set: [u64], column: Size, is_wanted: Bool) {
  claim every other in 0..64 * set.size {
    has(set, other) == (has(old set, other) or (is_wanted and other == column))
  }

  set[column / 64] |= u64(Int(is_wanted)) << (column % 64)
}

// Adds some of the 16 columns from `start` on.
pub inline fn add_block(edit set: [u64], start: Size, bits: u16) {
  proved require start % 16 == 0
  claim every column in 0..64 * set.size {
    has(set, column)
      == (has(old set, column) or (column < start + 16 and has_bit(bits, column - start)))
  }

  set[start / 64] |= u64(bits) << (start % 64)
}

// Sets `set` to the columns of `inner` from `start` up to `end`, and those of `outer` elsewhere.
pub inline fn splice(outer: [u64], inner: [u64], start: Size, end: Size, edit set: [u64]) {
  claim every column in 0..64 * set.size {
    has(set, column) == if start <= column < end { has(inner, column) } else { has(outer, column) }
  }

  for word in 0..set.size {
    inside = range_bits(word, start, end)
    set[word] = (outer[word] & ~inside) | (inner[word] & inside)
  }
}

// Removes the columns that aren't from `start` up to `end`.
pub inline fn keep_only(edit set: [u64], start: Size, end: Size) {
  claim every column in 0..64 * set.size {
    has(set, column) == (has(old set, column) and start <= column < end)
  }

  for word in 0..set.size { set[word] &= range_bits(word, start, end) }
}

// How many of the columns from `start` up to `end` are in a set.
pub inline fn count_in(set: [u64], start: Size, end: Size) -> Int {
  proved require start <= end <= 64 * set.size
  claim result == count_before(set, end) - count_before(set, start)

  var count = 0
  for word, bits in set {
    invariant count
      == count_before(set, min(end, 64 * word)) - count_before(set, min(start, 64 * word))

    proof count_range_in_word(set, word, start, end, 64)
    proof unfold ones_before(bits & range_bits(word, start, end), 64)
    count += (bits & range_bits(word, start, end)).count_ones()
  }

  count
}

// The first column of a set and the one after its last, or none if it's empty.
pub inline fn bounds_of(set: [u64]) -> (Size, Size)? {
  claim every column in 0..64 * set.size {
    if has(set, column) { result is some((start, end)) and start <= column < end }
  }

  claim if result is some((start, end)) { has(set, start) and has(set, end - 1) }

  first = try set.find_where(word => word != 0)
  last = try set.find_last_where(word => word != 0)
  (first * 64 + set[first].trailing_zeros(), last * 64 + 64 - set[last].leading_zeros())
}

// The bits of one word that stand for the columns from `start` up to `end`.
pub inline fn range_bits(word: Size, start: Int, end: Int) -> u64 {
  claim every k in 0..64 { has_bit(result, k) == (start <= 64 * word + k < end) }

  bits_below(end - 64 * word) & ~bits_below(start - 64 * word)
}

inline fn bits_below(count: Int) -> u64 {
  claim every k in 0..64 { has_bit(result, k) == (k < count) }

  if count >= 64 { u64.max_value() } else { (u64(1) << max(count, 0)) - 1 }
}

// The longest runs of columns in a set, from the left. `done` is where the last one that was taken
// ends.
pub type Runs { pub readonly set: [u64], pub readonly done: Size }
  claim @done <= 64 * @set.size

pub inline fn Runs.of(set: [u64]) -> Runs {
  claim result.set == set and result.done == 0

  Runs { set, done: 0 }
}

// Returns the start and end of the next run.
pub inline fn Runs.next(edit self) -> (Size, Size)? {
  claim @set == old @set
  claim if result is some((start, end)) {
    old @done <= start < end
      and end == @done
      and not has(@set, end)
      and every column in old @done..end { has(@set, column) == (column >= start) }
  } else {
    @done == old @done and every column in @done..64 * @set.size { not has(@set, column) }
  }

  start = try next_column(@set, @done, true)
  @done = next_column(@set, start, false) else (64 * @set.size)
  (start, @done)
}

// The first column from `start` on that's in a set, or if `is_in` is false, the first that isn't.
inline fn next_column(set: [u64], start: Size, is_in: Bool) -> Size? {
  claim if result is some(found) { start <= found < 64 * set.size and has(set, found) == is_in }
  claim every column in start..(result else (64 * set.size)) { has(set, column) != is_in }

  var from_start = ~bits_below(start % 64)
  for word in start / 64..set.size {
    bits = from_start & if is_in { set[word] } else { ~set[word] }
    if bits != 0 { return 64 * word + bits.trailing_zeros() }
    from_start = u64.max_value()
  }

  none
}

// The runs of bits in a word, from the lowest. `done` is where the last one that was taken ends.
pub type WordRuns { pub readonly word: u64, pub readonly done: Size, rest: u64 }
  claim @done <= 64
  claim every k in 0..64 { has_bit(@rest, k) == (k >= @done and has_bit(@word, k)) }

pub inline fn WordRuns.of(word: u64) -> WordRuns {
  claim result.word == word and result.done == 0

  WordRuns { word, done: 0, rest: word }
}

// Returns the start and end of the next run.
pub inline fn WordRuns.next(edit self) -> (Size, Size)? {
  claim @word == old @word
  claim if result is some((start, end)) {
    old @done <= start < end
      and end == @done
      and every k in old @done..end { has_bit(@word, k) == (k >= start) }
  } else {
    @done == old @done and every k in @done..64 { not has_bit(@word, k) }
  }

  if @rest == 0 { return none }
  proof first_run(@rest)
  start = @rest.trailing_zeros()
  carried = carry_first_run(@rest)
  (@done, @rest) = (carried.trailing_zeros(), @rest & carried)
  (start, @done)
}

// Adding its lowest bit to a word clears its first run, and sets the bit after that.
inline fn carry_first_run(word: u64) -> u64 { word +% (word & (0 -% word)) }

// How many of a word's bits before `end` are set.
pub spec fn ones_before(word: u64, end: Int) -> Int {
  opaque

  require 0 <= end <= 64

  (word & bits_below(end)).count_ones()
}
