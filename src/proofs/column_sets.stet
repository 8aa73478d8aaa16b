part of column_sets

proof fn first_run(word: u64) {
  require word != 0

  spec start = word.trailing_zeros()
  spec end = carry_first_run(word).trailing_zeros()
  claim start < end <= 64
  claim every k in 0..64 {
    if k < end { has_bit(word, k) == (k >= start) }
  }

  claim every k in 0..64 {
    has_bit(word & carry_first_run(word), k) == (k >= end and has_bit(word, k))
  }
}

proof fn one_more_bit(word: u64, k: Int) {
  require 0 <= k < 64
  claim ones_before(word, k + 1) == ones_before(word, k) + Int(has_bit(word, k))
}

// Counting the bits of a word counts its columns.
pub proof fn count_in_word(set: [u64], word: Int, end: Int) {
  require 0 <= word < set.size, 0 <= end <= 64
  claim count_before(set, 64 * word + end)
    == count_before(set, 64 * word) + ones_before(set[word], end)
  decreases end

  if end > 0 {
    count_in_word(set, word, end - 1)
    one_more_bit(set[word], end - 1)
  }
}

// The bits that two words share don't change how many more one of them has.
pub proof fn shared_bits_cancel(a: u64, b: u64, end: Int) {
  require 0 <= end <= 64
  claim ones_before(a, end) - ones_before(b, end)
    == ones_before(a & ~b, end) - ones_before(b & ~a, end)
  decreases end

  if end > 0 { shared_bits_cancel(a, b, end - 1) }
}

// A gap from `done` adds nothing to a count, and then a run from `start` adds its length.
pub proof fn count_run(word: u64, done: Int, start: Int, end: Int) {
  require 0 <= done <= end <= 64,
    done <= start,
    every k in done..end { has_bit(word, k) == (k >= start) }
  claim ones_before(word, end) == ones_before(word, done) + max(0, end - start)
  decreases end

  if end > done {
    count_run(word, done, start, end - 1)
    one_more_bit(word, end - 1)
  }
}

proof fn count_range_in_word(set: [u64], word: Size, start: Size, end: Size, bits: Int) {
  require word < set.size, start <= end, 0 <= bits <= 64
  claim ones_before(set[word] & range_bits(word, start, end), bits)
    == count_before(set, min(end, 64 * word + bits))
      - count_before(set, min(start, 64 * word + bits))
      - count_before(set, min(end, 64 * word))
      + count_before(set, min(start, 64 * word))
  decreases bits

  if bits > 0 {
    count_range_in_word(set, word, start, end, bits - 1)
    one_more_bit(set[word] & range_bits(word, start, end), bits - 1)
  }
}
