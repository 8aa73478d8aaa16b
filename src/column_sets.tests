fn runs_of(word: u64) -> List<(Size, Size)> {
  var runs = WordRuns.of(word), found = List<(Size, Size)>()
  while runs.next() is some(run) { found.push(run) }
  found
}

test runs_of {
  0                     => []
  0b1101_1100           => [(2, 5), (6, 8)]
  0xc000_0000_0000_0001 => [(0, 1), (62, 64)]
  u64.max_value()       => [(0, 64)]
}

fn runs_in(set: [u64]) -> List<(Size, Size)> {
  var runs = Runs.of(set), found = List<(Size, Size)>()
  while runs.next() is some(run) { found.push(run) }
  found
}

test runs_in {
  []                   => []
  [0, 0b1101_1100]     => [(66, 69), (70, 72)]
  [0xc000_0000_0000_0000, u64.max_value(), 1] => [(62, 129)]
  [u64.max_value(), 2] => [(0, 64), (65, 66)]
  [0, u64.max_value()] => [(64, 128)]
}

test "the bounds of a set are its first and last columns" {
  expect bounds_of([]) is none and bounds_of([0, 0]) is none
  expect bounds_of([0, 6, 0]) == (65, 67)
  expect bounds_of([1, 0, u64(1) << 63]) == (0, 192)
}

test "a range has just its own columns" (a: u8, b: u8) {
  set = List.filled_by(4, word => range_bits(word, a, b))
  for column in 0..256 {
    claim has(set, column) == (a <= column < b)
  }
}
