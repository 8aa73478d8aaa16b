// A screen's record of what one row of its framebuffer shows.
import masks
import ./cells { Cell }
import ./column_sets { add_block, add_if, has, keep_only, words_for }
import ./tails { Tail, is_text_end, text_end_of }
import ./views { RowView, View, row_with_cursor }

// How many cells are compared at once.
const block = 16

pub type ShownRow { pub readonly cells: List<Cell>, tail: Tail }
  claim @tail.ends(@cells)

pub spec fn differ_at(a: [Cell], b: [Cell], column: Int) -> Bool {
  0 <= column < a.size and column < b.size and a[column] != b[column]
}

// Whether a set has only columns in which two rows differ, and all of those from `start` up to
// `end`.
pub spec fn marks(set: [u64], a: [Cell], b: [Cell], start: Int, end: Int) -> Bool {
  a.size <= 64 * set.size and every column in 0..64 * set.size {
    if has(set, column) or start <= column < end { has(set, column) == differ_at(a, b, column) }
  }
}

pub fn ShownRow.of(wanted: RowView) -> ShownRow {
  claim result.cells == wanted.cells

  ShownRow { cells: copy wanted.cells, tail: wanted.tail }
}

// Where the row's blank end starts.
pub fn ShownRow.text_end(self) -> Size {
  claim is_text_end(@cells, result)

  text_end_of(@cells, @tail)
}

// Every update asks this of every row, so the cursor's row has a branch of its own.
pub inline fn ShownRow.shows_row(self, view: View, row: Size) -> Bool {
  proved require row < view.grid.rows() and @cells.size == view.grid.columns
  claim result == (@cells == row_with_cursor(view.grid, row))

  if row == view.cursor_row { return are_equal(@cells, view.row(row).cells) }
  @shows(RowView.of(view.grid.line(row)))
}

inline fn ShownRow.shows(self, wanted: RowView) -> Bool {
  proved require @cells.size == wanted.cells.size
  claim result == (@cells == wanted.cells)

  size = min(@tail.shared_from(wanted.tail, @cells.size).round_up(block), @cells.size)
  are_equal(@cells[..size], wanted.cells[..size])
}

// Whether nothing but the cursor has changed in a row, which only differs from `start` up to
// `end`.
pub inline fn ShownRow.is_same_but_for_cursor(
  self,
  wanted: RowView,
  start: Size,
  end: Size,
) -> Bool {
  proved require differ_only_in(@cells, wanted.cells, start, end)
  claim result == are_same_but_for_cursor(@cells, wanted.cells)

  for column in start..end {
    if @cells[column].without_cursor() != wanted.cells[column].without_cursor() { return false }
  }

  true
}

pub spec fn are_same_but_for_cursor(a: [Cell], b: [Cell]) -> Bool {
  a.size == b.size
    and every column in 0..a.size { a[column].without_cursor() == b[column].without_cursor() }
}

// Becomes a record of the wanted row, which only differs from `start` up to `end`.
pub fn ShownRow.catch_up(edit self, wanted: RowView, start: Size, end: Size) {
  proved require differ_only_in(@cells, wanted.cells, start, end)
  claim @cells == wanted.cells

  @cells[start..end].copy_from(wanted.cells[start..end])
  @tail = wanted.tail
}

pub spec fn differ_only_in(a: [Cell], b: [Cell], start: Int, end: Int) -> Bool {
  a.size == b.size and every column in 0..a.size { start <= column < end or a[column] == b[column] }
}

// Sets `set` to the columns from `start` up to `end` in which the wanted row differs from this one.
pub inline fn ShownRow.mark_differences(
  self,
  wanted: RowView,
  start: Size,
  end: Size,
  edit set: [u64],
) {
  require @cells.size == wanted.cells.size, end <= @cells.size, set.size == words_for(@cells.size)
  claim marks(set, @cells, wanted.cells, start, end)

  unsure_end = min(end, @tail.shared_from(wanted.tail, @cells.size))
  size = min(unsure_end.round_up(block), @cells.size)
  mark_cells(@cells[..size], wanted.cells[..size], start, edit set)
  if start > 0 or end < size { keep_only(edit set, start, end) }
}

simd fn mark_cells(a: [Cell], b: [Cell], start: Size, edit set: [u64]) {
  require a.size == b.size
  spec first = start - start % block
  claim every column in 0..64 * set.size {
    has(set, column) == (first <= column and differ_at(a, b, column))
  }

  for edit word in set { word = 0 }
  var at: Size = start - start % block
  while at + block <= a.size {
    invariant at % block == 0 and first <= at

    add_block(edit set, at, differing_cells(a[at..at + block], b[at..at + block]))
    at += block
  }

  for next in at..a.size {
    invariant every column in 0..64 * set.size {
      has(set, column) == (first <= column < next and differ_at(a, b, column))
    }

    add_if(edit set, next, a[next] != b[next])
  }
}

// A bit for each cell of a block that differs.
inline fn differing_cells(a: [Cell], b: [Cell]) -> u16 {
  require a.size == block, b.size == block
  claim every k in 0..block { has_bit(result, k) == (a[k] != b[k]) }

  words = differing_bits(a, b)
  masks.bitmask_x16(k => (words[2 * k] | words[2 * k + 1]) != 0)
}

simd fn are_equal(a: [Cell], b: [Cell]) -> Bool {
  require a.size == b.size
  claim result == (a == b)

  var seen = [u64(0); 2 * block], at: Size = 0
  while at + block <= a.size {
    invariant at <= a.size
    invariant (every k in 0..2 * block { seen[k] == 0 }) == (every k in 0..at { a[k] == b[k] })

    words = differing_bits(a[at..at + block], b[at..at + block])
    for k in 0..2 * block { seen[k] |= words[k] }
    at += block
  }

  var any_bits: u64 = 0
  for k in 0..2 * block { any_bits |= seen[k] }
  any_bits == 0 and (at == a.size or a[at..] == b[at..])
}

// Two words for each cell, in the order that they have in memory, so that no vector is shuffled.
inline fn differing_bits(a: [Cell], b: [Cell]) -> [u64; 2 * block] {
  require a.size == block, b.size == block
  claim every k in 0..block {
    (result[2 * k] == 0 and result[2 * k + 1] == 0) == (a[k] == b[k])
  }

  var left = [u64(0); 2 * block], right = [u64(0); 2 * block]
  for k in 0..block { (left[2 * k], left[2 * k + 1]) = (a[k].shape, a[k].colors) }
  for k in 0..block { (right[2 * k], right[2 * k + 1]) = (b[k].shape, b[k].colors) }
  for k in 0..2 * block { left[k] ^= right[k] }
  left
}
