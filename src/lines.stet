// One row of a grid. Nothing else changes a row's cells, so this is where wide characters are kept
// in one piece.

part proofs/lines

import unicode
import ./cells { Cell, Pen, are_halves }
import ./tails { Tail, is_text_end, text_end_of }

pub type Line { pub readonly cells: List<Cell>, pub readonly tail: Tail }
  // Each half of a wide character has its other half beside it.
  claim every at in 0..@cells.size { is_complete(@cells, at) }
  claim @tail.ends(@cells) and @tail.cell.part() is :whole
  // The cursor is no part of the text.
  claim every cell in @cells { cell.cursor() is none }

// How many cells are filled at once.
const block = 8

pub spec fn is_complete(row: [Cell], at: Int) -> Bool {
  if not 0 <= at < row.size { return false }
  match row[at].part() {
    :whole => true
    :left_half => at + 1 < row.size and are_halves(row[at], row[at + 1])
    :right_half => at > 0 and are_halves(row[at - 1], row[at])
  }
}

pub fn Line.new(size: Size, pen: Pen) -> Line {
  claim result.cells.size == size

  tail = Tail.of_spaces(pen)
  Line { cells: List.filled(size, tail.cell), tail }
}

pub fn Line.text_end(self) -> Size {
  claim is_text_end(@cells, result)

  text_end_of(@cells, @tail)
}

pub fn Line.put(edit self, at: Size, char: Char, pen: Pen) {
  require at < @cells.size
  claim @cells[at] == Cell.new(char, pen)
  claim keeps_the_rest(old @cells, @cells, at, at + 1)

  blank_cut_halves(edit @cells, at, at + 1)
  @cells[at] = Cell.new(char, pen)
  @tail.cut(at + 1)
}

// Sets the cells from `start` up to `end` to a narrow character.
pub fn Line.fill(edit self, start: Size, end: Size, char: Char, pen: Pen) {
  require start < end <= @cells.size
  claim every at in start..end { @cells[at] == Cell.new(char, pen) }
  claim keeps_the_rest(old @cells, @cells, start, end)

  cell = Cell.new(char, pen)
  blank_cut_halves(edit @cells, start, end)
  if cell == @tail.cell and end >= @tail.start {
    if start < @tail.start {
      fill_cells(edit @cells[start..@tail.start], cell)
      @tail.start = start
    }
  } else {
    fill_cells(edit @cells[start..end], cell)
    if end == @cells.size { @tail = Tail { start, cell } } else { @tail.cut(end) }
  }
}

simd fn fill_cells(edit row: [Cell], cell: Cell) {
  claim every at in 0..row.size { row[at] == cell }

  if row.size < block {
    for edit other in row { other = cell }
    return
  }

  // The last block overlaps the one before it.
  for at in 0..row.size by block {
    start = min(at, row.size - block)
    edit part = row[start..start + block]
    for k in 0..block { part[k] = cell }
  }
}

pub fn Line.put_wide(edit self, at: Size, char: Char, pen: Pen) {
  require at + 2 <= @cells.size
  claim @cells[at] == Cell.new(char, pen, :left_half)
  claim @cells[at + 1] == Cell.new(char, pen, :right_half)
  claim keeps_the_rest(old @cells, @cells, at, at + 2)

  blank_cut_halves(edit @cells, at, at + 2)
  @cells[at] = Cell.new(char, pen, :left_half)
  @cells[at + 1] = Cell.new(char, pen, :right_half)
  @tail.cut(at + 2)
}

// Writes as much of `text` as fits, and returns the column after it and how many bytes that was.
pub fn Line.write(edit self, start: Size, text: Str, pen: Pen) -> (Size, Size) {
  require start <= @cells.size
  spec room = old @cells.size - start
  claim result.1 == fitting_end(text.bytes, 0, room)
  claim start <= result.0 <= @cells.size
    and @cells[start..result.0] == cells_of(text.bytes, 0, room, pen)
  claim if result.0 == start {
    @cells == old @cells
  } else {
    keeps_the_rest(old @cells, @cells, start, result.0)
  }

  (count, size) = write_cells(edit @cells[start..], text, Cell.new('\0', pen))
  if count > 0 {
    blank_cut_halves(edit @cells, start, start + count)
    @tail.cut(start + count)
  }

  (start + count, size)
}

// Where the first character from `at` on is that doesn't fit in `room` cells, or else the end.
//
// Every real text is within this size, but a proof's needn't be. The prover infers the limit here,
// but not in a caller's release, so each spec or lemma that decodes a text has to state it.
pub spec fn fitting_end(text: [u8], at: Size, room: Int) -> Int {
  require text.size <= Size.max_items()
  decreases text.size - at

  (char, size) = text.decode_char(at) else return at
  width = unicode.char_width(char)
  if width > room { at } else { fitting_end(text, at + size, room - width) }
}

// The cells of the characters before that.
pub spec fn cells_of(text: [u8], at: Size, room: Int, pen: Pen) -> [Cell] {
  require text.size <= Size.max_items()
  decreases text.size - at

  (char, size) = text.decode_char(at) else return []
  width = unicode.char_width(char)
  if width > room {
    []
  } else {
    cells_for(char, pen) + cells_of(text, at + size, room - width, pen)
  }
}

spec fn cells_for(char: Char, pen: Pen) -> [Cell] {
  match unicode.char_width(char) {
    0 => []
    1 => [Cell.new(char, pen)]
    else => [Cell.new(char, pen, :left_half), Cell.new(char, pen, :right_half)]
  }
}

// Returns how many cells and how many bytes were written.
simd fn write_cells(edit row: [Cell], text: [u8], empty: Cell) -> (Size, Size) {
  proved require empty.is_empty()
  claim is_written_up_to(old row, row, result.0)
  claim row[..result.0] == cells_of(text, 0, row.size, empty.pen())
  claim result.1 == fitting_end(text, 0, row.size)

  fitting = min(text.size, row.size)
  var at = if fitting >= 16 {
    write_ascii<16>(edit row[..fitting], text[..fitting], empty)
  } else if fitting >= 8 {
    write_ascii<8>(edit row[..fitting], text[..fitting], empty)
  } else {
    0
  }

  proof ascii_is_written(row[..at], text, row.size, empty.pen())
  var column = at
  while at < text.size {
    // The prover finds this by itself, but it's why no wide character is left in half.
    invariant is_written_up_to(old row, row, column)
    invariant starts_text(row[..column], text, at, row.size, empty.pen())

    proof one_more_char(row[..column], text, at, row.size, empty.pen())
    if ' ' <= text[at] <= '~' {
      if column == row.size { break }
      row[column] = empty.with_char(Char(text[at]))
      (column, at) = (column + 1, at + 1)
      continue
    }

    (char, size) = text.decode_char(at) else panic("the text is UTF-8")
    width = unicode.char_width(char)
    if column + width > row.size { break }
    if width == 1 { row[column] = empty.with_char(char) }
    if width == 2 {
      row[column] = empty.with_char(char, :left_half)
      row[column + 1] = empty.with_char(char, :right_half)
    }

    (column, at) = (column + width, at + size)
  }

  (column, at)
}

// Only the first `count` cells have changed, and they hold whole characters.
spec fn is_written_up_to(before: [Cell], after: [Cell], count: Int) -> Bool {
  0 <= count <= after.size
    and after.size == before.size
    and (every at in 0..count { is_complete(after, at) and after[at].cursor() is none })
    and (count == 0 or after[count - 1].part() is not :left_half)
    and every at in count..after.size { after[at] == before[at] }
}

// Printable ASCII takes a cell for each byte. Writes it `size` bytes at a time, until a block has
// anything else, and returns how far that was. The last block overlaps the one before it.
inline fn write_ascii<size>(edit row: [Cell], text: [u8], empty: Cell) -> Size {
  require row.size == text.size, size == 8 or size == 16, size <= text.size
  proved require empty.is_empty()
  claim result <= row.size and every at in result..row.size { row[at] == (old row)[at] }
  claim has_ascii(row, text, result, empty.pen())

  for at in 0..text.size by size {
    start = min(at, text.size - size)
    bytes = text[start..start + size]
    if not (are_printable(bytes[..8]) & are_printable(bytes[size - 8..])) { return at }
    edit part = row[start..start + size]
    for k in 0..size { part[k] = empty.with_char(Char(bytes[k])) }
  }

  text.size
}

// Whether each of eight bytes is from 0x20 to 0x7e. Below that the subtraction sets a byte's top
// bit, and above it the addition or the byte itself has it.
inline fn are_printable(text: [u8]) -> Bool {
  require text.size == 8
  claim if result {
    every k in 0..8 { ' ' <= text[k] <= '~' }
  }

  bytes = text.load_le64(0)
  ones: u64 = 0x0101_0101_0101_0101
  ((bytes | (bytes +% ones) | (bytes -% 0x20 * ones)) & (0x80 * ones)) == 0
}

// Blanks the outer half of a wide character that straddles either end of the range.
fn blank_cut_halves(edit row: [Cell], start: Size, end: Size) {
  require start < end <= row.size

  if start > 0 and row[start - 1].part() is :left_half { row[start - 1] = row[start - 1].blanked() }
  if end < row.size and row[end].part() is :right_half { row[end] = row[end].blanked() }
}

// Outside the range, a cell only changes if it lost its other half, and then it becomes a space.
pub spec fn keeps_the_rest(before: [Cell], after: [Cell], start: Int, end: Int) -> Bool {
  after.size == before.size and every at, cell in before {
    if (at == start - 1 and cell.part() is :left_half)
        or (at == end and cell.part() is :right_half) {
      after[at] == cell.blanked()
    } else {
      start <= at < end or after[at] == cell
    }
  }
}
