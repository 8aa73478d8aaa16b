// One row of a grid. Nothing else changes a row's cells, so this is where wide characters are kept
// in one piece.
import ./cells { Cell, Pen, are_halves }

pub type Line { pub readonly cells: List<Cell> }
  // Each half of a wide character has its other half beside it.
  claim every at in 0..@cells.size { is_complete(@cells, at) }

pub spec fn is_complete(row: [Cell], at: Int) -> Bool {
  if not 0 <= at < row.size { return false }
  match row[at].part() {
    :whole => true
    :left_half => at + 1 < row.size and are_halves(row[at], row[at + 1])
    :right_half => at > 0 and are_halves(row[at - 1], row[at])
  }
}

pub fn Line.new(size: Size, pen: Pen) -> Line {
  claim result.cells.size == size

  Line { cells: List.filled(size, Cell.new(' ', pen)) }
}

// Sets the cells from `start` up to `end` to a narrow character.
pub fn Line.fill(edit self, start: Size, end: Size, char: Char, pen: Pen) {
  require start < end <= @cells.size
  claim every at in start..end { @cells[at] == Cell.new(char, pen) }
  claim keeps_the_rest(old @cells, @cells, start, end)

  blank_cut_halves(edit @cells, start, end)
  @cells[start..end].fill(Cell.new(char, pen))
}

pub fn Line.put_wide(edit self, at: Size, char: Char, pen: Pen) {
  require at + 2 <= @cells.size
  claim @cells[at] == Cell.new(char, pen, :left_half)
  claim @cells[at + 1] == Cell.new(char, pen, :right_half)
  claim keeps_the_rest(old @cells, @cells, at, at + 2)

  blank_cut_halves(edit @cells, at, at + 2)
  @cells[at] = Cell.new(char, pen, :left_half)
  @cells[at + 1] = Cell.new(char, pen, :right_half)
}

// Blanks the outer half of a wide character that straddles either end of the range.
fn blank_cut_halves(edit row: [Cell], start: Size, end: Size) {
  require start < end <= row.size

  if start > 0 and row[start - 1].part() is :left_half { row[start - 1] = row[start - 1].blanked() }
  if end < row.size and row[end].part() is :right_half { row[end] = row[end].blanked() }
}

// Outside the range, a cell only changes if it lost its other half, and then it becomes a space.
pub spec fn keeps_the_rest(before: [Cell], after: [Cell], start: Int, end: Int) -> Bool {
  after.size == before.size and every at, cell in before {
    if (at == start - 1 and cell.part() is :left_half)
        or (at == end and cell.part() is :right_half) {
      after[at] == cell.blanked()
    } else {
      start <= at < end or after[at] == cell
    }
  }
}
