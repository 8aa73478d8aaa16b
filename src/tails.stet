// The two kinds of end that a row has.
//
// Its tail is only a hint that saves time. It depends on the calls that made the row, so it mustn't
// decide what's moved or drawn. Its blank end depends on nothing but the cells, and is never
// copied. The row's text is what comes before that.
import ./cells { Cell, Pen }

// Every cell of a row from `start` on is `cell`, so nothing has to erase those again or compare
// them. It's usually a space, but `fill` can make it any narrow character. The cells before `start`
// may be equal to it too.
pub data Tail { start: Size, cell: Cell }

pub spec fn Tail.ends(self, row: [Cell]) -> Bool {
  @start <= row.size and every at in @start..row.size { row[at] == @cell }
}

// The tail of a row that's all spaces.
pub inline fn Tail.of_spaces(pen: Pen) -> Tail { Tail { start: 0, cell: Cell.new(' ', pen) } }

// Leaves out the cells before `end`, since some of them have changed.
pub inline fn Tail.cut(edit self, end: Size) { @start = max(@start, end) }

// A column from which two rows of this size are sure to be equal, given their tails.
pub inline fn Tail.shared_from(self, other: Tail, columns: Size) -> Size {
  if @cell == other.cell { max(@start, other.start) } else { columns }
}

// Whether a row's blank end starts at this column. That's the longest run of one-cell spaces, all
// in one pen, that ends the row, whether or not a cursor is over it. It may be empty.
pub spec fn is_text_end(row: [Cell], column: Int) -> Bool {
  is_blank_from(row, column) and not is_blank_from(row, column - 1)
}

pub spec fn is_blank_from(row: [Cell], column: Int) -> Bool {
  0 <= column <= row.size and every at in column..row.size {
    row[at].without_cursor() == Cell.new(' ', row[row.size - 1].pen())
  }
}

// Where a row's blank end starts. The cells of its tail are all equal, so they aren't searched.
pub fn text_end_of(row: [Cell], tail: Tail) -> Size {
  proved require tail.ends(row)
  claim is_text_end(row, result)

  last = row.last()?.without_cursor() else return 0
  if last != last.blanked() { return row.size }
  before = row[..tail.start].find_last_where(cell => cell.without_cursor() != last) else return 0
  before + 1
}
