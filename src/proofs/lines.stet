part of lines

// Whether these are the cells of a text's first `at` bytes, all of which fit.
spec fn starts_text(cells: [Cell], text: [u8], at: Size, room: Int, pen: Pen) -> Bool {
  require text.size <= Size.max_items()

  cells + cells_of(text, at, room - cells.size, pen) == cells_of(text, 0, room, pen)
    and fitting_end(text, at, room - cells.size) == fitting_end(text, 0, room)
}

// Whether a text starts with so many printable bytes, and a row with a cell for each.
spec fn has_ascii(row: [Cell], text: [u8], count: Int, pen: Pen) -> Bool {
  count <= min(row.size, text.size) and every at in 0..count {
    ' ' <= text[at] <= '~' and row[at] == Cell.new(Char(text[at]), pen)
  }
}

proof fn one_more_char(cells: [Cell], text: [u8], at: Size, room: Int, pen: Pen) {
  require at < text.size <= Size.max_items(), starts_text(cells, text, at, room, pen)
  claim if ' ' <= text[at] <= '~' {
    text.decode_char(at) == (Char(text[at]), 1) and unicode.char_width(Char(text[at])) == 1
  }

  claim if text.decode_char(at) is some((char, size)) {
    if cells.size + unicode.char_width(char) <= room {
      starts_text(cells + cells_for(char, pen), text, at + size, room, pen)
    } else {
      cells == cells_of(text, 0, room, pen) and at == fitting_end(text, 0, room)
    }
  }
}

proof fn ascii_is_written(cells: [Cell], text: [u8], room: Int, pen: Pen) {
  require text.size <= Size.max_items(), cells.size <= room, has_ascii(cells, text, cells.size, pen)
  claim starts_text(cells, text, cells.size, room, pen)
  decreases cells.size

  if cells.size > 0 {
    last = cells.size - 1
    ascii_is_written(cells[..last], text, room, pen)
    one_more_char(cells[..last], text, last, room, pen)
  }
}
