import ./cells { Pen }

fn row_of(text: Str) -> List<Cell> { text.char_list().map(char => Cell.new(char, Pen {})) }

fn span_of(source: Str, current: Str, wanted: Str) -> Span? {
  costs = Costs { draw_cell: 4, move_cell: 1, move_row: 6 }
  best_span(row_of(source), row_of(current), row_of(wanted), costs)
}

test span_of {
  "abcdef", "uvwxyz", "abcdef" => Span { start: 0, end: 6, saving: 12 }
  " abc  ", " xyz  ", " abc  " => Span { start: 1, end: 4, saving: 3 }  // The blanks stay put.
  "ab?def", "uvwxyz", "abcdef" => Span { start: 0, end: 6, saving: 8 }  // The c is drawn afterward.
  "abc|12", "xyz|34", "abc|34" => Span { start: 0, end: 3, saving: 3 }  // Only one pane scrolled.
  "ab    ", "xy    ", "ab    " => none                                  // A tie goes to drawing.
  "a    f", "x    y", "a    f" => none
  "abcdef", "abcdef", "abcdef" => none
  "", "", ""                   => none
}
