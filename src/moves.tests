import ./cells { Cell, Pen }
import ./column_sets { words_for }
import ./testing/plain_screens { plain_span }

fn row_of(text: Str) -> List<Cell> { text.char_list().map(char => Cell.new(char, Pen {})) }

fn differences(a: [Cell], b: [Cell]) -> List<u64> {
  var set = List.filled(words_for(a.size), u64(0))
  for at in 0..a.size { set[at / 64] |= u64(Int(a[at] != b[at])) << (at % 64) }
  set
}

fn span_between(source: [Cell], current: [Cell], wanted: [Cell], costs: Costs) -> Span? {
  span = best_span(differences(source, wanted), differences(current, wanted), costs)
  expect span == plain_span(source, current, wanted, costs)
  span
}

fn span_of(source: Str, current: Str, wanted: Str) -> Span? {
  costs = Costs { draw_cell: 4, move_cell: 1, move_row: 6 }
  span_between(row_of(source), row_of(current), row_of(wanted), costs)
}

test span_of {
  "abcdef", "uvwxyz", "abcdef" => Span { start: 0, end: 6, saving: 12 }
  " abc  ", " xyz  ", " abc  " => Span { start: 1, end: 4, saving: 3 }  // The blanks stay put.
  "ab?def", "uvwxyz", "abcdef" => Span { start: 0, end: 6, saving: 8 }  // The c is drawn afterward.
  "abc|12", "xyz|34", "abc|34" => Span { start: 0, end: 3, saving: 3 }  // Only one pane scrolled.
  "ab    ", "xy    ", "ab    " => none                                  // A tie goes to drawing.
  "a    f", "x    y", "a    f" => none
  "abcdef", "abcdef", "abcdef" => none
  "", "", ""                   => none
}

type Price = u16 where it <= 6
type Stretches = List<(u8, Bool, Bool)> where it.size <= 8

test "any runs of right and wrong cells give the plain version's span" (
  runs: Stretches,
  draw_cell: Price,
  move_cell: Price,
  move_row: Price,
) {
  var source = Text(), current = Text()
  for (size, is_wrong_there, is_wrong) in runs {
    source.add((if is_wrong_there { "x" } else { "a" }).repeat(size % 40))
    current.add((if is_wrong { "x" } else { "a" }).repeat(size % 40))
  }

  costs = Costs { draw_cell, move_cell, move_row }
  _ = span_between(row_of(source), row_of(current), row_of("a".repeat(source.size)), costs)
}

test "the span in one word is the best" {
  expect best_span([0x0100], [0xf0ff_7e0f], Costs { draw_cell: 4, move_cell: 1, move_row: 2 })
    == Span { start: 0, end: 32, saving: 50 }
}
