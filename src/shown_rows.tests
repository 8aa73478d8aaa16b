import ./cells { Pen }
import ./column_sets { bounds_of }
import ./lines { Line }

test "a change of one cell is found in any column" {
  size = each(1, 15, 16, 17, 64, 70)
  (char, pen) = each(('x', Pen {}), (' ', Pen { foreground: 1 }), (' ', Pen { background: 1 }))
  for column in 0..size {
    var line = Line.new(size, Pen {}), set = List.filled(words_for(size), u64(9))
    line.fill(column, column + 1, char, pen)
    ShownRow.of(RowView.of(Line.new(size, Pen {})))
      .mark_differences(RowView.of(line), 0, size, edit set)
    expect bounds_of(set) == (column, column + 1)
  }
}

test "lines with different tails differ to their ends" {
  var set = [u64(0); 2]
  ShownRow.of(RowView.of(Line.new(70, Pen {})))
    .mark_differences(RowView.of(Line.new(70, Pen { background: 1 })), 0, 70, edit set)
  expect set == [u64.max_value(), 63]
}
