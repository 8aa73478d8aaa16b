// Guesses where each changed row of a grid came from, from the top down.
import ./column_sets { bounds_of, words_for }
import ./matching { likely_source }
import ./shown_rows { ShownRow, marks }
import ./signatures { Signature }
import ./views { View, row_with_cursor }

// A changed row's new signature, and the row that it's likeliest to have come from.
pub data Guess { signature: Signature, from: Size? }

pub type Guesser {
  // How far the last row that's to be moved has come. The next has most likely come as far.
  distance: Int = 0,
  // The columns in which the last guess's source differs from what's wanted of it.
  pub readonly differences: List<u64>,
}

pub inline fn Guesser.new(columns: Size) -> Guesser {
  Guesser { differences: List.filled(words_for(columns), 0) }
}

// Guesses for a row that differs from what's shown only from `start` up to `end`, and compares
// those columns with the source.
pub inline fn Guesser.guess(
  edit self,
  shown: [ShownRow],
  signatures: [Signature],
  view: View,
  row: Size,
  start: Size,
  end: Size,
) -> Guess {
  proved require end <= view.grid.columns
  claim @differences.size == old @differences.size
  claim if result.from is some(from) {
    from != row
      and from < shown.size
      and marks(@differences, shown[from].cells, row_with_cursor(view.grid, row), start, end)
  }

  (wanted, line, expected) = (view.row(row), view.grid.line(row), row + @distance)
  signature = if expected != row and 0 <= expected < signatures.size {
    signatures[row].after_move(signatures[expected], line, start, end, (left, right) => {
      shown[expected].mark_differences(wanted, left, right, edit @differences)
      bounds_of(@differences)
    })
  } else {
    signatures[row].after_edit(line, start, end)
  }

  from = likely_source(signatures, row, signature, expected)

  // The expected row has been compared already.
  if from is some(other) and other != expected {
    shown[other].mark_differences(wanted, start, end, edit @differences)
  }

  Guess { signature, from }
}

// Expects the next row to have come as far as one that's to be moved.
pub inline fn Guesser.follow(edit self, from: Size, to: Size) { @distance = from - to }
