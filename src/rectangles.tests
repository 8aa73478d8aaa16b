import random { Rng }
import ./column_sets { add_if, words_for }
import ./testing/plain_rectangles { measures_of, plain_rectangles }

fn gathered(cells: [List<Bool>], limit: Limit? = none) -> List<Rectangle> {
  columns = cells.map(row => row.size).max() else 0
  var runs = List<Rectangle>()
  for row, flags in cells {
    var set = List.filled(words_for(columns), u64(0))
    for column, is_sent in flags { add_if(edit set, column, is_sent) }
    add_runs(set, row, edit runs, proof_only(columns))
  }

  gather(runs, columns, limit, proof_only(cells.size))
}

// Rows are separated by slashes, and a # is a cell to send.
fn cells_in(picture: Str) -> List<List<Bool>> {
  picture.split('/').map(row => row.bytes.map(byte => byte == '#'))
}

fn rectangles_in(picture: Str) -> List<(Int, Int, Int, Int)> {
  measures_of(gathered(cells_in(picture)))
}

test rectangles_in {
  "./.#"           => [(1, 1, 1, 1)]  // A short row has nothing more to send.
  ".../..."        => []
  "##.#"           => [(0, 0, 2, 1), (3, 0, 1, 1)]
  ".##/.##/.##"    => [(1, 0, 2, 3)]
  "##./###/##."    => [(0, 0, 2, 1), (0, 1, 3, 1), (0, 2, 2, 1)]  // The columns differ.
  "##/../##"       => [(0, 0, 2, 1), (0, 2, 2, 1)]                // The rows don't touch.
  "..##/#.##/#.##" => [(2, 0, 2, 3), (0, 1, 1, 2)]                // The top edge decides the order.
  "#../.##"        => [(0, 0, 1, 1), (1, 1, 2, 1)]                // A run stays in its row.
}

test "a run goes on from one word of a set to the next" {
  expect rectangles_in(".".repeat(60) + "#".repeat(80)) == [(60, 0, 80, 1)]
  expect rectangles_in("#".repeat(64) + ".#") == [(0, 0, 64, 1), (65, 0, 1, 1)]
}

fn limited(picture: Str, limit: Limit) -> List<(Int, Int, Int, Int)> {
  measures_of(gathered(cells_in(picture), limit))
}

test limited {
  "#.#", 2                 => [(0, 0, 1, 1), (2, 0, 1, 1)]
  "#.#", 1                 => [(0, 0, 3, 1)]
  "#.#.#", 2               => [(0, 0, 5, 1)]  // It starts again, though one join would do.
  "#.#/###", 2             => [(0, 0, 3, 2)]
  "#/./././#/./#", 2       => [(0, 0, 1, 1), (0, 4, 1, 3)]
  "#/./#/./#", 2           => [(0, 0, 1, 3), (0, 4, 1, 1)]                // A tie.
  "###./####/#.../##..", 3 => [(0, 0, 4, 2), (0, 2, 1, 1), (0, 3, 2, 1)]  // Just added cells count.
}

test "a join changes what it would add to join its neighbors" {
  // Rows 0 and 1 would add 2 cells, until row 1 has been joined to the wider row 2.
  expect limited("#.../###./####/..../#.../..../..../#...", 3)
    == [(0, 0, 1, 1), (0, 1, 4, 2), (0, 4, 1, 4)]
}

// Each row is empty, or the one above it with up to two ranges of cells flipped, so runs repeat.
fn any_cells(edit rng: Rng) -> List<List<Bool>> {
  columns = rng.between(1, if rng.below(2) == 0 { 5 } else { 200 })
  var cells = List<List<Bool>>(), row = List.filled(columns, false)
  for _ in 0..rng.between(1, 30) {
    for _ in 0..rng.below(3) {
      (a, b) = (rng.below(columns), rng.below(columns))
      for column in min(a, b)..=max(a, b) { row[column] = not row[column] }
    }

    cells.push(if rng.below(4) == 0 { List.filled(columns, false) } else { row })
  }

  cells
}

test "any cells are gathered as the plain version gathers them" (seed: u64) {
  var rng = random.new(seed)
  cells = any_cells(edit rng)
  expect gathered(cells) == plain_rectangles(cells, none)
  for limit in 1..=cells.size + 1 {
    expect gathered(cells, limit) == plain_rectangles(cells, limit)
  }
}
