import ./moves { Span }

// The moves that give each row the contents of `sources[row]`. Lower rows save more.
fn moves_for(sources: [Size]) -> List<Move> {
  all = List.filled_by(sources.size, to => Move {
    from: sources[to],
    to,
    span: Span { start: 0, end: 1, saving: 1 + to },
  })

  all.filter(move => move.from != move.to)
}

fn targets_in_order(sources: [Size]) -> List<Size> {
  safe_order(moves_for(sources), sources.size).map(move => move.to)
}

test targets_in_order {
  [1, 2, 3, 3] => [0, 1, 2]  // Scrolling up starts at the top.
  [0, 0, 1, 2] => [3, 2, 1]  // Scrolling down starts at the bottom.
  [1, 0]       => [1]
  [1, 2, 3, 0] => [1, 2, 3]
}

// Whether following the sources from this row leads back to it, without passing a row above it.
fn is_top_of_cycle(sources: [Size], row: Size) -> Bool {
  var at = sources[row]
  for _ in sources {
    if at > row { at = sources[at] }
  }

  at == row
}

test "every way to rearrange five rows works, and only loses the least move of each cycle" {
  for number in 0..5.pow(5) {
    sources = List.filled_by(5, row => Size(number / 5.pow(row) % 5))
    var contents = [0, 1, 2, 3, 4]
    for move in safe_order(moves_for(sources), 5) { contents[move.to] = contents[move.from] }
    for row in 0..5 {
      expect contents[row] == if is_top_of_cycle(sources, row) { row } else { sources[row] }
    }
  }
}
