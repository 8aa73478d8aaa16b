part of moves

proof fn gain_step(choice: Choice, at: Int) {
  require at >= 0

  spec step = choice.gain_before(at + 1) - choice.gain_before(at)
  claim if choice.mends(at) {
    step == choice.costs.draw_cell - choice.costs.move_cell
  } else {
    step <= 0
  }
}

proof fn gain_falls(choice: Choice, start: Int, end: Int) {
  require 0 <= start <= end
  require choice.costs.move_cell >= choice.costs.draw_cell
    or every at in start..end { not choice.mends(at) }
  claim every later in start..end + 1 {
    every at in start..later + 1 { choice.gain_before(later) <= choice.gain_before(at) }
  }

  decreases end

  if start < end {
    gain_falls(choice, start, end - 1)
    gain_step(choice, end - 1)
  }
}

proof fn gain_rises(choice: Choice, start: Int, end: Int) {
  require 0 <= start <= end, choice.costs.move_cell < choice.costs.draw_cell
  require every at in start..end { choice.mends(at) }
  claim choice.gain_before(end)
    == choice.gain_before(start) + (end - start) * (choice.costs.draw_cell - choice.costs.move_cell)
  claim every at in start..end + 1 {
    choice.gain_before(start) <= choice.gain_before(at) <= choice.gain_before(end)
  }

  decreases end

  if start < end {
    gain_rises(choice, start, end - 1)
    gain_step(choice, end - 1)
  }
}

proof fn nothing_to_save(choice: Choice, columns: Int) {
  require columns >= 0, choice.costs.move_cell >= choice.costs.draw_cell
  claim choice.saves_at_most(0, columns)

  gain_falls(choice, 0, columns)
}

// A search can pass over the columns that a move wouldn't put right.
proof fn pass_gap(search: Search, choice: Choice, start: Int, end: Int) {
  require 0 <= start <= end, search.has_reached(choice, start)
  require every at in start..end { not choice.mends(at) }
  claim search.has_reached(choice, end)

  gain_falls(choice, start, end)
}

proof fn mended_in_word(choice: Choice, word: Int, end: Int) {
  require 0 <= word < choice.wrong.size, word < choice.wrong_there.size, 0 <= end <= 64

  spec mends = choice.wrong[word] & ~choice.wrong_there[word]
  spec spoils = choice.wrong_there[word] & ~choice.wrong[word]
  claim choice.mended_before(64 * word + end)
    == choice.mended_before(64 * word) + ones_before(mends, end) - ones_before(spoils, end)
  claim every at in 64 * word..64 * word + 64 { choice.mends(at) == has_bit(mends, at - 64 * word) }

  column_sets.count_in_word(choice.wrong, word, end)
  column_sets.count_in_word(choice.wrong_there, word, end)
}
