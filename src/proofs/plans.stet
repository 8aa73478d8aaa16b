part of plans

proof fn chunk_is_set(sets: [u64], number: Int, words: Int) {
  require 0 <= number * words <= number * words + words <= sets.size
  claim set_at(sets, number, words) == sets[number * words..number * words + words]
}

// A set that has all the differences from `left` up to `right` counts those, and no more than the
// others.
proof fn count_marks(
  set: [u64],
  a: [Cell],
  b: [Cell],
  left: Int,
  right: Int,
  start: Int,
  end: Int,
) {
  require marks(set, a, b, left, right), 0 <= start <= end

  spec count = count_before(set, end) - count_before(set, start)
  claim count <= count_differences(a, b, start, end)
  claim if left <= start and end <= right { count == count_differences(a, b, start, end) }

  decreases end

  if start < end { count_marks(set, a, b, left, right, start, end - 1) }
}

// By the bits, a span saves what it does by the cells, or more if it's past what was compared.
proof fn bits_give_saving(
  frame: Frame,
  from: Int,
  to: Int,
  choice: Choice,
  left: Int,
  right: Int,
  start: Int,
  end: Int,
) {
  require choice.costs == frame.costs
  require marks(choice.wrong, frame.now(to), frame.wanted(to), 0, frame.text_end(from, to))
  require marks(choice.wrong_there, frame.now(from), frame.wanted(to), left, right)
  require 0 <= start <= end <= frame.text_end(from, to)
  claim frame.saving(from, to, start, end) <= choice.saving(start, end)
  claim if left <= start and end <= right {
    frame.saving(from, to, start, end) == choice.saving(start, end)
  }

  count_marks(
    choice.wrong,
    frame.now(to),
    frame.wanted(to),
    0,
    frame.text_end(from, to),
    start,
    end,
  )
  count_marks(choice.wrong_there, frame.now(from), frame.wanted(to), left, right, start, end)
}

proof fn none_saves_more(
  frame: Frame,
  from: Int,
  to: Int,
  choice: Choice,
  left: Int,
  right: Int,
  most: Int,
) {
  require choice.costs == frame.costs
  require marks(choice.wrong, frame.now(to), frame.wanted(to), 0, frame.text_end(from, to))
  require marks(choice.wrong_there, frame.now(from), frame.wanted(to), left, right)
  require frame.text_end(from, to) <= frame.now(to).size,
    choice.saves_at_most(most, 64 * choice.wrong.size)
  claim frame.saves_at_most(from, to, most)

  prove every end in 0..frame.text_end(from, to) + 1 {
    every start in 0..end + 1 { frame.saving(from, to, start, end) <= most }
  } by {
    bits_give_saving(frame, from, to, choice, left, right, start, end)
  }
}
