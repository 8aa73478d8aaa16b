// Cuts down a list of slabs, which are rectangles that each lie below the one before.
import ./rectangles { Limit, Rectangle }
import ./specs/coverings { are_slabs, are_within, covers }

// While there are too many slabs, replaces two neighbors by the smallest rectangle that holds both.
// They're the pair for which that adds the fewest cells, and the topmost on a tie.
pub fn at_most(
  slabs: [Rectangle],
  limit: Limit,
  columns: ProofOnly<Size>,
  rows: ProofOnly<Size>,
) -> List<Rectangle> {
  proved require are_slabs(slabs) and are_within(slabs, columns, rows)
  claim result.size <= limit and are_slabs(result) and are_within(result, columns, rows)
  claim every x: Int, y: Int {
    if covers(slabs, x, y) { covers(result, x, y) }
  }

  starts = group_starts(slabs, limit)
  var joined = List<Rectangle>()
  for at, starts_group in starts {
    invariant joined.size == starts[..at].count_of(true)

    if starts_group {
      joined.push(slabs[at])
    } else {
      joined[joined.size - 1] = joined[joined.size - 1].around(slabs[at])
    }
  }

  joined
}

// The slabs from `first` to `last`, which have been joined into `bounds`.
data Group { first: Size, last: Size, bounds: Rectangle }

// Joining the group that starts with the slab `at` to the one above would add so many cells.
data Join { added: Int, at: Size }

// Whether each slab is the first of a group. A search of every pair for every join would take time
// in the square of the rows, so the joins wait in a heap.
fn group_starts(slabs: [Rectangle], limit: Limit) -> List<Bool> {
  claim result.size == slabs.size and result.count_of(true) <= limit

  var starts = List.filled(slabs.size, true), count = slabs.size

  // A group is only kept up to date at its first slab and its last.
  var groups = List.filled_by(slabs.size, at => Group { first: at, last: at, bounds: slabs[at] })
  var joins = Heap<Join>()
  for at in 1..slabs.size { joins.push(join_at(groups, at), is_better) }

  while count > limit {
    invariant starts.size == slabs.size and count == starts.count_of(true)

    join = joins.pop(is_better) else panic("there's a join for each pair of neighbors")

    // If either group has grown since, the heap has a newer join for them.
    if not starts[join.at] or join != join_at(groups, join.at) { continue }
    (above, below) = (groups[join.at - 1], groups[join.at])
    both = Group { first: above.first, last: below.last, bounds: above.bounds.around(below.bounds) }
    (groups[both.first], groups[both.last]) = (both, both)
    starts[join.at] = false
    count -= 1
    if both.first > 0 { joins.push(join_at(groups, both.first), is_better) }
    if both.last + 1 < slabs.size { joins.push(join_at(groups, both.last + 1), is_better) }
  }

  starts
}

fn join_at(groups: [Group], at: Size) -> Join {
  (above, below) = (groups[at - 1].bounds, groups[at].bounds)
  Join { added: above.around(below).area() - above.area() - below.area(), at }
}

fn is_better(a: Join, b: Join) -> Bool { (a.added, a.at) < (b.added, b.at) }
