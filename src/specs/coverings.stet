// The terms in which claims about rectangles are stated.
import ../rectangles { Rectangle }

pub spec fn has_point(rectangle: Rectangle, x: Int, y: Int) -> Bool {
  rectangle.x <= x < rectangle.x + rectangle.width
    and rectangle.y <= y < rectangle.y + rectangle.height
}

pub spec fn covers(rectangles: [Rectangle], x: Int, y: Int) -> Bool {
  any rectangle in rectangles { has_point(rectangle, x, y) }
}

// Whether a rectangle isn't empty, and doesn't leave a grid of this size.
pub spec fn is_within(rectangle: Rectangle, width: Int, height: Int) -> Bool {
  rectangle.x < rectangle.x + rectangle.width <= width
    and rectangle.y < rectangle.y + rectangle.height <= height
}

pub spec fn are_within(rectangles: [Rectangle], width: Int, height: Int) -> Bool {
  every rectangle in rectangles { is_within(rectangle, width, height) }
}

pub spec fn are_apart(a: Rectangle, b: Rectangle) -> Bool {
  a.x + a.width <= b.x or b.x + b.width <= a.x or a.y + a.height <= b.y or b.y + b.height <= a.y
}

// Whether no two rectangles overlap, and they're listed by top edge and then by left edge.
pub spec fn are_tidy(rectangles: [Rectangle]) -> Bool {
  every later in 0..rectangles.size {
    every earlier in 0..later {
      (a, b) = (rectangles[earlier], rectangles[later])
      are_apart(a, b) and (a.y < b.y or (a.y == b.y and a.x < b.x))
    }
  }
}

// Whether each rectangle lies below those before it.
pub spec fn are_slabs(rectangles: [Rectangle]) -> Bool {
  every later in 0..rectangles.size {
    every earlier in 0..later {
      rectangles[earlier].y + rectangles[earlier].height <= rectangles[later].y
    }
  }
}

// Whether a rectangle ends above a run's row, or in that row and to its left.
pub spec fn precedes(rectangle: Rectangle, run: Rectangle) -> Bool {
  bottom = rectangle.y + rectangle.height
  bottom <= run.y or (bottom == run.y + 1 and rectangle.x + rectangle.width <= run.x)
}

// Whether the rectangles are each one row high, and in the order of reading.
pub spec fn are_runs(runs: [Rectangle]) -> Bool {
  every later in 0..runs.size {
    runs[later].height == 1 and every earlier in 0..later { precedes(runs[earlier], runs[later]) }
  }
}
