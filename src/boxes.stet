// Draws the box-drawing characters, U+2500 to U+257F, so that they join at any cell size.
//
// Each axis of a cell is cut into five zones, numbered -2 to 2. The middle three are each as
// thick as a light line. A light line covers zone 0, a heavy one all three, and a double one -1
// and 1. So most characters are a picture of 5 by 5 zones, and since every cell is cut alike, their
// lines meet.
import ./fonts { CellSide }

pub type Weight = absent | light | heavy | double

// The lines that run from the middle of a cell to each of its edges.
pub data Arms { up: Weight, down: Weight, left: Weight, right: Weight }

pub type DashCount = Int where 2 <= it <= 4

pub type Figure = lines(Arms) | dashes(Arms, DashCount) | arc(Arms) | rising | falling | cross

// Returns none if this isn't a box-drawing character.
pub fn figure_of(char: Char) -> Figure? {
  claim (result is none) == (char is not '─'..='╿')

  if char is not '─'..='╿' { return none }
  arms = arms_of(char)
  match char {
    '╌'..='╏' => :dashes(arms, 2)
    '┄'..='┇' => :dashes(arms, 3)
    '┈'..='┋' => :dashes(arms, 4)
    '╭'..='╰' => :arc(arms)
    '\u{2571}' => :rising
    '\u{2572}' => :falling
    '\u{2573}' => :cross
    else => :lines(arms)
  }
}

fn arms_of(char: Char) -> Arms {
  Arms {
    up: weight_in(
      char,
      "│┆┊└┕┘┙├┝┟┢┤┥┧┪┴┵┶┷┼┽┾┿╁╅╆╈╎╘╛╞╡╧╪╯╰╵╽",
      "┃┇┋┖┗┚┛┞┠┡┣┦┨┩┫┸┹┺┻╀╂╃╄╇╉╊╋╏╹╿",
      "║╙╚╜╝╟╠╢╣╨╩╫╬",
    ),
    down: weight_in(
      char,
      "│┆┊┌┍┐┑├┝┞┡┤┥┦┩┬┭┮┯┼┽┾┿╀╃╄╇╎╒╕╞╡╤╪╭╮╷╿",
      "┃┇┋┎┏┒┓┟┠┢┣┧┨┪┫┰┱┲┳╁╂╅╆╈╉╊╋╏╻╽",
      "║╓╔╖╗╟╠╢╣╥╦╫╬",
    ),
    left: weight_in(
      char,
      "─┄┈┐┒┘┚┤┦┧┨┬┮┰┲┴┶┸┺┼┾╀╁╂╄╆╊╌╖╜╢╥╨╫╮╯╴╼",
      "━┅┉┑┓┙┛┥┩┪┫┭┯┱┳┵┷┹┻┽┿╃╅╇╈╉╋╍╸╾",
      "═╕╗╛╝╡╣╤╦╧╩╪╬",
    ),
    right: weight_in(
      char,
      "─┄┈┌┎└┖├┞┟┠┬┭┰┱┴┵┸┹┼┽╀╁╂╃╅╉╌╓╙╟╥╨╫╭╰╶╾",
      "━┅┉┍┏┕┗┝┡┢┣┮┯┲┳┶┷┺┻┾┿╄╆╇╈╊╋╍╺╼",
      "═╒╔╘╚╞╠╤╦╧╩╪╬",
    ),
  }
}

fn weight_in(char: Char, light: Str, heavy: Str, double: Str) -> Weight {
  text = "{char}"
  if light.contains(text) { return :light }
  if heavy.contains(text) { return :heavy }
  if double.contains(text) { :double } else { :absent }
}

pub data CellSize { width: CellSide, height: CellSide }

// The thickness of a light line.
pub fn CellSize.thickness(self) -> CellSide { max(1, min(@width, @height) / 8) }

pub fn Figure.has_ink(self, cell: CellSize, x: Size, y: Size) -> Bool {
  require x < cell.width, y < cell.height
  claim never panics
  claim if @joins_at(cell, x, y) { result }
  claim if @is_clear_at(cell, x, y) { not result }

  match self {
    :lines(arms) => lines_have_ink(arms, cell, x, y)
    :dashes(arms, count) => {
      is_gap = if arms.up is :absent {
        in_gap(x, cell.width, count)
      } else {
        in_gap(y, cell.height, count)
      }

      not is_gap and lines_have_ink(arms, cell, x, y)
    }
    :arc(arms) => arc_has_ink(arms, cell, x, y)
    :rising => on_diagonal(cell, cell.width - 1 - x, y)
    :falling => on_diagonal(cell, x, y)
    :cross => on_diagonal(cell, cell.width - 1 - x, y) or on_diagonal(cell, x, y)
  }
}

fn lines_have_ink(wanted: Arms, cell: CellSize, x: Size, y: Size) -> Bool {
  require x < cell.width, y < cell.height

  claim if wanted.meet_edge_at(cell, x, y) { result }

  Arms { up, down, left, right } = wanted.fitted_to(cell)
  zone_x = zone(x, cell.width, cell.thickness())
  zone_y = zone(y, cell.height, cell.thickness())
  on_arm(up, down, left, right, -zone_y, zone_x)
    or on_arm(down, up, left, right, zone_y, zone_x)
    or on_arm(left, right, up, down, -zone_x, zone_y)
    or on_arm(right, left, up, down, zone_x, zone_y)
}

// Whether a pixel is on an edge of the cell, where a plain line of that arm's weight meets it.
pub spec fn Arms.meet_edge_at(self, cell: CellSize, x: Int, y: Int) -> Bool {
  (y == 0 and on_line(@up, cell, x, cell.width))
    or (y == cell.height - 1 and on_line(@down, cell, x, cell.width))
    or (x == 0 and on_line(@left, cell, y, cell.height))
    or (x == cell.width - 1 and on_line(@right, cell, y, cell.height))
}

// Whether this is one of the pixels by which a figure joins its neighbors. A dash ends in a gap.
pub spec fn Figure.joins_at(self, cell: CellSize, x: Int, y: Int) -> Bool {
  (right, bottom) = (cell.width - 1, cell.height - 1)
  ends_rise = (x == 0 and y == bottom) or (x == right and y == 0)
  ends_fall = (x == 0 and y == 0) or (x == right and y == bottom)
  match self {
    :lines(arms) | :arc(arms) => arms.meet_edge_at(cell, x, y)
    :dashes(_, _) => false
    :rising => ends_rise
    :falling => ends_fall
    :cross => ends_rise or ends_fall
  }
}

// Whether this is any other pixel on the edge of a solid border. A cell of under 5 by 5 is too
// small to keep those clear.
pub spec fn Figure.is_clear_at(self, cell: CellSize, x: Int, y: Int) -> Bool {
  self is (:lines(_) | :arc(_))
    and min(cell.width, cell.height) >= 5
    and (x == 0 or y == 0 or x == cell.width - 1 or y == cell.height - 1)
    and not @joins_at(cell, x, y)
}

// Whether a plain line through the middle of a side that's `size` long covers the pixel at `at`.
pub spec fn on_line(weight: Weight, cell: CellSize, at: Int, size: Int) -> Bool {
  thickness = cell.thickness()
  start = (size - thickness) / 2
  in_middle = start <= at < start + thickness
  in_heavy = start - thickness <= at < start + 2 * thickness
  match weight {
    :absent => false
    :light => in_middle
    :heavy => in_heavy
    :double => if cell.width < 3 or cell.height < 3 {
      in_middle
    } else {
      in_heavy and not in_middle
    }
  }
}

// Two lines and a gap need three pixels, so smaller cells get one line.
fn Arms.fitted_to(self, cell: CellSize) -> Arms {
  if min(cell.width, cell.height) >= 3 { return self }
  Arms { up: single(@up), down: single(@down), left: single(@left), right: single(@right) }
}

fn single(weight: Weight) -> Weight {
  if weight is :double { :light } else { weight }
}

fn middle_start(size: CellSide, thickness: CellSide) -> Int { (size - thickness) / 2 }

fn zone(at: Size, size: CellSide, thickness: CellSide) -> Int {
  offset = at - middle_start(size, thickness)
  if offset < -thickness { return -2 }
  if offset < 0 { return -1 }
  if offset < thickness { return 0 }
  if offset < 2 * thickness { 1 } else { 2 }
}

// Whether one arm covers a zone. `along` grows toward the arm's edge, and `across` grows from the
// side of the arm called `before` to the side of the arm called `after`.
fn on_arm(
  arm: Weight,
  opposite: Weight,
  before: Weight,
  after: Weight,
  along: Int,
  across: Int,
) -> Bool {
  match arm {
    :absent => false
    :light => across == 0 and along >= solid_start(opposite, before, after)
    :heavy => -1 <= across <= 1 and along >= solid_start(opposite, before, after)
    :double => (across == -1 and along >= rail_start(before, after))
      or (across == 1 and along >= rail_start(after, before))
  }
}

// The zone in which a light or heavy arm starts, given the arms around it.
table solid_start(opposite: Weight, before: Weight, after: Weight) -> Int {
  :absent | :double           | :double           => 1   // ╟ stops at the nearer line.
  _       | :heavy or :double | _                 => -1  // ┎ and ╓ reach the far side.
  _       | _                 | :heavy or :double => -1
  _       | _                 | _                 => 0
}

// The same for one line of a double arm, given the arms on its own side and on the other.
table rail_start(own_side: Weight, other_side: Weight) -> Int {
  :double | _       => 1   // The inner corner of ╔.
  _       | :double => -1  // Its outer corner.
  _       | _       => 0
}

// Each dash ends in a gap, if there's room for both.
fn in_gap(at: Size, size: CellSide, count: DashCount) -> Bool {
  gap = max(1, size / (3 * count))
  size >= 2 * count and (at + gap) * count / size != at * count / size
}

// An arc is a light corner, rounded by a circle that stops short of the edges, so that it meets its
// neighbors just as a square corner does.
fn arc_has_ink(arms: Arms, cell: CellSize, x: Size, y: Size) -> Bool {
  require x < cell.width, y < cell.height

  thickness = cell.thickness()
  (u, room_x) = from_corner(x, cell.width, thickness, arms.right is :light)
  (v, room_y) = from_corner(y, cell.height, thickness, arms.down is :light)
  radius = min(room_x, room_y) - 1
  if radius <= thickness or not (0 <= u < radius and 0 <= v < radius) {
    return lines_have_ink(arms, cell, x, y)
  }

  // These are in half pixels, from the circle's center to the pixel's.
  (dx, dy) = (2 * (radius - u) - 1, 2 * (radius - v) - 1)
  (inner, outer) = (2 * (radius - thickness), 2 * radius)
  inner * inner <= dx * dx + dy * dy < outer * outer
}

// Returns how far a pixel is from the outside of a corner, in the direction of the corner's arm,
// and how many pixels there are that way in all.
fn from_corner(at: Size, size: CellSide, thickness: CellSide, is_forward: Bool) -> (Int, Int) {
  start = middle_start(size, thickness)
  if is_forward {
    (at - start, size - start)
  } else {
    (start + thickness - 1 - at, start + thickness)
  }
}

// Whether a pixel is on the line from the top left corner to the bottom right one.
fn on_diagonal(cell: CellSize, x: Size, y: Size) -> Bool {
  distance = (2 * x + 1) * cell.height - (2 * y + 1) * cell.width
  distance.abs() <= cell.thickness() * max(cell.width, cell.height)
}
