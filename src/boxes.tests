// Each box-drawing character, and its name in Unicode without "BOX DRAWINGS".
const names: Str = embed "box_names.txt"

// Reads a name such as "DOWN LIGHT AND RIGHT HEAVY" or "HEAVY UP AND HORIZONTAL".
fn arms_named(name: Str) -> Arms {
  var arms = Arms { up: :absent, down: :absent, left: :absent, right: :absent }
  var weight = Weight.absent
  for clause in name.replace("DOUBLE DASH", "DASH").split_text(" AND ") {
    if clause.contains("LIGHT") or clause.contains("SINGLE") { weight = :light }
    if clause.contains("HEAVY") { weight = :heavy }
    if clause.contains("DOUBLE") { weight = :double }
    if clause.contains("UP") and not clause.contains("QUADRUPLE") { arms.up = weight }
    if clause.contains("DOWN") { arms.down = weight }
    if clause.contains("LEFT") { arms.left = weight }
    if clause.contains("RIGHT") { arms.right = weight }
    if clause.contains("VERTICAL") { (arms.up, arms.down) = (weight, weight) }
    if clause.contains("HORIZONTAL") { (arms.left, arms.right) = (weight, weight) }
  }

  arms
}

fn figure_named(name: Str) -> Figure {
  if name.contains("CROSS") { return :cross }
  if name.contains("UPPER RIGHT") { return :rising }
  if name.contains("UPPER LEFT") { return :falling }
  for (count, word) in [(2, "DOUBLE DASH"), (3, "TRIPLE DASH"), (4, "QUADRUPLE DASH")] {
    if name.contains(word) { return :dashes(arms_named(name), count) }
  }

  if name.contains("ARC") { :arc(arms_named(name)) } else { :lines(arms_named(name)) }
}

test "every character has the figure that Unicode names" {
  expect names.lines().size == 128
  for line in names.lines() {
    expect figure_of(line.char_list()[0]) == figure_named(line[4..])
  }

  expect figure_of('\u{24ff}') is none and figure_of('\u{2580}') is none
}

// The pixels of some rows of characters, with # for ink.
fn picture(rows: [Str], cell: CellSize) -> List<Text> {
  var lines = List<Text>()
  for row in rows {
    figures = row.char_list().map(char => figure_of(char))
    for y in 0..cell.height {
      var line = ""
      for slot in figures {
        for x in 0..cell.width {
          line.push(if slot is some(figure) and figure.has_ink(cell, x, y) { '#' } else { '.' })
        }
      }

      lines.push(line)
    }
  }

  lines
}

test "junctions, arcs, dashes and diagonals look right" {
  expect picture(["╔╤╦╟╪╒╖┎┽╭┄╳"], CellSize { width: 7, height: 7 }) == [
    ".......................#.#.....#...........................#.................#.....#",
    ".......................#.#.....#...........................#..................#...#.",
    "..###################..#.#..#######...####..............####...................#.#..",
    "..#....................#.###...#......#...#####....############....#####.#.#....#...",
    "..#.#############.###..#.#..#######...####..#.#....###..####......##...........#.#..",
    "..#.#.....#.....#.#....#.#.....#......#.....#.#....###.....#......#...........#...#.",
    "..#.#.....#.....#.#....#.#.....#......#.....#.#....###.....#......#..........#.....#",
  ]
}

// Counts the areas that the ink separates, where one can step up, down, left and right.
fn count_areas(lines: [Text]) -> Int {
  var pixels = lines.map(line => copy line.bytes), areas = 0
  for start_y in 0..pixels.size {
    for start_x in 0..pixels[start_y].size {
      if pixels[start_y][start_x] == '#' { continue }
      areas += 1
      var to_visit: List<(Int, Int)> = [(start_x, start_y)]
      while to_visit.pop() is some((x, y)) {
        if not (0 <= y < pixels.size and pixels[y].get(x) == '.') { continue }
        pixels[y][x] = '#'
        to_visit.extend([(x - 1, y), (x + 1, y), (x, y - 1), (x, y + 1)])
      }
    }
  }

  areas
}

// A window of four panes, with a margin. The nine characters are its corners and junctions.
fn window(joints: Str, across: Char, down: Char) -> List<Text> {
  rules = joints.char_list().chunks(3).map(j => " {j[0]}{across}{j[1]}{across}{j[2]} ")
  panes = " {down} {down} {down} "
  ["       ", rules[0], panes, rules[1], panes, rules[2], "       "]
}

fn areas_of(rows: [Text], cell: CellSize) -> Int {
  count_areas(picture(rows.map(row => row[..]), cell))
}

test "no border has a gap, at any cell size" {
  set_time_limit(120s)
  cell = CellSize {
    width: each(1, 2, 3, 4, 5, 6, 8, 9, 16, 25),
    height: each(1, 2, 3, 4, 7, 16, 24),
  }

  expect areas_of(window("┌┬┐├┼┤└┴┘", '─', '│'), cell) == 5
  expect areas_of(window("╭┬╮├┼┤╰┴╯", '─', '│'), cell) == 5
  expect areas_of(window("┏┳┓┣╋┫┗┻┛", '━', '┃'), cell) == 5
  expect areas_of(window("┍┯┑┝┿┥┕┷┙", '━', '│'), cell) == 5

  // The space between two lines is an area too. It's all one in the first window, and the single
  // lines of the others cut it once.
  has_gap = min(cell.width, cell.height) >= 3
  expect areas_of(window("╔╦╗╠╬╣╚╩╝", '═', '║'), cell) == if has_gap { 6 } else { 5 }
  expect areas_of(window("╒╤╕╞╪╡╘╧╛", '═', '│'), cell) == if has_gap { 9 } else { 5 }
  expect areas_of(window("╓╥╖╟╫╢╙╨╜", '─', '║'), cell) == if has_gap { 9 } else { 5 }

  diamond: List<Text> = ["      ", "  rf  ", " r  f ", " f  r ", "  fr  ", "      "]
  diagonals = diamond.map(row => row.replace("r", "\u{2571}").replace("f", "\u{2572}"))
  expect areas_of(diagonals, cell) == 2
}

// The pixels along the top, bottom, left and right of a character.
fn edges(char: Char, cell: CellSize) -> [Text; 4] {
  lines = picture(["{char}"], cell)
  [
    lines[0],
    lines[cell.height - 1],
    lines.map(line => copy line[..1]).join(""),
    lines.map(line => copy line[cell.width - 1..]).join(""),
  ]
}

test "in a cell of 5 by 5 or more, each edge has just the pixels of a straight line" {
  cell = CellSize { width: each(5, 6, 17), height: each(5, 8, 16) }
  downs = " │┃║".char_list().map(char => edges(char, cell)[0])
  acrosses = " ─━═".char_list().map(char => edges(char, cell)[2])
  for line in names.lines() {
    if line.contains("DASH") or line.contains("DIAGONAL") { continue }
    Arms { up, down, left, right } = arms_named(line[4..])
    expected = [downs[Int(up)], downs[Int(down)], acrosses[Int(left)], acrosses[Int(right)]]
    expect edges(line.char_list()[0], cell) == expected
  }
}
