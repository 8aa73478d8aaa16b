// A program that makes every public call, for test/callers.sh to release. Each function's comment
// names the calls that it's there for, and `main` says what each one prints.
import fbcon

fn main() {
  make_cell()       // a left_half true
  make_grid()       // 2 4
  put()             // a
  put_wide()        // right_half
  fill()            // a
  write()           // 3 本
  scroll()          // 7
  set_cursor()      // 4
  hide_cursor()     // true
  add_glyph()       // the glyph for U+0061 has 1 bytes, but needs 2
  add_wide_glyph()  // the glyph for U+65e5 has 1 bytes, but needs 4
  read_font()       // line 2 isn't a code point and a glyph of the font's size
  invalidate()      // invalidated
  update()          // 8
  report()          // false 0
  carry_out()       // true
}

// Cell.new, Cell.char, Cell.pen and Cell.part
fn make_cell() {
  cell = fbcon.Cell.new('a', fbcon.Pen {}, :left_half)
  Console.print("{cell.char()} {cell.part().name} {cell.pen() == fbcon.Pen {}}")
}

// Grid.new, Grid.rows and Grid.row
fn make_grid() {
  grid = fbcon.Grid.new(4, 2)
  Console.print("{grid.rows()} {grid.row(1).size}")
}

// Grid.put
fn put() {
  var grid = fbcon.Grid.new(4, 1)
  grid.put(1, 0, 'a')
  Console.print("{grid.row(0)[1].char()}")
}

// Grid.put_wide
fn put_wide() {
  var grid = fbcon.Grid.new(4, 1)
  grid.put_wide(0, 0, '日')
  Console.print(grid.row(0)[1].part().name)
}

// Grid.fill
fn fill() {
  var grid = fbcon.Grid.new(4, 1)
  grid.fill(1, 0, 3, 'a')
  Console.print("{grid.row(0)[3].char()}")
}

// Grid.write
fn write() {
  var grid = fbcon.Grid.new(4, 1)
  (end, rest) = grid.write(0, 0, "a日本")
  Console.print("{end} {rest}")
}

// Grid.scroll
fn scroll() {
  var grid = fbcon.Grid.new(4, 2)
  grid.scroll(0, 2, 1, fbcon.Pen { background: 7 })
  Console.print("{grid.row(1)[0].pen().background}")
}

// Grid.set_cursor
fn set_cursor() {
  var grid = fbcon.Grid.new(4, 1)
  grid.set_cursor(4, 0, :bar)
  if grid.cursor is some(cursor) { Console.print("{cursor.column}") }
}

// Grid.hide_cursor
fn hide_cursor() {
  var grid = fbcon.Grid.new(4, 1)
  grid.hide_cursor()
  Console.print("{grid.cursor is none}")
}

// Font.new and Font.add
fn add_glyph() {
  var font = fbcon.Font.new(8, 2)
  font.add('a', [0xff]) catch e { Console.print("{e}") }
}

// Font.add_wide
fn add_wide_glyph() {
  var font = fbcon.Font.new(8, 2)
  font.add_wide('日', [0xff]) catch e { Console.print("{e}") }
}

// Font.from_hex
fn read_font() {
  _ = fbcon.Font.from_hex(8, 2, "0061:FF00\n0062:FF") catch e { Console.print("{e}") }
}

// Screen.new and Screen.invalidate
fn invalidate() {
  var screen = fbcon.Screen.new(fbcon.Font.new(1, 1))
  screen.invalidate()
  Console.print("invalidated")
}

// Screen.update
fn update() {
  var screen = fbcon.Screen.new(fbcon.Font.new(1, 1)), pixels = List.filled(8, u32(0))
  Console.print("{screen.update(fbcon.Grid.new(4, 2), edit pixels, 4).cells_drawn}")
}

// Screen.update_with_report, Report.is_empty and RowCopy.target
fn report() {
  var screen = fbcon.Screen.new(fbcon.Font.new(1, 1)), pixels = List.filled(8, u32(0))
  (_, sent) = screen.update_with_report(fbcon.Grid.new(4, 2), edit pixels, 4, :copying, 1)
  Console.print("{sent.is_empty()} {sent.copies.sum(moved => moved.target().width)}")
}

// Report.carry_out
fn carry_out() {
  var screen = fbcon.Screen.new(fbcon.Font.new(1, 1))
  var pixels = List.filled(8, u32(0)), second = List.filled(8, u32(0))
  (_, sent) = screen.update_with_report(fbcon.Grid.new(4, 2), edit pixels, 4, :plain)
  sent.carry_out(pixels, 4, edit second, 4)
  Console.print("{second == pixels}")
}
