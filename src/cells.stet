// One cell of a grid. A cell's pixels depend on nothing but its value, even if it's half of a wide
// character, so cells can be compared, moved and drawn without looking at their neighbors.
import ./cursors { CursorShape }

// Colors are pixel values. They're stored as they are, so any 32-bit pixel format will do.
pub data Pen {
  foreground: u32 = 0xffff_ffff,
  background: u32 = 0xff00_0000,
  style: Style = Style {},
}

pub data Style {
  bold: Bool = false,
  italic: Bool = false,
  underline: Bool = false,
  strikethrough: Bool = false,
  inverse: Bool = false,
}

// How much of its character a cell shows.
pub type Part = whole | left_half | right_half

// Every update compares every cell, which is three times as fast with two words as with a field for
// each property. From its lowest bit, `shape` has the part (2 bits), the style (5 bits), the
// character (21 bits) and any cursor (2 bits). `colors` has the foreground above the background.
//
// A grid's own cells never have a cursor. It's put in a copy of them, for the screen to show.
pub type Cell { pub readonly shape: u64, pub readonly colors: u64 }
  claim @shape % style_unit != 3 and @shape < 4 * cursor_unit
  claim @shape % cursor_unit / char_unit < 0xd800
    or 0xdfff < @shape % cursor_unit / char_unit <= 0x10ffff

// The lowest bit of each of those. `inverse` is the style's highest. To other modules, `shape` and
// `colors` are only words to compare and hash.
const style_unit = 1 << 2
const inverse_unit = 1 << 6
const char_unit = 1 << 7
const cursor_unit = 1 << 28

pub Cell is Equal

pub fn Cell.new(char: Char, pen: Pen, part: Part = :whole) -> Cell {
  claim result.char() == char and result.pen() == pen and result.part() == part
  claim result.cursor() is none

  Cell {
    shape: u64(Int(char) * char_unit + pen.style.bits() * style_unit + Int(part)),
    colors: u64(pen.foreground) * (1 << 32) + u64(pen.background),
  }
}

pub fn Cell.char(self) -> Char {
  Char.of(u32(@shape % cursor_unit / char_unit)) else panic("a cell is only ever made from a Char")
}

pub fn Cell.pen(self) -> Pen {
  Pen {
    foreground: @foreground(),
    background: @background(),
    style: Style.from_bits(Int(@shape % char_unit / style_unit)),
  }
}

internal fn Cell.foreground(self) -> u32 { u32(@colors / (1 << 32)) }
internal fn Cell.background(self) -> u32 { u32(@colors % (1 << 32)) }

// These two are for the quick ways of drawing, which know nothing of the cursor. So a cell that has
// one has no character's code, and isn't a border.
internal inline fn Cell.code(self) -> u32 { u32.wrap(@shape / char_unit) }
internal inline fn Cell.is_border(self) -> Bool { @shape / char_unit / 128 == 0x2500 / 128 }

// The foreground and the background, but swapped if the style is `inverse`.
internal inline fn Cell.shown_colors(self) -> (u32, u32) {
  colors = @colors.rotate_left(Int(@shape & inverse_unit) / inverse_unit * 32)
  (u32(colors >> 32), u32.wrap(colors))
}

// A number for the part and the style.
internal inline fn Cell.part_and_style(self) -> Int { Int(@shape % char_unit) }

// The same, apart from `inverse`.
internal inline fn Cell.form(self) -> Int { Int(@shape % inverse_unit) }

pub fn Cell.part(self) -> Part {
  match @shape % style_unit {
    0 => :whole
    1 => :left_half
    else => :right_half
  }
}

// The shape of the cursor that's over this cell.
internal inline fn Cell.cursor(self) -> CursorShape? {
  match @shape / cursor_unit {
    0 => none
    1 => :block
    2 => :underline
    else => :bar
  }
}

internal fn Cell.with_cursor(self, cursor: CursorShape?) -> Cell {
  claim result.char() == @char() and result.pen() == @pen() and result.part() == @part()
  claim result.cursor() == cursor

  number = if cursor is some(shape) { Int(shape) + 1 } else { 0 }
  Cell { ..self, shape: @shape % cursor_unit + u64(number) * cursor_unit }
}

// What the grid has in this cell.
internal inline fn Cell.without_cursor(self) -> Cell {
  claim result == @with_cursor(none)

  Cell { ..self, shape: @shape % cursor_unit }
}

// A space in this cell's colors and style.
internal fn Cell.blanked(self) -> Cell {
  claim result == Cell.new(' ', @pen())

  Cell { ..self, shape: ' ' * char_unit + @shape % char_unit / style_unit * style_unit }
}

// Whether this is a whole U+0000.
internal spec fn Cell.is_empty(self) -> Bool { @shape < char_unit and @shape % style_unit == 0 }

// Another character in an empty cell's colors and style, so that a run of text only packs its pen
// once.
internal inline fn Cell.with_char(self, char: Char, part: Part = :whole) -> Cell {
  proved require @is_empty()
  claim result == Cell.new(char, @pen(), part)

  Cell { ..self, shape: @shape | (u64(Int(char)) * char_unit) | u64(Int(part)) }
}

// Whether this is a printable ASCII character in the same pen as a space. It has no branch. If the
// part or the style differs, rotating moves that to the top bits.
internal inline fn Cell.is_printable_like(self, space: Cell) -> Bool {
  (@colors == space.colors) & ((@shape -% space.shape).rotate_right(7) <= '~' - ' ')
}

internal proof fn printable_is_alike(cell: Cell, first: Cell) {
  require first.part() is :whole, cell.is_printable_like(first.blanked())
  claim ' ' <= cell.code() <= '~' and cell.char() == Char(u8.wrap(cell.code()))
  claim cell.cursor() is none and cell.form() == first.form() and cell.pen() == first.pen()

  prove cell.part_and_style() == first.part_and_style() and ' ' <= cell.shape / char_unit <= '~'
}

// Whether these are the two halves of one wide character.
pub spec fn are_halves(left: Cell, right: Cell) -> Bool {
  left.part() is :left_half and right.shape == left.shape + 1 and right.colors == left.colors
}

fn Style.bits(self) -> Int {
  Int(@bold) + 2 * Int(@italic) + 4 * Int(@underline) + 8 * Int(@strikethrough) + 16 * Int(@inverse)
}

fn Style.from_bits(bits: Int) -> Style {
  Style {
    bold: bits % 2 == 1,
    italic: bits / 2 % 2 == 1,
    underline: bits / 4 % 2 == 1,
    strikethrough: bits / 8 % 2 == 1,
    inverse: bits / 16 % 2 == 1,
  }
}
