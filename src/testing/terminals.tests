// Generates the frames of a terminal's session, at any size.
import random { Rng }
import unicode
import ../cursors { CursorShape }
import ../grids { Grid }
import ./edits { pens }

pub type Columns = Int where 1 <= it <= 140
pub type Rows = Int where 1 <= it <= 10

// A terminal that shows a log. Its few letters and pens make cells, bands and lines repeat.
pub type Terminal { pub readonly grid: Grid, rng: Rng, top: Int = 0 }

pub fn Terminal.new(columns: Size, rows: Size, seed: u64) -> Terminal {
  Terminal { grid: Grid.new(columns, rows), rng: random.new(seed) }
}

fn Terminal.write_line(edit self, row: Size, width: Size, number: Int) {
  var rng = random.new(u64(number.floor_mod(50))), end: Size = 0
  @grid.fill(0, row, width, ' ', pens[if rng.below(8) == 0 { 2 } else { 0 }])
  for _ in 0..rng.between(0, 4) {
    piece = ["a", "abc ", "the quick fox ", "  ", "日本", "x本y", "─"][rng.below(7)]
    text = piece.repeat(rng.below(width / 3 + 2) / piece.size + 1)
    if end + unicode.display_width(text) > width { break }
    end = @grid.write(end, row, text, pens[rng.below(pens.size)]).0
  }
}

// Floods the screen, pages it, scrolls a left pane, or types. Then it may set or hide the cursor.
pub fn Terminal.advance(edit self) {
  (width, height) = (@grid.columns, @grid.rows())
  match @rng.below(4) {
    0 => for _ in 0..@rng.between(1, height + 1) {
      @grid.scroll(0, height, 1)
      @top += 1
      @write_line(height - 1, width, @top + height - 1)
    }
    1 | 2 => {
      @top += @rng.between(-3, 3)
      pane = if @rng.below(2) == 0 { width } else { width / 2 }
      for row in 0..height { @write_line(row, pane, @top + row) }
    }
    else => @grid.put(@rng.below(width), @rng.below(height), 'z', pens[@rng.below(pens.size)])
  }

  match @rng.below(3) {
    0 => @grid.set_cursor(@rng.below(width + 1), @rng.below(height), CursorShape.all[@rng.below(3)])
    1 => @grid.hide_cursor()
    else => {}
  }
}
