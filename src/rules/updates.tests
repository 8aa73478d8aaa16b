// What an update writes, when it draws everything, and when it's refused.
import ../framebuffers { DoesNotFit }
import ../grids { Grid }
import ../screens { Screen, Work }
import ../testing/plain { grid_of, noise_font, unwritten }
import ../testing/rigs { Rig, Writes }

test "only the cells that changed are written" {
  var rig = Rig.showing(grid_of(["abcdef", "ghijkl"]))
  next = grid_of(["xbcdyz", "ghijkl"])
  expect rig.writes_for(next) == Writes { painted: 3 * 5 * 2 }
  expect rig.show(next) == Work { cells_drawn: 3 }
}

test "overwriting half of a wide character clears the other half's pixels" {
  var grid = grid_of(["日本"])
  var rig = Rig.showing(grid)
  grid.put(1, 0, 'x')
  expect rig.show(grid).cells_drawn == 2
  expect rig.pixels == Rig.showing(grid_of([" x本"])).pixels
}

test "everything is drawn after invalidate, or a change of size or stride" {
  var rig = Rig.showing(grid_of(["abc", "def"]))
  rig.pixels.fill(unwritten)
  rig.screen.invalidate()
  expect rig.show(grid_of(["abc", "def"])).cells_drawn == 6
  rig.pixels.fill(unwritten)
  rig.stride -= 1
  expect rig.show(grid_of(["abc", "def"])).cells_drawn == 6
  rig.pixels.fill(unwritten)
  expect rig.show(grid_of(["ab", "de"])).cells_drawn == 4
  rig.pixels.fill(unwritten)
  expect rig.show(grid_of(["ab"])).cells_drawn == 2
}

test "a grid that doesn't fit is refused before anything is written" {
  var screen = Screen.new(noise_font(5, 2)), pixels = List.filled(21, unwritten)
  grid = grid_of(["ab"])
  expect screen.update(grid, edit pixels, each(0, 9, 12, 1 << 56)) fails DoesNotFit {}
  expect screen.update(grid, edit pixels[..20], 11) fails DoesNotFit {}
  expect pixels.all(pixel => pixel == unwritten)
  expect screen.update(grid, edit pixels, 11).cells_drawn == 2
}

test "an empty grid needs no pixels" {
  var screen = Screen.new(noise_font(5, 2)), pixels = List<u32>()
  grid = each(Grid.new(0, 0), Grid.new(0, 3), Grid.new(3, 0))
  expect screen.update(grid, edit pixels, each(0, 7)) == Work {}
}
