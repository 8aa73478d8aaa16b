// Just what needs a screen's private fields. The tests of whole updates are in rules/.
import ./testing/plain { grid_of }
import ./testing/rigs { Rig }

// Has even a small update shared among cores, as those on a large screen are.
pub fn share_every_update(edit screen: Screen) {
  screen.sharing = Sharing { least_update: 0, least_window: 0 }
}

test "signatures that mislead cost time, but don't spoil the picture" {
  var rig = Rig.showing(grid_of(["abcd", "efgh", "efgz"]))
  rig.screen.signatures.swap(1, 2)
  expect rig.show(grid_of(["efgh", "efgh", "efgz"]))
    == Work { cells_drawn: 1, cells_moved: 3, rows_moved: 1 }
}
