import ./signatures { signature_of_text }

// Where the top row of a screen came from, if it should now show `wanted`.
fn source_of(wanted: Str, expected: Int) -> Size? {
  shown =
    ["abc|123", "def|456", "ghi|789", "def|456", "ghi|123"].map(text => signature_of_text(text))
  likely_source(shown, 0, signature_of_text(wanted), expected)
}

test source_of {
  "ghi|789", 0  => 2
  "ghX|789", 0  => 2  // It was edited as it moved.
  "def|123", 0  => 1  // Only the left pane moved.
  "ghi|123", 2  => 4  // An exact copy beats the row that was expected.
  "def|456", 3  => 3
  "def|456", -1 => 1
  "def|456", 5  => 1
  "xyz|123", 4  => none
  "abc|123", 0  => none
}

test "a search looks as far as its reach, both ways" {
  wanted = signature_of_text("x")
  var shown = List.filled(2 * reach + 3, signature_of_text("a"))
  distance = each(-reach - 1, -reach, reach, reach + 1)
  row = reach + 1
  shown[row + distance] = wanted
  expect likely_source(shown, row, wanted, row)
    == if distance.abs() <= reach { row + distance } else { none }
}
