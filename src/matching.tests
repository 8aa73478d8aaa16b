import ./cells { Pen }

fn signature_of_text(text: Str, pen: Pen = Pen {}) -> Signature {
  var line = Line.new(text.size, pen)
  _ = line.write(0, text, pen)
  signature_of(line)
}

// Where the top row of a screen came from, if it should now show `wanted`.
fn source_of(wanted: Str, expected: Int) -> Size? {
  shown =
    ["abc|123", "def|456", "ghi|789", "def|456", "ghi|123"].map(text => signature_of_text(text))
  likely_source(shown, 0, signature_of_text(wanted), expected)
}

test source_of {
  "ghi|789", 0  => 2
  "ghX|789", 0  => 2  // It was edited as it moved.
  "def|123", 0  => 1  // Only the left pane moved.
  "ghi|123", 2  => 4  // An exact copy beats the row that was expected.
  "def|456", 3  => 3
  "def|456", -1 => 1
  "def|456", 5  => 1
  "xyz|123", 4  => none
  "abc|123", 0  => none
}

test "a signature covers every column, and the colors" {
  size = each(1, 31, 32, 33, 80)
  plain = "a".repeat(size)
  for at in 0..size {
    expect signature_of_text(plain[..at] + "b" + plain[at + 1..]) != signature_of_text(plain)
  }

  pen = each(Pen { foreground: 0x7fff_ffff }, Pen { background: 0xff00_0001 })
  expect signature_of_text(plain, pen) != signature_of_text(plain)
}

test "a search looks as far as its reach, both ways" {
  wanted = signature_of_text("x")
  var shown = List.filled(2 * reach + 3, signature_of_text("a"))
  distance = each(-reach - 1, -reach, reach, reach + 1)
  row = reach + 1
  shown[row + distance] = wanted
  expect likely_source(shown, row, wanted, row)
    == if distance.abs() <= reach { row + distance } else { none }
}

test "a line's tail is hashed like the same cells written out" {
  size = each(1, 31, 64, 65, 100)
  var line = Line.new(size, Pen {})
  _ = line.write(0, "a", Pen {})
  expect signature_of(line) == signature_of_text("a".pad_end(size))
}
