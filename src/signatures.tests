import ./cells { Pen }

pub fn signature_of_text(text: Str, pen: Pen = Pen {}) -> Signature {
  var line = Line.new(text.size, pen)
  _ = line.write(0, text, pen)
  Signature.of(line)
}

test "a signature covers every column, and the colors" {
  size = each(1, 31, 32, 33, 80)
  plain = "a".repeat(size)
  for at in 0..size {
    expect signature_of_text(plain[..at] + "b" + plain[at + 1..]) != signature_of_text(plain)
  }

  pen = each(Pen { foreground: 0x7fff_ffff }, Pen { background: 0xff00_0001 })
  expect signature_of_text(plain, pen) != signature_of_text(plain)
}

test "a line's tail is hashed like the same cells written out" {
  size = each(1, 31, 64, 65, 100)
  var line = Line.new(size, Pen {})
  _ = line.write(0, "a", Pen {})
  expect Signature.of(line) == signature_of_text("a".pad_end(size))
}
