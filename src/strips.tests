import ./cells { Pen }
import ./testing/plain { noise_font }

test "characters that share a slot of the cache keep their own masks" {
  var font = Font.new(8, 1)
  rival = Char.of('a' + recent_size) else panic("it's a Char")
  font.add('a', [0x80])
  font.add(rival, [0x03])
  var masks = Masks.new(proof_only(font))
  starts = ['a', rival, 'a', rival].map(char => masks.start_of(font, Cell.new(char, Pen {})))
  expect starts == [0, 1, 0, 1] and masks.bytes == [0x01, 0xc0]
}

test "a flood of missing characters makes one mask, and a space among them another" {
  font = noise_font(8, 1)
  var masks = Masks.new(proof_only(font))
  for code in 0x3000..0x3400 {
    char = Char.of(u32(code)) else panic("it's a Char")
    _ = masks.start_of(font, Cell.new(char, Pen {}))
  }

  expect masks.starts.size == 2 and masks.bytes.size == 2
}
