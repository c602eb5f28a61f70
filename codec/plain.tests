import ./range_coder { Reader, Writer }

// Returns the size of the coded pixels.
fn expect_round_trip(pixels: [Color], width: Int, outside: Color = 0) -> Size {
  var writer = Writer.new(slot_count), written = copy pixels
  code_rows(edit writer, 0, width, edit written, outside)
  expect written == pixels
  bytes = writer.finish()

  var reader = Reader.new(slot_count, bytes), restored = List.filled(pixels.size, u32(0))
  code_rows(edit reader, 0, width, edit restored, outside)
  expect restored == pixels and reader.is_finished()
  bytes.size
}

type Width = Int where 1 <= it <= 5

test "any pixels are read back" (values: List<u32>, width: Width, outside: u16) {
  pixels = values[..values.size / width * width].map(value => value & 0xff_ffff)
  _ = expect_round_trip(pixels, width, outside)
}

test "stripes and checks cost almost nothing" {
  colors: List<Color> = [0x102030, 0xffffff, 0x00ff80]
  step = each(0..3)
  expect expect_round_trip(List.filled_by(4096, i => colors[(i % 64 + i / 64 * step) % 3]), 64) < 80
}

test "a smooth shade is predicted, though no color repeats" {
  shade = List.filled_by(4096, i => rgb(u8(i % 64 * 3), u8(i / 64 * 2), u8(i % 64 + i / 64)))
  expect expect_round_trip(shade, 64) < 200
}
