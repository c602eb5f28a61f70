import ./range_coder { Reader, Writer }

// Returns the size of the corrections.
fn expect_round_trip(colors: Colors, mask: [Coverage], pixels: [Color]) -> Size {
  var writer = Writer.new(slot_count), written = copy pixels
  code_corrected(edit writer, 0, colors, mask, edit written)
  expect written == pixels
  bytes = writer.finish()

  var reader = Reader.new(slot_count, bytes), restored = List.filled(pixels.size, u32(0))
  code_corrected(edit reader, 0, colors, mask, edit restored)
  expect restored == pixels and reader.is_finished()
  bytes.size
}

test "pixels are restored, however wrong the mask is" (
  background: u32,
  ink: u32,
  cell: List<(u8, u32)>,
) {
  colors = Colors { background: background & 0xff_ffff, ink: ink & 0xff_ffff }
  _ = expect_round_trip(colors, cell.map(pair => pair.0), cell.map(pair => pair.1 & 0xff_ffff))
}

test "every error is restored, toward a lighter or a darker ink" {
  colors = Colors { background: 0x00_ff_80, ink: 0xff_00_80 }
  pixels = List.filled_by(256, i => u32(i) * 0x01_01_01)
  _ = expect_round_trip(colors, List.filled(256, each(u8(0), 100, 255)), pixels)
}

test "an exact blend needs no corrections, and one that's rounded down needs few" {
  colors = Colors { background: 0x10_20_30, ink: 0xf0_a0_00 }
  mask = List.filled_by(1024, i => u8.wrap(i))
  expect expect_round_trip(colors, mask, mask.map(coverage => colors.blend(coverage))) == 3

  rounded_down = mask.map(
    coverage => rgb(
      u8(scaled_blend(0x10, 0xf0, coverage) / 255),
      u8(scaled_blend(0x20, 0xa0, coverage) / 255),
      u8(scaled_blend(0x30, 0x00, coverage) / 255),
    )
  )

  expect expect_round_trip(colors, mask, rounded_down) < 160
}
