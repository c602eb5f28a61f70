import ../demo/page { draw_page }
import ./picture { color_at }
import ./range_coder { Reader, Writer }

// Returns the size of the coded pixels.
fn expect_round_trip(pixels: [Color], width: Int, outside: Color = 0) -> Size {
  var writer = Writer.new(slot_count), written = copy pixels
  code_rows(edit writer, 0, width, edit written, outside)
  expect written == pixels
  bytes = writer.finish()

  var reader = Reader.new(slot_count, bytes), restored = List.filled(pixels.size, u32(0))
  code_rows(edit reader, 0, width, edit restored, outside)
  expect restored == pixels and reader.is_finished()
  bytes.size
}

type Width = Int where 1 <= it <= 7

// With few colors, the same patterns keep leading to different ones.
test "any pixels are read back" (values: List<u32>, width: Width, outside: u16, has_few: Bool) {
  bits: u32 = if has_few { 0x80_00_01 } else { 0xff_ffff }
  pixels = values[..values.size / width * width].map(value => value & bits)
  _ = expect_round_trip(pixels, width, outside)
}

test "letters that run together take a quarter less than by their nearest neighbors alone" {
  set_time_limit(120s)
  page = draw_page(640, 260, 0xff_ff_ff, 1, () => 0)
  var pixels = List.filled_by(640 * 260, i => color_at(page.rgb, i))
  var writer = Writer.new(plain.slot_count)
  plain.code_rows(edit writer, 0, 640, edit pixels, 0xff_ff_ff)
  expect 4 * expect_round_trip(pixels, 640, 0xff_ff_ff) < 3 * writer.finish().size
}
