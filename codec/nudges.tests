import random
import ./color { rgb }
import ./range_coder { Reader, Writer }

test "pixels that are a level off are read back" (seed: u32) {
  var rng = random.new(seed)
  colors = Colors {
    background: u32(rng.below(1 << 24)),
    ink: [u32(0), 0xff_ff_ff, 0x12_80_fe][rng.below(3)],
  }

  mask = List.filled_by(rng.between(1, 40), _ => u8(rng.between(-100, 300).clamp(0, 255)))
  pixels = mask.map(coverage => {
    levels = List.filled_by(3, channel => {
      error = if coverage == 0 { 0 } else { rng.between(-1, 1) }
      u8((colors.blend_channel(channel, coverage) + error).clamp(0, 255))
    })

    rgb(levels[2], levels[1], levels[0])
  })

  expect can_nudge(colors, mask, pixels) == (pixels != mask.map(coverage => colors.blend(coverage)))
  var writer = Writer.new(0), written = copy pixels, restored = List.filled(pixels.size, u32(0))
  code_nudged(edit writer, colors, mask, edit written)
  bytes = writer.finish()
  var reader = Reader.new(0, bytes)
  code_nudged(edit reader, colors, mask, edit restored)
  expect written == pixels and restored == pixels and reader.is_finished()
}

test "a larger error can't be nudged, nor can one where there's no ink" {
  colors = Colors { background: 0x10_10_10, ink: 0xf0_f0_f0 }
  expect can_nudge(colors, [0, 255], [0x10_10_10, 0xf1_ef_f0])
  expect not can_nudge(
    colors,
    [0, 255],
    each([u32(0x10_10_10), 0xf0_f2_f0], [0x10_10_11, 0xf0_f0_f0]),
  )
}
