import ../demo/drawing { Font, blank }
import ./lessons

// At the largest width, a strip has 16 rows. The text crosses into the second.
fn two_strips(text: Str) -> List<u8> {
  var screen = blank(65_535, 24, 0x10_10_10)
  Font.new(14).draw(edit screen, 6, 8, text, 0xff_ff_ff)
  screen.rgb
}

// Packs and unpacks a screen, and returns its counts and the size of its strips.
fn expect_round_trip(
  rgb: [u8],
  edit packing: Dictionary,
  edit unpacking: Dictionary,
) -> (Counts, Int) {
  (picture, strips) =
    (Picture { width: 65_535, height: 24, rgb }, Strips { width: 65_535, height: 24 })
  var packed = List.filled_by(strips.count(), number => pack(picture, number, packing))
  lessons.Lessons { bytes, counts, .. } = lessons.write(picture, edit packed, edit packing)
  taught = lessons.read(bytes, strips, edit unpacking) else panic("the lessons were refused")
  for number, strip in packed {
    var restored = List.filled(3 * strips.strip(number).area(), u8(0))
    (checksum, stamps) = unpack(
      strip.bytes,
      strips,
      number,
      unpacking,
      taught[number],
      edit restored,
    ) else panic("a strip was refused")
    expect checksum == strip.checksum and stamps.placements == strip.placements
    expect picture.from(0, strips.strip(number).top).starts_with(restored)
  }

  packing.set_layout(packed.map(strip => strip.placements[..]))
  unpacking.set_layout(packed.map(strip => strip.placements[..]))
  (counts.plus(packed[0].counts).plus(packed[1].counts), packed.sum(strip => strip.bytes.size))
}

test "characters across a strip's edge are learned once, kept in place, and moved" {
  set_time_limit(120s)
  var packing = Dictionary.new(50_000), unpacking = Dictionary.new(50_000)
  expect expect_round_trip(two_strips("4096 4"), edit packing, edit unpacking).0
    == Counts { reused: 1, learned: 4 }
  (kept, kept_size) = expect_round_trip(two_strips("4096 4"), edit packing, edit unpacking)
  (moved, moved_size) = expect_round_trip(two_strips("4906 9"), edit packing, edit unpacking)
  expect kept == Counts { reused: 5 } and moved == kept and kept_size < moved_size
}

test "strips cover a screen exactly" (width: Side, height: Side) {
  strips = Strips { width, height }
  expect List.filled_by(strips.count(), number => strips.strip(number).area()).sum()
    == width * height
}
