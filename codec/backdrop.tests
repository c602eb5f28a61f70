import random
import ./color { rgb }
import ./geometry { Rect }
import ./picture { with_zeros }
import ./sketch { Sketch }

fn written(picture: Sketch, hidden: [Rect]) -> List<u8> {
  var cover = Cover.new(Rect { left: 0, top: 0, right: picture.width, bottom: picture.height })
  for box in hidden { cover.add(box) }
  var writer = Writer.new(picture.width, color_at(picture.rgb, 0)), out = List<u8>()
  var blocks = List.filled(picture.width.ceil_div(64), Block {})
  for y in 0..picture.height {
    row = with_zeros(
      [0, 0, 0] + picture.rgb.chunk(y, 3 * picture.width),
      padded_size(picture.width),
    )
    count = changes.find_changes(
      row,
      writer.above,
      List.filled(blocks.size, ~u64(0)),
      cover,
      y,
      false,
      edit blocks,
    )
    writer.write_row(row, cover, y, edit blocks[..count])
  }

  writer.finish(edit out)
  out
}

fn read_whole(bytes: [u8], width: Int, height: Int) -> List<u8>? {
  var input = cursor.new(bytes), pixels = List.filled(3 * width * height, u8(0x55))
  var reader = Reader.new(edit input, width, height) catch _ { return none }
  reader.read_to(height, edit pixels) catch _ { return none }
  if reader.is_finished() and input.is_at_end() { pixels } else { none }
}

// Returns the size of the coded pixels.
fn expect_round_trip(width: Int, colors: [Color], hidden: [Rect] = []) -> Size {
  picture = Sketch.of(width, colors)
  bytes = written(picture, hidden)
  var restored = read_whole(bytes, width, picture.height) else panic("it was refused")
  for box in hidden {
    picture.picture()
      .patch(box)
      .draw(edit restored[3 * (box.top * width + box.left)..], u32(3 * width))
  }

  expect restored == picture.rgb
  bytes.size
}

fn any_box(edit rng: random.Rng, width: Int, height: Int) -> Rect {
  (left, top) = (rng.below(width), rng.below(height))
  Rect { left, top, right: rng.between(left + 1, width), bottom: rng.between(top + 1, height) }
}

// Boxes of one color, of a few, of a gentle grain and of noise.
fn collage(edit rng: random.Rng, width: Int, height: Int) -> List<Color> {
  var colors = List.filled(width * height, u32(0))
  for _ in 0..rng.below(7) {
    box = any_box(edit rng, width, height)
    (base, varying) =
      (u32(rng.below(1 << 24)), [0, 0, 0x80_00_80, 0x03_03_03, 0xff_ff_ff][rng.below(5)])
    for y in box.top..box.bottom {
      for x in box.left..box.right {
        colors[y * width + x] = base ^ (u32.wrap(rng.next()) & u32(varying))
      }
    }
  }

  colors
}

test "any collage is read back, wherever it shows" (seed: u32) {
  var rng = random.new(seed)
  (width, height) = ([1, 5, 63, 64, 65, 200][rng.below(6)], rng.between(1, 5))
  hidden = List.filled_by(rng.below(3), _ => any_box(edit rng, width, height))
  _ = expect_round_trip(width, collage(edit rng, width, height), hidden)
}

test "gaps and runs of every kind are read back" {
  gap = each(63, 64, 254, 255, 320, max_gap, max_gap + 1, 65_533)
  var colors = List.filled(3 * (gap + 2), u32(7))
  colors[2 * gap + 2] = 9
  colors[2 * gap + 4..3 * gap + 4].fill(8)
  expect expect_round_trip(gap + 2, colors) < 60
}

test "more colors than the palette holds are read back" {
  _ = expect_round_trip(20, List.filled_by(6000, i => u32(i * i % 4999 * 3001)))
}

test "stripes and checks cost almost nothing" {
  colors: List<Color> = [0x102030, 0xffffff, 0x00ff80]
  step = each(0..3)
  expect expect_round_trip(64, List.filled_by(4096, i => colors[(i % 64 + i / 64 * step) % 3]))
    < 160
}

test "a smooth shade is predicted, though no color repeats" {
  shade = List.filled_by(4096, i => rgb(u8(i % 64 * 3), u8(i / 64 * 2), u8(i % 64 + i / 64)))
  expect expect_round_trip(64, shade) < shade.size / 16
}

test "hidden pixels cost nothing" {
  var rng = random.new(1)
  colors = List.filled_by(800, i => if i < 100 { 0 } else { u32(rng.below(1 << 24)) })
  expect expect_round_trip(100, colors, [Rect { left: 0, top: 1, right: 100, bottom: 8 }]) < 16
}

test "changed bytes can be read without a panic" (seed: u32) {
  var rng = random.new(seed)
  var bytes = written(Sketch.of(70, collage(edit rng, 70, 3)), [])
  bytes[rng.below(min(bytes.size, 60))] ^= u8(1 << rng.below(8))
  expect (read_whole(bytes, 70, 3)?.size else 630) == 630
}
