// Every pixel is restored. The package's other rules each have a file in tests/.
import random
import ./demo/board { draw_board }
import ./demo/drawing { Font, Rounding, blank, fill, noise }
import ./tests/screens { Color }

test "noise of any small size is restored" (seed: u8) {
  screen = noise(each(0, 1, 2, 17), each(0, 1, 2, 9), seed)
  expect unpack(pack(screen)) == screen
}

test "a board of prices is restored" {
  (screen, _) = draw_board(300, 90, Font.new(each(9, 16), each(Rounding.all)), 1)
  expect unpack(pack(screen, memory_limit: each(0, 1000, 8000, 400_000))) == screen
}

test "a screen of several strips is restored" {
  // At the largest width, a strip has 16 rows.
  var screen = Screen { width: 65_535, height: 17, rgb: List.filled(3 * 65_535 * 17, u8(9)) }
  screen.rgb[screen.rgb.size - 1] = 10
  packed = pack(screen)
  expect packed.size < 100 and unpack(packed) == screen
}

// Text lands on other text, across patches, and partly off the screen.
fn collage(edit rng: random.Rng, font: Font) -> Screen {
  colors: List<Color> = [0, 0xff_ff_ff, 0x01_00_00, 0xe0_30_30, u32(rng.below(1 << 24))]
  var screen = blank(rng.between(1, 70), rng.between(1, 40), colors[rng.below(5)])
  for _ in 0..rng.below(12) {
    (x, y, color) = (rng.between(-8, 60), rng.between(-8, 36), colors[rng.below(5)])
    if rng.below(4) == 0 {
      fill(edit screen, x, y, rng.between(1, 40), rng.between(1, 16), color)
    } else {
      font.draw(edit screen, x, y, "{rng.below(300)}.1", color)
    }
  }

  screen
}

test "any series of collages is restored" (seed: u32) {
  var rng = random.new(seed), unpacker = Unpacker.new()
  var packer = Packer.new([0, 900, 3000, 50_000][rng.below(4)])
  font = Font.new(rng.between(6, 14), Rounding.all[rng.below(2)])
  for _ in 0..3 {
    screen = collage(edit rng, font)
    expect unpacker.unpack(packer.pack(screen)) == screen
  }
}

test "a solid mark is restored on two backgrounds, though its pixels don't show which" {
  var screen = blank(60, 12, 0x10_10_10), packer = Packer.new(), unpacker = Unpacker.new()
  fill(edit screen, 30, 0, 30, 12, 0x00_60_00)
  for left in [8, 45] { fill(edit screen, left, 4, 2, 3, 0xff_ff_ff) }
  for _ in 0..2 { expect unpacker.unpack(packer.pack(screen)) == screen }
}
