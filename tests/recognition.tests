// A character is learned once and recognized in other colors, and reused only where that's cheaper.
import random
import ../demo/board { draw_board }
import ../demo/drawing { Font, Rounding, blank, fill }
import ../demo/ideographs { draw_ideographs }
import ../smoothtext { Counts, Packer, Screen, Unpacker, pack, unpack }
import ./screens { Color, cairo_screen, fading, small_board }

test "a series learns its characters once" {
  var packer = Packer.new(), unpacker = Unpacker.new()
  screen = small_board(1)
  first = packer.pack(screen)
  expect packer.counts.learned > 10
  second = packer.pack(screen)
  expect packer.counts.learned == 0 and 3 * second.size < first.size
  expect unpacker.unpack(first) == screen and unpacker.unpack(second) == screen
}

const alphabet = "0123456789.+-AEKNRT"

fn alphabet_in(font: Font, background: Color, ink: Color) -> Screen {
  var screen = blank(font.advance * alphabet.size + 8, font.height + 4, background)
  font.draw(edit screen, 4, 2, alphabet, ink)
  screen
}

// The most that any one channel differs.
fn contrast(a: Color, b: Color) -> Int {
  List.filled_by(4, i => (Int(a.be_bytes()[i]) - b.be_bytes()[i]).abs()).max() else 0
}

test "characters that were learned in white on black are recognized in other colors" (seed: u32) {
  var rng = random.new(seed), packer = Packer.new(100_000), unpacker = Unpacker.new()
  (background, ink) = (u32(rng.below(1 << 24)), u32(rng.below(1 << 24)))
  rounding = Rounding.all[rng.below(2)]
  font = Font.new(16, rounding)
  _ = unpacker.unpack(packer.pack(alphabet_in(font, 0, 0xff_ff_ff)))
  expect packer.counts == Counts { learned: alphabet.size }

  screen = alphabet_in(font, background, ink)
  packed = packer.pack(screen)
  expect unpacker.unpack(packed) == screen

  // In fainter text, an edge can round away altogether, which leaves another shape.
  if contrast(background, ink) >= 64 {
    expect packer.counts == Counts { reused: alphabet.size }
    if rounding == :once { expect packed.size < 45 + 2 * alphabet.size }
  }
}

test "a thousand characters of one size are all recognized in other colors" {
  set_time_limit(120s)
  var packer = Packer.new()
  _ = packer.pack(draw_ideographs(1000, 12, 0, 0xff_ff_ff))
  expect packer.counts == Counts { learned: 1000 }
  _ = packer.pack(draw_ideographs(1000, 12, 0x10_20_60, 0xff_e0_40))
  expect packer.counts == Counts { reused: 1000 }
}

test "a real renderer's text is restored, and its digits are recognized in each color" {
  var packer = Packer.new()
  expect unpack(packer.pack(cairo_screen())) == cairo_screen()
  expect packer.counts.reused >= 3 * 11
}

test "a board of prices costs a fraction of its plain pixels" {
  (screen, characters) = draw_board(1000, 400, Font.new(16), 1)
  size = pack(screen).size
  expect size < 2 * characters and 5 * size < pack(screen, memory_limit: 0).size
}

test "a flash's shades are paid for once, though its screens have several strips" {
  set_time_limit(120s)
  var packer = Packer.new(100_000), unpacker = Unpacker.new(), sizes = List<Int>()
  font = Font.new(16, :twice)
  for shade in [u32(0x10_90_10), 0x10_70_10, 0x10_90_10, 0x10_70_10, 0x10_70_10] {
    screen = fading(font, shade)
    packed = packer.pack(screen)
    expect unpacker.unpack(packed) == screen
    expect packer.counts
      == if sizes.is_empty() { Counts { reused: 14, learned: 11 } } else { Counts { reused: 25 } }
    sizes.push(packed.size)
  }

  expect sizes[4] < sizes[3] < sizes[1]
}

fn with_dot(background: Color, left: Int) -> Screen {
  var screen = blank(60, 20, background)
  fill(edit screen, left, 12, 2, 2, 0xff_ff_ff)
  screen
}

test "a dot isn't reused if the background that it was learned on makes it dearer than its pixels" {
  var packer = Packer.new(), unpacker = Unpacker.new()
  _ = unpacker.unpack(packer.pack(with_dot(0x10_90_30, 50)))
  expect unpacker.unpack(packer.pack(with_dot(0, 8))) == with_dot(0, 8)
  expect packer.counts == Counts { plain: 1 }
}

test "a dot is reused on a new background, if its ink is in use there" {
  var packer = Packer.new(), unpacker = Unpacker.new()
  for (background, left) in [(u32(0x10_90_30), 50), (0x20_00_40, 20), (0x20_00_40, 30)] {
    var screen = with_dot(background, left)
    Font.new(12).draw(edit screen, 4, 1, "4", 0xff_ff_ff)
    expect unpacker.unpack(packer.pack(screen)) == screen
    expect left == 50 or packer.counts == Counts { reused: 2 }
  }
}

// Returns the counts for a line that begins with a solid dot, after it's moved to another
// background.
fn counts_beside_dot(font: Font, first: Color, second: Color) -> Counts {
  var packer = Packer.new(100_000)
  for (background, left) in [(first, 32), (second, 8)] {
    var screen = blank(140, 24, background)
    fill(edit screen, left, 4 + font.height / 2, 2, 2, 0xff_ff_ff)
    font.draw(edit screen, left + 3, 4, "+ 4 7 1 0", 0xff_ff_ff)
    _ = packer.pack(screen)
  }

  packer.counts
}

test "the characters beside a dot from another background are still recognized" {
  expect counts_beside_dot(Font.new(12), 0x11_13_2b, 0x16_10_28).learned == 0
}

test "characters beside a dot are recognized in any font, on any two dark backgrounds" (seed: u32) {
  var rng = random.new(seed)
  first = u32(rng.below(1 << 24)) & 0x7f_7f_7f
  second = first ^ (u32(rng.below(1 << 24)) & (0x01_01_01 * u32((1 << rng.between(1, 7)) - 1)))
  expect counts_beside_dot(Font.new(rng.between(8, 16)), first, second).learned == 0
}
