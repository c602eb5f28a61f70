// What an unpacker refuses, which refusal it gives, and where it is in its series afterward.
import random
import ../bench/checks { forged, refusal }
import ../demo/drawing { noise }
import ../smoothtext { Packer, Screen, UnpackError, Unpacker, pack, unpack }
import ./screens { cairo_screen, small_board }

test "bytes that are cut short or changed are refused" {
  packed = pack(noise(5, 4, 1))
  var unpacker = Unpacker.new()
  for at in 0..packed.size {
    expected: UnpackError = if at < 4 { :unknown_format } else { :damaged }
    var changed = copy packed
    changed[at] ^= 0x10
    expect refusal(edit unpacker, packed[..at]) == expected
    expect refusal(edit unpacker, changed) == expected
  }

  expect unpack(packed + [0]) fails :damaged
}

test "a screen with more pixels than the caller allows is refused" {
  packed = pack(noise(5, 4, 1))
  expect unpack(packed, max_pixels: 19) fails :too_many_pixels(20)
  expect unpack(packed, max_pixels: 20) succeeds
}

test "a screen that was packed with a larger dictionary than the caller allows is refused" {
  packed = pack(noise(5, 4, 1), memory_limit: 5000)
  expect unpack(packed, memory_limit: 4999) fails :needs_memory(5000)
  expect unpack(packed, memory_limit: 5000) succeeds
}

test "a refusal names the limit to raise" {
  expect "{UnpackError.needs_memory(5000)}" == "the screen needs a memory_limit of 5000 bytes"
  expect "{UnpackError.needs_allowance(60)}" == "the screen needs a screen_allowance of 60 bytes"
  expect "{UnpackError.too_many_pixels(20)}"
    == "the screen has 20 pixels, which is more than max_pixels"
}

// Packs 40 × 30 noise with a memory limit of 5,000 and an allowance that just holds it.
fn small_series(seeds: [Int]) -> List<List<u8>> {
  var packer = Packer.new(5000, 3600)
  seeds.map(seed => packer.pack(noise(40, 30, seed)))
}

test "a screen is refused for its pixels, then its memory, then its allowance, then its order" {
  (max_pixels, limit, allowance, expected): (Int, Int, Int, UnpackError) = each(
    (1199, 4999, 3599, :too_many_pixels(1200)),
    (1200, 4999, 3599, :needs_memory(5000)),
    (1200, 5000, 3599, :needs_allowance(3600)),
    (1200, 5000, 3600, :out_of_order),
  )
  var unpacker = Unpacker.new(limit, max_pixels, allowance)
  expect refusal(edit unpacker, small_series([1, 1])[1]) == expected
}

test "a stranger's packets don't lose an unpacker's place" {
  series = small_series([1, 1])
  var unpacker = Unpacker.new(5000, 1200, 3600)
  expect unpacker.unpack(series[0]) == noise(40, 30, 1)
  expect unpacker.unpack([]) fails :unknown_format
  expect unpacker.unpack(pack(noise(41, 30, 2), 5000)) fails :too_many_pixels(1230)
  expect unpacker.unpack(pack(noise(40, 30, 3), 5001)) fails :needs_memory(5001)
  expect unpacker.unpack(series[1]) == noise(40, 30, 1)
}

test "a screen that's out of order or damaged is refused, and the series can still go on" {
  var packer = Packer.new(), unpacker = Unpacker.new()
  series = List.filled_by(3, seed => packer.pack(small_board(seed)))
  expect unpack(series[1]) fails :out_of_order

  expect unpacker.unpack(series[0]) == small_board(0)
  expect unpacker.unpack(series[2]) fails :out_of_order
  expect unpacker.unpack(series[1][..50]) fails :damaged
  expect unpacker.unpack(series[1]) == small_board(1)
  expect unpacker.unpack(series[1]) fails :out_of_order
  expect unpacker.unpack(series[2]) == small_board(2)
}

test "a screen that's out of order or damaged doesn't lose the kept one" {
  var packer = Packer.new(0, 3600), unpacker = Unpacker.new(screen_allowance: 3600)
  screen = noise(40, 30, 1)
  series = List.filled_by(3, _ => packer.pack(screen))
  _ = unpacker.unpack(series[0])
  expect unpacker.unpack(series[2]) fails :out_of_order
  expect unpacker.unpack(series[1][..20]) fails :damaged
  expect unpacker.unpack(series[1]) == screen and unpacker.unpack(series[2]) == screen
}

test "an unpacker can rewind to the start of its series, and then has to go on from there" {
  seeds = [1, 1, 2, 2]
  series = small_series(seeds)
  var unpacker = Unpacker.new(screen_allowance: 3600)
  for i in [0, 1, 2, 0] { expect unpacker.unpack(series[i]) == noise(40, 30, seeds[i]) }
  expect unpacker.unpack(series[3]) fails :out_of_order
  for i in [1, 2, 3] { expect unpacker.unpack(series[i]) == noise(40, 30, seeds[i]) }
}

test "an unpacker whose allowance is too small says what it needs, and keeps its place" {
  var packer = Packer.new(0, 3600), unpacker = Unpacker.new(screen_allowance: 3599)
  expect unpacker.unpack(packer.pack(noise(40, 30, 1))) == noise(40, 30, 1)
  var other = copy packer
  expect unpacker.unpack(packer.pack(noise(40, 30, 1))) fails :needs_allowance(3600)
  expect unpacker.unpack(other.pack(noise(40, 30, 2))) == noise(40, 30, 2)
}

test "an unpacker with too small an allowance loses the rest of a series, but not the next" (
  seed: u32,
) {
  var rng = random.new(seed), packer = Packer.new(0, 360, series_length: rng.below(5))
  var unpacker = Unpacker.new(screen_allowance: each(0, 359)), is_lost = false
  for _ in 0..10 {
    screen = noise(12, 10, rng.below(2))
    packed = packer.pack(screen)
    is_lost = packer.pixels_taken > 0 or (is_lost and not packer.started_series)
    if packer.pixels_taken > 0 {
      expect unpacker.unpack(packed) fails :needs_allowance(360)
    } else if is_lost {
      expect unpacker.unpack(packed) fails :out_of_order
    } else {
      expect unpacker.unpack(packed) == screen
    }
  }
}

// These are `cairo_screen()`, as STC1 and as STC2.
const saved_stc1: [u8] = embed "../samples/cairo.stc"
const saved_stc2: [u8] = embed "../samples/series2/0.stc"

test "damage behind a good checksum gives the right screen or none" (seed: u32) {
  var rng = random.new(seed)
  saved = if each(false, true) { saved_stc1 } else { saved_stc2 }
  packed = forged(saved, rng.below(saved.size - 4), u8(rng.between(1, 255)))
  screen: Screen? = (some(unpack(packed, max_pixels: 20_000))) catch _ { none }
  expect screen is none or screen == cairo_screen()
}

test "after a forged screen has spoiled the dictionary, only a new series is accepted" {
  var packer = Packer.new(), unpacker = Unpacker.new()
  series = List.filled_by(2, seed => packer.pack(small_board(seed)))
  _ = unpacker.unpack(series[0])
  expect unpacker.unpack(forged(series[1], series[1].size - 20, 0x55)) fails :damaged
  expect unpacker.unpack(series[1]) fails :out_of_order
  expect unpacker.unpack(series[0]) == small_board(0)
}
