import random
import ../demo/ideographs { any_ideograph }
import ../stc1/dictionary as plain_dictionary
import ../stc1/matcher as plain
import ./mask_table { Mask }

// These two have the same size and center, so only comparing them tells them apart.
const ring: List<u8> = [90, 240, 90, 240, 0, 240, 90, 240, 90]
const cross: List<u8> = [20, 240, 20, 240, 240, 240, 20, 240, 20]

fn holding(masks: [List<u8>]) -> MaskTable {
  var table = MaskTable.new(2000)
  for coverage in masks { _ = table.learn(Mask { width: 3, height: 3, coverage }) }
  table
}

fn closest(masks: MaskTable, width: Int, background: Color, pixels: [Color]) -> Int? {
  var effort = 0
  closest_mask(masks, width, background, pixels, edit effort)
}

test "a mask and its ink are recognized in any colors that can be told apart" (a: u32, b: u32) {
  colors = Colors { background: a & 0xff_ffff, ink: b & 0xff_ffff }
  if distance(colors.background, colors.ink) < 30 { return }
  for number, mask in [ring, cross] {
    pixels = mask.map(coverage => colors.blend(coverage))
    expect closest(holding([ring, cross]), 3, colors.background, pixels) == number
    expect distance(ink_for(mask, colors.background, pixels, []), colors.ink) <= 3
  }
}

test "a cell is matched as the plain matcher would match it" (a: u32, b: u32, noise: [u32; 9]) {
  colors = Colors { background: a & 0xff_ffff, ink: b & 0xff_ffff }
  pixels = List.filled_by(9, i => colors.blend(ring[i]) ^ (noise[i] & 0x07_0f_1f))
  var dictionary = plain_dictionary.Dictionary.new(8000)
  for coverage in [ring, cross] {
    _ = dictionary.learn(plain_dictionary.Mask { width: 3, height: 3, coverage })
  }

  expect closest(holding([ring, cross]), 3, colors.background, pixels)
    == plain.closest_mask(dictionary, 3, colors.background, pixels)
  expect ink_for(ring, colors.background, pixels, [a, colors.ink])
    == plain.ink_for(ring, colors.background, pixels, [a, colors.ink])
}

test "a mask is recognized however many others have its size, and whichever were forgotten" (
  seed: u32,
) {
  set_time_limit(120s)
  var rng = random.new(seed), table = MaskTable.new(1 << 20)
  side = rng.between(10, 14)
  for _ in 0..2 {
    table.truncate(rng.below(table.size + 1))
    for _ in 0..rng.between(1, 1500) {
      _ = table.learn(Mask { width: side, height: side, coverage: any_ideograph(edit rng, side) })
    }
  }

  for _ in 0..50 {
    colors = Colors { background: u32(rng.below(1 << 24)), ink: u32(rng.below(1 << 24)) }
    if distance(colors.background, colors.ink) < 64 { continue }
    number = rng.below(table.size)
    pixels = table.get(number).coverage.map(coverage => colors.blend(coverage))
    expect closest(table, side, colors.background, pixels) == number
  }
}

test "a mask of several runs is matched as the plain matcher would, however near the bound" (
  seed: u32,
) {
  var rng = random.new(seed), table = MaskTable.new(20_000)
  var dictionary = plain_dictionary.Dictionary.new(40_000)
  (side, grain) = (rng.between(6, 12), rng.between(1, 40))
  base = List.filled_by(side * side, _ => rng.between(40, 215))
  variants = List.filled_by(5, _ => base.map(level => u8(level + rng.between(-grain, grain))))
  for coverage in variants[1..] {
    _ = table.learn(Mask { width: side, height: side, coverage })
    _ = dictionary.learn(plain_dictionary.Mask { width: side, height: side, coverage })
  }

  pixels = variants[0].map(gray => rgb(gray, gray, gray))
  expect closest(table, side, 0, pixels) == plain.closest_mask(dictionary, side, 0, pixels)
}
