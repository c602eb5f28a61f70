import ../stc1/dictionary as plain_dictionary
import ../stc1/matcher as plain
import ./mask_table { Mask }

// These two have the same size and center, so only comparing them tells them apart.
const ring: List<u8> = [90, 240, 90, 240, 0, 240, 90, 240, 90]
const cross: List<u8> = [20, 240, 20, 240, 240, 240, 20, 240, 20]

fn holding(masks: [List<u8>]) -> MaskTable {
  var table = MaskTable.new(2000)
  for coverage in masks { _ = table.learn(Mask { width: 3, height: 3, coverage }) }
  table
}

test "a mask and its ink are recognized in any colors that can be told apart" (a: u32, b: u32) {
  colors = Colors { background: a & 0xff_ffff, ink: b & 0xff_ffff }
  if distance(colors.background, colors.ink) < 30 { return }
  for number, mask in [ring, cross] {
    pixels = mask.map(coverage => colors.blend(coverage))
    expect closest_mask(holding([ring, cross]), 3, colors.background, pixels) == number
    expect distance(ink_for(mask, colors.background, pixels, []), colors.ink) <= 3
  }
}

test "a cell is matched as the plain matcher would match it" (a: u32, b: u32, noise: [u32; 9]) {
  colors = Colors { background: a & 0xff_ffff, ink: b & 0xff_ffff }
  pixels = List.filled_by(9, i => colors.blend(ring[i]) ^ (noise[i] & 0x07_0f_1f))
  var dictionary = plain_dictionary.Dictionary.new(8000)
  for coverage in [ring, cross] {
    _ = dictionary.learn(plain_dictionary.Mask { width: 3, height: 3, coverage })
  }

  expect closest_mask(holding([ring, cross]), 3, colors.background, pixels)
    == plain.closest_mask(dictionary, 3, colors.background, pixels)
  expect ink_for(ring, colors.background, pixels, [a, colors.ink])
    == plain.ink_for(ring, colors.background, pixels, [a, colors.ink])
}
