import ./dictionary { Mask }

// These two have the same size and center, so only comparing them tells them apart.
const ring: List<u8> = [90, 240, 90, 240, 0, 240, 90, 240, 90]
const cross: List<u8> = [20, 240, 20, 240, 240, 240, 20, 240, 20]

fn holding(masks: [List<u8>]) -> Dictionary {
  var dictionary = Dictionary.new(8000)
  for coverage in masks { _ = dictionary.learn(Mask { width: 3, height: 3, coverage }) }
  dictionary
}

test "a mask and its ink are recognized in any colors that can be told apart" (a: u32, b: u32) {
  colors = Colors { background: a & 0xff_ffff, ink: b & 0xff_ffff }
  if distance(colors.background, colors.ink) < 30 { return }
  for number, mask in [ring, cross] {
    pixels = mask.map(coverage => colors.blend(coverage))
    expect closest_mask(holding([ring, cross]), 3, colors.background, pixels) == number
    expect distance(ink_for(mask, colors.background, pixels, []), colors.ink) <= 3
    expect ink_for(mask, colors.background, pixels, [colors.background, colors.ink]) == colors.ink
  }
}

test "another character isn't offered" {
  expect closest_mask(holding([ring]), 3, 0, cross.map(coverage => u32(coverage))) is none
}
