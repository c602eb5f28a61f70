import random

fn colors_of(patch: Patch) -> List<Color> {
  var colors = List<Color>()
  patch.read_colors(edit colors)
  expect colors == List.filled_by(
    patch.width * patch.height,
    i => color_at(patch.row(i / patch.width), i % patch.width),
  )
  colors
}

// Few bytes differ, so that equal pixels and equal patches are common.
fn sparse_bytes(edit rng: random.Rng, size: Int) -> List<u8> {
  rarity = 1 << rng.below(9)
  List.filled_by(size, _ => if rng.below(rarity) == 0 { u8(1 << rng.below(8)) } else { 0 })
}

fn box_within(edit rng: random.Rng, width: Int, height: Int) -> Rect {
  (left, top) = (rng.between(0, 25 - width), rng.between(0, 5 - height))
  Rect { left, top, right: left + width, bottom: top + height }
}

test "rows are compared as they would be a pixel at a time" (seed: u32) {
  var rng = random.new(seed)
  (a, b) = (sparse_bytes(edit rng, block_bytes), sparse_bytes(edit rng, block_bytes))
  color = color_at(a, rng.below(64))
  (by_color, by_pixels) = (unlike_color(a, color), unlike_pixels(a, b))
  for x in 0..64 {
    expect ((by_color >> x) & 1 == 1) == (color_at(a, x) != color)
    expect ((by_pixels >> x) & 1 == 1) == (a.chunk(x, 3) != b.chunk(x, 3))
  }
}

test "patches are compared and hashed by their own pixels alone" (seed: u32) {
  var rng = random.new(seed), alone = List<u8>()
  bytes = sparse_bytes(edit rng, 3 * 25 * 5)
  picture = Picture { width: 25, height: 5, rgb: bytes }
  (width, height) = (rng.between(1, 25), rng.between(1, 5))
  a = picture.patch(box_within(edit rng, width, height))
  b = picture.patch(box_within(edit rng, width, height))
  expect a.has_same_pixels(b) == (colors_of(a) == colors_of(b))

  append_colors(edit alone, colors_of(a))
  same = Patch.packed(alone, width, height)
  expect a.has_same_pixels(same) and a.hash() == same.hash()
}

test "drawing a patch changes its box and nothing else" (seed: u32) {
  var rng = random.new(seed)
  (width, height) = (rng.between(1, 25), rng.between(1, 5))
  box = box_within(edit rng, width, height)
  source = rng.bytes(3 * width * height + rng.below(2) * patch_slack)
  var quick = rng.bytes(3 * 25 * 5), plain = copy quick
  start = 3 * (25 * box.top + box.left)
  Patch.packed(source, width, height).draw(edit quick[start..], 75)
  for i in 0..3 * width * height {
    plain[start + i / (3 * width) * 75 + i % (3 * width)] = source[i]
  }

  expect quick == plain
}

test "a range of bits may reach past either end" {
  expect bits_between(1, 3) == 6 and bits_between(-5, 1) == 1 and bits_between(63, 99) == 1 << 63
  expect bits_between(each(3, 64, 70), 3) == 0
}
