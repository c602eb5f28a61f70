import ./sketch { sketch }

fn Sift.admits(edit self, row: Str) -> Color? {
  drawn = sketch([row])
  patch = Patch.packed(drawn.rgb, row.size, 1)
  @admit(patch, patch.hash(), 0)
}

test "text is lifted, with its strongest color as its ink" {
  var sift = Sift.new(1000, :usual)
  expect sift.admits("395") == 0xff_ff_ff and sift.admits("z.") == 'z'
}

test "once the benefit of the doubt is spent, a mark in three colors is lifted only if it repeats" {
  var sift = Sift { allowance: 1000, benefit_of_doubt: 1, sifting: :usual }
  expect sift.admits("z2") is not none
  expect sift.admits("y3") is none and sift.admits("y3") is not none
}

test "when the allowance is spent, only copies of earlier cells are lifted" {
  var sift = Sift.new(2, :usual)
  expect sift.admits("95") is not none and sift.admits("59") is none
  expect sift.admits("95") is not none
}

test "copies spend the allowance too, if the dictionary won't remember the first" {
  var sift = Sift.new(4 * (effort_per_cell + 2), :strict)
  expect List.filled_by(3, _ => sift.admits("95") is not none) == [true, true, false]
}

test "every cell is lifted if they're to be sifted later" {
  var sift = Sift.new(2, :later)
  expect ["z2", "y3", "x4"].all(row => sift.admits(row) is not none)
}

test "any blend of two colors is one, and a third color isn't" (a: u32, b: u32, mask: List<u8>) {
  colors = Colors { background: a & 0xff_ff00, ink: b & 0xff_ff00 }
  pixels = mask.map(coverage => colors.blend(coverage))
  expect is_blend(colors, pixels) and not is_blend(colors, pixels + [colors.ink + 13])
}
