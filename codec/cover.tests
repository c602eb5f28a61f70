import random

fn any_box(edit rng: random.Rng) -> Rect {
  (left, top) = (rng.below(140), rng.below(35))
  Rect {
    left,
    top,
    right: rng.between(left + 1, min(left + (2 << rng.below(7)), 140)),
    bottom: top + rng.between(1, 20),
  }
}

test "a cover hides just the pixels of its boxes, and those past the edge" (seed: u32) {
  var rng = random.new(seed), cover = Cover.new(Rect { left: 0, top: 5, right: 140, bottom: 25 })
  var model = List.filled_by(192 * 60, i => i % 192 >= 140)
  for _ in 0..5 {
    box = any_box(edit rng)
    rows = List.filled_by(box.height(), y => box.top + y).filter(y => 5 <= y < 25)
    expect cover.hides(box)
      == rows.all(y => not model[192 * y + box.left..192 * y + box.right].has(false))
    expect cover.count(box)
      == rows.sum(y => model[192 * y + box.left..192 * y + box.right].count(is_set => is_set))
    cover.add(box)
    expect cover.hides(box)
    for y in rows { model[192 * y + box.left..192 * y + box.right].fill(true) }
  }

  for i in 192 * 5..192 * 25 {
    expect ((cover.word(i % 192 / 64, i / 192) >> (i % 64)) & 1 == 1) == model[i]
  }
}

test "a gap ends at the nearest hidden pixels, or at its bounds" {
  var cover = Cover.new(Rect { left: 0, top: 5, right: 300, bottom: 7 })
  cover.add(Rect { left: 10, top: 5, right: 64, bottom: 6 })
  cover.add(Rect { left: 200, top: 5, right: 201, bottom: 6 })
  expect cover.gap_around(each(64, 130, 199), 5, 0, 300) == (64, 200)
  expect cover.gap_around(130, 5, 70, 195) == (70, 195) and cover.gap_around(63, 5, 0, 300) is none
  expect cover.gap_around(63, 6, 0, 300) == (0, 300)
}
