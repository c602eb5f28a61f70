import random
import ./sketch { Sketch }

// With few colors, boxes match by chance in all sorts of shapes.
test "moves don't overlap, and have exactly the last screen's pixels" (seed: u32) {
  var rng = random.new(seed)
  (width, rarity) = (rng.between(1, 140), rng.between(2, 60))
  colors = List.filled_by(width * 12, _ => u32(rng.below(3)))
  last = Sketch.of(width, colors)
  from = [0, rng.between(-9, 9), width * rng.between(-3, 3)][rng.below(3)]
  now = Sketch.of(
    width,
    List.filled_by(
      colors.size,
      i => (colors.get(i + from) else 0) ^ u32(Int(rng.below(rarity) == 0)),
    ),
  )
  strip = Rect { left: 0, top: rng.below(3), right: width, bottom: 12 - rng.below(3) }
  busy = busy_pixels(now.picture(), strip)
  guesses = scrolls.find(now.picture(), last.picture())
  chosen = plan(now.picture(), last.picture(), guesses, strip, busy, busy, rng.below(8))
  expect chosen.size <= moves.max_count(strip)
    and chosen.is_sorted_by(move => (move.box.top, move.box.left))

  var taken = Set<(Int, Int)>()
  for move in chosen {
    expect strip.contains(move.box) and last.picture().screen().contains(move.source())
    for y in move.box.top..move.box.bottom {
      for x in move.box.left..move.box.right {
        expect taken.add((x, y))
        expect now.picture().at(x, y) == last.picture().at(x + move.shift.x, y + move.shift.y)
      }
    }
  }
}
