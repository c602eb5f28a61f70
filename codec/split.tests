import random
import ../stc1/canvas { Canvas }
import ../stc1/split as plain
import ./geometry { Rect }
import ./sketch { Sketch, sketch }

fn ends(word: Sketch, background: Color = 0) -> List<Int> {
  var splitter = Splitter.new()
  count = splitter.split(Patch.packed(word.rgb, word.width, word.height), background)
  splitter.ends[..count].map(end => Int(end))
}

test "characters are cut apart where they touch most faintly" {
  expect ends(sketch(["9921199", "92...19"])) == [4, 7]
}

test "a word is cut where the plain splitter cuts it" (seed: u32) {
  var rng = random.new(seed)
  (width, background) = (rng.between(1, [4, 35, max_width][rng.below(3)]), u32(rng.below(1 << 24)))
  colors = List.filled_by(2 * width, _ => background ^ u32(rng.below(2) * rng.below(1 << 24)))
  whole = Rect { left: 0, top: 0, right: width, bottom: 2 }
  expect ends(Sketch.of(width, colors), background)
    == plain.character_ends(Canvas { width, height: 2, pixels: colors }, whole, background)
}
