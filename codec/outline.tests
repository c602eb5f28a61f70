import random
import ../stc1/canvas { Canvas }
import ../stc1/outline as plain
import ./sketch { Sketch, sketch }

fn outline_of(picture: Picture, start: Rect, highest: Int = 0) -> Rect? {
  var outliner = Outliner.new(picture)
  outliner.start(0, start)
  box = try outliner.outline(start.left, highest)
  if outliner.may_be_text(box) { box } else { none }
}

fn outline_from(drawn: Sketch, left: Int, top: Int, highest: Int = 0) -> Rect? {
  outline_of(drawn.picture(), Rect { left, top, right: left + 1, bottom: top + 1 }, highest)
}

const hook = [".......", "...9...", ".5.9.9.", ".999.9.", "......."]

test "an outline takes in all the ink that touches, and no more" {
  expect outline_from(sketch(hook), 3, 1) == Rect { left: 1, top: 1, right: 4, bottom: 4 }
}

test "a mark that reaches too far up is given up" {
  expect outline_from(sketch(hook), 1, 2, highest: 1) is not none
  expect outline_from(sketch(hook), 1, 2, highest: 2) is none
}

test "a character that touches grid lines is outlined without them" {
  clear = ".".repeat(40)
  drawn = sketch(["#..{clear}", "#59{clear}", "#.9{clear}", "#".repeat(43)])
  expect outline_from(drawn, 1, 1) == Rect { left: 1, top: 1, right: 3, bottom: 3 }
}

test "a patch of another background isn't text" {
  var rows = List.filled(10, ".######.")
  (rows[0], rows[4], rows[9]) = ("........", ".##95##.", "........")
  expect outline_from(sketch(rows), 1, 1) is none
}

test "a mark that's too tall or too wide isn't text" {
  expect outline_from(sketch(List.filled(max_height, ".9.")), 1, 0) is not none
  expect outline_from(sketch(List.filled(max_height + 1, ".9.")), 1, 0) is none
  (blank, x) = (".".repeat(max_width + 2), each(1, 130, max_width))
  expect outline_from(sketch([blank, ".{"59".repeat(max_width / 2)}."]), x, 1) is not none
  expect outline_from(sketch([blank, ".{"59".repeat(max_width / 2)}5"]), x, 1) is none
}

test "two lines of text aren't taken as one, but a dot stays with its letter" {
  whole = Rect { left: 0, top: 0, right: 1, bottom: 13 }
  two_lines = sketch(List.filled_by(13, y => if y == 6 { "." } else { "9" }))
  dotted = sketch(List.filled_by(13, y => if y == 2 { "." } else { "9" }))
  expect outline_of(two_lines.picture(), whole) is none
  expect outline_of(dotted.picture(), whole) == whole
}

test "marks get the plain outliner's outlines" (seed: u32) {
  // Each pixel of ink has its own color, so that there are no walls or rules.
  var rng = random.new(seed)
  (width, density) = (rng.between(1, 150), rng.between(1, 9))
  colors = List.filled_by(6 * width, i => u32(Int(rng.below(16) < density) * (i + 1)))
  at = colors.find_last_where(color => color != 0 and rng.below(20) == 0) else return
  start = Rect { left: at % width, top: at / width, right: at % width + 1, bottom: at / width + 1 }
  canvas = Canvas { width, height: 6, pixels: colors }
  var outliner = plain.Outliner.new(canvas, 0)
  expect outline_of(Sketch.of(width, colors).picture(), start) == outliner.outline(start)
}

test "a rule is found wherever the plain outliner finds one" (seed: u32) {
  var rng = random.new(seed)
  (width, x) = (rng.between(50, 99), rng.below(50))
  colors = List.filled_by(2 * width, _ => u32(Int(rng.below(20) == 0)))
  canvas = Canvas { width, height: 2, pixels: colors }
  var outliner = plain.Outliner.new(canvas, 0)
  y = rng.below(2)
  expect is_on_rule(Sketch.of(width, colors).picture(), x, y) == outliner.is_on_rule(x, y)
}
