import ./sketch { sketch }

fn outline_from(canvas: Canvas, left: Int, top: Int) -> Rect? {
  var outliner = Outliner.new(canvas, 0)
  outliner.outline(Rect { left, top, right: left + 1, bottom: top + 1 })
}

test "an outline takes in all the ink that touches, and no more" {
  canvas = sketch([
    ".......",
    "...9...",
    ".5.9.9.",
    ".999.9.",
    ".......",
  ])

  expect outline_from(canvas, 3, 1) == Rect { left: 1, top: 1, right: 4, bottom: 4 }
}

test "ink may reach the edges of the screen" {
  expect outline_from(sketch([".9", "95"]), 1, 0) == Rect { left: 0, top: 0, right: 2, bottom: 2 }
}

test "a character that touches grid lines is outlined without them" {
  clear = ".".repeat(40)
  canvas = sketch(["#..{clear}", "#59{clear}", "#.9{clear}", "#".repeat(43)])
  expect outline_from(canvas, 1, 1) == Rect { left: 1, top: 1, right: 3, bottom: 3 }
}

test "a patch of another background isn't text" {
  var rows = List.filled(10, ".######.")
  (rows[0], rows[4], rows[9]) = ("........", ".##95##.", "........")
  expect outline_from(sketch(rows), 1, 1) is none
}

test "a mark that's too tall isn't text" {
  expect outline_from(sketch(List.filled(max_height, ".9.")), 1, 0) is not none
  expect outline_from(sketch(List.filled(max_height + 1, ".9.")), 1, 0) is none
}

test "two lines of text aren't taken as one, but a dot stays with its letter" {
  whole = Rect { left: 0, top: 0, right: 1, bottom: 13 }
  two_lines = sketch(List.filled_by(13, y => if y == 6 { "." } else { "9" }))
  dotted = sketch(List.filled_by(13, y => if y == 2 { "." } else { "9" }))
  var first = Outliner.new(two_lines, 0), second = Outliner.new(dotted, 0)
  expect first.outline(whole) is none and second.outline(whole) == whole
}
