import ./sketch { sketch }

fn ends(rows: [Str]) -> List<Int> {
  canvas = sketch(rows)
  character_ends(canvas, Rect { left: 0, top: 0, right: canvas.width, bottom: canvas.height }, 0)
}

test "characters are cut apart where they touch most faintly" {
  expect ends(["9921199", "92...19"]) == [4, 7]
}

test "a faint edge stays with its character" { expect ends(["19991", "19.91"]) == [5] }

test "a thin stroke isn't cut" { expect ends(["9559", "9..9"]) == [4] }
