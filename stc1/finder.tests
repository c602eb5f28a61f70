import random
import ../demo/board { draw_board }
import ../demo/drawing { Font, blank, fill }
import ./sketch { sketch }

test "characters come out in reading order, with their colors, and leave their backgrounds" {
  font = Font.new(14)
  var screen = blank(120, 20, 0x10_10_10)
  fill(edit screen, 58, 2, 60, 16, 0x00_60_00)
  cleared = Canvas.of_rgb(120, 20, screen.rgb)
  font.draw(edit screen, 2, 3, "-1.5 +2", 0xff_40_40)
  font.draw(edit screen, 62, 3, "87.0", 0xff_ff_ff)

  var canvas = Canvas.of_rgb(120, 20, screen.rgb)
  cells = lift_cells(edit canvas).list
  expect canvas == cleared
  expect cells.size == 10 and cells.is_sorted_by(cell => cell.box.left)
  expect cells[..6].all(cell => cell.colors == Colors { background: 0x10_10_10, ink: 0xff_40_40 })
  expect cells[6..].all(cell => cell.colors == Colors { background: 0x00_60_00, ink: 0xff_ff_ff })
}

test "every character on a board is found" {
  (screen, characters) = draw_board(400, 100, Font.new(each(14, 16, 23)), 1)
  var canvas = Canvas.of_rgb(400, 100, screen.rgb)
  expect lift_cells(edit canvas).list.size == characters
}

test "a faint character takes its neighbor's ink, unless it's of another hue" {
  var canvas = sketch(["........", ".6.9.6.z", "........"])
  inks = lift_cells(edit canvas).list.map(cell => cell.colors.ink)
  expect inks == [0xff_ff_ff, 0xff_ff_ff, 0xff_ff_ff, 'z']
}

type Density = Int where 1 <= it <= 12

test "putting the cells back restores any speckled canvas" (seed: u32, density: Density) {
  var rng = random.new(seed)
  pixels = List.filled_by(30 * 20, _ => if rng.below(16) < density {
    u32(1 + 90 * rng.below(3))
  } else {
    0
  })

  original = Canvas { width: 30, height: 20, pixels }

  var canvas = copy original
  cells = lift_cells(edit canvas)
  expect cells.pixels.size <= canvas.pixels.size
  for cell in cells.list {
    canvas.put_back(cell.box, cell.colors.background, cells.pixels_of(cell))
  }

  expect canvas == original
}
