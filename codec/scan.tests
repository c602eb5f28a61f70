import cursor
import random
import ../demo/board { draw_board }
import ../demo/drawing { Font, blank, fill }
import ./blend { Colors }
import ./finder { Cell }
import ./renditions { Renditions }
import ./sketch { Sketch, sketch }

// Returns the cells of the rows from `top` down, and the backdrop that a reader would get.
fn scanned(width: Int, rgb: [u8], top: Int = 0) -> (List<Cell>, List<u8>) {
  require top < rgb.size / (3 * width)

  picture = Picture { width, height: rgb.size / (3 * width), rgb }
  strip = Rect { left: 0, top, right: width, bottom: picture.height }
  renditions = Renditions.new(0)
  var carrier = Carrier.new(picture, renditions, strip, [])
  var finder = Finder.new(picture, renditions, strip, strip.area(), 1 << 20)
  var bytes = List<u8>(), behind = List.filled(3 * strip.area(), u8(0))
  scan(picture, strip, edit carrier, edit finder).0.finish(edit bytes)
  var input = cursor.new(bytes)
  var reader = backdrop.Reader.new(edit input, width, strip.height())
  reader.read_to(strip.height(), edit behind)
  (finder.cells, behind)
}

test "characters come out in reading order, with their colors, and leave their backgrounds" {
  font = Font.new(14)
  var screen = blank(120, 20, 0x10_10_10)
  fill(edit screen, 58, 2, 60, 16, 0x00_60_00)
  cleared = copy screen.rgb
  font.draw(edit screen, 2, 3, "-1.5 +2", 0xff_40_40)
  font.draw(edit screen, 62, 3, "87.0", 0xff_ff_ff)

  (cells, behind) = scanned(120, screen.rgb)
  expect behind == cleared
  expect cells.size == 10 and cells.is_sorted_by(cell => cell.box.left)
  expect cells[..6].all(cell => cell.colors == Colors { background: 0x10_10_10, ink: 0xff_40_40 })
  expect cells[6..].all(cell => cell.colors == Colors { background: 0x00_60_00, ink: 0xff_ff_ff })
}

test "every character on a board is found" {
  (screen, characters) = draw_board(400, 100, Font.new(each(14, 16, 23)), 1)
  expect scanned(400, screen.rgb).0.size == characters
}

test "characters that cross a strip's edge are lifted whole" {
  var screen = blank(60, 16, 0x10_10_10)
  Font.new(14).draw(edit screen, 6, 1, "4096", 0xff_ff_ff)
  whole = scanned(60, screen.rgb).0
  expect whole.size == 4 and scanned(60, screen.rgb, top: each(4..11)).0 == whole
}

test "a faint character takes its neighbor's ink, unless it's of another hue" {
  inks = scanned(8, sketch(["........", ".6.9.6.z", "........"]).rgb).0.map(cell => cell.colors.ink)
  expect inks == [0xff_ff_ff, 0xff_ff_ff, 0xff_ff_ff, 'z']
}

type Density = Int where 1 <= it <= 12

test "drawing the cells on the backdrop restores any speckled picture" (
  seed: u32,
  density: Density,
) {
  var rng = random.new(seed)
  drawn = Sketch.of(
    70,
    List.filled_by(70 * 9, _ => u32(Int(rng.below(16) < density) * (1 + 90 * rng.below(3)))),
  )
  (cells, behind) = scanned(70, drawn.rgb)
  var restored = copy behind
  for cell in cells {
    drawn.picture()
      .patch(cell.box)
      .draw(edit restored[3 * (70 * cell.box.top + cell.box.left)..], 210)
  }

  expect restored == drawn.rgb and cells.sum(cell => cell.box.area()) <= 70 * 9
}
