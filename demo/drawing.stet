// Draws smoothed text for the demo and the tests. It shares no code with the coder.
import random
import ../smoothtext { Screen }

// Each stroke is a series of points "xy". A digit spans 0 to 4 across, and 0 to 8 down.
table strokes(character: u8) -> Str {
  '0'  => "10 30 41 47 38 18 07 01 10"
  '1'  => "02 20 28,08 48"
  '2'  => "01 10 30 41 43 08 48"
  '3'  => "01 10 30 41 43 34 24,34 45 47 38 18 07"
  '4'  => "38 30 06 46"
  '5'  => "40 00 03 33 44 47 38 18 07"
  '6'  => "30 20 02 07 18 38 47 45 34 04"
  '7'  => "00 40 18"
  '8'  => "14 03 01 10 30 41 43 34 14 05 07 18 38 47 45 34"
  '9'  => "18 28 46 41 30 10 01 03 14 44"
  '.'  => "27 28"
  '+'  => "04 44,22 26"
  '-'  => "14 34"
  'A'  => "08 20 48,15 35"
  'E'  => "40 00 08 48,04 34"
  'K'  => "00 08,40 04 48"
  'N'  => "08 00 48 40"
  'R'  => "08 00 30 41 43 34 04,24 48"
  'T'  => "00 40,20 28"
  else => ""
}

// Renderers differ in whether they round the whole blend, or the ink's and the background's shares.
pub type Rounding = once | twice

pub type Font {
  pub readonly advance: Int,
  pub readonly height: Int,
  rounding: Rounding,
  tiles: List<List<u8>>,  // The coverage for each byte, which is blank if it has no strokes.
}

pub fn Font.new(height: Int, rounding: Rounding = :once) -> Font {
  advance = height * 9 / 16
  tiles = List.filled_by(256, character => tile(u8(character), advance, height))
  Font { advance, height, rounding, tiles }
}

data Point { x: F64, y: F64 }

fn tile(character: u8, width: Int, height: Int) -> List<u8> {
  var coverage = List.filled(width * height, u8(0))
  unit = F64(height) / 14.0
  for stroke in strokes(character).split(',') {
    points = stroke.words().map(xy => Point {
      x: (F64(xy[0] - '0') * 1.1 + 1.7) * unit,
      y: (F64(xy[1] - '0') + 3.0) * unit,
    })

    for end in 1..points.size {
      for i, edit pixel in coverage {
        center = Point { x: F64(i % width) + 0.5, y: F64(i / width) + 0.5 }
        inside = 0.6 * unit + 0.5 - center.distance_to_line(points[end - 1], points[end])
        pixel = max(pixel, u8((255.0 * inside).to_int_clamped(0, 255)))
      }
    }
  }

  coverage
}

fn Point.distance_to_line(self, from: Point, to: Point) -> F64 {
  (dx, dy) = (to.x - from.x, to.y - from.y)
  along = (((@x - from.x) * dx + (@y - from.y) * dy) / (dx * dx + dy * dy)).clamp(0.0, 1.0)
  ((from.x + along * dx - @x).powi(2) + (from.y + along * dy - @y).powi(2)).sqrt()
}

// Colors are 0xRRGGBB.
pub fn blank(width: Int, height: Int, color: u32) -> Screen {
  Screen { width, height, rgb: color.be_bytes()[1..].repeat(width * height) }
}

// Each seed gives other random bytes.
pub fn noise(width: Int, height: Int, seed: Int) -> Screen {
  var rng = random.new(seed)
  Screen { width, height, rgb: rng.bytes(3 * width * height) }
}

// Whatever falls outside the screen is left out.
pub fn fill(edit screen: Screen, left: Int, top: Int, width: Int, height: Int, color: u32) {
  for y in top..top + height {
    for x in left..left + width { paint(edit screen, x, y, color, 255, :once) }
  }
}

pub fn Font.draw(self, edit screen: Screen, left: Int, top: Int, text: Str, ink: u32) {
  for column, character in text.bytes {
    for i, coverage in @tiles[character] {
      x = left + column * @advance + i % @advance
      if coverage > 0 {
        paint(edit screen, x, top + i / @advance, ink, coverage, @rounding)
      }
    }
  }
}

pub fn paint(edit screen: Screen, x: Int, y: Int, ink: u32, coverage: Int, rounding: Rounding) {
  if not (0 <= x < screen.width and 0 <= y < screen.height) { return }
  for channel in 0..3 {
    at = 3 * (y * screen.width + x) + channel
    ink_share = Int(u8.wrap(ink >> (16 - 8 * channel))) * coverage
    background_share = Int(screen.rgb[at]) * (255 - coverage)
    screen.rgb[at] = u8(match rounding {
      :once => (ink_share + background_share + 127) / 255
      :twice => (ink_share + 127) / 255 + (background_share + 127) / 255
    })
  }
}

pub data Pane { left: Int, top: Int, width: Int, height: Int }

// Copies a pane's pixels from the same place on another screen.
pub fn paste(edit screen: Screen, pane: Pane, from: Screen) {
  scroll(edit screen, pane, from, 0, 0)
}

// Copies a pane from another screen, moved this far to the right and down within its own edges.
// What would come in from outside is left as it is.
pub fn scroll(edit screen: Screen, pane: Pane, from: Screen, right: Int, down: Int) {
  (left, size) = (pane.left + max(right, 0), 3 * (pane.width - right.abs()))
  for y in pane.top + max(down, 0)..pane.top + pane.height + min(down, 0) {
    row = from.rgb[3 * ((y - down) * from.width + left - right)..][..size]
    screen.rgb[3 * (y * screen.width + left)..][..size].copy_from(row)
  }
}

// Copies all of a smaller screen, with its top left corner here.
pub fn place(edit screen: Screen, left: Int, top: Int, window: Screen) {
  for y in 0..window.height {
    row = window.rgb.chunk(y, 3 * window.width)
    screen.rgb[3 * ((top + y) * screen.width + left)..][..row.size].copy_from(row)
  }
}

// Each pixel is a mix of the four nearest, as when a display scales an old program's window.
pub fn enlarged(small: Screen, width: Int, height: Int) -> Screen {
  var screen = blank(width, height, 0)
  for y in 0..height {
    (above, below, down) = nearest_two(y, height, small.height)
    (upper, lower) =
      (small.rgb.chunk(above, 3 * small.width), small.rgb.chunk(below, 3 * small.width))
    for x in 0..width {
      (left, right, across) = nearest_two(x, width, small.width)
      for channel in 0..3 {
        (a, b) = (3 * left + channel, 3 * right + channel)
        high = (128 - across) * upper[a] + across * upper[b]
        low = (128 - across) * lower[a] + across * lower[b]
        screen.rgb[3 * (y * width + x) + channel] = u8(((128 - down) * high + down * low) >> 14)
      }
    }
  }

  screen
}

// Returns the small places on each side of a large one, and the second's share out of 128.
fn nearest_two(at: Int, size: Int, small_size: Int) -> (Int, Int, Int) {
  center = max(64 * (2 * at + 1) * small_size / size - 64, 0)
  (center / 128, min(center / 128 + 1, small_size - 1), center % 128)
}
