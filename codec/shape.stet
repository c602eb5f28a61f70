// A summary of a character that's the same in any colors, for use as a hash key.
//
// A mask's own bytes won't do, since each pair of colors rounds them differently. Its center of
// mass hardly moves, and can be measured without knowing the ink.
import ./color { mix }

// The center is in eighths of a pixel, from the top left corner.
pub data Shape { width: Int, height: Int, center_x: Int, center_y: Int }

// `weight_at` gives the coverage of a pixel by its index, on any scale.
pub inline fn Shape.of(width: Int, height: Int, weight_at: fn(Int) -> Int) -> Shape {
  var mass = 0, moment_x = 0, moment_y = 0
  for y in 0..height {
    for x in 0..width {
      weight = weight_at(y * width + x)
      mass += weight
      moment_x += weight * (8 * x + 4)
      moment_y += weight * (8 * y + 4)
    }
  }

  if mass == 0 { return Shape { width, height, center_x: 0, center_y: 0 } }
  Shape { width, height, center_x: moment_x / mass, center_y: moment_y / mass }
}

// Shapes are filed by the quarter pixel that holds their center.
pub fn Shape.key(self) -> u32 {
  size = mix(mix(0, u32(@width)), u32(@height))
  mix(mix(size, u32.wrap(@center_x >> 1)), u32.wrap(@center_y >> 1))
}

// The keys of the four nearest quarters, since rounding may have moved a center over a boundary.
pub fn Shape.nearby_keys(self) -> [u32; 4] {
  claim every other: Shape {
    if other.width == @width
        and other.height == @height
        and (other.center_x - @center_x).abs() <= 1
        and (other.center_y - @center_y).abs() <= 1 {
      result.has(other.key())
    }
  }

  [@moved(-1, -1).key(), @moved(1, -1).key(), @moved(-1, 1).key(), @moved(1, 1).key()]
}

fn Shape.moved(self, right: Int, down: Int) -> Shape {
  Shape { ..self, center_x: @center_x + right, center_y: @center_y + down }
}
