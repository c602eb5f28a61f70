// A summary of a character that's the same in any colors, for use as a hash key.
//
// A mask's own bytes won't do, since each pair of colors rounds them differently. Its center of
// mass hardly moves, and can be measured without knowing the ink.
import ./color { mix }

// The center is in 32nds of a pixel, from the top left corner.
pub data Shape { width: Int, height: Int, center_x: Int, center_y: Int }

// `weight_at` gives the coverage of a pixel by its index, on any scale.
pub inline fn Shape.of(width: Int, height: Int, weight_at: fn(Int) -> Int) -> Shape {
  var mass = 0, moment_x = 0, moment_y = 0
  for y in 0..height {
    for x in 0..width {
      weight = weight_at(y * width + x)
      mass += weight
      moment_x += weight * (32 * x + 16)
      moment_y += weight * (32 * y + 16)
    }
  }

  if mass == 0 { return Shape { width, height, center_x: 0, center_y: 0 } }
  Shape { width, height, center_x: moment_x / mass, center_y: moment_y / mass }
}

// A shape has a key at each depth, for when those before it are crowded.
pub const deepest = 4
pub type Depth = Int where 0 <= it <= deepest

// How far a center may move and still be found. Deeper keys are finer, to tell more shapes apart.
inline fn reach(depth: Depth) -> Int {
  if depth == 0 { 4 } else { 1 }
}

// Shapes are filed by the square that holds their center, which is twice as wide as the reach.
pub fn Shape.key(self, depth: Depth = 0) -> u32 {
  size = mix(mix(u32(depth), u32(@width)), u32(@height))
  (x, y) = if depth == 0 {
    (@center_x >> 3, @center_y >> 3)
  } else {
    (@center_x >> 1, @center_y >> 1)
  }

  mix(mix(size, u32.wrap(x)), u32.wrap(y))
}

// The keys of the four nearest squares, since rounding may have moved a center over a boundary.
pub fn Shape.nearby_keys(self, depth: Depth = 0) -> [u32; 4] {
  claim every other: Shape {
    if other.width == @width
        and other.height == @height
        and (other.center_x - @center_x).abs() <= reach(depth)
        and (other.center_y - @center_y).abs() <= reach(depth) {
      result.has(other.key(depth))
    }
  }

  step = reach(depth)
  [
    @moved(-step, -step).key(depth),
    @moved(step, -step).key(depth),
    @moved(-step, step).key(depth),
    @moved(step, step).key(depth),
  ]
}

fn Shape.moved(self, right: Int, down: Int) -> Shape {
  Shape { ..self, center_x: @center_x + right, center_y: @center_y + down }
}
