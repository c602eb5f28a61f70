// Sizes and boxes, in pixels.

// The format stores a width or a height in 16 bits.
pub type Side = Int where 0 <= it <= 65_535

// The right and bottom edges are just outside it.
pub data Rect { left: Int, top: Int, right: Int, bottom: Int }

pub inline fn Rect.width(self) -> Int { @right - @left }
pub inline fn Rect.height(self) -> Int { @bottom - @top }
pub inline fn Rect.area(self) -> Int { @width() * @height() }

// Whether a box that isn't empty lies wholly inside this one.
pub inline fn Rect.contains(self, box: Rect) -> Bool {
  @left <= box.left < box.right <= @right and @top <= box.top < box.bottom <= @bottom
}

pub inline fn Rect.overlaps(self, box: Rect) -> Bool {
  @left < box.right and box.left < @right and @top < box.bottom and box.top < @bottom
}

// The smallest box that has both.
pub inline fn Rect.around(self, box: Rect) -> Rect {
  Rect {
    left: min(@left, box.left),
    top: min(@top, box.top),
    right: max(@right, box.right),
    bottom: max(@bottom, box.bottom),
  }
}

// Whether a box has some rows in a strip, and goes past neither its right edge nor the screen's
// bottom.
pub inline fn Rect.touches(self, strip: Rect, screen_height: Int) -> Bool {
  (@right <= strip.right)
    & (@bottom <= screen_height)
    & (@top < strip.bottom)
    & (strip.top < @bottom)
}

// Whether its numbers are small enough that sums of them can't overflow. A box on a screen is.
pub spec fn Rect.is_small(self) -> Bool {
  0 <= @left <= @right <= 1 << 17 and 0 <= @top <= @bottom <= 1 << 17
}

pub const largest_screen = Rect { left: 0, top: 0, right: 65_535, bottom: 65_535 }

pub spec fn Rect.is_on_a_screen(self) -> Bool { @is_small() and max(@right, @bottom) <= 65_535 }
