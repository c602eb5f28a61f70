// Cuts a screen into strips, and shares the packer's effort among them. Strips only read the
// dictionary, so they can be spread over the cores.
import ./geometry { Rect, Side }

pub data Strips { width: Side, height: Side }

// A strip this large stays in a core's cache. Each learns its own odds, so smaller ones would
// compress less well.
const strip_pixels = 1 << 19

pub fn Strips.rows(self) -> Int { max(strip_pixels / max(@width, 1), 16) }

pub fn Strips.count(self) -> Size {
  if @width == 0 { 0 } else { @height.ceil_div(@rows()) }
}

pub fn Strips.screen(self) -> Rect { Rect { left: 0, top: 0, right: @width, bottom: @height } }

pub fn Strips.strip(self, number: Int) -> Rect {
  claim if 0 <= number < @count() {
    result.is_on_a_screen() and result.top < result.bottom and result.area() <= 1 << 20
  }

  Rect { ..@screen(), top: number * @rows(), bottom: min((number + 1) * @rows(), @height) }
}

// Visits the number of each strip that a box on the screen has rows in.
pub inline fn Strips.each_touched(self, box: Rect, visit: fn(Int)) {
  rows = u32(@rows())
  for number in u32(box.top) / rows..u32(box.bottom - 1) / rows + 1 { visit(number) }
}

// The packer's effort is limited in proportion to this. A small screen may take as long as a 4K
// one.
pub fn Strips.budgeted_area(self) -> Int { max(@width * @height, 3840 * 2160) }

// Each strip's part of that area.
pub fn Strips.share(self) -> Int { @budgeted_area() / @count() }

// A reader refuses more than one cell for this many pixels of that area, in the lessons or in a
// strip. It's part of the format, and about twice as many as the finder lifts.
pub const pixels_per_cell = 20

// How many pixels of lessons may be thrown away, to pack a screen again. The slowest lessons take
// half of the second, so there isn't time for more than a small part of them.
pub fn Strips.patience(self) -> Int { @budgeted_area() / 32 }
