// Grows a rectangle around a mark on a flat background, until no ink crosses its edges.
//
// These are only guesses at what's text. A wrong one costs bytes, but can't cost a pixel.
import ../codec/color { Color }
import ../codec/geometry { Rect }
import ./canvas { Canvas }

// The largest cell. These are part of the format, since a reader refuses a larger one.
pub const max_height = 96
pub const max_width = 256

// A run of one color that's this long is a rule or a panel's edge, and not part of a character.
const rule_length = 32

// Counts the pixels that it looks at, so that the caller can ration attempts that come to nothing.
pub type Outliner { canvas: read Canvas, background: Color, pub readonly looks: Int = 0 }

pub fn Outliner.new(canvas: read Canvas, background: Color) -> Outliner {
  Outliner { canvas, background }
}

// Returns the outline of the ink in `start` and all that touches it, or none if that isn't text.
pub fn Outliner.outline(edit self, start: Rect) -> Rect? {
  var box = start
  loop {
    before = box
    while box.height() <= max_height and @crosses_row(box, box.bottom - 1, box.bottom) {
      box.bottom += 1
    }

    while box.height() <= max_height and @crosses_row(box, box.top, box.top - 1) { box.top -= 1 }
    while box.width() <= max_width and @crosses_column(box, box.right - 1, box.right) {
      box.right += 1
    }

    while box.width() <= max_width and @crosses_column(box, box.left, box.left - 1) {
      box.left -= 1
    }

    if box.height() > max_height or box.width() > max_width { return none }
    if box == before { break }
  }

  if @is_panel(box) or @has_two_lines(box) { none } else { box }
}

inline fn Outliner.look(edit self, x: Int, y: Int) -> Color {
  @looks += 1
  @canvas.at(x, y)
}

inline fn Outliner.has_ink(edit self, x: Int, y: Int) -> Bool { @look(x, y) != @background }

// Whether ink in a box's top or bottom row carries on in the row outside it.
fn Outliner.crosses_row(edit self, box: Rect, inside: Int, outside: Int) -> Bool {
  if not 0 <= outside < @canvas.height { return false }
  for x in box.left..box.right {
    if @has_ink(x, outside) and @has_ink(x, inside) { return not @is_on_rule(x, outside) }
  }

  false
}

fn Outliner.crosses_column(edit self, box: Rect, inside: Int, outside: Int) -> Bool {
  if not 0 <= outside < @canvas.width { return false }
  for y in box.top..box.bottom {
    if @has_ink(outside, y) and @has_ink(inside, y) { return not @is_wall(outside, box) }
  }

  false
}

pub fn Outliner.is_on_rule(edit self, x: Int, y: Int) -> Bool {
  color = @look(x, y)
  var left = x, right = x + 1
  while right - left < rule_length and right < @canvas.width and @look(right, y) == color {
    right += 1
  }

  while right - left < rule_length and left > 0 and @look(left - 1, y) == color { left -= 1 }
  right - left == rule_length
}

// Whether a column has one color from above the box to below it. No stroke of a character does, so
// it's a grid line or the next field's background.
pub fn Outliner.is_wall(edit self, x: Int, box: Rect) -> Bool {
  color = @look(x, box.top)
  for y in max(box.top - 1, 0)..min(box.bottom + 1, @canvas.height) {
    if @look(x, y) != color { return false }
  }

  true
}

// Whether the box is a frame or a patch of another background, which may have text of its own.
fn Outliner.is_panel(edit self, box: Rect) -> Bool {
  if box.width() < 5 or box.height() < 7 { return false }
  middle = box.left + box.width() / 2
  if @has_ink(middle, box.top) and @is_on_rule(middle, box.top) { return true }

  var clear = 0, flat = 0
  for y in box.top + 1..box.bottom {
    for x in box.left + 1..box.right {
      color = @look(x, y)
      clear += Int(color == @background)
      flat += Int((color == @canvas.at(x - 1, y)) & (color == @canvas.at(x, y - 1)))
    }
  }

  16 * clear < box.area() and 5 * flat > box.area()
}

// Whether a clear row divides the box into parts that are both too tall to be dots or accents.
fn Outliner.has_two_lines(edit self, box: Rect) -> Bool {
  var tall_parts = 0, rows = 0
  for y in box.top..box.bottom {
    rows = if @canvas.is_clear(Rect { ..box, top: y, bottom: y + 1 }, @background) {
      0
    } else {
      rows + 1
    }

    tall_parts += Int(rows == 6)
  }

  tall_parts > 1
}
