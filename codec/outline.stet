// Grows a rectangle around a mark on a flat background, until no ink crosses its edges.
//
// These are only guesses at what's text. A wrong one costs bytes, but can't cost a pixel.
import masks
import ./color { Color }
import ./geometry { Rect }
import ./picture { Picture, bits_between, block_bytes, max_height, max_width, padded, unlike_color }

// A run of one color that's this long is a rule or a panel's edge, and not part of a character.
const rule_length = 32

// This is more than a line's rows and the two beside them, and row y is kept at y % kept_rows.
const kept_rows = 128

type Place = Int where -1 <= it <= 1 << 17

// Works on a *line*: the rows from `top` to `bottom`, which grow to hold each word in it. It keeps
// a bit for each pixel in a window 64 wide, which is set for ink.
pub type Outliner {
  picture: Picture,
  unsearched: List<Rect>,
  background: Color = 0,
  pub readonly top: Place = 0,
  pub readonly bottom: Place = 0,
  origin: Place = 0,  // The window's left edge.
  rows: [u64; kept_rows] = [0; kept_rows],
  ignored: u64 = 0,              // The columns of the unsearched boxes.
  inked: u64 = 0,                // The columns that have ink in the line.
  bonded: u64 = 0,               // Those whose ink touches ink on their left.
  pub readonly effort: Int = 0,  // So that the caller can ration attempts that come to nothing.
}

// It sees no ink in the columns of the `unsearched` boxes.
pub fn Outliner.new(picture: Picture, take unsearched: List<Rect> = []) -> Outliner {
  Outliner { picture, unsearched }
}

// Starts a line with a box's rows, and looks near the box.
pub inline fn Outliner.start(edit self, background: Color, box: Rect) {
  (@background, @top, @bottom, @effort) = (background, box.top, box.bottom, 0)
  @slide(box.left - 16)
}

inline fn Outliner.ink(self, x: Int, y: Int) -> u64 {
  if not 0 <= y < @picture.height { return 0 }
  padded(@picture.from(x, y), block_bytes, pixels => unlike_color(pixels, @background))
    & bits_between(0, @picture.width - x)
}

inline fn Outliner.row(self, y: Int) -> u64 { @rows[y & (kept_rows - 1)] }

simd fn Outliner.slide(edit self, origin: Int) {
  (@origin, @ignored, @inked, @bonded) = (max(origin, 0), 0, 0, 0)
  for box in @unsearched {
    @ignored |= bits_between(box.left - @origin, box.right - @origin)
  }

  for y in @top - 1..=@bottom { @load(y) }
  for y in @top..@bottom { @include(y) }
}

inline fn Outliner.load(edit self, y: Int) {
  @rows[y & (kept_rows - 1)] = @ink(@origin, y) & ~@ignored
  @effort += 1
}

inline fn Outliner.include(edit self, y: Int) {
  @inked |= @row(y)
  @bonded |= @row(y) & (@row(y) <<% 1)
}

// Returns the outline of the line's ink in a column and all that touches it, or none if that's too
// large or reaches above `highest`. After none, the line has to be started again.
pub simd fn Outliner.outline(edit self, x: Place, highest: Int) -> Rect? {
  var left = x, right = x + 1
  loop {
    right = @reach_right(left, right)
    left = @reach_left(left, right)
    if right - left > max_width { return none }

    height = @bottom - @top
    while @bottom - @top <= max_height and @crosses(left, right, @top, @top - 1) {
      if @top <= highest { return none }
      @top -= 1
      @include(@top)
      @load(@top - 1)
    }

    while @bottom - @top <= max_height and @crosses(left, right, @bottom - 1, @bottom) {
      @include(@bottom)
      @bottom += 1
      @load(@bottom)
    }

    if @bottom - @top > max_height { return none }
    if @bottom - @top == height { return Rect { left, top: @top, right, bottom: @bottom } }
    @effort += 2
  }
}

inline fn Outliner.reach_right(edit self, left: Place, from: Place) -> Place {
  var right = from
  while right < @picture.width and right - left <= max_width {
    if not @origin < right < @origin + 64 { @slide(max(left - 1, right - 48)) }
    place = right - @origin
    end = place + (~(@bonded >> place)).trailing_zeros()
    var walls = @may_be_walls() & bits_between(place, end)
    while walls != 0 {
      if @is_wall(@origin + walls.trailing_zeros()) { return @origin + walls.trailing_zeros() }
      walls = masks.clear_first_set_bit(walls)
    }

    right = @origin + end
    if end < 64 { break }
  }

  right
}

inline fn Outliner.reach_left(edit self, from: Place, right: Place) -> Place {
  var left = from
  while left > 0 and right - left <= max_width {
    if not @origin < left < @origin + 64 { @slide(min(right + 1, left + 48) - 64) }
    place = left - @origin
    end = place - (~(@bonded <<% (63 - place))).leading_zeros()
    var walls = @may_be_walls() & bits_between(end, place)
    while walls != 0 {
      if @is_wall(@origin + walls.bit_width() - 1) { return @origin + walls.bit_width() }
      walls ^= u64(1) << (walls.bit_width() - 1)
    }

    left = @origin + end
    if end > 0 { break }
  }

  left
}

// Returns the first column, from `left` up to `right`, where two rows both have ink. They have to
// be in the line or beside it.
inline fn Outliner.first_shared(edit self, left: Int, right: Int, a: Int, b: Int) -> Int? {
  if @origin <= left and right <= @origin + 64 {
    shared = (@row(a) & @row(b)) >> (left - @origin)
    return if shared.trailing_zeros() < right - left {
      left + shared.trailing_zeros()
    } else {
      none
    }
  }

  @first_shared_afar(left, right, a, b)
}

simd fn Outliner.first_shared_afar(edit self, left: Int, right: Int, a: Int, b: Int) -> Int? {
  for x in left..right by 64 {
    @effort += 2
    shared = @ink(x, a) & @ink(x, b) & bits_between(0, right - x)
    if shared != 0 { return x + shared.trailing_zeros() }
  }

  none
}

// Whether ink in a word's top or bottom row carries on in the row outside it.
inline fn Outliner.crosses(edit self, left: Int, right: Int, inside: Int, outside: Int) -> Bool {
  x = @first_shared(left, right, inside, outside) else return false

  // Most ink is too narrow to be a rule, which the window shows.
  place = x - @origin
  if 0 <= place < 64 {
    after = (~(@row(outside) >> place)).trailing_zeros()
    before = (~(@row(outside) <<% (63 - place))).leading_zeros()
    if (before <= place) & (place + after < 64) & (before + after <= rule_length) { return true }
  }

  not is_on_rule(@picture, x, outside)
}

pub simd fn is_on_rule(picture: Picture, x: Int, y: Int) -> Bool {
  left = max(x - (rule_length - 1), 0)
  color = picture.at(x, y)
  others = padded(picture.from(left, y), block_bytes, pixels => unlike_color(pixels, color))
    | ~bits_between(0, picture.width - left)
  place = x - left
  (others >> place).trailing_zeros() + min((others <<% (63 - place)).leading_zeros() - 1, place)
    >= rule_length
}

// The columns that have ink just above the line and just below it, or at the picture's edge.
inline fn Outliner.may_be_walls(self) -> u64 {
  @row(max(@top - 1, 0)) & @row(min(@bottom, @picture.height - 1)) & @row(@top) & @row(@bottom - 1)
}

// Whether a column has one color from above the line to below it. No stroke of a character does, so
// it's a grid line or the next field's background.
inline fn Outliner.is_wall(edit self, x: Int) -> Bool {
  @effort += 2
  is_one_color(@picture, x, @top - 1, @bottom + 1)
}

// Ignores any rows that are off the picture.
pub fn is_one_color(picture: Picture, x: Int, top: Int, bottom: Int) -> Bool {
  color = picture.at(x, max(top, 0))
  for y in max(top, 0) + 1..min(bottom, picture.height) {
    if picture.at(x, y) != color { return false }
  }

  true
}

// Returns the first column of the line with ink, from `from` on, for as far as a wide space. `step`
// is 1 to go right and -1 to go left. A wall ends the line.
pub inline fn Outliner.next_ink(edit self, from: Int, step: Int) -> Int? {
  reach = @bottom - @top + 4
  (low, high) = if step > 0 {
    (from, min(from + reach, @picture.width))
  } else {
    (max(from + 1 - reach, 0), from + 1)
  }

  var x = from
  while low <= x < high {
    if not @origin <= x < @origin + 64 {
      @slide(if step > 0 { x - 1 } else { x - 62 })
    }

    near = @inked & bits_between(low - @origin, high - @origin)
    if near != 0 {
      place = if step > 0 { near.trailing_zeros() } else { near.bit_width() - 1 }
      is_wall = (@may_be_walls() >> place) & 1 == 1 and @is_wall(@origin + place)
      return if is_wall { none } else { @origin + place }
    }

    x = if step > 0 { @origin + 64 } else { @origin - 1 }
  }

  none
}

// Shrinks a part of the line to the rows that have ink. There has to be some.
pub inline fn Outliner.trim(edit self, left: Int, right: Int) -> Rect {
  var top = @top, bottom = @bottom
  while @first_shared(left, right, top, top) is none { top += 1 }
  while @first_shared(left, right, bottom - 1, bottom - 1) is none { bottom -= 1 }
  Rect { left, top, right, bottom }
}

// Whether an outline is neither a panel nor two lines.
pub simd fn Outliner.may_be_text(edit self, box: Rect) -> Bool {
  not @is_panel(box) and not @has_two_lines(box)
}

// Whether the box is a frame or a patch of another background, which may have text of its own.
inline fn Outliner.is_panel(edit self, box: Rect) -> Bool {
  if box.width() < 5 or box.height() < 7 { return false }
  middle = box.left + box.width() / 2
  if @picture.at(middle, box.top) != @background and is_on_rule(@picture, middle, box.top) {
    return true
  }

  var clear = 0
  for y in box.top + 1..box.bottom {
    for x in box.left + 1..box.right by 64 {
      clear += (~@ink(x, y) & bits_between(0, box.right - x)).count_ones()
    }

    if 16 * clear >= box.area() { return false }
  }

  var flat = 0
  for y in box.top + 1..box.bottom {
    for x in box.left + 1..box.right {
      color = @picture.at(x, y)
      flat += Int((color == @picture.at(x - 1, y)) & (color == @picture.at(x, y - 1)))
    }
  }

  @effort += box.area() / 8
  5 * flat > box.area()
}

// Whether a clear row divides the box into parts that are both too tall to be dots or accents.
inline fn Outliner.has_two_lines(edit self, box: Rect) -> Bool {
  if box.height() < 13 { return false }
  var tall_parts = 0, rows = 0
  for y in box.top..box.bottom {
    rows = if @first_shared(box.left, box.right, y, y) is none { 0 } else { rows + 1 }
    tall_parts += Int(rows == 6)
  }

  tall_parts > 1
}
