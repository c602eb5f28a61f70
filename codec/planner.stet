// Picks a strip's moves. From each pixel that would cost something, it grows the largest box that
// the last screen has too, and keeps it if it would save its own bytes. This only makes choices,
// but it's what sees to it that a move's pixels are exactly the same.
import masks
import ./cover { Cover }
import ./geometry { Rect }
import ./moves { Move, Shift, still }
import ./picture { Picture, bits_between, block_bytes, padded, unlike_pixels }
import ./scrolls { Scrolls, tile }
import ./windows

// Returns a bit for each pixel of a strip that differs both from the one above it and from the
// next. Flat colors and straight lines have next to none.
pub simd fn busy_pixels(picture: Picture, strip: Rect) -> Cover {
  var busy = Cover.new(strip)
  for y in strip.top..strip.bottom {
    for block in 0..picture.width.ceil_div(64) {
      at = y * picture.width + 64 * block
      fresh = if y == strip.top {
        ~u64(0)
      } else {
        unlike(picture, at, picture, at - picture.width)
      }

      edges = if fresh == 0 { 0 } else { unlike(picture, at, picture, at + 1) }
      busy.set_word(block, y, fresh & edges & bits_between(0, picture.width - 64 * block))
    }
  }

  busy
}

// Compares 64 pixels of two pictures. A pixel's number counts along the rows.
inline fn unlike(a: Picture, a_start: Int, b: Picture, b_start: Int) -> u64 {
  padded(a.rgb[3 * a_start..], block_bytes, ours => {
    padded(b.rgb[3 * b_start..], block_bytes, theirs => unlike_pixels(ours, theirs))
  })
}

// Even flat colors cost a little, so a box counts one more byte for each this many pixels.
const flat_pixels_per_byte = 8192

// Effort is in pixels compared. Each row of a box counts as this many more, or an eighth of that if
// its first pixel settles it.
const effort_per_row = 128

// Textures match by chance at every step. So each column of blocks earns this much effort for each
// of its pixels, and is skipped while small boxes have left it in debt. That way they can't starve
// a pane that's beside them.
const effort_per_pixel = 12
const max_credit = 64 * 64 * effort_per_pixel

// Large boxes cause no debt, but a whole strip has this much for each pixel.
const max_effort_per_pixel = 64

type Planner {
  picture: Picture,
  last: Picture,
  strip: Rect,
  cost: read Cover,
  taken: Cover,
  tried: Cover,
  effort: Int = 0,
}

// `cost` has a bit for about each byte that the strip would cost without moves. The moves don't
// overlap, and are in the order that they're written in.
pub simd fn plan(
  picture: Picture,
  last: Picture,
  scrolls: Scrolls,
  strip: Rect,
  busy: Cover,
  cost: Cover,
  min_cost: Int,
) -> List<Move> {
  var planner = Planner {
    picture,
    last,
    strip,
    cost,
    taken: Cover.new(strip),
    tried: Cover.new(strip),
  }

  var chosen = List<Move>(), nearby = List.filled(picture.width.ceil_div(64), List<Shift>())
  for box in still_columns(picture, last, strip) {
    if bytes_in(box, cost) >= min_cost and chosen.size < moves.max_count(strip) {
      planner.tried.add(box)
      planner.taken.add(box)
      chosen.push(Move { box, shift: still })
    }
  }

  var credits = List.filled(nearby.size, max_credit)
  for y in strip.top..strip.bottom {
    if y == strip.top or y % tile == 0 { guess_shifts(scrolls, y, edit nearby) }
    for block, edit credit in credits {
      credit = min(credit + 64 * effort_per_pixel, max_credit)
      var seeds = busy.word(block, y) & ~planner.tried.word(block, y)
      if seeds == 0 or credit < 0 or planner.effort > max_effort_per_pixel * strip.area() {
        continue
      }

      seeds &= planner.matches(block, y, nearby[block])
      while seeds != 0 and credit >= 0 and chosen.size < moves.max_count(strip) {
        var paid_for = planner.effort
        if planner.best_move(64 * block + seeds.trailing_zeros(), y, nearby[block])
            is some((move, gain)) {
          paid_for += effort_per_pixel * move.box.area()
          planner.tried.add(move.box)
          if gain >= min_cost {
            planner.taken.add(move.box)
            chosen.push(move)
            pass_on(move, edit nearby)
          }
        }

        credit -= max(planner.effort - paid_for, 0)
        seeds = masks.clear_first_set_bit(seeds) & ~planner.tried.word(block, y)
      }
    }
  }

  in_order(chosen)
}

// Returns the large boxes that have stayed from a strip's top to its bottom. They come first, or
// boxes that grow from beside them would cut them into slices.
fn still_columns(picture: Picture, last: Picture, strip: Rect) -> List<Rect> {
  // A few rows rule out most of a strip.
  still_parts(picture, last, strip, strip, 16)
    .flat_map(part => still_parts(picture, last, strip, part, 1))
}

// Cuts a box at the columns that have changed in every `step`th row, and returns the large parts.
simd fn still_parts(
  picture: Picture,
  last: Picture,
  strip: Rect,
  box: Rect,
  step: Int,
) -> List<Rect> {
  var changed = List.filled(box.width().ceil_div(64), u64(0))
  for y in box.top..box.bottom by step {
    for block, edit bits in changed {
      at = y * picture.width + box.left + 64 * block
      bits |= unlike(picture, at, last, at)
    }
  }

  var parts = List<Rect>(), start = 0
  for x in 0..=box.width() {
    if x < box.width() and (changed[x / 64] >> (x % 64)) & 1 == 0 { continue }
    part = Rect { ..box, left: box.left + start, right: box.left + x }
    if windows.is_large(part, strip) { parts.push(part) }
    start = x + 1
  }

  parts
}

// Puts moves in the order that they're written in.
pub fn in_order(take chosen: List<Move>) -> List<Move> {
  var sorted = chosen
  sorted.sort_by_int(move => (move.box.top << 16) + move.box.left)
  sorted
}

// `marks` has a bit for about each byte.
pub inline fn bytes_in(box: Rect, marks: Cover) -> Int {
  marks.count(box) + box.area() / flat_pixels_per_byte
}

// Lists the shifts to try in each block of a row of tiles. A tile at a pane's edge may have no
// guess of its own, so it gets its neighbors'.
fn guess_shifts(scrolls: Scrolls, y: Int, edit nearby: [List<Shift>]) {
  for block, edit shifts in nearby {
    (column, row) = (64 * block / tile, y / tile)
    shifts = [still]
    scrolls.add_guesses((column - 1, column + 64 / tile + 1), (row - 1, row + 2), edit shifts)
  }
}

// A pane may go on beyond a grid line or a change, so a move's shift is tried beside it too.
fn pass_on(move: Move, edit nearby: [List<Shift>]) {
  for block in max(move.box.left / 64 - 1, 0)..min(move.box.right / 64 + 2, nearby.size) {
    nearby[block].push_unique(move.shift)
  }
}

// Has a bit for each pixel of a block that may be on the last screen, at one of the shifts.
inline fn Planner.matches(self, block: Int, y: Int, shifts: [Shift]) -> u64 {
  var bits = u64(0)
  at = y * @picture.width + 64 * block
  for shift in shifts {
    from = at + shift.y * @picture.width + shift.x
    if -64 < from < 0 {
      bits = ~u64(0)
    } else if 0 <= 3 * from < @last.rgb.size {
      bits |= ~unlike(@picture, at, @last, from)
    }
  }

  bits
}

// Returns the move around a pixel that covers the most cost, and that cost.
simd fn Planner.best_move(edit self, x: Int, y: Int, shifts: [Shift]) -> (Move, Int)? {
  var best: (Move, Int)? = none
  for shift in shifts {
    box = @grow(x, y, shift) else continue
    gain = bytes_in(box, @cost)
    if gain > (best?.1 else -1) { best = (Move { box, shift }, gain) }
  }

  best
}

// Goes down from a pixel, narrowing the box as it has to, and picks the largest on the way. Then it
// goes up, as far as that one's whole width matches.
inline fn Planner.grow(edit self, x: Int, y: Int, shift: Shift) -> Rect? {
  bounds = Rect {
    left: max(-shift.x, 0),
    top: max(-shift.y, @strip.top),
    right: @picture.width - max(shift.x, 0),
    bottom: min(@picture.height - shift.y, @strip.bottom),
  }

  var best = Rect { left: x, top: y, right: x + 1, bottom: y + 1 }
  if not bounds.contains(best) { return none }
  var box = try @narrowed(Rect { ..bounds, top: y, bottom: y + 1 }, x, y, shift)
  best = box
  while box.bottom < bounds.bottom {
    box = @narrowed(box, x, box.bottom, shift) else break
    box.bottom += 1
    if box.area() > best.area() { best = box }
    if box.width() * (bounds.bottom - y) <= best.area() { break }
  }

  while best.top > bounds.top and @narrowed(best, x, best.top - 1, shift) == best { best.top -= 1 }
  best
}

// Keeps the columns around `x` whose pixels in a row match and haven't been taken, unless there are
// none.
inline fn Planner.narrowed(edit self, box: Rect, x: Int, y: Int, shift: Shift) -> Rect? {
  @effort += effort_per_row / 8
  if @picture.at(x, y) != @last.at(x + shift.x, y + shift.y) { return none }
  (left, right) = try @taken.gap_around(x, y, box.left, box.right)
  ours = @picture.from(left, y)[..3 * (right - left)]
  theirs = @last.from(left + shift.x, y + shift.y)[..ours.size]
  middle = 3 * (x - left)
  before = ours[..middle].common_suffix(theirs[..middle]).size / 3
  after = ours[middle..].common_prefix(theirs[middle..]).size / 3
  @effort += effort_per_row + before + after
  Rect { ..box, left: x - before, right: x + after }
}
