// A *move* is a box of a strip whose pixels are taken from the last screen: from the same place if
// they stayed, or from where they were before they scrolled.
//
// A screen's moves are coded strip by strip, in order of their top left corners.
import ./geometry { Rect }
import ./numbers { code_number, code_signed, number_slots }
import ./picture { Picture }
import ./range_coder { Reader, Writer }
import ./strips { Strips }
import ./coder { Coder }

// How far to the right and how far down a pixel was on the last screen.
pub data Shift { x: Int = 0, y: Int = 0 }

pub const still = Shift {}

pub data Move { box: Rect, shift: Shift }

// Where its pixels were on the last screen.
pub inline fn Move.source(self) -> Rect {
  Rect {
    left: @box.left + @shift.x,
    top: @box.top + @shift.y,
    right: @box.right + @shift.x,
    bottom: @box.bottom + @shift.y,
  }
}

// Whether each lies in the strip, and comes from the screen.
pub spec fn are_inside(moves: [Move], strip: Rect, screen: Rect) -> Bool {
  every move in moves { move.is_inside(strip, screen) }
}

pub spec fn Move.is_inside(self, strip: Rect, screen: Rect) -> Bool {
  strip.contains(@box)
    and 0 <= @box.left + @shift.x
    and @box.right + @shift.x <= screen.right
    and 0 <= @box.top + @shift.y
    and @box.bottom + @shift.y <= screen.bottom
}

// Each move takes memory, so a reader refuses more than this in a strip. It's part of the format.
pub fn max_count(strip: Rect) -> Int { strip.area() / 32 + 1 }

// Where each part of the model starts.
const count_slots = 0
const top_slots = count_slots + number_slots
const left_slots = top_slots + number_slots
const width_slots = left_slots + number_slots
const height_slots = width_slots + number_slots
const place_slots = height_slots + number_slots
const shift_slots = place_slots + number_slots
pub const slot_count = shift_slots + number_slots

// A width or a height of 0 reaches the strip's edge. A shift is its place among those that have
// been used, counted from 1, or else 0 and then the new shift.
pub fn write(strips: [(Rect, [Move])]) -> List<u8> {
  var writer = Writer.new(slot_count), places = Map.of_pairs([(still, 1)])
  for (strip, moves) in strips {
    var before = Rect { ..strip, right: 0 }
    _ = code_number(edit writer, count_slots, moves.size)
    for move in moves {
      Move { box, shift } = move
      _ = code_number(edit writer, top_slots, box.top - before.top)
      _ = code_number(
        edit writer,
        left_slots,
        box.left - if box.top == before.top { before.right } else { 0 },
      )
      _ = code_number(
        edit writer,
        width_slots,
        if box.right == strip.right { 0 } else { box.width() },
      )
      _ = code_number(
        edit writer,
        height_slots,
        if box.bottom == strip.bottom { 0 } else { box.height() },
      )
      if code_number(edit writer, place_slots, places.get(shift) else 0) == 0 {
        _ = code_signed(edit writer, shift_slots, shift.x)
        _ = code_signed(edit writer, shift_slots, shift.y)
        places[shift] = places.size + 1
      }

      before = box
    }
  }

  writer.finish()
}

// Returns each strip's moves, or none if the bytes are damaged.
pub fn read(bytes: [u8], strips: Strips) -> List<List<Move>>? {
  claim never panics
  claim terminates
  claim if result is some(all) {
    all.size == strips.count() and every number in 0..all.size {
      are_inside(all[number], strips.strip(number), strips.screen())
    }
  }

  var reader = Reader.new(slot_count, bytes)
  var shifts: List<Shift> = [still]
  var all = List<List<Move>>()
  for number in 0..strips.count() {
    all.push(try read_strip(edit reader, strips.strip(number), strips.screen(), edit shifts))
  }

  if reader.is_finished() { all } else { none }
}

fn read_strip(
  edit reader: Reader,
  strip: Rect,
  screen: Rect,
  edit shifts: List<Shift>,
) -> List<Move>? {
  proved require reader.has_slots(0, slot_count)
    and strip.is_on_a_screen()
    and screen.is_on_a_screen()
  claim never panics
  claim terminates
  claim reader.is_past(old reader)

  // A move can cost much less than a bit, so this is what keeps a small input from taking hours.
  claim if result is some(moves) {
    are_inside(moves, strip, screen)
      and moves.size <= max_count(strip)
      and moves.sum(move => move.box.area()) <= strip.area()
  }

  count = code_number(edit reader, count_slots, 0)
  if count > max_count(strip) { return none }
  var moves = List<Move>(), before = Rect { ..strip, right: 0 }, area_left = strip.area()
  for done in 0..count {
    invariant moves.size == done and are_inside(moves, strip, screen)
    invariant 0 <= before.top <= strip.bottom and 0 <= before.right <= strip.right
    invariant area_left >= 0 and moves.sum(move => move.box.area()) + area_left == strip.area()

    top = before.top + code_number(edit reader, top_slots, 0)
    left = code_number(edit reader, left_slots, 0)
      + if top == before.top { before.right } else { 0 }
    width = code_number(edit reader, width_slots, 0)
    height = code_number(edit reader, height_slots, 0)
    box = Rect {
      left,
      top,
      right: if width == 0 { strip.right } else { left + width },
      bottom: if height == 0 { strip.bottom } else { top + height },
    }

    move = Move { box, shift: try read_shift(edit reader, edit shifts) }
    if not strip.contains(box) or box.area() > area_left { return none }
    if not (-box.left <= move.shift.x <= screen.right - box.right
        and -box.top <= move.shift.y <= screen.bottom - box.bottom) {
      return none
    }

    moves.push(move)
    (before, area_left) = (box, area_left - box.area())
  }

  moves
}

fn read_shift(edit reader: Reader, edit shifts: List<Shift>) -> Shift? {
  proved require reader.has_slots(0, slot_count)
  claim reader.is_past(old reader)

  place = code_number(edit reader, place_slots, 0)
  if place > 0 { return shifts.get(place - 1) }
  shift = Shift {
    x: code_signed(edit reader, shift_slots, 0),
    y: code_signed(edit reader, shift_slots, 0),
  }

  shifts.push(shift)
  shift
}

// Copies the moves' pixels into a strip's RGB bytes.
pub fn draw(moves: [Move], last: Picture, strip: Rect, edit rgb: [u8]) {
  proved require moves.is_empty() or last.rgb.size == 3 * last.width * last.height
  proved require strip.is_on_a_screen() and rgb.size == 3 * strip.right * (strip.bottom - strip.top)
  proved require are_inside(moves, strip, last.screen())
  claim never panics

  for move in moves {
    Move { box, shift } = move
    for y in box.top..box.bottom {
      from = last.rgb.chunk(y + shift.y, 3 * last.width)
      edit to = rgb.chunk(y - strip.top, 3 * strip.right)
      to[3 * box.left..3 * box.right].copy_from(
        from[3 * (box.left + shift.x)..3 * (box.right + shift.x)]
      )
    }
  }
}
