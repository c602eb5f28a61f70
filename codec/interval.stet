// What the range coder does, in numbers of any size. This is only for proofs.
//
// Each decision narrows an interval. A writer ends with bytes whose value lies in its last
// interval, and so in all the earlier ones. A reader goes through the same intervals, since at each
// step only one choice holds that value.
import ./range_coder { full_range, min_range, true_share, updated }

// The interval from `low` up to `low + range` is in units of the last of 7 + 3 * digits bytes.
pub spec data Interval { model: List<u32>, low: Int, range: Int, digits: Int }
  where min_range < range <= full_range and digits >= 0

pub spec fn Interval.start(slot_count: Size) -> Interval {
  Interval {
    model: range_list(0, slot_count).map(_ => u32(0)),
    low: 0,
    range: full_range,
    digits: 0,
  }
}

pub spec fn Interval.then_bit(self, slot: Int, bit: Bool) -> Interval {
  opaque

  claim result.is_within(self)

  if not 0 <= slot < @model.size { return self }
  share = true_share(@range, @model[slot])
  taught = Interval { ..self, model: @model.with_item_at(slot, updated(@model[slot], bit)) }
  if bit { taught.part(0, share) } else { taught.part(share, @range - share) }
}

pub spec fn Interval.then_raw(self, width: Int, bits: Int) -> Interval {
  opaque

  claim result.is_within(self)

  if not (0 <= width <= 16 and 0 <= bits < 1 << width) { return self }
  @part(bits * (@range >> width), @range >> width)
}

pub spec fn Interval.part(self, start: Int, range: Int) -> Interval {
  require 0 <= start, 1 << 16 <= range, start + range <= @range
  claim result.is_within(self)

  if range > min_range { return Interval { ..self, low: @low + start, range } }
  Interval { ..self, low: (@low + start) << 24, range: range << 24, digits: @digits + 1 }
}

pub spec fn Interval.holds(self, bytes: [u8]) -> Bool {
  opaque

  3 * (@digits + 1) <= bytes.size and @low <= window(bytes, @digits) < @low + @range
}

// Whether it lies inside the first interval, so that no carry can pass the first byte.
pub spec fn Interval.is_proper(self) -> Bool {
  opaque

  0 <= @low and @low + @range <= full_range * scale(@digits)
}

pub spec fn Interval.is_within(self, outer: Interval) -> Bool {
  (not outer.is_proper() or @is_proper())
    and every bytes: List<u8> { not @holds(bytes) or outer.holds(bytes) }
}

// Where a coder's decisions come from. Nothing is claimed of one whose source is unknown.
pub type Source = given | bytes(List<u8>) | unknown

// The value of the first 7 + 3 * digits bytes.
pub spec fn window(bytes: [u8], digits: Int) -> Int {
  (leading(bytes, digits + 1) << 32)
    + (digit_at(bytes, 3 * digits + 3) << 8)
    + byte_at(bytes, 3 * digits + 6)
}

// The value of the first 3 * count bytes.
pub spec fn leading(bytes: [u8], count: Int) -> Int {
  if count <= 0 {
    0
  } else {
    (leading(bytes, count - 1) << 24) + digit_at(bytes, 3 * count - 3)
  }
}

pub spec fn digit_at(bytes: [u8], at: Int) -> Int {
  (byte_at(bytes, at) << 16) + (byte_at(bytes, at + 1) << 8) + byte_at(bytes, at + 2)
}

pub spec fn byte_at(bytes: [u8], at: Int) -> Int {
  if 0 <= at < bytes.size { bytes[at] } else { 0 }
}

// The value of a writer's digits, any of which may have a carry.
pub spec fn value_of(digits: [u32]) -> Int {
  claim result >= 0

  last = digits.last() else return 0
  (value_of(digits[..digits.size - 1]) << 24) + last
}

pub spec fn scale(digits: Int) -> Int {
  claim result >= 1

  if digits <= 0 { 1 } else { scale(digits - 1) << 24 }
}

// A number without its last few digits.
pub spec fn shortened(number: Int, digits: Int) -> Int {
  if digits <= 0 { number } else { shortened(number, digits - 1) >> 24 }
}

pub proof fn digits_spell(bytes: [u8], number: Int, size: Int, count: Int) {
  require 0 <= count <= size, 0 <= number < scale(size)
  require every i in 0..size {
    digit_at(bytes, 3 * i) == shortened(number, size - 1 - i) & 0xff_ffff
  }

  claim leading(bytes, count) == shortened(number, size - count)

  shortened_fits(number, size, size - count)
  if count > 0 { digits_spell(bytes, number, size, count - 1) }
}

proof fn shortened_fits(number: Int, size: Int, digits: Int) {
  require 0 <= digits <= size, 0 <= number < scale(size)
  claim 0 <= shortened(number, digits) < scale(size - digits)

  if digits > 0 { shortened_fits(number, size, digits - 1) }
}
