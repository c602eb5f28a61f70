// Numbers as series of binary decisions. Each function uses a block of slots that begins at
// `slots`.
//
// An `after_` function gives the interval that a value leads to. Its `code_` function claims that a
// writer which is given that value, or a reader whose bytes lie there, returns it and ends there.
import ./coder { Coder, code_branch }
import ./interval { Interval }

// A node's number is a one, and then the decisions that lead to it.
spec fn after_node(start: Interval, slots: Int, node: Int) -> Interval {
  claim result.is_within(start)

  if node <= 1 { return start }
  after_node(start, slots, node / 2).then_bit(slots + node / 2, node % 2 == 1)
}

proof fn passes_through(start: Interval, slots: Int, node: Int, places: Int) {
  require node >= 1, 0 <= places <= 12
  claim after_node(start, slots, node).is_within(after_node(start, slots, node >> places))

  if places > 0 { passes_through(start, slots, node, places - 1) }
}

// The slots that code_tree needs are 1 << width.
pub inline fn code_tree<C: Coder>(edit coder: C, slots: Int, width: Int, value: Int) -> Int {
  require 0 <= width <= 12
  proved require coder.has_slots(slots, 1 << width)
  claim coder.is_past(old coder)
  spec start = (old coder).interval()
  claim 0 <= result < 1 << width
  claim every meant in 0..1 << width {
    spec end = after_node(start, slots, (1 << width) + meant)
    if (old coder).is_bound_for(end, meant == value & ((1 << width) - 1)) {
      result == meant and coder.has_reached(end, old coder)
    }
  }

  var node = 1
  for place in reverse 0..width {
    invariant 1 << (width - place) <= node < 2 << (width - place)
    invariant every meant in 0..1 << width {
      spec leaf = (1 << width) + meant
      if (old coder).is_bound_for(
        after_node(start, slots, leaf),
        meant == value & ((1 << width) - 1),
      ) {
        node == leaf >> place and coder.has_reached(after_node(start, slots, node), old coder)
      }
    }

    prove every meant in 0..1 << width {
      spec leaf = (1 << width) + meant
      after_node(start, slots, leaf).is_within(after_node(start, slots, leaf >> place))
        and after_node(start, slots, leaf >> place)
          == after_node(start, slots, leaf >> (place + 1))
            .then_bit(slots + (leaf >> (place + 1)), (leaf >> place) % 2 == 1)
        and leaf >> place == 2 * (leaf >> (place + 1)) + (leaf >> place) % 2
    } by {
      passes_through(start, slots, (1 << width) + meant, place)
    }

    prove (((1 << width) + (value & ((1 << width) - 1))) >> place) % 2 == (value >> place) & 1 by {
      cases width, place
    }

    node = 2 * node + Int(coder.code_bit(slots + node, (value >> place) & 1 == 1))
  }

  node - (1 << width)
}

const max_width = 32
const learned_width = 11
pub const number_slots = max_width + (2 << learned_width)

// The numbers below this have odds of their own.
pub const learned_count = (2 << learned_width) - 1

// Codes the width of value + 1 in unary, and then its lower bits. Each number below 4,095 has odds
// of its own, so one that's common becomes cheap.
pub simd fn code_number<C: Coder>(edit coder: C, slots: Int, value: Int) -> Int {
  require 0 <= value < 1 << max_width
  proved require coder.has_slots(slots, number_slots)
  claim coder.is_past(old coder) and 0 <= result < 2 << max_width

  given = value + 1
  var width = 0
  while width < max_width and coder.code_bit(slots + width, given >> (width + 1) > 0) { width += 1 }

  lower = if width <= learned_width {
    code_tree(edit coder, slots + max_width + (1 << width), width, given)
  } else {
    code_wide(edit coder, width, given)
  }

  (1 << width) + lower - 1
}

pub const large_slots = number_slots + (2 << learned_width)

// Codes a number below 4,095 just as `code_number` does. A larger one has odds too, from `more` on:
// for its high bits, and then for its low bits, which numbers that are 4,096 apart share.
pub simd fn code_large<C: Coder>(edit coder: C, slots: Int, more: Int, value: Int) -> Int {
  require 0 <= value < 1 << max_width
  proved require coder.has_slots(slots, number_slots) and coder.has_slots(more, large_slots)
  claim coder.is_past(old coder) and 0 <= result < 1 << 45

  given = value + 1
  var width = 0
  while width <= learned_width and coder.code_bit(slots + width, given >> (width + 1) > 0) {
    width += 1
  }

  if width <= learned_width {
    return (1 << width) + code_tree(edit coder, slots + max_width + (1 << width), width, given) - 1
  }

  // A reader's `value` means nothing, and may be too small to have such high bits.
  high = 2 + code_number(edit coder, more, max((given >> learned_width) - 2, 0))
  low_slots = more + number_slots + ((high & 1) << learned_width)
  (high << learned_width) + code_tree(edit coder, low_slots, learned_width, given) - 1
}

pub fn code_signed<C: Coder>(edit coder: C, slots: Int, value: Int) -> Int {
  proved require coder.has_slots(slots, number_slots)
  proved require not C.is_reader or value.abs() < 1 << 31
  claim coder.is_past(old coder) and result.abs() <= 1 << max_width

  code = code_number(edit coder, slots, if value < 0 { -2 * value - 1 } else { 2 * value })
  if code % 2 == 1 { -(code + 1) / 2 } else { code / 2 }
}

// Codes from 8 to 32 bits, at one bit each.
pub fn code_wide<C: Coder>(edit coder: C, width: Int, value: Int) -> Int {
  require 8 <= width <= 32
  claim coder.is_past(old coder) and 0 <= result < 1 << width

  half = width / 2
  high = coder.code_raw(width - half, value >> half)
  (high << half) | coder.code_raw(half, value)
}

// How far a level is from its prediction. It wraps, so that any level can be reached.
pub inline fn residual(actual: u8, predicted: u8) -> i8 {
  claim corrected(predicted, result) == actual
  claim (result == 0) == (actual == predicted)

  i8.wrap(actual -% predicted)
}

pub inline fn corrected(predicted: u8, error: i8) -> u8 { predicted +% u8.wrap(error) }

pub const residual_slots = 32

pub spec fn after_residual(start: Interval, slots: Int, value: i8) -> Interval {
  opaque

  claim result.is_within(start)

  if value == 0 { return start.then_bit(slots, true) }
  after_magnitude(
    start.then_bit(slots, false).then_bit(slots + 8, value < 0),
    slots,
    Int(value).abs(),
  )
}

spec fn after_magnitude(start: Interval, slots: Int, magnitude: Int) -> Interval {
  opaque

  require 1 <= magnitude <= 128
  claim result.is_within(start)

  width = magnitude.bit_width() - 1
  sized = after_node(start, slots, 8 + width)
  if width == 0 { return sized }
  sized.then_bit(slots + 16 + width, (magnitude >> (width - 1)) & 1 == 1)
    .then_raw(width - 1, magnitude & ((1 << (width - 1)) - 1))
}

// Codes whether it's zero, its sign, its magnitude's width, and then the rest of its magnitude.
pub inline fn code_residual<C: Coder>(edit coder: C, slots: Int, value: i8) -> i8 {
  proved require coder.has_slots(slots, residual_slots)
  claim coder.is_past(old coder)
  claim every meant: i8 {
    spec end = after_residual((old coder).interval(), slots, meant)
    if (old coder).is_bound_for(end, meant == value) {
      result == meant and coder.has_reached(end, old coder)
    }
  }

  if code_branch(edit coder, slots, value == 0) { return 0 }

  is_negative = coder.code_bit(slots + 8, value < 0)
  magnitude = code_magnitude(edit coder, slots, max(Int(value).abs(), 1))
  if not C.is_reader { return value }
  i8.wrap(if is_negative { -magnitude } else { magnitude })
}

inline fn code_magnitude<C: Coder>(edit coder: C, slots: Int, given: Int) -> Int {
  require 1 <= given <= 128
  proved require coder.has_slots(slots, residual_slots)
  claim coder.is_past(old coder) and 0 < result < 256
  claim every meant in 1..=128 {
    spec end = after_magnitude((old coder).interval(), slots, meant)
    if (old coder).is_bound_for(end, meant == given) {
      result == meant and coder.has_reached(end, old coder)
    }
  }

  width = code_tree(edit coder, slots, 3, given.bit_width() - 1)
  prove every meant in 1..=128 {
    if (old coder).is_bound_for(
      after_magnitude((old coder).interval(), slots, meant),
      meant == given,
    ) {
      width == meant.bit_width() - 1
        and coder.has_reached(after_node((old coder).interval(), slots, 8 + width), old coder)
    }
  }

  if width == 0 { return 1 }
  top = 2 + Int(coder.code_bit(slots + 16 + width, (given >> (width - 1)) & 1 == 1))
  spec topped = coder
  prove every meant in 1..=128 {
    spec end = after_magnitude((old coder).interval(), slots, meant)
    if (old coder).is_bound_for(end, meant == given) {
      top == meant >> (width - 1)
        and topped.source() == (old coder).source()
        and end == topped.interval().then_raw(width - 1, meant & ((1 << (width - 1)) - 1))
    }
  } by {
    unfold after_magnitude((old coder).interval(), slots, meant)
  }

  (top << (width - 1)) + coder.code_raw(width - 1, given)
}
