// Numbers as series of binary decisions. Each function uses a block of slots that begins at
// `slots`.
import ./coder { Coder }

// The slots that code_tree needs are 1 << width.
pub inline fn code_tree<C: Coder>(edit coder: C, slots: Int, width: Int, value: Int) -> Int {
  var node = 1
  for place in reverse 0..width {
    node = 2 * node + Int(coder.code_bit(slots + node, (value >> place) & 1 == 1))
  }

  node - (1 << width)
}

const max_width = 32
const learned_width = 11
pub const number_slots = max_width + (2 << learned_width)

// Codes the width of value + 1 in unary, and then its lower bits. Each number below 4,095 has odds
// of its own, so one that's common becomes cheap.
pub simd fn code_number<C: Coder>(edit coder: C, slots: Int, value: Int) -> Int {
  require 0 <= value < 1 << max_width

  given = value + 1
  var width = 0
  while width < max_width and coder.code_bit(slots + width, given >> (width + 1) > 0) { width += 1 }

  lower = if width <= learned_width {
    code_tree(edit coder, slots + max_width + (1 << width), width, given)
  } else {
    code_wide(edit coder, width, given)
  }

  (1 << width) + lower - 1
}

pub fn code_signed<C: Coder>(edit coder: C, slots: Int, value: Int) -> Int {
  code = code_number(edit coder, slots, if value < 0 { -2 * value - 1 } else { 2 * value })
  if code % 2 == 1 { -(code + 1) / 2 } else { code / 2 }
}

// Codes from 8 to 32 bits, at one bit each.
pub fn code_wide<C: Coder>(edit coder: C, width: Int, value: Int) -> Int {
  half = width / 2
  high = coder.code_raw(width - half, value >> half)
  (high << half) | coder.code_raw(half, value)
}

// How far a level is from its prediction. It wraps, so that any level can be reached.
pub inline fn residual(actual: u8, predicted: u8) -> i8 {
  claim corrected(predicted, result) == actual
  claim (result == 0) == (actual == predicted)

  i8.wrap(actual -% predicted)
}

pub inline fn corrected(predicted: u8, error: i8) -> u8 { predicted +% u8.wrap(error) }

pub const residual_slots = 32

// Codes whether it's zero, its sign, its magnitude's width, and then the rest of its magnitude.
pub inline fn code_residual<C: Coder>(edit coder: C, slots: Int, value: i8) -> i8 {
  if coder.code_bit(slots, value == 0) { return 0 }

  is_negative = coder.code_bit(slots + 8, value < 0)
  given = max(Int(value).abs(), 1)
  width = code_tree(edit coder, slots, 3, given.bit_width() - 1)
  var magnitude = 1
  if width > 0 {
    magnitude = 2 + Int(coder.code_bit(slots + 16 + width, (given >> (width - 1)) & 1 == 1))
    magnitude = (magnitude << (width - 1)) | coder.code_raw(width - 1, given)
  }

  i8.wrap(if is_negative { -magnitude } else { magnitude })
}
