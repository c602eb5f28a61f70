// Numbers as series of binary decisions. Each function uses a block of slots that begins at
// `slots`.
import ./range_coder { Coder }

// The slots that code_tree needs are 1 << width.
pub inline fn code_tree<C: Coder>(edit coder: C, slots: Int, width: Int, value: Int) -> Int {
  var node = 1
  for place in reverse 0..width {
    node = 2 * node + Int(coder.code_bit(slots + node, (value >> place) & 1 == 1))
  }

  node - (1 << width)
}

// How far a level is from its prediction. It wraps, so that any level can be reached.
pub inline fn residual(actual: u8, predicted: u8) -> i8 {
  claim corrected(predicted, result) == actual
  claim (result == 0) == (actual == predicted)

  i8.wrap(actual -% predicted)
}

pub inline fn corrected(predicted: u8, error: i8) -> u8 { predicted +% u8.wrap(error) }

pub const residual_slots = 32

// Codes whether it's zero, its sign, its magnitude's width, and then the rest of its magnitude.
pub inline fn code_residual<C: Coder>(edit coder: C, slots: Int, value: i8) -> i8 {
  if coder.code_bit(slots, value == 0) { return 0 }

  is_negative = coder.code_bit(slots + 8, value < 0)
  given = max(Int(value).abs(), 1)
  width = code_tree(edit coder, slots, 3, given.bit_width() - 1)
  var magnitude = 1
  if width > 0 {
    magnitude = 2 + Int(coder.code_bit(slots + 16 + width, (given >> (width - 1)) & 1 == 1))
    magnitude = (magnitude << (width - 1)) | coder.code_raw(width - 1, given)
  }

  i8.wrap(if is_negative { -magnitude } else { magnitude })
}
