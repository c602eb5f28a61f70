// Codes which mask comes next on a page.
//
// Words repeat, so it's first guessed from the two before it. Otherwise it's coded by how common it
// is.
import ./coder { Coder }
import ./color { mix }
import ./numbers { code_large, large_slots, number_slots }

const follower_bits = 17

// Where each part of the model starts. Most have a half for neighbors and a half for jumps.
const guess_odds = 0
const large_odds = guess_odds + 2 * 2
const number_odds = large_odds + 2 * large_slots
const followers = number_odds + 2 * number_slots
pub const slot_count = followers + (1 << follower_bits)

// `keys` stand for the last two cells.
pub fn code_mask_number<C: Coder>(
  edit coder: C,
  slots: Int,
  keys: (u32, u32),
  is_jump: Bool,
  given: Int,
) -> Int {
  proved require coder.has_slots(slots, slot_count)
  proved require not C.is_reader or given == 0
  claim coder.is_past(old coder) and result >= 0

  // A slot holds the number that came last time plus one, doubled, and one more if it was guessed.
  half = Int(is_jump)
  slot =
    slots + followers + Int(mix(mix(mix(0, u32(half)), keys.0), keys.1) >> (32 - follower_bits))
  saved = Int(coder.recall(slot))
  guess = saved / 2 - 1
  is_guessed =
    guess >= 0 and coder.code_bit(slots + guess_odds + 2 * half + saved % 2, given == guess)
  number = if is_guessed {
    guess
  } else {
    code_large(
      edit coder,
      slots + number_odds + half * number_slots,
      slots + large_odds + half * large_slots,
      given,
    )
  }

  coder.remember(slot, u32.wrap(2 * (number + 1) + Int(is_guessed)))
  number
}
