// What the adaptive parts of both formats are written against.
//
// A coder has a *model*: a row of numbered slots that start at zero. A slot holds either the odds
// of one kind of decision, or a value that the format wants to remember, such as a recent color.
//
// The format is written once, against the Coder trait, so its two directions can't drift apart.
// Each `code_` function takes the value to write and returns the value that was coded. A Writer
// returns what it was given. A Reader ignores that, and returns what it read.

pub type RawWidth = Int where 0 <= it <= 16

pub trait Coder {
  // Codes a decision by the odds in a slot, and then moves the odds toward it.
  code_bit(edit self, slot: Int, bit: Bool) -> Bool

  // Codes the low `width` bits of a value at one bit each.
  code_raw(edit self, width: RawWidth, value: Int) -> Int

  recall(self, slot: Int) -> u32
  remember(edit self, slot: Int, value: u32)

  // Whether the rest can be skipped, because the input is damaged or a trial is over its budget.
  has_given_up(self) -> Bool
}
