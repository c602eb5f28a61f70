// What the adaptive parts of both formats are written against.
//
// A coder has a *model*: a row of numbered slots that start at zero. A slot holds either the odds
// of one kind of decision, or a value that the format wants to remember, such as a recent color.
//
// The format is written once, against the Coder trait, so its two directions can't drift apart.
// Each `code_` function takes the value to write and returns the value that was coded. A Writer
// returns what it was given. A Reader ignores that, and returns what it read.
import ./interval { Interval, Source }

pub type RawWidth = Int where 0 <= it <= 16

pub trait Coder {
  // A reader is proved not to panic, so more is required of the code that calls one.
  const is_reader: Bool = false

  // The second format's Writer and Reader answer these, for proofs.
  spec source(self) -> Source { :unknown }
  spec interval(self) -> Interval { Interval.start(0) }

  // Codes a decision by the odds in a slot, and then moves the odds toward it.
  code_bit(edit self, slot: Int, bit: Bool) -> Bool
    claim @is_past(old self)
    claim every value: Bool {
      spec end = (old self).interval().then_bit(slot, value)
      if (old self).is_bound_for(end, value == bit) {
        result == value and @has_reached(end, old self)
      }
    }

  // Codes the low `width` bits of a value at one bit each.
  code_raw(edit self, width: RawWidth, value: Int) -> Int
    claim @is_past(old self) and 0 <= result < 1 << width
    claim every bits: Int {
      spec end = (old self).interval().then_raw(width, bits)
      if 0 <= bits < 1 << width
          and (old self).is_bound_for(end, bits == value & ((1 << width) - 1)) {
        result == bits and @has_reached(end, old self)
      }
    }

  recall(self, slot: Int) -> u32

  remember(edit self, slot: Int, value: u32)
    claim @is_past(old self)

  // Whether the rest can be skipped, because the input is damaged or a trial is over its budget.
  has_given_up(self) -> Bool
}

// Codes a decision that the caller goes on to branch on. A writer branches first, since a constant
// decision takes fewer instructions.
pub inline fn code_branch<C: Coder>(edit coder: C, slot: Int, bit: Bool) -> Bool {
  if C.is_reader { return coder.code_bit(slot, bit) }
  if bit { coder.code_bit(slot, true) } else { coder.code_bit(slot, false) }
}

// Whether it has to code the value that leads to `end`. A writer does if it's given that value, and
// a reader does if its bytes lie there.
pub spec fn Coder.is_bound_for(self, end: Interval, is_given: Bool) -> Bool {
  match @source() {
    :given => is_given
    :bytes(bytes) => end.holds(bytes)
    :unknown => false
  }
}

pub spec fn Coder.has_reached(self, end: Interval, earlier: Self) -> Bool {
  @interval() == end and @source() == earlier.source()
}

// Whether it has as many slots as it had then, and, if it writes, at least as many bits.
pub spec fn Coder.is_past(self, earlier: Self) -> Bool {
  (now, then) = (@interval(), earlier.interval())
  now.model.size == then.model.size
    and (Self.is_reader
      or now.digits > then.digits
      or (now.digits == then.digits and now.range <= then.range))
}

// A writer's slots are checked as it runs.
pub spec fn Coder.has_slots(self, start: Int, count: Int) -> Bool {
  not Self.is_reader or 0 <= start <= @interval().model.size - count
}
