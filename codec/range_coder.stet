// An adaptive binary range coder. It moves three bytes at a time, so that it seldom has to.
import ./coder { Coder, RawWidth }
import ./interval { Interval, Source, byte_at, digit_at, digits_spell, shortened, value_of, window }

// A *digit* is shifted out whenever the range falls to `min_range`.
const digit_bits = 24
const digit_bytes = 3
pub const min_range = 1 << 32
pub const full_range = min_range << digit_bits

type Range = Int where min_range < it <= full_range

// A slot's top 24 bits hold the chance of `true` minus a half, so that zero means even odds. Its
// low byte counts decisions, and the odds move more slowly as that grows.
data Pace { step: u16, next_count: u16 }

const paces: [Pace; 256] = make_paces()

fn make_paces() -> [Pace; 256] {
  var all = [Pace { step: 0, next_count: 0 }; 256]
  for seen, edit pace in all {
    pace = Pace { step: u16(65_536 / (seen + 2)), next_count: u16(min(seen + 1, 255)) }
  }

  all
}

// Returns the part of the range that stands for `true`. Neither part is less than 1 in 65,536.
pub inline fn true_share(range: Range, odds: u32) -> Int {
  claim range >> 16 <= result <= range - (range >> 16)

  (range >> 16) * Int((chance_of(odds) >> 16) | 1)
}

// The chance of `true`, out of 1 << 32.
inline fn chance_of(odds: u32) -> u32 { odds ^ 0x8000_0000 }

// Returns where a decision's part of the range starts, and its size. With both sides worked out
// first, that compiles to no branch.
inline fn part_for(bit: Bool, share: Int, rest: Int) -> (Int, Int) {
  claim result == if bit { (0, share) } else { (share, rest) }

  start = if bit { 0 } else { share }
  (start, if bit { share } else { rest })
}

pub inline fn updated(odds: u32, bit: Bool) -> u32 {
  pace = paces[u8.wrap(odds)]
  target = u32.wrap(-Int(bit))  // All ones for `true`.
  gap = Int(target) - chance_of(odds)
  ((odds +% u32.wrap((gap * pace.step) >> 16)) & 0xffff_ff00) | pace.next_count
}

// Exactly how much has been written, to a fraction of a bit: 24 * digits - log2(range), plus a
// constant.
pub data Length { digits: Size, range: Range }

// The ranges differ by less than a digit's worth, so they matter only if the digits are equal.
pub inline fn Length.is_less_than(self, other: Length) -> Bool {
  (@digits < other.digits) | ((@digits == other.digits) & (@range > other.range))
}

// It's rounded down, so that writing this many bytes never leads to a shorter length.
pub inline fn Length.plus_bytes(self, count: Size) -> Length {
  shift = 8 * (count % digit_bytes)
  range = ((@range - 1) >> shift) + 1
  digits = @digits + count / digit_bytes
  if range > min_range {
    Length { digits, range }
  } else {
    Length { digits: digits + 1, range: range << digit_bits }
  }
}

// No decision leads to more than this, whatever its odds.
pub spec fn Length.plus_decision(self) -> Length {
  require @digits < 1 << 50
  claim not result.is_less_than(@plus_bytes(2))

  range = @range >> 16
  if range > min_range {
    Length { digits: @digits, range }
  } else {
    Length { digits: @digits + 1, range: range << digit_bits }
  }
}

// A digit may be too large by a carry, which `finish` passes on to those before it.
pub type Writer {
  model: List<u32>,
  low: Int = 0,
  range: Range = full_range,
  digits: List<u32> = [],
  is_on_trial: Bool = false,
  budget: Length? = none,
  overwritten: List<(u32, u32)> = [],  // The slots that a trial has changed, with their old values.
}

pub fn Writer.new(slot_count: Size) -> Writer {
  claim result.interval() == Interval.start(slot_count)

  Writer { model: List.filled(slot_count, u32(0)) }
}

pub Writer is Coder {
  spec fn source(self) -> Source { :given }

  spec fn interval(self) -> Interval {
    low = full_range * value_of(@digits) + @low
    Interval { model: @model, low, range: @range, digits: @digits.size }
  }

  inline fn code_bit(edit self, slot: Int, bit: Bool) -> Bool {
    claim result == bit and @interval() == (old self).interval().then_bit(slot, bit)
    claim not (old self).length().plus_decision().is_less_than(@length())

    odds = @model[slot]
    @remember(slot, updated(odds, bit))
    share = true_share(@range, odds)
    (start, range) = part_for(bit, share, @range - share)
    @low += start
    @narrow(range)
    bit
  }

  inline fn code_raw(edit self, width: RawWidth, value: Int) -> Int {
    claim result == value & ((1 << width) - 1)
    claim @interval() == (old self).interval().then_raw(width, result)

    bits = value & ((1 << width) - 1)
    @low += bits * (@range >> width)
    @narrow(@range >> width)
    bits
  }

  inline fn recall(self, slot: Int) -> u32 { @model[slot] }

  inline fn remember(edit self, slot: Int, value: u32) {
    if @is_on_trial { @overwritten.push((u32(slot), @model[slot])) }
    @model[slot] = value
  }

  fn has_given_up(self) -> Bool { @budget is some(budget) and budget.is_less_than(@length()) }
}

inline fn Writer.narrow(edit self, range: Int) {
  if range > min_range {
    @range = range
    return
  }

  @digits.push(u32(@low >> 32))
  @low = (@low & (min_range - 1)) << digit_bits
  @range = range << digit_bits
}

pub inline fn Writer.length(self) -> Length { Length { digits: @digits.size, range: @range } }

// About how many bytes have been written.
pub fn Writer.size(self) -> Int { digit_bytes * @digits.size }

// About how many decisions have been coded in the trial that's under way.
pub inline fn Writer.trial_effort(self) -> Size { @overwritten.size }

// Really writes something, to learn the length that it leads to, and then takes it back. Once the
// length is over the budget, `write` may stop early.
pub inline fn Writer.length_after(edit self, budget: Length?, write: fn(edit Writer)) -> Length {
  @try_out(budget, write, _ => false)
}

// Writes something, and takes it back unless the length that it leads to is less than `bound`.
// Returns that length either way.
pub inline fn Writer.keep_if_below(edit self, bound: Length, write: fn(edit Writer)) -> Length {
  @try_out(none, write, length => length.is_less_than(bound))
}

// Writes something, and takes it back unless `is_kept` accepts the length that it leads to. That
// mustn't accept one that's over the budget, since `write` may have stopped early.
pub inline fn Writer.try_out(
  edit self,
  budget: Length?,
  write: fn(edit Writer),
  is_kept: fn(Length) -> Bool,
) -> Length {
  require not @is_on_trial

  (low, start) = (@low, @length())
  (@is_on_trial, @budget) = (true, budget)
  write(edit self)
  (@is_on_trial, @budget) = (false, none)

  length = @length()
  if not is_kept(length) {
    for (slot, value) in reverse @overwritten { @model[slot] = value }
    @digits.truncate(start.digits)
    (@low, @range) = (low, start.range)
  }

  @overwritten.clear()
  length
}

// The last digit picks a value in the range whose low bytes are zero, and those are left out.
const left_out = 4

pub fn Writer.finish(self) -> List<u8> {
  claim result.size == digit_bytes * (@digits.size + 1)
  claim if @interval().is_proper() { @interval().holds(result) }

  var bytes = List.filled(digit_bytes * (@digits.size + 1), u8(0)), sum = @low.ceil_div(min_range)
  spec size = @digits.size + 1
  spec number = (value_of(@digits) << digit_bits) + sum
  for i in reverse 0..@digits.size + 1 {
    invariant i == 0
      or shortened(number, size - i) == (value_of(@digits[..i - 1]) << digit_bits) + sum
    invariant every k in i..size {
      digit_at(bytes, 3 * k) == shortened(number, size - 1 - k) & 0xff_ffff
    }

    bytes.chunk(i, digit_bytes).copy_from(u32.wrap(sum).be_bytes()[1..])
    sum = (sum >> digit_bits) + if i > 0 { @digits[i - 1] } else { 0 }
  }

  proof if @interval().is_proper() { digits_spell(bytes, number, size, size) }
  bytes
}

// Bytes that no Writer could have made still give decisions, and leave the Reader damaged. That
// keeps failures out of the inner loops, but the caller has to look.
pub type Reader {
  model: List<u32>,
  input: [u8],
  position: Size,
  offset: Int,  // How far the coded value is above the interval's low end.
  range: Range = full_range,
  pub readonly is_damaged: Bool,
}
  claim 0 <= @offset < @range
  claim @position >= digit_bytes + left_out and (@position - left_out) % digit_bytes == 0

pub fn Reader.new(slot_count: Size, input: [u8]) -> Reader {
  claim result.interval() == Interval.start(slot_count)
  claim if input.size >= digit_bytes { result.source() == :bytes(input) }

  position = digit_bytes + left_out
  Reader {
    model: List.filled(slot_count, u32(0)),
    input,
    position,
    offset: padded_number(input, 0, position),
    is_damaged: input.size < digit_bytes,
  }
}

// Reads zeros past the end of the input.
fn padded_number(input: [u8], start: Size, size: Int) -> Int {
  require size == digit_bytes or size == digit_bytes + left_out
  claim result
    == if size == digit_bytes {
      digit_at(input, start)
    } else {
      (digit_at(input, start) << 32) + (digit_at(input, start + 3) << 8) + byte_at(input, start + 6)
    }

  var number = 0
  for at in start..start + size {
    number = 256 * number + if at < input.size { input[at] } else { 0 }
  }

  number
}

pub Reader is Coder {
  is_reader = true

  spec fn source(self) -> Source {
    if @is_damaged { :unknown } else { :bytes(@input) }
  }

  spec fn interval(self) -> Interval {
    digits = (@position - left_out) / digit_bytes - 1
    Interval { model: @model, low: window(@input, digits) - @offset, range: @range, digits }
  }

  inline fn code_bit(edit self, slot: Int, _bit: Bool) -> Bool {
    odds = @model[slot]
    share = true_share(@range, odds)
    bit = @offset < share
    @model[slot] = updated(odds, bit)
    (start, range) = part_for(bit, share, @range - share)
    @offset -= start
    @narrow(range)
    bit
  }

  inline fn code_raw(edit self, width: RawWidth, _value: Int) -> Int {
    range = @range >> width
    bits = @offset / range
    @offset %= range
    @narrow(range)
    if bits < 1 << width { return bits }
    @is_damaged = true
    0
  }

  inline fn recall(self, slot: Int) -> u32 { @model[slot] }
  inline fn remember(edit self, slot: Int, value: u32) { @model[slot] = value }
  fn has_given_up(self) -> Bool { @is_damaged }
}

inline fn Reader.narrow(edit self, range: Int) {
  proved require @offset < range and 1 << 16 <= range <= full_range

  if range > min_range {
    @range = range
    return
  }

  digit = if @input.be32(@position) is some(four) {
    Int(four >> 8)
  } else {
    padded_number(@input, @position, digit_bytes)
  }

  if @position + digit_bytes <= @input.size + left_out {
    @position += digit_bytes
  } else {
    @is_damaged = true
  }

  @offset = (@offset << digit_bits) | digit
  @range = range << digit_bits
}

// Whether the input held exactly the decisions that were read.
pub fn Reader.is_finished(self) -> Bool {
  claim if @source() is :bytes(input) and input.size == digit_bytes * (@interval().digits + 1) {
    result
  }

  not @is_damaged and @position == @input.size + left_out
}
