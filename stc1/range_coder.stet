// The first format's adaptive binary range coder.
import ../codec/coder { Coder, RawWidth }
import ../codec/interval as proved

const full_range: u64 = 1 << 32

// A byte is shifted out whenever the range falls to this.
const min_range: u64 = 1 << 24

// A slot's top 24 bits hold the chance of `true` minus a half, so that zero means even odds. Its
// low byte counts decisions, and the odds move more slowly as that grows.
const even_odds: u32 = 1 << 31
const step_sizes: List<u16> = List.filled_by(256, seen => u16(65_536 / (seen + 2)))

// Returns the part of the range that stands for `true`. Neither part is ever empty.
inline fn true_share(range: u64, odds: u32) -> u64 {
  require min_range < range <= full_range
  claim 0 < result < range

  (range * u64(((odds ^ even_odds) >> 16) | 1)) >> 16
}

inline fn updated(odds: u32, bit: Bool) -> u32 {
  seen = Int(odds & 0xff)
  chance = Int((odds ^ even_odds) >> 8)
  target = Int(bit) * 0xff_ffff
  moved = chance + (((target - chance) * Int(step_sizes[seen])) >> 16)
  u32((moved << 8) | min(seen + 1, 255)) ^ even_odds
}

// The last byte and any 0xff bytes after it are held back, since a carry may still change them.
data Interval { low: u64 = 0, range: u64 = full_range, held: u8 = 0, held_count: Int = 1 }

// Exactly how much has been written, to a fraction of a bit: 8 * bytes - log2(range), plus a
// constant.
pub data Length { bytes: Int, range: u64 } where min_range < range <= full_range

// The ranges differ by less than a byte's worth, so they matter only if the bytes are equal.
pub fn Length.is_less_than(self, other: Length) -> Bool {
  @bytes < other.bytes or (@bytes == other.bytes and @range > other.range)
}

pub type Writer {
  model: List<u32>,
  interval: Interval = Interval {},
  output: List<u8> = [],
  is_on_trial: Bool = false,
  budget: Length? = none,
  overwritten: List<(Int, u32)> = [],  // The slots that a trial has changed, with their old values.
}

pub fn Writer.new(slot_count: Size) -> Writer { Writer { model: List.filled(slot_count, u32(0)) } }

pub Writer is Coder {
  inline fn code_bit(edit self, slot: Int, bit: Bool) -> Bool {
    odds = @model[slot]
    @remember(slot, updated(odds, bit))
    share = true_share(@interval.range, odds)
    @interval.low += if bit { 0 } else { share }
    @interval.range = if bit { share } else { @interval.range - share }
    @normalize()
    bit
  }

  inline fn code_raw(edit self, width: RawWidth, value: Int) -> Int {
    bits = value & ((1 << width) - 1)
    @interval.range >>= width
    @interval.low += u64(bits) * @interval.range
    @normalize()
    bits
  }

  inline fn recall(self, slot: Int) -> u32 { @model[slot] }

  inline fn remember(edit self, slot: Int, value: u32) {
    if @is_on_trial { @overwritten.push((slot, @model[slot])) }
    @model[slot] = value
  }

  fn has_given_up(self) -> Bool { @budget is some(budget) and budget.is_less_than(@length()) }
}

pub fn Writer.length(self) -> Length {
  Length { bytes: @output.size + @interval.held_count, range: @interval.range }
}

// Really writes something, to learn the length that it leads to, and then takes it back. Once the
// length is over the budget, `write` may stop early.
pub fn Writer.length_after(edit self, budget: Length?, write: fn(edit Writer)) -> Length {
  require not @is_on_trial

  (interval, output_size) = (@interval, @output.size)
  (@is_on_trial, @budget) = (true, budget)
  write(edit self)
  length = @length()

  while @overwritten.pop() is some((slot, value)) { @model[slot] = value }
  @output.truncate(output_size)
  (@interval, @is_on_trial, @budget) = (interval, false, none)
  length
}

inline fn Writer.normalize(edit self) {
  while @interval.range <= min_range {
    @interval.range <<= 8
    @shift_byte()
  }
}

fn Writer.shift_byte(edit self) {
  top = @interval.low >> 24
  if top != 0xff {
    carry = u8(top >> 8)
    @output.push(@interval.held + carry)
    for _ in 1..@interval.held_count { @output.push(0xff +% carry) }
    @interval.held = u8.wrap(top)
    @interval.held_count = 0
  }

  @interval.held_count += 1
  @interval.low = (@interval.low & 0xff_ffff) << 8
}

// The first byte is always zero, and the last four are what was left of the interval.
const overhead = 5

pub fn Writer.finish(take self) -> List<u8> {
  var writer = take self
  for _ in 0..overhead { writer.shift_byte() }
  writer.output
}

// Bytes that no Writer could have made still give decisions, and leave the Reader damaged. That
// keeps failures out of the inner loops, but the caller has to look.
pub type Reader {
  model: List<u32>,
  input: [u8],
  position: Int = 0,
  offset: u64 = 0,  // How far the coded value is above the interval's low end.
  range: u64 = full_range,
  pub readonly is_damaged: Bool = false,
}
  claim @offset < @range and min_range < @range <= full_range and 0 <= @position <= @input.size

pub fn Reader.new(slot_count: Size, input: [u8]) -> Reader {
  claim never panics
  claim result.interval().model.size == slot_count

  var reader = Reader { model: List.filled(slot_count, u32(0)), input }
  if reader.next_byte() != 0 { reader.is_damaged = true }
  for count in 1..overhead {
    invariant reader.offset < 1 << (8 * count - 8)
      and reader.range == full_range
      and reader.model.size == slot_count

    reader.offset = (reader.offset << 8) | u64(reader.next_byte())
  }

  reader
}

pub Reader is Coder {
  is_reader = true

  // Proofs only use its model.
  spec fn interval(self) -> proved.Interval {
    proved.Interval { ..proved.Interval.start(0), model: @model }
  }

  inline fn code_bit(edit self, slot: Int, _bit: Bool) -> Bool {
    odds = @model[slot]
    share = true_share(@range, odds)
    bit = @offset < share
    @model[slot] = updated(odds, bit)
    @narrow(@offset - if bit { 0 } else { share }, if bit { share } else { @range - share })
    bit
  }

  inline fn code_raw(edit self, width: RawWidth, _value: Int) -> Int {
    range = @range >> width
    bits = Int(@offset / range)
    @narrow(@offset % range, range)
    if bits < 1 << width { return bits }
    @is_damaged = true
    0
  }

  inline fn recall(self, slot: Int) -> u32 { @model[slot] }
  inline fn remember(edit self, slot: Int, value: u32) { @model[slot] = value }
  fn has_given_up(self) -> Bool { @is_damaged }
}

inline fn Reader.narrow(edit self, new_offset: u64, new_range: u64) {
  proved require new_offset < new_range <= full_range
  claim @input == old @input and @model == old @model

  var offset = new_offset, range = new_range
  while range <= min_range {
    invariant offset < range <= full_range
    decreases full_range - range

    range <<= 8
    offset = (offset << 8) | u64(@next_byte())
  }

  (@offset, @range) = (offset, range)
}

inline fn Reader.next_byte(edit self) -> u8 {
  byte = @input.get(@position) else {
    @is_damaged = true
    return 0
  }

  @position += 1
  byte
}

// Whether the input held exactly the decisions that were read.
pub fn Reader.is_finished(self) -> Bool { not @is_damaged and @position == @input.size }
