// Why tANS reads back the bytes that were written. This is only for proofs.
part of entropy

// ## Spreading bytes over the states

spec fn state_at(width: Width, turn: Int) -> Int {
  claim 0 <= result < 1 << width

  if turn <= 0 { 0 } else { next_state(width, state_at(width, turn - 1)) }
}

spec fn turn_of(width: Width, state: Int) -> Int {
  inverses = [7, 3, 91, 11, 363, 43, 1451, 171]
  (state * inverses[width - min_width]) % (1 << width)
}

proof fn every_state_has_a_turn(width: Width, state: Int) {
  require 0 <= state < 1 << width
  claim 0 <= turn_of(width, state) < 1 << width
      and state_at(width, turn_of(width, state)) == state by {
    cases width
  }

  steps_add_up(width, turn_of(width, state))
}

proof fn steps_add_up(width: Width, turn: Int) {
  require turn >= 0
  claim state_at(width, turn) == (turn * (5 * (1 << width) / 8 + 3)) % (1 << width)

  if turn > 0 { steps_add_up(width, turn - 1) }
}

proof fn turns_are_distinct(width: Width, turn: Int) {
  require 0 <= turn < 1 << width
  claim turn_of(width, state_at(width, turn)) == turn

  steps_add_up(width, turn)
}

// Whether the states whose turns are still to come have their first value.
spec fn is_spread(bytes: [u8], width: Width, filled: Int) -> Bool {
  every state in 0..bytes.size { turn_of(width, state) < filled or bytes[state] == 0 }
}

// ## The two tables

spec fn Table.has_all(self, bytes: [u8]) -> Bool {
  every byte in bytes { byte < @shares.size and @shares[byte] > 0 }
}

spec fn Table.start_of(self, byte: Int) -> Int {
  require 0 <= byte <= @shares.size
  claim result >= 0 and every k in 0..byte { @start_of(k) + @shares[k] <= result }

  if byte == 0 { 0 } else { @start_of(byte - 1) + @shares[byte - 1] }
}

// The states that stand for a byte are ranked from its share up to twice that.
spec fn Table.rank(self, state: Int) -> Int {
  require 0 <= state < @bytes.size
  claim 1 <= result < 2 * @bytes.size

  @shares[@bytes[state]] + @bytes[..state].count_of(@bytes[state])
}

spec fn Table.bits_at(self, state: Int) -> Int {
  require 0 <= state < @bytes.size
  claim 0 <= result <= @width

  @width + 1 - @rank(state).bit_width()
}

spec fn Table.has_step(self, state: Int, step: Step) -> Bool {
  0 <= state < @bytes.size
    and step.byte == @bytes[state]
    and step.bits == @bits_at(state)
    and step.base == (@rank(state) << @bits_at(state)) - @bytes.size
}

spec fn Table.is_decoded_by(self, steps: [Step; max_states]) -> Bool {
  every state in 0..@bytes.size { @has_step(state, steps[state]) }
}

spec fn Table.transition(self, byte: Int) -> Transition {
  require 0 <= byte < @shares.size, @shares[byte] > 0

  share = @shares[byte]
  most = @width - max((share - 1).bit_width() - 1, 0)
  Transition {
    bits: u32.wrap((most << 16) - (share << most)),
    start: u32.wrap(@start_of(byte) - share),
  }
}

// Whether a place in the writer's table has the state of this byte that has the matching rank.
spec fn Table.is_listed(self, next: [u16; max_states], byte: Int, at: Int) -> Bool {
  if not (0 <= at < max_states and 0 <= byte < @shares.size) { return false }
  state = next[at] - @bytes.size
  0 <= state < @bytes.size
    and @bytes[state] == byte
    and @rank(state) == @shares[byte] + at - @start_of(byte)
}

spec fn Table.is_encoded_by(self, transitions: [Transition; 256], next: [u16; max_states]) -> Bool {
  every byte in 0..@shares.size {
    @shares[byte] == 0
      or (transitions[byte] == @transition(byte)
        and every at in @start_of(byte)..@start_of(byte) + @shares[byte] {
          @is_listed(next, byte, at)
        })
  }
}

// ## What the bits mean

// The lanes' states, starting with the one whose turn it is.
type States = (u32, u32, u32, u32)

// Whether a plain reader, which has `position` bits left, gets the bytes from `at` on and ends
// well.
spec fn decodes(
  packed: [u8],
  table: Table,
  a: Int,
  b: Int,
  c: Int,
  d: Int,
  position: Int,
  bytes: [u8],
  at: Int,
) -> Bool {
  opaque

  decreases max(bytes.size - at, 0)
  claim not result or position >= 0

  if at < 0 or position < 0 { return false }
  if at >= bytes.size {
    return position == 0 and a == 0 and b == 0 and c == 0 and d == 0
  }

  if not (0 <= a < table.bytes.size and table.bytes[a] == bytes[at]) { return false }
  bits = table.bits_at(a)
  next =
    (table.rank(a) << bits) - table.bytes.size + low_bits.number_at(packed, position - bits, bits)
  if at < bytes.size / lanes * lanes {
    decodes(packed, table, b, c, d, next, position - bits, bytes, at + 1)
  } else {
    decodes(packed, table, next, b, c, d, position - bits, bytes, at + 1)
  }
}

spec fn is_encoding(packed: [u8], table: Table, bytes: [u8]) -> Bool {
  last = packed.last() else return false
  (end, width) = (8 * (packed.size - 1) + last.bit_width() - 1, table.width)
  last != 0
    and decodes(
      packed,
      table,
      low_bits.number_at(packed, end - width, width),
      low_bits.number_at(packed, end - 2 * width, width),
      low_bits.number_at(packed, end - 3 * width, width),
      low_bits.number_at(packed, end - 4 * width, width),
      end - 4 * width,
      bytes,
      0,
    )
}

// ## Writing

spec fn Bits.position(self) -> Int { 8 * @at + @count }

spec fn Bits.is_clean(self) -> Bool { low_bits.is_clean_word(@word, @count) }

// Whether the finished bytes could start with what has been written.
spec fn Bits.is_start_of(self, packed: [u8], finished: [u8]) -> Bool {
  opaque

  every i in 0..@position() {
    low_bits.bit_at(finished, i) == low_bits.written_bit(packed, @at, @word, i)
  }
}

spec fn Bits.has_written(
  self,
  packed: [u8],
  table: Table,
  states: States,
  bytes: [u8],
  at: Int,
) -> Bool {
  (a, b, c, d) = states
  lowest = table.bytes.size
  @is_clean()
    and lowest <= min(min(a, b), min(c, d))
    and max(max(a, b), max(c, d)) < 2 * lowest
    and every finished: List<u8> {
      not @is_start_of(packed, finished)
        or decodes(
          finished,
          table,
          a - lowest,
          b - lowest,
          c - lowest,
          d - lowest,
          @position(),
          bytes,
          at,
        )
    }
}

spec fn Bits.plus(self, value: u32, count: u32) -> Bits {
  var more = self
  more.add(value, count)
  more
}

spec fn Bits.is_stored_in(self, packed: [u8], before: [u8]) -> Bool {
  @at + 8 <= packed.size
    and packed.size == before.size
    and packed[..@at] == before[..@at]
    and packed.load_le64(@at) == @word
}

proof fn adding_appends(before: Bits, packed: [u8], value: u32, count: u32) {
  require before.is_clean(), count <= max_width, before.count + count < 64

  spec after = before.plus(value, count)
  claim after.is_clean() and after.at == before.at and after.count == before.count + count
  claim every finished: List<u8> {
    if after.is_start_of(packed, finished) {
      before.is_start_of(packed, finished)
        and low_bits.number_at(finished, before.position(), count) == value % (1 << count)
    }
  } by {
    if after.is_start_of(packed, finished) {
      low_bits.written_number_reads_back(
        finished,
        packed,
        after.at,
        after.word,
        before.position(),
        count,
      )
    }
  }

  prove after.word == low_bits.word_with_bits(before.word, before.count, value, count) by {
    cases count
  }

  low_bits.append_keeps_bits(packed, before.at, before.word, before.count, value, count)
}

proof fn flushing_keeps_bits(before: Bits, unflushed: [u8], after: Bits, packed: [u8]) {
  require before.is_clean(), before.is_stored_in(packed, unflushed)
  require after.at == before.at + before.count / 8,
    after.count == before.count % 8,
    after.word == before.word >> (8 * (before.count / 8))
  claim after.is_clean()
  claim every finished: List<u8> {
    after.is_start_of(packed, finished) == before.is_start_of(unflushed, finished)
  }

  low_bits.flush_keeps_bits(
    packed,
    unflushed,
    before.at,
    before.word,
    before.count,
    before.count / 8,
  )
}

// A writer shifts out just enough bits to leave one of the byte's ranks.
proof fn shifting_gives_a_rank(width: Width, share: Int, state: u32) {
  require 1 <= share <= 1 << width, 1 << width <= state < 2 << width

  spec most = width - max((share - 1).bit_width() - 1, 0)
  spec count = (state +% u32.wrap((most << 16) - (share << most))) >> 16
  claim count <= width
      and share <= state >> count < 2 * share
      and (state >> count).bit_width() == width + 1 - count by {
    cases width, most
  }
}

proof fn step_is_undone(
  before: Bits,
  after: Bits,
  packed: [u8],
  table: Table,
  transitions: [Transition; 256],
  next: [u16; max_states],
  states: States,
  later: States,
  bytes: [u8],
  at: Int,
) {
  require 0 <= at < bytes.size,
    table.has_all(bytes),
    table.is_encoded_by(transitions, next),
    before.count + max_width < 64
  require before.has_written(packed, table, states, bytes, at + 1)

  spec is_in_group = at < bytes.size / lanes * lanes
  spec state = if is_in_group { states.3 } else { states.0 }
  spec transition = transitions[bytes[at]]
  spec count = (state +% transition.bits) >> 16

  require after == before.plus(state, count),
    later.0 == next[((state >> (count & 31)) +% transition.start) % max_states]
  require (later.1, later.2, later.3)
    == if is_in_group { (states.0, states.1, states.2) } else { (states.1, states.2, states.3) }

  claim after.has_written(packed, table, later, bytes, at)
    and after.count <= before.count + max_width

  (byte, lowest) = (bytes[at], table.bytes.size)
  prove transition == table.transition(byte)
  shifting_gives_a_rank(table.width, table.shares[byte], state)
  rank = Int(state >> count)
  prove table.is_listed(next, byte, table.start_of(byte) + rank - table.shares[byte])
  prove later.0 == next[table.start_of(byte) + rank - table.shares[byte]]

  // The reader finds this rank and count in the new state, and puts back the bits that left.
  prove table.rank(later.0 - lowest) == rank and table.bits_at(later.0 - lowest) == count
  prove (rank << count) + state % (1 << count) == state
  adding_appends(before, packed, state, count)
}

proof fn storing_finishes(last: Bits, unflushed: [u8], packed: [u8], size: Int) {
  require last.is_clean(),
    last.is_stored_in(packed, unflushed),
    size == last.at + (last.count + 7) / 8
  claim last.is_start_of(unflushed, packed[..size])
  claim every i in last.position()..8 * size { low_bits.bit_at(packed[..size], i) == 0 }

  low_bits.load_matches(packed, last.at)
}

proof fn mark_is_found(packed: [u8], end: Int) {
  require end >= 0, packed.size == end / 8 + 1, low_bits.bit_at(packed, end) == 1
  require every i in end + 1..8 * packed.size { low_bits.bit_at(packed, i) == 0 }
  claim packed[end / 8].bit_width() == end % 8 + 1

  prove every k in 0..8 { k <= end % 8 or (packed[end / 8] >> k) % 2 == 0 } by {
    prove k <= end % 8 or low_bits.bit_at(packed, end / 8 * 8 + k) == 0
  }
}

proof fn ending_completes_it(
  body: Bits,
  last: Bits,
  unflushed: [u8],
  packed: [u8],
  size: Int,
  table: Table,
  states: States,
  bytes: [u8],
) {
  spec width = u32(table.width)
  spec one = body.plus(states.3, width)
  spec two = one.plus(states.2, width)
  spec three = two.plus(states.1, width)
  spec four = three.plus(states.0, width)

  require body.count < 8,
    body.has_written(unflushed, table, states, bytes, 0),
    last == four.plus(1, 1)
  require last.is_stored_in(packed, unflushed), size == last.at + (last.count + 7) / 8

  claim is_encoding(packed[..size], table, bytes)

  adding_appends(body, unflushed, states.3, width)
  adding_appends(one, unflushed, states.2, width)
  adding_appends(two, unflushed, states.1, width)
  adding_appends(three, unflushed, states.0, width)
  adding_appends(four, unflushed, 1, 1)
  storing_finishes(last, unflushed, packed, size)
  mark_is_found(packed[..size], four.position())
  prove every state in [states.0, states.1, states.2, states.3] {
    state % (1 << width) == state - table.bytes.size
  }
}

// ## Reading

spec fn Window.moved(self, bits: u8) -> Window { Window { ..self, count: @count -% u32(bits) } }

spec fn field(word: u64, start: Int, bits: Int) -> Int {
  opaque

  claim 0 <= result and (bits > max_width or result < max_states)

  if 0 <= start < 64 { (word >> start) & low_bits.low_mask(bits) } else { 0 }
}

spec fn has_numbers(word: u64, start: Int, packed: [u8]) -> Bool {
  every at in 0..64 {
    every bits in 0..=max_width {
      if at + bits < 64 and start + at >= 8 * padding {
        field(word, at, bits) == low_bits.number_at(packed, start + at - 8 * padding, bits)
      }
    }
  }
}

spec fn Window.has_numbers(self, packed: [u8]) -> Bool { has_numbers(@word, @start, packed) }

proof fn window_has_numbers(window: Window, padded: [u8], packed: [u8]) {
  require padded.size == padding + packed.size, padded[padding..] == packed
  require window.start % 8 == 0,
    0 <= window.start / 8 <= padded.size - 8,
    window.word == padded.load_le64(window.start / 8)
  claim window.has_numbers(packed)

  prove every at in 0..64 {
    every bits in 0..=max_width {
      if at + bits < 64 and window.start + at >= 8 * padding {
        field(window.word, at, bits)
          == low_bits.number_at(packed, window.start + at - 8 * padding, bits)
      }
    }
  } by {
    if at + bits < 64 and window.start + at >= 8 * padding {
      low_bits.field_is_number(window.word, padded, window.start, at, bits)
      low_bits.slice_has_same_number(
        padded,
        padding,
        padded.size,
        window.start + at - 8 * padding,
        bits,
      )
    }
  }
}

// Whether it has the first bytes that were encoded, if any were, and is ready for the rest.
spec fn is_on_track(
  packed: [u8],
  table: Table,
  states: States,
  position: Int,
  bytes: [u8],
  at: Int,
) -> Bool {
  0 <= at <= bytes.size and every meant: List<u8> {
    if meant.size == bytes.size and is_encoding(packed, table, meant) {
      bytes[..at] == meant[..at]
        and decodes(packed, table, states.0, states.1, states.2, states.3, position, meant, at)
    }
  }
}

proof fn step_stays_on_track(
  packed: [u8],
  table: Table,
  steps: [Step; max_states],
  states: States,
  before: Window,
  earlier: [u8],
  later: States,
  after: Window,
  bytes: [u8],
  at: Int,
) {
  spec step = steps[states.0 % max_states]
  spec next = u32(step.base) +% u32.wrap(field(before.word, after.count, step.bits))

  require table.is_decoded_by(steps),
    before.has_numbers(packed),
    step.bits <= max_width <= before.count < 64
  require is_on_track(packed, table, states, before.start + before.count - 8 * padding, earlier, at)
  require at < earlier.size,
    bytes == earlier.with_item_at(at, step.byte),
    after == before.moved(step.bits)
  require later
    == if at < bytes.size / lanes * lanes {
      (states.1, states.2, states.3, next)
    } else {
      (next, states.1, states.2, states.3)
    }

  claim is_on_track(packed, table, later, after.start + after.count - 8 * padding, bytes, at + 1)

  prove every meant: List<u8> {
    if meant.size == bytes.size and is_encoding(packed, table, meant) {
      step.byte == meant[at]
        and decodes(
          packed,
          table,
          later.0,
          later.1,
          later.2,
          later.3,
          after.start + after.count - 8 * padding,
          meant,
          at + 1,
        )
    }
  } by {
    unfold decodes(
      packed,
      table,
      states.0,
      states.1,
      states.2,
      states.3,
      before.start + before.count - 8 * padding,
      meant,
      at,
    )
  }
}

// ## Both

// With any table that has all the bytes.
fn is_read_back(grades: [Grade], size: Size, bytes: List<u8>) -> Bool {
  require 0 < grades.size <= 256, grades[grades.size - 1] > 0
  claim if every byte in bytes { byte < grades.size and grades[byte] > 0 } { result }

  table = Table.of(grades, size)
  var packed = List<u8>(), read = List.filled(bytes.size, u8(0))
  encode(table, bytes, edit packed)
  var input = cursor.new(packed)
  piece = input.length_prefixed() catch _ { return false }
  decode(table, piece, edit read) and read == bytes and input.is_at_end()
}
