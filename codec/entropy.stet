// Codes a block of bytes by how often each one occurs, with tabled asymmetric numeral systems
// (tANS). That takes under two nanoseconds a byte, and a common byte can cost well under a bit.
//
// A block is a Mode, and then the bytes themselves, the one byte that they all are, or else a table
// of weights and a string of bits. The writer works from the last byte to the first, so the bits
// are read from their end. A large block that loses little by it has a prefix code's lengths and
// bits.
import cursor { Cursor }
import leb128
import cursor/low_bits
import ./prefix

part entropy_proofs

pub data Damaged {}

type Mode = stored | constant | weighted | prefixed

pub const max_size = (1 << 24) - 1

// A table of weights wouldn't pay for itself in a shorter block.
const min_weighted = 24

// A prefix code takes longer to set up.
const min_prefixed = 12_000

// A table has 1 << width states.
const min_width = 5
const max_width = 12
const max_states = 1 << max_width
type Width = Int where min_width <= it <= max_width

// The bytes take turns among four states, so that the processor can overlap their steps. Together
// they use at most 48 bits, which one load or store can move.
const lanes = 4

pub fn write(edit out: List<u8>, bytes: [u8]) {
  require bytes.size <= max_size

  [first, ..] = bytes else return
  if bytes[1..] == bytes[..bytes.size - 1] {
    out.extend([u8(Int(Mode.constant)), first])
    return
  }

  start = out.size
  if bytes.size >= min_weighted {
    if write_by_counts(edit out, bytes) and out.size - start <= bytes.size { return }
    out.truncate(start)
  }

  out.push(u8(Int(Mode.stored)))
  out.extend(bytes)
}

pub fn read(edit input: Cursor, size: Size) -> List<u8> fails Damaged | cursor.Error {
  require size <= max_size
  claim never panics
  claim terminates
  claim if succeeds { result.size == size }

  if size == 0 { return [] }
  match Mode.all.get(input.u8()) else fail Damaged {} {
    :stored => copy input.bytes(size)
    :constant => List.filled(size, input.u8())
    :weighted => {
      table = Table.of(read_grades(edit input), size)
      var bytes = List.filled(size, u8(0))
      if not decode(table, input.length_prefixed(), edit bytes) { fail Damaged {} }
      bytes
    }
    :prefixed => {
      lengths = read_grades(edit input).map(grade => Int(grade))
      var bytes = List.filled(size, u8(0))
      if not prefix.is_complete(lengths) or not prefix.read(edit input, lengths, edit bytes) {
        fail Damaged {}
      }

      bytes
    }
  }
}

// Returns false, and writes nothing, if the bytes would hardly shrink.
fn write_by_counts(edit out: List<u8>, bytes: [u8]) -> Bool {
  all_counts = histogram(bytes)
  counts = all_counts[..(all_counts.find_last_where(count => count > 0) else 0) + 1]
  least_bits = entropy_of(all_counts, bytes.size)
  table_bits = 64 + counts.size + 2 * counts.count(count => count > 0)
  if 100 * (least_bits + table_bits) > 98 * 8 * bytes.size { return false }

  if bytes.size >= min_prefixed {
    lengths = prefix.lengths_for(counts)
    var bits = 0
    for byte, length in lengths { bits += length * counts[byte] }
    if 100 * bits <= 105 * least_bits {
      out.push(u8(Int(Mode.prefixed)))
      write_grades(edit out, lengths.map(length => Grade(length)))
      prefix.write(edit out, lengths, bytes)
      return true
    }
  }

  grades = counts.map(grade_of)
  out.push(u8(Int(Mode.weighted)))
  write_grades(edit out, grades)
  encode(Table.of(grades, bytes.size), bytes, edit out)
  true
}

// About the fewest bits that any code could use.
simd fn entropy_of(counts: [u32; 256], total: Size) -> Int {
  require total <= max_size

  var sum = 0
  for count in counts { sum += Int(count) * rough_log(count) }
  (total * rough_log(u32(total)) - sum) >> 16
}

// 65,536 times log2, to within a hundredth. It's the float's exponent, and a parabola for the rest.
inline fn rough_log(count: u32) -> i32 {
  bits = F32(i32.wrap(count)).bits() >> 7
  fraction = bits & 0xffff
  i32.wrap(bits) - (127 << 16) + i32.wrap(((fraction * (0xffff - fraction)) >> 16) * 89 / 256)
}

// Counts in four tables, so that a run of one byte doesn't wait on a single counter.
fn histogram(bytes: [u8]) -> [u32; 256] {
  require bytes.size <= max_size

  var counts = [[u32(0); 256]; 4]
  for at in 0..bytes.size / 8 {
    eight = bytes.load_le64(8 * at)
    for k in 0..8 {
      edit count = counts[k % 4][u8.wrap(eight >> (8 * k))]
      count = count +% 1  // There are too few bytes for this to wrap.
    }
  }

  for byte in bytes[bytes.size / 8 * 8..] { counts[0][byte] += 1 }
  for byte in 0..256 {
    counts[0][byte] += counts[1][byte] + counts[2][byte] + counts[3][byte]
  }

  counts[0]
}

// A byte's count, to the nearest half of a doubling. Zero means that it doesn't occur.
type Grade = Int where 0 <= it <= 48

fn grade_of(count: u32) -> Grade { (u64(count) * count).bit_width() }

fn weight_of(grade: Grade) -> Int {
  claim 0 <= result <= 1 << 26

  if grade == 0 { 0 } else { (5 + 2 * (1 - grade % 2)) << ((grade - 1) / 2) }
}

// Each grade is written as its difference from the last, in Elias's gamma code.
fn write_grades(edit out: List<u8>, grades: [Grade]) {
  out.push(u8(grades.size - 1))
  var word = u64(0), count = 0, last = 0
  for grade in grades {
    code = if grade > last { 2 * (grade - last) } else { 2 * (last - grade) + 1 }
    zeros = code.bit_width() - 1
    gamma = (2 * (code - (1 << zeros)) + 1) << zeros
    low_bits.append(edit out, edit word, edit count, u64(gamma), 2 * zeros + 1)
    last = grade
  }

  low_bits.pad(edit out, edit word, edit count)
}

fn read_grades(edit input: Cursor) -> List<Grade> fails Damaged | cursor.Error {
  claim never panics
  claim if succeeds { 0 < result.size <= 256 and result[result.size - 1] > 0 }

  count = Int(input.u8()) + 1
  var grades = List<Grade>(), at = 0, last = 0
  grades.reserve(count)
  for i in 0..count {
    invariant grades.size == i and 0 <= at <= 15 * i

    if at > 8 * input.rest.size { fail Damaged {} }
    word = low_bits.peek_at(input.rest, at)
    zeros = word.trailing_zeros()
    if zeros > 7 { fail Damaged {} }
    code = (1 << zeros) + (Int(u16.wrap(word >> (zeros + 1))) & ((1 << zeros) - 1))
    last += if code % 2 == 0 { code / 2 } else { -(code / 2) }
    grades.push(Grade.of(last) else fail Damaged {})
    at += 2 * zeros + 1
  }

  _ = input.bytes(at.ceil_div(8))
  if last == 0 { fail Damaged {} }
  grades
}

// `shares` says how many states stand for each byte, and `bytes` which byte each state stands for.
type Table { width: Width, shares: List<Int>, bytes: List<u8> }
  claim @shares.size <= 256 and @bytes.size == 1 << @width
  claim every share in @shares { 0 <= share <= @bytes.size }
  claim every byte in @bytes { byte < @shares.size and @shares[byte] > 0 }
  claim every byte in 0..@shares.size { @bytes.count_of(u8(byte)) == @shares[byte] }

// Each byte that occurs gets one state, and the rest are shared out by weight.
fn Table.of(grades: [Grade], size: Size) -> Table {
  require 0 < grades.size <= 256, grades[grades.size - 1] > 0
  claim never panics
  claim result.shares.size == grades.size
    and every byte, grade in grades { grade == 0 or result.shares[byte] > 0 }

  used = grades.count(grade => grade > 0)
  width = max(size.bit_width() - 4, used.bit_width() + 1).clamp(min_width, max_width)
  states = 1 << width
  prove every n in 0..=grades.size { 0 <= grades[..n].sum(weight_of) <= n << 26 }
  total = grades.sum(weight_of)
  var shares = grades.map(grade => max(weight_of(grade) * states - total, 0))
  prove every share in shares { 0 <= share <= 1 << 38 }
  prove every n in 0..=shares.size { 0 <= shares[..n].sum() <= n << 38 }
  all_excess = shares.sum() + 1
  spec excesses = shares
  prove 0 < used < states

  var excess = 1, given = 0, bytes = List.filled(states, u8(0)), state = 0
  spec var filled = 0
  for byte, edit share in shares {
    invariant shares.size == grades.size and shares[byte..] == excesses[byte..]
    invariant excess == 1 + excesses[..byte].sum()
    invariant given
      == if grades[..byte].count(grade => grade > 0) == 0 {
        0
      } else {
        excess * (states - used) / all_excess
      }

    invariant 0 <= given <= states - used
    invariant filled == given + grades[..byte].count(grade => grade > 0)
    invariant every k in 0..byte {
      0 <= shares[k] <= states and (grades[k] == 0 or shares[k] > 0)
    }

    invariant bytes.size == states and state == state_at(width, filled)
    invariant every k in 0..filled {
      bytes[state_at(width, k)] < grades.size and grades[bytes[state_at(width, k)]] > 0
    }

    invariant is_spread(bytes, width, filled) and every k in 0..grades.size {
      bytes.count_of(u8(k))
        == (if k < byte { shares[k] } else { 0 }) + if k == 0 { states - filled } else { 0 }
    }

    if grades[byte] == 0 { continue }
    excess += share
    prove 1 <= excess <= all_excess <= 1 << 47
    prove 0 <= excess * (states - used) <= 1 << 59
    due = excess * (states - used) / all_excess
    (share, given) = (1 + due - given, due)
    spec first = filled
    spec done = shares
    prove first + share <= states
    for turn in 0..share {
      invariant filled == first + turn and bytes.size == states and state == state_at(width, filled)
      invariant every k in 0..filled {
        bytes[state_at(width, k)] < grades.size and grades[bytes[state_at(width, k)]] > 0
      }

      invariant is_spread(bytes, width, filled) and every k in 0..grades.size {
        bytes.count_of(u8(k))
          == (if k < byte { done[k] } else if k == byte { turn } else { 0 })
            + if k == 0 { states - filled } else { 0 }
      }

      proof turns_are_distinct(width, filled)
      bytes[state] = u8(byte)
      state = next_state(width, state)
      spec filled += 1
    }
  }

  prove filled == states
  prove every k in 0..states { bytes[k] < grades.size and grades[bytes[k]] > 0 } by {
    every_state_has_a_turn(width, k)
  }

  Table { width, shares, bytes }
}

// The step is odd, so it comes to every state before it repeats.
inline fn next_state(width: Width, state: Int) -> Int {
  states = 1 << width
  (state + states / 2 + states / 8 + 3) & (states - 1)
}

// (state + bits) >> 16 is how many bits leave a state, and `start` finds the next in a table.
data Transition { bits: u32 = 0, start: u32 = 0 }

// Here a state runs from 1 << width up to twice that.
simd fn encode(table: Table, bytes: [u8], edit out: List<u8>) {
  spec is_possible = table.has_all(bytes)
  claim if is_possible {
    any piece: List<u8> {
      is_encoding(piece, table, bytes) and out == old out + leb128.encoding(piece.size) + piece
    }
  }

  var transitions = [Transition {}; 256], next = [u16(0); max_states]
  fill_transitions(table, edit transitions, edit next)

  var packed = List.filled((bytes.size + lanes + 1) * table.width / 8 + 16, u8(0))
  var bits = Bits {}, a = u32(1 << table.width), b = a, c = a, d = a
  for at in reverse bytes.size / lanes * lanes..bytes.size {
    invariant bits.count < 8
      and (not is_possible or bits.has_written(packed, table, (a, b, c, d), bytes, at))

    spec before = (bits, a)
    a = bits.step(a, transitions[bytes[at]], next)
    proof if is_possible {
      step_is_undone(
        before.0,
        bits,
        packed,
        table,
        transitions,
        next,
        (before.1, b, c, d),
        (a, b, c, d),
        bytes,
        at,
      )
    }

    spec full = (bits, packed)
    bits.flush(edit packed)
    proof if is_possible { flushing_keeps_bits(full.0, full.1, bits, packed) }
  }

  for group in reverse 0..bytes.size / lanes {
    invariant bits.count < 8
      and (not is_possible or bits.has_written(packed, table, (a, b, c, d), bytes, lanes * group))

    four = bytes.chunk(group, lanes)
    spec var before = (bits, (a, b, c, d))
    d = bits.step(d, transitions[four[3]], next)
    proof if is_possible {
      step_is_undone(
        before.0,
        bits,
        packed,
        table,
        transitions,
        next,
        before.1,
        (d, a, b, c),
        bytes,
        lanes * group + 3,
      )
    }

    spec before = (bits, (d, a, b, c))
    c = bits.step(c, transitions[four[2]], next)
    proof if is_possible {
      step_is_undone(
        before.0,
        bits,
        packed,
        table,
        transitions,
        next,
        before.1,
        (c, d, a, b),
        bytes,
        lanes * group + 2,
      )
    }

    spec before = (bits, (c, d, a, b))
    b = bits.step(b, transitions[four[1]], next)
    proof if is_possible {
      step_is_undone(
        before.0,
        bits,
        packed,
        table,
        transitions,
        next,
        before.1,
        (b, c, d, a),
        bytes,
        lanes * group + 1,
      )
    }

    spec before = (bits, (b, c, d, a))
    a = bits.step(a, transitions[four[0]], next)
    proof if is_possible {
      step_is_undone(
        before.0,
        bits,
        packed,
        table,
        transitions,
        next,
        before.1,
        (a, b, c, d),
        bytes,
        lanes * group,
      )
    }

    spec full = (bits, packed)
    bits.flush(edit packed)
    proof if is_possible { flushing_keeps_bits(full.0, full.1, bits, packed) }
  }

  spec body = bits
  for state in [d, c, b, a] { bits.add(state, u32(table.width)) }
  bits.add(1, 1)  // This marks the end.
  spec last = (bits, packed)
  bits.flush(edit packed)
  size = bits.at + Int(bits.count > 0)
  proof if is_possible {
    ending_completes_it(body, last.0, last.1, packed, size, table, (a, b, c, d), bytes)
  }

  cursor.put_length_prefixed(edit out, packed[..size])
}

inline fn fill_transitions(
  table: Table,
  edit transitions: [Transition; 256],
  edit next: [u16; max_states],
) {
  claim table.is_encoded_by(transitions, next)

  states = 1 << table.width
  var starts = [u16(0); 256], start = 0
  for byte, share in table.shares {
    invariant start == table.start_of(byte)
    invariant every k in 0..byte {
      table.shares[k] == 0
        or (starts[k] == table.start_of(k) and transitions[k] == table.transition(k))
    }

    if share == 0 { continue }
    most = table.width - max((share - 1).bit_width() - 1, 0)
    transitions[byte] = Transition {
      bits: u32.wrap((most << 16) - (share << most)),
      start: u32.wrap(start - share),
    }

    starts[byte] = u16(start)
    start += share
  }

  for state, byte in table.bytes {
    invariant every k in 0..table.shares.size {
      table.shares[k] == 0
        or (starts[k] == table.start_of(k) + table.bytes[..state].count_of(u8(k))
          and every at in table.start_of(k)..starts[k] { table.is_listed(next, k, at) })
    }

    prove table.bytes[..state].count_of(byte) < table.shares[byte]

    next[starts[byte]] = u16(states + state)
    starts[byte] += 1
  }
}

// Bits that are waiting to be stored at `at`. They're flushed before there can be 64.
data Bits { word: u64 = 0, count: u32 = 0, at: Size = 0 }

inline fn Bits.add(edit self, value: u32, count: u32) {
  @word |= (u64(value) & ((u64(1) << (count & 63)) - 1)) <<% (@count & 63)
  @count = @count +% count
}

inline fn Bits.flush(edit self, edit packed: [u8]) {
  claim (old self).is_stored_in(packed, old packed)

  packed.store_le64(@at, @word)
  @at += @count >> 3
  @word >>= @count & 56
  @count &= 7
}

inline fn Bits.step(edit self, state: u32, transition: Transition, next: [u16; max_states]) -> u32 {
  count = (state +% transition.bits) >> 16
  @add(state, count)
  next[((state >> (count & 31)) +% transition.start) % max_states]
}

// A state gives a byte, and the next state is `base` plus `bits` bits of the input.
data Step { byte: u8 = 0, bits: u8 = 0, base: u16 = 0 }

// This lets eight bytes be loaded below any bit that a group of bytes can reach.
const padding = 24

// Returns false unless the bits run out exactly, with every lane back where the writer began.
simd fn decode(table: Table, packed: [u8], edit bytes: [u8]) -> Bool {
  claim never panics
  claim every meant: List<u8> {
    if meant.size == bytes.size and is_encoding(packed, table, meant) { result and bytes == meant }
  }

  var steps = [Step {}; max_states]
  fill_steps(table, edit steps)

  last = packed.last() else return false
  if last == 0 { return false }
  padded = concat([[u8(0); padding], packed])
  var window = Window.below(padded, 8 * (padded.size - 1) + last.bit_width() - 1)
  proof window_has_numbers(window, padded, packed)
  width = u8(table.width)
  var a = window.take_bits(width), b = window.take_bits(width)
  var c = window.take_bits(width), d = window.take_bits(width)

  for group in 0..bytes.size / lanes {
    invariant 8 * padding - 48 <= window.position() < 8 * padded.size and a < max_states

    // The bytes so far are those that were written, and the lanes are where the writer had them.
    invariant is_on_track(
      packed,
      table,
      (a, b, c, d),
      window.position() - 8 * padding,
      bytes,
      lanes * group,
    )

    if window.position() < 8 * padding { return false }
    window = Window.below(padded, window.position())
    proof window_has_numbers(window, padded, packed)
    at = lanes * group
    spec var before = ((a, b, c, d), window, bytes)
    (bytes[at], a) = window.step(steps[a % max_states])
    proof step_stays_on_track(
      packed,
      table,
      steps,
      before.0,
      before.1,
      before.2,
      (b, c, d, a),
      window,
      bytes,
      at,
    )
    spec before = ((b, c, d, a), window, bytes)
    (bytes[at + 1], b) = window.step(steps[b % max_states])
    proof step_stays_on_track(
      packed,
      table,
      steps,
      before.0,
      before.1,
      before.2,
      (c, d, a, b),
      window,
      bytes,
      at + 1,
    )
    spec before = ((c, d, a, b), window, bytes)
    (bytes[at + 2], c) = window.step(steps[c % max_states])
    proof step_stays_on_track(
      packed,
      table,
      steps,
      before.0,
      before.1,
      before.2,
      (d, a, b, c),
      window,
      bytes,
      at + 2,
    )
    spec before = ((d, a, b, c), window, bytes)
    (bytes[at + 3], d) = window.step(steps[d % max_states])
    proof step_stays_on_track(
      packed,
      table,
      steps,
      before.0,
      before.1,
      before.2,
      (a, b, c, d),
      window,
      bytes,
      at + 3,
    )
  }

  window = Window.below(padded, window.position())
  proof window_has_numbers(window, padded, packed)
  for at in bytes.size / lanes * lanes..bytes.size {
    invariant a < max_states
      and window.has_numbers(packed)
      and 56 - 12 * (at - bytes.size / lanes * lanes) <= window.count < 64
    invariant is_on_track(packed, table, (a, b, c, d), window.position() - 8 * padding, bytes, at)

    spec before = ((a, b, c, d), window, bytes)
    (bytes[at], a) = window.step(steps[a])
    proof step_stays_on_track(
      packed,
      table,
      steps,
      before.0,
      before.1,
      before.2,
      (a, b, c, d),
      window,
      bytes,
      at,
    )
  }

  window.position() == 8 * padding and a | b | c | d == 0
}

inline fn fill_steps(table: Table, edit steps: [Step; max_states]) {
  proved require every step in steps { step == Step {} }
  claim never panics
  claim every step in steps {
    step.bits <= table.width and step.base + (1 << step.bits) <= 1 << table.width
  }

  claim table.is_decoded_by(steps)

  var ranks = [u16(0); 256]
  for byte, share in table.shares { ranks[byte] = u16(share) }
  for state, byte in table.bytes {
    invariant every k in 0..table.shares.size {
      ranks[k] == table.shares[k] + table.bytes[..state].count_of(u8(k))
    }

    invariant every step in steps {
      step.bits <= table.width and step.base + (1 << step.bits) <= 1 << table.width
    }

    rank = Int(ranks[byte])
    ranks[byte] += 1
    bits = table.width + 1 - rank.bit_width()
    steps[state] = Step { byte, bits: u8(bits), base: u16((rank << bits) - (1 << table.width)) }
  }
}

// At least 56 bits of the input, of which the lowest `count` are unread.
data Window { word: u64, start: Int, count: u32 }

inline fn Window.below(padded: [u8], at: Int) -> Window {
  claim result.start % 8 == 0 and result.position() == at and 56 <= result.count < 64
  claim 0 <= result.start / 8 <= padded.size - 8
    and result.word == padded.load_le64(result.start / 8)

  byte = (at >> 3) - 7
  Window { word: padded.load_le64(byte), start: 8 * byte, count: 56 + u32(at & 7) }
}

inline fn Window.take_bits(edit self, bits: u8) -> u32 {
  claim if bits <= min(old @count, max_width) and old @count < 64 {
    self == (old self).moved(bits) and result == field(@word, @count, bits)
  }

  @count = @count -% u32(bits)
  u32.wrap((@word >> (@count & 63)) & ((u64(1) << (bits & 63)) - 1))
}

inline fn Window.step(edit self, step: Step) -> (u8, u32) {
  (step.byte, u32(step.base) +% @take_bits(step.bits))
}

inline fn Window.position(self) -> Int { @start + @count }
