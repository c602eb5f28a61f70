// Why a part's bits are read back as the bytes that were written. This is only for proofs.
part of prefix

pub spec fn has_code(lengths: [Int], byte: Int) -> Bool {
  0 <= byte < lengths.size and 0 < lengths[byte] <= max_length
}

spec fn length_of(lengths: [Int], byte: Int) -> Int {
  claim 1 <= result <= max_length

  if has_code(lengths, byte) { lengths[byte] } else { 1 }
}

spec fn code_of(lengths: [Int], byte: Int) -> Int {
  if has_code(lengths, byte) { flipped(start_of(lengths, byte)) } else { 0 }
}

// How many bits the first `count` bytes take.
spec fn bits_for(lengths: [Int], bytes: [u8], count: Int) -> Int {
  require 0 <= count <= bytes.size
  claim result >= 0
  claim every k in 0..count {
    bits_for(lengths, bytes, k) + length_of(lengths, bytes[k]) <= result
  }

  if count == 0 {
    0
  } else {
    bits_for(lengths, bytes, count - 1) + length_of(lengths, bytes[count - 1])
  }
}

// Whether `packed` is just these bytes' codes, one after another.
spec fn is_part(packed: [u8], lengths: [Int], bytes: [u8]) -> Bool {
  packed.size == bits_for(lengths, bytes, bytes.size).ceil_div(8) and every k in 0..bytes.size {
    has_code(lengths, bytes[k])
      and low_bits.number_at(packed, bits_for(lengths, bytes, k), length_of(lengths, bytes[k]))
        == code_of(lengths, bytes[k])
  }
}

// ## Writing

spec fn Bits.has_written(self, packed: [u8], lengths: [Int], bytes: [u8], count: Int) -> Bool {
  opaque

  0 <= count <= bytes.size
    and low_bits.is_clean_word(@word, @count)
    and 8 * @at + @count == bits_for(lengths, bytes, count)
    and every k in 0..count {
      has_code(lengths, bytes[k])
        and low_bits.written_number(
          packed,
          @at,
          @word,
          bits_for(lengths, bytes, k),
          length_of(lengths, bytes[k]),
        ) == code_of(lengths, bytes[k])
    }
}

spec fn Bits.is_stored_in(self, packed: [u8], before: [u8]) -> Bool {
  @at + 8 <= packed.size
    and packed.size == before.size
    and packed[..@at] == before[..@at]
    and packed.load_le64(@at) == @word
}

proof fn adding_writes_a_code(
  before: Bits,
  after: Bits,
  packed: [u8],
  lengths: [Int],
  bytes: [u8],
  count: Int,
) {
  require is_complete(lengths),
    count < bytes.size,
    before.has_written(packed, lengths, bytes, count)

  spec byte = bytes[count]

  require has_code(lengths, byte), before.count + lengths[byte] < 64
  require after.at == before.at, after.count == before.count + lengths[byte]
  require after.word == before.word | (u64(code_of(lengths, byte)) <<% (before.count & 63))

  claim after.has_written(packed, lengths, bytes, count + 1)

  unfold before.has_written(packed, lengths, bytes, count)
  unfold after.has_written(packed, lengths, bytes, count + 1)
  (code, length) = (u64(code_of(lengths, byte)), lengths[byte])
  code_is_a_share(lengths, byte, 0)
  prove after.word == low_bits.word_with_bits(before.word, before.count, code, length) by {
    cases length
  }

  low_bits.append_keeps_bits(packed, before.at, before.word, before.count, code, length)
  prove low_bits.written_number(
    packed,
    after.at,
    after.word,
    bits_for(lengths, bytes, count),
    length,
  ) == code by {
    cases length
  }

  prove every k in 0..count {
    spec (at, size) = (bits_for(lengths, bytes, k), length_of(lengths, bytes[k]))
    low_bits.written_number(packed, after.at, after.word, at, size)
      == low_bits.written_number(packed, before.at, before.word, at, size)
  } by {
    low_bits.matching_bits_give_same_number(
      packed,
      after.at,
      after.word,
      packed,
      before.at,
      before.word,
      bits_for(lengths, bytes, count),
      bits_for(lengths, bytes, k),
      length_of(lengths, bytes[k]),
    )
  }
}

proof fn flushing_keeps_the_codes(
  before: Bits,
  unflushed: [u8],
  after: Bits,
  packed: [u8],
  lengths: [Int],
  bytes: [u8],
  count: Int,
) {
  require before.has_written(unflushed, lengths, bytes, count),
    before.is_stored_in(packed, unflushed),
    before.count < 64
  require after.at == before.at + before.count / 8,
    after.count == before.count % 8,
    after.word == before.word >> (8 * (before.count / 8))
  claim after.has_written(packed, lengths, bytes, count)

  low_bits.flush_keeps_bits(
    packed,
    unflushed,
    before.at,
    before.word,
    before.count,
    before.count / 8,
  )
  prove every k in 0..count {
    spec (at, size) = (bits_for(lengths, bytes, k), length_of(lengths, bytes[k]))
    low_bits.written_number(packed, after.at, after.word, at, size)
      == low_bits.written_number(unflushed, before.at, before.word, at, size)
  } by {
    low_bits.matching_bits_give_same_number(
      packed,
      after.at,
      after.word,
      unflushed,
      before.at,
      before.word,
      8 * before.at + 64,
      bits_for(lengths, bytes, k),
      length_of(lengths, bytes[k]),
    )
  }
}

proof fn storing_ends_a_part(
  last: Bits,
  unflushed: [u8],
  packed: [u8],
  size: Int,
  lengths: [Int],
  bytes: [u8],
) {
  require last.has_written(unflushed, lengths, bytes, bytes.size),
    last.is_stored_in(packed, unflushed),
    last.count < 64
  require size == last.at + (last.count + 7) / 8
  claim is_part(packed[..size], lengths, bytes)

  low_bits.load_matches(packed, last.at)

  prove every k in 0..bytes.size {
    low_bits.number_at(packed[..size], bits_for(lengths, bytes, k), length_of(lengths, bytes[k]))
      == code_of(lengths, bytes[k])
  } by {
    low_bits.written_number_reads_back(
      packed[..size],
      unflushed,
      last.at,
      last.word,
      bits_for(lengths, bytes, k),
      length_of(lengths, bytes[k]),
    )
  }
}

// ## Reading

spec fn peek(packed: [u8], bit: Int) -> Int {
  claim 0 <= result < table_size

  low_bits.number_at(packed, bit, max_length)
}

// Where a plain reader is after `count` bytes.
spec fn bit_after(packed: [u8], lengths: [Int], start: Int, count: Int) -> Int {
  if count <= 0 { return start }
  bit = bit_after(packed, lengths, start, count - 1)
  bit + length_of(lengths, first_byte(lengths, peek(packed, bit)))
}

spec fn nth_byte(packed: [u8], lengths: [Int], start: Int, number: Int) -> Int {
  first_byte(lengths, peek(packed, bit_after(packed, lengths, start, number)))
}

spec fn has_bytes(bytes: [u8], packed: [u8], lengths: [Int], first: Place, end: Int) -> Bool {
  first.byte <= end <= bytes.size and every k in first.byte..end {
    bytes[k] == nth_byte(packed, lengths, first.bit, k - first.byte)
  }
}

spec fn Place.has_read(self, bytes: [u8], packed: [u8], lengths: [Int], first: Place) -> Bool {
  has_bytes(bytes, packed, lengths, first, @byte)
    and @bit == bit_after(packed, lengths, first.bit, @byte - first.byte)
}

spec fn ends_at(packed: [u8], lengths: [Int], first: Place, end: Place) -> Bool {
  0 <= end.bit - bit_after(packed, lengths, first.bit, end.byte - first.byte) < 8
    and end.bit % 8 == 0
}

proof fn bits_only_advance(packed: [u8], lengths: [Int], start: Int, count: Int, later: Int) {
  require 0 <= count < later
  decreases later
  claim bit_after(packed, lengths, start, count) < bit_after(packed, lengths, start, later)

  if count < later - 1 { bits_only_advance(packed, lengths, start, count, later - 1) }
}

// How many of a table's bits its first `count` bytes use.
spec fn used(lengths: [Int], bits: Int, count: Int) -> Int {
  claim result >= 0

  if count <= 0 { return 0 }
  before = used(lengths, bits, count - 1)
  before + length_of(lengths, first_byte(lengths, bits >> min(before, max_length)))
}

// Whether an entry has bytes whose codes all lie within these bits.
spec fn explains(entry: u32, lengths: [Int], bits: Int) -> Bool {
  count = Int((entry >> 6) & 3)
  count >= 1
    and entry & 63 == used(lengths, bits, count)
    and entry & 63 <= max_length
    and every k in 0..count {
      u8.wrap(entry >> (8 + 8 * k))
        == first_byte(lengths, bits >> min(used(lengths, bits, k), max_length))
    }
}

proof fn peek_has_number(packed: [u8], bit: Int, skipped: Int, length: Int) {
  require 0 <= skipped, 0 < length, skipped + length <= max_length
  claim (peek(packed, bit) >> skipped) % (1 << length)
    == low_bits.number_at(packed, bit + skipped, length)

  low_bits.number_is_in_word(packed, bit, 0, max_length)
  low_bits.number_is_in_word(packed, bit, skipped, length)
}

// A code that lies within the table's bits is the same whatever bits follow them.
proof fn later_bits_dont_matter(packed: [u8], lengths: [Int], bit: Int, skipped: Int) {
  require is_complete(lengths), 0 <= skipped <= max_length

  spec byte = first_byte(lengths, peek(packed, bit) >> skipped)

  require skipped + length_of(lengths, byte) <= max_length

  claim first_byte(lengths, peek(packed, bit + skipped)) == byte

  codes_are_unambiguous(lengths, peek(packed, bit) >> skipped, 0)
  peek_has_number(packed, bit, skipped, lengths[byte])
  peek_has_number(packed, bit + skipped, 0, lengths[byte])
  codes_are_unambiguous(lengths, peek(packed, bit + skipped), byte)
}

proof fn entry_is_right(entry: u32, packed: [u8], lengths: [Int], start: Int, done: Int) {
  spec bit = bit_after(packed, lengths, start, done)
  spec count = Int((entry >> 6) & 3)

  require is_complete(lengths), done >= 0, explains(entry, lengths, peek(packed, bit))

  claim bit + (entry & 63) == bit_after(packed, lengths, start, done + count)
  claim every k in 0..count {
    u8.wrap(entry >> (8 + 8 * k)) == nth_byte(packed, lengths, start, done + k)
  }

  bits = peek(packed, bit)
  prove bit_after(packed, lengths, start, done + 1) == bit + used(lengths, bits, 1)
  if count >= 2 {
    prove used(lengths, bits, 2) <= used(lengths, bits, count)
    later_bits_dont_matter(packed, lengths, bit, used(lengths, bits, 1))
    prove bit_after(packed, lengths, start, done + 2) == bit + used(lengths, bits, 2)
  }

  if count == 3 {
    later_bits_dont_matter(packed, lengths, bit, used(lengths, bits, 2))
  }
}

// ## Both

// The plain reader gets the bytes of a part, wherever it is and whatever follows it.
proof fn part_is_read(packed: [u8], start: Int, end: Int, lengths: [Int], bytes: [u8], count: Int) {
  require is_complete(lengths),
    0 <= start <= end <= packed.size,
    is_part(packed[start..end], lengths, bytes)
  require 0 <= count <= bytes.size
  claim bit_after(packed, lengths, 8 * start, count) == 8 * start + bits_for(lengths, bytes, count)
  claim every k in 0..count { nth_byte(packed, lengths, 8 * start, k) == bytes[k] }

  if count > 0 {
    part_is_read(packed, start, end, lengths, bytes, count - 1)
    (byte, bit) = (bytes[count - 1], bits_for(lengths, bytes, count - 1))
    low_bits.slice_has_same_number(packed, start, end, bit, lengths[byte])
    peek_has_number(packed, 8 * start + bit, 0, lengths[byte])
    codes_are_unambiguous(lengths, peek(packed, 8 * start + bit), byte)
  }
}

pub spec fn framed(pieces: [List<u8>]) -> List<u8> {
  pieces.flat_map(piece => leb128.encoding(piece.size) + piece)
}

spec fn part_of(bytes: [u8], part: Int) -> [u8] {
  require 0 <= part < parts

  bytes[bytes.size * part / parts..bytes.size * (part + 1) / parts]
}

// Whether these are the three parts that the bytes are written as.
pub spec fn is_block(pieces: [List<u8>], lengths: [Int], bytes: [u8]) -> Bool {
  pieces.size == parts and every k in 0..parts { is_part(pieces[k], lengths, part_of(bytes, k)) }
}

spec fn is_between(piece: [u8], packed: [u8], first: Place, end: Place) -> Bool {
  first.bit % 8 == 0
    and end.bit == first.bit + 8 * piece.size
    and end.bit <= 8 * packed.size
    and packed[first.bit / 8..end.bit / 8] == piece
}

proof fn block_is_read(
  pieces: [List<u8>],
  packed: [u8],
  lengths: [Int],
  places: [Place],
  ends: [Place],
  bytes: [u8],
) {
  require is_complete(lengths),
    is_block(pieces, lengths, bytes),
    places.size == parts,
    ends.size == parts
  require every k in 0..parts {
    is_between(pieces[k], packed, places[k], ends[k])
      and places[k].byte == bytes.size * k / parts
      and ends[k].byte == bytes.size * (k + 1) / parts
  }

  claim every k in 0..parts {
    ends_at(packed, lengths, places[k], ends[k])
      and has_bytes(bytes, packed, lengths, places[k], ends[k].byte)
  } by {
    part_is_read(
      packed,
      places[k].bit / 8,
      ends[k].bit / 8,
      lengths,
      part_of(bytes, k),
      part_of(bytes, k).size,
    )
  }
}
