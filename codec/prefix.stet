// Codes a large block of bytes with a prefix code, like Huffman's. That wastes a little of each
// byte's last bit, but is three times as quick as tANS, since one lookup reads several bytes.
//
// The block is cut into three parts, each its own string of bits, so that a reader can overlap
// them.
import cursor { Cursor }
import leb128
import cursor/low_bits

part prefix_proofs, prefix_bit_proofs

const max_length = 11
const table_size = 1 << max_length
const parts = 3

// Returns the length of each byte's code, or zero if it doesn't occur. At least two have to occur.
pub fn lengths_for(counts: [u32]) -> List<Int> {
  require counts.size <= 256

  // This starts with Shannon's lengths, and then changes whichever gains most for the table's room.
  total = counts.sum(count => Int(count))
  var lengths = counts.map(count => if count == 0 {
    0
  } else {
    min(((total - 1) / count).bit_width(), max_length)
  })

  var room = table_size - lengths.sum(share_of)
  while room != 0 {
    var best = 0, best_worth = if room > 0 { 0 } else { Int.max_value() }
    for byte, length in lengths {
      worth = Int(counts[byte]) << length
      is_better = if room > 0 {
        (worth > best_worth) & (length > 1) & (table_size >> length <= room)
      } else {
        (worth < best_worth) & (length > 0) & (length < max_length)
      }

      if is_better { (best, best_worth) = (byte, worth) }
    }

    before = share_of(lengths[best])
    lengths[best] -= room.sign()
    room += before - share_of(lengths[best])
  }

  lengths
}

// How many entries of a reader's table start with a code of this length.
fn share_of(length: Int) -> Int {
  if length == 0 { 0 } else { table_size >> length }
}

// Whether codes of these lengths would exactly fill a reader's table.
pub fn is_complete(lengths: [Int]) -> Bool {
  lengths.size <= 256
    and lengths.all(length => 0 <= length <= max_length)
    and lengths.sum(share_of) == table_size
}

// A code's first bit is its lowest.
fn codes_for(lengths: [Int]) -> [u64; 256] {
  proved require is_complete(lengths)
  claim never panics
  claim every code in result { code < table_size }
  claim every byte, length in lengths {
    length == 0 or result[byte] == flipped(start_of(lengths, byte))
  }

  var codes = [u64(0); 256], starts = [0; max_length + 2]
  for byte, length in lengths {
    // Each length's total is kept one place up, so that a running sum gives where it starts.
    invariant every k in 0..starts.size { starts[k] == shares_of(lengths[..byte], k - 1) }

    starts[length + 1] += share_of(length)
  }

  prove every k in 0..=max_length + 1 {
    shares_below(lengths, k) == shares_below(lengths, k - 1) + shares_of(lengths, k - 1)
      and shares_below(lengths, k) <= table_size
  } by {
    shares_add_up(lengths, k - 1)
  }

  for length in 1..starts.size {
    invariant every k in 0..starts.size {
      starts[k] == if k < length { shares_below(lengths, k) } else { shares_of(lengths, k - 1) }
    }

    starts[length] += starts[length - 1]
  }

  for byte, length in lengths {
    invariant every k in 1..=max_length {
      starts[k] == shares_below(lengths, k) + shares_of(lengths[..byte], k)
    }

    invariant every k in 0..byte { lengths[k] == 0 or codes[k] == flipped(start_of(lengths, k)) }

    if length == 0 { continue }
    proof share_is_inside(lengths, byte, lengths.size)
    codes[byte] = u16(starts[length]).reverse_bits() >> (16 - max_length)
    starts[length] += share_of(length)
  }

  codes
}

fn part_start(size: Size, part: Int) -> Size { size * part / parts }

// Five codes and the seven bits that may be waiting fit in a word.
const codes_per_word = 5

pub simd fn write(edit out: List<u8>, lengths: [Int], bytes: [u8]) {
  require is_complete(lengths)
  spec is_possible = every byte in bytes { has_code(lengths, byte) }
  claim if is_possible {
    any pieces: List<List<u8>> {
      is_block(pieces, lengths, bytes) and out == old out + framed(pieces)
    }
  }

  codes = codes_for(lengths)
  var widths = [u8(0); 256]
  var packed = List.filled((bytes.size / parts + 1) * max_length / 8 + 16, u8(0))
  for byte, length in lengths { widths[byte] = u8(length) }
  spec var written = List<List<u8>>()
  for part in 0..parts {
    invariant written.size == part and out == old out + framed(written)
    invariant every k in 0..part {
      written[k].size <= 1 << 48
        and (not is_possible or is_part(written[k], lengths, part_of(bytes, k)))
    }

    some_bytes = bytes[part_start(bytes.size, part)..part_start(bytes.size, part + 1)]
    size = write_part(edit packed, codes, widths, some_bytes, proof_only(lengths))
    cursor.put_length_prefixed(edit out, packed[..size])
    spec written = written + [packed[..size]]
  }
}

// Returns how much of `packed` it has filled.
inline fn write_part(
  edit packed: [u8],
  codes: [u64; 256],
  widths: [u8; 256],
  bytes: [u8],
  lengths: ProofOnly<List<Int>>,
) -> Size {
  spec is_possible = lengths.size <= 256 and is_complete(lengths) and every byte in bytes {
    has_code(lengths, byte)
      and widths[byte] == lengths[byte]
      and codes[byte] == flipped(start_of(lengths, byte))
  }

  claim if is_possible {
    result <= packed.size and is_part(packed[..result], lengths, bytes)
  }

  var bits = Bits {}
  for group in 0..bytes.size / codes_per_word {
    // Under a byte is waiting, so the word has room for another group's codes.
    invariant bits.count < 8
      and (not is_possible or bits.has_written(packed, lengths, bytes, codes_per_word * group))

    five = bytes.chunk(group, codes_per_word)
    for k in 0..codes_per_word {
      invariant not is_possible
        or (bits.count < 8 + max_length * k
          and bits.has_written(packed, lengths, bytes, codes_per_word * group + k))

      spec before = bits
      bits.add(codes[five[k]], widths[five[k]])
      proof if is_possible {
        adding_writes_a_code(before, bits, packed, lengths, bytes, codes_per_word * group + k)
      }
    }

    spec (full, unflushed) = (bits, packed)
    bits.flush(edit packed)
    proof if is_possible {
      flushing_keeps_the_codes(
        full,
        unflushed,
        bits,
        packed,
        lengths,
        bytes,
        codes_per_word * (group + 1),
      )
    }
  }

  spec done = bytes.size - bytes.size % codes_per_word
  for k, byte in bytes.last_items(bytes.size % codes_per_word) {
    invariant not is_possible
      or (bits.count < 8 + max_length * k and bits.has_written(packed, lengths, bytes, done + k))

    spec before = bits
    bits.add(codes[byte], widths[byte])
    proof if is_possible {
      adding_writes_a_code(before, bits, packed, lengths, bytes, done + k)
    }
  }

  spec (last, unflushed) = (bits, packed)
  bits.flush(edit packed)
  size = bits.at + Int(bits.count > 0)
  proof if is_possible {
    storing_ends_a_part(last, unflushed, packed, size, lengths, bytes)
  }

  size
}

// Bits that are waiting to be stored at `at`. They're flushed before there can be 64.
data Bits { word: u64 = 0, count: u8 = 0, at: Size = 0 }

inline fn Bits.add(edit self, code: u64, length: u8) {
  @word |= code <<% (@count & 63)
  @count = @count +% length
}

inline fn Bits.flush(edit self, edit packed: [u8]) {
  claim (old self).is_stored_in(packed, old packed)

  packed.store_le64(@at, @word)
  @at += @count >> 3
  @word >>= @count & 56
  @count &= 7
}

// An entry of a reader's table has up to three bytes, above two bits that count them, above six
// that give their codes' whole length.
inline fn entry_of(byte: u32, length: u32) -> u32 {
  claim if byte < 256 and length < 64 { result == 256 * byte + 64 + length }

  (byte << 8) | (1 << 6) | length
}

// Returns a table whose entries have one byte each, and one whose entries have as many as fit.
fn tables_for(lengths: [Int]) -> (List<u32>, List<u32>) {
  proved require is_complete(lengths)
  claim never panics
  claim result.0.size == table_size and result.1.size == table_size
  claim every entry in result.1 { 1 <= entry & 63 <= max_length }
  claim every bits in 0..table_size {
    result.0[bits] == single_for(lengths, bits) and explains(result.1[bits], lengths, bits)
  }

  singles = singles_for(lengths)
  several = List.filled_by(table_size, at => several_at(singles, at, lengths))
  (singles, several)
}

fn singles_for(lengths: [Int]) -> List<u32> {
  proved require is_complete(lengths)
  claim result.size == table_size and every entry in result { is_single(entry) }
  claim every bits in 0..table_size { result[bits] == single_for(lengths, bits) }

  // Whatever follows a byte's code, the table gives that byte and the code's length.
  claim every bits in 0..table_size {
    every byte in 0..lengths.size {
      if begins_with(bits, lengths, byte) {
        result[bits] == entry_of(u32(byte), u32(lengths[byte]))
      }
    }
  }

  prove every bits in 0..table_size { begins_with(bits, lengths, first_byte(lengths, bits)) } by {
    codes_are_unambiguous(lengths, bits, 0)
  }

  codes = codes_for(lengths)
  var singles = List.filled(table_size, u32(0))
  for byte, length in lengths {
    invariant every bits in 0..table_size {
      first_byte(lengths, bits) >= byte or singles[bits] == single_for(lengths, bits)
    }

    if length == 0 { continue }
    proof code_is_a_share(lengths, byte, 0)
    prove every bits in 0..table_size {
      (bits % (1 << length) == codes[byte]) == (first_byte(lengths, bits) == byte)
    } by {
      codes_are_unambiguous(lengths, bits, byte)
    }

    for rest in 0..table_size >> length {
      invariant every bits in 0..table_size {
        if first_byte(lengths, bits) < byte
            or (first_byte(lengths, bits) == byte and bits >> length < rest) {
          singles[bits] == single_for(lengths, bits)
        }
      }

      singles[(rest << length) + Int(codes[byte])] = entry_of(u32(byte), u32(length))
    }
  }

  prove every bits in 0..table_size {
    every byte in 0..lengths.size {
      not begins_with(bits, lengths, byte) or byte == first_byte(lengths, bits)
    }
  } by {
    codes_are_unambiguous(lengths, bits, byte)
  }

  singles
}

spec fn single_for(lengths: [Int], bits: Int) -> Int {
  byte = first_byte(lengths, bits)
  if 0 <= byte < lengths.size { 256 * byte + 64 + lengths[byte] } else { 0 }
}

spec fn is_single(entry: u32) -> Bool {
  entry < 1 << 16 and 1 <= entry & 63 <= max_length and (entry >> 6) & 3 <= 1
}

inline fn several_at(singles: [u32], at: Int, _lengths: [Int]) -> u32 {
  proved require 0 <= at < table_size and singles.size == table_size
  proved require every entry in singles { is_single(entry) }
  proved require is_complete(_lengths)
    and every bits in 0..table_size { singles[bits] == single_for(_lengths, bits) }
  claim 1 <= result & 63 <= max_length and explains(result, _lengths, at)

  var entry = singles[at]
  proof codes_are_unambiguous(_lengths, at, 0)
  for place in 1..3 {
    invariant explains(entry, _lengths, at) and entry < 256 << (8 * Int((entry >> 6) & 3))
    invariant entry < 1 << (8 + 8 * place)
      and 1 <= entry & 63 <= max_length
      and (entry >> 6) & 3 <= place

    next = singles[at >> (entry & 15)]
    proof codes_are_unambiguous(_lengths, at >> (entry & 15), 0)
    fits = ((entry & 15) + (next & 15) <= max_length) & ((entry >> 6) & 3 == place)
    entry += u32(Int(fits)) * (((next >> 8) << (8 + 8 * place)) + (next & 0xff))
  }

  entry
}

// How far a part has been read, in bits of the input and in bytes of the block.
data Place { bit: Size, byte: Size }

// Returns false unless each part's bits run out exactly.
pub simd fn read(edit input: Cursor, lengths: [Int], edit bytes: [u8]) -> Bool fails cursor.Error {
  require is_complete(lengths)
  claim never panics
  claim terminates
  claim every pieces: List<List<u8>> {
    every meant: List<u8> {
      if meant.size == bytes.size
          and is_block(pieces, lengths, meant)
          and (old input.rest).starts_with(framed(pieces)) {
        succeeds and result and bytes == meant and old input.rest == framed(pieces) + input.rest
      }
    }
  }

  // The parts are read where they are, and a load may look past the end of one.
  packed = input.rest
  var places = List<Place>(), ends = List<Place>()
  for part in 0..parts {
    invariant places.size == part and ends.size == part and input.remaining() <= packed.size
    invariant every k in 0..part {
      places[k].byte == part_start(bytes.size, k)
        and ends[k].byte == part_start(bytes.size, k + 1)
        and places[k].bit <= ends[k].bit <= 8 * packed.size
    }

    invariant every pieces: List<List<u8>> {
      if pieces.size == parts and packed.starts_with(framed(pieces)) {
        packed == framed(pieces[..part]) + input.rest
          and every k in 0..part { is_between(pieces[k], packed, places[k], ends[k]) }
      }
    }

    size = input.length_prefixed().size
    end = packed.size - input.remaining()
    places.push(Place { bit: 8 * (end - size), byte: part_start(bytes.size, part) })
    ends.push(Place { bit: 8 * end, byte: part_start(bytes.size, part + 1) })
  }

  prove every pieces: List<List<u8>> {
    every meant: List<u8> {
      if meant.size == bytes.size
          and is_block(pieces, lengths, meant)
          and packed.starts_with(framed(pieces)) {
        every k in 0..parts {
          ends_at(packed, lengths, places[k], ends[k])
            and has_bytes(meant, packed, lengths, places[k], ends[k].byte)
        }
      }
    }
  } by {
    block_is_read(pieces, packed, lengths, places, ends, meant)
  }

  read_parts(packed, lengths, places, ends, edit bytes)
}

inline fn read_parts(
  packed: [u8],
  lengths: [Int],
  places: [Place],
  ends: [Place],
  edit bytes: [u8],
) -> Bool {
  proved require is_complete(lengths) and places.size == parts and ends.size == parts
  proved require every k in 0..parts {
    places[k].byte <= ends[k].byte <= bytes.size and places[k].bit <= ends[k].bit <= 8 * packed.size
  }

  proved require ends[0].byte == places[1].byte and ends[1].byte == places[2].byte
  claim never panics
  claim terminates
  claim result == every k in 0..parts { ends_at(packed, lengths, places[k], ends[k]) }
  claim if result {
    every k in 0..parts { has_bytes(bytes, packed, lengths, places[k], ends[k].byte) }
  }

  (singles, all_several) = tables_for(lengths)
  several = all_several[..table_size]
  var a = copy places[0], b = copy places[1], c = copy places[2]
  loop {
    invariant a.byte <= ends[0].byte and b.byte <= ends[1].byte and c.byte <= ends[2].byte
    invariant a.has_read(bytes, packed, lengths, places[0])
      and b.has_read(bytes, packed, lengths, places[1])
      and c.has_read(bytes, packed, lengths, places[2])
    decreases max(8 * packed.size - a.bit, 0)

    // A round takes at most 7 bytes of input and gives at most 15, and stores one more.
    spare_bytes = min(min(ends[0].byte - a.byte, ends[1].byte - b.byte), ends[2].byte - c.byte)
    rounds = min((spare_bytes - 1) / 15, (packed.size - 8 - max(max(a.bit, b.bit), c.bit) / 8) / 7)
    if rounds <= 0 { break }
    spec first = (a, b, c)
    for round in 0..rounds {
      invariant a.is_rounds_after(first.0, round)
        and b.is_rounds_after(first.1, round)
        and c.is_rounds_after(first.2, round)
      invariant a.has_read(bytes, packed, lengths, places[0])
        and b.has_read(bytes, packed, lengths, places[1])
        and c.has_read(bytes, packed, lengths, places[2])

      a.read_round(packed, several, edit bytes, proof_only((lengths, places[0])))
      b.read_round(packed, several, edit bytes, proof_only((lengths, places[1])))
      c.read_round(packed, several, edit bytes, proof_only((lengths, places[2])))
    }
  }

  a.read_to(ends[0], packed, singles, edit bytes, proof_only((lengths, places[0])))
    and b.read_to(ends[1], packed, singles, edit bytes, proof_only((lengths, places[1])))
    and c.read_to(ends[2], packed, singles, edit bytes, proof_only((lengths, places[2])))
}

// The codes' lengths, and where a part began.
type Origin = ProofOnly<(List<Int>, Place)>

// Reads the rest of a part, a byte at a time. Returns false unless its bits run out exactly.
inline fn Place.read_to(
  self,
  end: Place,
  packed: [u8],
  singles: [u32],
  edit bytes: [u8],
  origin: Origin,
) -> Bool {
  spec lengths = origin.0
  spec first = origin.1
  proved require is_complete(lengths)
    and @byte <= end.byte <= bytes.size
    and end.bit <= 8 * packed.size
  proved require singles.size == table_size
    and every bits in 0..table_size { singles[bits] == single_for(lengths, bits) }
  proved require @has_read(bytes, packed, lengths, first) and @bit <= 8 * packed.size
  claim never panics
  claim result == ends_at(packed, lengths, first, end)
  claim if result { has_bytes(bytes, packed, lengths, first, end.byte) }
  claim every k in 0..bytes.size { @byte <= k < end.byte or bytes[k] == (old bytes)[k] }

  var bit = @bit
  for at in @byte..end.byte {
    invariant 0 <= bit <= 8 * packed.size + max_length
      and (Place { bit, byte: at }).has_read(bytes, packed, lengths, first)

    proof bits_only_advance(packed, lengths, first.bit, at - first.byte, end.byte - first.byte)
    if bit >= end.bit { return false }
    word = packed[bit / 8..].first_items(8).load_le64_padded()
    proof {
      low_bits.padded_load_matches(word, packed, bit / 8)
      low_bits.field_is_number(word >> (bit % 8), packed, bit, 0, max_length)
      codes_are_unambiguous(lengths, peek(packed, bit), 0)
    }

    entry = singles[(word >> (bit % 8)) % table_size]
    prove entry == single_for(lengths, peek(packed, bit))
    bytes[at] = u8.wrap(entry >> 8)
    bit += entry & 15
  }

  bit.round_up(8) == end.bit
}

spec fn Place.is_rounds_after(self, first: Place, rounds: Int) -> Bool {
  first.bit + rounds <= @bit <= first.bit + 55 * rounds
    and first.byte <= @byte <= first.byte + 15 * rounds
}

inline fn Place.read_round(
  edit self,
  packed: [u8],
  several: [u32],
  edit bytes: [u8],
  origin: Origin,
) {
  require several.size == table_size
  spec lengths = origin.0
  spec first = origin.1
  proved require is_complete(lengths) and @has_read(bytes, packed, lengths, first)
  proved require every bits in 0..table_size { explains(several[bits], lengths, bits) }
  proved require every entry in several { 1 <= entry & 63 <= max_length }
  proved require @bit / 8 + 8 <= packed.size and @byte + 16 <= bytes.size
  claim never panics
  claim @is_rounds_after(old self, 1) and @has_read(bytes, packed, lengths, first)
  claim every k in 0..bytes.size { 0 <= k - old @byte < 16 or bytes[k] == (old bytes)[k] }

  var word = packed.load_le64(@bit >> 3) >> (@bit & 7), count = 0, sum = 0
  proof low_bits.shifted_load_matches(packed, @bit)
  spec done = @byte - first.byte
  edit window = bytes[@byte..@byte + 16]
  for step in 0..codes_per_word {
    invariant 0 <= count <= 3 * step
      and 0 <= sum <= step << 32
      and step <= sum % 64 <= max_length * step
    invariant low_bits.word_matches(word, packed, @bit + sum % 64, 0, 57 - sum % 64)
    invariant @bit + sum % 64 == bit_after(packed, lengths, first.bit, done + count)
    invariant every k in 0..count { window[k] == nth_byte(packed, lengths, first.bit, done + k) }

    entry = several[word % table_size]
    proof {
      low_bits.field_is_number(word, packed, @bit + sum % 64, 0, max_length)
      entry_is_right(entry, packed, lengths, first.bit, done + count)
    }

    window.store_le32(count, entry >> 8)
    word >>= entry & 63
    count += (entry >> 6) & 3
    sum += entry
  }

  @bit += sum & 63
  @byte += count
}
