// Codes a large block of bytes with a prefix code, like Huffman's. That wastes a little of each
// byte's last bit, but is three times as quick as tANS, since one lookup reads several bytes.
//
// The block is cut into three parts, each its own string of bits, so that a reader can overlap
// them.
import cursor { Cursor }

const max_length = 11
const table_size = 1 << max_length
const parts = 3

// Returns the length of each byte's code, or zero if it doesn't occur. At least two have to occur.
pub fn lengths_for(counts: [u32]) -> List<Int> {
  require counts.size <= 256

  // This starts with Shannon's lengths, and then changes whichever gains most for the table's room.
  total = counts.sum(count => Int(count))
  var lengths = counts.map(count => if count == 0 {
    0
  } else {
    min(((total - 1) / count).bit_width(), max_length)
  })

  var room = table_size - lengths.sum(share_of)
  while room != 0 {
    var best = 0, best_worth = if room > 0 { 0 } else { Int.max_value() }
    for byte, length in lengths {
      worth = Int(counts[byte]) << length
      is_better = if room > 0 {
        (worth > best_worth) & (length > 1) & (table_size >> length <= room)
      } else {
        (worth < best_worth) & (length > 0) & (length < max_length)
      }

      if is_better { (best, best_worth) = (byte, worth) }
    }

    before = share_of(lengths[best])
    lengths[best] -= room.sign()
    room += before - share_of(lengths[best])
  }

  lengths
}

// How many entries of a reader's table start with a code of this length.
fn share_of(length: Int) -> Int {
  if length == 0 { 0 } else { table_size >> length }
}

// Whether codes of these lengths would exactly fill a reader's table.
pub fn is_complete(lengths: [Int]) -> Bool {
  lengths.size <= 256
    and lengths.all(length => 0 <= length <= max_length)
    and lengths.sum(share_of) == table_size
}

// A code's first bit is its lowest.
fn codes_for(lengths: [Int]) -> [u64; 256] {
  var codes = [u64(0); 256], starts = [0; max_length + 2]
  for length in lengths { starts[length + 1] += share_of(length) }
  for length in 1..starts.size { starts[length] += starts[length - 1] }
  for byte, length in lengths {
    if length == 0 { continue }
    codes[byte] = u16(starts[length]).reverse_bits() >> (16 - max_length)
    starts[length] += share_of(length)
  }

  codes
}

fn part_start(size: Size, part: Int) -> Size { size * part / parts }

// Five codes and the seven bits that may be waiting fit in a word.
const codes_per_word = 5

pub simd fn write(edit out: List<u8>, lengths: [Int], bytes: [u8]) {
  require is_complete(lengths)

  codes = codes_for(lengths)
  var widths = [u8(0); 256]
  var packed = List.filled((bytes.size / parts + 1) * max_length / 8 + 16, u8(0))
  for byte, length in lengths { widths[byte] = u8(length) }
  for part in 0..parts {
    some_bytes = bytes[part_start(bytes.size, part)..part_start(bytes.size, part + 1)]
    var bits = Bits {}
    for group in 0..some_bytes.size / codes_per_word {
      five = some_bytes.chunk(group, codes_per_word)
      for k in 0..codes_per_word { bits.add(codes[five[k]], widths[five[k]]) }
      bits.flush(edit packed)
    }

    for byte in some_bytes.last_items(some_bytes.size % codes_per_word) {
      bits.add(codes[byte], widths[byte])
    }

    bits.flush(edit packed)
    cursor.put_length_prefixed(edit out, packed[..bits.at + Int(bits.count > 0)])
  }
}

// Bits that are waiting to be stored at `at`. They're flushed before there can be 64.
data Bits { word: u64 = 0, count: u8 = 0, at: Size = 0 }

inline fn Bits.add(edit self, code: u64, length: u8) {
  @word |= code <<% (@count & 63)
  @count = @count +% length
}

inline fn Bits.flush(edit self, edit packed: [u8]) {
  packed.store_le64(@at, @word)
  @at += @count >> 3
  @word >>= @count & 56
  @count &= 7
}

// An entry of a reader's table has up to three bytes, above two bits that count them, above six
// that give their codes' whole length.
inline fn entry_of(byte: u32, length: u32) -> u32 { (byte << 8) | (1 << 6) | length }

// Returns a table whose entries have one byte each, and one whose entries have as many as fit.
fn tables_for(lengths: [Int]) -> (List<u32>, List<u32>) {
  codes = codes_for(lengths)
  var singles = List.filled(table_size, u32(0))
  for byte, length in lengths {
    if length == 0 { continue }
    for at in Int(codes[byte])..table_size by 1 << length {
      singles[at] = entry_of(u32(byte), u32(length))
    }
  }

  several = List.filled_by(table_size, at => {
    var entry = singles[at]
    for place in 1..3 {
      next = singles[at >> (entry & 15)]
      fits = ((entry & 15) + (next & 15) <= max_length) & ((entry >> 6) & 3 == place)
      entry += u32(Int(fits)) * (((next >> 8) << (8 + 8 * place)) + (next & 0xff))
    }

    entry
  })

  (singles, several)
}

// How far a part has been read, in bits of the input and in bytes of the block.
data Place { bit: Size, byte: Size }

// Returns false unless each part's bits run out exactly.
pub simd fn read(edit input: Cursor, lengths: [Int], edit bytes: [u8]) -> Bool fails cursor.Error {
  require is_complete(lengths)

  // The parts are read where they are, and a load may look past the end of one.
  packed = input.rest
  var places = List<Place>(), ends = List<Place>()
  for part in 0..parts {
    size = input.length_prefixed().size
    end = packed.size - input.remaining()
    places.push(Place { bit: 8 * (end - size), byte: part_start(bytes.size, part) })
    ends.push(Place { bit: 8 * end, byte: part_start(bytes.size, part + 1) })
  }

  (singles, all_several) = tables_for(lengths)
  several = all_several[..table_size]
  var a = copy places[0], b = copy places[1], c = copy places[2]
  loop {
    // A round takes at most 7 bytes of input and gives at most 15, and stores one more.
    spare_bytes = min(min(ends[0].byte - a.byte, ends[1].byte - b.byte), ends[2].byte - c.byte)
    rounds = min((spare_bytes - 1) / 15, (packed.size - 8 - max(max(a.bit, b.bit), c.bit) / 8) / 7)
    if rounds <= 0 { break }
    for _ in 0..rounds {
      a.read_round(packed, several, edit bytes)
      b.read_round(packed, several, edit bytes)
      c.read_round(packed, several, edit bytes)
    }
  }

  for part, place in [a, b, c] {
    var bit = place.bit
    for edit byte in bytes[place.byte..ends[part].byte] {
      if bit >= ends[part].bit { return false }
      entry =
        singles[(packed[bit / 8..].first_items(8).load_le64_padded() >> (bit % 8)) % table_size]
      byte = u8.wrap(entry >> 8)
      bit += entry & 15
    }

    if bit.round_up(8) != ends[part].bit { return false }
  }

  true
}

inline fn Place.read_round(edit self, packed: [u8], several: [u32], edit bytes: [u8]) {
  require several.size == table_size

  var word = packed.load_le64(@bit >> 3) >> (@bit & 7), count = 0, sum = 0
  edit window = bytes[@byte..@byte + 16]
  for _ in 0..codes_per_word {
    entry = several[word % table_size]
    window.store_le32(count, entry >> 8)
    word >>= entry & 63
    count += (entry >> 6) & 3
    sum += entry
  }

  @bit += sum & 63
  @byte += count
}
