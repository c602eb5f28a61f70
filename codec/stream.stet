// Codes a stream of bytes: long repeats as references to earlier ones, and the rest by frequency.
//
// A stream is its size, doubled, plus one if it has repeats. If so, the size and block of the
// repeats follow, and the number of other bytes. Then comes the block of the other bytes. A repeat
// is three numbers: the bytes before it, its length and its distance. All numbers are in LEB128.
import cursor { Cursor }
import leb128
import ./entropy { Damaged }

// A shorter repeat would cost more than its bytes do in a stream of few different ones.
const min_repeat = 48

pub fn write(edit out: List<u8>, bytes: [u8]) {
  (repeats, others) = find_repeats(bytes)
  leb128.put(edit out, u64(2 * bytes.size + Int(not repeats.is_empty())))
  if repeats.is_empty() {
    entropy.write(edit out, bytes)
    return
  }

  leb128.put(edit out, u64(repeats.size))
  entropy.write(edit out, repeats)
  leb128.put(edit out, u64(others.size))
  entropy.write(edit out, others)
}

// Refuses a stream of over `max_size` bytes, before setting memory aside for it.
pub fn read(edit input: Cursor, max_size: Size) -> List<u8> fails Damaged | cursor.Error {
  require max_size <= entropy.max_size
  claim never panics
  claim terminates
  claim if succeeds { result.size <= max_size }

  header = read_size(edit input, 2 * max_size + 1)
  size = header / 2
  if header % 2 == 0 { return entropy.read(edit input, size) }

  repeats_size = read_size(edit input, size)
  repeats = entropy.read(edit input, repeats_size)
  others_size = read_size(edit input, size)
  others = entropy.read(edit input, others_size)

  var bytes = List.filled(size, u8(0)), at = 0
  var numbers = cursor.new(repeats), rest = cursor.new(others)
  while not numbers.is_at_end() {
    decreases numbers.remaining()

    before = read_size(edit numbers, size - at)
    bytes[at..at + before].copy_from(rest.bytes(before))
    at += before

    end = at + read_size(edit numbers, size - at)
    from = at - read_size(edit numbers, at)
    if from == at { fail Damaged {} }

    // A repeat may overlap itself, and then each copy doubles what the next can take.
    while at < end {
      count = min(at - from, end - at)
      bytes.copy_items(from, at, count)
      at += count
    }
  }

  if rest.remaining() != size - at { fail Damaged {} }
  bytes[at..].copy_from(rest.rest)
  bytes
}

fn read_size(edit input: Cursor, most: Int) -> Size fails Damaged | cursor.Error {
  size = input.varint_size()
  if size > most { fail Damaged {} }
  size
}

const hash_bits = 10

// The search takes longer steps while it finds nothing, so that it hardly slows a photograph.
const max_step = 251

// Returns the repeats and the other bytes, which are both empty if there are no repeats.
fn find_repeats(bytes: [u8]) -> (List<u8>, List<u8>) {
  var repeats = List<u8>(), others = List<u8>()
  if bytes.size <= min_repeat or bytes[1..] == bytes[..bytes.size - 1] { return (repeats, others) }

  var seen = [u32(0); 1 << hash_bits], at = 1, done = 0
  while at + min_repeat <= bytes.size {
    edit slot = seen[hash(bytes[at..at + 24])]
    from = Int(replace(edit slot, u32(at)))
    if bytes.load_le64(from) != bytes.load_le64(at)
        or bytes[from..from + min_repeat] != bytes[at..at + min_repeat] {
      at += min(1 + (at - done) / 32, max_step)
      continue
    }

    distance = at - from
    end = at + bytes[at..].common_prefix(bytes[from..]).size
    while at > max(done, distance) and bytes[at - 1] == bytes[at - 1 - distance] { at -= 1 }
    for number in [at - done, end - at, distance] { leb128.put(edit repeats, u64(number)) }
    others.extend(bytes[done..at])
    (at, done) = (end, end)
  }

  if done > 0 { others.extend(bytes[done..]) }
  (repeats, others)
}

inline fn hash(bytes: [u8]) -> Int {
  require bytes.size == 24

  mixed =
    bytes.load_le64(0) +% bytes.load_le64(8).rotate_left(21) +% bytes.load_le64(16).rotate_left(42)
  Int((mixed *% 0x9e37_79b9_7f4a_7c15) >> (64 - hash_bits))
}
