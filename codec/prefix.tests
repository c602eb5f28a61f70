import random

fn counts_of(bytes: [u8]) -> List<u32> {
  var counts = List.filled(256, u32(0))
  for byte in bytes { counts[byte] += 1 }
  counts
}

fn read_whole(packed: [u8], lengths: [Int], size: Int) -> List<u8>? {
  var input = cursor.new(packed), bytes = List.filled(size, u8(0))
  is_read = read(edit input, lengths, edit bytes) catch _ { false }
  if is_read and input.is_at_end() { bytes } else { none }
}

fn skewed(edit rng: random.Rng) -> List<u8> {
  width = rng.between(1, 8)
  [0, 255] + List.filled_by(rng.below(300), _ => u8(rng.below(1 << rng.between(0, width))))
}

test "any counts get a complete code" (some_counts: List<u16>, common: u16) {
  counts = some_counts.first_items(254).map(count => u32(count)) + [1, 1 + 200 * u32(common)]
  lengths = lengths_for(counts)
  expect is_complete(lengths)
  for byte, count in counts { expect (lengths[byte] > 0) == (count > 0) }
}

test "counts that halve get Huffman's lengths" {
  expect lengths_for([8, 0, 2, 4, 1, 1]) == [1, 0, 3, 2, 4, 4]
}

test "bytes are read back, unless the bits are cut short" (seed: u32) {
  var rng = random.new(seed), packed = List<u8>()
  bytes = skewed(edit rng)
  lengths = lengths_for(counts_of(bytes))
  write(edit packed, lengths, bytes)
  expect read_whole(packed, lengths, bytes.size) == bytes
  expect read_whole(packed[..packed.size - 1], lengths, bytes.size) is none
}

test "changed bits can be read without a panic" (seed: u32) {
  var rng = random.new(seed), packed = List<u8>()
  bytes = skewed(edit rng)
  lengths = lengths_for(counts_of(bytes))
  write(edit packed, lengths, bytes)
  packed[rng.below(packed.size)] ^= u8(rng.between(1, 255))
  size = rng.below(2 * bytes.size)
  expect (read_whole(packed, lengths, size)?.size else size) == size
}
