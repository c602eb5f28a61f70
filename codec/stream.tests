import random

fn written(bytes: [u8]) -> List<u8> {
  var out = List<u8>()
  write(edit out, bytes)
  out
}

fn read_whole(packed: [u8], max_size: Size) -> List<u8>? {
  var input = cursor.new(packed)
  bytes = read(edit input, max_size) catch _ { return none }
  if input.is_at_end() { bytes } else { none }
}

// Pieces of noise, and copies of earlier pieces that may overlap themselves.
fn patchwork(edit rng: random.Rng) -> List<u8> {
  var bytes = rng.bytes(1 + rng.below(9))
  for _ in 0..rng.below(6) {
    distance = rng.between(1, bytes.size)
    for _ in 0..rng.below(150) { bytes.push(bytes[bytes.size - distance]) }
    bytes.append(rng.bytes(rng.below(30)))
  }

  bytes
}

test "any bytes are read back" (bytes: List<u8>) {
  expect read_whole(written(bytes), bytes.size) == bytes
}

test "bytes with repeats are read back, unless there are more than the reader allows" (seed: u32) {
  var rng = random.new(seed)
  bytes = patchwork(edit rng)
  expect read_whole(written(bytes), bytes.size) == bytes
  expect read_whole(written(bytes), bytes.size - 1) is none
}

test "an empty stream takes a byte, and a pattern is paid for once" {
  expect written([]).size == 1
  var rng = random.new(1)
  period = each(2, 7, 30)
  expect written(rng.bytes(period).repeat(1000)).size < period + 20
}

test "a changed stream can be read without a panic" (seed: u32) {
  var rng = random.new(seed)
  var packed = written(patchwork(edit rng))
  packed[rng.below(min(packed.size, 12))] ^= u8(rng.between(1, 255))
  expect (read_whole(packed, 1000)?.size else 0) <= 1000
}
