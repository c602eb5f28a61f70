import random

fn written(bytes: [u8]) -> List<u8> {
  var out = List<u8>()
  write(edit out, bytes)
  out
}

fn read_whole(block: [u8], size: Size) -> List<u8>? {
  var input = cursor.new(block)
  bytes = read(edit input, size) catch _ { return none }
  if input.is_at_end() { bytes } else { none }
}

// Returns the size of the block.
fn expect_round_trip(bytes: [u8]) -> Size {
  block = written(bytes)
  expect read_whole(block, bytes.size) == bytes and block.size <= bytes.size + 1
  block.size
}

// Each byte is `ratio` times as likely as the one before it.
fn skewed(edit rng: random.Rng, size: Int, ratio: F64) -> List<u8> {
  List.filled_by(size, _ => u8(((1.0 - rng.float()).ln() / ratio.ln()).to_int_clamped(0, 255)))
}

test "any bytes are read back" (bytes: List<u8>) { _ = expect_round_trip(bytes) }

test "bytes of any skew are read back" (seed: u32) {
  var rng = random.new(seed)
  ratio = [0.001, 0.1, 0.5, 0.9, 0.99][rng.below(5)]
  _ = expect_round_trip(skewed(edit rng, rng.below(1 << rng.below(12)), ratio))
}

test "a block costs little more than its entropy" {
  var rng = random.new(1)
  bytes = skewed(edit rng, 70_000, each(0.02, 0.5, 0.95))
  bits = histogram(bytes)
    .sum(count => if count == 0 { 0.0 } else { F64(count) * (70_000.0 / F64(count)).log2() })
  expect F64(expect_round_trip(bytes)) < 1.02 * bits / 8.0 + 30.0
}

test "a large block takes a prefix code, if that costs under a twentieth more" {
  var rng = random.new(1)
  bytes = skewed(edit rng, 70_000, 0.8)
  expect written(bytes)[0] == Int(Mode.prefixed)
  expect 8 * expect_round_trip(bytes) < entropy_of(histogram(bytes), bytes.size) * 21 / 20
  expect written(skewed(edit rng, 70_000, 0.02))[0] == Int(Mode.weighted)
}

test "one byte many times costs two, and every other byte may be a surprise" {
  expect expect_round_trip(List.filled(5000, u8(7))) == 2
  expect expect_round_trip(List.filled(5000, u8(7)) + List.filled_by(256, i => u8(i))) < 1000
}

test "a block that's cut short is refused" {
  var rng = random.new(1)
  block = written(skewed(edit rng, 100, 0.5))
  for size in 0..block.size { expect read_whole(block[..size], 100) is none }
}

test "a changed block can be read without a panic" (seed: u32) {
  var rng = random.new(seed)
  var block = written(skewed(edit rng, 100, 0.6))
  block[rng.below(block.size)] ^= u8(rng.between(1, 255))
  size = rng.between(90, 110)
  expect (read_whole(block, size)?.size else size) == size
}

test "any table of weights fills every state" (some_grades: List<Grade>, size: u16) {
  grades = some_grades.first_items(255) + [1]
  table = Table.of(grades, size)
  expect table.shares.sum() == 1 << table.width
  for byte, grade in grades { expect (table.shares[byte] > 0) == (grade > 0) }
}
