import random

fn written(bytes: [u8]) -> List<u8> {
  var out = List<u8>()
  write(edit out, bytes)
  out
}

fn read_whole(block: [u8], size: Size) -> List<u8>? {
  var input = cursor.new(block)
  bytes = read(edit input, size) catch _ { return none }
  if input.is_at_end() { bytes } else { none }
}

// Returns the size of the block.
fn expect_round_trip(bytes: [u8]) -> Size {
  block = written(bytes)
  expect read_whole(block, bytes.size) == bytes and block.size <= bytes.size + 1
  block.size
}

// Each byte is `ratio` times as likely as the one before it.
fn skewed(edit rng: random.Rng, size: Int, ratio: F64) -> List<u8> {
  List.filled_by(size, _ => u8(((1.0 - rng.float()).ln() / ratio.ln()).to_int_clamped(0, 255)))
}

test "any bytes are read back" (bytes: List<u8>) { _ = expect_round_trip(bytes) }

test "bytes of any skew are read back" (seed: u32) {
  var rng = random.new(seed)
  ratio = [0.001, 0.1, 0.5, 0.9, 0.99][rng.below(5)]
  _ = expect_round_trip(skewed(edit rng, rng.below(1 << rng.below(12)), ratio))
}

test "a block costs little more than its entropy" {
  var rng = random.new(1)
  bytes = skewed(edit rng, 70_000, each(0.02, 0.5, 0.95))
  bits = histogram(bytes)
    .sum(count => if count == 0 { 0.0 } else { F64(count) * (70_000.0 / F64(count)).log2() })
  expect F64(expect_round_trip(bytes)) < 1.02 * bits / 8.0 + 30.0
}

test "a large block takes a prefix code, if that costs under a twentieth more" {
  var rng = random.new(1)
  bytes = skewed(edit rng, 70_000, 0.8)
  expect written(bytes)[0] == Int(Mode.prefixed)
  expect 8 * expect_round_trip(bytes) < entropy_of(histogram(bytes), bytes.size) * 21 / 20
  expect written(skewed(edit rng, 70_000, 0.02))[0] == Int(Mode.weighted)
}

test "one byte many times costs two, and every other byte may be a surprise" {
  expect expect_round_trip(List.filled(5000, u8(7))) == 2
  expect expect_round_trip(List.filled(5000, u8(7)) + List.filled_by(256, i => u8(i))) < 1000
}

test "a block that's cut short is refused" {
  var rng = random.new(1)
  block = written(skewed(edit rng, 100, 0.5))
  for size in 0..block.size { expect read_whole(block[..size], 100) is none }
}

test "a changed block can be read without a panic" (seed: u32) {
  var rng = random.new(seed)
  var block = written(skewed(edit rng, 100, 0.6))
  block[rng.below(block.size)] ^= u8(rng.between(1, 255))
  size = rng.between(90, 110)
  expect (read_whole(block, size)?.size else size) == size
}

test "any table of weights fills every state" (some_grades: List<Grade>, size: u16) {
  grades = some_grades.first_items(255) + [1]
  table = Table.of(grades, size)
  expect table.shares.sum() == 1 << table.width
  for byte, grade in grades { expect (table.shares[byte] > 0) == (grade > 0) }
}

// Counts that strain a table: a few common bytes and many rare ones, or each a fixed multiple of
// the last, so that Huffman's code would be too long.
fn awkward(edit rng: random.Rng, size: Int) -> List<u8> {
  var alphabet = List.filled_by(256, byte => u8(byte)), bytes = List<u8>()
  rng.shuffle(edit alphabet)
  (used, ratio) =
    ([2, 3, 13, 129, 255, 256][rng.below(6)], [1.0, 0.9, 0.62, 0.5, 0.01][rng.below(5)])
  var count = F64(size) * max(1.0 - ratio, 1.0 / F64(used))
  for byte in alphabet[..used] {
    bytes.grow_by(max(count.to_int_clamped(0, size), 1), byte)
    count *= ratio
  }

  // In order, the rare bytes come together, and take the most bits that a word has to hold.
  if rng.chance(0.5) { rng.shuffle(edit bytes) }
  if rng.chance(0.5) { bytes.reverse() }
  bytes
}

test "awkward counts are read back, at every width of table and in both codes" (seed: u32) {
  var rng = random.new(seed)
  _ = expect_round_trip(awkward(edit rng, rng.between(1, 2) << rng.between(5, 15)))
}

test "a strip's longest stream is read back, though its rare bytes come in a row" {
  set_time_limit(120s)
  rare = List.filled_by(256, byte => u8(byte))
  common = each([u8(0)].repeat(1 << 20), [u8(0), 1, 0, 2].repeat(1 << 18))
  _ = expect_round_trip(concat([rare, common, rare]))
}

test "the law that tANS is read back returns" {
  expect is_read_back([9, 0, 1, 4], 100, [u8(0), 0, 3, 0, 2, 0, 3].repeat(9))
}
