import codec
import random
import ./range_coder { Reader, Writer }

fn code_all<C: Coder>(edit coder: C, given: [u32]) -> List<u32> {
  var keys = (u32(0), u32(0))
  given.map(number => {
    keys = (u32(code_mask_number(edit coder, 0, keys, keys.0 % 5 == 0, number)), keys.0)
    keys.0
  })
}

// Returns the size of the coded numbers.
fn expect_round_trip(numbers: [u32]) -> Size {
  var writer = Writer.new(slot_count)
  expect code_all(edit writer, numbers) == numbers
  bytes = writer.finish()
  var reader = Reader.new(slot_count, bytes)
  expect code_all(edit reader, List.filled(numbers.size, u32(0))) == numbers
    and reader.is_finished()
  bytes.size
}

test "any numbers are read back, the first time and when they come again" (numbers: List<u32>) {
  _ = expect_round_trip(numbers + numbers)
}

test "a few masks are as cheap late in the dictionary as early in it" {
  var rng = random.new(1)
  first = u32(each(0, 4090, 6138, 20_000))
  expect expect_round_trip(List.filled_by(2000, _ => first + u32(rng.below(16)))) < 1100
}

test "a sentence that has come before costs next to nothing" {
  var rng = random.new(1)
  sentence = List.filled_by(100, _ => u32(rng.below(1000)))
  expect expect_round_trip(sentence.repeat(20)) < expect_round_trip(sentence) + 20
}

// If this fails, the format has changed. No saved sample has so many masks.
test "high numbers are written as they always were" {
  var writer = Writer.new(slot_count)
  _ = code_all(edit writer, [4094, 4095, 6143, 4095, 8191, 70_000, 6143, 4095, 8191])
  expect codec.hex(writer.finish()) == "0010018030465df43d8840036b2a6376789e"
}
