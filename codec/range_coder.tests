import random

type Slot = Int where 0 <= it < 3
type Step = bit(Slot, Bool) | raw(RawWidth, u16)

// Takes the steps, and returns them with the values that were coded.
fn code_steps<C: Coder>(edit coder: C, steps: [Step]) -> List<Step> {
  steps.map(step => match step {
    :bit(slot, bit) => Step.bit(slot, coder.code_bit(slot, bit))
    :raw(width, value) => Step.raw(width, u16(coder.code_raw(width, value)))
  })
}

fn blank(step: Step) -> Step {
  match step {
    :bit(slot, _) => :bit(slot, false)
    :raw(width, _) => :raw(width, 0)
  }
}

fn expect_round_trip(steps: [Step]) -> Size {
  var writer = Writer.new(3)
  written = code_steps(edit writer, steps)
  bytes = writer.finish()
  var reader = Reader.new(3, bytes)
  expect code_steps(edit reader, steps.map(blank)) == written
  expect reader.is_finished()
  bytes.size
}

test "what's written is read back" (steps: List<Step>) { _ = expect_round_trip(steps) }

test "a carry passes through a long run of digits" {
  var steps: List<Step> = [:bit(0, true), :bit(0, false)]
  steps.grow_by(40, :raw(8, 0xff))
  steps.push(each(Step.bit(1, false), :bit(1, true), :raw(16, 0xffff)))
  _ = expect_round_trip(steps)
}

test "skewed decisions cost close to their entropy" {
  var rng = random.new(1)

  // At one in ten, the entropy of 20,000 decisions is 1,172 bytes.
  expect expect_round_trip(List.filled_by(20_000, _ => Step.bit(0, rng.below(10) == 0))) < 1220
}

test "a surprise after a long run can still be coded" {
  usual = each(true, false)
  var steps = List.filled(10_000, Step.bit(0, usual))
  steps.push(:bit(0, not usual))
  expect expect_round_trip(steps) < 12
}

test "input that's too short or too long isn't finished" {
  var writer = Writer.new(0)
  _ = writer.code_raw(16, 12_345)
  bytes = writer.finish()
  input = each(bytes[..bytes.size - 1].list(), bytes + [0])
  var reader = Reader.new(0, input)
  _ = reader.code_raw(16, 0)
  expect not reader.is_finished()
}

test "any bytes can be read without a panic" (bytes: List<u8>, steps: List<Step>) {
  var reader = Reader.new(3, bytes)
  expect code_steps(edit reader, steps).size == steps.size
}

test "a trial gives the real length, and leaves no trace" (before: List<Step>, tried: List<Step>) {
  var writer = Writer.new(3)
  _ = code_steps(edit writer, before)
  untouched = copy writer
  length = writer.length_after(none, (edit trial) => { _ = code_steps(edit trial, tried) })
  expect writer == untouched

  _ = code_steps(edit writer, tried)
  expect writer.length() == length
}

test "what's written is kept only if it ends below the bound" {
  var writer = Writer.new(0)
  (start, width) = (writer.length(), each(7, 8, 9))
  length =
    writer.keep_if_below(start.plus_bytes(1), (edit trial) => { _ = trial.code_raw(width, 5) })
  expect start.is_less_than(length) and writer.length() == if width < 8 { length } else { start }
}

test "a trial gives up only once it's over its budget" {
  var writer = Writer.new(0)
  budget = writer.length_after(none, (edit trial) => { _ = trial.code_raw(9, 0) })
  _ = writer.length_after(budget, (edit trial) => {
    for bits in 1..20 {
      _ = trial.code_raw(1, 0)
      expect trial.has_given_up() == (bits > 9)
    }
  })

  expect not writer.has_given_up()
}

test "lengths are ordered by their bits" {
  var writer = Writer.new(0), lengths = List<Length>()
  for _ in 0..40 {
    lengths.push(writer.length())
    _ = writer.code_raw(1, 1)
  }

  for i, a in lengths {
    for j, b in lengths { expect a.is_less_than(b) == (i < j) }
  }
}

test "a length plus some bytes is never more than writing them leads to" (
  steps: List<Step>,
  count: u8,
) {
  var writer = Writer.new(3)
  _ = code_steps(edit writer, steps)
  (floor, under) = (writer.length().plus_bytes(count), writer.length().plus_bytes(Int(count) + 1))
  _ = writer.code_bit(0, true)
  for _ in 0..count { _ = writer.code_raw(8, 0) }
  expect not writer.length().is_less_than(floor) and floor.is_less_than(under)
}

// The format depends on these numbers, however they're worked out.
test "odds move toward a decision by one part in two more than their count" (drawn: u32) {
  (odds, bit) = (each(drawn, 0x7fff_ffff, 0x8000_0000), each(false, true))
  (chance, seen) = (Int(i32.wrap(odds)), Int(odds % 256))
  target = if bit { (1 << 31) - 1 } else { -(1 << 31) }
  moved = chance + ((target - chance) * (65_536 / (seen + 2))).floor_div(65_536)
  expect Int(i32.wrap(updated(odds, bit))) == 256 * moved.floor_div(256) + min(seen + 1, 255)
  expect true_share(1 << 40, odds) == (((chance + (1 << 31)) / 65_536) | 1) << 24
}
