// Laws that say that what's written is read back. Each runs the real writer and the real reader.
import cursor
import ./blend { Colors, Coverage }
import ./coder { Coder, RawWidth }
import ./color { Color, are_colors }
import ./corrections { code_corrected }
import ./interval { Interval }
import ./nudges { can_nudge, code_nudged }
import ./prefix
import ./range_coder { Reader, Writer }

pub type Decision = bit(Size, Bool) | raw(RawWidth, u16)

spec fn after(start: Interval, decisions: [Decision], count: Int) -> Interval {
  require count <= decisions.size
  claim result.is_within(start)

  if count <= 0 { return start }
  then(after(start, decisions, count - 1), decisions[count - 1])
}

spec fn then(before: Interval, decision: Decision) -> Interval {
  claim result.is_within(before)

  match decision {
    :bit(slot, bit) => before.then_bit(slot, bit)
    :raw(width, value) => before.then_raw(width, Int(value) & ((1 << width) - 1))
  }
}

proof fn only_narrows(start: Interval, decisions: [Decision], count: Int, later: Int) {
  require 0 <= count <= later <= decisions.size
  decreases later
  claim after(start, decisions, later).is_within(after(start, decisions, count))

  if count < later { only_narrows(start, decisions, count, later - 1) }
}

// Returns whether the decision that was coded is the one that was meant. A reader isn't told it.
fn code_decision<C: Coder>(edit coder: C, meant: Decision, is_told: Bool) -> Bool {
  spec end = then((old coder).interval(), meant)
  claim if (old coder).is_bound_for(end, is_told) { result and coder.has_reached(end, old coder) }

  match meant {
    :bit(slot, bit) => coder.code_bit(slot, is_told and bit) == bit
    :raw(width, value) =>
      coder.code_raw(width, if is_told { value } else { 0 }) == Int(value) & ((1 << width) - 1)
  }
}

pub fn decisions_are_read_back(slot_count: Size, decisions: [Decision]) -> Bool {
  claim result

  spec start = Interval.start(slot_count)
  var writer = Writer.new(slot_count)
  for i, decision in decisions {
    invariant writer.interval() == after(start, decisions, i)

    if not code_decision(edit writer, decision, true) { return false }
  }

  bytes = writer.finish()
  var reader = Reader.new(slot_count, bytes)
  for i, decision in decisions {
    invariant reader.interval() == after(start, decisions, i) and reader.source() == :bytes(bytes)

    proof only_narrows(start, decisions, i + 1, decisions.size)
    if not code_decision(edit reader, decision, false) { return false }
  }

  reader.is_finished()
}

// However badly the mask fits. `unread` is whatever the reader's buffer held.
pub fn corrections_are_read_back(
  colors: Colors,
  mask: [Coverage],
  pixels: List<Color>,
  unread: List<Color>,
) -> Bool {
  require pixels.size == mask.size, unread.size == mask.size
  claim if are_colors(pixels, mask.size) { result }

  var writer = Writer.new(corrections.slot_count), written = copy pixels
  code_corrected(edit writer, 0, colors, mask, edit written)
  bytes = writer.finish()
  var reader = Reader.new(corrections.slot_count, bytes), read = copy unread
  code_corrected(edit reader, 0, colors, mask, edit read)
  written == pixels and read == pixels and reader.is_finished()
}

pub fn nudges_are_read_back(
  colors: Colors,
  mask: [Coverage],
  pixels: List<Color>,
  unread: List<Color>,
) -> Bool {
  require pixels.size == mask.size, unread.size == mask.size
  claim if are_colors(pixels, mask.size) and can_nudge(colors, mask, pixels) { result }

  var writer = Writer.new(0), written = copy pixels
  code_nudged(edit writer, colors, mask, edit written)
  bytes = writer.finish()
  var reader = Reader.new(0, bytes), read = copy unread
  code_nudged(edit reader, colors, mask, edit read)
  written == pixels and read == pixels and reader.is_finished()
}

// With any complete code that has all the bytes, and whatever follows them.
pub fn prefix_codes_are_read_back(lengths: [Int], bytes: List<u8>, later: [u8]) -> Bool {
  require prefix.is_complete(lengths)
  claim if every byte in bytes { prefix.has_code(lengths, byte) } { result }

  var packed = List<u8>(), read = List.filled(bytes.size, u8(0))
  prefix.write(edit packed, lengths, bytes)
  packed.extend(later)
  var input = cursor.new(packed)
  is_read = prefix.read(edit input, lengths, edit read) catch _ { false }
  is_read and read == bytes and input.rest == later
}
