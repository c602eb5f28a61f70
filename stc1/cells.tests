import ../codec/blend { Colors }
import ../codec/geometry { Rect }
import ./heading { Kind }
import ./range_coder { Writer }
import ./sketch { sketch }

fn draft_at(left: Int, kind: Kind, ink: Color, pixels: [Color]) -> Draft {
  box = Rect { left, top: 0, right: left + 2, bottom: 1 }
  heading = Heading { kind, box, colors: Colors { background: 0, ink } }
  Draft { heading, pixels, coverage: [255, 85] }
}

fn write_drafts(drafts: [Draft]) -> List<u8> {
  var writer = Writer.new(slot_count), trail = Trail {}
  var dictionary = Dictionary.new(5000), canvas = sketch(["......"])
  _ = code_count(edit writer, drafts.size)
  for given in drafts {
    var draft = copy given
    expect code_cell(edit writer, trail, dictionary, canvas, edit draft)
    finish_cell(draft, edit trail, edit dictionary, edit canvas)
  }

  writer.finish()
}

// Returns the pixels of a blank canvas after the cells have been put on it.
fn read_drafts(bytes: [u8], limit: Int = 5000) -> List<Color>? {
  var dictionary = Dictionary.new(limit), canvas = sketch(["......"])
  if read_cells(bytes, edit dictionary, edit canvas) { canvas.pixels } else { none }
}

test "a mask is learned, reused in another ink with a correction, and followed by plain pixels" {
  bytes = write_drafts([
    draft_at(0, :new, 0xff, [0xff, 0x55]),
    draft_at(2, :known(0), 0x90_00_00, [0x90_00_00, 0x31_00_00]),
    draft_at(4, :plain, 0, [0x12_34_56, 7]),
  ])

  expect read_drafts(bytes) == [0xff, 0x55, 0x90_00_00, 0x31_00_00, 0x12_34_56, 7]
  expect read_drafts(bytes[..bytes.size - 1]) is none
}

test "a mask that the dictionary can't hold is refused" {
  expect read_drafts(write_drafts([draft_at(0, :new, 0xff, [0xff, 0x55])]), limit: 0) is none
}

test "cells with more pixels than the canvas are refused" {
  cell = draft_at(0, :plain, 0, [1, 2])
  expect read_drafts(write_drafts(List.filled(3, cell))) is not none
  expect read_drafts(write_drafts(List.filled(4, cell))) is none
}

test "any bytes can be read without a panic" (bytes: List<u8>) {
  if read_drafts(concat([[0], bytes])) is some(pixels) { expect pixels.size == 6 }
}

test "corrections are paid for once, and other pixels can still follow" {
  first = draft_at(0, :new, 0xff, [0xff, 0x55])
  corrected = draft_at(2, :known(0), 0xfe, [0x81_92_a3, 0xb4_c5_d6])
  again = write_drafts([first, corrected, draft_at(4, :known(0), 0xfe, corrected.pixels)])
  other = write_drafts([first, corrected, draft_at(4, :known(0), 0xfe, [0x81_92_a3, 0xb4_c5_d7])])
  expect read_drafts(again) == [0xff, 0x55, 0x81_92_a3, 0xb4_c5_d6, 0x81_92_a3, 0xb4_c5_d6]
  expect read_drafts(other) == [0xff, 0x55, 0x81_92_a3, 0xb4_c5_d6, 0x81_92_a3, 0xb4_c5_d7]
  expect again.size + 5 <= other.size
}
