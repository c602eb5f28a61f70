// Forges packets as someone who knew both formats would, so that damage gets past the checksum and
// the first checks, and reaches all of a reader.
import cursor
import random { Rng }
import ../codec/blend { Colors }
import ../codec/cells { Draft, Section, code_cell, code_count, code_gone, code_is_replaced }
import ../codec/coder { Coder, RawWidth }
import ../codec/dictionary { Dictionary }
import ../codec/forgetting { Forgetting }
import ../codec/geometry { Rect }
import ../codec/heading { Heading, Kind, Trail, code_opening, code_replacing }
import ../codec/moves { Move, Shift }
import ../codec/packet { Packet }
import ../codec/patterns
import ../codec/range_coder { Writer }
import ../codec/renditions { Key }
import ../codec/stream
import ../codec/strips { Strips }
import ../demo/drawing { blank }
import ../smoothtext
import ../stc1/packet as stc1_packet

// Makes up to three changes, each to a byte or a run of them.
fn mangle(edit bytes: List<u8>, edit rng: Rng) {
  for _ in 0..rng.between(1, 3) {
    // Sizes and tables come first, so the start gets more than its share.
    start = rng.below(min(bytes.size, 1 << rng.below(20)) + 1)
    end = min(start + rng.between(1, 1 << rng.below(8)), bytes.size)
    extreme = [u8(0), 1, 0x7f, 0x80, 0xfe, 0xff][rng.below(6)]
    match rng.below(7) {
      0 => bytes[start..end].fill(extreme)
      1 => bytes[start..end].copy_from(rng.bytes(end - start))
      2 => bytes.remove_range(start, end)
      3 => bytes = concat([bytes[..end], bytes[start..]])
      4 => bytes.insert(start, extreme)
      5 => bytes.truncate(start)
      else => if start < end { bytes[start] ^= u8(1 << rng.below(8)) }
    }
  }
}

// `packed` is a real packet in the second format, and `dictionary` is what its reader has.
pub fn forge(packed: [u8], dictionary: Dictionary, edit rng: Rng) -> List<u8> {
  parts = packet.read(packed) else panic("the packet is real")
  var header = copy parts.header, lessons = copy parts.lessons, taken = copy parts.moves
  var sections = parts.strips.map(strip => copy strip)
  cut = Strips { width: header.width, height: header.height }
  number = rng.below(sections.size)
  for _ in 0..rng.between(1, 2) {
    // A repeat has only its header to change.
    way = if parts.header.kind is :repeat {
      8
    } else {
      rng.below(if header.kind.takes_pixels { 12 } else { 9 })
    }

    match way {
      0 => mangle(edit lessons, edit rng)
      1 => mangle(edit sections[number], edit rng)
      2 | 3 => sections[number] = with_mangled_stream(
        parts.strips[number],
        parts.header.kind.is_page,
        cut.strip(number),
        edit rng,
      )
      4 | 5 => {
        cells = false_cells(cut, number, dictionary, edit rng)
        sections[number] =
          concat([split_strip(parts.strips[number], parts.header.kind.is_page).0, cells])
      }
      6 => lessons = false_lessons(cut, header.kind.is_page, dictionary, edit rng)
      7 => sections.swap(number, rng.below(sections.size))
      9 => mangle(edit taken, edit rng)
      10 | 11 => taken = false_moves(cut, edit rng)
      else => match rng.below(4) {
        0 => header.forgetting = Forgetting.all[rng.below(Forgetting.all.size)]
        1 => header.width = (header.width + rng.between(-9, 9)).clamp(0, 65_535)
        2 => header.kind = packet.Kind.all[rng.below(packet.Kind.all.size)]
        else => header.height = (header.height + rng.between(-9, 9)).clamp(0, 65_535)
      }
    }
  }

  packet.write(Packet { header, strips: sections.map(strip => strip[..]), lessons, moves: taken })
}

// `packed` is a real packet in the first format.
pub fn forge_stc1(packed: [u8], edit rng: Rng) -> List<u8> {
  parts = stc1_packet.read(packed) else panic("the packet is real")
  var header = copy parts.header, cells = copy parts.cells
  var sections = parts.strips.map(strip => copy strip)
  match rng.below(6) {
    0 => mangle(edit sections[rng.below(sections.size)], edit rng)
    1 => header.width = (header.width + rng.between(-9, 9)).clamp(0, 65_535)
    else => mangle(edit cells, edit rng)
  }

  stc1_packet.write(header, sections, cells)
}

// Returns a real strip's backdrop, and the streams that it holds. Leftovers have none.
fn split_strip(strip: [u8], is_page: Bool) -> ([u8], List<List<u8>>) {
  var input = cursor.new(strip), streams = List<List<u8>>()
  {
    if not is_page or input.length_prefixed().is_empty() {
      _ = input.be24()
      streams = List.filled_by(8, _ => stream.read(edit input, 1 << 22))
    }
  } catch _ {
    panic("the strip is real")
  }

  (strip[..strip.size - input.remaining()], streams)
}

// The stream is changed before it's entropy coded, so it still decodes. Leftovers are written again
// with lies, for the same reason.
fn with_mangled_stream(strip: [u8], is_page: Bool, area: Rect, edit rng: Rng) -> List<u8> {
  (backdrop, real) = split_strip(strip, is_page)
  var streams = copy real, bytes = List<u8>()
  if streams.is_empty() {
    var liar = Liar.new(:page_lessons, edit rng), pixels = List.filled(area.area(), u32(0))
    patterns.code_rows(edit liar, 0, area.width(), edit pixels, 0)
    cursor.put_length_prefixed(edit bytes, liar.writer.finish())
  } else {
    bytes.extend(strip[..Int(is_page) + 3])
    mangle(edit streams[rng.below(streams.size)], edit rng)
    for one in streams { stream.write(edit bytes, one) }
  }

  concat([bytes, strip[backdrop.size..]])
}

// Now and then it codes something other than what it's given. The `code_` functions go by what was
// coded, so what follows is still read as it was written.
type Liar { writer: Writer, rng: Rng, rate: F64 }

Liar is Coder {
  fn code_bit(edit self, slot: Int, bit: Bool) -> Bool {
    @writer.code_bit(slot, bit != @rng.chance(@rate))
  }

  fn code_raw(edit self, width: RawWidth, value: Int) -> Int {
    @writer.code_raw(width, if @rng.chance(@rate) { @rng.below(1 << 16) } else { value })
  }

  fn recall(self, slot: Int) -> u32 { @writer.recall(slot) }
  fn remember(edit self, slot: Int, value: u32) { @writer.remember(slot, value) }
  fn has_given_up(self) -> Bool { false }
}

fn Liar.new(section: Section, edit rng: Rng) -> Liar {
  Liar {
    writer: Writer.new(section.slot_count),
    rng: random.new(rng.below(1 << 32)),
    rate: [0.0, 0.0005, 0.01, 0.3][rng.below(4)],
  }
}

// A cell of any kind, anywhere on the screen. It may be off its strip, or on top of others.
fn Liar.any_draft(edit self, screen: Rect, dictionary: Dictionary, may_teach: Bool) -> Draft {
  var kind: Kind = if may_teach and @rng.chance(0.5) { :new } else { :plain }
  var width = @rng.between(1, 1 << @rng.below(9)), height = @rng.between(1, 1 << @rng.below(8))
  var colors = Colors { background: u32(@rng.below(2)), ink: u32(@rng.below(3) * 0x7f_ff_80) }
  var rendition: Int? = none
  if dictionary.masks.size > 0 and @rng.chance(0.7) {
    number = @rng.below(dictionary.masks.size)
    (kind, width, height) =
      (:known(number), dictionary.masks.get(number).width, dictionary.masks.get(number).height)
    rendition = dictionary.renditions.find(Key { mask: u32(number), colors })
  }

  // Half of them touch the right edge or the bottom one.
  left = max(min(@rng.below(2 * screen.right), screen.right - width), 0)
  top = max(min(@rng.below(2 * screen.bottom), screen.bottom - height), 0)
  box = Rect { left, top, right: left + width, bottom: top + height }
  Draft { heading: Heading { kind, box, colors }, rendition, is_nudged: @rng.chance(0.5) }
}

// Boxes anywhere in each strip, from anywhere on the screen. They may overlap, and a few go over an
// edge by one.
fn false_moves(cut: Strips, edit rng: Rng) -> List<u8> {
  all = List.filled_by(cut.count(), number => {
    strip = cut.strip(number)
    var made = List<Move>()
    for top in strip.top..strip.bottom by rng.between(1, strip.height()) {
      (left, over) = (rng.below(strip.right), Int(rng.chance(0.02)))
      box = Rect {
        left,
        top,
        right: rng.between(left + 1, strip.right + over),
        bottom: rng.between(top + 1, min(top + 8, strip.bottom + over)),
      }

      (x, y) = (
        rng.between(-left - over, cut.width - box.right + over),
        rng.between(-top - over, cut.height - box.bottom + over),
      )
      made.push(Move {
        box,
        shift: [Shift {}, Shift { x }, Shift { y }, Shift { x, y }][rng.below(4)],
      })
    }

    made
  })

  moves.write(List.filled_by(all.size, number => (cut.strip(number), all[number][..])))
}

fn false_lessons(cut: Strips, is_page: Bool, real: Dictionary, edit rng: Rng) -> List<u8> {
  section: Section = if is_page { :page_lessons } else { :lessons }
  var liar = Liar.new(section, edit rng), trail = Trail {}, dictionary = copy real
  for _ in 0..min(code_count(edit liar, rng.below(40)), 100) {
    var draft = liar.any_draft(cut.screen(), dictionary, true)
    opening = code_opening(edit liar, trail, draft.heading.box, draft.heading.colors.background)
    if not code_cell(edit liar, trail, opening, dictionary, cut.screen(), section, edit draft) {
      break
    }

    cells.learn_from(edit draft, edit dictionary, 0)
    trail = trail.then(draft.heading)
  }

  liar.writer.finish()
}

fn false_cells(cut: Strips, number: Int, dictionary: Dictionary, edit rng: Rng) -> List<u8> {
  var liar = Liar.new(:lessons, edit rng), trail = Trail {}
  earlier = dictionary.layout.strip(number)
  var is_gone = List.filled_by(earlier.size, _ => rng.chance(0.1)), was_replaced = false
  code_gone(edit liar, edit is_gone)
  for i, placement in earlier {
    if not is_gone[i] { continue }
    was_replaced = code_is_replaced(edit liar, was_replaced, rng.chance(0.5))
    if not was_replaced { continue }
    box = placement.box(dictionary.renditions.patch(placement.rendition))
    opening =
      code_replacing(edit liar, trail, box, dictionary.renditions.key(placement.rendition), 0)
    var draft = liar.any_draft(cut.screen(), dictionary, false)
    _ = code_cell(edit liar, trail, opening, dictionary, cut.screen(), :lessons, edit draft)
    trail = trail.then(draft.heading)
  }

  for _ in 0..min(code_count(edit liar, rng.below(1 << rng.below(6))), 100) {
    var draft = liar.any_draft(cut.screen(), dictionary, rng.chance(0.05))
    opening = code_opening(edit liar, trail, draft.heading.box, draft.heading.colors.background)
    _ = code_cell(edit liar, trail, opening, dictionary, cut.screen(), :lessons, edit draft)
    trail = trail.then(draft.heading)
  }

  liar.writer.finish()
}

// A black 4K screen that's otherwise sound, with this many cells of one black pixel in its lessons,
// and in each strip. They cost almost no bytes.
pub fn flooded(lesson_count: Int, strip_count: Int) -> List<u8> {
  cut = Strips { width: 3840, height: 2160 }
  black = smoothtext.pack(blank(cut.width, cut.height, 0))
  parts = packet.read(black) else panic("the packet is real")
  var dictionary = Dictionary.new(smoothtext.default_memory_limit)
  lessons = flood(cut, 0, lesson_count, edit dictionary)
  sections = List.filled_by(cut.count(), number => {
    concat([parts.strips[number], flood(cut, cut.strip(number).top, strip_count, edit dictionary)])
  })

  packet.write(Packet { header: parts.header, strips: sections.map(strip => strip[..]), lessons })
}

// The first cell of all teaches the mask.
fn flood(cut: Strips, top: Int, count: Int, edit dictionary: Dictionary) -> List<u8> {
  var writer = Writer.new(Section.lessons.slot_count), trail = Trail {}
  (box, colors) =
    (Rect { left: 0, top, right: 1, bottom: top + 1 }, Colors { background: 0, ink: 0 })
  for _ in 0..code_count(edit writer, count) {
    kind: Kind = if dictionary.masks.size == 0 { :new } else { :known(0) }
    var draft = Draft { heading: Heading { kind, box, colors }, pixels: [0], coverage: [255] }
    opening = code_opening(edit writer, trail, box, 0)
    _ = code_cell(edit writer, trail, opening, dictionary, cut.screen(), :lessons, edit draft)
    cells.learn_from(edit draft, edit dictionary, 0)
    trail = trail.then(draft.heading)
  }

  writer.finish()
}
