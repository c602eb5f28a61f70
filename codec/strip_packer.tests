import cursor
import ../demo/drawing { Font, blank, fill }
import ./cells {
  Draft, code_cell, code_count, code_gone, code_is_replaced, read_cell, read_opening,
  strip_slot_count,
}
import ./heading { Heading, Opening, Trail, code_opening, code_replacing }
import ./lessons
import ./range_coder { Length, Reader, Writer }
import ./series
import ./strip_reader

// At the largest width, a strip has 16 rows. The text crosses into the second.
fn two_strips(text: Str) -> List<u8> {
  var screen = blank(65_535, 24, 0x10_10_10)
  Font.new(14).draw(edit screen, 6, 8, text, 0xff_ff_ff)
  screen.rgb
}

// Packs and unpacks a screen, and returns its counts and the size of its strips.
fn expect_round_trip(
  rgb: [u8],
  edit packing: Dictionary,
  edit unpacking: Dictionary,
) -> (Counts, Int) {
  (picture, strips) =
    (Picture { width: 65_535, height: 24, rgb }, Strips { width: 65_535, height: 24 })
  var packed = List.filled_by(strips.count(), number => pack(picture, number, packing))
  lessons.Lessons { bytes, counts, .. } = lessons.write(picture, false, edit packed, edit packing)
  taught = lessons.read(bytes, strips, false, edit unpacking) else panic("the lessons were refused")
  for number, strip in packed {
    var restored = List.filled(3 * strips.strip(number).area(), u8(0))
    (checksum, stamps) = strip_reader.unpack(
      strip.bytes,
      false,
      strips,
      number,
      unpacking,
      taught[number],
      edit restored,
    ) else panic("a strip was refused")
    expect checksum == strip.checksum and stamps.placements == strip.placements
    expect picture.from(0, strips.strip(number).top).starts_with(restored)
  }

  packing.set_layout(packed.map(strip => strip.placements[..]))
  unpacking.set_layout(packed.map(strip => strip.placements[..]))
  (counts.plus(packed[0].counts).plus(packed[1].counts), packed.sum(strip => strip.bytes.size))
}

test "characters across a strip's edge are learned once, kept in place, and moved" {
  set_time_limit(120s)
  var packing = Dictionary.new(50_000), unpacking = Dictionary.new(50_000)
  expect expect_round_trip(two_strips("4096 4"), edit packing, edit unpacking).0
    == Counts { reused: 1, learned: 4 }
  (kept, kept_size) = expect_round_trip(two_strips("4096 4"), edit packing, edit unpacking)
  (moved, moved_size) = expect_round_trip(two_strips("4906 9"), edit packing, edit unpacking)
  expect kept == Counts { reused: 5 } and moved == kept and kept_size < moved_size
}

// The screen is 400 × 120, and its first 100 columns are taken.
fn cells_beside_window(rgb: [u8]) -> List<Rect> {
  require rgb.size == 3 * 400 * 120

  window = Move { box: Rect { left: 0, top: 0, right: 100, bottom: 120 }, shift: still }
  packed =
    pack(Picture { width: 400, height: 120, rgb }, 0, Dictionary.new(50_000), moves: [window])
  packed.for_lessons.map(cell => cell.box)
}

test "characters are lifted as usual where a still window's pixels touch them" {
  var screen = blank(400, 120, 0x10_10_10)
  for top in 4..100 by 18 {
    Font.new(14).draw(edit screen, 96, top, "4096 8.25", 0xff_ff_ff)
  }

  fill(edit screen, 0, 0, 100, 120, 0x10_10_10)
  beside_blank = cells_beside_window(screen.rgb)
  for y in 0..120 { fill(edit screen, 0, y, 100, 1, u32(0x80_80_00 + y)) }
  expect beside_blank.size == 6 * 8 and cells_beside_window(screen.rgb) == beside_blank
}

// How many cells of each sort an audit has seen.
data Seen { kept: Int = 0, replacing: Int = 0, fresh: Int = 0, recolored: Int = 0, plain: Int = 0 }

// Reads a strip's cells from its real bytes, and writes them again. Wherever a mask was reused, it
// writes the plain pixels too, in full and with no trial.
type Audit {
  picture: Picture,
  dictionary: read Dictionary,
  reader: Reader,
  writer: Writer,
  trail: Trail = Trail {},
}

fn Audit.screen(self) -> Rect {
  Rect { left: 0, top: 0, right: @picture.width, bottom: @picture.height }
}

fn Audit.plain_length(self, writer: Writer, opening: Opening, heading: Heading) -> Length {
  var spare = copy writer
  var draft = Draft {
    heading: Heading { ..heading, kind: :plain },
    pixels: @picture.patch(heading.box).colors(),
  }

  expect code_cell(edit spare, @trail, opening, @dictionary, @screen(), :strip, edit draft)
  spare.length()
}

// The other way to code a kept cell is as gone, and replaced by its own plain pixels.
fn Audit.expect_cheaper_kept(self, is_gone: [Bool], at: Int, placement: Placement) {
  var kept = copy @writer, flags = copy is_gone, plain = copy @writer
  code_gone(edit kept, edit flags)
  flags[at] = true
  code_gone(edit plain, edit flags)
  _ = code_is_replaced(edit plain, false, true)
  key = @dictionary.renditions.key(placement.rendition)
  box = placement.box(@dictionary.renditions.patch(placement.rendition))
  opening = code_replacing(edit plain, @trail, box, key, key.colors.background)
  expect kept.length()
    .is_less_than(@plain_length(plain, opening, Heading { kind: :plain, box, colors: key.colors }))
}

// A cell that doesn't replace another has its opening written here. Returns the cell.
fn Audit.expect_cheaper_cell(edit self, opening: Opening, is_replacing: Bool) -> Draft {
  var draft = Draft {}
  expect read_cell(edit @reader, @trail, opening, @dictionary, @screen(), :strip, edit draft)
  Heading { kind, box, colors } = draft.heading
  if not is_replacing {
    _ = code_opening(edit @writer, @trail, box, colors.background)
  }

  if kind is :known(mask) and draft.rendition is none {
    draft.is_nudged = can_nudge(colors, @dictionary.masks.get(mask).coverage, draft.pixels)
  }

  plain = @plain_length(@writer, opening, draft.heading)
  expect code_cell(edit @writer, @trail, opening, @dictionary, @screen(), :strip, edit draft)
  expect kind is :plain or @writer.length().is_less_than(plain)
  @trail = @trail.then(draft.heading)
  draft
}

// Audits the first strip of a screen that comes after another.
fn expect_only_cheaper_reuse(first: Picture, picture: Picture) -> Seen {
  var dictionary = Dictionary.new(100_000), seen = Seen {}
  _ = series.pack(first, none, :nothing, edit dictionary)
  bytes = pack(picture, 0, dictionary).bytes
  var input = cursor.new(bytes)
  _ = backdrop.Reader.new(
    edit input,
    picture.width,
    min(picture.height, 16 * 65_535 / picture.width),
  )
  if input.is_at_end() { return seen }

  var audit = Audit {
    picture,
    dictionary,
    reader: Reader.new(strip_slot_count, input.rest),
    writer: Writer.new(strip_slot_count),
  }

  earlier = dictionary.layout.strip(0)
  var is_gone = List.filled(earlier.size, false), was_replaced = false
  code_gone(edit audit.reader, edit is_gone)
  for i, placement in earlier {
    if not is_gone[i] { audit.expect_cheaper_kept(is_gone, i, placement) }
  }

  seen.kept = is_gone.count(flag => not flag)
  code_gone(edit audit.writer, edit is_gone)
  for i, placement in earlier {
    if not is_gone[i] { continue }
    is_replaced = code_is_replaced(edit audit.reader, was_replaced, false)
    was_replaced = code_is_replaced(edit audit.writer, was_replaced, is_replaced)
    if not is_replaced { continue }
    box = placement.box(dictionary.renditions.patch(placement.rendition))
    key = dictionary.renditions.key(placement.rendition)
    opening = code_replacing(edit audit.reader, audit.trail, box, key, 0)
    _ = code_replacing(edit audit.writer, audit.trail, box, key, opening.background)
    if audit.expect_cheaper_cell(opening, true).rendition is none {
      seen.plain += 1
    } else {
      seen.replacing += 1
    }
  }

  for _ in 0..code_count(edit audit.writer, code_count(edit audit.reader, 0)) {
    cell = audit.expect_cheaper_cell(read_opening(edit audit.reader, audit.trail), false)
    if cell.rendition is none and cell.heading.kind is :known(_) {
      seen.recolored += 1
    } else {
      seen.fresh += 1
    }
  }

  expect audit.writer.finish() == input.rest
  seen
}

type Ink = u32 where it <= 0xff_ffff

// The second screen keeps one number, swaps the colors of two more and of two dots, and adds two.
fn prices(width: Int, inks: [Ink; 2], is_second: Bool) -> List<u8> {
  font = Font.new(14, :twice)
  var screen = blank(width, 24, 0x20_20_20)
  font.draw(edit screen, 2, 1, "0123456789", 0xff_ff_ff)
  for i in 0..2 {
    turn = (i + Int(is_second)) % 2
    font.draw(edit screen, 80 + 35 * i, 1, "1.-7", inks[turn])
    fill(edit screen, 170 + 30 * i, 4, 1, 1, [u32(0), 0xff_ff_ff][turn])
  }

  if is_second {
    font.draw(edit screen, 220, 1, "40", 0xff_ff_ff)
    font.draw(edit screen, 245, 1, "96", 0xf0_c0_e0)
  }

  screen.rgb
}

fn audit_prices(width: Int, inks: [Ink; 2]) -> Seen {
  (first, second) = (prices(width, inks, false), prices(width, inks, true))
  expect_only_cheaper_reuse(
    Picture { width, height: 24, rgb: first },
    Picture { width, height: 24, rgb: second },
  )
}

test "a cell that's kept, or replaces another, costs less than its plain pixels" (a: Ink, b: Ink) {
  expect audit_prices(270, [a, b]).kept >= 10
}

// A black pixel is the plain pixels' first guess, but as an ink it takes three bytes.
test "each sort of reused cell in two strips beats its plain pixels, and a black dot doesn't" {
  set_time_limit(120s)
  expect audit_prices(32_768, [0x41_e1_71, 0xfe_5a_52])
    == Seen { kept: 10, replacing: 9, fresh: 2, recolored: 2, plain: 1 }
}
