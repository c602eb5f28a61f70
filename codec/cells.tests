import ./blend { Colors }
import ./heading { Kind }
import ./range_coder { Writer }

const screen = Rect { left: 0, top: 0, right: 8, bottom: 1 }

fn draft_at(left: Int, kind: Kind, ink: Color, pixels: [Color], rendition: Int? = none) -> Draft {
  box = Rect { left, top: 0, right: left + 2, bottom: 1 }
  heading = Heading { kind, box, colors: Colors { background: 0, ink } }
  Draft { heading, rendition, pixels, coverage: [255, 85] }
}

fn write_drafts(drafts: [Draft], section: Section = :lessons) -> List<u8> {
  var writer = Writer.new(section.slot_count), trail = Trail {}, dictionary = Dictionary.new(5000)
  for given in drafts {
    var draft = copy given
    opening = code_opening(edit writer, trail, draft.heading.box, 0)
    expect code_cell(edit writer, trail, opening, dictionary, screen, section, edit draft)
    learn_from(edit draft, edit dictionary, none)
    trail = trail.then(draft.heading)
  }

  writer.finish()
}

// Returns the pixels of each cell in turn.
fn read_drafts(
  bytes: [u8],
  count: Int,
  limit: Int = 5000,
  section: Section = :lessons,
) -> List<Color>? {
  var reader = Reader.new(section.slot_count, bytes), trail = Trail {}, draft = Draft {}
  var dictionary = Dictionary.new(limit), pixels = List<Color>()
  for _ in 0..count {
    opening = read_opening(edit reader, trail)
    if not read_cell(edit reader, trail, opening, dictionary, screen, section, edit draft) {
      return none
    }

    if draft.rendition is some(number) {
      dictionary.renditions.patch(number).read_colors(edit draft.pixels)
    }

    pixels.extend(draft.pixels)
    learn_from(edit draft, edit dictionary, none)
    trail = trail.then(draft.heading)
  }

  if reader.is_finished() { pixels } else { none }
}

test "a mask is learned, reused with a correction and then as before, and followed by plain pixels" {
  section = each(Section.lessons, :page_lessons)
  bytes = write_drafts(
    [
      draft_at(0, :new, 0xff, [0xff, 0x55]),
      draft_at(2, :known(0), 0x90_00_00, [0x90_00_00, 0x31_00_00]),
      draft_at(4, :known(0), 0x90_00_00, [], rendition: 1),
      draft_at(6, :plain, 0, [0x12_34_56, 7]),
    ],
    section,
  )

  expect read_drafts(bytes, 4, section: section)
    == [0xff, 0x55, 0x90_00_00, 0x31_00_00, 0x90_00_00, 0x31_00_00, 0x12_34_56, 7]
  expect read_drafts(bytes[..bytes.size - 1], 4, section: section) is none
}

test "a new mask is refused if the dictionary has no room, or the cell isn't a lesson" {
  bytes = write_drafts([draft_at(0, :new, 0xff, [0xff, 0x55])])
  expect read_drafts(bytes, 1, limit: 0) is none and read_drafts(bytes, 1, section: :strip) is none
}

test "a rendition that was never seen is refused" {
  first = draft_at(0, :new, 0xff, [0xff, 0x55])
  expect read_drafts(write_drafts([first, draft_at(2, :known(0), 0x90, [], rendition: 0)]), 2)
    is none
}

test "any bytes can be read without a panic" (bytes: List<u8>) {
  expect (read_drafts(bytes, 3, section: each(Section.all))?.size else 0) <= 3 * screen.area()
}

test "which cells are gone is read back" (flags: List<Bool>) {
  var writer = Writer.new(gone_odds + 2), given = copy flags, read = List.filled(flags.size, false)
  code_gone(edit writer, edit given)
  bytes = writer.finish()
  var reader = Reader.new(gone_odds + 2, bytes)
  code_gone(edit reader, edit read)
  expect read == flags and given == flags and reader.is_finished()
}
