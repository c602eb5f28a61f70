// Codes whole cells, and which of the last screen's cells are still in place.
import ./blend { Coverage }
import ./coder { Coder }
import ./color { Color, level, rgb }
import ./corrections { code_corrected }
import ./dictionary { Dictionary }
import ./geometry { Rect, largest_screen }
import ./heading { Heading, Opening, Trail, code_heading, code_opening, unread }
import ./mask_table { Mask }
import ./nudges { code_nudged }
import ./numbers { code_number, number_slots }
import ./patterns
import ./picture { is_cell }
import ./plain
import ./range_coder { Reader }
import ./renditions { Key }

// Where each part of the model starts, after the headings' part. Each section needs more of them.
const count_slots = heading.slot_count
const as_before_odds = count_slots + number_slots
const nudged_odds = as_before_odds + 1
const group_odds = nudged_odds + 1
const gone_odds = group_odds + 2
const replaced_odds = gone_odds + 2
const correction_slots = replaced_odds + 2
const plain_slots = correction_slots + corrections.slot_count
const mask_slots = plain_slots + plain.slot_count
const pattern_slots = mask_slots + plain.slot_count
const page_heading_slots = pattern_slots + patterns.slot_count
pub const strip_slot_count = mask_slots

// The part of a packet that a cell is in.
pub table Section | slot_count: Size                             | may_teach: Bool {
  strip           | strip_slot_count                             | false
  lessons         | pattern_slots                                | true
  page_lessons    | page_heading_slots + heading.page_slot_count | true
}

// The cell that's being coded. A writer fills this in beforehand, and a reader has it filled in. A
// known mask that comes out just as it did before has that `rendition`, and any other cell has
// `pixels`. `coverage` is only used for a new mask.
pub data Draft {
  heading: Heading = unread,
  rendition: Int? = none,
  pixels: List<Color> = [],
  is_nudged: Bool = false,  // Whether a known mask's corrections are nudges.
  coverage: List<Coverage> = [],
}

// Whether it has all that's needed to draw it and to learn from it.
pub spec fn Draft.is_complete(self, dictionary: Dictionary, screen: Rect) -> Bool {
  @heading.is_allowed(dictionary.masks, screen)
    and @is_drawable(dictionary.renditions.size)
    and (@heading.kind is not :new
      or (@rendition is none
        and @coverage.size == @pixels.size
        and dictionary.masks.has_room(@pixels.size)))
}

pub spec fn Draft.is_drawable(self, rendition_count: Int) -> Bool {
  is_cell(@heading.box)
    and (if @heading.kind is :known(mask) { 0 <= mask < 1 << 31 } else { true })
    and if @rendition is some(number) {
      0 <= number < rendition_count
    } else {
      @pixels.size == @heading.box.area()
    }
}

pub fn code_count<C: Coder>(edit coder: C, count: Int) -> Int {
  proved require not C.is_reader or count == 0
  proved require coder.has_slots(0, strip_slot_count)
  claim coder.is_past(old coder)

  code_number(edit coder, count_slots, count)
}

const group_size = 8

// Codes whether each of the last screen's cells is gone. A cell that stays costs at most 16 bits
// more than if it had gone, which is less than plain pixels would spend on its size alone.
pub fn code_gone<C: Coder>(edit coder: C, edit is_gone: [Bool]) {
  proved require coder.has_slots(0, gone_odds + 2)
  claim coder.is_past(old coder)

  var has_any = false, was_gone = false
  for start in 0..is_gone.size by group_size {
    edit group = is_gone[start..min(start + group_size, is_gone.size)]
    has_any = coder.code_bit(group_odds + Int(was_gone), group.has(true))
    if has_any {
      for edit flag in group {
        flag = coder.code_bit(gone_odds + Int(was_gone), flag)
        was_gone = flag
      }
    } else {
      was_gone = false
    }
  }
}

// Codes whether another cell takes the place of one that's gone.
pub inline fn code_is_replaced<C: Coder>(edit coder: C, was_last: Bool, given: Bool) -> Bool {
  coder.code_bit(replaced_odds + Int(was_last), given)
}

// Codes all of a cell but its opening. Returns false for one that no writer could have made.
pub inline fn code_cell<C: Coder>(
  edit coder: C,
  trail: Trail,
  opening: Opening,
  dictionary: Dictionary,
  screen: Rect,
  section: Section,
  edit draft: Draft,
) -> Bool {
  proved require coder.has_slots(0, section.slot_count)
  proved require not C.is_reader
    or (draft.heading == unread
      and trail.last.box.is_small()
      and opening.is_in_range()
      and screen.is_on_a_screen())

  page_slots: Size? = if section is :page_lessons { page_heading_slots } else { none }
  draft.heading = code_heading(
    edit coder,
    trail,
    opening,
    dictionary.masks,
    screen,
    draft.heading,
    page_slots,
    dictionary.has_pages,
  ) else return false
  if draft.heading.kind is :known(number)
      and coder.code_bit(as_before_odds, draft.rendition is not none) {
    if draft.rendition is none {
      draft.rendition =
        dictionary.renditions.find(Key { mask: u32(number), colors: draft.heading.colors })
    }

    return draft.rendition is not none
  }

  code_pixels(edit coder, dictionary, section, edit draft)
}

simd fn code_pixels<C: Coder>(
  edit coder: C,
  dictionary: Dictionary,
  section: Section,
  edit draft: Draft,
) -> Bool {
  proved require coder.has_slots(0, section.slot_count)
  proved require not C.is_reader or draft.heading.is_allowed(dictionary.masks, largest_screen)
  claim coder.is_past(old coder)
  claim draft.heading == (old draft).heading and draft.rendition == (old draft).rendition
  claim draft.pixels.size == draft.heading.box.area()
  claim if result and draft.heading.kind is :new {
    section.may_teach
      and draft.coverage.size == draft.pixels.size
      and dictionary.masks.has_room(draft.pixels.size)
  }

  Heading { kind, box, colors } = draft.heading
  resize(edit draft.pixels, box.area(), 0)
  match kind {
    :known(number) => {
      mask = dictionary.masks.get(number)
      if coder.code_bit(nudged_odds, draft.is_nudged) {
        code_nudged(edit coder, colors, mask.coverage, edit draft.pixels)
      } else {
        code_corrected(edit coder, correction_slots, colors, mask.coverage, edit draft.pixels)
      }
    }
    :new => {
      if not section.may_teach or not dictionary.masks.has_room(box.area()) { return false }
      resize(edit draft.coverage, box.area(), 0)
      if section is :page_lessons {
        // Corrections for fringes cost far more than the pixels do, so the mask is left to follow
        // from those.
        patterns.code_rows(
          edit coder,
          pattern_slots,
          box.width(),
          edit draft.pixels,
          colors.background,
        )
        for i, pixel in draft.pixels { draft.coverage[i] = colors.unblend(pixel) }
      } else {
        code_mask(edit coder, box.width(), edit draft.coverage)
        code_corrected(edit coder, correction_slots, colors, draft.coverage, edit draft.pixels)
      }
    }
    :plain if section is :page_lessons => patterns.code_rows(
      edit coder,
      pattern_slots,
      box.width(),
      edit draft.pixels,
      colors.background,
    )
    :plain =>
      plain.code_rows(edit coder, plain_slots, box.width(), edit draft.pixels, colors.background)
  }

  true
}

// A mask is predicted as if it were a picture in grays.
fn code_mask<C: Coder>(edit coder: C, width: Int, edit coverage: [Coverage]) {
  proved require coder.has_slots(0, pattern_slots)
  proved require not C.is_reader or (width > 0 and coverage.size % width == 0)
  claim coder.is_past(old coder)

  var grays = coverage.map(gray => rgb(gray, gray, gray))
  plain.code_rows(edit coder, mask_slots, width, edit grays, 0)
  for i, gray in grays { coverage[i] = level(gray, 1) }
}

fn resize<T: Plain>(edit items: List<T>, size: Size, filler: T) {
  items.truncate(size)
  items.grow_to(size, filler)
}

// Reads what follows an opening. Returns false if the bytes are damaged.
pub simd fn read_cell(
  edit reader: Reader,
  trail: Trail,
  opening: Opening,
  dictionary: Dictionary,
  screen: Rect,
  section: Section,
  edit draft: Draft,
) -> Bool {
  proved require reader.has_slots(0, section.slot_count)
  proved require trail.last.box.is_small() and screen.is_on_a_screen() and opening.is_in_range()
  claim never panics
  claim terminates
  claim reader.is_past(old reader)
  claim if result {
    draft.is_complete(dictionary, screen) and (section.may_teach or draft.heading.kind is not :new)
  }

  (draft.heading, draft.rendition) = (unread, none)
  code_cell(edit reader, trail, opening, dictionary, screen, section, edit draft)
    and not reader.is_damaged
}

pub inline fn read_opening(edit reader: Reader, trail: Trail) -> Opening {
  proved require reader.has_slots(0, strip_slot_count) and trail.last.box.is_small()
  claim reader.is_past(old reader) and result.is_in_range()

  code_opening(edit reader, trail, unread.box, 0)
}

// Learns a coded cell's mask, if it's new, and how the mask came out, if there's room. The draft is
// then as a later copy's would be. `hash` is of its pixels, and only a writer needs it.
pub fn learn_from(edit draft: Draft, edit dictionary: Dictionary, hash: u32?) {
  proved require hash is not none or draft.is_complete(dictionary, largest_screen)
  claim dictionary.limit == (old dictionary).limit and dictionary.has_grown_from(old dictionary)
  claim identical(dictionary.layout, (old dictionary).layout)
  claim dictionary.renditions.size >= (old dictionary).renditions.size
  claim draft.heading.box == (old draft).heading.box and draft.pixels == (old draft).pixels
  claim if (old draft).is_drawable((old dictionary).renditions.size) {
    draft.is_drawable(dictionary.renditions.size)
  }

  Heading { kind, box, colors } = draft.heading
  number = match kind {
    :known(known) => known
    :new =>
      dictionary.learn(Mask { width: box.width(), height: box.height(), coverage: draft.coverage })
    :plain => return
  }

  draft.heading.kind = :known(number)
  if draft.rendition is none {
    draft.rendition =
      dictionary.add_rendition(Key { mask: u32(number), colors }, draft.pixels, hash)
  }
}
