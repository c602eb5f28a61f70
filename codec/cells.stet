// Codes whole cells, and which of the last screen's cells are still in place.
import ./blend { Coverage }
import ./coder { Coder }
import ./color { Color, level, rgb }
import ./corrections { code_corrected }
import ./dictionary { Dictionary }
import ./geometry { Rect }
import ./heading { Heading, Opening, Trail, code_heading, code_opening, unread }
import ./mask_table { Mask }
import ./nudges { code_nudged }
import ./numbers { code_number, number_slots }
import ./plain
import ./range_coder { Reader }
import ./renditions { Key }

// Where each part of the model starts, after the headings' part. Only lessons need the last.
const count_slots = heading.slot_count
const as_before_odds = count_slots + number_slots
const nudged_odds = as_before_odds + 1
const group_odds = nudged_odds + 1
const gone_odds = group_odds + 2
const replaced_odds = gone_odds + 2
const correction_slots = replaced_odds + 2
const plain_slots = correction_slots + corrections.slot_count
const mask_slots = plain_slots + plain.slot_count
pub const strip_slot_count = mask_slots
pub const lesson_slot_count = mask_slots + plain.slot_count

// The cell that's being coded. A writer fills this in beforehand, and a reader has it filled in. A
// known mask that comes out just as it did before has that `rendition`, and any other cell has
// `pixels`. `coverage` is only used for a new mask.
pub data Draft {
  heading: Heading = unread,
  rendition: Int? = none,
  pixels: List<Color> = [],
  is_nudged: Bool = false,  // Whether a known mask's corrections are nudges.
  coverage: List<Coverage> = [],
}

pub fn code_count<C: Coder>(edit coder: C, count: Int) -> Int {
  code_number(edit coder, count_slots, count)
}

const group_size = 8

// Codes whether each of the last screen's cells is gone. A cell that stays costs at most 16 bits
// more than if it had gone, which is less than plain pixels would spend on its size alone.
pub fn code_gone<C: Coder>(edit coder: C, edit is_gone: [Bool]) {
  var has_any = false, was_gone = false
  for start in 0..is_gone.size by group_size {
    edit group = is_gone[start..min(start + group_size, is_gone.size)]
    has_any = coder.code_bit(group_odds + Int(was_gone), group.has(true))
    if has_any {
      for edit flag in group {
        flag = coder.code_bit(gone_odds + Int(was_gone), flag)
        was_gone = flag
      }
    } else {
      was_gone = false
    }
  }
}

// Codes whether another cell takes the place of one that's gone.
pub inline fn code_is_replaced<C: Coder>(edit coder: C, was_last: Bool, given: Bool) -> Bool {
  coder.code_bit(replaced_odds + Int(was_last), given)
}

// Codes all of a cell but its opening. Returns false for one that no writer could have made.
pub inline fn code_cell<C: Coder>(
  edit coder: C,
  trail: Trail,
  opening: Opening,
  dictionary: Dictionary,
  screen: Rect,
  may_teach: Bool,
  edit draft: Draft,
) -> Bool {
  draft.heading = code_heading(edit coder, trail, opening, dictionary.masks, screen, draft.heading)
    else return false
  if draft.heading.kind is :known(number)
      and coder.code_bit(as_before_odds, draft.rendition is not none) {
    if draft.rendition is none {
      draft.rendition =
        dictionary.renditions.find(Key { mask: u32(number), colors: draft.heading.colors })
    }

    return draft.rendition is not none
  }

  code_pixels(edit coder, dictionary, may_teach, edit draft)
}

simd fn code_pixels<C: Coder>(
  edit coder: C,
  dictionary: Dictionary,
  may_teach: Bool,
  edit draft: Draft,
) -> Bool {
  claim coder.is_past(old coder)

  Heading { kind, box, colors } = draft.heading
  resize(edit draft.pixels, box.area(), 0)
  match kind {
    :known(number) => {
      mask = dictionary.masks.get(number)
      if coder.code_bit(nudged_odds, draft.is_nudged) {
        code_nudged(edit coder, colors, mask.coverage, edit draft.pixels)
      } else {
        code_corrected(edit coder, correction_slots, colors, mask.coverage, edit draft.pixels)
      }
    }
    :new => {
      if not may_teach or not dictionary.masks.has_room(box.area()) { return false }
      resize(edit draft.coverage, box.area(), 0)
      code_mask(edit coder, box.width(), edit draft.coverage)
      code_corrected(edit coder, correction_slots, colors, draft.coverage, edit draft.pixels)
    }
    :plain =>
      plain.code_rows(edit coder, plain_slots, box.width(), edit draft.pixels, colors.background)
  }

  true
}

// A mask is predicted as if it were a picture in grays.
fn code_mask<C: Coder>(edit coder: C, width: Int, edit coverage: [Coverage]) {
  var grays = coverage.map(gray => rgb(gray, gray, gray))
  plain.code_rows(edit coder, mask_slots, width, edit grays, 0)
  for i, gray in grays { coverage[i] = level(gray, 1) }
}

fn resize<T: Plain>(edit items: List<T>, size: Int, filler: T) {
  items.truncate(size)
  items.grow_to(size, filler)
}

// Reads what follows an opening. Returns false if the bytes are damaged.
pub simd fn read_cell(
  edit reader: Reader,
  trail: Trail,
  opening: Opening,
  dictionary: Dictionary,
  screen: Rect,
  may_teach: Bool,
  edit draft: Draft,
) -> Bool {
  (draft.heading, draft.rendition) = (unread, none)
  code_cell(edit reader, trail, opening, dictionary, screen, may_teach, edit draft)
    and not reader.is_damaged
}

pub inline fn read_opening(edit reader: Reader, trail: Trail) -> Opening {
  code_opening(edit reader, trail, unread.box, 0)
}

// Learns a coded cell's mask, if it's new, and how the mask came out, if there's room. The draft is
// then as a later copy's would be. `hash` is of its pixels, and only a writer needs it.
pub fn learn_from(edit draft: Draft, edit dictionary: Dictionary, hash: u32?) {
  claim dictionary.limit == (old dictionary).limit and dictionary.has_grown_from(old dictionary)

  Heading { kind, box, colors } = draft.heading
  number = match kind {
    :known(known) => known
    :new =>
      dictionary.learn(Mask { width: box.width(), height: box.height(), coverage: draft.coverage })
    :plain => return
  }

  draft.heading.kind = :known(number)
  if draft.rendition is none {
    draft.rendition =
      dictionary.add_rendition(Key { mask: u32(number), colors }, draft.pixels, hash)
  }
}
