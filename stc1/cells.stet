// Codes one cell after another, and keeps the canvas and the dictionary in step with them.
//
// A writer puts each cell back on its canvas just as a reader does, so both always see the same
// one.
import ../codec/blend { Coverage }
import ../codec/coder { Coder }
import ../codec/color { Color, level, rgb }
import ../codec/corrections { code_corrected }
import ../codec/numbers { code_number, number_slots }
import ../codec/plain
import ./canvas { Canvas }
import ./dictionary { Dictionary, Mask }
import ./heading { Heading, Trail, code_heading, unread }
import ./range_coder { Reader }
import ./renditions { Key }

// Where each part of the model starts, after the headings' part.
const count_slots = heading.slot_count
const as_before_odds = count_slots + number_slots
const mask_slots = as_before_odds + 1
const plain_slots = mask_slots + plain.slot_count
const correction_slots = plain_slots + plain.slot_count
pub const slot_count = correction_slots + corrections.slot_count

// The cell that's being coded. A writer fills this in beforehand, and a reader has it filled in.
// `coverage` is only used for a new mask.
pub data Draft {
  heading: Heading = unread,
  pixels: List<Color> = [],
  coverage: List<Coverage> = [],
}

// Whether it has all that's needed to draw it and to learn from it.
pub spec fn Draft.is_complete(self, dictionary: Dictionary, canvas: Canvas) -> Bool {
  @heading.is_allowed(dictionary, canvas)
    and @pixels.size == @heading.box.area()
    and (@heading.kind is not :new
      or (@coverage.size == @pixels.size and dictionary.can_hold(@pixels.size)))
}

pub fn code_count<C: Coder>(edit coder: C, count: Int) -> Int {
  proved require coder.has_slots(0, slot_count)
  proved require not C.is_reader or count == 0
  claim coder.is_past(old coder)

  code_number(edit coder, count_slots, count)
}

// Returns false for a cell that no writer could have made.
pub fn code_cell<C: Coder>(
  edit coder: C,
  trail: Trail,
  dictionary: Dictionary,
  canvas: Canvas,
  edit draft: Draft,
) -> Bool {
  proved require coder.has_slots(0, slot_count)
  proved require not C.is_reader
    or (draft.heading == unread and trail.is_small() and canvas.is_whole())
  claim coder.is_past(old coder)
  claim if result { draft.is_complete(dictionary, canvas) }

  draft.heading =
    code_heading(edit coder, trail, dictionary, canvas, draft.heading) else return false
  Heading { kind, box, colors } = draft.heading
  resize(edit draft.pixels, box.area(), 0)
  match kind {
    :known(number) => {
      seen = dictionary.renditions.get(Key { mask: u32(number), colors })
      if seen is some(pixels) and coder.code_bit(as_before_odds, draft.pixels == pixels) {
        draft.pixels.copy_from(pixels)
      } else {
        mask = dictionary.mask(number)
        code_corrected(edit coder, correction_slots, colors, mask.coverage, edit draft.pixels)
      }
    }
    :new => {
      if not dictionary.can_hold(box.area()) { return false }
      resize(edit draft.coverage, box.area(), 0)
      code_mask(edit coder, box.width(), edit draft.coverage)
      code_corrected(edit coder, correction_slots, colors, draft.coverage, edit draft.pixels)
    }
    :plain =>
      plain.code_rows(edit coder, plain_slots, box.width(), edit draft.pixels, colors.background)
  }

  true
}

// A mask is predicted as if it were a picture in grays.
fn code_mask<C: Coder>(edit coder: C, width: Int, edit coverage: [Coverage]) {
  proved require coder.has_slots(0, slot_count)
  proved require not C.is_reader or (width > 0 and coverage.size % width == 0)
  claim coder.is_past(old coder)

  var grays = coverage.map(gray => rgb(gray, gray, gray))
  plain.code_rows(edit coder, mask_slots, width, edit grays, 0)
  for i, gray in grays { coverage[i] = level(gray, 1) }
}

fn resize<T: Plain>(edit items: List<T>, size: Size, filler: T) {
  items.truncate(size)
  items.grow_to(size, filler)
}

// Puts a coded cell on the canvas, and learns from it.
pub inline fn finish_cell(
  draft: Draft,
  edit trail: Trail,
  edit dictionary: Dictionary,
  edit canvas: Canvas,
) {
  claim (canvas.width, canvas.height) == old (canvas.width, canvas.height) and canvas.is_whole()
  claim if (old trail).is_small() and draft.is_complete(old dictionary, old canvas) {
    trail.is_small()
  }

  claim dictionary.limit == (old dictionary).limit

  Heading { kind, box, colors } = draft.heading
  canvas.put_back(box, colors.background, draft.pixels)
  trail = trail.then(draft.heading)
  number = match kind {
    :known(known) => known
    :new =>
      dictionary.learn(Mask { width: box.width(), height: box.height(), coverage: draft.coverage })
    :plain => return
  }

  trail.last.kind = :known(number)
  key = Key { mask: u32(number), colors }
  if dictionary.renditions.get(key) is none { dictionary.add_rendition(key, draft.pixels) }
}

// Returns false if the bytes are damaged.
pub fn read_cells(bytes: [u8], edit dictionary: Dictionary, edit canvas: Canvas) -> Bool {
  proved require canvas.is_whole()
  claim never panics
  claim terminates
  claim (canvas.width, canvas.height) == old (canvas.width, canvas.height) and canvas.is_whole()
  claim dictionary.limit == (old dictionary).limit

  var reader = Reader.new(slot_count, bytes), trail = Trail {}, draft = Draft {}

  // A cell can cost much less than a bit, so this is what keeps a small input from taking hours.
  var area_left = canvas.pixels.size
  for _ in 0..code_count(edit reader, 0) {
    invariant reader.has_slots(0, slot_count) and trail.is_small() and area_left >= 0

    draft.heading = unread
    if not code_cell(edit reader, trail, dictionary, canvas, edit draft) { return false }
    area_left -= draft.pixels.size
    if area_left < 0 or reader.is_damaged { return false }
    finish_cell(draft, edit trail, edit dictionary, edit canvas)
  }

  reader.is_finished()
}
