// Codes what a cell is, where it goes and what its colors are.
//
// A heading begins with an *opening*, which is the same whatever kind of cell follows. So a writer
// can weigh the kinds against each other without writing that part twice.
import ./blend { Colors }
import ./coder { Coder }
import ./color { Color, mix }
import ./geometry { Rect }
import ./mask_table { MaskTable }
import ./numbers { code_large, code_number, code_signed, code_wide, large_slots, number_slots }
import ./picture { max_height, max_width }
import ./renditions { Key }
import ./sequence { code_mask_number }

pub type Kind =
  | known(Int)  // It uses the mask with this number.
  | new         // Its mask follows, and is learned.
  | plain       // Its pixels follow, and nothing is learned.

pub data Heading { kind: Kind, box: Rect, colors: Colors }

// Whether it's on the screen, no larger than a cell may be, and of its mask's size.
pub spec fn Heading.is_allowed(self, masks: MaskTable, screen: Rect) -> Bool {
  screen.contains(@box)
    and @box.right - @box.left <= max_width
    and @box.bottom - @box.top <= max_height
    and if @kind is :known(number) {
      masks.has_size(number, @box.right - @box.left, @box.bottom - @box.top)
    } else {
      true
    }
}

// What a Reader is given in place of the value to write.
pub const unread = Heading {
  kind: :plain,
  box: Rect { left: 0, top: 0, right: 1, bottom: 1 },
  colors: Colors { background: 0, ink: 0 },
}

// The cells before this one, which predict it. A key is a mask's number plus one, or else zero.
pub data Trail { last: Heading = unread, last_key: u32 = 0, key_before_last: u32 = 0 }

pub inline fn Trail.then(self, heading: Heading) -> Trail {
  Trail { last: heading, last_key: heading.kind.key(), key_before_last: @last_key }
}

// From the bottom right corner of one cell to the bottom left corner of the next.
data Step { across: Int, down: Int }

// A step between real boxes is small, and any that can be read is in range.
spec fn Step.is_small(self) -> Bool { max(@across.abs(), @down.abs()) <= 1 << 17 }
spec fn Step.is_in_range(self) -> Bool { max(@across.abs(), @down.abs()) <= 1 << 32 }

pub spec fn Opening.is_in_range(self) -> Bool {
  if @step is some(step) { step.is_in_range() } else { true }
}

// A cell that isn't the next character of a word is a jump. `step` is none if it's still to be
// coded.
pub data Opening { is_jump: Bool, step: Step?, background: Color, likely: Likely? = none }

// What a cell that replaces another is likely to have.
data Likely { mask: u32, ink: Color }

// What a cell that isn't of a known mask spends on its size.
pub const size_bytes = 2

const hash_bits = 10
const hashed = 1 << hash_bits
const spacing_bits = 13

// Where each part of a palette starts.
const listed_colors = 0
const color_places = listed_colors + hashed
const color_count = color_places + 2 * hashed
const place_odds = color_count + 1
const palette_slots = place_odds + number_slots

// Where each part of the model starts. Most have a half for neighbors and a half for jumps.
const jump_odds = 0
const kind_odds = jump_odds + hashed
const likely_odds = kind_odds + 4
const spacing_odds = likely_odds + 2
const color_odds = spacing_odds + 1
const mask_odds = color_odds + 4
const large_odds = mask_odds + 2 * number_slots
const spacings = large_odds + 2 * large_slots
const across_odds = spacings + (1 << spacing_bits)
const down_odds = across_odds + 2 * number_slots
const last_inks = down_odds + 2 * number_slots
const backgrounds = last_inks + hashed
const inks = backgrounds + palette_slots
pub const slot_count = inks + palette_slots

// A page has far more masks, and so more pairs of them. Its headings have a second block of slots.
const page_spacing_bits = 17
const page_spacings = sequence.slot_count
pub const page_slot_count = page_spacings + (1 << page_spacing_bits)

pub spec fn has_page_slots<C: Coder>(coder: C, page_slots: Size?) -> Bool {
  if page_slots is some(start) { coder.has_slots(start, page_slot_count) } else { true }
}

pub inline fn code_opening<C: Coder>(
  edit coder: C,
  trail: Trail,
  box: Rect,
  given_background: Color,
) -> Opening {
  proved require coder.has_slots(0, slot_count)
  proved require not C.is_reader or (trail.last.box.is_small() and box.is_small())
  claim coder.is_past(old coder) and result.is_in_range()

  // Prices tend to end two digits after a period, so the cell before last says most about a jump.
  is_jump =
    coder.code_bit(jump_odds + place(trail.key_before_last), not is_neighbor(trail.last.box, box))
  step: Step? = if is_jump {
    code_step(edit coder, number_slots, step_between(trail.last.box, box))
  } else {
    none
  }

  Opening {
    is_jump,
    step,
    background: code_background(edit coder, trail, is_jump, given_background),
  }
}

// Codes the opening of a cell that takes the place of one on the last screen, which had this box
// and key.
pub inline fn code_replacing<C: Coder>(
  edit coder: C,
  trail: Trail,
  box: Rect,
  key: Key,
  given_background: Color,
) -> Opening {
  proved require coder.has_slots(0, slot_count)
  claim coder.is_past(old coder)
    and (result.is_in_range() or not (trail.last.box.is_small() and box.is_small()))

  is_jump = not is_neighbor(trail.last.box, box)
  Opening {
    is_jump,
    step: step_between(trail.last.box, box),
    background: code_background(edit coder, trail, is_jump, given_background),
    likely: Likely {
      mask: key.mask,
      ink: if is_jump { key.colors.ink } else { trail.last.colors.ink },
    },
  }
}

inline fn code_background<C: Coder>(
  edit coder: C,
  trail: Trail,
  is_jump: Bool,
  given: Color,
) -> Color {
  proved require coder.has_slots(0, slot_count)
  claim coder.is_past(old coder)

  last = trail.last.colors.background
  if coder.code_bit(color_odds + Int(is_jump), given == last) {
    last
  } else {
    code_color(edit coder, backgrounds, given)
  }
}

// Codes the rest of a heading. Returns none for a mask that isn't known, or a box that's too large
// or off the screen.
pub inline fn code_heading<C: Coder>(
  edit coder: C,
  trail: Trail,
  opening: Opening,
  masks: MaskTable,
  screen: Rect,
  given: Heading,
  page_slots: Size? = none,
  has_pages: Bool = false,
) -> Heading? {
  proved require coder.has_slots(0, slot_count) and has_page_slots(coder, page_slots)
  proved require not C.is_reader
    or (given == unread and trail.last.box.is_small() and opening.is_in_range())
  claim coder.is_past(old coder)
  claim if result is some(heading) { heading.is_allowed(masks, screen) }

  kind = code_kind(edit coder, page_slots, has_pages, trail, opening, given.kind)
  (width, height) = if kind is :known(number) {
    if number >= masks.size { return none }
    mask = masks.get(number)
    (mask.width, mask.height)
  } else {
    size = coder.code_raw(8 * size_bytes, ((given.box.width() - 1) << 8) | (given.box.height() - 1))
    ((size >> 8) + 1, (size & 0xff) + 1)
  }

  last = trail.last.box
  step = opening.step else code_spacing(
    edit coder,
    page_slots,
    trail.last_key,
    kind.key(),
    step_between(last, given.box),
  )
  (left, bottom) = (last.right + step.across, last.bottom + step.down)
  box = Rect { left, top: bottom - height, right: left + width, bottom }
  if height > max_height or not screen.contains(box) { return none }

  background = opening.background
  ink = if kind is :plain { background } else { code_ink(edit coder, opening, given.colors.ink) }

  Heading { kind, box, colors: Colors { background, ink } }
}

inline fn step_between(last: Rect, box: Rect) -> Step {
  Step { across: box.left - last.right, down: box.bottom - last.bottom }
}

// Whether a box seems to be the next character of the same word.
pub inline fn is_neighbor(last: Rect, box: Rect) -> Bool {
  height = max(last.height(), box.height())
  0 <= box.left - last.right <= 4 + (height >> 3) and (box.bottom - last.bottom).abs() <= height + 4
}

inline fn code_kind<C: Coder>(
  edit coder: C,
  page_slots: Size?,
  has_pages: Bool,
  trail: Trail,
  opening: Opening,
  given: Kind,
) -> Kind {
  proved require coder.has_slots(0, slot_count) and has_page_slots(coder, page_slots)
  proved require not C.is_reader or given is :plain
  claim coder.is_past(old coder) and if result is :known(number) { number >= 0 } else { true }

  is_jump = opening.is_jump
  if opening.likely is some(likely)
      and coder.code_bit(likely_odds + Int(is_jump), given == :known(likely.mask)) {
    return :known(likely.mask)
  }

  odds = kind_odds + 2 * Int(is_jump)
  if coder.code_bit(odds, given is :known(_)) {
    number = if given is :known(known) { known } else { 0 }
    if page_slots is some(slots) {
      keys = (trail.last_key, trail.key_before_last)
      return :known(code_mask_number(edit coder, slots, keys, is_jump, number))
    }

    slots = mask_odds + Int(is_jump) * number_slots
    if has_pages {
      return :known(code_large(edit coder, slots, large_odds + Int(is_jump) * large_slots, number))
    }

    return :known(code_number(edit coder, slots, number))
  }

  if coder.code_bit(odds + 1, given is :new) { :new } else { :plain }
}

fn code_step<C: Coder>(edit coder: C, half: Int, given: Step) -> Step {
  proved require coder.has_slots(0, slot_count) and (half == 0 or half == number_slots)
  proved require not C.is_reader or given.is_small()
  claim coder.is_past(old coder) and result.is_in_range()

  down = code_signed(edit coder, down_odds + half, given.down)
  Step { across: code_signed(edit coder, across_odds + half, given.across), down }
}

// A font puts the same space between a pair of characters each time, so that's remembered.
inline fn code_spacing<C: Coder>(
  edit coder: C,
  page_slots: Size?,
  before: u32,
  after: u32,
  given: Step,
) -> Step {
  proved require coder.has_slots(0, slot_count) and has_page_slots(coder, page_slots)
  proved require not C.is_reader or given.is_small()
  claim coder.is_past(old coder) and result.is_in_range()

  pair = mix(mix(0, before), after)
  slot = if page_slots is some(slots) {
    slots + page_spacings + Int(pair >> (32 - page_spacing_bits))
  } else {
    spacings + Int(pair >> (32 - spacing_bits))
  }

  saved = coder.recall(slot)
  usual = Step { across: Int(saved >> 8) - 1, down: i8.wrap(saved) }
  if saved != 0 and coder.code_bit(spacing_odds, given == usual) { return usual }

  step = code_step(edit coder, 0, given)
  coder.remember(slot, u32.wrap(((step.across + 1) << 8) | (step.down & 0xff)))
  step
}

// Tries the likely ink first, or else the one that was last used on this background.
inline fn code_ink<C: Coder>(edit coder: C, opening: Opening, given: Color) -> Color {
  proved require coder.has_slots(0, slot_count)
  claim coder.is_past(old coder)

  background = opening.background
  last = opening.likely?.ink else coder.recall(last_inks + place(background))
  if coder.code_bit(color_odds + 2 + Int(opening.is_jump), given == last) { return last }

  ink = code_color(edit coder, inks, given)
  coder.remember(last_inks + place(background), ink)
  ink
}

// Codes a color's place in a palette, or else zero and the color, which then gets the next place.
fn code_color<C: Coder>(edit coder: C, palette: Int, given: Color) -> Color {
  proved require coder.has_slots(palette, palette_slots)
  claim coder.is_past(old coder)

  likely =
    Int(coder.recall(palette + color_places + Int(mix(0, given) >> (31 - hash_bits)))) % hashed
  is_listed = coder.recall(palette + listed_colors + likely) == given
  listed = code_number(edit coder, palette + place_odds, if is_listed { likely } else { 0 })
  if listed != 0 {
    return coder.recall(palette + listed_colors + listed % hashed)
  }

  color = u32(code_wide(edit coder, 24, given))
  next = coder.recall(palette + color_count) % (hashed - 1) + 1
  coder.remember(palette + color_count, next)
  coder.remember(palette + listed_colors + next, color)
  coder.remember(palette + color_places + Int(mix(0, color) >> (31 - hash_bits)), next)
  color
}

inline fn Kind.key(self) -> u32 {
  if self is :known(number) { u32(number + 1) } else { 0 }
}

inline fn place(value: u32) -> Int { Int(mix(0, value) >> (32 - hash_bits)) }
