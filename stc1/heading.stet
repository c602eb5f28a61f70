// Codes what a cell is, where it goes and what its colors are.
import ../codec/blend { Colors }
import ../codec/coder { Coder }
import ../codec/color { Color, mix }
import ../codec/geometry { Rect }
import ../codec/numbers { code_number, code_signed, code_tree, code_wide, number_slots }
import ./canvas { Canvas }
import ./dictionary { Dictionary }
import ./outline { max_height, max_width }

pub type Kind =
  | known(Int)  // It uses the mask with this number.
  | new         // Its mask follows, and is learned.
  | plain       // Its pixels follow, and nothing is learned.

pub data Heading { kind: Kind, box: Rect, colors: Colors }

// What a Reader is given in place of the value to write.
pub const unread = Heading {
  kind: :plain,
  box: Rect { left: 0, top: 0, right: 1, bottom: 1 },
  colors: Colors { background: 0, ink: 0 },
}

// The cells before this one, which predict it.
pub data Trail { last: Heading = unread, kind_before_last: Kind = :plain }

pub fn Trail.then(self, heading: Heading) -> Trail {
  Trail { last: heading, kind_before_last: @last.kind }
}

const hash_bits = 12
const hashed = 1 << hash_bits

// Where each part of the model starts. Most have a half for neighbors and a half for jumps.
const jump_odds = 0
const kind_odds = jump_odds + hashed
const mask_odds = kind_odds + 4
const size_odds = mask_odds + 2 * number_slots
const spacings = size_odds + 2 * number_slots
const spacing_odds = spacings + 16 * hashed
const across_odds = spacing_odds + 1
const down_odds = across_odds + 2 * number_slots
const color_odds = down_odds + 2 * number_slots
const last_inks = color_odds + 5
const recent_inks = last_inks + hashed
const recent_ink_odds = recent_inks + hashed
pub const slot_count = recent_ink_odds + hashed

// Returns none for a mask that isn't known, or a box that's too large or off the canvas.
pub fn code_heading<C: Coder>(
  edit coder: C,
  trail: Trail,
  dictionary: Dictionary,
  canvas: Canvas,
  given: Heading,
) -> Heading? {
  proved require coder.has_slots(0, slot_count)
  proved require not C.is_reader or (given == unread and trail.is_small() and canvas.is_whole())
  claim coder.is_past(old coder)
  claim if result is some(heading) { heading.is_allowed(dictionary, canvas) }

  // Prices tend to end two digits after a period, so the cell before last says most about a jump.
  jump_slot = jump_odds + place(trail.kind_before_last.key())
  is_jump = coder.code_bit(jump_slot, not is_neighbor(trail.last.box, given.box))

  kind = code_kind(edit coder, is_jump, given.kind)
  (width, height) = if kind is :known(number) {
    if number >= dictionary.size { return none }
    mask = dictionary.mask(number)
    (mask.width, mask.height)
  } else {
    (
      code_number(edit coder, size_odds, given.box.width() - 1) + 1,
      code_number(edit coder, size_odds + number_slots, given.box.height() - 1) + 1,
    )
  }

  last = trail.last.box
  given_step = Step { across: given.box.left - last.right, down: given.box.bottom - last.bottom }
  step = if is_jump {
    code_step(edit coder, number_slots, given_step)
  } else {
    code_spacing(edit coder, trail.last.kind, kind, given_step)
  }

  (left, bottom) = (last.right + step.across, last.bottom + step.down)
  box = Rect { left, top: bottom - height, right: left + width, bottom }
  if width > max_width or height > max_height or not canvas.contains(box) { return none }

  // The background is nearly always the color that the cell left behind on the canvas.
  behind = canvas.at(box.left, box.top)
  is_behind = coder.code_bit(color_odds, given.colors.background == behind)
  background = if is_behind {
    behind
  } else {
    u32(code_wide(edit coder, 24, given.colors.background))
  }

  ink = if kind is :plain {
    background
  } else {
    code_ink(edit coder, is_jump, background, given.colors.ink)
  }

  Heading { kind, box, colors: Colors { background, ink } }
}

// Whether a box seems to be the next character of the same word.
fn is_neighbor(last: Rect, box: Rect) -> Bool {
  0 <= box.left - last.right <= 4 + max(last.height(), box.height()) / 8
    and (box.bottom - last.bottom).abs() <= max(last.height(), box.height()) + 4
}

fn code_kind<C: Coder>(edit coder: C, is_jump: Bool, given: Kind) -> Kind {
  proved require coder.has_slots(0, slot_count)
  proved require not C.is_reader or given is :plain
  claim coder.is_past(old coder) and if result is :known(number) { number >= 0 } else { true }

  odds = kind_odds + 2 * Int(is_jump)
  if coder.code_bit(odds, given is :known(_)) {
    number = if given is :known(known) { known } else { 0 }
    return :known(code_number(edit coder, mask_odds + Int(is_jump) * number_slots, number))
  }

  if coder.code_bit(odds + 1, given is :new) { :new } else { :plain }
}

// From the bottom right corner of one cell to the bottom left corner of the next.
data Step { across: Int, down: Int }

fn code_step<C: Coder>(edit coder: C, half: Int, given: Step) -> Step {
  proved require coder.has_slots(0, slot_count) and (half == 0 or half == number_slots)
  proved require not C.is_reader or given.is_below(1 << 18)
  claim coder.is_past(old coder) and result.is_below(1 << 33)

  down = code_signed(edit coder, down_odds + half, given.down)
  Step { across: code_signed(edit coder, across_odds + half, given.across), down }
}

// A font puts the same space between a pair of characters each time, so that's remembered.
fn code_spacing<C: Coder>(edit coder: C, before: Kind, after: Kind, given: Step) -> Step {
  proved require coder.has_slots(0, slot_count)
  proved require not C.is_reader
    or (given.is_below(1 << 18) and before.is_small() and after.is_small())
  claim coder.is_past(old coder) and result.is_below(1 << 33)

  slot = spacings + Int(mix(mix(0, before.key()), after.key()) >> (28 - hash_bits))
  saved = coder.recall(slot)
  usual = Step { across: Int(saved >> 8) - 1, down: i8.wrap(saved) }
  if saved != 0 and coder.code_bit(spacing_odds, given == usual) { return usual }

  step = code_step(edit coder, 0, given)
  coder.remember(slot, u32.wrap(((step.across + 1) << 8) | (step.down & 0xff)))
  step
}

// Tries the ink that was last used on this background, and then any recent ink.
fn code_ink<C: Coder>(edit coder: C, is_jump: Bool, background: Color, given: Color) -> Color {
  proved require coder.has_slots(0, slot_count)
  claim coder.is_past(old coder)

  odds = color_odds + 1 + 2 * Int(is_jump)
  last = coder.recall(last_inks + place(background))
  if coder.code_bit(odds, given == last) { return last }

  ink = if coder.code_bit(odds + 1, given == coder.recall(recent_inks + place(given))) {
    recent = code_tree(edit coder, recent_ink_odds, hash_bits, place(given))
    coder.recall(recent_inks + recent)
  } else {
    u32(code_wide(edit coder, 24, given))
  }

  coder.remember(last_inks + place(background), ink)
  coder.remember(recent_inks + place(ink), ink)
  ink
}

fn Kind.key(self) -> u32 {
  if self is :known(number) { u32(number + 1) } else { 0 }
}

fn place(value: u32) -> Int { Int(mix(0, value) >> (32 - hash_bits)) }

// The rest is only for proofs.

// Whether it's on the canvas, no larger than a cell may be, and of its mask's size.
pub spec fn Heading.is_allowed(self, dictionary: Dictionary, canvas: Canvas) -> Bool {
  (width, height) = (@box.right - @box.left, @box.bottom - @box.top)
  canvas.contains(@box)
    and width <= max_width
    and height <= max_height
    and if @kind is :known(number) { dictionary.has_mask(number, width * height) } else { true }
}

pub spec fn Trail.is_small(self) -> Bool {
  @last.box.is_small() and @last.kind.is_small() and @kind_before_last.is_small()
}

spec fn Kind.is_small(self) -> Bool {
  if self is :known(number) { 0 <= number < 1 << 31 } else { true }
}

spec fn Step.is_below(self, limit: Int) -> Bool { max(@across.abs(), @down.abs()) < limit }
