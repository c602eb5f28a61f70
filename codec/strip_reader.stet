// Unpacks one strip of a screen.
//
// A strip's bytes are its backdrop, and then its cells: which of the last screen's are gone, those
// that replace them, and the others that the dictionary has renditions of. If all are gone and
// there are no others, that part is left out. The rest of its cells are in the lessons.
//
// Pixels that moves take from the last screen are hidden from the backdrop, as those of cells are.
//
// On a page, a strip begins with the size and bytes of its leftovers. If there are any, they take
// the backdrop's place.
import cursor { Cursor }
import ./backdrop
import ./cells {
  Draft, code_count, code_gone, code_is_replaced, read_cell, read_opening, strip_slot_count,
}
import ./coder { Coder }
import ./dictionary { Dictionary }
import ./entropy { Damaged }
import ./geometry { Rect }
import ./heading { Trail, code_replacing }
import ./leftovers
import ./moves { Move, are_inside }
import ./picture { Picture }
import ./range_coder { Reader }
import ./stamps { Stamps }
import ./strips { Strips, pixels_per_cell }

// Fills in a strip's RGB bytes. Returns their checksum and the strip's cells, or
// none if the bytes are damaged. `taught` has the cells from the lessons, and `last` is the screen
// that the moves take from.
pub fn unpack(
  bytes: [u8],
  is_page: Bool,
  cut: Strips,
  number: Size,
  dictionary: Dictionary,
  taught: Stamps,
  edit rgb: [u8],
  taken: [Move] = [],
  last: [u8] = [],
) -> (u32, Stamps)? {
  proved require taken.is_empty() or last.size == 3 * cut.width * cut.height
  proved require are_inside(taken, cut.strip(number), cut.screen())
  proved require number < cut.count() and rgb.size == 3 * cut.strip(number).area()
  proved require dictionary.is_sound()
    and taught.is_drawable(dictionary.renditions.size)
    and taught.area < 1 << 32
  claim never panics
  claim terminates
  claim if result is some((_, stamps)) {
    stamps.is_drawable(dictionary.renditions.size) and stamps.fits(dictionary.masks)
  }

  strip = cut.strip(number)
  var input = cursor.new(bytes)
  source = Picture { width: cut.width, height: cut.height, rgb: last }
  var behind = read_backdrop(edit input, is_page, strip, taken, source, edit rgb) catch _ {
    return none
  }

  var stamps = if input.is_at_end() {
    Stamps {}
  } else {
    try read_cells(input.rest, cut, number, dictionary)
  }

  stamps.extend(taught)
  max_area = strip.area() + taught.area
  checksum = stamps.paint(
    edit behind,
    dictionary.renditions,
    strip,
    cut.height,
    max_area,
    edit rgb,
  ) catch _ {
    return none
  }

  (checksum, stamps)
}

// Leftovers go straight into `rgb`, and so does a backdrop that has moves drawn over it. Then the
// reader has nothing more to do.
fn read_backdrop(
  edit input: Cursor,
  is_page: Bool,
  strip: Rect,
  taken: [Move],
  last: Picture,
  edit rgb: [u8],
) -> backdrop.Reader fails Damaged | cursor.Error {
  proved require strip.is_on_a_screen() and strip.left == 0
  proved require 0 < strip.area() <= 1 << 20 and rgb.size == 3 * strip.area()
  proved require taken.is_empty() or last.rgb.size == 3 * last.width * last.height
  proved require are_inside(taken, strip, last.screen())
  claim never panics
  claim terminates
  claim if succeeds { result.width == strip.right }

  left: [u8] = if is_page { input.length_prefixed() } else { [] }
  if not left.is_empty() {
    moves.draw(taken, last, strip, edit rgb)
    if not leftovers.read(left, strip, edit rgb, taken) { fail Damaged {} }
    return backdrop.Reader.finished(strip.right, strip.height())
  }

  var behind = backdrop.Reader.new(edit input, strip.right, strip.height())
  if not taken.is_empty() {
    behind.read_to(strip.height(), edit rgb)
    moves.draw(taken, last, strip, edit rgb)
  }

  behind
}

simd fn read_cells(bytes: [u8], cut: Strips, number: Size, dictionary: Dictionary) -> Stamps? {
  proved require number < cut.count() and dictionary.is_sound()
  claim never panics
  claim terminates

  // Each cell takes memory, so those that replace none can't be more than the strip's part of the
  // lessons' limit.
  claim 20 * (read_cell.calls.size - dictionary.layout.strip(number).size)
    <= max(cut.width * cut.height, 3840 * 2160) / cut.count()
  claim if result is some(stamps) {
    stamps.is_drawable(dictionary.renditions.size) and stamps.fits(dictionary.masks)
  }

  (strip, earlier) = (cut.strip(number), dictionary.layout.strip(number))
  var reader = Reader.new(strip_slot_count, bytes), is_gone = List.filled(earlier.size, false)
  code_gone(edit reader, edit is_gone)

  var stamps = Stamps {}
  var trail = Trail {}
  var draft = Draft {}
  var was_replaced = false
  stamps.placements.reserve(earlier.size + earlier.size / 4)
  for i, placement in earlier {
    invariant read_cell.calls.size <= i
    invariant reader.has_slots(0, strip_slot_count)
      and trail.last.box.is_small()
      and stamps.area < 1 << 32
    invariant stamps.is_drawable(dictionary.renditions.size) and stamps.fits(dictionary.masks)

    if not is_gone[i] {
      stamps.placements.push(placement)
      continue
    }

    was_replaced = code_is_replaced(edit reader, was_replaced, false)
    if not was_replaced { continue }
    box = placement.box(dictionary.renditions.patch(placement.rendition))
    opening =
      code_replacing(edit reader, trail, box, dictionary.renditions.key(placement.rendition), 0)
    if not read_cell(edit reader, trail, opening, dictionary, cut.screen(), :strip, edit draft) {
      return none
    }

    stamps.add(draft)
    trail = trail.then(draft.heading)
    if stamps.area > strip.area() { return none }
  }

  count = code_count(edit reader, 0)
  if count > cut.share() / pixels_per_cell { return none }
  for done in 0..count {
    invariant read_cell.calls.size <= earlier.size + done
    invariant reader.has_slots(0, strip_slot_count)
      and trail.last.box.is_small()
      and stamps.area < 1 << 32
    invariant stamps.is_drawable(dictionary.renditions.size) and stamps.fits(dictionary.masks)

    opening = read_opening(edit reader, trail)
    if not read_cell(edit reader, trail, opening, dictionary, cut.screen(), :strip, edit draft) {
      return none
    }

    stamps.add(draft)
    trail = trail.then(draft.heading)
    if stamps.area > strip.area() { return none }
  }

  if reader.is_finished() { stamps } else { none }
}
