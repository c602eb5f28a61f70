// The cells that an unpacker has read for a strip, and the drawing of them over its backdrop.
import crc
import cursor
import ./backdrop
import ./cells { Draft }
import ./dictionary { Dictionary }
import ./entropy { Damaged }
import ./geometry { Rect }
import ./layout { Placement, order_by_top }
import ./picture { Patch, append_colors }
import ./renditions { Key, Renditions }

// A cell that has no rendition. `start` is where its pixels begin, and `key` is there if it's
// of a known mask.
data Loose { box: Rect, start: Size, key: Key? }

pub data Stamps { placements: List<Placement> = [], loose: List<Loose> = [], pixels: List<u8> = [] }

// Returns the cell's area.
pub inline fn Stamps.add(edit self, draft: Draft) -> Int {
  box = draft.heading.box
  if draft.rendition is some(number) {
    @placements.push(Placement.of(box, number))
  } else {
    key: Key? = if draft.heading.kind is :known(mask) {
      Key { mask: u32(mask), colors: draft.heading.colors }
    } else {
      none
    }

    @loose.push(Loose { box, start: @pixels.size, key })
    append_colors(edit @pixels, draft.pixels)
  }

  box.area()
}

// Adds cells from the lessons, which the dictionary has already had its chance to learn.
pub fn Stamps.extend(edit self, more: Stamps) {
  @placements.extend(more.placements)
  for cell in more.loose {
    @loose.push(Loose { box: cell.box, start: @pixels.size + cell.start, key: none })
  }

  @pixels.extend(more.pixels)
}

fn Stamps.patch(self, cell: Loose) -> Patch {
  Patch.packed(@pixels[cell.start..], cell.box.width(), cell.box.height())
}

// Makes renditions of the cells that are known masks in new colors, and places them.
pub fn Stamps.adopt(edit self, edit dictionary: Dictionary) {
  claim dictionary.limit == (old dictionary).limit

  for cell in @loose {
    if cell.key is some(key) and dictionary.adopt(key, @patch(cell), none) is some(number) {
      @placements.push(Placement.of(cell.box, number))
    }
  }
}

// A strip is too large to stay in the cache, so it's finished this many rows at a time.
const band_rows = 8

// How many placements ahead the pixels are fetched.
const lookahead = 6

// Fills in the strip's RGB bytes, and returns their CRC-32C.
pub simd fn Stamps.paint(
  self,
  edit behind: backdrop.Reader,
  renditions: Renditions,
  strip: Rect,
  screen_height: Int,
  edit rgb: [u8],
) -> u32 fails Damaged | cursor.Error {
  order = order_by_top(@placements, strip).map(index => @placements[index])
  loose = @loose.sorted_by(cell => cell.box.top)
  var placed: Size = 0, drawn: Size = 0, checksum = u32(0)
  for top in strip.top..strip.bottom by band_rows {
    bottom = min(top + band_rows, strip.bottom)
    while placed < order.size and order[placed].top < bottom {
      if order.get(placed + lookahead) is some(soon) { renditions.prefetch_pixels(soon.rendition) }
      patch = renditions.patch(order[placed].rendition)
      draw(patch, order[placed].box(patch), edit behind, strip, screen_height, edit rgb)
      placed += 1
    }

    while loose.get(drawn) is some(cell) and cell.box.top < bottom {
      draw(@patch(cell), cell.box, edit behind, strip, screen_height, edit rgb)
      drawn += 1
    }

    behind.read_to(bottom - strip.top, edit rgb)
    checksum = crc.crc32c(
      checksum,
      rgb[3 * strip.right * (top - strip.top)..3 * strip.right * (bottom - strip.top)],
    )
  }

  if placed < order.size or drawn < loose.size or not behind.is_finished() { fail Damaged {} }
  checksum
}

// Draws as much of a cell as is in the strip, once the backdrop has reached its bottom. Cells hold
// the screen's own pixels, so those that overlap can be drawn in any order.
inline fn draw(
  patch: Patch,
  box: Rect,
  edit behind: backdrop.Reader,
  strip: Rect,
  screen_height: Int,
  edit rgb: [u8],
) fails Damaged | cursor.Error {
  if not box.touches(strip, screen_height) { fail Damaged {} }
  (top, bottom) = (max(box.top, strip.top), min(box.bottom, strip.bottom))
  if behind.rows_read < bottom - strip.top { behind.read_to(bottom - strip.top, edit rgb) }
  start = 3 * ((top - strip.top) * strip.right + box.left)
  patch.rows(top - box.top, bottom - box.top).draw(edit rgb[start..], u32(3 * strip.right))
}
