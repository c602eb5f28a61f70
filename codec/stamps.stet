// The cells that an unpacker has read for a strip, and the drawing of them over its backdrop.
import crc
import cursor
import ./backdrop
import ./cells { Draft }
import ./dictionary { Dictionary }
import ./entropy { Damaged }
import ./geometry { Rect }
import ./layout { Placement }
import ./picture { Patch, append_colors }
import ./renditions { Key, Renditions }
import ./spots { Spot }

// A cell that has no rendition. `start` is where its pixels begin, and `key` is there if it's
// of a known mask.
data Loose { box: Rect, start: Size, key: Key? }

// `area` is that of the cells that `add` was given.
pub data Stamps {
  placements: List<Placement> = [],
  loose: List<Loose> = [],
  pixels: List<u8> = [],
  area: Int = 0,
}

pub inline fn Stamps.add(edit self, draft: Draft) {
  box = draft.heading.box
  if draft.rendition is some(number) {
    @placements.push(Placement.of(box, number))
  } else {
    key: Key? = if draft.heading.kind is :known(mask) {
      Key { mask: u32(mask), colors: draft.heading.colors }
    } else {
      none
    }

    @loose.push(Loose { box, start: @pixels.size, key })
    append_colors(edit @pixels, draft.pixels)
  }

  @area += box.area()
}

// Adds cells from the lessons, which the dictionary has already had its chance to learn.
pub fn Stamps.extend(edit self, more: Stamps) {
  @placements.extend(more.placements)
  for cell in more.loose {
    @loose.push(Loose { box: cell.box, start: @pixels.size + cell.start, key: none })
  }

  @pixels.extend(more.pixels)
}

fn Stamps.patch(self, cell: Loose) -> Patch {
  Patch.packed(@pixels[cell.start..], cell.box.width(), cell.box.height())
}

// Makes renditions of the cells that are known masks in new colors, and places them.
pub fn Stamps.adopt(edit self, edit dictionary: Dictionary) {
  claim dictionary.limit == (old dictionary).limit

  for cell in @loose {
    if cell.key is some(key) and dictionary.adopt(key, @patch(cell), none) is some(number) {
      @placements.push(Placement.of(cell.box, number))
    }
  }
}

// A strip is too large to stay in the cache, so it's finished this many rows at a time.
const band_rows = 8

// Fills in the strip's RGB bytes, and returns their CRC-32C. The placements may have `max_area`.
pub simd fn Stamps.paint(
  self,
  edit behind: backdrop.Reader,
  renditions: Renditions,
  strip: Rect,
  screen_height: Int,
  max_area: Int,
  edit rgb: [u8],
) -> u32 fails Damaged | cursor.Error {
  in_order = spots.by_top(@placements, renditions, strip)
  loose = @loose.sorted_by(cell => cell.box.top)

  // A cell can cost much less than a bit, so this is what keeps a small input from taking hours.
  var tallest = 0, area = 0, do_all_touch = true
  for spot in in_order {
    (tallest, area) = (max(tallest, spot.extent.height()), area + spot.box().area())
    do_all_touch = do_all_touch & spot.box().touches(strip, screen_height)
  }

  if area > max_area or not do_all_touch { fail Damaged {} }
  if not loose.all(cell => cell.box.touches(strip, screen_height)) { fail Damaged {} }
  for cell in loose { tallest = max(tallest, cell.box.height()) }

  var placed: Size = 0, drawn: Size = 0, checksum = u32(0)
  for top in strip.top..strip.bottom by band_rows {
    bottom = min(top + band_rows, strip.bottom)
    behind.read_to(min(bottom + tallest, strip.bottom) - strip.top, edit rgb)

    count = in_order[placed..].partition_point(spot => spot.top < bottom)
    draw_spots(in_order[placed..], count, renditions, strip, edit rgb)
    placed += count
    while loose.get(drawn) is some(cell) and cell.box.top < bottom {
      draw(@patch(cell), cell.box, strip, edit rgb)
      drawn += 1
    }

    checksum = crc.crc32c(
      checksum,
      rgb[3 * strip.right * (top - strip.top)..3 * strip.right * (bottom - strip.top)],
    )
  }

  if not behind.is_finished() { fail Damaged {} }
  checksum
}

simd fn draw_spots(all: [Spot], count: Size, renditions: Renditions, strip: Rect, edit rgb: [u8]) {
  require 0 <= strip.top < strip.bottom <= 65_535, 0 <= strip.right <= 65_535

  for i, spot in all[..count] {
    draw(spots.patch_at(all, i, renditions), spot.box(), strip, edit rgb)
  }
}

// Draws as much of a cell as is in the strip. Cells hold the screen's own pixels, so those that
// overlap can be drawn in any order.
inline fn draw(patch: Patch, box: Rect, strip: Rect, edit rgb: [u8]) {
  (top, bottom) = (max(box.top, strip.top), min(box.bottom, strip.bottom))
  start = 3 * ((top - strip.top) * strip.right + box.left)
  patch.rows(top - box.top, bottom - box.top).draw(edit rgb[start..], u32(3 * strip.right))
}
