// The cells that an unpacker has read for a strip, and the drawing of them over its backdrop.
import crc
import cursor
import ./backdrop
import ./cells { Draft }
import ./dictionary { Dictionary }
import ./entropy { Damaged }
import ./geometry { Rect, largest_screen }
import ./layout { Placement, are_within }
import ./mask_table { MaskTable }
import ./picture { Patch, append_colors, is_cell, max_height }
import ./renditions { Key, Renditions }
import ./spots { Spot }

// A cell that has no rendition. `start` is where its pixels begin, and `key` is there if it's
// of a known mask.
data Loose { box: Rect, start: Size, key: Key? }

// `area` is that of the cells that `add` was given.
pub data Stamps {
  placements: List<Placement> = [],
  loose: List<Loose> = [],
  pixels: List<u8> = [],
  area: Int = 0,
}

// Whether each cell has a rendition or its pixels.
pub spec fn Stamps.is_drawable(self, rendition_count: Int) -> Bool {
  @area >= 0 and are_within(@placements, rendition_count) and every cell in @loose {
    is_cell(cell.box) and cell.start + 3 * cell.box.area() <= @pixels.size
  }
}

// Whether each cell that's of a known mask has that mask's size.
pub spec fn Stamps.fits(self, masks: MaskTable) -> Bool {
  every cell in @loose {
    if cell.key is some(key) {
      masks.has_size(key.mask, cell.box.right - cell.box.left, cell.box.bottom - cell.box.top)
    } else {
      true
    }
  }
}

pub inline fn Stamps.add(edit self, draft: Draft) {
  proved require draft.is_drawable(1 << 31) and 0 <= @area < 1 << 33
  claim never panics
  claim @area == old @area + draft.heading.box.area()
  claim every masks: MaskTable {
    if (old self).fits(masks) and draft.heading.is_allowed(masks, largest_screen) { @fits(masks) }
  }

  claim every count: Size {
    if (old self).is_drawable(count) and draft.is_drawable(count) { @is_drawable(count) }
  }

  box = draft.heading.box
  if draft.rendition is some(number) {
    @placements.push(Placement.of(box, number))
  } else {
    key: Key? = if draft.heading.kind is :known(mask) {
      Key { mask: u32(mask), colors: draft.heading.colors }
    } else {
      none
    }

    @loose.push(Loose { box, start: @pixels.size, key })
    append_colors(edit @pixels, draft.pixels)
  }

  @area += box.area()
}

// Adds cells from the lessons, which the dictionary has already had its chance to learn.
pub fn Stamps.extend(edit self, more: Stamps) {
  claim every masks: MaskTable {
    if (old self).fits(masks) { @fits(masks) }
  }

  claim every count: Size {
    if (old self).is_drawable(count) and more.is_drawable(count) { @is_drawable(count) }
  }

  @placements.extend(more.placements)
  for cell in more.loose {
    @loose.push(Loose { box: cell.box, start: @pixels.size + cell.start, key: none })
  }

  @pixels.extend(more.pixels)
}

fn Stamps.patch(self, cell: Loose) -> Patch {
  Patch.packed(@pixels[cell.start..], cell.box.width(), cell.box.height())
}

// Makes renditions of the cells that are known masks in new colors, and places them.
pub fn Stamps.adopt(edit self, edit dictionary: Dictionary) {
  proved require @is_drawable(dictionary.renditions.size) and @fits(dictionary.masks)
  claim never panics
  claim @is_drawable(dictionary.renditions.size)
    and dictionary.only_has_more_renditions(old dictionary)
  claim dictionary.limit == (old dictionary).limit

  for cell in @loose {
    if cell.key is some(key) and dictionary.adopt(key, @patch(cell), none) is some(number) {
      @placements.push(Placement.of(cell.box, number))
    }
  }
}

// A strip is too large to stay in the cache, so it's finished this many rows at a time.
const band_rows = 8

// Fills in the strip's RGB bytes, and returns their CRC-32C. The placements may have `max_area`.
pub simd fn Stamps.paint(
  self,
  edit behind: backdrop.Reader,
  renditions: Renditions,
  strip: Rect,
  screen_height: Int,
  max_area: Int,
  edit rgb: [u8],
) -> u32 fails Damaged | cursor.Error {
  proved require @is_drawable(renditions.size)
    and strip.is_on_a_screen()
    and strip.top < strip.bottom
  proved require behind.width == strip.right
    and rgb.size == 3 * strip.right * (strip.bottom - strip.top)
  claim never panics
  claim terminates

  if @placements.size >= 1 << 32 { fail Damaged {} }
  in_order = spots.by_top(@placements, renditions, strip)
  loose = @loose.sorted_by(cell => cell.box.top)

  // A cell can cost much less than a bit, so this is what keeps a small input from taking hours.
  var tallest = 0, area = 0, do_all_touch = true
  for i, spot in in_order {
    invariant not do_all_touch
      or every k in 0..i { in_order[k].box().touches(strip, screen_height) }

    (tallest, area) = (max(tallest, spot.extent.height()), area + spot.box().area())
    do_all_touch = do_all_touch & spot.box().touches(strip, screen_height)
  }

  if area > max_area or not do_all_touch { fail Damaged {} }
  if not loose.all(cell => cell.box.touches(strip, screen_height)) { fail Damaged {} }
  for cell in loose {
    invariant 0 <= tallest <= max_height

    tallest = max(tallest, cell.box.height())
  }

  var placed: Size = 0, drawn: Size = 0, checksum = u32(0)
  for top in strip.top..strip.bottom by band_rows {
    bottom = min(top + band_rows, strip.bottom)
    behind.read_to(min(bottom + tallest, strip.bottom) - strip.top, edit rgb)

    count = in_order[placed..].partition_point(spot => spot.top < bottom)
    draw_spots(in_order[placed..], count, renditions, strip, edit rgb)
    placed += count
    while loose.get(drawn) is some(cell) and cell.box.top < bottom {
      draw(@patch(cell), cell.box, strip, edit rgb)
      drawn += 1
    }

    checksum = crc.crc32c(
      checksum,
      rgb[3 * strip.right * (top - strip.top)..3 * strip.right * (bottom - strip.top)],
    )
  }

  if not behind.is_finished() { fail Damaged {} }
  checksum
}

simd fn draw_spots(all: [Spot], count: Size, renditions: Renditions, strip: Rect, edit rgb: [u8]) {
  require 0 <= strip.top < strip.bottom <= 65_535, 0 <= strip.right <= 65_535
  proved require strip.is_on_a_screen()
    and count <= all.size
    and rgb.size == 3 * strip.right * (strip.bottom - strip.top)
  proved require every spot in all {
    renditions.covers(spot.extent) and reaches_into(spot.box(), strip)
  }

  claim never panics

  for i, spot in all[..count] {
    draw(spots.patch_at(all, i, renditions), spot.box(), strip, edit rgb)
  }
}

spec fn reaches_into(box: Rect, strip: Rect) -> Bool {
  box.is_small() and box.right <= strip.right and box.top < strip.bottom and strip.top < box.bottom
}

// Draws as much of a cell as is in the strip. Cells hold the screen's own pixels, so those that
// overlap can be drawn in any order.
inline fn draw(patch: Patch, box: Rect, strip: Rect, edit rgb: [u8]) {
  proved require strip.is_on_a_screen() and strip.top < strip.bottom and reaches_into(box, strip)
  proved require patch.is_whole()
    and (patch.width, patch.height) == (box.right - box.left, box.bottom - box.top)
  proved require rgb.size == 3 * strip.right * (strip.bottom - strip.top)
  claim never panics

  (top, bottom) = (max(box.top, strip.top), min(box.bottom, strip.bottom))
  start = 3 * ((top - strip.top) * strip.right + box.left)
  patch.rows(top - box.top, bottom - box.top).draw(edit rgb[start..], u32(3 * strip.right))
}
