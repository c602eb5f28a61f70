// Packs and unpacks one strip of a screen. Strips only read the dictionary, so they can be spread
// over the cores.
//
// A strip's bytes are its backdrop, and then its cells: which of the last screen's are gone, and
// the others that the dictionary has renditions of. If all are gone and there are no others, that
// part is left out. Cells that the dictionary has to learn from are left for the lessons.
import crc
import cursor
import ./backdrop
import ./carrier { Carrier }
import ./cells { Draft, code_count, code_gone, read_cell, strip_slot_count }
import ./chooser { Chooser, Counts, Offer, exact_offer }
import ./dictionary { Dictionary }
import ./finder { Cell, Finder }
import ./geometry { Rect, Side }
import ./heading { Trail }
import ./layout { Placement }
import ./picture { Patch, Picture, append_colors }
import ./range_coder { Reader, Writer }
import ./scan { scan }

// How a screen is cut into strips.
pub data Strips { width: Side, height: Side }

// A strip this large stays in a core's cache. Each learns its own odds, so smaller ones would
// compress less well.
const strip_pixels = 1 << 19

pub fn Strips.rows(self) -> Int { max(strip_pixels / max(@width, 1), 16) }

pub fn Strips.count(self) -> Size {
  if @width == 0 { 0 } else { @height.ceil_div(@rows()) }
}

pub fn Strips.screen(self) -> Rect { Rect { left: 0, top: 0, right: @width, bottom: @height } }

pub fn Strips.strip(self, number: Int) -> Rect {
  Rect { ..@screen(), top: number * @rows(), bottom: min((number + 1) * @rows(), @height) }
}

// Visits the number of each strip that a box on the screen has rows in.
pub inline fn Strips.each_touched(self, box: Rect, visit: fn(Int)) {
  rows = u32(@rows())
  for number in u32(box.top) / rows..=u32(box.bottom - 1) / rows { visit(number) }
}

// The packer's effort on a strip is limited in proportion to this. A small screen may take as long
// as a 4K one.
fn Strips.budgeted_area(self) -> Int { max(@width * @height, 3840 * 2160) / @count() }

// `checksum` is the CRC-32C of its pixels, and `placements` are its part of the next layout.
pub data PackedStrip {
  bytes: List<u8> = [],
  checksum: u32,
  placements: List<Placement> = [],
  unfamiliar: List<Cell> = [],
  counts: Counts = Counts {},
}

pub simd fn pack(picture: Picture, number: Size, dictionary: Dictionary) -> PackedStrip {
  strips = Strips { width: picture.width, height: picture.height }
  strip = strips.strip(number)
  earlier = dictionary.layout.strip(number)

  // A cell can cost much less than a bit, so a reader refuses more of them than would fill the
  // strip.
  var finder =
    Finder.new(picture, dictionary.renditions, strip, strip.area(), strips.budgeted_area())
  var carrier = Carrier.new(picture, dictionary.renditions, strip, earlier)
  (behind, checksum) = scan(picture, strip, edit carrier, edit finder)

  var packed = PackedStrip { checksum }
  behind.finish(edit packed.bytes)
  packed.placements.reserve(earlier.size + finder.cells.size)
  for i, placement in earlier {
    if carrier.is_gone[i] { continue }
    packed.placements.push(placement)
    packed.counts.reused += Int(placement.top >= strip.top)
  }

  packed.write_cells(picture, strip, dictionary, edit carrier.is_gone, finder.cells)
  packed
}

simd fn PackedStrip.write_cells(
  edit self,
  picture: Picture,
  strip: Rect,
  dictionary: Dictionary,
  edit is_gone: [Bool],
  found: [Cell],
) {
  var familiar = List<u32>()
  for i, cell in found {
    if cell.rendition is some(number) and exact_offer(dictionary, number) is not none {
      familiar.push(u32(i))
    } else {
      @unfamiliar.push(cell)
    }
  }

  if familiar.is_empty() and not is_gone.has(false) { return }
  var chooser = Chooser { writer: Writer.new(strip_slot_count) }
  code_gone(edit chooser.writer, edit is_gone)
  _ = code_count(edit chooser.writer, familiar.size)
  for i in familiar {
    cell = found[i]
    offer = cell.rendition.map(number => Offer {
      key: dictionary.renditions.key(number),
      rendition: number,
    })

    chooser.write(dictionary, picture, cell, offer, _ => false)
    chooser.trail = chooser.trail.then(chooser.draft.heading)

    // A cell that crosses into another strip is in both, and is counted where its top is.
    share = Int(cell.box.top >= strip.top)
    if chooser.draft.rendition is some(number) {
      @placements.push(Placement.of(cell.box, number))
      @counts.reused += share
    } else {
      @counts.plain += share
    }
  }

  @bytes.append(chooser.writer.finish())
}

// A cell from the lessons. If it has no rendition, its pixels are at `start` in a list of such.
pub data Stamp { box: Rect, rendition: Int?, start: Int }

// Fills in a strip's RGB bytes. Returns their checksum and the strip's part of the next layout, or
// none if the bytes are damaged.
pub simd fn unpack(
  bytes: [u8],
  strips: Strips,
  number: Size,
  dictionary: Dictionary,
  stamps: [Stamp],
  loose_pixels: [u8],
  edit rgb: [u8],
) -> (u32, List<Placement>)? {
  strip = strips.strip(number)
  var input = cursor.new(bytes), placements = List<Placement>()
  backdrop.read(edit input, strips.width, edit rgb) catch _ { return none }
  if not input.is_at_end() {
    placements = try read_cells(input.rest, strips, number, dictionary, edit rgb)
  }

  for stamp in stamps {
    if stamp.rendition is some(rendition) {
      draw(dictionary.renditions.patch(rendition), stamp.box, strip, edit rgb)
      placements.push(Placement.of(stamp.box, rendition))
    } else {
      draw(
        Patch.packed(loose_pixels[stamp.start..], stamp.box.width(), stamp.box.height()),
        stamp.box,
        strip,
        edit rgb,
      )
    }
  }

  (crc.crc32c(0, rgb), placements)
}

simd fn read_cells(
  bytes: [u8],
  strips: Strips,
  number: Size,
  dictionary: Dictionary,
  edit rgb: [u8],
) -> List<Placement>? {
  (strip, earlier) = (strips.strip(number), dictionary.layout.strip(number))
  var reader = Reader.new(strip_slot_count, bytes), is_gone = List.filled(earlier.size, false)
  code_gone(edit reader, edit is_gone)

  var placements = List<Placement>(), area_left = strip.area()
  placements.reserve(earlier.size + earlier.size / 8)
  for i, placement in earlier {
    if is_gone[i] { continue }
    patch = dictionary.renditions.patch(placement.rendition)
    box = placement.box(patch)
    area_left -= box.area()
    if area_left < 0 or not box.touches(strip, strips.height) { return none }
    draw(patch, box, strip, edit rgb)
    placements.push(placement)
  }

  var trail = Trail {}, draft = Draft {}, loose = List<u8>()
  for _ in 0..code_count(edit reader, 0) {
    if not read_cell(edit reader, trail, dictionary, strips.screen(), false, edit draft) {
      return none
    }

    box = draft.heading.box
    area_left -= box.area()
    if area_left < 0 or not box.touches(strip, strips.height) { return none }
    trail = trail.then(draft.heading)

    if draft.rendition is some(rendition) {
      draw(dictionary.renditions.patch(rendition), box, strip, edit rgb)
      placements.push(Placement.of(box, rendition))
    } else {
      loose.clear()
      append_colors(edit loose, draft.pixels)
      draw(Patch.packed(loose, box.width(), box.height()), box, strip, edit rgb)
    }
  }

  if reader.is_finished() { placements } else { none }
}

// Draws as much of a cell as is in the strip. Cells hold the screen's own pixels, so those that
// overlap can be drawn in any order.
inline fn draw(patch: Patch, box: Rect, strip: Rect, edit rgb: [u8]) {
  (top, bottom) = (max(box.top, strip.top), min(box.bottom, strip.bottom))
  start = 3 * ((top - strip.top) * strip.right + box.left)
  patch.rows(top - box.top, bottom - box.top).draw(edit rgb[start..], u32(3 * strip.right))
}
