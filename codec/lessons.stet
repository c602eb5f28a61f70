// Codes the cells that the dictionary had no renditions of when the screen began, and learns from
// each in turn. It's the one part of a screen that isn't spread over the cores. The familiar
// cells of a new page or a busy board are here too.
import ./blend { Colors }
import ./cells { Draft, Section, code_count, learn_from, read_cell, read_opening }
import ./chooser { Chooser, Counts, Offer, lookalike }
import ./coder { Coder }
import ./color { Color, distance }
import ./dictionary { Dictionary, room_for }
import ./finder { Cell }
import ./heading { Trail }
import ./layout { Placement }
import ./picture { Picture }
import ./range_coder { Reader }
import ./sift { allowance_for, effort_per_cell, is_blend }
import ./stamps { Stamps }
import ./strip_packer { PackedStrip }
import ./strips { Strips, pixels_per_cell }

// What the dictionary forgets before a screen.
pub type Forgetting = nothing | renditions | everything

// The dictionary ran out of room, and the screen would be better packed again after forgetting
// this.
pub data Full { forgetting: Forgetting }

pub spec fn would_make_room(forgetting: Forgetting, dictionary: Dictionary) -> Bool {
  match forgetting {
    :nothing => false
    :renditions => dictionary.renditions.is_half_full()
    :everything => dictionary.masks.is_half_full()
  }
}

// `bytes` is empty if there are no such cells. `overdue` is what the next screen should forget,
// because room ran out too late for this one to be packed again.
pub data Lessons {
  bytes: List<u8> = [],
  counts: Counts = Counts {},
  overdue: Forgetting = :nothing,
}

// Sifts the cells of the strips that lifted them all. An unfamiliar one stays only if there's time
// to learn it, and it has copies somewhere on the page or is a blend of its two colors.
pub fn put_back_rare_cells(picture: Picture, edit packed: [PackedStrip]) {
  strips = Strips { width: picture.width, height: picture.height }
  found = lesson_cells(strips, packed)
  var copies = Map<u32, Int>(), wanted = Set<u32>(), pixels = List<Color>()
  var allowance = allowance_for(strips.budgeted_area()) / 3
  for cell in found {
    if allowance <= 0 { break }
    if cell.rendition is not none or wanted.has(cell.hash) { continue }
    picture.patch(cell.box).read_colors(edit pixels)
    if has_copies(cell, found, edit copies) or is_blend(cell.colors, pixels) {
      _ = wanted.add(cell.hash)
      allowance -= cell.box.area()
    }
  }

  for edit strip in packed {
    if strip.needs_leftovers {
      strip.for_lessons.retain(cell => cell.rendition is not none or wanted.has(cell.hash))
    }
  }
}

// Whether there's time for the copies among the strips' unfamiliar cells. Those that the dictionary
// has no room for take as long as the first did.
pub fn can_afford_copies(strips: Strips, packed: [PackedStrip], dictionary: Dictionary) -> Bool {
  allowance = allowance_for(strips.budgeted_area())
  if packed.sum(strip => strip.for_lessons.sum(unfamiliar_area)) <= allowance { return true }

  (firsts, slow_copies) = unfamiliar_areas(lesson_cells(strips, packed), dictionary)
  slow_copies == 0 or firsts + slow_copies <= allowance
}

// Returns the area of the different unfamiliar cells, and that of the copies of those that the
// dictionary has no room for.
fn unfamiliar_areas(found: [Cell], dictionary: Dictionary) -> (Int, Int) {
  var room = dictionary.room(), is_remembered = Map<u32, Bool>(), firsts = 0, slow_copies = 0
  for cell in found {
    if cell.rendition is not none { continue }
    if is_remembered.get(cell.hash) is some(is_quick) {
      if not is_quick { slow_copies += cell.box.area() }
    } else {
      room -= room_for(cell.box.area())
      is_remembered[cell.hash] = room >= 0
      firsts += cell.box.area()
    }
  }

  (firsts, slow_copies)
}

// Pages keep bringing rare runs of letters, so they fill any dictionary, but by then it has the
// common ones. Forgetting those is only worth it if room is lacking for a sixteenth of the lessons,
// and for a pixel more for each cell that the strips have placed. It also has to be lacking for
// more than the lessons would then have to learn again.
fn needs_room(found: [Cell], packed: [PackedStrip], dictionary: Dictionary) -> Bool {
  placed = packed.sum(strip => strip.placements.size)
  lacking = unfamiliar_areas(found, dictionary).1
  lacking > found.sum(cell => cell.box.area()) / 16 + placed and lacking > familiar_area(found)
}

// The area of the different renditions among the cells.
fn familiar_area(found: [Cell]) -> Int {
  var seen = Set<Int>(), area = 0
  for cell in found {
    if cell.rendition is some(number) and seen.add(number) { area += cell.box.area() }
  }

  area
}

fn unfamiliar_area(cell: Cell) -> Int {
  if cell.rendition is none { cell.box.area() } else { 0 }
}

// A board of prices has fewer different cells than this. A page's rare ones would fill the
// dictionary.
const spare_masks = 3000

// On a page, a new mask costs no more than its pixels. So if there's room, as for a board of
// prices, every cell with fringes gets one, unless a known mask is cheaper.
fn has_room_for_all(found: [Cell], dictionary: Dictionary) -> Bool {
  var hashes = Set<u32>()
  for cell in found {
    if cell.rendition is none { _ = hashes.add(cell.hash) }
  }

  dictionary.masks.size + hashes.size <= spare_masks
    and unfamiliar_areas(found, dictionary).0 <= dictionary.room() / 2
}

// Finding and weighing a mask that fits badly can take four times as long as writing the cell does.
// So once this many decisions have been wasted for each pixel of the screen, no more masks are
// looked for. A screen on which every number has colors of its own takes from one to a little over
// three.
const effort_per_pixel = 5

// A page has to keep half of its second for the leftovers.
const page_effort_per_pixel = 1

// With fringes, few pixels have all of the ink, so the strongest differs from one character to the
// next. Each copy would have to say so. The pixels are coded exactly anyway, so the last ink will
// do if it's near.
fn steadied(colors: Colors, last_ink: Color) -> Colors {
  is_near = 2 * distance(colors.ink, last_ink) < distance(colors.background, last_ink)
  if is_near { Colors { ..colors, ink: last_ink } } else { colors }
}

fn section_for(is_page: Bool) -> Section {
  if is_page { :page_lessons } else { :lessons }
}

// Adds to the strips' placements.
pub simd fn write(
  picture: Picture,
  is_page: Bool,
  edit packed: [PackedStrip],
  edit dictionary: Dictionary,
) -> Lessons fails Full {
  claim dictionary.limit == (old dictionary).limit and dictionary.has_grown_from(old dictionary)
  claim if fails Full { forgetting } { would_make_room(forgetting, old dictionary) }

  strips = Strips { width: picture.width, height: picture.height }
  found = lesson_cells(strips, packed)
  if found.is_empty() { return Lessons {} }

  if is_page and needs_room(found, packed, dictionary) {
    if dictionary.masks.is_half_full() { fail Full { forgetting: :everything } }
    if dictionary.renditions.is_half_full() { fail Full { forgetting: :renditions } }
  }

  // What earlier screens left may be forgotten to make room, but not this screen's own. If those
  // don't all fit, learning them over and over would cost more than their plain pixels. A page
  // has just had its chance.
  has_old_masks = not is_page and dictionary.masks.is_half_full()
  has_old_renditions = not is_page and dictionary.renditions.is_half_full()
  var chooser = Chooser.new(section_for(is_page))
  var counts = Counts {}, overdue = Forgetting.nothing, patience = strips.patience()
  var copies = Map<u32, Int>()
  learns_all = is_page and has_room_for_all(found, dictionary)
  max_effort = strips.budgeted_area()
    * if is_page { page_effort_per_pixel } else { effort_per_pixel }
  _ = code_count(edit chooser.writer, found.size)
  for lifted in found {
    invariant dictionary.has_grown_from(old dictionary)

    var cell = copy lifted, is_worth_a_mask = false
    rendition = dictionary.renditions.find_pixels(picture.patch(cell.box), cell.hash)
    offer = if rendition is some(number) {
      chooser.vet(dictionary, picture, cell, Offer.of(dictionary, number))
    } else {
      patience -= effort_per_cell + cell.box.area()
      picture.patch(cell.box).read_colors(edit chooser.draft.pixels)

      // On a page, even a blend's plain pixels often beat a mask that nearly fits. Then it gets its
      // own.
      has_fringes = not is_blend(cell.colors, chooser.draft.pixels)
      is_worth_a_mask = if has_fringes { learns_all } else { is_page }
      last_ink = chooser.trail.last.colors.ink
      if has_fringes { cell.colors = steadied(cell.colors, last_ink) }
      if chooser.effort < max_effort {
        lookalike(
          dictionary,
          cell,
          chooser.draft.pixels,
          last_ink,
          edit chooser.effort,
          has_fringes,
        )
      } else {
        none
      }
    }

    var lacks_room = false
    opening = chooser.open(cell, offer)
    chooser.write(dictionary, picture, cell, opening, offer, needs_copies => {
      if needs_copies and not is_worth_a_mask and not has_copies(cell, found, edit copies) {
        return false
      }

      lacks_room = not dictionary.masks.has_room(cell.box.area())
      not lacks_room
    })

    if lacks_room and has_old_masks { overdue = :everything }
    match chooser.draft.heading.kind {
      :known(_) => counts.reused += 1
      :new => counts.learned += 1
      :plain => counts.plain += 1
    }

    learn_from(edit chooser.draft, edit dictionary, cell.hash)
    chooser.trail = chooser.trail.then(chooser.draft.heading)
    if chooser.draft.rendition is some(number) {
      strips.each_touched(
        cell.box,
        strip => packed[strip].placements.push(Placement.of(cell.box, number)),
      )
    } else if has_old_renditions
        and overdue is :nothing
        and chooser.draft.heading.kind is :known(_) {
      overdue = :renditions
    }

    if overdue is not :nothing and patience >= 0 { fail Full { forgetting: overdue } }
  }

  Lessons { bytes: chooser.writer.finish(), counts, overdue }
}

// A cell that crosses from one strip to another is usually found in both, and is listed once.
fn lesson_cells(strips: Strips, packed: [PackedStrip]) -> List<Cell> {
  var found = List<Cell>(), crossing = Set<(Int, Int, Int, Int)>()
  found.reserve_exact(packed.sum(strip => strip.for_lessons.size))
  for number, one in packed {
    strip = strips.strip(number)
    for cell in one.for_lessons {
      box = cell.box
      if strip.contains(box) or crossing.add((box.left, box.top, box.right, box.bottom)) {
        found.push(cell)
      }
    }
  }

  found
}

// Few screens need the cells' hashes counted, so that's done when it's first asked.
fn has_copies(cell: Cell, found: [Cell], edit copies: Map<u32, Int>) -> Bool {
  if copies.is_empty() {
    for other in found { copies.increment(other.hash) }
  }

  copies.get(cell.hash) != 1
}

// Returns the cells that touch each strip, or none if the bytes are damaged.
pub simd fn read(
  bytes: [u8],
  strips: Strips,
  is_page: Bool,
  edit dictionary: Dictionary,
) -> List<Stamps>? {
  claim never panics
  claim terminates

  // Each cell takes memory, so there can't be more than one for every 20 pixels of a large screen.
  claim 20 * read_cell.calls.size <= max(strips.width * strips.height, 3840 * 2160)
  claim dictionary.limit == (old dictionary).limit
  claim identical(dictionary.layout, (old dictionary).layout)
  claim dictionary.renditions.size >= (old dictionary).renditions.size
  claim if result is some(taught) {
    taught.size == strips.count() and every stamps in taught {
      stamps.is_drawable(dictionary.renditions.size) and stamps.area < 1 << 32
    }
  }

  var lessons = List.filled(strips.count(), Stamps {})
  if bytes.is_empty() { return lessons }
  section = section_for(is_page)
  var reader = Reader.new(section.slot_count, bytes), trail = Trail {}, draft = Draft {}

  // A cell can cost much less than a bit, so this is what keeps a small input from taking hours.
  var area_left = strips.screen().area()
  count = code_count(edit reader, 0)
  if count > strips.budgeted_area() / pixels_per_cell { return none }
  for done in 0..count {
    invariant read_cell.calls.size == done
    invariant lessons.size == strips.count() and 0 <= area_left < 1 << 32
    invariant every stamps in lessons {
      stamps.is_drawable(dictionary.renditions.size) and stamps.area + area_left < 1 << 32
    }

    opening = read_opening(edit reader, trail)
    if not read_cell(
      edit reader,
      trail,
      opening,
      dictionary,
      strips.screen(),
      section,
      edit draft,
    ) {
      return none
    }

    box = draft.heading.box
    area_left -= box.area()
    if area_left < 0 { return none }

    learn_from(edit draft, edit dictionary, none)
    trail = trail.then(draft.heading)
    spec before = lessons
    strips.each_touched(box, strip => {
      invariant every k in 0..lessons.size {
        lessons[k].is_drawable(dictionary.renditions.size)
          and lessons[k].area <= before[k].area + if k < strip { box.area() } else { 0 }
      }

      lessons[strip].add(draft)
    })
  }

  if reader.is_finished() { lessons } else { none }
}
