// Codes the cells that the dictionary had no renditions of when the screen began, and learns from
// each in turn. It's the one part of a screen that isn't spread over the cores. The familiar
// cells of a new page or a busy board are here too.
import ./cells { Draft, Section, code_count, learn_from, read_cell, read_opening }
import ./census { has_copies, lesson_cells, unfamiliar_areas }
import ./chooser { Chooser, Counts }
import ./coder { Coder }
import ./color { Color }
import ./dictionary { Dictionary }
import ./finder { Cell }
import ./forgetting { Forgetting, Full, Shortage, Watch, would_make_room }
import ./heading { Trail }
import ./layout { Placement }
import ./offerer { Lesson, Offerer }
import ./picture { Picture }
import ./range_coder { Reader }
import ./sift { allowance_for, is_blend }
import ./stamps { Stamps }
import ./strip_packer { PackedStrip }
import ./strips { Strips, pixels_per_cell }

// `bytes` is empty if there are no such cells. `overdue` is what the next screen should forget,
// because room ran out too late for this one to be packed again.
pub data Lessons {
  bytes: List<u8> = [],
  counts: Counts = Counts {},
  overdue: Forgetting = :nothing,
}

// Sifts the cells of the strips that lifted them all. An unfamiliar one stays only if there's time
// to learn it, and it has copies somewhere on the page or is a blend of its two colors.
pub fn put_back_rare_cells(picture: Picture, edit packed: [PackedStrip]) {
  strips = Strips { width: picture.width, height: picture.height }
  found = lesson_cells(strips, packed)
  var copies = Map<u32, Int>(), wanted = Set<u32>(), pixels = List<Color>()
  var allowance = allowance_for(strips.budgeted_area()) / 3
  for cell in found {
    if allowance <= 0 { break }
    if cell.rendition is not none or wanted.has(cell.hash) { continue }
    picture.patch(cell.box).read_colors(edit pixels)
    if has_copies(cell, found, edit copies) or is_blend(cell.colors, pixels) {
      _ = wanted.add(cell.hash)
      allowance -= cell.box.area()
    }
  }

  for edit strip in packed {
    if strip.needs_leftovers {
      strip.for_lessons.retain(cell => cell.rendition is not none or wanted.has(cell.hash))
    }
  }
}

// Whether there's time for the copies among the strips' unfamiliar cells. Those that the dictionary
// has no room for take as long as the first did.
pub fn can_afford_copies(strips: Strips, packed: [PackedStrip], dictionary: Dictionary) -> Bool {
  allowance = allowance_for(strips.budgeted_area())
  if packed.sum(strip => strip.for_lessons.sum(unfamiliar_area)) <= allowance { return true }

  (firsts, slow_copies) = unfamiliar_areas(lesson_cells(strips, packed), dictionary)
  slow_copies == 0 or firsts + slow_copies <= allowance
}

fn unfamiliar_area(cell: Cell) -> Int {
  if cell.rendition is none { cell.box.area() } else { 0 }
}

fn section_for(is_page: Bool) -> Section {
  if is_page { :page_lessons } else { :lessons }
}

// Adds to the strips' placements.
pub simd fn write(
  picture: Picture,
  is_page: Bool,
  edit packed: [PackedStrip],
  edit dictionary: Dictionary,
) -> Lessons fails Full {
  claim dictionary.limit == (old dictionary).limit and dictionary.has_grown_from(old dictionary)
  claim if fails Full { forgetting } { would_make_room(forgetting, old dictionary) }

  strips = Strips { width: picture.width, height: picture.height }
  found = lesson_cells(strips, packed)
  if found.is_empty() { return Lessons {} }

  var (watch, offerer) = if is_page {
    (Watch.for_page(found, packed, dictionary), Offerer.for_page(found, strips, dictionary))
  } else {
    (Watch.for_board(strips, dictionary), Offerer.for_board(found, strips))
  }

  var chooser = Chooser.new(section_for(is_page)), counts = Counts {}
  _ = code_count(edit chooser.writer, found.size)
  for lifted in found {
    invariant dictionary.has_grown_from(old dictionary) and watch.suits(old dictionary)

    lesson = offerer.lesson_for(lifted, picture, dictionary, edit chooser)
    shortage = teach(lesson, picture, edit offerer, edit chooser, edit counts, edit dictionary)
    if chooser.draft.rendition is some(number) {
      strips.each_touched(
        lifted.box,
        strip => packed[strip].placements.push(Placement.of(lifted.box, number)),
      )
    }

    watch.note(lifted, lesson.is_familiar, shortage)
  }

  Lessons { bytes: chooser.writer.finish(), counts, overdue: watch.overdue }
}

// Writes one cell, counts it and learns from it. Returns the table that lacked room for it, if any.
inline fn teach(
  lesson: Lesson,
  picture: Picture,
  edit offerer: Offerer,
  edit chooser: Chooser,
  edit counts: Counts,
  edit dictionary: Dictionary,
) -> Shortage? {
  Lesson { cell, offer, .. } = lesson
  var lacks_room = false
  opening = chooser.open(cell, offer)
  chooser.write(dictionary, picture, cell, opening, offer, needs_copies => {
    if needs_copies and not offerer.repays_mask(lesson) { return false }
    lacks_room = not dictionary.masks.has_room(cell.box.area())
    not lacks_room
  })

  match chooser.draft.heading.kind {
    :known(_) => counts.reused += 1
    :new => counts.learned += 1
    :plain => counts.plain += 1
  }

  learn_from(edit chooser.draft, edit dictionary, cell.hash)
  chooser.trail = chooser.trail.then(chooser.draft.heading)
  if lacks_room { return :masks }
  has_mask = chooser.draft.heading.kind is :known(_)
  if has_mask and chooser.draft.rendition is none { :renditions } else { none }
}

// Returns the cells that touch each strip, or none if the bytes are damaged.
pub simd fn read(
  bytes: [u8],
  strips: Strips,
  is_page: Bool,
  edit dictionary: Dictionary,
) -> List<Stamps>? {
  claim never panics
  claim terminates

  // Each cell takes memory, so there can't be more than one for every 20 pixels of a large screen.
  claim 20 * read_cell.calls.size <= max(strips.width * strips.height, 3840 * 2160)
  claim dictionary.limit == (old dictionary).limit
  claim identical(dictionary.layout, (old dictionary).layout)
  claim dictionary.renditions.size >= (old dictionary).renditions.size
  claim if result is some(taught) {
    taught.size == strips.count() and every stamps in taught {
      stamps.is_drawable(dictionary.renditions.size) and stamps.area < 1 << 32
    }
  }

  var lessons = List.filled(strips.count(), Stamps {})
  if bytes.is_empty() { return lessons }
  section = section_for(is_page)
  var reader = Reader.new(section.slot_count, bytes), trail = Trail {}, draft = Draft {}

  // A cell can cost much less than a bit, so this is what keeps a small input from taking hours.
  var area_left = strips.screen().area()
  count = code_count(edit reader, 0)
  if count > strips.budgeted_area() / pixels_per_cell { return none }
  for done in 0..count {
    invariant read_cell.calls.size == done
    invariant lessons.size == strips.count() and 0 <= area_left < 1 << 32
    invariant every stamps in lessons {
      stamps.is_drawable(dictionary.renditions.size) and stamps.area + area_left < 1 << 32
    }

    opening = read_opening(edit reader, trail)
    if not read_cell(
      edit reader,
      trail,
      opening,
      dictionary,
      strips.screen(),
      section,
      edit draft,
    ) {
      return none
    }

    box = draft.heading.box
    area_left -= box.area()
    if area_left < 0 { return none }

    learn_from(edit draft, edit dictionary, none)
    trail = trail.then(draft.heading)
    spec before = lessons
    strips.each_touched(box, strip => {
      invariant every k in 0..lessons.size {
        lessons[k].is_drawable(dictionary.renditions.size)
          and lessons[k].area <= before[k].area + if k < strip { box.area() } else { 0 }
      }

      lessons[strip].add(draft)
    })
  }

  if reader.is_finished() { lessons } else { none }
}
