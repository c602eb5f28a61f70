// Decides what each of the lessons' cells is offered, and whether it deserves a mask of its own.
// The chooser then weighs the offer against the plain pixels. This only makes choices.
import ./blend { Colors }
import ./census { has_copies, unfamiliar_areas }
import ./chooser { Chooser, Offer, lookalike }
import ./color { Color, distance }
import ./dictionary { Dictionary }
import ./finder { Cell }
import ./picture { Picture }
import ./sift { is_blend }
import ./strips { Strips }

// `found` has all the lessons' cells.
pub type Offerer {
  found: [Cell],
  max_effort: Int,
  learns_all_blends: Bool = false,  // Any blend of two colors deserves a mask, even with no copies.
  learns_all_others: Bool = false,  // So does any other cell.
  copies: Map<u32, Int> = Map(),
}

// Finding and weighing a mask that fits badly can take four times as long as writing the cell does.
// So once this many decisions have been wasted for each pixel of the screen, no more masks are
// looked for. A screen on which every number has colors of its own takes from one to a little over
// three.
const effort_per_pixel = 5

// A page has to keep half of its second for the leftovers.
const page_effort_per_pixel = 1

pub fn Offerer.for_board(found: [Cell], cut: Strips) -> Offerer {
  Offerer { found, max_effort: effort_per_pixel * cut.budgeted_area() }
}

// On a page, even a blend's plain pixels often beat a mask that nearly fits. Then it gets its own.
pub fn Offerer.for_page(found: [Cell], cut: Strips, dictionary: Dictionary) -> Offerer {
  from found

  Offerer {
    found,
    max_effort: page_effort_per_pixel * cut.budgeted_area(),
    learns_all_blends: true,
    learns_all_others: has_room_for_all(found, dictionary),
  }
}

// A board of prices has fewer different cells than this. A page's rare ones would fill the
// dictionary.
const spare_masks = 3000

// On a page, a new mask costs no more than its pixels. So if there's room, as for a board of
// prices, every cell that isn't a blend gets one, unless a known mask is cheaper.
fn has_room_for_all(found: [Cell], dictionary: Dictionary) -> Bool {
  var hashes = Set<u32>()
  for cell in found {
    if cell.rendition is none { _ = hashes.add(cell.hash) }
  }

  dictionary.masks.size + hashes.size <= spare_masks
    and unfamiliar_areas(found, dictionary).0 <= dictionary.room() / 2
}

// A cell as it's to be written. It `is_familiar` if the dictionary has its very pixels by now, and
// it `is_learned_alone` if it deserves a mask even with no copies.
pub data Lesson { cell: Cell, offer: Offer?, is_familiar: Bool, is_learned_alone: Bool = false }

pub inline fn Offerer.lesson_for(
  self,
  lifted: Cell,
  picture: Picture,
  dictionary: Dictionary,
  edit chooser: Chooser,
) -> Lesson {
  patch = picture.patch(lifted.box)
  if dictionary.renditions.find_pixels(patch, lifted.hash) is some(number) {
    offer = chooser.vet(dictionary, picture, lifted, Offer.of(dictionary, number))
    return Lesson { cell: lifted, offer, is_familiar: true }
  }

  patch.read_colors(edit chooser.draft.pixels)
  (pixels, last_ink) = (chooser.draft.pixels[..], chooser.trail.last.colors.ink)
  is_a_blend = is_blend(lifted.colors, pixels)
  cell = if is_a_blend {
    lifted
  } else {
    Cell { ..lifted, colors: steadied(lifted.colors, last_ink) }
  }

  offer = if chooser.effort < @max_effort {
    lookalike(dictionary, cell, pixels, last_ink, edit chooser.effort, keeps_ink: not is_a_blend)
  } else {
    none
  }

  is_learned_alone = if is_a_blend { @learns_all_blends } else { @learns_all_others }
  Lesson { cell, offer, is_familiar: false, is_learned_alone }
}

// If a cell isn't a blend, few pixels have all of the ink, so the strongest differs from one
// character to the next. Each copy would have to say so. The pixels are coded exactly anyway, so
// the last ink will do if it's near.
fn steadied(colors: Colors, last_ink: Color) -> Colors {
  is_near = 2 * distance(colors.ink, last_ink) < distance(colors.background, last_ink)
  if is_near { Colors { ..colors, ink: last_ink } } else { colors }
}

// Whether a new mask would be paid back, for a cell that the chooser says needs copies to do so.
pub inline fn Offerer.repays_mask(edit self, lesson: Lesson) -> Bool {
  lesson.is_learned_alone or has_copies(lesson.cell, @found, edit @copies)
}
