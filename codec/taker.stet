// Decides what each strip takes from the last screen. A strip is first packed without moves, which
// shows where its bytes go. It's then packed with some, and keeps them only if they pay. This only
// makes choices.
import parallel
import ./cover { Cover }
import ./dictionary { Dictionary }
import ./finder { Cell }
import ./geometry { Rect }
import ./moves { Move }
import ./picture { Picture }
import ./planner
import ./renditions { Renditions }
import ./scrolls
import ./strips { PackedStrip, Strips }

// A move takes about five bytes, and what's beside it has to be coded with less to go on.
const min_worth = 12

// Text that's left on a page's backdrop ends up this many times cheaper, or less.
const leftover_discount = 8

// `packed` has each strip without moves.
pub fn take_what_pays(
  picture: Picture,
  last: Picture,
  dictionary: Dictionary,
  has_fringes: Bool,
  edit packed: [PackedStrip],
) {
  cut = Strips { width: picture.width, height: picture.height }
  (guesses, lasting) = (scrolls.find(picture, last), lasting_strips(packed, dictionary))
  parallel.each_index(packed.size, number => {
    edit without = packed[number]
    strip = cut.strip(number)
    discount = if without.waste > 0 { leftover_discount } else { 1 }
    busy = planner.busy_pixels(picture, strip)
    (hidden, cells) = mark_cells(without, picture, last, strip, dictionary, busy, number < lasting)
    (worth, least) = (cells.joined(busy, hidden), min_worth * discount)
    chosen = without_crumbs(
      planner.plan(picture, last, guesses, strip, busy, worth, least),
      worth,
      cells,
      least,
    )
    if chosen.is_empty() { return }

    var taking = strips.pack(picture, number, dictionary, has_fringes, :usual, chosen)
    taking.waste = if without.waste > 0 { taking.backdrop_size } else { 0 }
    saved_behind = (without.backdrop_size - taking.backdrop_size) / discount
    saved_on_cells = min(
      cell_bytes(without, dictionary, busy) - cell_bytes(taking, dictionary, busy),
      chosen.sum(move => cells.count(move.box)),
    )
    if saved_behind + saved_on_cells > moves.write([(strip, chosen[..])]).size { without = taking }
  })
}

const min_average_worth = 40
const ample_worth = 320

// Cells that are taken may be left out of the dictionary and the layout, and later screens can pay
// for that. So the moves that only their cells pay for have to be worth a lot on average. Where
// many prices change they aren't, and then only those of ample worth are kept.
fn without_crumbs(planned: [Move], worth: Cover, cells: Cover, least: Int) -> List<Move> {
  stakes = planned.map(move => {
    of_cells = cells.count(move.box)
    if worth.count(move.box) - of_cells < least { of_cells } else { 0 }
  })

  is_worth_it = stakes.sum() >= min_average_worth * stakes.count(stake => stake > 0)
  var kept = List<Move>()
  for i, move in planned {
    if is_worth_it or not 0 < stakes[i] < ample_worth { kept.push(move) }
  }

  kept
}

// A cell that has stayed may be missing from the layout, as after the dictionary forgets. Coding it
// once more is then cheaper, in the long run, than taking it again on every screen. Returns how
// many strips that's so in, which is those whose cells the dictionary could remember.
fn lasting_strips(packed: [PackedStrip], dictionary: Dictionary) -> Int {
  if not could_hold_all(packed, dictionary.renditions) { return 0 }
  var places: Int = dictionary.layout.capacity()
  for number, strip in packed {
    count = strip.placements.size + strip.for_lessons.size
    if count / 2 >= places { return number }
    places -= count
  }

  packed.size
}

fn could_hold_all(packed: [PackedStrip], renditions: Renditions) -> Bool {
  var is_used = List.filled(renditions.size, false), hashes = Set<u32>(), area = 0
  for strip in packed {
    for placement in strip.placements { is_used[placement.rendition] = true }
    for cell in strip.for_lessons {
      if cell.rendition is some(number) {
        is_used[number] = true
      } else if hashes.add(cell.hash) {
        area += cell.box.area()
      }
    }
  }

  for number, is_on_screen in is_used {
    if is_on_screen {
      area += renditions.patch(number).width * renditions.patch(number).height
    }
  }

  renditions.could_hold(hashes.size + is_used.count(flag => flag), area)
}

// The lessons aren't written yet, so this is a low guess.
fn cell_bytes(packed: PackedStrip, dictionary: Dictionary, busy: Cover) -> Int {
  packed.bytes.size
    - packed.backdrop_size
    + lesson_worths(packed.for_lessons, dictionary, busy).sum() / 2
}

const known_worth = 2

// An unfamiliar cell costs in proportion to its busy pixels, but its copies don't if it's
// remembered.
fn lesson_worths(cells: [Cell], dictionary: Dictionary, busy: Cover) -> List<Int> {
  var remembered = Set<u32>(), area = 0
  cells.map(cell => {
    if cell.rendition is not none or remembered.has(cell.hash) { return known_worth }
    area += cell.box.area()
    if dictionary.renditions.could_hold(remembered.size + 1, area) { _ = remembered.add(cell.hash) }
    max(busy.count(cell.box), known_worth)
  })
}

// Returns what a strip's cells hide, and a bit for about each byte that taking them would save.
// Those are in the middle of each.
simd fn mark_cells(
  packed: PackedStrip,
  picture: Picture,
  last: Picture,
  strip: Rect,
  dictionary: Dictionary,
  busy: Cover,
  is_lasting: Bool,
) -> (Cover, Cover) {
  var hidden = Cover.new(strip), worth = Cover.new(strip)
  for i, placement in packed.placements {
    box = placement.box(dictionary.renditions.patch(placement.rendition))
    hidden.add(box)
    if not ((is_lasting or i < packed.carried) and has_stayed(box, picture, last)) {
      worth.add(middle(box, known_worth))
    }
  }

  worths = lesson_worths(packed.for_lessons, dictionary, busy)
  for i, cell in packed.for_lessons {
    hidden.add(cell.box)
    if not (is_lasting and has_stayed(cell.box, picture, last)) {
      worth.add(middle(cell.box, worths[i]))
    }
  }

  (hidden, worth)
}

inline fn has_stayed(box: Rect, picture: Picture, last: Picture) -> Bool {
  picture.patch(box).has_same_pixels(last.patch(box))
}

// Returns a part of a box that has about this many pixels.
inline fn middle(box: Rect, pixels: Int) -> Rect {
  rows = max(pixels / box.width(), 1)
  top = box.top + (box.height() - rows) / 2
  Rect { ..box, top, right: min(box.left + pixels, box.right), bottom: top + rows }
}
