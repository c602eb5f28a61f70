// Decides what each strip takes from the last screen. A strip is first packed without moves, which
// shows where its bytes go. It's then packed with some, and keeps them only if they pay. This only
// makes choices.
import parallel
import ./color { mix }
import ./cover { Cover }
import ./dictionary { Dictionary }
import ./geometry { Rect }
import ./moves { Move, Shift }
import ./picture { Picture }
import ./planner
import ./renditions { Renditions }
import ./scrolls
import ./sift { looks_like_character }
import ./strips { PackedStrip, Strips }
import ./finder { Cell }

// A move takes about five bytes, and what's beside it has to be coded with less to go on.
const min_worth = 12

// Text that's left on a page's backdrop ends up this many times cheaper, or less.
const leftover_discount = 8

// `packed` has each strip without moves.
pub fn take_what_pays(
  picture: Picture,
  last: Picture,
  dictionary: Dictionary,
  has_fringes: Bool,
  edit packed: [PackedStrip],
) {
  cut = Strips { width: picture.width, height: picture.height }
  guesses = scrolls.find(picture, last)
  can_learn_all = could_hold_all(packed, dictionary.renditions)
  lasting = if can_learn_all { strips_in_layout(packed, dictionary) } else { 0 }
  var options = parallel.filled_by(packed.size, number => {
    without = packed[number]
    strip = cut.strip(number)
    view = View {
      picture,
      last,
      strip,
      renditions: dictionary.renditions,
      busy: planner.busy_pixels(picture, strip),
      can_learn_all,
      is_lasting: number < lasting,
    }

    worths = lesson_worths(without, view)
    (hidden, cells) = mark_cells(without, worths, view)
    discount = if without.waste > 0 { leftover_discount } else { 1 }
    (worth, least) = (cells.joined(view.busy, hidden), min_worth * discount)
    planned = planner.plan(picture, last, guesses, strip, view.busy, worth, least)
    chosen = without_crumbs(planned, worth, cells, least)
    if chosen.is_empty() { return none }

    var taking = strips.pack(picture, number, dictionary, has_fringes, :usual, chosen)
    taking.waste = waste_with_moves(without, taking, has_fringes)
    saved_behind = (without.backdrop_size - taking.backdrop_size) / discount
    on_cells = cell_bytes(without, worths)
    saved_on_cells = min(
      on_cells - cell_bytes(taking, lesson_worths(taking, view)),
      chosen.sum(move => cells.count(move.box)),
    )

    // What's left to the lessons may cost more for each cell, if the moves break up its words.
    saved_now =
      without.likely_cell_size(picture, dictionary) - taking.likely_cell_size(picture, dictionary)

    // Any move may change what the dictionary learns and when it forgets, which a small gain isn't
    // worth.
    gain = saved_behind + min(saved_on_cells, saved_now) - moves.write([(strip, chosen[..])]).size
    if gain <= on_cells / 8 { return none }
    thins_lessons = 8 * taking.for_lessons.size < 7 * without.for_lessons.size
    some(Gainful { taking, gain, thins_lessons })
  })

  may_thin =
    can_learn_all or has_fringes or is_worth_thinning(packed, options, dictionary.renditions)
  for number, edit option in options {
    if option.take() is some(found) and (may_thin or not found.thins_lessons) {
      packed[number] = found.taking
    }
  }
}

// A strip with moves, and about how many bytes they save.
data Gainful { taking: PackedStrip, gain: Int, thins_lessons: Bool }

// If the characters can't all be learned, the first get the room. Those that moves leave are the
// rare ones, which may then crowd out the common ones below. That may cost each copy this much,
// on this screen and the next together.
const crowding_cost = 4

fn is_worth_thinning(packed: [PackedStrip], options: [Gainful?], renditions: Renditions) -> Bool {
  var seen = Set<u32>(), balance = 0
  for number, option in options {
    if option is some(found) and found.thins_lessons { balance += found.gain }
    cells: [Cell] = option?.taking.for_lessons else packed[number].for_lessons
    for cell in cells {
      if not seen.add(cell.hash) and renditions.could_hold(1, cell.box.area()) {
        balance -= crowding_cost
      }
    }
  }

  balance > 0
}

// A character may be missing from the dictionary or the layout, as after they forget. Taking it
// then only puts off coding it, and meanwhile every screen needs moves around it. So it's worth
// nothing, if there's room to remember it from now on. The dictionary has that if `can_learn_all`,
// and the layout has it too if the strip `is_lasting`.
data View {
  picture: Picture,
  last: Picture,
  strip: Rect,
  renditions: read Renditions,
  busy: Cover,
  can_learn_all: Bool,
  is_lasting: Bool,
}

inline fn View.has_stayed(self, box: Rect) -> Bool {
  @picture.patch(box).has_same_pixels(@last.patch(box))
}

// What taking a familiar cell would save, if it isn't carried over.
inline fn View.known_worth(self, box: Rect) -> Int {
  if @is_lasting and @has_stayed(box) { 0 } else { known_worth }
}

// Too little of a strip may show for its text to be seen, so this goes by the strip without moves.
// Cells that were dropped may leave some text on the backdrop too.
fn waste_with_moves(without: PackedStrip, taking: PackedStrip, has_fringes: Bool) -> Int {
  if without.waste > 0 { return taking.backdrop_size }
  if has_fringes { max(taking.backdrop_size - without.backdrop_size, 0) } else { 0 }
}

const min_average_worth = 48
const ample_worth = 1000

// Cells that are taken may be left out of the dictionary and the layout, and later screens can pay
// for that. So of the moves with one shift, those that only their cells pay for have to be worth a
// lot on average. Where many prices change they aren't, and then only those of ample worth are
// kept.
fn without_crumbs(planned: [Move], worth: Cover, cells: Cover, least: Int) -> List<Move> {
  var surplus = Map<Shift, Int>(), kept = List<Move>()
  is_crumb = planned.map(move => {
    of_cells = cells.count(move.box)
    if of_cells == 0 or worth.count(move.box) - of_cells >= least { return false }
    surplus.get_or_insert(move.shift, 0) += of_cells - min_average_worth
    of_cells < ample_worth
  })

  for i, move in planned {
    if not is_crumb[i] or (surplus.get(move.shift) is some(left) and left >= 0) { kept.push(move) }
  }

  kept
}

// Returns how many strips, from the top, have cells that the layout has room for.
fn strips_in_layout(packed: [PackedStrip], dictionary: Dictionary) -> Int {
  var places: Int = dictionary.layout.capacity()
  for number, strip in packed {
    count = strip.placements.size + strip.for_lessons.size
    if count / 2 >= places { return number }
    places -= count
  }

  packed.size
}

fn could_hold_all(packed: [PackedStrip], renditions: Renditions) -> Bool {
  var is_used = List.filled(renditions.size, false), hashes = Set<u32>(), area = 0
  for strip in packed {
    for placement in strip.placements { is_used[placement.rendition] = true }
    for cell in strip.for_lessons {
      if cell.rendition is some(number) {
        is_used[number] = true
      } else if hashes.add(cell.hash) {
        area += cell.box.area()
      }
    }
  }

  for number, is_on_screen in is_used {
    if is_on_screen {
      area += renditions.patch(number).width * renditions.patch(number).height
    }
  }

  renditions.could_hold(hashes.size + is_used.count(flag => flag), area)
}

// The lessons aren't written yet, so this is a low guess.
fn cell_bytes(packed: PackedStrip, worths: [Int]) -> Int {
  packed.bytes.size - packed.backdrop_size + worths.sum() / 2
}

const known_worth = 2

// Returns what taking each of a strip's lessons would save. An unfamiliar cell costs in proportion
// to its busy pixels, but its copies don't, if there's a dictionary at all. One that follows its
// neighbor just as it did the last time costs nothing.
fn lesson_worths(packed: PackedStrip, view: View) -> List<Int> {
  var seen = Set<u32>()
  var next_steps = Map<u32, u32>(), before = (u32(0), 0)
  packed.for_lessons.map(cell => {
    step = mix(cell.hash, u32.wrap(cell.box.left - before.1))
    is_foreseen = replace(edit next_steps.get_or_insert(before.0, 0), step) == step
    before = (cell.hash, cell.box.right)
    is_copy = not seen.add(cell.hash) and view.renditions.could_hold(1, cell.box.area())
    if is_copy and is_foreseen { return 0 }
    if cell.rendition is not none { return view.known_worth(cell.box) }
    if view.can_learn_all and looks_like_character(view.picture.patch(cell.box), cell.colors) {
      return 0
    }

    if is_copy { known_worth } else { max(view.busy.count(cell.box), known_worth) }
  })
}

// Returns what a strip's cells hide, and a bit for about each byte that taking them would save.
// Those are in the middle of each.
simd fn mark_cells(packed: PackedStrip, worths: [Int], view: View) -> (Cover, Cover) {
  var hidden = Cover.new(view.strip), marks = Cover.new(view.strip)
  for i, placement in packed.placements {
    box = placement.box(view.renditions.patch(placement.rendition))
    hidden.add(box)
    if i >= packed.carried or not view.has_stayed(box) {
      mark(edit marks, box, view.known_worth(box))
    }
  }

  for i, cell in packed.for_lessons {
    hidden.add(cell.box)
    mark(edit marks, cell.box, worths[i])
  }

  (hidden, marks)
}

inline fn mark(edit marks: Cover, box: Rect, count: Int) {
  if count == 0 { return }
  rows = max(count / box.width(), 1)
  top = box.top + (box.height() - rows) / 2
  marks.add(Rect { ..box, top, right: min(box.left + count, box.right), bottom: top + rows })
}
