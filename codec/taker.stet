// Decides what each strip takes from the last screen. A strip is first packed without moves, which
// shows where its bytes go. It's then packed with its still windows, and then with other moves too,
// and keeps each only if they pay. This only makes choices.
import parallel
import ./color { mix }
import ./cover { Cover }
import ./dictionary { Dictionary }
import ./finder { Cell }
import ./geometry { Rect }
import ./moves { Move, Shift, still }
import ./picture { Picture }
import ./planner
import ./renditions { Renditions }
import ./scrolls { Scrolls }
import ./sift { looks_like_character }
import ./strip_packer { PackedStrip }
import ./strips { Strips }
import ./windows { is_window }

// A move takes about five bytes, and what's beside it has to be coded with less to go on.
const min_worth = 12

// Text that's left on a page's backdrop ends up this many times cheaper, or less.
const leftover_discount = 8

// `packed` has each strip without moves.
pub fn take_what_pays(
  picture: Picture,
  last: Picture,
  dictionary: Dictionary,
  has_fringes: Bool,
  edit packed: [PackedStrip],
) {
  cut = Strips { width: picture.width, height: picture.height }
  guesses = scrolls.find(picture, last)
  can_learn_all = could_hold_all(packed, dictionary.renditions)
  lasting = if can_learn_all { strips_in_layout(packed, dictionary) } else { 0 }
  var options = parallel.filled_by(packed.size, number => {
    strip = cut.strip(number)

    // While text with fringes keeps changing it carries nothing over, so it can't use the layout.
    is_carrying = not has_fringes or packed[number].carried > 0
    view = View {
      picture,
      last,
      number,
      strip,
      dictionary,
      has_fringes,
      busy: planner.busy_pixels(picture, strip),
      can_learn_all,
      is_lasting: number < lasting and is_carrying,
    }

    view.options(packed[number], guesses)
  })

  for number, edit option in options {
    if option.with_windows.take() is some(taking) { packed[number] = taking }
  }

  may_thin =
    can_learn_all or has_fringes or is_worth_thinning(packed, options, dictionary.renditions)
  for number, edit option in options {
    if option.with_more.take() is some(found) and (may_thin or not found.thins_lessons) {
      packed[number] = found.taking
    }
  }
}

// A strip with just its windows, and with other moves too, as far as each pays.
data Options { with_windows: PackedStrip?, with_more: Gainful? }

// A strip with moves, and about how many bytes they save.
data Gainful { taking: PackedStrip, gain: Int, thins_lessons: Bool }

simd fn View.options(self, without: PackedStrip, guesses: Scrolls) -> Options {
  discount = if without.waste > 0 { leftover_discount } else { 1 }
  least = min_worth * discount
  Marks { cost, worth, cells } = @marks(without)
  planned = planner.plan(@picture, @last, guesses, @strip, @busy, cost, least)
  useful = planned.filter(move => planner.worth_of(move.box, worth) >= least)
  var windows = planned.filter(move => @is_window(move, cost))
  var others =
    without_crumbs(useful, worth, cells, least).filter(move => not @is_window(move, cost))

  // A heavy strip is too slow to pack twice more, and a few bad moves hardly matter in it.
  if not windows.is_empty() and without.fixed_size(@dictionary) > @strip.area() / 16 {
    (windows, others) = (planner.in_order(windows + others), [])
  }

  var with_windows: PackedStrip? = none
  if not windows.is_empty() {
    taking = @pack(without, windows)
    if @saving(without, taking, discount).sum() > 0 { with_windows = taking }
  }

  // The other moves have to pay for themselves, as they would if the windows were blank.
  if others.is_empty() { return Options { with_windows, with_more: none } }
  before = with_windows else without
  taking = @pack(without, planner.in_order(before.moves + others))
  saving = @saving(before, taking, discount)
  var gain = saving.sum(), least_gain = 0
  if with_windows is none {
    on_cells = cell_bytes(without, self)
    saved = min(on_cells - cell_bytes(taking, self), others.sum(move => cells.count(move.box)))

    // A strip's first move may change what the dictionary learns and when it forgets, which a small
    // gain isn't worth.
    (gain, least_gain) = (saving.elsewhere + min(saving.on_cells, saved), on_cells / 8)
  }

  if gain <= least_gain { return Options { with_windows, with_more: none } }
  thins_lessons = 8 * taking.for_lessons.size < 7 * before.for_lessons.size
  Options { with_windows, with_more: Gainful { taking, gain, thins_lessons } }
}

// Taking a small window could leave the rare characters of a board to crowd out the common ones, if
// the dictionary can't hold them all.
inline fn View.is_window(self, move: Move, cost: Cover) -> Bool {
  is_window(move, @strip, cost, may_be_small: @can_learn_all or @has_fringes)
}

fn View.pack(self, without: PackedStrip, chosen: [Move]) -> PackedStrip {
  var taking = strip_packer.pack(@picture, @number, @dictionary, @has_fringes, :usual, chosen)
  taking.waste = waste_with_moves(without, taking, @has_fringes)
  taking
}

// In bytes of this screen. `elsewhere` is on the backdrop, less what the moves themselves add.
data Saving { on_cells: Int, elsewhere: Int }

fn Saving.sum(self) -> Int { @on_cells + @elsewhere }

fn View.saving(self, before: PackedStrip, after: PackedStrip, discount: Int) -> Saving {
  Saving {
    on_cells: before.likely_cell_size(@picture, @dictionary)
      - after.likely_cell_size(@picture, @dictionary),
    elsewhere: (before.backdrop_size - after.backdrop_size) / discount
      + @moves_size(before.moves)
      - @moves_size(after.moves),
  }
}

fn View.moves_size(self, chosen: [Move]) -> Int {
  if chosen.is_empty() { 0 } else { moves.write([(@strip, chosen)]).size }
}

// If the characters can't all be learned, the first get the room. Those that moves leave are the
// rare ones, which may then crowd out the common ones below. That may cost each copy this much,
// on this screen and the next together.
const crowding_cost = 4

fn is_worth_thinning(packed: [PackedStrip], options: [Options], renditions: Renditions) -> Bool {
  var seen = Set<u32>(), balance = 0
  for number, option in options {
    if option.with_more is some(found) and found.thins_lessons { balance += found.gain }
    cells: [Cell] = option.with_more?.taking.for_lessons else packed[number].for_lessons
    for cell in cells {
      if not seen.add(cell.hash) and renditions.could_hold(1, cell.box.area()) {
        balance -= crowding_cost
      }
    }
  }

  balance > 0
}

// A character may be missing from the dictionary or the layout, as after they forget. Taking it
// then only puts off coding it, and meanwhile every screen needs moves around it. So outside a
// window it's worth nothing, if there's room to remember it from now on. The dictionary has that if
// `can_learn_all`, and the layout has it too if the strip `is_lasting`.
data View {
  picture: Picture,
  last: Picture,
  number: Size,
  strip: Rect,
  dictionary: read Dictionary,
  has_fringes: Bool,
  busy: Cover,
  can_learn_all: Bool,
  is_lasting: Bool,
}

inline fn View.has_stayed(self, box: Rect) -> Bool {
  @picture.patch(box).has_same_pixels(@last.patch(box))
}

// Too little of a strip may show for its text to be seen, so this goes by the strip without moves.
// Cells that were dropped may leave some text on the backdrop too.
fn waste_with_moves(without: PackedStrip, taking: PackedStrip, has_fringes: Bool) -> Int {
  if without.waste > 0 { return taking.backdrop_size }
  if has_fringes { max(taking.backdrop_size - without.backdrop_size, 0) } else { 0 }
}

const min_average_worth = 48
const ample_worth = 1000

// Cells that are taken may be left out of the dictionary and the layout, and later screens can pay
// for that. So of the moves with one shift, those that only their cells pay for have to be worth a
// lot on average. Where many prices change they aren't, and then only those of ample worth are
// kept.
fn without_crumbs(planned: [Move], worth: Cover, cells: Cover, least: Int) -> List<Move> {
  var surplus = Map<Shift, Int>(), kept = List<Move>()
  is_crumb = planned.map(move => {
    of_cells = cells.count(move.box)
    if of_cells == 0 or worth.count(move.box) - of_cells >= least { return false }
    surplus.get_or_insert(move.shift, 0) += of_cells - min_average_worth
    of_cells < ample_worth
  })

  for i, move in planned {
    if not is_crumb[i] or (surplus.get(move.shift) is some(left) and left >= 0) { kept.push(move) }
  }

  kept
}

// Returns how many strips, from the top, have cells that the layout has room for.
fn strips_in_layout(packed: [PackedStrip], dictionary: Dictionary) -> Int {
  var places: Int = dictionary.layout.capacity()
  for number, strip in packed {
    count = strip.placements.size + strip.for_lessons.size
    if count / 2 >= places { return number }
    places -= count
  }

  packed.size
}

fn could_hold_all(packed: [PackedStrip], renditions: Renditions) -> Bool {
  var is_used = List.filled(renditions.size, false), hashes = Set<u32>(), area = 0
  for strip in packed {
    for placement in strip.placements { is_used[placement.rendition] = true }
    for cell in strip.for_lessons {
      if cell.rendition is some(number) {
        is_used[number] = true
      } else if hashes.add(cell.hash) {
        area += cell.box.area()
      }
    }
  }

  for number, is_on_screen in is_used {
    if is_on_screen {
      area += renditions.patch(number).width * renditions.patch(number).height
    }
  }

  renditions.could_hold(hashes.size + is_used.count(flag => flag), area)
}

// The lessons aren't written yet, so this is a low guess.
fn cell_bytes(packed: PackedStrip, view: View) -> Int {
  packed.bytes.size
    - packed.backdrop_size
    + lesson_worths(packed, view).sum(worth => worth else 0) / 2
}

const known_worth = 2

// Returns what taking each of a strip's lessons would save, or none if that only puts it off. An
// unfamiliar cell costs in proportion to its busy pixels, but its copies don't, if there's a
// dictionary at all. One that follows its neighbor just as it did the last time costs nothing.
fn lesson_worths(packed: PackedStrip, view: View) -> List<Int?> {
  var seen = Set<u32>()
  var next_steps = Map<u32, u32>(), before = (u32(0), 0)
  packed.for_lessons.map(cell => {
    step = mix(cell.hash, u32.wrap(cell.box.left - before.1))
    is_foreseen = replace(edit next_steps.get_or_insert(before.0, 0), step) == step
    before = (cell.hash, cell.box.right)
    is_copy = not seen.add(cell.hash) and view.dictionary.renditions.could_hold(1, cell.box.area())
    if is_copy and is_foreseen { return some(0) }
    if cell.rendition is not none {
      return if view.is_lasting and view.has_stayed(cell.box) { none } else { some(known_worth) }
    }

    if view.can_learn_all and looks_like_character(view.picture.patch(cell.box), cell.colors) {
      return none
    }

    some(if is_copy { known_worth } else { max(view.busy.count(cell.box), known_worth) })
  })
}

// Each has a bit for about each byte that taking a strip's pixels would save. A cell's are in its
// middle, and `cells` has only those. `cost` is like `worth`, but also has those that are put off.
data Marks { cost: Cover, worth: Cover, cells: Cover }

simd fn View.marks(self, packed: PackedStrip) -> Marks {
  var hidden = Cover.new(@strip), cells = Cover.new(@strip), put_off = List<Rect>()
  for i, placement in packed.placements {
    box = placement.box(@dictionary.renditions.patch(placement.rendition))
    hidden.add(box)
    if not @has_stayed(box) or (i >= packed.carried and not @is_lasting) {
      mark(edit cells, box, known_worth)
    } else if i >= packed.carried {
      put_off.push(box)
    }
  }

  worths = lesson_worths(packed, self)
  for i, cell in packed.for_lessons {
    hidden.add(cell.box)
    if worths[i] is some(count) {
      mark(edit cells, cell.box, count)
    } else {
      put_off.push(cell.box)
    }
  }

  worth = cells.joined(@busy, hidden)
  var cost = copy worth
  for box in put_off { mark(edit cost, box, known_worth) }
  Marks { cost, worth, cells }
}

inline fn mark(edit marks: Cover, box: Rect, count: Int) {
  if count == 0 { return }
  rows = max(count / box.width(), 1)
  top = box.top + (box.height() - rows) / 2
  marks.add(Rect { ..box, top, right: min(box.left + count, box.right), bottom: top + rows })
}
