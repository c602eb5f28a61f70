// Decides what each strip takes from the last screen. A strip is first packed without moves, which
// shows where its bytes go. It's then packed with its still windows, and then with other moves too,
// and keeps each only if they pay. This only makes choices.
import parallel
import ./cover { Cover }
import ./dictionary { Dictionary }
import ./estimates { size_by_trial, size_without_familiar_cells }
import ./finder { Cell }
import ./geometry { Rect }
import ./moves { Move, Shift, still }
import ./picture { Picture }
import ./planner
import ./renditions { Renditions }
import ./scrolls { Scrolls }
import ./strip_packer { PackedStrip }
import ./strips { Strips }
import ./windows { is_window }
import ./worth { Appraiser, Marks }

// A move takes about five bytes, and what's beside it has to be coded with less to go on.
const min_worth = 12

// Text that's left on a page's backdrop ends up this many times cheaper, or less.
const leftover_discount = 8

// `packed` has each strip without moves.
pub fn take_what_pays(
  picture: Picture,
  last: Picture,
  dictionary: Dictionary,
  has_fringes: Bool,
  edit packed: [PackedStrip],
) {
  cut = Strips { width: picture.width, height: picture.height }
  guesses = scrolls.find(picture, last)
  can_learn_all = could_hold_all(packed, dictionary.renditions)
  lasting = if can_learn_all { strips_in_layout(packed, dictionary) } else { 0 }
  var options = parallel.filled_by(packed.size, number => {
    strip = cut.strip(number)

    // While text with fringes keeps changing it carries nothing over, so it can't use the layout.
    is_carrying = not has_fringes or packed[number].carried > 0
    view = View {
      picture,
      last,
      number,
      strip,
      dictionary,
      has_fringes,
      appraiser: Appraiser {
        picture,
        last,
        strip,
        dictionary,
        busy: planner.busy_pixels(picture, strip),
        can_learn_all,
        is_lasting: number < lasting and is_carrying,
      },
    }

    view.options(packed[number], guesses)
  })

  for number, edit option in options {
    if option.with_windows.take() is some(taking) { packed[number] = taking }
  }

  may_thin =
    can_learn_all or has_fringes or is_worth_thinning(packed, options, dictionary.renditions)
  for number, edit option in options {
    if option.with_more.take() is some(found) and (may_thin or not found.thins_lessons) {
      packed[number] = found.taking
    }
  }
}

// A strip with just its windows, and with other moves too, as far as each pays.
data Options { with_windows: PackedStrip?, with_more: Gainful? }

// A strip with moves, and about how many bytes they save.
data Gainful { taking: PackedStrip, gain: Int, thins_lessons: Bool }

simd fn View.options(self, without: PackedStrip, guesses: Scrolls) -> Options {
  discount = if without.waste > 0 { leftover_discount } else { 1 }
  least = min_worth * discount
  Marks { cost, worth, cell_worth: cells } = @appraiser.marks(without)
  planned = planner.plan(@picture, @last, guesses, @strip, @appraiser.busy, cost, least)
  useful = planned.filter(move => planner.worth_of(move.box, worth) >= least)
  var windows = planned.filter(move => @is_window(move, cost))
  var others =
    without_crumbs(useful, worth, cells, least).filter(move => not @is_window(move, cost))

  // A heavy strip is too slow to pack twice more, and a few bad moves hardly matter in it.
  if not windows.is_empty()
      and size_without_familiar_cells(without, @dictionary) > @strip.area() / 16 {
    (windows, others) = (planner.in_order(windows + others), [])
  }

  var with_windows: PackedStrip? = none
  if not windows.is_empty() {
    taking = @pack(without, windows)
    if @saving(without, taking, discount).sum() > 0 { with_windows = taking }
  }

  // The other moves have to pay for themselves, as they would if the windows were blank.
  if others.is_empty() { return Options { with_windows, with_more: none } }
  before = with_windows else without
  taking = @pack(without, planner.in_order(before.moves + others))
  saving = @saving(before, taking, discount)
  var gain = saving.sum(), least_gain = 0
  if with_windows is none {
    on_cells = @appraiser.worth_of_cells(without)
    saved =
      min(on_cells - @appraiser.worth_of_cells(taking), others.sum(move => cells.count(move.box)))

    // A strip's first move may change what the dictionary learns and when it forgets, which a small
    // gain isn't worth.
    (gain, least_gain) = (saving.elsewhere + min(saving.on_cells, saved), on_cells / 8)
  }

  if gain <= least_gain { return Options { with_windows, with_more: none } }
  thins_lessons = 8 * taking.for_lessons.size < 7 * before.for_lessons.size
  Options { with_windows, with_more: Gainful { taking, gain, thins_lessons } }
}

// Taking a small window could leave the rare characters of a board to crowd out the common ones, if
// the dictionary can't hold them all.
inline fn View.is_window(self, move: Move, cost: Cover) -> Bool {
  is_window(move, @strip, cost, may_be_small: @appraiser.can_learn_all or @has_fringes)
}

fn View.pack(self, without: PackedStrip, chosen: [Move]) -> PackedStrip {
  var taking = strip_packer.pack(@picture, @number, @dictionary, @has_fringes, :usual, chosen)
  taking.waste = waste_with_moves(without, taking, @has_fringes)
  taking
}

// In bytes of this screen. `elsewhere` is on the backdrop, less what the moves themselves add.
data Saving { on_cells: Int, elsewhere: Int }

fn Saving.sum(self) -> Int { @on_cells + @elsewhere }

fn View.saving(self, before: PackedStrip, after: PackedStrip, discount: Int) -> Saving {
  on_backdrop = before.backdrop_size - after.backdrop_size
  in_all =
    size_by_trial(before, @picture, @dictionary) - size_by_trial(after, @picture, @dictionary)
  Saving {
    on_cells: in_all - on_backdrop,
    elsewhere: on_backdrop / discount + @moves_size(before.moves) - @moves_size(after.moves),
  }
}

fn View.moves_size(self, chosen: [Move]) -> Int {
  if chosen.is_empty() { 0 } else { moves.write([(@strip, chosen)]).size }
}

// If the characters can't all be learned, the first get the room. Those that moves leave are the
// rare ones, which may then crowd out the common ones below. That may cost each copy this much,
// on this screen and the next together.
const crowding_cost = 4

fn is_worth_thinning(packed: [PackedStrip], options: [Options], renditions: Renditions) -> Bool {
  var seen = Set<u32>(), balance = 0
  for number, option in options {
    if option.with_more is some(found) and found.thins_lessons { balance += found.gain }
    cells: [Cell] = option.with_more?.taking.for_lessons else packed[number].for_lessons
    for cell in cells {
      if not seen.add(cell.hash) and renditions.could_hold(1, cell.box.area()) {
        balance -= crowding_cost
      }
    }
  }

  balance > 0
}

data View {
  picture: Picture,
  last: Picture,
  number: Size,
  strip: Rect,
  dictionary: read Dictionary,
  has_fringes: Bool,
  appraiser: Appraiser,
}

// Too little of a strip may show for its text to be seen, so this goes by the strip without moves.
// Cells that were dropped may leave some text on the backdrop too.
fn waste_with_moves(without: PackedStrip, taking: PackedStrip, has_fringes: Bool) -> Int {
  if without.waste > 0 { return taking.backdrop_size }
  if has_fringes { max(taking.backdrop_size - without.backdrop_size, 0) } else { 0 }
}

const min_average_worth = 48
const ample_worth = 1000

// Cells that are taken may be left out of the dictionary and the layout, and later screens can pay
// for that. So of the moves with one shift, those that only their cells pay for have to be worth a
// lot on average. Where many prices change they aren't, and then only those of ample worth are
// kept.
fn without_crumbs(planned: [Move], worth: Cover, cells: Cover, least: Int) -> List<Move> {
  var surplus = Map<Shift, Int>(), kept = List<Move>()
  is_crumb = planned.map(move => {
    of_cells = cells.count(move.box)
    if of_cells == 0 or worth.count(move.box) - of_cells >= least { return false }
    surplus.get_or_insert(move.shift, 0) += of_cells - min_average_worth
    of_cells < ample_worth
  })

  for i, move in planned {
    if not is_crumb[i] or (surplus.get(move.shift) is some(left) and left >= 0) { kept.push(move) }
  }

  kept
}

// Returns how many strips, from the top, have cells that the layout has room for.
fn strips_in_layout(packed: [PackedStrip], dictionary: Dictionary) -> Int {
  var places: Int = dictionary.layout.capacity()
  for number, strip in packed {
    count = strip.placements.size + strip.for_lessons.size
    if count / 2 >= places { return number }
    places -= count
  }

  packed.size
}

fn could_hold_all(packed: [PackedStrip], renditions: Renditions) -> Bool {
  var is_used = List.filled(renditions.size, false), hashes = Set<u32>(), area = 0
  for strip in packed {
    for placement in strip.placements { is_used[placement.rendition] = true }
    for cell in strip.for_lessons {
      if cell.rendition is some(number) {
        is_used[number] = true
      } else if hashes.add(cell.hash) {
        area += cell.box.area()
      }
    }
  }

  for number, is_on_screen in is_used {
    if is_on_screen {
      area += renditions.patch(number).width * renditions.patch(number).height
    }
  }

  renditions.could_hold(hashes.size + is_used.count(flag => flag), area)
}
