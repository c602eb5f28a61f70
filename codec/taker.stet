// Decides what each strip takes from the last screen. A strip is first packed without moves, which
// shows where its bytes go. It's then packed with its still windows, and then with other moves too,
// and keeps each only if they pay. This only makes choices.
import parallel
import ./cover { Cover }
import ./dictionary { Dictionary }
import ./estimates { size_by_trial, size_without_familiar_cells }
import ./finder { Cell }
import ./geometry { Rect }
import ./moves { Move, Shift, still }
import ./picture { Picture }
import ./planner
import ./renditions { Renditions }
import ./scrolls { Scrolls }
import ./strip_packer { PackedStrip }
import ./strips { Strips }
import ./windows { is_window }
import ./worth { Appraiser, Marks }

// `packed` has each strip without moves.
pub fn take_what_pays(
  picture: Picture,
  last: Picture,
  dictionary: Dictionary,
  has_fringes: Bool,
  edit packed: [PackedStrip],
) {
  cut = Strips { width: picture.width, height: picture.height }
  guesses = scrolls.find(picture, last)
  can_learn_all = could_hold_all(packed, dictionary.renditions)
  lasting = if can_learn_all { strips_in_layout(packed, dictionary) } else { 0 }
  var options = parallel.filled_by(packed.size, number => {
    strip = cut.strip(number)

    // While text with fringes keeps changing it carries nothing over, so it can't use the layout.
    is_carrying = not has_fringes or packed[number].carried > 0
    view = View {
      picture,
      last,
      number,
      strip,
      dictionary,
      has_fringes,
      without: packed[number],
      appraiser: Appraiser {
        picture,
        last,
        strip,
        dictionary,
        busy: planner.busy_pixels(picture, strip),
        can_learn_all,
        is_lasting: number < lasting and is_carrying,
      },
    }

    view.options(guesses)
  })

  for number, edit option in options {
    if option.with_windows.take() is some(taking) { packed[number] = taking }
  }

  may_thin =
    can_learn_all or has_fringes or is_worth_thinning(packed, options, dictionary.renditions)
  for number, edit option in options {
    if option.with_others.take() is some(found) and (may_thin or not found.thins_lessons) {
      packed[number] = found.taking
    }
  }
}

// One strip, and how it was packed `without` moves.
data View {
  picture: Picture,
  last: Picture,
  number: Size,
  strip: Rect,
  dictionary: read Dictionary,
  has_fringes: Bool,
  without: read PackedStrip,
  appraiser: Appraiser,
}

// A strip with just its windows, and with other moves too, as far as each pays.
data Options { with_windows: PackedStrip?, with_others: Gainful? }

// A strip with moves, and about how many bytes they save.
data Gainful { taking: PackedStrip, gain: Int, thins_lessons: Bool }

simd fn View.options(self, guesses: Scrolls) -> Options {
  marks = @appraiser.marks(@without)
  (windows, others) = @propose(guesses, marks)
  with_windows = @try_windows(windows)
  with_others = @try_others(others, with_windows else @without, marks.cell_worth)
  Options { with_windows, with_others }
}

// A move takes about five bytes, and what's beside it has to be coded with less to go on.
const min_move_bytes = 12

// Text that's left on a page's backdrop ends up this many times cheaper, or less.
const leftover_discount = 8

fn View.discount(self) -> Int {
  if @without.waste > 0 { leftover_discount } else { 1 }
}

// A strip is heavy if it takes more than a byte for this many pixels.
const heavy_pixels_per_byte = 16

// Returns the moves for the first try, and those to add for the second. A window goes by what it
// costs on this screen, but any other move has to be worth its bytes for good.
inline fn View.propose(self, guesses: Scrolls, marks: Marks) -> (List<Move>, List<Move>) {
  least = min_move_bytes * @discount()
  planned = planner.plan(@picture, @last, guesses, @strip, @appraiser.busy, marks.cost, least)
  useful = planned.filter(move => planner.bytes_in(move.box, marks.worth) >= least)
  windows = planned.filter(move => @is_window(move, marks.cost))
  others = without_crumbs(useful, marks, least).filter(move => not @is_window(move, marks.cost))

  // A heavy strip is too slow to pack twice more, and a few bad moves hardly matter in it.
  if not windows.is_empty() and @is_heavy() { return (planner.in_order(windows + others), []) }
  (windows, others)
}

fn View.is_heavy(self) -> Bool {
  size_without_familiar_cells(@without, @dictionary) > @strip.area() / heavy_pixels_per_byte
}

// Taking a small window could leave the rare characters of a board to crowd out the common ones, if
// the dictionary can't hold them all.
inline fn View.is_window(self, move: Move, cost: Cover) -> Bool {
  is_window(move, @strip, cost, may_be_small: @appraiser.can_learn_all or @has_fringes)
}

fn View.try_windows(self, windows: [Move]) -> PackedStrip? {
  if windows.is_empty() { return none }
  taking = @pack(windows)
  if @saving(@without, taking).sum() > 0 { taking } else { none }
}

// A strip's first move may change what the dictionary learns and when it forgets, which a small
// gain isn't worth. So it has to save more than one part in this many of what the cells are worth.
const first_move_share = 8

// Moves thin a strip's lessons if they take away more than one cell in this many.
const thinning_share = 8

// The other moves have to pay for themselves, as they would if the windows were blank. `before` is
// the strip with its windows, if those paid.
simd fn View.try_others(self, others: [Move], before: PackedStrip, cell_worth: Cover) -> Gainful? {
  if others.is_empty() { return none }
  taking = @pack(planner.in_order(before.moves + others))
  var saving = @saving(before, taking), least_gain = 0
  if before.moves.is_empty() {
    // The cells count for no more than what they're worth, in all or under these moves.
    worth = @appraiser.worth_of_cells(before)
    worth_taken =
      min(worth - @appraiser.worth_of_cells(taking), others.sum(move => cell_worth.count(move.box)))
    saving.on_cells = min(saving.on_cells, worth_taken)
    least_gain = worth / first_move_share
  }

  if saving.sum() <= least_gain { return none }
  lessons_taken = before.for_lessons.size - taking.for_lessons.size
  thins_lessons = thinning_share * lessons_taken > before.for_lessons.size
  Gainful { taking, gain: saving.sum(), thins_lessons }
}

fn View.pack(self, chosen: [Move]) -> PackedStrip {
  var taking = strip_packer.pack(@picture, @number, @dictionary, @has_fringes, :usual, chosen)
  taking.waste = @waste_with_moves(taking)
  taking
}

// Too little of a strip may show for its text to be seen, so this goes by the strip without moves.
// Cells that were dropped may leave some text on the backdrop too.
fn View.waste_with_moves(self, taking: PackedStrip) -> Int {
  if @without.waste > 0 { return taking.backdrop_size }
  if @has_fringes { max(taking.backdrop_size - @without.backdrop_size, 0) } else { 0 }
}

// In bytes of this screen. `elsewhere` is on the backdrop, less what the moves themselves add.
data Saving { on_cells: Int, elsewhere: Int }

fn Saving.sum(self) -> Int { @on_cells + @elsewhere }

fn View.saving(self, before: PackedStrip, after: PackedStrip) -> Saving {
  on_backdrop = before.backdrop_size - after.backdrop_size
  in_all =
    size_by_trial(before, @picture, @dictionary) - size_by_trial(after, @picture, @dictionary)
  Saving {
    on_cells: in_all - on_backdrop,
    elsewhere: on_backdrop / @discount() + @moves_size(before.moves) - @moves_size(after.moves),
  }
}

fn View.moves_size(self, chosen: [Move]) -> Int {
  if chosen.is_empty() { 0 } else { moves.write([(@strip, chosen)]).size }
}

// If the characters can't all be learned, the first get the room. Those that moves leave are the
// rare ones, which may then crowd out the common ones below. That may cost each copy this much,
// on this screen and the next together.
const crowding_cost = 4

fn is_worth_thinning(packed: [PackedStrip], options: [Options], renditions: Renditions) -> Bool {
  var seen = Set<u32>(), balance = 0
  for number, option in options {
    if option.with_others is some(found) and found.thins_lessons { balance += found.gain }
    cells: [Cell] = option.with_others?.taking.for_lessons else packed[number].for_lessons
    for cell in cells {
      if not seen.add(cell.hash) and renditions.could_hold(1, cell.box.area()) {
        balance -= crowding_cost
      }
    }
  }

  balance > 0
}

const min_average_worth = 48
const ample_worth = 1000

// Cells that are taken may be left out of the dictionary and the layout, and later screens can pay
// for that. So of the moves with one shift, those that only their cells pay for have to be worth a
// lot on average. Where many prices change they aren't, and then only those of ample worth are
// kept.
fn without_crumbs(planned: [Move], marks: Marks, least: Int) -> List<Move> {
  var surplus = Map<Shift, Int>(), kept = List<Move>()
  is_crumb = planned.map(move => {
    of_cells = marks.cell_worth.count(move.box)
    if of_cells == 0 or marks.worth.count(move.box) - of_cells >= least { return false }
    surplus.get_or_insert(move.shift, 0) += of_cells - min_average_worth
    of_cells < ample_worth
  })

  for i, move in planned {
    if not is_crumb[i] or (surplus.get(move.shift) is some(left) and left >= 0) { kept.push(move) }
  }

  kept
}

// Returns how many strips, from the top, have cells that the layout has room for.
fn strips_in_layout(packed: [PackedStrip], dictionary: Dictionary) -> Int {
  var places: Int = dictionary.layout.capacity()
  for number, strip in packed {
    count = strip.placements.size + strip.for_lessons.size
    if count / 2 >= places { return number }
    places -= count
  }

  packed.size
}

fn could_hold_all(packed: [PackedStrip], renditions: Renditions) -> Bool {
  var is_used = List.filled(renditions.size, false), hashes = Set<u32>(), area = 0
  for strip in packed {
    for placement in strip.placements { is_used[placement.rendition] = true }
    for cell in strip.for_lessons {
      if cell.rendition is some(number) {
        is_used[number] = true
      } else if hashes.add(cell.hash) {
        area += cell.box.area()
      }
    }
  }

  for number, is_on_screen in is_used {
    if is_on_screen {
      area += renditions.patch(number).width * renditions.patch(number).height
    }
  }

  renditions.could_hold(hashes.size + is_used.count(flag => flag), area)
}
