// Decides what each strip takes from the last screen. A strip is first packed without moves, which
// shows where its bytes go. It's then packed with some, and keeps them only if they pay. This only
// makes choices.
import parallel
import ./cover { Cover }
import ./dictionary { Dictionary }
import ./finder { Cell }
import ./geometry { Rect }
import ./moves
import ./picture { Picture }
import ./planner
import ./scrolls
import ./strips { PackedStrip, Strips }

// A move takes about five bytes, and what's beside it has to be coded with less to go on.
const min_worth = 12

// Text that's left on a page's backdrop ends up this many times cheaper, or less.
const leftover_discount = 8

// `packed` has each strip without moves.
pub fn take_what_pays(
  picture: Picture,
  last: Picture,
  dictionary: Dictionary,
  has_fringes: Bool,
  edit packed: [PackedStrip],
) {
  cut = Strips { width: picture.width, height: picture.height }
  guesses = scrolls.find(picture, last)
  parallel.each_index(packed.size, number => {
    edit without = packed[number]
    strip = cut.strip(number)
    discount = if without.waste > 0 { leftover_discount } else { 1 }
    busy = planner.busy_pixels(picture, strip)
    worth = worth_of(without, picture, last, strip, dictionary, busy)
    chosen = planner.plan(picture, last, guesses, strip, busy, worth, min_worth * discount)
    if chosen.is_empty() { return }

    var taking = strips.pack(picture, number, dictionary, has_fringes, :usual, chosen)
    taking.waste = if without.waste > 0 { taking.backdrop_size } else { 0 }
    saved = (without.backdrop_size - taking.backdrop_size) / discount
      + cell_bytes(without)
      - cell_bytes(taking)
    if saved > moves.write([(strip, chosen[..])]).size { without = taking }
  })
}

// The lessons aren't written yet, so this is a low guess.
fn cell_bytes(packed: PackedStrip) -> Int {
  packed.bytes.size - packed.backdrop_size + packed.for_lessons.sum(cell => cell_worth(cell)) / 2
}

const known_worth = 2

fn cell_worth(cell: Cell) -> Int {
  if cell.rendition is none { cell.box.width() } else { known_worth }
}

// Returns a bit for about each byte of a strip: one for each busy pixel of its backdrop, and a few
// in the middle row of each cell, unless it was carried over as it was.
simd fn worth_of(
  packed: PackedStrip,
  picture: Picture,
  last: Picture,
  strip: Rect,
  dictionary: Dictionary,
  busy: Cover,
) -> Cover {
  var hidden = Cover.new(strip), worth = Cover.new(strip)
  for i, placement in packed.placements {
    box = placement.box(dictionary.renditions.patch(placement.rendition))
    hidden.add(box)
    if i >= packed.carried or not picture.patch(box).has_same_pixels(last.patch(box)) {
      worth.add(middle_row(box, known_worth))
    }
  }

  for cell in packed.for_lessons {
    hidden.add(cell.box)
    worth.add(middle_row(cell.box, cell_worth(cell)))
  }

  for block in 0..picture.width.ceil_div(64) {
    for y in strip.top..strip.bottom {
      worth.set_word(
        block,
        y,
        worth.word(block, y) | (busy.word(block, y) & ~hidden.word(block, y)),
      )
    }
  }

  worth
}

inline fn middle_row(box: Rect, width: Int) -> Rect {
  top = (box.top + box.bottom) / 2
  Rect { ..box, top, right: min(box.left + width, box.right), bottom: top + 1 }
}
