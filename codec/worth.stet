// Guesses what a strip's pixels are *worth*: how many bytes taking them from the last screen would
// save for good. This only makes choices.
//
// That can be less than they *cost* on this screen. A character may be missing from the dictionary
// or the layout, as after they forget. Taking it then only puts off coding it, and meanwhile every
// screen needs moves around it. So it's worth nothing, if there's room to remember it from now on.
import ./color { mix }
import ./cover { Cover }
import ./dictionary { Dictionary }
import ./geometry { Rect }
import ./picture { Picture }
import ./sift { looks_like_character }
import ./strip_packer { PackedStrip }

pub data Appraiser {
  picture: Picture,
  last: Picture,
  strip: Rect,
  dictionary: read Dictionary,
  busy: Cover,
  can_learn_all: Bool,  // The dictionary has room for all of the screen's characters.
  is_lasting: Bool,     // The layout will carry this strip's over to the next screen too.
}

// What a familiar cell costs, in bytes.
const familiar_cost = 2

// Each has a bit for about each byte, and a cell's bits are in its middle. `cell_worth` is the part
// of `worth` that isn't the backdrop's.
pub data Marks { cost: Cover, worth: Cover, cell_worth: Cover }

// Shows where in the strip its cost and its worth are.
pub simd fn Appraiser.marks(self, packed: PackedStrip) -> Marks {
  var hidden = Cover.new(@strip), cell_worth = Cover.new(@strip), put_off = List<Rect>()
  for i, placement in packed.placements {
    box = placement.box(@dictionary.renditions.patch(placement.rendition))
    hidden.add(box)
    if not @has_stayed(box) or (i >= packed.carried and not @is_lasting) {
      mark(edit cell_worth, box, familiar_cost)
    } else if i >= packed.carried {
      put_off.push(box)
    }
  }

  worths = @worth_of_each_lesson(packed)
  for i, cell in packed.for_lessons {
    hidden.add(cell.box)
    if worths[i] is some(count) {
      mark(edit cell_worth, cell.box, count)
    } else {
      put_off.push(cell.box)
    }
  }

  worth = cell_worth.joined(@busy, hidden)
  var cost = copy worth
  for box in put_off { mark(edit cost, box, familiar_cost) }
  Marks { cost, worth, cell_worth }
}

inline fn mark(edit marks: Cover, box: Rect, count: Int) {
  if count == 0 { return }
  rows = max(count / box.width(), 1)
  top = box.top + (box.height() - rows) / 2
  marks.add(Rect { ..box, top, right: min(box.left + count, box.right), bottom: top + rows })
}

// What all of a strip's cells are worth. The lessons aren't written yet, so this is a low guess.
pub fn Appraiser.worth_of_cells(self, packed: PackedStrip) -> Int {
  of_lessons = @worth_of_each_lesson(packed).sum(worth => worth else 0)
  packed.bytes.size - packed.backdrop_size + of_lessons / 2
}

// It's none if taking the cell only puts it off. An unfamiliar cell costs in proportion to its busy
// pixels, but its copies don't, if there's a dictionary at all. One that follows its neighbor just
// as it did the last time costs nothing.
fn Appraiser.worth_of_each_lesson(self, packed: PackedStrip) -> List<Int?> {
  var seen = Set<u32>()
  var next_steps = Map<u32, u32>(), before = (u32(0), 0)
  packed.for_lessons.map(cell => {
    step = mix(cell.hash, u32.wrap(cell.box.left - before.1))
    is_foreseen = replace(edit next_steps.get_or_insert(before.0, 0), step) == step
    before = (cell.hash, cell.box.right)
    is_copy = not seen.add(cell.hash) and @dictionary.renditions.could_hold(1, cell.box.area())
    if is_copy and is_foreseen { return some(0) }
    if cell.rendition is not none {
      return if @is_lasting and @has_stayed(cell.box) { none } else { some(familiar_cost) }
    }

    if @can_learn_all and looks_like_character(@picture.patch(cell.box), cell.colors) {
      return none
    }

    some(if is_copy { familiar_cost } else { max(@busy.count(cell.box), familiar_cost) })
  })
}

inline fn Appraiser.has_stayed(self, box: Rect) -> Bool {
  @picture.patch(box).has_same_pixels(@last.patch(box))
}
