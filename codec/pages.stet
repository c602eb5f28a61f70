// Decides whether a screen is packed as a *page*, and puts a page's strips into their form.
//
// A page is a kind of packet, for text whose letters run together. Fringes are only a sign of one,
// and are all that's known while the strips are packed. So code that runs before the verdict is
// told `has_fringes`, and `is_page` always means the packet's real kind.
import cursor
import parallel
import ./dictionary { Dictionary }
import ./geometry { Rect }
import ./leftovers { Hole }
import ./numbers
import ./picture { Picture }
import ./renditions { Renditions }
import ./strip_packer { PackedStrip, few_masks }
import ./strips { Strips }

// A page may take a tenth and 10,000 bytes more than in the first format. About half of that may be
// wasted on the backdrops, so that a board of prices needn't spend time on a few stray letters.
pub const spare_bytes = 6000

// What the verdict needs to know, and the finished strips don't show.
pub type Signs { has_fringes: Bool, was_a_board: Bool = false }

pub fn Signs.new(has_fringes: Bool) -> Signs { Signs { has_fringes } }

// What moves leave of a page may look like a board, but it's still cheaper as a page.
pub fn Signs.note_before_moves(edit self, packed: [PackedStrip]) {
  @was_a_board = @has_fringes and is_a_board(packed)
}

// This is the one place that decides. `packed` has the strips as the lessons will get them.
pub fn is_page(signs: Signs, packed: [PackedStrip], dictionary: Dictionary) -> Bool {
  // Only a page can have leftovers.
  if packed.any(strip => strip.needs_leftovers) { return true }

  if signs.has_fringes {
    has_moves = packed.any(strip => not strip.moves.is_empty())
    is_board = if has_moves { signs.was_a_board } else { is_a_board(packed) }
    if not is_board { return true }
  }

  needs_high_odds(packed, dictionary)
}

// Packing a page is slower, and a board of prices can do without it. It leaves little text behind,
// and either most cells have stayed in the parts that changed, or it has few different ones.
fn is_a_board(packed: [PackedStrip]) -> Bool {
  if packed.sum(strip => strip.waste) > spare_bytes { return false }

  stayed = packed.sum(strip => strip.turnover.kept + strip.turnover.recolored)
  if stayed > packed.sum(strip => strip.for_lessons.size) { return true }

  var hashes = Set<u32>()
  packed.all(
    strip => strip.for_lessons.all(cell => not hashes.add(cell.hash) or hashes.size <= few_masks)
  )
}

// High mask numbers have no odds until there has been a page, and take about two bytes each. A
// still window may have used up the low ones. So the next screen that has little to learn becomes a
// page, with fringes or without.
fn needs_high_odds(packed: [PackedStrip], dictionary: Dictionary) -> Bool {
  if dictionary.has_pages or dictionary.masks.size <= numbers.learned_count { return false }
  cells = packed.flat_map(strip => strip.for_lessons)
  8 * Set.of(cells.filter(cell => cell.rendition is none).map(cell => cell.hash)).size <= cells.size
}

// Moves may bring a strip's waste under the usual slack, and yet leave it larger than its leftovers
// would have been without them.
const slack_with_moves = 32

// Puts the strips' bytes into the form that a page has. That's done after the lessons, since those
// may have the strips packed again, and leftovers are too slow to write twice.
pub fn finish(
  picture: Picture,
  edit packed: [PackedStrip],
  renditions: Renditions,
  lessons_size: Size,
) {
  cut = Strips { width: picture.width, height: picture.height }
  usual_slack = (lessons_size / 20 + spare_bytes) / cut.count()
  parallel.each_index(packed.size, number => {
    slack = if packed[number].moves.is_empty() { usual_slack } else { slack_with_moves }
    finish_strip(edit packed[number], picture, cut.strip(number), renditions, slack)
  })
}

// Leftovers take the backdrop's place if it wastes more than `slack`, and they're smaller.
fn finish_strip(
  edit packed: PackedStrip,
  picture: Picture,
  strip: Rect,
  renditions: Renditions,
  slack: Int,
) {
  var left: List<u8> = if packed.needs_leftovers or packed.waste > slack {
    leftovers.write(picture, strip, holes(packed, renditions), packed.moves)
  } else {
    []
  }

  if not packed.needs_leftovers and left.size >= packed.backdrop_size { left.clear() }

  var bytes = List<u8>()
  cursor.put_length_prefixed(edit bytes, left)
  bytes.extend(
    if left.is_empty() { packed.bytes[..] } else { packed.bytes[packed.backdrop_size..] }
  )
  packed.bytes = bytes
}

fn holes(packed: PackedStrip, renditions: Renditions) -> List<Hole> {
  placed = packed.placements.map(placement => Hole {
    box: placement.box(renditions.patch(placement.rendition)),
    background: renditions.key(placement.rendition).colors.background,
  })

  placed
    + packed.for_lessons.map(cell => Hole { box: cell.box, background: cell.colors.background })
}
