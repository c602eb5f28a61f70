// Packs one strip of a screen, in the form that strip_reader.stet describes. Cells that the
// dictionary has to learn from are left for the lessons, and so are all the others of a strip that
// has changed a lot.
import ./carrier { Carrier, Carrying, gone }
import ./cells { code_count, code_gone, code_is_replaced }
import ./chooser { Chooser, Counts, Offer, lookalike }
import ./color { Color }
import ./corrections { rounding_error, worst_error }
import ./cover { Cover }
import ./dictionary { Dictionary }
import ./finder { Cell, Finder }
import ./fringes
import ./geometry { Rect }
import ./heading { Opening, code_replacing }
import ./layout { Placement }
import ./lessons
import ./moves { Move, still }
import ./nudges { can_nudge }
import ./picture { Picture }
import ./renditions { Key }
import ./scan { backdrop_behind, scan }
import ./sift { Sifting, looks_like_character }
import ./strips { Strips }
import ./turnover { Turnover }

// A cell of a known mask in new colors, which is to become a rendition once the strips are done.
pub data Recolored { box: Rect, key: Key, hash: u32 }

// `checksum` is the CRC-32C of its pixels, and `placements` are its part of the next layout. If the
// screen has fringes, `waste` is how many bytes its backdrop spends on text, less what carrying
// cells has saved.
pub data PackedStrip {
  bytes: List<u8> = [],
  backdrop_size: Size = 0,
  checksum: u32,
  carried: Size = 0,
  turnover: Turnover = Turnover {},
  waste: Int = 0,
  needs_leftovers: Bool = false,  // Cells may be put back, and its backdrop doesn't have them.
  placements: List<Placement> = [],
  for_lessons: List<Cell> = [],
  recolored: List<Recolored> = [],
  moves: List<Move> = [],
  counts: Counts = Counts {},
}

// Each strip learns anew how often each mask comes up, and how far it is from the last. With more
// masks than this, that costs a new page too much, so all its cells are left for the lessons.
pub const few_masks = 32

// Noise takes more bytes than this for each pixel, and would be slow as leftovers. Text doesn't.
const noise_bytes = 2

// Where many prices change, some digits stay or are replaced by chance, and break up their words.
// So a busy strip is packed again with only whole words carried over, and the cheaper way is kept.
pub fn pack(
  picture: Picture,
  number: Size,
  dictionary: Dictionary,
  has_fringes: Bool = false,
  sifting: Sifting = :usual,
  moves: [Move] = [],
) -> PackedStrip {
  usual = pack_carrying(:cells, picture, number, dictionary, has_fringes, sifting, moves)
  if usual.carried == 0 or not usual.turnover.is_busy() { return usual }

  // Where the backdrop and the new characters take nearly all the bytes, they take the time too.
  if 16 * (usual.bytes.size - usual.backdrop_size) < usual.fixed_size(dictionary) { return usual }

  by_words = pack_carrying(:words, picture, number, dictionary, has_fringes, sifting, moves)
  if by_words.likely_size(picture, dictionary) < usual.likely_size(picture, dictionary) {
    by_words
  } else {
    usual
  }
}

// About what its backdrop and its unfamiliar cells take, however the others are coded.
pub fn PackedStrip.fixed_size(self, dictionary: Dictionary) -> Int {
  @backdrop_size + lessons.learning_size(@for_lessons, dictionary)
}

pub fn PackedStrip.likely_cell_size(self, picture: Picture, dictionary: Dictionary) -> Int {
  @likely_size(picture, dictionary) - @backdrop_size
}

fn PackedStrip.likely_size(self, picture: Picture, dictionary: Dictionary) -> Int {
  @bytes.size + lessons.likely_size(@for_lessons, picture, dictionary)
}

simd fn pack_carrying(
  carrying: Carrying,
  picture: Picture,
  number: Size,
  dictionary: Dictionary,
  has_fringes: Bool,
  sifting: Sifting,
  moves: [Move],
) -> PackedStrip {
  cut = Strips { width: picture.width, height: picture.height }
  strip = cut.strip(number)
  earlier = dictionary.layout.strip(number)

  unsearched = unsearched_boxes(moves, strip)
  taken: Cover? = if moves.is_empty() { none } else { cover_of(moves, strip) }

  // A cell can cost much less than a bit, so a reader refuses more of them than would fill the
  // strip.
  var finder = Finder.new(
    picture,
    dictionary.renditions,
    strip,
    strip.area(),
    cut.share(),
    sifting,
    taken,
    blanks: unsearched.filter(box => box.height() == strip.height()),
  )
  var carrier = Carrier.new(picture, dictionary.renditions, strip, earlier, has_fringes, carrying)
  (behind, cover, checksum) = scan(picture, strip, edit carrier, edit finder, unsearched)
  if carrying is :words { carrier.carry_words(edit finder.cells) }

  var packed = PackedStrip { checksum, needs_leftovers: sifting is :later, moves }
  var taken_count = 0
  if moves.is_empty() {
    behind.finish(edit packed.bytes)
  } else {
    (hidden, count) =
      leave_out_taken(moves, picture, strip, earlier, has_fringes, edit carrier, edit finder.cells)
    backdrop_behind(picture, strip, hidden).finish(edit packed.bytes)
    taken_count = count
  }

  packed.backdrop_size = packed.bytes.size
  carried = carrier.successors.count(successor => successor != gone)
  packed.carried = carried
  packed.turnover = Turnover.of(earlier, carrier.successors, finder.cells, dictionary.renditions)

  // Each cell that's carried over saves about a byte.
  if has_fringes
      and carried < packed.backdrop_size < noise_bytes * strip.area()
      and fringes.is_text_left(picture, strip, cover) {
    packed.waste = packed.backdrop_size - carried
  }

  // Each strip would learn anew which characters and colors are common, and the lessons do so once.
  is_for_lessons = carrying is :words
    or packed.turnover.is_busy()
    or packed.turnover.is_mostly_fresh()
    or (has_fringes and finder.cells.size > carried and dictionary.masks.size > few_masks)
  offers = if is_for_lessons {
    List<Offer?>.filled(finder.cells.size, none)
  } else {
    offers_for(finder.cells, carried, picture, cut, dictionary)
  }

  for i, cell in finder.cells {
    if offers[i] is none { packed.for_lessons.push(cell) }
  }

  if carried == 0 and packed.for_lessons.size == offers.size { return packed }
  var chooser = Chooser.new(:strip)
  packed.placements.reserve(earlier.size + offers.size)
  packed.write_carried(edit chooser, picture, strip, dictionary, earlier, carrier.successors)
  packed.counts.reused -= taken_count
  _ = code_count(edit chooser.writer, offers.size - packed.for_lessons.size)
  for i, cell in finder.cells {
    offer = chooser.vet(dictionary, picture, cell, offers[i] else continue)
    opening = chooser.open(cell, offer)
    packed.write_cell(edit chooser, picture, strip, dictionary, cell, opening, offer)
  }

  packed.bytes.append(chooser.writer.finish())
  packed
}

// A character that changed may have the same top rows as before, and has to be found from its top.
const searched_rows = 16

// Returns the large boxes that have stayed, which aren't searched for characters. Otherwise their
// text could run into that beside them, and spoil its outlines or use up the finder's effort.
fn unsearched_boxes(moves: [Move], strip: Rect) -> List<Rect> {
  moves
    .filter(move => move.shift == still and 16 * move.box.area() >= strip.area())
    .map(move => {
      margin = if move.box.bottom < strip.bottom { searched_rows } else { 0 }
      Rect { ..move.box, bottom: move.box.bottom - margin }
    })
    .filter(box => box.top < box.bottom)
}

simd fn cover_of(moves: [Move], strip: Rect) -> Cover {
  var cover = Cover.new(strip)
  for move in moves { cover.add(move.box) }
  cover
}

// Drops the cells that the moves make needless. Those that have stayed in place are still carried
// over, since that costs next to nothing and keeps them in the layout. Returns what the moves and
// the other cells hide, and how many characters are carried over although they're taken.
simd fn leave_out_taken(
  moves: [Move],
  picture: Picture,
  strip: Rect,
  earlier: [Placement],
  has_fringes: Bool,
  edit carrier: Carrier,
  edit found: List<Cell>,
) -> (Cover, Int) {
  taken = cover_of(moves, strip)
  scrolled = cover_of(moves.filter(move => move.shift != still), strip)
  carrier.give_up(scrolled)

  // A piece that the strip's top has cut off can't be followed if it scrolled, and later screens
  // wouldn't find it again among the cells that they carry over.
  found.retain(
    cell => (not has_fringes and cell.box.top == strip.top and scrolled.count(cell.box) > 0)
      or is_needed(cell, picture, taken)
  )

  var hidden = copy taken, taken_count = 0
  for cell in found { hidden.add(cell.box) }
  carrier.each_carried((i, box) => {
    if not taken.hides(box) {
      hidden.add(box)
    } else if box.top >= strip.top and carrier.successors[i] == earlier[i].rendition {
      taken_count += 1
    }
  })

  (hidden, taken_count)
}

// A character may differ only a little from the one that was there before, and is still to be
// recognized. But anything else that's mostly taken, such as a mark that a grid line has crossed,
// is cheaper as the few pixels that are left.
fn is_needed(cell: Cell, picture: Picture, taken: Cover) -> Bool {
  if taken.hides(cell.box) { return false }
  if cell.rendition is not none or 3 * taken.count(cell.box) < 2 * cell.box.area() { return true }
  looks_like_character(picture.patch(cell.box), cell.colors)
}

// With this for each pixel, a strip recolors at most a quarter of its share of the screen.
const recoloring_effort = 4

// Returns what's offered for each cell, or none if it's left for the lessons.
fn offers_for(
  found: [Cell],
  carried: Int,
  picture: Picture,
  cut: Strips,
  dictionary: Dictionary,
) -> List<Offer?> {
  // The lessons would pay a rendition's corrections just once, but they run on one core. So a strip
  // pays them itself for a few cells that have few copies, as when a flash fades through new
  // shades. Once that has taken its share of effort, it leaves the rest to the lessons.
  unfamiliar = found.count(cell => cell.rendition is none)
  may_recolor = cut.count() > 1
    and 0 < 2 * unfamiliar <= carried + found.size
    and 2 * Set.of(found.filter(cell => cell.rendition is none).map(cell => cell.hash)).size
      > unfamiliar

  var pixels = List<Color>(), last_ink = u32(0), effort = 0
  found.map(cell => {
    if cell.rendition is some(number) {
      last_ink = cell.colors.ink
      return some(Offer.of(dictionary, number))
    }

    if not may_recolor
        or effort > cut.share()
        or not dictionary.renditions.has_room(cell.box.area()) {
      return none
    }

    effort += recoloring_effort * cell.box.area()
    picture.patch(cell.box).read_colors(edit pixels)
    offer = try lookalike(dictionary, cell, pixels, last_ink, edit effort)
    last_ink = offer.key.colors.ink
    coverage = dictionary.masks.get(offer.key.mask).coverage
    if can_nudge(offer.key.colors, coverage, pixels) { return Offer { ..offer, is_nudged: true } }
    if worst_error(offer.key.colors, coverage, pixels) <= rounding_error { offer } else { none }
  })
}

simd fn PackedStrip.write_carried(
  edit self,
  edit chooser: Chooser,
  picture: Picture,
  strip: Rect,
  dictionary: Dictionary,
  earlier: [Placement],
  successors: [u32],
) {
  var is_gone = List.filled_by(earlier.size, i => successors[i] != earlier[i].rendition)
  var was_replaced = false
  code_gone(edit chooser.writer, edit is_gone)
  for i, placement in earlier {
    if not is_gone[i] {
      @placements.push(placement)
      @counts.reused += Int(placement.top >= strip.top)
      continue
    }

    was_replaced = code_is_replaced(edit chooser.writer, was_replaced, successors[i] != gone)
    if not was_replaced { continue }
    (renditions, number) = (dictionary.renditions, successors[i])
    box = placement.box(renditions.patch(number))
    cell = Cell { box, colors: renditions.key(number).colors, hash: 0, rendition: Int(number) }
    opening = code_replacing(
      edit chooser.writer,
      chooser.trail,
      box,
      renditions.key(placement.rendition),
      cell.colors.background,
    )
    @write_cell(
      edit chooser,
      picture,
      strip,
      dictionary,
      cell,
      opening,
      Offer.of(dictionary, number),
    )
  }
}

inline fn PackedStrip.write_cell(
  edit self,
  edit chooser: Chooser,
  picture: Picture,
  strip: Rect,
  dictionary: Dictionary,
  cell: Cell,
  opening: Opening,
  offer: Offer,
) {
  chooser.write(dictionary, picture, cell, opening, offer, _ => false)
  chooser.trail = chooser.trail.then(chooser.draft.heading)

  // A cell that crosses into another strip is in both, and is counted where its top is.
  share = Int(cell.box.top >= strip.top)
  if chooser.draft.heading.kind is :plain {
    @counts.plain += share
    return
  }

  @counts.reused += share
  if offer.rendition is some(number) {
    @placements.push(Placement.of(cell.box, number))
  } else {
    @recolored.push(Recolored { box: cell.box, key: offer.key, hash: cell.hash })
  }
}
