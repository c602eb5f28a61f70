// Packs one strip of a screen, in the form that strip_reader.stet describes. Cells that the
// dictionary has to learn from are left for the lessons, and so are all the others of a strip that
// has changed a lot.
import ./backdrop
import ./carrier { Carrier, Carrying, gone }
import ./chooser { Counts, Offer, lookalike }
import ./color { Color }
import ./corrections { rounding_error, worst_error }
import ./cover { Cover }
import ./dictionary { Dictionary }
import ./estimates { size_by_trial, size_without_familiar_cells }
import ./finder { Cell, Finder }
import ./fringes
import ./geometry { Rect }
import ./layout { Placement }
import ./moves { Move, still }
import ./nudges { can_nudge }
import ./picture { Picture }
import ./renditions { Key }
import ./scan { backdrop_behind, scan }
import ./sift { Sifting, looks_like_character }
import ./strip_writer
import ./strips { Strips }
import ./turnover { Turnover }
import ./windows

// A cell of a known mask in new colors, which is to become a rendition once the strips are done.
pub data Recolored { box: Rect, key: Key, hash: u32 }

// `checksum` is the CRC-32C of its pixels, and `placements` are its part of the next layout. If the
// screen has fringes, `waste` is how many bytes its backdrop spends on text, less what carrying
// cells has saved.
pub data PackedStrip {
  bytes: List<u8> = [],
  backdrop_size: Size = 0,
  checksum: u32,
  carried: Size = 0,
  turnover: Turnover = Turnover {},
  waste: Int = 0,
  needs_leftovers: Bool = false,  // Cells may be put back, and its backdrop doesn't have them.
  placements: List<Placement> = [],
  for_lessons: List<Cell> = [],
  recolored: List<Recolored> = [],
  moves: List<Move> = [],
  counts: Counts = Counts {},
}

// All that's fixed while a strip is packed. `earlier` has the last screen's cells in it.
data Job {
  picture: Picture,
  cut: Strips,
  strip: Rect,
  dictionary: read Dictionary,
  earlier: [Placement],
  has_fringes: Bool,
  sifting: Sifting,
  moves: [Move],
}

// Where many prices change, some digits stay or are replaced by chance, and break up their words.
// So a busy strip is packed again with only whole words carried over, and the cheaper way is kept.
pub fn pack(
  picture: Picture,
  number: Size,
  dictionary: Dictionary,
  has_fringes: Bool = false,
  sifting: Sifting = :usual,
  moves: [Move] = [],
) -> PackedStrip {
  cut = Strips { width: picture.width, height: picture.height }
  (strip, earlier) = (cut.strip(number), dictionary.layout.strip(number))
  job = Job { picture, cut, strip, dictionary, earlier, has_fringes, sifting, moves }
  usual = job.pack(:cells)
  if usual.carried == 0 or not usual.turnover.is_busy() { return usual }

  // Where the backdrop and the new characters take nearly all the bytes, they take the time too.
  cells_size = usual.bytes.size - usual.backdrop_size
  if 16 * cells_size < size_without_familiar_cells(usual, dictionary) { return usual }

  by_words = job.pack(:words)
  is_smaller =
    size_by_trial(by_words, picture, dictionary) < size_by_trial(usual, picture, dictionary)
  if is_smaller { by_words } else { usual }
}

// Goes through the steps below, in their order.
simd fn Job.pack(self, carrying: Carrying) -> PackedStrip {
  var lifted = @lift(carrying)
  taken_count = if @moves.is_empty() { 0 } else { @leave_out_taken(edit lifted) }
  (successors, found) = (lifted.carrier.successors[..], lifted.found[..])
  var packed = PackedStrip {
    checksum: lifted.checksum,
    carried: successors.count(successor => successor != gone),
    turnover: Turnover.of(@earlier, successors, found, @dictionary.renditions),
    needs_leftovers: @sifting is :later,
    moves: @moves,
  }

  lifted.behind.finish(edit packed.bytes)
  packed.backdrop_size = packed.bytes.size
  packed.waste = @waste(packed, lifted.cover)

  offers = if @leaves_all_for_lessons(packed, found, carrying) {
    List<Offer?>.filled(found.size, none)
  } else {
    @offers_for(found, packed.carried)
  }

  for i, cell in found {
    if offers[i] is none { packed.for_lessons.push(cell) }
  }

  if packed.carried > 0 or packed.for_lessons.size < found.size {
    strip_writer.write(
      edit packed,
      @picture,
      @strip,
      @dictionary,
      @earlier,
      successors,
      found,
      offers,
    )
    packed.counts.reused -= taken_count
  }

  packed
}

// `found` has the cells that aren't carried over, and `behind` is the backdrop. `cover` is what the
// scan hid, and `checksum` is of the strip's pixels.
data Lifted {
  carrier: Carrier,
  found: List<Cell>,
  behind: backdrop.Writer,
  cover: Cover,
  checksum: u32,
}

inline fn Job.lift(self, carrying: Carrying) -> Lifted {
  unsearched = windows.unsearched(@moves, @strip)
  taken: Cover? = if @moves.is_empty() { none } else { cover_of(@moves, @strip) }

  // A cell can cost much less than a bit, so a reader refuses more of them than would fill the
  // strip.
  var finder = Finder.new(
    @picture,
    @dictionary.renditions,
    @strip,
    @strip.area(),
    @cut.share(),
    @sifting,
    taken,
    unsearched,
  )
  var carrier =
    Carrier.new(@picture, @dictionary.renditions, @strip, @earlier, @has_fringes, carrying)
  (behind, cover, checksum) = scan(@picture, @strip, edit carrier, edit finder, unsearched)
  if carrying is :words { carrier.carry_words(edit finder.cells) }
  Lifted { carrier, found: take finder.cells, behind, cover, checksum }
}

simd fn cover_of(moves: [Move], strip: Rect) -> Cover {
  var cover = Cover.new(strip)
  for move in moves { cover.add(move.box) }
  cover
}

// Drops the cells that the moves make needless, and codes the backdrop again behind the moves.
// Cells that have stayed in place are still carried over, since that costs next to nothing and
// keeps them in the layout. Returns how many characters are carried over although they're taken.
simd fn Job.leave_out_taken(self, edit lifted: Lifted) -> Int {
  taken = cover_of(@moves, @strip)
  scrolled = cover_of(@moves.filter(move => move.shift != still), @strip)
  lifted.carrier.give_up(scrolled)

  // A piece that the strip's top has cut off can't be followed if it scrolled, and later screens
  // wouldn't find it again among the cells that they carry over.
  lifted.found.retain(
    cell => (not @has_fringes and cell.box.top == @strip.top and scrolled.count(cell.box) > 0)
      or is_needed(cell, @picture, taken)
  )

  var hidden = copy taken, taken_count = 0
  for cell in lifted.found { hidden.add(cell.box) }
  lifted.carrier.each_carried((i, box) => {
    if not taken.hides(box) {
      hidden.add(box)
    } else if box.top >= @strip.top and lifted.carrier.successors[i] == @earlier[i].rendition {
      taken_count += 1
    }
  })

  lifted.behind = backdrop_behind(@picture, @strip, hidden)
  taken_count
}

// A character may differ only a little from the one that was there before, and is still to be
// recognized. But anything else that's mostly taken, such as a mark that a grid line has crossed,
// is cheaper as the few pixels that are left.
fn is_needed(cell: Cell, picture: Picture, taken: Cover) -> Bool {
  if taken.hides(cell.box) { return false }
  if cell.rendition is not none or 3 * taken.count(cell.box) < 2 * cell.box.area() { return true }
  looks_like_character(picture.patch(cell.box), cell.colors)
}

// Noise takes more bytes than this for each pixel, and would be slow as leftovers. Text doesn't.
const noise_bytes = 2

// Each cell that's carried over saves about a byte.
inline fn Job.waste(self, packed: PackedStrip, cover: Cover) -> Int {
  has_text_left = @has_fringes
    and packed.carried < packed.backdrop_size < noise_bytes * @strip.area()
    and fringes.is_text_left(@picture, @strip, cover)
  if has_text_left { packed.backdrop_size - packed.carried } else { 0 }
}

// Each strip learns anew how often each mask comes up, and how far it is from the last. With more
// masks than this, that costs a new page too much, so all its cells are left for the lessons.
pub const few_masks = 32

// Each strip would learn anew which characters and colors are common, and the lessons do so once.
fn Job.leaves_all_for_lessons(
  self,
  packed: PackedStrip,
  found: [Cell],
  carrying: Carrying,
) -> Bool {
  carrying is :words
    or packed.turnover.is_busy()
    or packed.turnover.is_mostly_fresh()
    or (@has_fringes and found.size > packed.carried and @dictionary.masks.size > few_masks)
}

// With this for each pixel, a strip recolors at most a quarter of its share of the screen.
const recoloring_effort = 4

// Returns what's offered for each cell, or none if it's left for the lessons.
fn Job.offers_for(self, found: [Cell], carried: Int) -> List<Offer?> {
  // The lessons would pay a rendition's corrections just once, but they run on one core. So a strip
  // pays them itself for a few cells that have few copies, as when a flash fades through new
  // shades. Once that has taken its share of effort, it leaves the rest to the lessons.
  unfamiliar = found.count(cell => cell.rendition is none)
  may_recolor = @cut.count() > 1
    and 0 < 2 * unfamiliar <= carried + found.size
    and 2 * Set.of(found.filter(cell => cell.rendition is none).map(cell => cell.hash)).size
      > unfamiliar

  var pixels = List<Color>(), last_ink = u32(0), effort = 0
  found.map(cell => {
    if cell.rendition is some(number) {
      last_ink = cell.colors.ink
      return some(Offer.of(@dictionary, number))
    }

    if not may_recolor
        or effort > @cut.share()
        or not @dictionary.renditions.has_room(cell.box.area()) {
      return none
    }

    effort += recoloring_effort * cell.box.area()
    @picture.patch(cell.box).read_colors(edit pixels)
    offer = try lookalike(@dictionary, cell, pixels, last_ink, edit effort)
    last_ink = offer.key.colors.ink
    coverage = @dictionary.masks.get(offer.key.mask).coverage
    if can_nudge(offer.key.colors, coverage, pixels) { return Offer { ..offer, is_nudged: true } }
    if worst_error(offer.key.colors, coverage, pixels) <= rounding_error { offer } else { none }
  })
}
