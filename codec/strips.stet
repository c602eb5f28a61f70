// Packs and unpacks one strip of a screen. Strips only read the dictionary, so they can be spread
// over the cores.
//
// A strip's bytes are its backdrop, and then its cells: which of the last screen's are gone, those
// that replace them, and the others that the dictionary has renditions of. If all are gone and
// there are no others, that part is left out. Cells that the dictionary has to learn from are left
// for the lessons, and so are all the others of a strip that has changed a lot.
//
// Pixels that moves take from the last screen are hidden from the backdrop, as those of cells are.
//
// On a page, a strip begins with the size and bytes of its leftovers. If there are any, they take
// the backdrop's place.
import cursor { Cursor }
import ./backdrop
import ./carrier { Carrier, Carrying, gone }
import ./cells {
  Draft, code_count, code_gone, code_is_replaced, read_cell, read_opening, strip_slot_count,
}
import ./chooser { Chooser, Counts, Offer, lookalike }
import ./coder { Coder }
import ./color { Color }
import ./corrections { rounding_error, worst_error }
import ./cover { Cover }
import ./dictionary { Dictionary }
import ./entropy { Damaged }
import ./finder { Cell, Finder }
import ./fringes
import ./geometry { Rect, Side }
import ./heading { Opening, Trail, code_replacing }
import ./layout { Placement }
import ./leftovers
import ./lessons
import ./moves { Move, are_inside, still }
import ./nudges { can_nudge }
import ./picture { Picture }
import ./range_coder { Reader }
import ./renditions { Key, Renditions }
import ./scan { backdrop_behind, scan }
import ./sift { Sifting, looks_like_character }
import ./stamps { Stamps }
import ./turnover { Turnover }

// How a screen is cut into strips.
pub data Strips { width: Side, height: Side }

// A strip this large stays in a core's cache. Each learns its own odds, so smaller ones would
// compress less well.
const strip_pixels = 1 << 19

pub fn Strips.rows(self) -> Int { max(strip_pixels / max(@width, 1), 16) }

pub fn Strips.count(self) -> Size {
  if @width == 0 { 0 } else { @height.ceil_div(@rows()) }
}

pub fn Strips.screen(self) -> Rect { Rect { left: 0, top: 0, right: @width, bottom: @height } }

pub fn Strips.strip(self, number: Int) -> Rect {
  claim if 0 <= number < @count() {
    result.is_on_a_screen() and result.top < result.bottom and result.area() <= 1 << 20
  }

  Rect { ..@screen(), top: number * @rows(), bottom: min((number + 1) * @rows(), @height) }
}

// Visits the number of each strip that a box on the screen has rows in.
pub inline fn Strips.each_touched(self, box: Rect, visit: fn(Int)) {
  rows = u32(@rows())
  for number in u32(box.top) / rows..u32(box.bottom - 1) / rows + 1 { visit(number) }
}

// The packer's effort is limited in proportion to this. A small screen may take as long as a 4K
// one.
pub fn Strips.budgeted_area(self) -> Int { max(@width * @height, 3840 * 2160) }

// Each strip's part of that area.
fn Strips.share(self) -> Int { @budgeted_area() / @count() }

// A reader refuses more than one cell for this many pixels of that area, in the lessons or in a
// strip. It's part of the format, and about twice as many as the finder lifts.
pub const pixels_per_cell = 20

// How many pixels of lessons may be thrown away, to pack a screen again. The slowest lessons take
// half of the second, so there isn't time for more than a small part of them.
pub fn Strips.patience(self) -> Int { @budgeted_area() / 32 }

// A cell of a known mask in new colors, which is to become a rendition once the strips are done.
pub data Recolored { box: Rect, key: Key, hash: u32 }

// `checksum` is the CRC-32C of its pixels, and `placements` are its part of the next layout. If the
// screen has fringes, `waste` is how many bytes its backdrop spends on text, less what carrying
// cells has saved.
pub data PackedStrip {
  bytes: List<u8> = [],
  backdrop_size: Size = 0,
  checksum: u32,
  carried: Size = 0,
  turnover: Turnover = Turnover {},
  waste: Int = 0,
  needs_leftovers: Bool = false,  // Cells may be put back, and its backdrop doesn't have them.
  placements: List<Placement> = [],
  for_lessons: List<Cell> = [],
  recolored: List<Recolored> = [],
  moves: List<Move> = [],
  counts: Counts = Counts {},
}

// Each strip learns anew how often each mask comes up, and how far it is from the last. With more
// masks than this, that costs a new page too much, so all its cells are left for the lessons.
pub const few_masks = 32

// Noise takes more bytes than this for each pixel, and would be slow as leftovers. Text doesn't.
const noise_bytes = 2

// Where many prices change, some digits stay or are replaced by chance, and break up their words.
// So a busy strip is packed again with only whole words carried over, and the cheaper way is kept.
pub fn pack(
  picture: Picture,
  number: Size,
  dictionary: Dictionary,
  has_fringes: Bool = false,
  sifting: Sifting = :usual,
  moves: [Move] = [],
) -> PackedStrip {
  usual = pack_carrying(:cells, picture, number, dictionary, has_fringes, sifting, moves)
  if usual.carried == 0 or not usual.turnover.is_busy() { return usual }

  // Where the backdrop and the new characters take nearly all the bytes, they take the time too.
  if 16 * (usual.bytes.size - usual.backdrop_size) < usual.fixed_size(dictionary) { return usual }

  by_words = pack_carrying(:words, picture, number, dictionary, has_fringes, sifting, moves)
  if by_words.likely_size(picture, dictionary) < usual.likely_size(picture, dictionary) {
    by_words
  } else {
    usual
  }
}

// About what its backdrop and its unfamiliar cells take, however the others are coded.
pub fn PackedStrip.fixed_size(self, dictionary: Dictionary) -> Int {
  @backdrop_size + lessons.learning_size(@for_lessons, dictionary)
}

pub fn PackedStrip.likely_cell_size(self, picture: Picture, dictionary: Dictionary) -> Int {
  @likely_size(picture, dictionary) - @backdrop_size
}

fn PackedStrip.likely_size(self, picture: Picture, dictionary: Dictionary) -> Int {
  @bytes.size + lessons.likely_size(@for_lessons, picture, dictionary)
}

simd fn pack_carrying(
  carrying: Carrying,
  picture: Picture,
  number: Size,
  dictionary: Dictionary,
  has_fringes: Bool,
  sifting: Sifting,
  moves: [Move],
) -> PackedStrip {
  strips = Strips { width: picture.width, height: picture.height }
  strip = strips.strip(number)
  earlier = dictionary.layout.strip(number)

  unsearched = unsearched_boxes(moves, strip)
  taken: Cover? = if moves.is_empty() { none } else { cover_of(moves, strip) }

  // A cell can cost much less than a bit, so a reader refuses more of them than would fill the
  // strip.
  var finder = Finder.new(
    picture,
    dictionary.renditions,
    strip,
    strip.area(),
    strips.share(),
    sifting,
    taken,
    blanks: unsearched.filter(box => box.height() == strip.height()),
  )
  var carrier = Carrier.new(picture, dictionary.renditions, strip, earlier, has_fringes, carrying)
  (behind, cover, checksum) = scan(picture, strip, edit carrier, edit finder, unsearched)
  if carrying is :words { carrier.carry_words(edit finder.cells) }

  var packed = PackedStrip { checksum, needs_leftovers: sifting is :later, moves }
  var taken_count = 0
  if moves.is_empty() {
    behind.finish(edit packed.bytes)
  } else {
    (hidden, count) =
      leave_out_taken(moves, picture, strip, earlier, has_fringes, edit carrier, edit finder.cells)
    backdrop_behind(picture, strip, hidden).finish(edit packed.bytes)
    taken_count = count
  }

  packed.backdrop_size = packed.bytes.size
  carried = carrier.successors.count(successor => successor != gone)
  packed.carried = carried
  packed.turnover = Turnover.of(earlier, carrier.successors, finder.cells, dictionary.renditions)

  // Each cell that's carried over saves about a byte.
  if has_fringes
      and carried < packed.backdrop_size < noise_bytes * strip.area()
      and fringes.is_text_left(picture, strip, cover) {
    packed.waste = packed.backdrop_size - carried
  }

  // Each strip would learn anew which characters and colors are common, and the lessons do so once.
  is_for_lessons = carrying is :words
    or packed.turnover.is_busy()
    or packed.turnover.is_mostly_fresh()
    or (has_fringes and finder.cells.size > carried and dictionary.masks.size > few_masks)
  offers = if is_for_lessons {
    List<Offer?>.filled(finder.cells.size, none)
  } else {
    offers_for(finder.cells, carried, picture, strips, dictionary)
  }

  for i, cell in finder.cells {
    if offers[i] is none { packed.for_lessons.push(cell) }
  }

  if carried == 0 and packed.for_lessons.size == offers.size { return packed }
  var chooser = Chooser.new(:strip)
  packed.placements.reserve(earlier.size + offers.size)
  packed.write_carried(edit chooser, picture, strip, dictionary, earlier, carrier.successors)
  packed.counts.reused -= taken_count
  _ = code_count(edit chooser.writer, offers.size - packed.for_lessons.size)
  for i, cell in finder.cells {
    offer = chooser.vet(dictionary, picture, cell, offers[i] else continue)
    opening = chooser.open(cell, offer)
    packed.write_cell(edit chooser, picture, strip, dictionary, cell, opening, offer)
  }

  packed.bytes.append(chooser.writer.finish())
  packed
}

// A character that changed may have the same top rows as before, and has to be found from its top.
const searched_rows = 16

// Returns the large boxes that have stayed, which aren't searched for characters. Otherwise their
// text could run into that beside them, and spoil its outlines or use up the finder's effort.
fn unsearched_boxes(moves: [Move], strip: Rect) -> List<Rect> {
  moves
    .filter(move => move.shift == still and 16 * move.box.area() >= strip.area())
    .map(move => {
      margin = if move.box.bottom < strip.bottom { searched_rows } else { 0 }
      Rect { ..move.box, bottom: move.box.bottom - margin }
    })
    .filter(box => box.top < box.bottom)
}

simd fn cover_of(moves: [Move], strip: Rect) -> Cover {
  var cover = Cover.new(strip)
  for move in moves { cover.add(move.box) }
  cover
}

// Drops the cells that the moves make needless. Those that have stayed in place are still carried
// over, since that costs next to nothing and keeps them in the layout. Returns what the moves and
// the other cells hide, and how many characters are carried over although they're taken.
simd fn leave_out_taken(
  moves: [Move],
  picture: Picture,
  strip: Rect,
  earlier: [Placement],
  has_fringes: Bool,
  edit carrier: Carrier,
  edit found: List<Cell>,
) -> (Cover, Int) {
  taken = cover_of(moves, strip)
  scrolled = cover_of(moves.filter(move => move.shift != still), strip)
  carrier.give_up(scrolled)

  // A piece that the strip's top has cut off can't be followed if it scrolled, and later screens
  // wouldn't find it again among the cells that they carry over.
  found.retain(
    cell => (not has_fringes and cell.box.top == strip.top and scrolled.count(cell.box) > 0)
      or is_needed(cell, picture, taken)
  )

  var hidden = copy taken, taken_count = 0
  for cell in found { hidden.add(cell.box) }
  carrier.each_carried((i, box) => {
    if not taken.hides(box) {
      hidden.add(box)
    } else if box.top >= strip.top and carrier.successors[i] == earlier[i].rendition {
      taken_count += 1
    }
  })

  (hidden, taken_count)
}

// A character may differ only a little from the one that was there before, and is still to be
// recognized. But anything else that's mostly taken, such as a mark that a grid line has crossed,
// is cheaper as the few pixels that are left.
fn is_needed(cell: Cell, picture: Picture, taken: Cover) -> Bool {
  if taken.hides(cell.box) { return false }
  if cell.rendition is not none or 3 * taken.count(cell.box) < 2 * cell.box.area() { return true }
  looks_like_character(picture.patch(cell.box), cell.colors)
}

// With this for each pixel, a strip recolors at most a quarter of its share of the screen.
const recoloring_effort = 4

// Returns what's offered for each cell, or none if it's left for the lessons.
fn offers_for(
  found: [Cell],
  carried: Int,
  picture: Picture,
  strips: Strips,
  dictionary: Dictionary,
) -> List<Offer?> {
  // The lessons would pay a rendition's corrections just once, but they run on one core. So a strip
  // pays them itself for a few cells that have few copies, as when a flash fades through new
  // shades. Once that has taken its share of effort, it leaves the rest to the lessons.
  unfamiliar = found.count(cell => cell.rendition is none)
  may_recolor = strips.count() > 1
    and 0 < 2 * unfamiliar <= carried + found.size
    and 2 * Set.of(found.filter(cell => cell.rendition is none).map(cell => cell.hash)).size
      > unfamiliar

  var pixels = List<Color>(), last_ink = u32(0), effort = 0
  found.map(cell => {
    if cell.rendition is some(number) {
      last_ink = cell.colors.ink
      return some(Offer.of(dictionary, number))
    }

    if not may_recolor
        or effort > strips.share()
        or not dictionary.renditions.has_room(cell.box.area()) {
      return none
    }

    effort += recoloring_effort * cell.box.area()
    picture.patch(cell.box).read_colors(edit pixels)
    offer = try lookalike(dictionary, cell, pixels, last_ink, edit effort)
    last_ink = offer.key.colors.ink
    coverage = dictionary.masks.get(offer.key.mask).coverage
    if can_nudge(offer.key.colors, coverage, pixels) { return Offer { ..offer, is_nudged: true } }
    if worst_error(offer.key.colors, coverage, pixels) <= rounding_error { offer } else { none }
  })
}

simd fn PackedStrip.write_carried(
  edit self,
  edit chooser: Chooser,
  picture: Picture,
  strip: Rect,
  dictionary: Dictionary,
  earlier: [Placement],
  successors: [u32],
) {
  var is_gone = List.filled_by(earlier.size, i => successors[i] != earlier[i].rendition)
  var was_replaced = false
  code_gone(edit chooser.writer, edit is_gone)
  for i, placement in earlier {
    if not is_gone[i] {
      @placements.push(placement)
      @counts.reused += Int(placement.top >= strip.top)
      continue
    }

    was_replaced = code_is_replaced(edit chooser.writer, was_replaced, successors[i] != gone)
    if not was_replaced { continue }
    (renditions, number) = (dictionary.renditions, successors[i])
    box = placement.box(renditions.patch(number))
    cell = Cell { box, colors: renditions.key(number).colors, hash: 0, rendition: Int(number) }
    opening = code_replacing(
      edit chooser.writer,
      chooser.trail,
      box,
      renditions.key(placement.rendition),
      cell.colors.background,
    )
    @write_cell(
      edit chooser,
      picture,
      strip,
      dictionary,
      cell,
      opening,
      Offer.of(dictionary, number),
    )
  }
}

inline fn PackedStrip.write_cell(
  edit self,
  edit chooser: Chooser,
  picture: Picture,
  strip: Rect,
  dictionary: Dictionary,
  cell: Cell,
  opening: Opening,
  offer: Offer,
) {
  chooser.write(dictionary, picture, cell, opening, offer, _ => false)
  chooser.trail = chooser.trail.then(chooser.draft.heading)

  // A cell that crosses into another strip is in both, and is counted where its top is.
  share = Int(cell.box.top >= strip.top)
  if chooser.draft.heading.kind is :plain {
    @counts.plain += share
    return
  }

  @counts.reused += share
  if offer.rendition is some(number) {
    @placements.push(Placement.of(cell.box, number))
  } else {
    @recolored.push(Recolored { box: cell.box, key: offer.key, hash: cell.hash })
  }
}

// Fills in a strip's RGB bytes. Returns their checksum and the strip's cells, or
// none if the bytes are damaged. `taught` has the cells from the lessons, and `last` is the screen
// that the moves take from.
pub fn unpack(
  bytes: [u8],
  is_page: Bool,
  strips: Strips,
  number: Size,
  dictionary: Dictionary,
  taught: Stamps,
  edit rgb: [u8],
  taken: [Move] = [],
  last: [u8] = [],
) -> (u32, Stamps)? {
  proved require taken.is_empty() or last.size == 3 * strips.width * strips.height
  proved require are_inside(taken, strips.strip(number), strips.screen())
  proved require number < strips.count() and rgb.size == 3 * strips.strip(number).area()
  proved require dictionary.is_sound()
    and taught.is_drawable(dictionary.renditions.size)
    and taught.area < 1 << 32
  claim never panics
  claim terminates
  claim if result is some((_, stamps)) {
    stamps.is_drawable(dictionary.renditions.size) and stamps.fits(dictionary.masks)
  }

  strip = strips.strip(number)
  var input = cursor.new(bytes)
  source = Picture { width: strips.width, height: strips.height, rgb: last }
  var behind = read_backdrop(edit input, is_page, strip, taken, source, edit rgb) catch _ {
    return none
  }

  var stamps = if input.is_at_end() {
    Stamps {}
  } else {
    try read_cells(input.rest, strips, number, dictionary)
  }

  stamps.extend(taught)
  max_area = strip.area() + taught.area
  checksum = stamps.paint(
    edit behind,
    dictionary.renditions,
    strip,
    strips.height,
    max_area,
    edit rgb,
  ) catch _ {
    return none
  }

  (checksum, stamps)
}

// Leftovers go straight into `rgb`, and so does a backdrop that has moves drawn over it. Then the
// reader has nothing more to do.
fn read_backdrop(
  edit input: Cursor,
  is_page: Bool,
  strip: Rect,
  taken: [Move],
  last: Picture,
  edit rgb: [u8],
) -> backdrop.Reader fails Damaged | cursor.Error {
  proved require strip.is_on_a_screen() and strip.left == 0
  proved require 0 < strip.area() <= 1 << 20 and rgb.size == 3 * strip.area()
  proved require taken.is_empty() or last.rgb.size == 3 * last.width * last.height
  proved require are_inside(taken, strip, last.screen())
  claim never panics
  claim terminates
  claim if succeeds { result.width == strip.right }

  left: [u8] = if is_page { input.length_prefixed() } else { [] }
  if not left.is_empty() {
    moves.draw(taken, last, strip, edit rgb)
    if not leftovers.read(left, strip, edit rgb, taken) { fail Damaged {} }
    return backdrop.Reader.finished(strip.right, strip.height())
  }

  var behind = backdrop.Reader.new(edit input, strip.right, strip.height())
  if not taken.is_empty() {
    behind.read_to(strip.height(), edit rgb)
    moves.draw(taken, last, strip, edit rgb)
  }

  behind
}

simd fn read_cells(bytes: [u8], strips: Strips, number: Size, dictionary: Dictionary) -> Stamps? {
  proved require number < strips.count() and dictionary.is_sound()
  claim never panics
  claim terminates

  // Each cell takes memory, so those that replace none can't be more than the strip's part of the
  // lessons' limit.
  claim 20 * (read_cell.calls.size - dictionary.layout.strip(number).size)
    <= max(strips.width * strips.height, 3840 * 2160) / strips.count()
  claim if result is some(stamps) {
    stamps.is_drawable(dictionary.renditions.size) and stamps.fits(dictionary.masks)
  }

  (strip, earlier) = (strips.strip(number), dictionary.layout.strip(number))
  var reader = Reader.new(strip_slot_count, bytes), is_gone = List.filled(earlier.size, false)
  code_gone(edit reader, edit is_gone)

  var stamps = Stamps {}
  var trail = Trail {}
  var draft = Draft {}
  var was_replaced = false
  stamps.placements.reserve(earlier.size + earlier.size / 4)
  for i, placement in earlier {
    invariant read_cell.calls.size <= i
    invariant reader.has_slots(0, strip_slot_count)
      and trail.last.box.is_small()
      and stamps.area < 1 << 32
    invariant stamps.is_drawable(dictionary.renditions.size) and stamps.fits(dictionary.masks)

    if not is_gone[i] {
      stamps.placements.push(placement)
      continue
    }

    was_replaced = code_is_replaced(edit reader, was_replaced, false)
    if not was_replaced { continue }
    box = placement.box(dictionary.renditions.patch(placement.rendition))
    opening =
      code_replacing(edit reader, trail, box, dictionary.renditions.key(placement.rendition), 0)
    if not read_cell(edit reader, trail, opening, dictionary, strips.screen(), :strip, edit draft) {
      return none
    }

    stamps.add(draft)
    trail = trail.then(draft.heading)
    if stamps.area > strip.area() { return none }
  }

  count = code_count(edit reader, 0)
  if count > strips.share() / pixels_per_cell { return none }
  for done in 0..count {
    invariant read_cell.calls.size <= earlier.size + done
    invariant reader.has_slots(0, strip_slot_count)
      and trail.last.box.is_small()
      and stamps.area < 1 << 32
    invariant stamps.is_drawable(dictionary.renditions.size) and stamps.fits(dictionary.masks)

    opening = read_opening(edit reader, trail)
    if not read_cell(edit reader, trail, opening, dictionary, strips.screen(), :strip, edit draft) {
      return none
    }

    stamps.add(draft)
    trail = trail.then(draft.heading)
    if stamps.area > strip.area() { return none }
  }

  if reader.is_finished() { stamps } else { none }
}
