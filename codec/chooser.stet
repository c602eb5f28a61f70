// Decides how to write each cell, and writes it.
import ./blend { Colors }
import ./cells { Draft, Section, code_cell }
import ./color { Color }
import ./dictionary { Dictionary }
import ./finder { Cell }
import ./geometry { Rect }
import ./heading { Heading, Opening, Trail, code_opening, size_bytes }
import ./matcher
import ./nudges
import ./picture { Picture }
import ./range_coder { Length, Writer }
import ./renditions { Key }
import ./sift { is_blend }

// How many cells were written in each way.
pub data Counts { reused: Size = 0, learned: Size = 0, plain: Size = 0 }

pub fn Counts.plus(self, more: Counts) -> Counts {
  Counts {
    reused: @reused + more.reused,
    learned: @learned + more.learned,
    plain: @plain + more.plain,
  }
}

// After each cell, `draft` says how it was written, and the caller moves the trail on. `effort` is
// about how many decisions have gone into weighing offers, apart from those that were reused, with
// its searches counted in the same units.
pub data Chooser {
  section: Section,
  writer: Writer,
  trail: Trail = Trail {},
  draft: Draft = Draft {},
  effort: Int = 0,
}

pub fn Chooser.new(section: Section) -> Chooser {
  Chooser { section, writer: Writer.new(section.slot_count) }
}

// A known mask, in colors that it may already have a rendition in.
pub data Offer { key: Key, rendition: Int?, is_nudged: Bool = false }

pub inline fn Offer.of(dictionary: Dictionary, rendition: Int) -> Offer {
  Offer { key: dictionary.renditions.key(rendition), rendition }
}

// A rendition with the cell's very pixels may have another background, as a solid dot's can. That
// has to be coded before the mask, so it's weighed here. If it costs too much, then the mask is
// offered on the cell's own background.
pub inline fn Chooser.vet(
  edit self,
  dictionary: Dictionary,
  picture: Picture,
  cell: Cell,
  offer: Offer,
) -> Offer {
  background = cell.colors.background
  if offer.key.colors.background == background or @beats_plain(dictionary, picture, cell, offer) {
    return offer
  }

  key = Key { ..offer.key, colors: Colors { ..offer.key.colors, background } }
  if dictionary.renditions.find(key) is some(number)
      and dictionary.renditions.patch(number).has_same_pixels(picture.patch(cell.box)) {
    Offer { key, rendition: number }
  } else {
    Offer { key, rendition: none }
  }
}

// Whether a rendition is shorter than the plain pixels, when each has its own opening.
fn Chooser.beats_plain(
  edit self,
  dictionary: Dictionary,
  picture: Picture,
  cell: Cell,
  offer: Offer,
) -> Bool {
  @draft.heading = Heading { kind: :known(offer.key.mask), box: cell.box, colors: offer.key.colors }
  @draft.rendition = offer.rendition
  length = @whole_length(dictionary, picture, none)

  @draft_plain(picture, cell)
  length.is_less_than(@whole_length(dictionary, picture, length))
}

// Returns the length that the draft and its opening lead to, or a shorter one that's over the
// budget.
fn Chooser.whole_length(
  edit self,
  dictionary: Dictionary,
  picture: Picture,
  budget: Length?,
) -> Length {
  @writer.length_after(budget, (edit trial) => {
    opening = code_opening(edit trial, @trail, @draft.heading.box, @draft.heading.colors.background)
    write_draft(edit trial, @section, @trail, opening, dictionary, picture, edit @draft)
    @effort += trial.trial_effort()
  })
}

inline fn Chooser.draft_plain(edit self, picture: Picture, cell: Cell) {
  picture.patch(cell.box).read_colors(edit @draft.pixels)
  @draft.heading = Heading { kind: :plain, box: cell.box, colors: cell.colors }
  @draft.rendition = none
}

// An offer of a rendition has to have been vetted.
pub inline fn Chooser.open(edit self, cell: Cell, offer: Offer?) -> Opening {
  code_opening(
    edit @writer,
    @trail,
    cell.box,
    offer?.key.colors.background else cell.colors.background,
  )
}

// Returns the offer of a mask that looks like the cell, whose colors are `pixels`. The search adds
// to `effort`. No ink fits a cell that isn't a blend, so `keeps_ink` leaves it its own.
pub fn lookalike(
  dictionary: Dictionary,
  cell: Cell,
  pixels: [Color],
  last_ink: Color,
  edit effort: Int,
  keeps_ink: Bool = false,
) -> Offer? {
  background = cell.colors.background
  number =
    try matcher.closest_mask(dictionary.masks, cell.box.width(), background, pixels, edit effort)
  coverage = dictionary.masks.get(number).coverage
  ink = if keeps_ink {
    cell.colors.ink
  } else {
    matcher.ink_for(coverage, background, pixels, [last_ink, cell.colors.ink])
  }

  key = Key { mask: u32(number), colors: Colors { background, ink } }

  // If the mask has come out otherwise in these colors, then this is another character.
  if dictionary.renditions.find(key) is none { Offer { key, rendition: none } } else { none }
}

// Writes a cell as the mask that's offered, if that costs less than its plain pixels. Otherwise
// it's written as a new mask if `may_learn` agrees, which is told whether the cell has to have
// copies to be worth one.
pub inline fn Chooser.write(
  edit self,
  dictionary: Dictionary,
  picture: Picture,
  cell: Cell,
  opening: Opening,
  offer: Offer?,
  may_learn: fn(Bool) -> Bool,
) {
  require offer is none or offer?.key.colors.background == opening.background

  if offer is some(offered) {
    // After a mask that fits badly, a second one would be paid back only by this cell's copies.
    is_written = @write_shorter(dictionary, picture, cell, opening, offered, () => {
      offered.rendition is none and may_learn(true)
    })

    if is_written { return }
  }

  picture.patch(cell.box).read_colors(edit @draft.pixels)
  is_new = offer is not none or may_learn(not is_blend(cell.colors, @draft.pixels))
  if is_new {
    @draft.coverage = @draft.pixels.map(pixel => cell.colors.unblend(pixel))
  }

  @draft.heading = Heading {
    kind: if is_new { :new } else { :plain },
    box: cell.box,
    colors: cell.colors,
  }

  @draft.rendition = none
  write_draft(edit @writer, @section, @trail, opening, dictionary, picture, edit @draft)
}

// Writes the offer if that's shorter than the plain pixels, and otherwise those, unless the cell
// `gets_own_mask`. Then it writes neither, and returns false. Both are really written to weigh
// them, and the plain pixels only until they've lost.
fn Chooser.write_shorter(
  edit self,
  dictionary: Dictionary,
  picture: Picture,
  cell: Cell,
  opening: Opening,
  offer: Offer,
  gets_own_mask: fn() -> Bool,
) -> Bool {
  var floor = @first_floor()
  if offer.rendition is none {
    coverage = dictionary.masks.get(offer.key.mask).coverage
    guess = floor.plus_bytes(
      if offer.is_nudged { nudges.size_for(coverage) + 2 } else { coverage.size / 4 }
    )
    floor = @plain_length(dictionary, picture, cell, opening, guess, _ => false)
  }

  loop {
    @draft.heading = Heading {
      kind: :known(offer.key.mask),
      box: cell.box,
      colors: offer.key.colors,
    }

    (@draft.rendition, @draft.is_nudged) = (offer.rendition, offer.is_nudged)
    length = @writer.keep_if_below(floor, (edit trial) => {
      write_draft(edit trial, @section, @trail, opening, dictionary, picture, edit @draft)
      if not trial.length().is_less_than(floor) { @effort += trial.trial_effort() }
    })

    if length.is_less_than(floor) { return true }
    var is_kept = false
    floor = @plain_length(dictionary, picture, cell, opening, length, plain => {
      is_kept = not length.is_less_than(plain) and not gets_own_mask()
      is_kept
    })

    if not length.is_less_than(floor) { return is_kept }
  }
}

// This is less than the plain pixels' length, by `shortcut_is_safe`, and usually more than an
// offer's.
inline fn Chooser.first_floor(self) -> Length { @writer.length().plus_bytes(size_bytes) }

// Returns the length that the plain pixels lead to, or a shorter one that's over the budget.
// They're taken back unless `is_kept` accepts it.
fn Chooser.plain_length(
  edit self,
  dictionary: Dictionary,
  picture: Picture,
  cell: Cell,
  opening: Opening,
  budget: Length,
  is_kept: fn(Length) -> Bool,
) -> Length {
  @draft_plain(picture, cell)
  @writer.try_out(budget, (edit trial) => {
    write_draft(edit trial, @section, @trail, opening, dictionary, picture, edit @draft)
    @effort += trial.trial_effort()
  }, is_kept)
}

simd fn write_draft(
  edit writer: Writer,
  section: Section,
  trail: Trail,
  opening: Opening,
  dictionary: Dictionary,
  picture: Picture,
  edit draft: Draft,
) {
  // Plain pixels spend more than any one decision can on their kind and size alone.
  claim if (old draft).heading.kind is :plain {
    (old writer).length().plus_decision().is_less_than(writer.length())
  }

  screen = Rect { left: 0, top: 0, right: picture.width, bottom: picture.height }
  if not code_cell(edit writer, trail, opening, dictionary, screen, section, edit draft) {
    panic("the chooser drafted a cell that the format doesn't allow")
  }
}

// The rest are laws. Each writes a cell's plain pixels in full, on a copy of the writer.

// An offer that's under `write_shorter`'s first floor costs less than the plain pixels.
pub fn shortcut_is_safe(
  chooser: Chooser,
  dictionary: Dictionary,
  picture: Picture,
  opening: Opening,
) -> Bool {
  require chooser.draft.heading.kind is :plain
  claim result

  var plain = copy chooser
  write_draft(
    edit plain.writer,
    plain.section,
    plain.trail,
    opening,
    dictionary,
    picture,
    edit plain.draft,
  )
  chooser.first_floor().is_less_than(plain.writer.length())
}

// A cell that's kept from the last screen costs one decision at most, and so less than they do.
pub fn keeping_is_cheaper(
  chooser: Chooser,
  dictionary: Dictionary,
  picture: Picture,
  opening: Opening,
  slot: Size,
  flag: Bool,
) -> Bool {
  require chooser.draft.heading.kind is :plain
  claim result

  var plain = copy chooser, kept = copy chooser.writer
  write_draft(
    edit plain.writer,
    plain.section,
    plain.trail,
    opening,
    dictionary,
    picture,
    edit plain.draft,
  )
  _ = kept.code_bit(slot, flag)
  kept.length().is_less_than(plain.writer.length())
}
