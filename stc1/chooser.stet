// Decides how to write each cell.
import ../codec/blend { Colors }
import ../codec/color { Color }
import ./canvas { Canvas }
import ./cells { Draft, code_cell, code_count, finish_cell }
import ./dictionary { Dictionary }
import ./finder { Cell, Cells }
import ./heading { Heading, Trail }
import ./matcher
import ./range_coder { Length, Writer }
import ./renditions { Key }

// How many cells were written in each way.
pub data Counts { reused: Size = 0, learned: Size = 0, plain: Size = 0 }

// `canvas` is what the cells were lifted from, and they're all put back.
pub fn write_cells(
  found: Cells,
  edit dictionary: Dictionary,
  edit canvas: Canvas,
) -> (List<u8>, Counts) {
  claim dictionary.limit == (old dictionary).limit

  var writer = Writer.new(cells.slot_count), trail = Trail {}, draft = Draft {}, counts = Counts {}
  _ = code_count(edit writer, found.list.size)

  // Masks from earlier screens may be forgotten to make room, but not this screen's own. If those
  // don't all fit, learning them over and over would cost more than their plain pixels.
  var may_forget = dictionary.size > 0
  for cell in found.list {
    has_room = dictionary.has_room(cell.box.area())
    may_learn = has_room or (may_forget and dictionary.can_hold(cell.box.area()))

    draft.pixels.clear()
    draft.pixels.extend(found.pixels_of(cell))
    choose(edit writer, trail, dictionary, canvas, cell, may_learn, edit draft)
    if draft.heading.kind is :new and not has_room { may_forget = false }
    write(edit writer, trail, dictionary, canvas, edit draft)
    finish_cell(draft, edit trail, edit dictionary, edit canvas)

    match draft.heading.kind {
      :known(_) => counts.reused += 1
      :new => counts.learned += 1
      :plain => counts.plain += 1
    }
  }

  (writer.finish(), counts)
}

// Completes a draft that has the cell's pixels. The writer is left as it was.
fn choose(
  edit writer: Writer,
  trail: Trail,
  dictionary: Dictionary,
  canvas: Canvas,
  cell: Cell,
  may_learn: Bool,
  edit draft: Draft,
) {
  as_plain = Heading { kind: :plain, box: cell.box, colors: cell.colors }
  var is_worth_learning = may_learn
  if recognize(dictionary, trail, cell, draft.pixels) is some(as_known) {
    // Both are really written, position and all, and the plain pixels only until they've lost.
    known_length = length_as(edit writer, trail, dictionary, canvas, as_known, edit draft, none)
    plain_length =
      length_as(edit writer, trail, dictionary, canvas, as_plain, edit draft, known_length)
    if known_length.is_less_than(plain_length) {
      draft.heading = as_known
      return
    }

    // The known mask fits badly. A second one would be paid back only by this cell's copies.
    is_worth_learning =
      is_worth_learning and cell.is_repeated and seen_before(dictionary, cell, draft.pixels) is none
  }

  if is_worth_learning {
    draft.heading = Heading { ..as_plain, kind: :new }
    draft.coverage = draft.pixels.map(pixel => cell.colors.unblend(pixel))
  } else {
    draft.heading = as_plain
  }
}

fn recognize(dictionary: Dictionary, trail: Trail, cell: Cell, pixels: [Color]) -> Heading? {
  key = try (seen_before(dictionary, cell, pixels) else lookalike(dictionary, trail, cell, pixels))
  Heading { kind: :known(key.mask), box: cell.box, colors: key.colors }
}

// Most cells on a screen repeat an earlier one exactly.
fn seen_before(dictionary: Dictionary, cell: Cell, pixels: [Color]) -> Key? {
  dictionary.renditions.key_of(pixels, key => {
    key.colors.background == cell.colors.background
      and dictionary.mask(key.mask).width == cell.box.width()
  })
}

fn lookalike(dictionary: Dictionary, trail: Trail, cell: Cell, pixels: [Color]) -> Key? {
  background = cell.colors.background
  number = try matcher.closest_mask(dictionary, cell.box.width(), background, pixels)
  likely = [trail.last.colors.ink, cell.colors.ink]
  ink = matcher.ink_for(dictionary.mask(number).coverage, background, pixels, likely)
  key = Key { mask: u32(number), colors: Colors { background, ink } }

  // If the mask has come out otherwise in these colors, then this is another character.
  if dictionary.renditions.get(key) is some(seen) and seen != pixels { none } else { key }
}

fn length_as(
  edit writer: Writer,
  trail: Trail,
  dictionary: Dictionary,
  canvas: Canvas,
  heading: Heading,
  edit draft: Draft,
  budget: Length?,
) -> Length {
  draft.heading = heading
  writer.length_after(
    budget,
    (edit trial) => write(edit trial, trail, dictionary, canvas, edit draft),
  )
}

fn write(
  edit writer: Writer,
  trail: Trail,
  dictionary: Dictionary,
  canvas: Canvas,
  edit draft: Draft,
) {
  if not code_cell(edit writer, trail, dictionary, canvas, edit draft) {
    panic("the chooser drafted a cell that the format doesn't allow")
  }
}
