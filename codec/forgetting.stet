// Decides when the dictionary has to forget, to make room for a screen's lessons. A page is judged
// before its lessons begin, and any other screen is watched as they go.
import ./census { familiar_area, unfamiliar_areas }
import ./dictionary { Dictionary }
import ./finder { Cell }
import ./sift { effort_per_cell }
import ./strip_packer { PackedStrip }
import ./strips { Strips }

// What the dictionary forgets before a screen.
pub type Forgetting = nothing | renditions | everything

// The dictionary ran out of room, and the screen would be better packed again after forgetting
// this.
pub data Full { forgetting: Forgetting }

pub spec fn would_make_room(forgetting: Forgetting, dictionary: Dictionary) -> Bool {
  match forgetting {
    :nothing => false
    :renditions => dictionary.renditions.is_half_full()
    :everything => dictionary.masks.is_half_full()
  }
}

// What earlier screens left may be forgotten to make room, but not this screen's own. If those
// don't all fit, learning them over and over would cost more than their plain pixels. `overdue` is
// what has to be forgotten, and `patience` is how much more work may be thrown away to do it now.
pub type Watch {
  has_old_masks: Bool = false,
  has_old_renditions: Bool = false,
  patience: Int = 0,
  pub readonly overdue: Forgetting = :nothing,
}
  claim @overdue is not :everything or @has_old_masks
  claim @overdue is not :renditions or @has_old_renditions

// Whether anything that it may ask to forget would make room in a dictionary.
pub spec fn Watch.suits(self, dictionary: Dictionary) -> Bool {
  (not @has_old_masks or would_make_room(:everything, dictionary))
    and (not @has_old_renditions or would_make_room(:renditions, dictionary))
}

pub fn Watch.for_board(cut: Strips, dictionary: Dictionary) -> Watch {
  claim result.suits(dictionary)

  Watch {
    has_old_masks: dictionary.masks.is_half_full(),
    has_old_renditions: dictionary.renditions.is_half_full(),
    patience: cut.patience(),
  }
}

// A page forgets now or not at all, so its watch never asks to.
pub fn Watch.for_page(found: [Cell], packed: [PackedStrip], dictionary: Dictionary) -> Watch
    fails Full {
  claim if succeeds { result.suits(dictionary) }
  claim if fails Full { forgetting } { would_make_room(forgetting, dictionary) }

  if page_needs_room(found, packed, dictionary) {
    if dictionary.masks.is_half_full() { fail Full { forgetting: :everything } }
    if dictionary.renditions.is_half_full() { fail Full { forgetting: :renditions } }
  }

  Watch {}
}

// Pages keep bringing rare runs of letters, so they fill any dictionary, but by then it has the
// common ones. Forgetting those is only worth it if room is lacking for a sixteenth of the lessons,
// and for a pixel more for each cell that the strips have placed. It also has to be lacking for
// more than the lessons would then have to learn again.
fn page_needs_room(found: [Cell], packed: [PackedStrip], dictionary: Dictionary) -> Bool {
  placed = packed.sum(strip => strip.placements.size)
  lacking = unfamiliar_areas(found, dictionary).1
  lacking > found.sum(cell => cell.box.area()) / 16 + placed and lacking > familiar_area(found)
}

// The table that had no room for a cell.
pub type Shortage = masks | renditions

// Takes note of a cell that has been written. It fails if room has run out, and there's still time
// to pack the screen again.
pub inline fn Watch.note(edit self, cell: Cell, was_familiar: Bool, shortage: Shortage?)
    fails Full {
  if not was_familiar { @patience -= effort_per_cell + cell.box.area() }
  if shortage == :masks and @has_old_masks { @overdue = :everything }
  if shortage == :renditions and @has_old_renditions and @overdue is :nothing {
    @overdue = :renditions
  }

  if @overdue is not :nothing and @patience >= 0 { fail Full { forgetting: @overdue } }
}
