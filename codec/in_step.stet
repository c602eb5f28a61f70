// Laws that keep a packer's dictionary and an unpacker's the same. Each makes one change at both
// ends. Only the packer passes hashes, and only it can have thrown away a try at a screen.
//
// That the two ends make the same changes in the same order is only tested, in series.tests.
import ./cells { Draft, learn_from }
import ./color { Color }
import ./dictionary { Dictionary, MemoryLimit }
import ./geometry { largest_screen }
import ./layout { Placement }
import ./mask_table { Mask }
import ./picture { Patch }
import ./renditions { Key, compares_the_same, finds_the_same }

// These are all the questions that a reader asks of its dictionary.
pub proof fn answers_are_the_same(ours: Dictionary, theirs: Dictionary, key: Key, number: Size) {
  require ours.agrees_with(theirs)
  claim ours.masks.size == theirs.masks.size and ours.has_pages == theirs.has_pages
  claim ours.masks.has_room(number) == theirs.masks.has_room(number)
  claim if number < ours.masks.size { ours.masks.get(number) == theirs.masks.get(number) }
  claim ours.renditions.find(key) == theirs.renditions.find(key)
  claim if number < ours.renditions.size {
    ours.renditions.key(number) == theirs.renditions.key(number)
      and ours.renditions.rgb(number) == theirs.renditions.rgb(number)
  }

  claim ours.layout.strip(number) == theirs.layout.strip(number)
}

pub proof fn start(limit: MemoryLimit) {
  claim Dictionary.new(limit).agrees_with(Dictionary.new(limit))
}

pub fn learn(edit ours: Dictionary, edit theirs: Dictionary, mask: Mask) -> Bool {
  proved require ours.agrees_with(theirs)
  claim result and ours.agrees_with(theirs)

  ours.learn(mask) == theirs.learn(mask)
}

pub fn add_rendition(
  edit ours: Dictionary,
  edit theirs: Dictionary,
  key: Key,
  pixels: [Color],
  hash: u32,
) -> Bool {
  proved require ours.agrees_with(theirs)
  claim result and ours.agrees_with(theirs)

  ours.add_rendition(key, pixels, hash) == theirs.add_rendition(key, pixels, none)
}

// This is all that either end does to its dictionary in a lesson.
pub fn learn_a_lesson(
  edit ours: Dictionary,
  edit theirs: Dictionary,
  draft: Draft,
  hash: u32,
) -> Bool {
  proved require ours.agrees_with(theirs)
  proved require draft.is_complete(theirs, largest_screen)
  claim result and ours.agrees_with(theirs)

  var written = copy draft, read = copy draft
  learn_from(edit written, edit ours, hash)
  learn_from(edit read, edit theirs, none)
  written == read
}

pub fn adopt(
  edit ours: Dictionary,
  edit theirs: Dictionary,
  key: Key,
  patch: Patch,
  hash: u32,
) -> Bool {
  proved require ours.agrees_with(theirs)
  claim result and ours.agrees_with(theirs)

  proof finds_the_same(ours.renditions, theirs.renditions, key)
  proof if ours.renditions.find(key) is some(number) {
    compares_the_same(ours.renditions, theirs.renditions, number, patch)
  }

  ours.adopt(key, patch, hash) == theirs.adopt(key, patch, none)
}

pub fn set_layout(edit ours: Dictionary, edit theirs: Dictionary, strips: [[Placement]]) {
  proved require ours.agrees_with(theirs)
  claim ours.agrees_with(theirs)

  ours.set_layout(strips)
  theirs.set_layout(strips)
}

pub fn end_page(edit ours: Dictionary, edit theirs: Dictionary) {
  proved require ours.agrees_with(theirs)
  claim ours.agrees_with(theirs)

  ours.end_page()
  theirs.end_page()
}

// A try that was thrown away leaves no trace. `lessons.write` claims that it only makes `ours`
// grow.
pub fn forget(edit ours: Dictionary, edit theirs: Dictionary, mask_count: Size) {
  proved require ours.has_grown_from(theirs) and mask_count <= theirs.masks.size
  claim ours.agrees_with(theirs)

  ours.forget(mask_count)
  theirs.forget(mask_count)
}
