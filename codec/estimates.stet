// Guesses how many bytes a strip takes on this screen, before its lessons have been written. This
// only makes choices.
//
// - To tell whether a strip is too heavy to pack again, use `size_without_familiar_cells`. It's
//   quick, since it writes nothing.
// - To choose between two ways of packing a strip, use `size_by_trial`.
// - To tell what taking pixels would save once later screens are counted too, use worth.stet.
import ./dictionary { Dictionary }
import ./finder { Cell }
import ./heading { Heading, Trail, code_heading, code_opening }
import ./picture { Picture }
import ./range_coder { Writer }
import ./strip_packer { PackedStrip }

// The backdrop and the unfamiliar cells take about this much, however the others are coded.
pub fn size_without_familiar_cells(packed: PackedStrip, dictionary: Dictionary) -> Int {
  packed.backdrop_size + unfamiliar_size(packed.for_lessons, dictionary)
}

// The strip's own bytes, and what it adds to the lessons.
pub fn size_by_trial(packed: PackedStrip, picture: Picture, dictionary: Dictionary) -> Int {
  packed.bytes.size
    + familiar_size(packed.for_lessons, picture, dictionary)
    + unfamiliar_size(packed.for_lessons, dictionary)
}

// The other strips will have taught the odds, so the cells are written twice, and the second time
// counts.
simd fn familiar_size(found: [Cell], picture: Picture, dictionary: Dictionary) -> Int {
  if found.is_empty() { return 0 }
  var writer = Writer.new(heading.slot_count), taught = 0
  for _ in 0..2 {
    taught = writer.size()
    var trail = Trail {}
    for cell in found {
      key = dictionary.renditions.key(cell.rendition else continue)
      given = Heading { kind: :known(key.mask), box: cell.box, colors: key.colors }
      opening = code_opening(edit writer, trail, cell.box, key.colors.background)
      _ = code_heading(edit writer, trail, opening, dictionary.masks, picture.screen(), given)
      trail = trail.then(given)
    }
  }

  writer.size() - taught
}

fn unfamiliar_size(found: [Cell], dictionary: Dictionary) -> Int {
  var seen = Set<u32>(), size = 0
  for cell in found {
    if cell.rendition is not none { continue }
    is_copy = not seen.add(cell.hash) and dictionary.renditions.could_hold(1, cell.box.area())
    size += if is_copy { 1 } else { cell.box.area() / 2 }
  }

  size
}
