// Writes the cells of one strip, once the strip's packer has chosen them.
import ./carrier { gone }
import ./cells { code_count, code_gone, code_is_replaced }
import ./chooser { Chooser, Offer }
import ./dictionary { Dictionary }
import ./finder { Cell }
import ./geometry { Rect }
import ./heading { Opening, code_replacing }
import ./layout { Placement }
import ./picture { Picture }
import ./strip_packer { PackedStrip, Recolored }

type StripWriter { picture: Picture, strip: Rect, dictionary: read Dictionary, chooser: Chooser }

// Adds to the bytes, placements, recolored cells and counts of `packed`. The `successors` are those
// of the last screen's cells, and the `offers` are for the cells that were `found`. A cell that has
// no offer has to be among those that `packed` leaves for the lessons.
pub simd fn write(
  edit packed: PackedStrip,
  picture: Picture,
  strip: Rect,
  dictionary: Dictionary,
  earlier: [Placement],
  successors: [u32],
  found: [Cell],
  offers: [Offer?],
) {
  var writer = StripWriter { picture, strip, dictionary, chooser: Chooser.new(:strip) }
  packed.placements.reserve(earlier.size + offers.size)
  writer.write_carried(edit packed, earlier, successors)
  _ = code_count(edit writer.chooser.writer, offers.size - packed.for_lessons.size)
  for i, cell in found {
    offer = writer.chooser.vet(dictionary, picture, cell, offers[i] else continue)
    opening = writer.chooser.open(cell, offer)
    writer.write_cell(edit packed, cell, opening, offer)
  }

  packed.bytes.append(writer.chooser.writer.finish())
}

simd fn StripWriter.write_carried(
  edit self,
  edit packed: PackedStrip,
  earlier: [Placement],
  successors: [u32],
) {
  var is_gone = List.filled_by(earlier.size, i => successors[i] != earlier[i].rendition)
  var was_replaced = false
  code_gone(edit @chooser.writer, edit is_gone)
  for i, placement in earlier {
    if not is_gone[i] {
      packed.placements.push(placement)
      packed.counts.reused += Int(placement.top >= @strip.top)
      continue
    }

    was_replaced = code_is_replaced(edit @chooser.writer, was_replaced, successors[i] != gone)
    if not was_replaced { continue }
    (renditions, number) = (@dictionary.renditions, successors[i])
    box = placement.box(renditions.patch(number))
    cell = Cell { box, colors: renditions.key(number).colors, hash: 0, rendition: Int(number) }
    opening = code_replacing(
      edit @chooser.writer,
      @chooser.trail,
      box,
      renditions.key(placement.rendition),
      cell.colors.background,
    )
    @write_cell(edit packed, cell, opening, Offer.of(@dictionary, number))
  }
}

inline fn StripWriter.write_cell(
  edit self,
  edit packed: PackedStrip,
  cell: Cell,
  opening: Opening,
  offer: Offer,
) {
  @chooser.write(@dictionary, @picture, cell, opening, offer, _ => false)
  @chooser.trail = @chooser.trail.then(@chooser.draft.heading)

  // A cell that crosses into another strip is in both, and is counted where its top is.
  share = Int(cell.box.top >= @strip.top)
  if @chooser.draft.heading.kind is :plain {
    packed.counts.plain += share
    return
  }

  packed.counts.reused += share
  if offer.rendition is some(number) {
    packed.placements.push(Placement.of(cell.box, number))
  } else {
    packed.recolored.push(Recolored { box: cell.box, key: offer.key, hash: cell.hash })
  }
}
