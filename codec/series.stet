// Packs and unpacks the next screen of a series: its strips on all the cores, and its lessons on
// one.
import crc
import parallel
import ./chooser { Counts }
import ./dictionary { Dictionary, MemoryLimit }
import ./followers
import ./forgetting { Forgetting, Full, would_make_room }
import ./fringes
import ./layout { Placement, are_within }
import ./lessons
import ./moves { Move }
import ./packet { Header, Kind, Packet }
import ./pages { Signs, spare_bytes }
import ./picture { Picture }
import ./strip_packer { PackedStrip }
import ./strip_reader
import ./strips { Strips }
import ./taker

// `overdue` is what the dictionary should forget before the next screen.
pub data Packed { bytes: List<u8>, counts: Counts, pixels_taken: Size = 0, overdue: Forgetting }

// `last` is the screen before, if this one may take pixels from it.
pub fn pack(
  picture: Picture,
  follows: u32?,
  overdue: Forgetting,
  edit dictionary: Dictionary,
  last: Picture? = none,
) -> Packed {
  claim dictionary.limit == (old dictionary).limit
  claim try_to_pack.calls.size <= 3

  if last is some(before) and before.rgb == picture.rgb {
    return Packed {
      bytes: pack_repeat(picture, follows, dictionary.limit),
      counts: Counts {},
      pixels_taken: picture.width * picture.height,
      overdue,
    }
  }

  // Each new try begins with less in the dictionary, so there are at most three.
  mask_count = dictionary.masks.size
  var forgetting = overdue
  loop {
    invariant try_to_pack.calls.size <= Int(forgetting)

    forget(edit dictionary, forgetting, mask_count)
    return try_to_pack(picture, last, follows, forgetting, edit dictionary) catch Full(full) {
      forgetting = full.forgetting
      continue
    }
  }
}

// A repeat leaves the dictionary as it is.
fn pack_repeat(picture: Picture, follows: u32?, memory_limit: MemoryLimit) -> List<u8> {
  Picture { width, height, rgb } = picture
  cut = Strips { width, height }
  header = Header {
    kind: :repeat,
    width,
    height,
    memory_limit,
    follows,
    forgetting: :nothing,
    pixel_checksum: checksum_of_pixels(cut, rgb),
  }

  packet.write(Packet { header, strips: List<[u8]>.filled(cut.count(), []), lessons: [] })
}

// `mask_count` is how many masks the last screen left.
fn forget(edit dictionary: Dictionary, forgetting: Forgetting, mask_count: Size) {
  claim forgetting is :nothing or not dictionary.renditions.is_half_full()
  claim forgetting is not :everything or not dictionary.masks.is_half_full()
  claim if (old dictionary).is_sound() { dictionary.is_sound() }
  claim dictionary.limit == (old dictionary).limit

  match forgetting {
    :nothing => {}
    :renditions => dictionary.forget(mask_count)
    :everything => dictionary.forget(0)
  }
}

fn try_to_pack(
  picture: Picture,
  last: Picture?,
  follows: u32?,
  forgetting: Forgetting,
  edit dictionary: Dictionary,
) -> Packed fails Full {
  claim dictionary.limit == (old dictionary).limit
  claim if fails Full { forgetting: needed } { would_make_room(needed, old dictionary) }

  Picture { width, height, .. } = picture
  cut = Strips { width, height }
  var (packed, signs) = pack_strips(picture, last, dictionary)
  is_page = pages.is_page(signs, packed, dictionary)
  taught = lessons.write(picture, is_page, edit packed, edit dictionary)
  for edit strip in packed {
    for cell in strip.recolored {
      number = dictionary.adopt(cell.key, picture.patch(cell.box), cell.hash) else continue
      strip.placements.push(Placement.of(cell.box, number))
    }
  }

  if is_page {
    pages.finish(picture, edit packed, dictionary.renditions, taught.bytes.size)
  }

  pixels_taken = packed.sum(strip => strip.moves.sum(move => move.box.area()))
  if pixels_taken > 0 {
    parallel.each_index(packed.size, number => {
      edit strip = packed[number]
      followers.add(edit strip.placements, picture, cut.strip(number), strip.moves, dictionary)
    })
  }

  dictionary.set_layout(packed.map(strip => strip.placements[..]))
  if is_page { dictionary.end_page() }

  var counts = taught.counts
  for strip in packed { counts = counts.plus(strip.counts) }
  pixel_checksum = checksum_of(packed.map(strip => strip.checksum))
  taken: List<u8> = if pixels_taken == 0 {
    []
  } else {
    moves.write(
      List.filled_by(packed.size, number => (cut.strip(number), packed[number].moves[..]))
    )
  }

  header = Header {
    kind: Kind.of(is_page, pixels_taken > 0),
    width,
    height,
    memory_limit: dictionary.limit,
    follows,
    forgetting,
    pixel_checksum,
  }

  parts = Packet {
    header,
    strips: packed.map(strip => strip.bytes[..]),
    lessons: taught.bytes,
    moves: taken,
  }

  Packed { bytes: packet.write(parts), counts, pixels_taken, overdue: taught.overdue }
}

// Returns the strips, and what was seen on the way that bears on whether the screen is a page.
fn pack_strips(
  picture: Picture,
  last: Picture?,
  dictionary: Dictionary,
) -> (List<PackedStrip>, Signs) {
  cut = Strips { width: picture.width, height: picture.height }
  has_fringes = fringes.are_seen(picture, last)
  var signs = Signs.new(has_fringes)
  var packed = parallel.filled_by(
    cut.count(),
    number => strip_packer.pack(picture, number, dictionary, has_fringes),
  )
  if last is some(before) {
    signs.note_before_moves(packed)
    taker.take_what_pays(picture, before, dictionary, has_fringes, edit packed)
  }

  sift_again(picture, has_fringes, dictionary, edit packed)
  (packed, signs)
}

// Whether a cell has copies, and whether the dictionary will remember it, is known only once all
// the strips' cells have been found.
fn sift_again(
  picture: Picture,
  has_fringes: Bool,
  dictionary: Dictionary,
  edit packed: [PackedStrip],
) {
  if packed.any(strip => strip.waste > spare_bytes) {
    parallel.each_index(packed.size, number => {
      if packed[number].waste > spare_bytes {
        packed[number] =
          strip_packer.pack(picture, number, dictionary, has_fringes, :later, packed[number].moves)
      }
    })

    lessons.put_back_rare_cells(picture, edit packed)
  }

  cut = Strips { width: picture.width, height: picture.height }
  if lessons.can_afford_copies(cut, packed, dictionary) { return }
  parallel.each_index(packed.size, number => {
    packed[number] =
      strip_packer.pack(picture, number, dictionary, has_fringes, :strict, packed[number].moves)
  })
}

fn checksum_of(strip_checksums: [u32]) -> u32 {
  var checksum = u32(0)
  for one in strip_checksums { checksum = crc.crc32c(checksum, one.le_bytes()) }
  checksum
}

fn checksum_of_pixels(cut: Strips, rgb: [u8]) -> u32 {
  require rgb.size == 3 * cut.width * cut.height
  claim never panics

  checksum_of(parallel.filled_by(cut.count(), number => {
    strip = cut.strip(number)
    crc.crc32c(0, rgb[3 * cut.width * strip.top..3 * cut.width * strip.bottom])
  }))
}

// Returns the screen's RGB bytes, or none if the packet is damaged. `last` has those of the screen
// before, if it was kept and has this one's width and height.
pub fn unpack(parts: Packet, edit dictionary: Dictionary, last: [u8] = []) -> List<u8>? {
  proved require parts.has_every_strip() and dictionary.is_sound()
  claim never panics
  claim terminates
  claim dictionary.is_sound()
  claim if result is some(rgb) { rgb.size == 3 * parts.header.width * parts.header.height }
  claim dictionary.limit == (old dictionary).limit

  Header { kind, width, height, forgetting, pixel_checksum, .. } = parts.header
  (cut, is_page) = (Strips { width, height }, kind.is_page)
  if kind.takes_pixels and last.size != 3 * width * height { return none }
  if kind is :repeat {
    return if checksum_of_pixels(cut, last) == pixel_checksum { copy last } else { none }
  }

  forget(edit dictionary, forgetting, dictionary.masks.size)
  taught = try lessons.read(parts.lessons, cut, is_page, edit dictionary)
  all_moves = if kind.takes_pixels {
    try moves.read(parts.moves, cut)
  } else {
    List.filled(cut.count(), List<Move>())
  }

  var rgb = List.filled(3 * width * height, u8(0))
  bounds = List.filled_by(cut.count() + 1, number => 3 * width * min(number * cut.rows(), height))
  unpacked = parallel.map_parts(edit rgb, bounds, (number, edit strip) => {
    strip_reader.unpack(
      parts.strips[number],
      is_page,
      cut,
      number,
      dictionary,
      taught[number],
      edit strip,
      all_moves[number],
      last,
    )
  })

  var checksums = List<u32>(), layout = List<List<Placement>>()
  spec before = dictionary
  prove every strip in unpacked {
    if strip is some((_, stamps)) {
      stamps.is_drawable(before.renditions.size) and stamps.fits(before.masks)
    }
  }

  for strip in take unpacked {
    invariant dictionary.only_has_more_renditions(before)
    invariant every placements in layout { are_within(placements, dictionary.renditions.size) }

    some((checksum, taken)) = take strip else return none
    var stamps = take taken
    stamps.adopt(edit dictionary)
    checksums.push(checksum)
    layout.push(take stamps.placements)
  }

  if kind.takes_pixels {
    parallel.each_index(layout.size, number => {
      followers.add(
        edit layout[number],
        Picture { width, height, rgb },
        cut.strip(number),
        all_moves[number],
        dictionary,
      )
    })
  }

  dictionary.set_layout(layout.map(placements => placements[..]))
  if is_page { dictionary.end_page() }
  if checksum_of(checksums) == pixel_checksum { rgb } else { none }
}
