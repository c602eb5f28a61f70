// Unpacks forged packets of both formats. It fails if one gives other pixels, and any panic ends
// it.
import error
import random
import ../codec/dictionary { Dictionary }
import ../codec/packet
import ../codec/series
import ../demo/collage { Collage }
import ../demo/desk { Content, Desk, Habits }
import ../demo/drawing { Pane }
import ../demo/page { Prose }
import ../smoothtext { Packer, Screen, Unpacker }
import ../stc1/dictionary as stc1_dictionary
import ../stc1/packet as stc1_packet
import ../stc1/series as stc1_series
import ./checks { seeds_from_args }
import ./forger { flooded, forge, forge_stc1 }

const sizes = [(70, 40), (50, 150), (333, 77), (333, 77), (1, 300), (9, 9), (33_000, 20)]
const limits = [0, 3000, 20_000, 100_000]

// Tries this many forgeries of each screen of a series, in each format.
pub fn try_series(seed: Int, width: Int, height: Int, forgeries: Int, has_pages: Bool) {
  var rng = random.new(seed), collage = Collage.new(seed, width, height)
  limit = limits[rng.below(limits.size)]
  var packer = Packer.new(limit), unpacker = Unpacker.new(limit), taught = Dictionary.new(limit)
  var old_packer = stc1_dictionary.Dictionary.new(limit), old_unpacker = Unpacker.new(limit)
  var follows: u32? = none
  for _ in 0..4 {
    screen = if has_pages and rng.chance(0.75) {
      Prose { width, height, line_height: 9 + seed % 6, vocabulary: 30 }.draw(_ => rng.below(4))
    } else {
      collage.next_screen(min(width, 60))
    }

    packed = packer.pack(screen)
    old_packed =
      stc1_series.pack(screen.width, screen.height, screen.rgb, follows, edit old_packer).0
    for _ in 0..forgeries {
      if is_fooled(unpacker, forge(packed, taught, edit rng), screen)
          or is_fooled(old_unpacker, forge_stc1(old_packed, edit rng), screen) {
        fail error.other("series {seed}: a forgery gave other pixels")
      }
    }

    // A forger can mend the pixels' checksum too, and then the series goes on from what it taught.
    var misled = copy taught
    for _ in 0..forgeries {
      read_anyway(forge(packed, misled, edit rng), edit misled, [])
    }

    read_anyway(packed, edit taught, [])
    _ = unpacker.unpack(packed)
    _ = old_unpacker.unpack(old_packed)
    follows = stc1_packet.id(old_packed)
  }
}

// The same for a desk whose screens take pixels from the last.
pub fn try_desk(seed: Int, width: Int, height: Int, forgeries: Int) {
  var rng = random.new(seed), desk = Desk.new(seed, width, height), last = List<u8>()
  desk.add(
    Pane { left: 0, top: 0, width, height },
    Habits {
      content: Content.all[seed % Content.all.size],
      is_sideways: rng.chance(0.5),
      scrolls: 0.7,
      max_step: 4,
    },
  )

  (limit, allowance) = (limits[rng.below(limits.size)], 3 * width * height)
  var packer = Packer.new(limit, allowance), taught = Dictionary.new(limit)
  var unpacker = Unpacker.new(limit, screen_allowance: allowance)
  for _ in 0..4 {
    screen = desk.next_screen()
    packed = packer.pack(screen)
    var misled = copy taught
    for _ in 0..forgeries {
      if is_fooled(unpacker, forge(packed, taught, edit rng), screen) {
        fail error.other("desk {seed}: a forgery gave other pixels")
      }

      read_anyway(forge(packed, misled, edit rng), edit misled, last)
    }

    read_anyway(packed, edit taught, last)
    last = unpacker.unpack(packed).rgb
  }
}

fn read_anyway(packed: [u8], edit dictionary: Dictionary, last: [u8]) {
  proved require dictionary.is_sound()
  claim dictionary.is_sound()

  if packet.read(packed) is some(parts) { _ = series.unpack(parts, edit dictionary, last) }
}

fn is_fooled(unpacker: Unpacker, packed: [u8], screen: Screen) -> Bool {
  var spare = copy unpacker
  (spare.unpack(packed).rgb != screen.rgb) catch _ { false }
}

// A reader sets memory aside for each cell, so it has to refuse far more than a packer would lift.
fn check_floods() {
  if not is_accepted(flooded(200_000, 13_000)) {
    fail error.other("a packer's worth of cells was refused")
  }

  if is_accepted(flooded(1_000_000, 0)) or is_accepted(flooded(1, 60_000)) {
    fail error.other("a flood of cells was accepted")
  }
}

fn is_accepted(packed: [u8]) -> Bool {
  (smoothtext.unpack(packed).width > 0) catch _ { false }
}

fn main() {
  check_floods()
  for seed in seeds_from_args() {
    (width, height) = sizes[seed % sizes.size]
    forgeries = if width * height > 100_000 { 5 } else { 50 }
    try_series(seed, width, height, forgeries, has_pages: false)
    if seed % 3 == 0 { try_series(seed, width, height, forgeries, has_pages: true) }
    if seed % 10 == 0 { try_desk(seed / 10, 32_000, 40, 5) }
    try_desk(seed, 333, 77, 30)
  }
}
