// Packs series of collages, many of them of several strips, with this packer and the first format's
// plain one. It fails unless both are restored, forged copies are refused, and the sizes are close.
import error
import random
import ../demo/collage { Collage }
import ../smoothtext { Packer, Screen, Unpacker }
import ../stc1/dictionary { Dictionary }
import ../stc1/packet
import ../stc1/series
import ./checks { forged, seeds_from_args }

const sizes = [(70, 40), (333, 77), (1, 300), (4096, 260), (33_000, 40), (65_535, 20)]
const limits = [0, 900, 3000, 20_000, 100_000, 8 << 20]

// Returns the series' size in each format, the newer first.
fn try_series(seed: Int) -> (Int, Int) {
  var rng = random.new(seed)
  ((width, height), limit) = (sizes[rng.below(sizes.size)], limits[rng.below(limits.size)])
  var collage = Collage.new(seed, width, height)
  var packer = Packer.new(limit)
  var unpacker = Unpacker.new(limit, 1 << 22)
  var dictionary = Dictionary.new(limit), follows: u32? = none, plain_unpacker = Unpacker.new()
  var size = 0, plain_size = 0
  for _ in 0..6 {
    screen = collage.next_screen(min(width, 60))
    packed = packer.pack(screen)
    for _ in 0..4 {
      if is_fooled(copy unpacker, any_forgery(packed, edit rng), screen) {
        fail error.other("series {seed}: a forgery gave another screen")
      }
    }

    plain = series.pack(screen.width, screen.height, screen.rgb, follows, edit dictionary).0
    follows = packet.id(plain)
    is_restored = (unpacker.unpack(packed) == screen
        and plain_unpacker.unpack(plain) == screen) catch _ {
      false
    }

    if not is_restored { fail error.other("series {seed}: a screen wasn't restored") }
    (size, plain_size) = (size + packed.size, plain_size + plain.size)
  }

  (size, plain_size)
}

// Half of the changes are to one bit.
fn any_forgery(packed: [u8], edit rng: random.Rng) -> List<u8> {
  at = rng.below(packed.size - 4)
  change = if rng.chance(0.5) { 1 << rng.below(8) } else { rng.between(1, 255) }
  forged(packed, at, u8(change))
}

fn is_fooled(take unpacker: Unpacker, packed: [u8], screen: Screen) -> Bool {
  var spare = take unpacker
  (spare.unpack(packed) != screen) catch _ { false }
}

fn main() {
  var size = 0, plain_size = 0
  for seed in seeds_from_args() {
    (more, plain_more) = try_series(seed)
    (size, plain_size) = (size + more, plain_size + plain_more)
  }

  Console.print(
    "{size.with_commas()} bytes, against {plain_size.with_commas()} in the first format"
  )

  // Little here is clean text. The backdrop codes the rest with one table for each stream, which
  // takes about a quarter more than the first format's model of each pixel's neighbors.
  if 10 * size > 13 * plain_size { fail error.other("that's over 30% more") }
}
