// Packs series of collages, many of them of several strips, with this packer and the first format's
// plain one. It fails unless both are restored, forged copies are refused, and the sizes are close.
import crc
import error
import random
import ../demo/collage { Collage }
import ../smoothtext { Packer, Screen, Unpacker }
import ../stc1/dictionary { Dictionary }
import ../stc1/packet
import ../stc1/series

const sizes = [(70, 40), (333, 77), (1, 300), (4096, 260), (33_000, 40), (65_535, 20)]
const limits = [0, 900, 3000, 20_000, 100_000, 8 << 20]

// Returns the series' size in each format, the newer first.
fn try_series(seed: Int) -> (Int, Int) {
  var rng = random.new(seed)
  ((width, height), limit) = (sizes[rng.below(sizes.size)], limits[rng.below(limits.size)])
  var collage = Collage.new(seed, width, height)
  var packer = Packer.new(limit)
  var unpacker = Unpacker.new(limit, 1 << 22)
  var dictionary = Dictionary.new(limit), follows: u32? = none, plain_unpacker = Unpacker.new()
  var size = 0, plain_size = 0
  for _ in 0..6 {
    screen = collage.next_screen(min(width, 60))
    packed = packer.pack(screen)
    for _ in 0..4 {
      if is_fooled(copy unpacker, forged(packed, edit rng), screen) {
        fail error.other("series {seed}: a forgery gave another screen")
      }
    }

    plain = series.pack(screen.width, screen.height, screen.rgb, follows, edit dictionary).0
    follows = packet.id(plain)
    is_restored = (unpacker.unpack(packed) == screen
        and plain_unpacker.unpack(plain) == screen) catch _ {
      false
    }

    if not is_restored { fail error.other("series {seed}: a screen wasn't restored") }
    (size, plain_size) = (size + packed.size, plain_size + plain.size)
  }

  (size, plain_size)
}

// Changes a byte, and then mends the packet's checksum, as an attacker could.
fn forged(packed: [u8], edit rng: random.Rng) -> List<u8> {
  var bytes = copy packed[..packed.size - 4]
  bytes[rng.below(bytes.size)] ^= u8(
    if rng.chance(0.5) { 1 << rng.below(8) } else { rng.between(1, 255) }
  )
  bytes.put_le32(crc.crc32c(0, bytes))
  bytes
}

fn is_fooled(take unpacker: Unpacker, packed: [u8], screen: Screen) -> Bool {
  var spare = take unpacker
  (spare.unpack(packed) != screen) catch _ { false }
}

// Takes the first seed and the number of series.
fn main() {
  [first, count] =
    Env.args().filter_map(arg => arg.to_int()) else fail error.other("give two numbers")
  var size = 0, plain_size = 0
  for seed in first..first + count {
    (more, plain_more) = try_series(seed)
    (size, plain_size) = (size + more, plain_size + plain_more)
  }

  Console.print(
    "{size.with_commas()} bytes, against {plain_size.with_commas()} in the first format"
  )

  // Little here is clean text. The backdrop codes the rest with one table for each stream, which
  // takes about a quarter more than the first format's model of each pixel's neighbors.
  if 10 * size > 13 * plain_size { fail error.other("that's over 30% more") }
}
