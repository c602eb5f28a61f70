// Tells a photograph from lines and patterns, which have few colors. This only makes a choice.
import ./changes { Block }
import ./color { Color, mix }
import ./picture { block_bits, block_bytes, color_at }

const seen_bits = 10

// Remembers some colors of the busy blocks that it has looked at.
pub type Sampler { seen: [Color; 1 << seen_bits] }

pub fn Sampler.new() -> Sampler { Sampler { seen: [0; 1 << seen_bits] } }

// A busy pixel differs both from the one above and from the one on its left.
inline fn busy(block: Block) -> u64 { block.changed & block.edges }

// It takes this many to start a photograph, and fewer to carry one on.
const busy_to_start = 24
const busy_to_go_on = 8

// Returns the next range of neighboring blocks that are a photograph, or else an empty one at the
// end. The rows have no padding before them.
pub inline fn Sampler.next_photo(
  edit self,
  blocks: [Block],
  from: Int,
  row: [u8],
  above: [u8],
) -> (Int, Int) {
  for i in from..blocks.size {
    if busy(blocks[i]).count_ones() < busy_to_start { continue }
    at = 192 * Int(blocks[i].number)
    if not is_smooth(busy(blocks[i]), row[at..at + block_bytes], above[at..at + block_bytes])
        and not @is_novel(busy(blocks[i]), row[at..at + block_bytes]) {
      continue
    }

    var first = i, end = i + 1
    while first > from and goes_on(blocks[first], blocks[first - 1]) { first -= 1 }
    while end < blocks.size and goes_on(blocks[end - 1], blocks[end]) { end += 1 }
    return (first, end)
  }

  (blocks.size, blocks.size)
}

inline fn goes_on(photo: Block, next: Block) -> Bool {
  (Int(next.number) - photo.number).abs() == 1 and busy(next).count_ones() >= busy_to_go_on
}

// Whether three in four of the busy pixels are within 16 levels of the one above.
inline fn is_smooth(busy_bits: u64, pixels: [u8], above: [u8]) -> Bool {
  require pixels.size == block_bytes, above.size == block_bytes

  far = block_bits(i => (max(pixels[i], above[i]) - min(pixels[i], above[i])) & 0xf0, 0)
  4 * (far & busy_bits).count_ones() <= busy_bits.count_ones()
}

// Whether nearly all the pixels are busy, and most have colors that haven't been seen lately.
fn Sampler.is_novel(edit self, busy_bits: u64, pixels: [u8]) -> Bool {
  if busy_bits.count_ones() < 48 { return false }
  var novel = 0
  for x in 0..64 by 8 {
    color = color_at(pixels, x)
    novel += Int(replace(edit @seen[mix(0, color) >> (32 - seen_bits)], color) != color)
  }

  novel >= 6
}
