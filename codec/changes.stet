// Finds where a row differs from the backdrop's row above it, apart from what cells hide. Those
// pixels are all that the finder and the backdrop have to look at.
import masks
import ./color { Color }
import ./cover { Cover }
import ./geometry { Side }
import ./picture { block_bytes, color_at, unlike_pixels }

// A row is passed as RGB bytes, with a pixel of padding before it and a block after its last block.
pub inline fn padded_size(width: Side) -> Size { 3 + 192 * (width.ceil_div(64) + 1) }

// A block of 64 pixels in which some have changed. Each u64 has a bit for each pixel. An *edge* is
// a pixel that differs from the one on its left.
pub data Block { number: u16 = 0, changed: u64 = 0, edges: u64 = 0, edges_above: u64 = 0 }

// Sets a bit for each pixel of a row that differs from the one above it on the screen. This is the
// first look at the row, so the work is done while memory is being waited for.
pub simd fn compare_rows(row: [u8], above: [u8], edit differing: [u64]) {
  require differing.size <= 1024
  require row.size >= 192 * differing.size + 64, above.size >= 192 * differing.size + 64

  for number, edit word in differing {
    for line in 0..3 { row.prefetch(192 * number + 64 * line + prefetch_distance) }
    word = unlike_pixels(block_at(row, 64 * number + 1), block_at(above, 64 * number + 1))
  }
}

const prefetch_distance = 2048

// Fills the start of `blocks`, and returns how many there are. `differing` is from `compare_rows`,
// or all ones in a strip's first row. With `is_all`, every pixel that shows counts as changed.
pub simd fn find_changes(
  row: [u8],
  above: [u8],
  differing: [u64],
  cover: Cover,
  y: Side,
  is_all: Bool,
  edit blocks: [Block],
) -> Size {
  require blocks.size <= 1024, differing.size == blocks.size
  require row.size >= 192 * blocks.size + 64, above.size >= 192 * blocks.size + 64

  // The backdrop's row above is the screen's, except where it's hidden. Which blocks have changes
  // is hard to predict, so they're listed without a branch.
  var suspects: Size = 0, count: Size = 0
  cover.each_in_row(y, blocks.size, (number, hidden, hidden_above) => {
    blocks[suspects].number = u16(number)
    suspects += Int((differing[number] | hidden_above) & ~hidden != 0)
  })

  forced = if is_all { ~u64(0) } else { 0 }
  for i in 0..suspects {
    number = blocks[i].number
    x = 64 * Int(number) + 1
    changed =
      (unlike_pixels(block_at(row, x), block_at(above, x)) | forced) & ~cover.word(number, y)
    (blocks[count].number, blocks[count].changed) = (number, changed)
    count += Int(changed != 0)
  }

  for edit block in blocks[..count] {
    x = 64 * Int(block.number)
    inside = ~u64(Int(x == 0))
    block.edges = unlike_pixels(block_at(row, x + 1), block_at(row, x)) & inside
    block.edges_above = unlike_pixels(block_at(above, x + 1), block_at(above, x)) & inside
  }

  count
}

inline fn block_at(row: [u8], x: Size) -> [u8] { row[3 * x..3 * x + block_bytes] }

// A block with more edges than this in the row above is a texture, and not text on a flat color.
const max_edges_above = 20

// Visits each pixel that may be at the top of a character, and passes the color that's behind it.
// A strip's first row has nothing known above it.
pub inline fn each_corner(
  blocks: [Block],
  row: [u8],
  above: [u8],
  is_first: Bool,
  visit: fn(Side, Color),
) {
  require blocks.is_empty()
    or min(row.size, above.size) >= 192 * Int(blocks[blocks.size - 1].number) + 195

  var before = Block {}
  for block in blocks {
    if before.number + 1 != block.number { before = Block {} }
    if block.edges_above.count_ones() <= max_edges_above {
      fresh = fresh_starts(block, before)
      peaks = if is_first { 0 } else { peak_starts(block, before) & ~fresh }
      var corners = peaks | fresh
      while corners != 0 {
        place = corners.trailing_zeros()
        corners = masks.clear_first_set_bit(corners)
        x = 64 * Int(block.number) + place
        visit(x, if (peaks >> place) & 1 == 1 { color_at(above, x + 1) } else { color_at(row, x) })
      }
    }

    before = block
  }
}

// Moves each pixel's bit to the right, and brings in those of the block before.
inline fn shifted(bits: u64, before: u64, by: Int) -> u64 { (bits <<% by) | (before >> (64 - by)) }

// Finds the starts of runs of changes that have one flat color above them and at both upper
// corners. Any other run carries on something from the rows above, such as a chart's line.
inline fn peak_starts(block: Block, before: Block) -> u64 {
  starts = block.changed & ~shifted(block.changed, before.changed, 1)
  flat = block.changed & ~block.edges_above

  // Adding a start's bit carries it along its run, to where the changes or the flat color end.
  sum = flat +% (starts & flat)
  var ends = sum & ~block.changed & ~block.edges_above, peaks = u64(0)
  while ends != 0 {
    earlier = starts & (ends ^ (ends - 1))
    peaks |= u64(1) << (earlier.bit_width() - 1)
    ends = masks.clear_first_set_bit(ends)
  }

  if sum < flat { peaks | (u64(1) << (starts.bit_width() - 1)) } else { peaks }
}

// Finds the edges that follow four changed pixels of one color. That's where text touches the top
// of its field, or of the strip.
inline fn fresh_starts(block: Block, before: Block) -> u64 {
  (even, even_before) = (block.changed & ~block.edges, before.changed & ~before.edges)
  block.changed
    & block.edges
    & shifted(even, even_before, 1)
    & shifted(even, even_before, 2)
    & shifted(even, even_before, 3)
    & shifted(block.changed, before.changed, 4)
}
