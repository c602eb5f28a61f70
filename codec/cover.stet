// Which pixels of a strip are hidden by cells, so that the backdrop needn't get them right.
import ./geometry { Rect, Side }

// A word has a bit for each pixel of a *block*: 64 pixels of one row. A block's words are in order
// of their rows, so that one vector operation reaches 16 rows of a character.
pub type Cover { top: Side, rows: Side, words: List<u64> }

const group = 16

pub fn Cover.new(strip: Rect) -> Cover {
  words = List.filled(strip.right.ceil_div(64) * strip.height() + group, u64(0))
  var cover = Cover { top: strip.top, rows: strip.height(), words }

  // What lies beyond the right edge counts as hidden.
  if strip.right % 64 != 0 {
    cover.add(Rect { ..strip, left: strip.right, right: strip.right.round_up(64) })
  }

  cover
}

pub inline fn Cover.word(self, block: Side, y: Side) -> u64 { @words[block * @rows + y - @top] }

pub inline fn Cover.set_word(edit self, block: Side, y: Side, bits: u64) {
  @words[block * @rows + y - @top] = bits
}

// Visits each block of a row, with its word and the one above. The first row has only itself above.
pub inline fn Cover.each_in_row(self, y: Side, blocks: Size, visit: fn(Size, u64, u64)) {
  require blocks <= 1024

  (here, above) = (@words[y - @top..], @words[max(y - @top - 1, 0)..])
  for block in 0..blocks { visit(block, here[block * @rows], above[block * @rows]) }
}

// These three ignore any rows outside the strip.
pub inline fn Cover.add(edit self, box: Rect) {
  each_group(@top, @rows, box, (at, wanted, bits) => {
    edit words = @words[at..at + group]
    var marked = [u64(0); group]
    for k in 0..group { marked[k] = words[k] | (wanted[k] & bits) }
    for k in 0..group { words[k] = marked[k] }
  })
}

pub inline fn Cover.hides(self, box: Rect) -> Bool {
  var showing = u64(0)
  each_group(@top, @rows, box, (at, wanted, bits) => {
    words = @words[at..at + group]
    for k in 0..group { showing |= wanted[k] & bits & ~words[k] }
  })

  showing == 0
}

// How many of the box's pixels it hides.
pub inline fn Cover.count(self, box: Rect) -> Int {
  var count = 0
  each_group(@top, @rows, box, (at, wanted, bits) => {
    words = @words[at..at + group]
    for k in 0..group { count += (wanted[k] & bits & words[k]).count_ones() }
  })

  count
}

// The group of words that starts at `group` - n has all ones in its first n.
const ramp: List<u64> = List.filled_by(2 * group, i => if i < group { ~u64(0) } else { 0 })

// Passes `visit` the place of a group's first word, and masks of the box's rows and of its columns.
inline fn each_group(top: Side, rows: Side, box: Rect, visit: fn(Int, [u64], u64)) {
  (left, last) = (u16(box.left), u16(box.right - 1))
  (first, end) = (max(u16(box.top) - top, 0), min(u32(box.bottom) - top, rows))
  var block = Int(left / 64), bits = ~u64(0) <<% (left % 64), row = first
  while row < end {
    is_last = block == last / 64
    skipped = max(group - (end - row), 0)
    visit(
      block * rows + row,
      ramp[skipped..skipped + group],
      if is_last { bits & (~u64(0) >> (63 - last % 64)) } else { bits },
    )
    if is_last & (row + group >= end) { break }

    row += group
    if row >= end { (block, bits, row) = (block + 1, ~u64(0), first) }
  }
}

// Returns the columns around `x` that show in a row, as far as `left` and `right`, or none if that
// pixel is hidden.
pub inline fn Cover.gap_around(self, x: Int, y: Side, left: Int, right: Int) -> (Int, Int)? {
  var block = x / 64, bits = @word(x / 64, y) & (~u64(0) <<% (x % 64))
  while bits == 0 and 64 * (block + 1) < right { (block, bits) = (block + 1, @word(block + 1, y)) }
  end = min(64 * block + bits.trailing_zeros(), right)
  if end == x { return none }

  (block, bits) = (x / 64, @word(x / 64, y) & ~(~u64(0) <<% (x % 64)))
  while bits == 0 and 64 * block > left { (block, bits) = (block - 1, @word(block - 1, y)) }
  (max(64 * block + bits.bit_width(), left), end)
}

// Returns a cover with all that this one hides, and what `more` does apart from `less`. They're all
// of one strip.
pub fn Cover.joined(self, more: Cover, less: Cover) -> Cover {
  Cover {
    top: @top,
    rows: @rows,
    words: List.filled_by(@words.size, i => @words[i] | (more.words[i] & ~less.words[i])),
  }
}
