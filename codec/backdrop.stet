// Codes what's behind a strip's cells. A row starts as a copy of the one above, or as the strip's
// base color, so only its changes take any time. Pixels that a cell hides are left as they come.
//
// A change is a *stroke*: a gap since the last one, a paint, and perhaps a length. Each part goes
// in a stream of its own. A paint is a color that the neighbors predict, one from the palette, a
// new one, or a span of a photograph.
import cursor { Cursor }
import masks
import ./changes { Block, padded_size }
import ./color { Color, mix }
import ./cover { Cover }
import ./entropy { Damaged }
import ./geometry { Side }
import ./photo { Errors, best_lean, leans }
import ./picture { bits_between, block_bytes, color_at, set_color, unlike_color }
import ./stream
import ./texture { Sampler }

// A gap's code is the gap itself, or a page of 256 gaps, with the rest in a stream of its own. The
// code's top bit says that the stroke has a length.
const short_gaps = 64
const end_of_row = 127
const has_length = 128
const long_gap = 255  // This only moves on, by `max_gap` + 1.
const max_gap = short_gaps + 256 * (end_of_row - short_gaps) - 1

// A paint's code is one of these, or a place in the palette. Later places come in pages of 16.
const predicted_paint = 0
const new_paint = 1
const first_photo = 2  // There's one for each lean.
const first_place = 5
const short_places = 128
const palette_size = 2048

const follower_bits = 12

type Place = Int where 0 <= it < palette_size

// The colors in order of their first use, and the color that came after each pair of neighbors.
type Palette {
  colors: [Color; palette_size] = [0; palette_size],
  next_place: Place = 1,
  followers: [Color; 1 << follower_bits] = [0; 1 << follower_bits],
  last: Color = 0,
}

// Returns the color's place. When the palette is full, the later places are used again.
fn Palette.add(edit self, color: Color) -> Place {
  place = @next_place
  @colors[place] = color
  @next_place = if place + 1 == palette_size { short_places } else { place + 1 }
  place
}

inline fn Palette.follower(self, above: Color) -> edit Color {
  @followers[mix(@last, above) >> (32 - follower_bits)]
}

// A list of bytes with room made ahead, so that adding one needs no branch.
type Buffer { bytes: List<u8> = [], size: Size = 0 }

inline fn Buffer.make_room(edit self, count: Size) {
  if @size + count >= @bytes.size { @bytes.grow_to(2 * (@size + count) + 1, 0) }
}

inline fn Buffer.add(edit self, byte: u8, is_wanted: Bool = true) {
  @bytes[@size] = byte
  @size += Int(is_wanted)
}

const place_bits = 13

pub type Writer {
  base: Color,
  pub readonly above: List<u8>,  // The last row, as a reader will have it, with padding.
  palette: Palette = Palette {},
  places: [u16; 1 << place_bits] = [0; 1 << place_bits],  // Where each color may be, by its hash.
  sampler: Sampler = Sampler.new(),
  gaps: Buffer = Buffer {},
  gap_rests: Buffer = Buffer {},
  paints: Buffer = Buffer {},
  paint_rests: Buffer = Buffer {},
  lengths: List<u8> = [],
  errors: Errors = Errors {},
}

pub fn Writer.new(width: Side, base: Color) -> Writer {
  Writer { base, above: base.be_bytes()[1..].repeat(padded_size(width) / 3) }
}

// `row` is padded, and `blocks` are its changes. The cover may have grown since they were found.
pub simd fn Writer.write_row(edit self, row: [u8], cover: Cover, y: Side, edit blocks: [Block]) {
  require row.size >= @above.size

  room = 64 * blocks.size + 8
  @gaps.make_room(room)
  @gap_rests.make_room(room)
  @paints.make_room(room)
  @paint_rests.make_room(room)
  for edit block in blocks { block.changed &= ~cover.word(block.number, y) }

  var done = 0, next = 0
  while next < blocks.size {
    (first, end) = @sampler.next_photo(blocks, next, row[3..], @above[3..])
    for i in next..first {
      @write_block(row[3..], cover, y, blocks[i..first], edit done)
    }

    if first < end {
      left = 64 * Int(blocks[first].number) + blocks[first].changed.trailing_zeros()
      right = 64 * Int(blocks[end - 1].number) + blocks[end - 1].changed.bit_width()
      @write_photo(row[3 + 3 * left..3 + 3 * right], left, left - done)
      done = right
    }

    next = end
  }

  @gaps.add(end_of_row)
}

// Writes the first of the blocks, whose last stroke may reach into the others. `done` is where the
// last stroke ended.
inline fn Writer.write_block(
  edit self,
  row: [u8],
  cover: Cover,
  y: Side,
  blocks: [Block],
  edit done: Int,
) {
  Block { number, changed, edges, .. } = blocks[0]
  start = 64 * Int(number)

  // Up to three pixels of one color are quicker as strokes of their own.
  long_starts = ~((edges >> 1) | (edges >> 2) | (edges >> 3))
    & ((changed >> 2) | (changed >> 3) | (changed & (u64(3) << 62)))
  pixels = row[3 * start..3 * start + 193]
  var left = changed & ~bits_between(0, done - start)
  while left != 0 {
    place = left.trailing_zeros()
    x = start + place
    color = pixels.load_be32(3 * place) >> 8
    @write_paint(color, @above.load_be32(3 + 3 * x) >> 8)

    end = if (long_starts >> place) & 1 == 1 {
      end_of_run(row, cover, y, blocks, x, color)
    } else {
      x + 1
    }

    @write_gap(x - done, end > x + 1)
    if end > x + 1 {
      write_length(edit @lengths, end - x)
      fill(edit @above[3 + 3 * x..3 + 3 * end], color)
      left &= ~bits_between(0, end - start)
    } else {
      set_color(edit @above, x + 1, color)
      left = masks.clear_first_set_bit(left)
    }

    done = end
  }
}

// A run goes on through pixels that have its color or are hidden, and ends at a change.
inline fn end_of_run(
  row: [u8],
  cover: Cover,
  y: Side,
  blocks: [Block],
  x: Int,
  color: Color,
) -> Int {
  var end = x + 1, from = x % 64
  for i, block in blocks {
    if block.number != x / 64 + i { break }
    start = 64 * Int(block.number)
    others =
      unlike_color(row[3 * start..3 * start + block_bytes], color) & ~cover.word(block.number, y)
    stop = (others & bits_between(from, 64)).trailing_zeros()
    reached = block.changed & bits_between(from, stop)
    if reached != 0 { end = start + reached.bit_width() }
    if stop < 64 { break }
    from = 0
  }

  end
}

inline fn Writer.write_gap(edit self, whole_gap: Int, is_long: Bool) {
  var gap = whole_gap
  while gap > max_gap {
    @gaps.add(long_gap)
    gap -= max_gap + 1
  }

  @gaps.add(
    u8(min(gap, short_gaps + (max(gap - short_gaps, 0) >> 8)))
      | if is_long { has_length } else { 0 }
  )
  @gap_rests.add(u8.wrap(gap - short_gaps), gap >= short_gaps)
}

inline fn Writer.write_paint(edit self, color: Color, above: Color) {
  is_predicted = replace(edit @palette.follower(above), color) == color
  slot = mix(0, color) >> (32 - place_bits)
  place = Int(@places[slot] % palette_size)
  if (@palette.colors[place] != color) & (not is_predicted) {
    @paints.add(new_paint)
    @errors.add_pixel(color, @palette.last)
    @places[slot] = u16(@palette.add(color))
  } else {
    code = first_place + min(place, short_places + (max(place - short_places, 0) >> 4))
    @paints.add(u8(code * Int(not is_predicted)))
    @paint_rests.add(u8(place & 15), (place >= short_places) & (not is_predicted))
  }

  @palette.last = color
}

fn Writer.write_photo(edit self, span: [u8], x: Int, gap: Int) {
  @write_gap(gap, true)
  write_length(edit @lengths, span.size / 3)
  edit above = @above[3 + 3 * x..3 + 3 * x + span.size]
  choice = best_lean(span, above)
  @paints.add(u8(first_photo + choice))
  @errors.add_span(leans[choice], span, above)
  above.copy_from(span)
}

inline fn write_length(edit lengths: List<u8>, length: Int) {
  lengths.push(u8(min(length, 255)))
  if length >= 255 { lengths.put_le16(u16(length)) }
}

pub fn Writer.finish(self, edit out: List<u8>) {
  out.extend(@base.be_bytes()[1..])
  gaps = @gaps.bytes[..@gaps.size]
  stream.write(edit out, gaps[..(gaps.find_last_where(code => code != end_of_row) else -1) + 1])
  stream.write(edit out, @gap_rests.bytes[..@gap_rests.size])
  stream.write(edit out, @paints.bytes[..@paints.size])
  stream.write(edit out, @paint_rests.bytes[..@paint_rests.size])
  stream.write(edit out, @lengths)
  stream.write(edit out, @errors.green)
  stream.write(edit out, @errors.red)
  stream.write(edit out, @errors.blue)
}

inline fn fill(edit pixels: [u8], color: Color) {
  if pixels.size < 96 {
    for x in 0..pixels.size / 3 { set_color(edit pixels, x, color) }
    return
  }

  var pattern = [u8(0); 96]
  for x in 0..32 {
    (pattern[3 * x], pattern[3 * x + 1], pattern[3 * x + 2]) =
      (u8.wrap(color >> 16), u8.wrap(color >> 8), u8.wrap(color))
  }

  for at in 0..pixels.size by 96 {
    edit part = pixels[min(at, pixels.size - 96)..][..96]
    for i in 0..96 { part[i] = pattern[i] }
  }
}

// How far a reader has got in each stream.
data Progress {
  gap: Size = 0,
  gap_rest: Size = 0,
  paint: Size = 0,
  paint_rest: Size = 0,
  length: Size = 0,
  error: Size = 0,
}

// The two streams of rests have a spare byte at the end, so that they can be read without a branch.
pub type Reader {
  pub readonly width: Side,
  gaps: List<u8>,
  gap_rests: List<u8>,
  paints: List<u8>,
  paint_rests: List<u8>,
  lengths: List<u8>,
  errors: Errors,
  row: List<u8>,
  palette: Palette = Palette {},
  progress: Progress = Progress {},
  pub readonly rows_read: Size = 0,
}
  claim @row.size == 3 * @width + 1 and @progress.length <= @lengths.size
  claim @errors.red.size == @errors.green.size and @errors.blue.size == @errors.green.size
  claim @gaps.size <= entropy.max_size and @gap_rests.size > 0 and @paint_rests.size > 0

pub fn Reader.new(edit input: Cursor, width: Side, rows: Side) -> Reader
    fails Damaged | cursor.Error {
  require 2 * width * rows <= entropy.max_size
  claim never panics
  claim terminates
  claim if succeeds { result.width == width and result.rows_read == 0 }

  base = input.be24()
  var row = List.filled(3 * width + 1, u8(0))
  fill(edit row[..3 * width], base)

  // Each pixel may have a stroke, and each row an end and some long gaps.
  most = 2 * width * rows
  gaps = stream.read(edit input, most)
  gap_rests = stream.read(edit input, most) + [0]
  paints = stream.read(edit input, most)
  paint_rests = stream.read(edit input, most) + [0]
  lengths = stream.read(edit input, most)
  green = stream.read(edit input, most)
  red = stream.read(edit input, most)
  blue = stream.read(edit input, most)
  if red.size != green.size or blue.size != green.size { fail Damaged {} }
  Reader {
    width,
    gaps,
    gap_rests,
    paints,
    paint_rests,
    lengths,
    errors: Errors { green, red, blue },
    row,
  }
}

// A reader for a strip whose rows have all been filled in some other way.
pub fn Reader.finished(width: Side, rows: Side) -> Reader {
  claim result.width == width

  Reader {
    width,
    gaps: [],
    gap_rests: [0],
    paints: [],
    paint_rests: [0],
    lengths: [],
    errors: Errors {},
    row: List.filled(3 * width + 1, u8(0)),
    rows_read: rows,
  }
}

// Whether the streams held exactly what has been read.
pub fn Reader.is_finished(self) -> Bool {
  @progress == Progress {
    gap: @gaps.size,
    gap_rest: @gap_rests.size - 1,
    paint: @paints.size,
    paint_rest: @paint_rests.size - 1,
    length: @lengths.size,
    error: @errors.green.size,
  }
}

// Fills in the strip's RGB bytes until this many rows are done.
pub fn Reader.read_to(edit self, rows: Int, edit rgb: [u8]) fails Damaged | cursor.Error {
  require rows <= 65_535, 3 * @width * rows <= rgb.size
  claim never panics
  claim terminates
  claim @width == old @width

  while @rows_read < rows {
    @read_row()
    rgb.chunk(@rows_read, 3 * @width).copy_from(@row[..3 * @width])
    @rows_read += 1
  }
}

simd fn Reader.read_row(edit self) fails Damaged | cursor.Error {
  claim never panics
  claim terminates
  claim @width == old @width and @rows_read == old @rows_read

  var at = copy @progress, x: Size = 0, lengths = cursor.new(@lengths[@progress.length..])
  (width, gaps, gap_rests, paints, paint_rests) =
    (@width, @gaps[..], @gap_rests[..], @paints[..], @paint_rests[..])
  edit row = @row[..3 * width + 1]
  while at.gap < gaps.size {
    code = gaps[at.gap]
    at.gap += 1
    if code & end_of_row == end_of_row {
      if code == end_of_row { break }
      x += max_gap + 1
      continue
    }

    if at.gap_rest >= gap_rests.size
        or at.paint >= paints.size
        or at.paint_rest >= paint_rests.size {
      fail Damaged {}
    }

    page = Int(code & end_of_row) - short_gaps
    x += short_gaps + page + (255 * max(page, 0) + gap_rests[at.gap_rest]) * Int(page >= 0)
    at.gap_rest += Int(page >= 0)
    length = if code >= has_length { read_length(edit lengths) } else { 1 }
    if x + length > width { fail Damaged {} }

    kind = paints[at.paint]
    at.paint += 1
    if first_photo <= kind < first_place {
      if length > @errors.green.size - at.error { fail Damaged {} }
      @errors.restore_span(leans[kind - first_photo], at.error, edit row[3 * x..3 * (x + length)])
      (x, at.error) = (x + length, at.error + length)
      continue
    }

    is_paged = kind >= first_place + short_places
    place = Int(page_starts[kind]) + (paint_rests[at.paint_rest] & 15) * u8(Int(is_paged))
    at.paint_rest += Int(is_paged)
    if place >= palette_size { fail Damaged {} }

    above = row.load_be32(3 * x) >> 8
    (follower, listed) = (copy @palette.follower(above), @palette.colors[place])
    var color = if kind == predicted_paint { follower } else { listed }
    if kind == new_paint {
      if at.error >= @errors.green.size { fail Damaged {} }
      color = @errors.pixel(at.error, @palette.last)
      at.error += 1
      _ = @palette.add(color)
    }

    @palette.follower(above) = color
    @palette.last = color
    if length == 1 {
      set_color(edit row, x, color)
    } else {
      fill(edit row[3 * x..3 * (x + length)], color)
    }

    x += length
  }

  @progress = Progress { ..at, length: @lengths.size - lengths.remaining() }
}

// The first place in the palette that each paint's code can stand for.
const page_starts: List<u16> = List.filled_by(256, code => {
  place = max(code - first_place, 0)
  u16(max(place, short_places + 16 * (place - short_places)))
})

inline fn read_length(edit lengths: Cursor) -> Int fails Damaged | cursor.Error {
  short = lengths.u8()
  length = if short == 255 { Int(lengths.le16()) } else { Int(short) }
  if length == 0 { fail Damaged {} }
  length
}
