// Looks at a screen's RGB bytes where they are, many pixels at a time.
import masks
import ./color { Color, level, mix, rgb }
import ./geometry { Rect, Side }

// Three bytes for each pixel, row by row from the top.
pub data Picture { width: Side, height: Side, rgb: [u8] }

// The largest cell. These are part of the format, since a reader refuses a larger one.
pub const max_height = 96
pub const max_width = 256
pub type CellWidth = Int where 1 <= it <= max_width
pub type CellHeight = Int where 1 <= it <= max_height

pub spec fn is_cell(box: Rect) -> Bool {
  box.is_on_a_screen()
    and 0 < box.right - box.left <= max_width
    and 0 < box.bottom - box.top <= max_height
}

// A cell's pixels as RGB bytes, whose rows are `stride` bytes apart. Rows are handled 32 bytes at a
// time, which is only quick if `bytes` goes on for that long after the last one.
pub data Patch { bytes: [u8], stride: u32, width: CellWidth, height: CellHeight }

pub inline fn Patch.is_whole(self) -> Bool { (@height - 1) * @stride + 3 * @width <= @bytes.size }

pub const patch_slack = 32

pub inline fn color_at(bytes: [u8], x: Int) -> Color {
  rgb(bytes[3 * x], bytes[3 * x + 1], bytes[3 * x + 2])
}

pub inline fn Picture.screen(self) -> Rect {
  Rect { left: 0, top: 0, right: @width, bottom: @height }
}

pub inline fn Picture.at(self, x: Side, y: Side) -> Color { color_at(@rgb, y * @width + x) }

// Returns the bytes from a pixel to the end of the picture.
pub inline fn Picture.from(self, x: Side, y: Side) -> [u8] { @rgb[3 * (y * @width + x)..] }

pub inline fn Picture.patch(self, box: Rect) -> Patch {
  Patch {
    bytes: @from(box.left, box.top),
    stride: u32(3 * @width),
    width: box.width(),
    height: box.height(),
  }
}

pub inline fn Patch.packed(bytes: [u8], width: CellWidth, height: CellHeight) -> Patch {
  Patch { bytes, stride: u32(3 * width), width, height }
}

// Calls `look` with the first `size` bytes, and makes up zeros for any that are missing.
pub inline fn padded<T: Plain>(bytes: [u8], size: Size, look: fn([u8]) -> T) -> T {
  if bytes.size >= size { return look(bytes[..size]) }
  look(with_zeros(bytes, size)[..size])
}

pub fn with_zeros(bytes: [u8], size: Size) -> List<u8> {
  var longer = copy bytes
  longer.grow_to(size, 0)
  longer
}

// A *block* is 64 pixels of a row. It's loaded 16 pixels at a time, and that takes this many bytes.
pub const block_bytes = 3 * 48 + 64

// Has a bit for each pixel of a block, which is set if the pixel isn't of this color.
pub inline fn unlike_color(pixels: [u8], color: Color) -> u64 {
  require pixels.size == block_bytes

  block_bits(i => pixels[i], color)
}

// Has a bit for each pair of pixels in two blocks, which is set if they differ.
pub inline fn unlike_pixels(a: [u8], b: [u8]) -> u64 {
  require a.size == block_bytes, b.size == block_bytes

  block_bits(i => a[i] ^ b[i], 0)
}

// Has a bit for each pixel of a block that's made of these bytes, which is set unless it has this
// color.
pub inline fn block_bits(byte_at: fn(Int) -> u8, color: Color) -> u64 {
  var bits = u64(0)
  for part in 0..4 {
    var bytes = [u8(0); 64]
    for i in 0..64 { bytes[i] = byte_at(48 * part + i) }

    // With blue highest, the bytes only have to be spread out, and not also reversed.
    wanted = color.swap_bytes() >> 8
    unlike = masks.bitmask_x16(x => rgb(bytes[3 * x + 2], bytes[3 * x + 1], bytes[3 * x]) != wanted)
    bits |= u64(unlike) << (16 * part)
  }

  bits
}

// Has the bits from `low` up to but not including `high`, as far as those are in 0..64.
pub inline fn bits_between(low: Int, high: Int) -> u64 { bits_below(high) & ~bits_below(low) }

inline fn bits_below(place: Int) -> u64 {
  if place >= 64 { ~u64(0) } else { (u64(1) << max(place, 0)) - 1 }
}

// Returns the bytes of a column of the patch that's 32 bytes wide.
inline fn Patch.column<T: Plain>(self, start: Size, look: fn([u8]) -> T) -> T {
  padded(@bytes[start..], (@height - 1) * @stride + 32, look)
}

// Whether it has just one such column, with all of its bytes there to be loaded.
inline fn Patch.is_narrow(self) -> Bool {
  (3 * @width <= 32) & ((@height - 1) * @stride + 32 <= @bytes.size)
}

// Whether each row has the same bytes as the other's, from `start` up to `end`.
pub spec fn Patch.matches(self, other: Patch, start: Int, end: Int) -> Bool {
  every y in 0..@height {
    every i in start..end { @byte(y, i) == other.byte(y, i) }
  }
}

pub spec fn Patch.byte(self, y: Int, i: Int) -> u8 {
  if 0 <= y * @stride + i < @bytes.size { @bytes[y * @stride + i] } else { 0 }
}

pub inline fn Patch.has_same_pixels(self, other: Patch) -> Bool {
  require @width == other.width, @height == other.height
  claim result == @matches(other, 0, 3 * @width)

  if not (@is_narrow() & other.is_narrow()) { return @has_same_columns(other) }
  same_bytes(@bytes, @stride, other.bytes, other.stride, @height) >= 3 * @width
}

simd fn Patch.has_same_columns(self, other: Patch) -> Bool {
  require @width == other.width, @height == other.height
  claim result == @matches(other, 0, 3 * @width)

  for start in 0..3 * @width by 32 {
    invariant @matches(other, 0, min(start, 3 * @width))

    same = @column(
      start,
      ours => other.column(
        start,
        theirs => same_bytes(ours, @stride, theirs, other.stride, @height),
      ),
    )
    if same < min(3 * @width - start, 32) { return false }
  }

  true
}

// Returns how many bytes, up to 32, are the same at the start of every row.
inline fn same_bytes(a: [u8], a_stride: u32, b: [u8], b_stride: u32, height: CellHeight) -> Int {
  require (height - 1) * a_stride + 32 <= a.size, (height - 1) * b_stride + 32 <= b.size
  claim 0 <= result <= 32
  claim every y in 0..height {
    every i in 0..result { a[y * a_stride + i] == b[y * b_stride + i] }
  }

  claim result == 32 or any y in 0..height { a[y * a_stride + result] != b[y * b_stride + result] }

  var differences = [u8(0); 32]
  for y in 0..height {
    invariant every i in 0..32 {
      (differences[i] == 0) == every row in 0..y { a[row * a_stride + i] == b[row * b_stride + i] }
    }

    (ours, theirs) = (a[y * a_stride..y * a_stride + 32], b[y * b_stride..y * b_stride + 32])
    for i in 0..32 { differences[i] |= ours[i] ^ theirs[i] }
  }

  masks.bitmask_x32(i => differences[i] != 0).trailing_zeros()
}

// The 32 bytes that start at 32 - n have 0xff in their first n.
const ramp: [u8; 64] = make_ramp()

fn make_ramp() -> [u8; 64] {
  var bytes = [u8(0); 64]
  bytes[..32].fill(0xff)
  bytes
}

inline fn first_bytes(count: Int) -> [u8] {
  start = 32 - count.clamp(0, 32)
  ramp[start..start + 32]
}

// Depends only on the size and the pixels. Its high bits are the best mixed.
pub inline fn Patch.hash(self) -> u32 {
  var hash = u32((@width << 8) | @height)
  for start in 0..3 * @width by 32 {
    wanted = first_bytes(3 * @width - start)
    hash = mix(hash, @column(start, bytes => {
      var sums = [u32(0); 8]
      for y in 0..@height {
        row = bytes[y * @stride..y * @stride + 32]
        for k in 0..8 {
          sums[k] = (sums[k].rotate_left(5) +% (row.load_le32(4 * k) & wanted.load_le32(4 * k)))
            ^ (sums[k] >> 3)
        }
      }

      var total = u32(0)
      for k in 0..8 { total = total +% sums[k] *% lane_factors[k] }
      total
    }))
  }

  hash
}

const lane_factors: [u32; 8] = [
  0x9e37_79b1, 0x85eb_ca77, 0xc2b2_ae3d, 0x27d4_eb2f, 0x1656_67b1, 0xcc9e_2d51, 0x1b87_3593,
  0x7feb_352d,
]

// Copies the patch to the start of `out`, whose rows are `stride` bytes apart.
pub inline fn Patch.draw(self, edit out: [u8], stride: u32) {
  proved require @is_whole() and (@height - 1) * stride + 3 * @width <= out.size
  claim never panics

  if @is_narrow() & ((@height - 1) * stride + 32 <= out.size) {
    @draw_column(0, edit out, stride)
  } else {
    @draw_wide(edit out, stride)
  }
}

simd fn Patch.draw_wide(self, edit out: [u8], stride: u32) {
  proved require @is_whole() and (@height - 1) * stride + 3 * @width <= out.size
  claim never panics

  reach = (3 * @width).round_up(32)
  if (@height - 1) * stride + reach <= out.size and (@height - 1) * @stride + reach <= @bytes.size {
    for start in 0..reach by 32 { @draw_column(start, edit out, stride) }
  } else {
    for y in 0..@height { out[y * stride..y * stride + 3 * @width].copy_from(@row(y)) }
  }
}

inline fn Patch.draw_column(self, start: Size, edit out: [u8], stride: u32) {
  wanted = first_bytes(3 * @width - start)
  source = @bytes[start..start + (@height - 1) * @stride + 32]
  edit target = out[start..start + (@height - 1) * stride + 32]
  for y in 0..@height {
    from = source[y * @stride..y * @stride + 32]
    edit to = target[y * stride..y * stride + 32]
    var row = [u8(0); 32]
    for i in 0..32 { row[i] = (from[i] & wanted[i]) | (to[i] & ~wanted[i]) }
    for i in 0..32 { to[i] = row[i] }
  }
}

pub inline fn Patch.row(self, y: Int) -> [u8] { @bytes[y * @stride..y * @stride + 3 * @width] }

// Returns the patch of the rows from `top` up to `bottom`.
pub inline fn Patch.rows(self, top: Int, bottom: Int) -> Patch {
  Patch { ..self, bytes: @bytes[top * @stride..], height: bottom - top }
}

pub fn Patch.colors(self) -> List<Color> {
  claim result.size == @width * @height

  var colors = List<Color>()
  @read_colors(edit colors)
  colors
}

// Replaces the list's contents with the patch's colors.
pub simd fn Patch.read_colors(self, edit colors: List<Color>) {
  claim colors.size == @width * @height

  colors.grow_to(@width * @height + 8, 0)
  for y in 0..@height {
    for start in 0..@width by 8 {
      eight = padded(@bytes[y * @stride + 3 * start..], 32, pixels => {
        var loaded = [u32(0); 8]
        for x in 0..8 { loaded[x] = color_at(pixels, x) }
        loaded
      })

      edit part = colors[y * @width + start..][..8]
      for x in 0..8 { part[x] = eight[x] }
    }
  }

  colors.truncate(@width * @height)
}

pub fn append_colors(edit bytes: List<u8>, colors: [Color]) {
  claim bytes.size == old bytes.size + 3 * colors.size

  start = bytes.size
  bytes.grow_by(3 * colors.size, 0)
  set_colors(edit bytes[start..], colors)
}

pub spec fn are_bytes_of(bytes: [u8], colors: [Color]) -> Bool {
  bytes.size == 3 * colors.size
    and every i in 0..bytes.size { bytes[i] == level(colors[i / 3], 2 - i % 3) }
}

pub simd fn set_colors(edit bytes: [u8], colors: [Color]) {
  require bytes.size == 3 * colors.size
  claim are_bytes_of(bytes, colors)

  for x, color in colors {
    bytes[3 * x] = u8.wrap(color >> 16)
    bytes[3 * x + 1] = u8.wrap(color >> 8)
    bytes[3 * x + 2] = u8.wrap(color)
  }
}

pub inline fn set_color(edit bytes: [u8], x: Int, color: Color) {
  edit pixel = bytes[3 * x..3 * x + 3]
  pixel.store_be16(0, u16.wrap(color >> 8))
  pixel[2] = u8.wrap(color)
}
