// A whole screen's pixels, and their coding as plain pixels. Strips of rows are coded separately,
// so that they can be spread over the cores.
import parallel
import ../codec/coder { Coder }
import ../codec/color { Color, level, rgb }
import ../codec/geometry { Rect, Side }
import ../codec/plain
import ./range_coder { Reader, Writer }

pub data Canvas { width: Side, height: Side, pixels: List<Color> }

pub spec fn Canvas.is_whole(self) -> Bool { @pixels.size == @width * @height }

pub inline fn Canvas.at(self, x: Int, y: Int) -> Color { @pixels[y * @width + x] }

// The packer's effort is limited in proportion to this. A small screen may take as long as a 4K
// one.
pub fn Canvas.budgeted_area(self) -> Int { max(@pixels.size, 3840 * 2160) }

pub fn Canvas.contains(self, box: Rect) -> Bool {
  0 <= box.left < box.right <= @width and 0 <= box.top < box.bottom <= @height
}

pub fn Canvas.is_clear(self, box: Rect, background: Color) -> Bool {
  for y in box.top..box.bottom {
    for x in box.left..box.right {
      if @at(x, y) != background { return false }
    }
  }

  true
}

// Shrinks a box to the rows that have ink. There has to be some.
pub fn Canvas.trim_rows(self, loose: Rect, background: Color) -> Rect {
  var box = loose
  while @is_clear(Rect { ..box, bottom: box.top + 1 }, background) { box.top += 1 }
  while @is_clear(Rect { ..box, top: box.bottom - 1 }, background) { box.bottom -= 1 }
  box
}

// Moves a box's pixels to the end of a list, and leaves the background in their place.
pub fn Canvas.lift(edit self, box: Rect, background: Color, edit lifted: List<Color>) {
  for y in box.top..box.bottom {
    edit row = @pixels[y * @width + box.left..y * @width + box.right]
    lifted.extend(row)
    row.fill(background)
  }
}

// Undoes `lift`. It works by exclusive or, so boxes that overlap can be put back in any order.
pub fn Canvas.put_back(edit self, box: Rect, background: Color, lifted: [Color]) {
  require lifted.size == box.area()
  require @contains(box), @pixels.size == @width * @height
  claim never panics
  claim (@width, @height, @pixels.size) == old (@width, @height, @pixels.size)

  for y in 0..box.height() {
    start = (box.top + y) * @width + box.left
    for x, edit pixel in @pixels[start..start + box.width()] {
      pixel ^= lifted[y * box.width() + x] ^ background
    }
  }
}

// Each strip learns its own model, so smaller strips would compress less well.
const strip_pixels = 1 << 20

pub fn Canvas.of_rgb(width: Side, height: Side, bytes: [u8]) -> Canvas {
  require bytes.size == 3 * width * height

  pixels =
    List.filled_by(width * height, i => rgb(bytes[3 * i], bytes[3 * i + 1], bytes[3 * i + 2]))
  Canvas { width, height, pixels }
}

pub fn Canvas.to_rgb(self) -> List<u8> {
  claim result.size == 3 * @pixels.size

  var bytes = List.filled(3 * @pixels.size, u8(0))
  for i, pixel in @pixels {
    bytes[3 * i] = level(pixel, 2)
    bytes[3 * i + 1] = level(pixel, 1)
    bytes[3 * i + 2] = level(pixel, 0)
  }

  bytes
}

// Returns the index of each strip's first pixel, and then the number of pixels.
fn strip_bounds(width: Side, height: Side) -> List<Int> {
  claim result.size == 1 + if width == 0 { 0 } else { height.ceil_div(strip_pixels / width) }
  claim width == 0
    or every k in 0..result.size { result[k] == min(k * (strip_pixels / width), height) * width }

  var bounds: List<Int> = [0]
  if width == 0 { return bounds }
  rows = strip_pixels / width
  for strip in 1..=height.ceil_div(rows) { bounds.push(min(strip * rows, height) * width) }
  bounds
}

pub fn strip_count(width: Side, height: Side) -> Size { strip_bounds(width, height).size - 1 }

// The pixels are left as they were. They're only `edit` because reading shares this code.
pub fn Canvas.write_strips(edit self) -> List<List<u8>> {
  width = @width
  parallel.map_parts(edit @pixels, strip_bounds(width, @height), (_, edit strip) => {
    var writer = Writer.new(strip_slots)
    code_strip(edit writer, width, edit strip)
    writer.finish()
  })
}

// Returns none if a strip is damaged.
pub fn read_strips(width: Side, height: Side, strips: [[u8]]) -> Canvas? {
  require strips.size == strip_count(width, height)
  claim never panics
  claim terminates
  claim if result is some(canvas) {
    canvas.is_whole() and (canvas.width, canvas.height) == (width, height)
  }

  var pixels = List.filled(width * height, u32(0))
  finished = parallel.map_parts(edit pixels, strip_bounds(width, height), (number, edit strip) => {
    spec rows = min((number + 1) * (strip_pixels / width), height) - number * (strip_pixels / width)
    prove width > 0 and rows > 0 and strip.size == rows * width
    var reader = Reader.new(strip_slots, strips[number])
    code_strip(edit reader, width, edit strip)
    reader.is_finished()
  })

  if finished.has(false) { none } else { Canvas { width, height, pixels } }
}

const repeat_odds = plain.slot_count
const strip_slots = repeat_odds + 2

fn code_strip<C: Coder>(edit coder: C, width: Side, edit pixels: [Color]) {
  proved require coder.has_slots(0, strip_slots)
  proved require not C.is_reader or (0 < width <= pixels.size and pixels.size % width == 0)

  plain.code_row(edit coder, 0, [], edit pixels[..width], 0)

  var is_repeat = false
  for start in width..pixels.size by width {
    invariant start % width == 0 and coder.has_slots(0, strip_slots)

    is_same = pixels[start - width..start] == pixels[start..start + width]
    is_repeat = coder.code_bit(repeat_odds + Int(is_repeat), is_same)
    if is_repeat {
      pixels.copy_items(start - width, start, width)
    } else {
      plain.code_row(
        edit coder,
        0,
        pixels[start - width..start],
        edit pixels[start..start + width],
        0,
      )
    }
  }
}
