// Codes the backdrop of a page's strip by patterns, if there's text on it that wasn't lifted. As
// strokes, such text takes up to ten times the bytes.
import ./color { Color }
import ./geometry { Rect, Side }
import ./moves { Move }
import ./patterns
import ./picture { Picture, color_at, set_color, set_colors }
import ./range_coder { Reader, Writer }

// A cell's box, and the color that's behind it.
pub data Hole { box: Rect, background: Color }

// What the holes hide doesn't come back. What the moves take isn't coded, but helps to guess the
// rest.
pub fn write(picture: Picture, strip: Rect, holes: [Hole], taken: [Move] = []) -> List<u8> {
  var rgb = copy picture.from(0, strip.top)[..3 * strip.area()]
  for hole in holes {
    for y in max(hole.box.top, strip.top)..min(hole.box.bottom, strip.bottom) {
      edit row = rgb.chunk(y - strip.top, 3 * picture.width)
      for x in hole.box.left..hole.box.right { set_color(edit row, x, hole.background) }
    }
  }

  var writer = Writer.new(patterns.slot_count)
  var pixels = List.filled_by(strip.area(), i => color_at(rgb, i))
  known = marks(taken, strip)
  for i, is_taken in known {
    if is_taken { pixels[i] = color_at(picture.from(0, strip.top), i) }
  }

  patterns.code_rows(edit writer, 0, picture.width, edit pixels, 0, known)
  writer.finish()
}

// Fills in a strip's RGB bytes, which already have what the moves take. Returns false if the bytes
// are damaged.
pub fn read(bytes: [u8], strip: Rect, edit rgb: [u8], taken: [Move] = []) -> Bool {
  proved require strip.is_on_a_screen()
    and strip.left == 0 < strip.right
    and rgb.size == 3 * strip.area()
  proved require every move in taken { strip.contains(move.box) }
  claim never panics
  claim terminates

  var reader = Reader.new(patterns.slot_count, bytes)
  var pixels = List.filled_by(strip.area(), i => color_at(rgb, i))
  patterns.code_rows(edit reader, 0, strip.right, edit pixels, 0, marks(taken, strip))
  set_colors(edit rgb, pixels)
  reader.is_finished()
}

// Says whether each pixel of a strip is taken, unless none is.
fn marks(taken: [Move], strip: Rect) -> List<Bool> {
  if taken.is_empty() { return [] }
  var is_taken = List.filled(strip.area(), false)
  for move in taken {
    for y in move.box.top..move.box.bottom {
      is_taken.chunk(y - strip.top, strip.right)[move.box.left..move.box.right].fill(true)
    }
  }

  is_taken
}
