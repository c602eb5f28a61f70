// Codes the backdrop of a page's strip by patterns, if there's text on it that wasn't lifted. As
// strokes, such text takes up to ten times the bytes.
import ./color { Color }
import ./geometry { Rect, Side }
import ./patterns
import ./picture { Picture, color_at, set_color, set_colors }
import ./range_coder { Reader, Writer }

// A cell's box, and the color that's behind it.
pub data Hole { box: Rect, background: Color }

// What the holes hide doesn't come back.
pub fn write(picture: Picture, strip: Rect, holes: [Hole]) -> List<u8> {
  var rgb = copy picture.from(0, strip.top)[..3 * strip.area()]
  for hole in holes {
    for y in max(hole.box.top, strip.top)..min(hole.box.bottom, strip.bottom) {
      edit row = rgb.chunk(y - strip.top, 3 * picture.width)
      for x in hole.box.left..hole.box.right { set_color(edit row, x, hole.background) }
    }
  }

  var writer = Writer.new(patterns.slot_count)
  var pixels = List.filled_by(strip.area(), i => color_at(rgb, i))
  patterns.code_rows(edit writer, 0, picture.width, edit pixels, 0)
  writer.finish()
}

// Fills in a strip's RGB bytes. Returns false if the bytes are damaged.
pub fn read(bytes: [u8], width: Side, rows: Side, edit rgb: [u8]) -> Bool {
  proved require width > 0 and rgb.size == 3 * width * rows
  claim never panics
  claim terminates

  var reader = Reader.new(patterns.slot_count, bytes), pixels = List.filled(width * rows, u32(0))
  patterns.code_rows(edit reader, 0, width, edit pixels, 0)
  set_colors(edit rgb, pixels)
  reader.is_finished()
}
