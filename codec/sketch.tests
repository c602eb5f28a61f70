import ./color { Color }
import ./picture { Picture, append_colors }

pub data Sketch { width: Int, height: Int, rgb: List<u8> }

pub fn Sketch.picture(self) -> Picture { Picture { width: @width, height: @height, rgb: @rgb } }

pub fn Sketch.of(width: Int, colors: [Color]) -> Sketch {
  var rgb = List<u8>()
  append_colors(edit rgb, colors)
  Sketch { width, height: colors.size / width, rgb }
}

// Makes a picture from rows of characters. A dot is black, the digits 1 to 9 are grays up to white,
// and anything else is a blue.
pub fn sketch(rows: [Str]) -> Sketch {
  Sketch.of(rows[0].size, rows.flat_map(row => row.bytes.map(shade)))
}

fn shade(character: u8) -> Color {
  match character {
    '.' => 0
    '1'..='9' => u32(character - '0') * 255 / 9 * 0x01_01_01
    else => u32(character)
  }
}
