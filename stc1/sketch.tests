import ../codec/color { Color }
import ./canvas { Canvas }

// Makes a canvas from rows of characters. A dot is black, the digits 1 to 9 are grays up to white,
// and anything else is a blue.
pub fn sketch(rows: [Str]) -> Canvas {
  pixels = rows.flat_map(row => row.bytes.map(shade))
  Canvas { width: rows[0].size, height: rows.size, pixels }
}

fn shade(character: u8) -> Color {
  match character {
    '.' => 0
    '1'..='9' => u32(character - '0') * 255 / 9 * 0x01_01_01
    else => u32(character)
  }
}
