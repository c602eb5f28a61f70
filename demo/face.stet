// Draws text in a real renderer's characters.
import random
import ../smoothtext { Screen }
import ./drawing { blank }
import ./ppm

// Cairo and FreeType drew these in white on black, in DejaVu Sans and Sans Mono with slight
// hinting. Each character has a tile, below the last one's. `advances` has a hex digit for each.
pub table Face       | characters: Str              | advances: Str                | space: Int {
  sans_11            | "abcdefghijklmnopqrstuvwxyz" | "776774773363b7777564779776" | 4
  sans_13            | "abcdefghijklmnopqrstuvwxyz" | "887885884484d888857588b887" | 4
  mono_13            | "abcdefghijklmnopqrstuvwxyz" | "88888888888888888888888888" | 8
  subpixel_mono_11   | "abcdefghijklmnopqrstuvwxyz" | "77777777777777777777777777" | 7
  digits_13          | "0123456789."                | "88888888884"                | 4
  digits_14          | "0123456789."                | "99999999994"                | 4
  subpixel_digits_14 | "0123456789."                | "99999999994"                | 4
}

pub const paper: u32 = 0x10_12_18

const tiles_ppm: [u8] = embed "../samples/dejavu.ppm"
const tiles: Screen = ppm.read(tiles_ppm) else panic("the sample is a PPM file")
const tile_height = 14

// Where the pen is in a tile.
const pen_left = 2
const pen_top = 11

// The text ends before a character that would cross the right edge.
pub fn Face.draw(self, edit screen: Screen, left: Int, baseline: Int, text: Str, ink: u32) {
  first = Face.all[..Int(self)].sum(face => face.characters.size)
  var pen = left
  for character in text.bytes {
    if pen - pen_left + tiles.width > screen.width { return }
    place = @characters.bytes.find(character) else {
      pen += @space
      continue
    }

    draw_tile(edit screen, pen - pen_left, baseline - pen_top, first + place, ink)
    pen += @advances[place].to_digit(16) else panic("an advance is a hex digit")
  }
}

// Fills a screen with words of 2 to 9 random letters. Each seed gives other words.
pub fn Face.draw_words(self, width: Int, height: Int, line_height: Int, seed: Int) -> Screen {
  var screen = blank(width, height, paper), rng = random.new(seed)
  for baseline in pen_top..height by line_height {
    var line = ""
    while line.size < width / 3 {
      for _ in 0..rng.between(2, 9) {
        line.push_char(Char(@characters[rng.below(@characters.size)]))
      }

      line.add(" ")
    }

    @draw(edit screen, pen_left, baseline, line, 0xe0_e0_e0)
  }

  screen
}

// Each channel has a coverage of its own, and the ink's share is rounded apart, as Cairo's is.
fn draw_tile(edit screen: Screen, left: Int, top: Int, number: Int, ink: u32) {
  for y in 0..min(tile_height, screen.height - top) {
    row = tiles.rgb.chunk(number * tile_height + y, 3 * tiles.width)
    for i, coverage in row {
      if coverage == 0 { continue }
      edit level = screen.rgb[3 * ((top + y) * screen.width + left) + i]
      ink_share = Int(ink.be_bytes()[1 + i % 3]) * coverage
      level = u8((ink_share + 127) / 255 + (Int(level) * (255 - coverage) + 127) / 255)
    }
  }
}
