// A page of made-up words in a real renderer's letters, with subpixel (LCD) smoothing. Neighboring
// letters' fringes run together, as they do in any small proportional font.
import random
import ../smoothtext { Screen }
import ./drawing { blank }
import ./ppm

// Cairo and FreeType drew the letters a to z in black on white, in 11 px DejaVu Serif.
const letters_ppm: [u8] = embed "../samples/letters.ppm"
const tile_width = 16
const advances = [7, 7, 6, 7, 7, 4, 7, 7, 4, 3, 7, 4, 10, 7, 7, 7, 7, 5, 6, 4, 7, 6, 9, 6, 6, 6]
const line_height = 13

// Each word has the ink that `next_ink` returns. Each seed gives other words.
pub fn draw_page(width: Int, height: Int, paper: u32, seed: Int, next_ink: fn() -> u32) -> Screen {
  letters = ppm.read(letters_ppm) else panic("the sample is a PPM file")
  var screen = blank(width, height, paper), rng = random.new(seed)
  for top in 0..=height - letters.height by line_height {
    var left = 0, ink = next_ink()
    while left + tile_width <= width {
      letter = rng.below(advances.size)
      draw_letter(edit screen, left, top, letters, letter, ink)

      // A letter's true width has a fraction, so the gap after it isn't always the same.
      left += advances[letter] - rng.below(2)
      if rng.below(5) == 0 { (left, ink) = (left + 4, next_ink()) }
    }
  }

  screen
}

// Each channel has a coverage of its own.
fn draw_letter(edit screen: Screen, left: Int, top: Int, letters: Screen, letter: Int, ink: u32) {
  for y in 0..letters.height {
    tile = letters.rgb[3 * (y * letters.width + letter * tile_width)..][..3 * tile_width]
    edit row = screen.rgb[3 * ((top + y) * screen.width + left)..][..tile.size]
    for i, edit level in row {
      ink_share = Int(ink.be_bytes()[1 + i % 3]) * (255 - tile[i])
      level = u8((ink_share + Int(level) * tile[i] + 127) / 255)
    }
  }
}
