// A made-up display of prices, some of which are flashing.
import random
import ../smoothtext { Screen }
import ./drawing { Font, blank, fill }

const stripes: List<u32> = [0x10_12_18, 0x18_1c_26]
const grid_line: u32 = 0x30_34_40
const amber: u32 = 0xff_b0_30
const inks: List<u32> = [0xe8_e8_e8, 0x40_e0_70, 0xff_58_50]

// Returns the screen, and how many characters are on it. Each seed gives other prices.
pub fn draw_board(width: Int, height: Int, font: Font, seed: Int) -> (Screen, Int) {
  var screen = blank(width, height, grid_line), rng = random.new(seed), characters = 0
  field_width = 8 * font.advance
  for row in 0..height / (font.height + 1) {
    for column in 0..width / (field_width + 1) {
      (text, ink) = if column % 6 == 0 { (ticker(edit rng), amber) } else { quote(edit rng) }
      is_flashing = column % 6 != 0 and rng.below(8) == 0
      background = if is_flashing { flash(edit rng) } else { stripes[row % 2] }

      (left, top) = (column * (field_width + 1), row * (font.height + 1))
      fill(edit screen, left, top, field_width, font.height, background)
      text_left = left + field_width - text.size * font.advance - 2
      font.draw(edit screen, text_left, top, text, if is_flashing { 0xff_ff_ff } else { ink })
      characters += text.size
    }
  }

  (screen, characters)
}

fn ticker(edit rng: random.Rng) -> Text {
  var text = ""
  for _ in 0..4 { text.add("{Char("AEKNRT"[rng.below(6)])}") }
  text
}

fn quote(edit rng: random.Rng) -> (Text, u32) {
  trend = rng.below(3)
  ("{["", "+", "-"][trend]}{rng.below(1000)}.{rng.below(100).zero_pad(2)}", inks[trend])
}

// Green or red, at one of 16 stages of fading.
fn flash(edit rng: random.Rng) -> u32 {
  strength = u32(0x30 + 8 * rng.below(16))
  0x10_12_18 + (strength << if rng.chance(0.5) { 8 } else { 16 })
}
