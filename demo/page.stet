// A page of made-up words in a real renderer's letters, with subpixel (LCD) smoothing. Neighboring
// letters' fringes run together, as they do in any small proportional font.
import random
import ../smoothtext { Screen }
import ./drawing { blank }
import ./ppm

// Cairo and FreeType drew the letters a to z in black on white, in 11 px DejaVu Serif.
const letters_ppm: [u8] = embed "../samples/letters.ppm"
const tile_width = 16
const advances = [7, 7, 6, 7, 7, 4, 7, 7, 4, 3, 7, 4, 10, 7, 7, 7, 7, 5, 6, 4, 7, 6, 9, 6, 6, 6]
const line_height = 13

// Each word has the ink that `next_ink` returns. Each seed gives other words.
pub fn draw_page(width: Int, height: Int, paper: u32, seed: Int, next_ink: fn() -> u32) -> Screen {
  letters = ppm.read(letters_ppm) else panic("the sample is a PPM file")
  var screen = blank(width, height, paper), rng = random.new(seed)
  for top in 0..=height - letters.height by line_height {
    var left = 0, ink = next_ink()
    while left + tile_width <= width {
      letter = rng.below(advances.size)
      draw_letter(edit screen, left, top, letters, letter, ink)

      // A letter's true width has a fraction, so the gap after it isn't always the same.
      left += advances[letter] - rng.below(2)
      if rng.below(5) == 0 { (left, ink) = (left + 4, next_ink()) }
    }
  }

  screen
}

// A way of filling a page, for tests. `gap` is added after each letter, and up to `jitter` is taken
// away. The words are drawn from `vocabulary` different ones, and each has one of the `inks`.
pub data Prose {
  width: Int = 3840,
  height: Int = 2160,
  paper: u32 = 0xff_ff_ff,
  inks: List<u32> = [0],
  gap: Int = 0,
  jitter: Int = 0,
  line_height: Int = line_height,
  vocabulary: Int = 1 << 30,
}

// None is larger than a 4K screen.
const screens = [(3840, 2160), (3840, 2160), (2560, 1440), (1280, 720), (300, 2160), (3840, 100)]

// In green on black, only one channel changes, so there are no colored fringes to be seen.
const schemes: List<(u32, List<u32>)> = [
  (0xff_ff_ff, [0]),
  (0xc0_c0_c0, [0xa0_a0_a0]),
  (0, [0x00_ff_00]),
  (0x10_12_18, [0xe8_e8_e8, 0x40_e0_70, 0xff_58_50, 0xff_b0_30]),
]

pub fn any_prose(edit rng: random.Rng) -> Prose {
  (width, height) = screens[rng.below(screens.size)]
  (paper, inks) = schemes[rng.below(schemes.size)]
  Prose {
    width,
    height,
    paper,
    inks,
    gap: rng.below(3),
    jitter: rng.below(2),
    line_height: rng.between(10, 15),
    vocabulary: [30, 300, 3000, 1 << 30][rng.below(4)],
  }
}

// Each line's words depend only on its seed.
pub fn Prose.draw(self, seed_of_line: fn(Int) -> Int) -> Screen {
  letters = ppm.read(letters_ppm) else panic("the sample is a PPM file")
  var screen = blank(@width, @height, @paper)
  for top in 0..=@height - letters.height by @line_height {
    var left = 0, rng = random.new(seed_of_line(top / @line_height))
    while left + tile_width <= @width {
      var spelling = random.new(rng.below(@vocabulary))
      ink = @inks[rng.below(@inks.size)]
      for _ in 0..spelling.between(2, 9) {
        if left + tile_width > @width { break }
        letter = spelling.below(advances.size)
        draw_letter(edit screen, left, top, letters, letter, ink)
        left += advances[letter] + @gap - spelling.below(@jitter + 1)
      }

      left += 4
    }
  }

  screen
}

// Each channel has a coverage of its own.
fn draw_letter(edit screen: Screen, left: Int, top: Int, letters: Screen, letter: Int, ink: u32) {
  for y in 0..letters.height {
    tile = letters.rgb[3 * (y * letters.width + letter * tile_width)..][..3 * tile_width]
    edit row = screen.rgb[3 * ((top + y) * screen.width + left)..][..tile.size]
    for i, edit level in row {
      ink_share = Int(ink.be_bytes()[1 + i % 3]) * (255 - tile[i])
      level = u8((ink_share + Int(level) * tile[i] + 127) / 255)
    }
  }
}
