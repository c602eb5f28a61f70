// Screens and helpers that several of the test files share. The saved samples were packed from
// these screens, so what they draw mustn't change.
import ../bench/ends { Ends }
import ../codec/forgetting { Forgetting }
import ../codec/packet
import ../demo/board { draw_board }
import ../demo/drawing { Font, blank, fill }
import ../demo/page { draw_page }
import ../demo/ppm
import ../smoothtext { Screen }

pub type Color = u32 where it <= 0xff_ffff

pub fn small_board(seed: Int) -> Screen { draw_board(300, 60, Font.new(14, :twice), seed).0 }

pub fn small_page(seed: Int) -> Screen { draw_page(200, 52, 0xff_ff_ff, seed, () => 0) }

// Cairo and FreeType drew this: four prices in four pairs of colors, then ordinary text, text with
// colored fringes, and a gradient.
const cairo_ppm: [u8] = embed "../samples/cairo.ppm"

pub fn cairo_screen() -> Screen { ppm.read(cairo_ppm) else panic("the sample is a PPM file") }

// At this width, a strip has 128 rows.
pub fn fading(font: Font, shade: Color) -> Screen {
  var screen = blank(4096, 130, 0x10_10_10)
  font.draw(edit screen, 4, 4, "0123456789 9876543210", 0xff_ff_ff)
  fill(edit screen, 0, 30, 100, 20, shade)
  font.draw(edit screen, 4, 32, "40.96", 0xff_ff_ff)
  screen
}

pub fn forgetting_before(packed: [u8]) -> Forgetting? { packet.read(packed)?.header.forgetting }

// A small dictionary is quicker to set up.
pub fn small_ends(
  memory_limit: Int = 400_000,
  screen_allowance: Int = 1 << 24,
  series_length: Int = 0,
) -> Ends {
  Ends.new(memory_limit, screen_allowance, series_length)
}
