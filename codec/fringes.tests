import random
import ../demo/board { draw_board }
import ../demo/drawing { Font, Rounding, blank }
import ../demo/page { draw_page }
import ../smoothtext { Screen }

fn has_fringes(screen: Screen) -> Bool {
  are_seen(Picture { width: screen.width, height: screen.height, rgb: screen.rgb })
}

// Any two colors in which some channel differs by 128.
fn any_colors(seed: u32) -> (Color, Color) {
  var rng = random.new(seed)
  (paper, ink, shift) = (u32(rng.below(1 << 24)), u32(rng.below(1 << 24)), 8 * rng.below(3))
  (paper, (ink & ~(u32(0xff) << shift)) | ((paper ^ 0x80_80_80) & (u32(0xff) << shift)))
}

test "fringes are seen on subpixel text in any colors" (seed: u32) {
  (paper, ink) = any_colors(seed)
  expect has_fringes(draw_page(150, 40, paper, seed, () => ink))
}

test "fringes are seen in colors that make most edges begin with a faint pixel" {
  expect has_fringes(draw_page(150, 40, 0xd9_4c_d5, 3_747_147_821, () => 0xa4_2d_55))
  expect has_fringes(draw_page(150, 40, 0xf9_77_97, 1_054_328_903, () => 0xba_f7_ba))
}

test "fringes are seen on a display that's upside down, or on its side" {
  page = draw_page(100, 100, 0xff_ff_ff, 1, () => 0)
  is_upside_down = each(false, true)
  rgb = List.filled_by(page.rgb.size, i => {
    from = if is_upside_down { 9999 - i / 3 } else { i / 3 % 100 * 100 + i / 300 }
    page.rgb[3 * from + i % 3]
  })

  expect has_fringes(Screen { ..page, rgb })
}

test "a board of prices with gray smoothing has no fringes" {
  font = Font.new(each(9, 12, 16), each(Rounding.all))
  expect not has_fringes(draw_board(400, 120, font, each(1, 2)).0)
}

test "noise has no fringes, and nor does a blank screen of any size" {
  var rng = random.new(1)
  expect not has_fringes(Screen { width: 99, height: 99, rgb: rng.bytes(3 * 99 * 99) })
  expect not has_fringes(blank(each(0, 1, 70), each(0, 1, 70), 0))
}

test "text is left on a strip until all of it is hidden" (seed: u32) {
  (paper, ink) = any_colors(seed)
  page = draw_page(300, 80, paper, seed, () => ink)
  picture = Picture { width: 300, height: 80, rgb: page.rgb }
  strip = Rect { left: 0, top: 20, right: 300, bottom: 80 }
  var cover = Cover.new(strip)
  for left in 0..300 by 10 { cover.add(Rect { ..strip, left, right: left + 4 }) }
  expect is_text_left(picture, strip, cover)
  cover.add(strip)
  expect not is_text_left(picture, strip, cover)
}
