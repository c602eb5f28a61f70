// Packs full screens, both of text and of the kinds that are slowest, alone and in series. It fails
// if one isn't restored, takes a second or has grown.
import error
import random
import ../codec/dictionary { Dictionary }
import ../codec/mask_table { Mask }
import ../codec/packet
import ../demo/board { draw_board }
import ../demo/drawing { Font, blank, fill, paint }
import ../demo/page { draw_page }
import ../demo/tiling { Tiling, any_tiling }
import ../smoothtext { Packer, Screen }
import ./checks { expect_that }
import ./ends { Ends, check_alone }

const width = 3840
const height = 2160
const limits = [0, 20_000, 300_000, smoothtext.default_memory_limit]

// A later screen is slowest when the dictionary fills up, so the series has to make it forget.
fn check_forgetful_series(name: Str, memory_limit: Int, count: Int, next_screen: fn() -> Screen) {
  var ends = Ends.new(memory_limit, screen_allowance: 0), has_forgotten = false
  for number in 0..count {
    packed = ends.check("{name}, screen {number}", next_screen())
    has_forgotten = has_forgotten or packet.read(packed)?.header.forgetting != :nothing
  }

  expect_that(has_forgotten, "the dictionary forgot during {name}")
}

fn grays(level_at: fn(Int, Int) -> Int) -> Screen {
  var rgb = List<u8>()
  for y in 0..height {
    for x in 0..width { rgb.grow_by(3, u8(level_at(x, y))) }
  }

  Screen { width, height, rgb }
}

fn marks(edit rng: random.Rng) -> Screen {
  grays((x, y) => if x % 10 == 0 or y % 16 == 0 { 0 } else { rng.below(256) })
}

// Blots of random colors. The bottom half repeats the top, but from too far back to be remembered.
fn blots_twice(edit rng: random.Rng) -> Screen {
  rows = 1088
  var rgb = rng.bytes(3 * width * rows)
  for i, edit byte in rgb {
    if i / 3 % 10 == 0 or i / (3 * width) % 16 == 0 { byte = 0 }
  }

  Screen { width, height, rgb: concat([rgb, rgb[..3 * width * (height - rows)]]) }
}

// This is the most matching that real text needs, so the limit on the packer's effort mustn't cut
// it short.
fn check_prices_in_own_colors() {
  font = Font.new(12, :twice)
  var screen = blank(width, height, 0), packer = Packer.new(), rng = random.new(3)
  for top in 0..height - font.height by font.height + 1 {
    for left in 0..width - 8 * font.advance by 8 * font.advance + 1 {
      fill(edit screen, left, top, 8 * font.advance, font.height, u32(rng.below(1 << 24)))
      price = "{rng.between(1000, 9999)}.{rng.between(10, 99)}"
      font.draw(edit screen, left + font.advance, top, price, u32(rng.below(1 << 24)))
    }
  }

  check_alone("prices in colors of their own", screen, 2_200_000)
  _ = packer.pack(screen)
  if packer.counts.learned + packer.counts.plain > 100 { fail error.other("{packer.counts}") }
}

// Copies of one large mark, between rows of dots that are mostly known and otherwise all different.
fn large_copies(ink: u32, wobble: Int) -> Screen {
  var rng = random.new(1), screen = blank(width, height, 0)
  mask = List.filled_by(60 * 60, _ => 60 + rng.below(130))
  for top in 2..height - 68 by 68 {
    for left in 2..width - 62 by 62 {
      var noise = random.new(2)
      for i, coverage in mask {
        shade = ink + u32(noise.below(wobble + 1) * 0x01_00_00 + noise.below(wobble + 1))
        paint(edit screen, left + i % 60, top + i / 60, shade, coverage, :twice)
      }
    }

    for left in 2..width - 6 by 6 {
      is_odd = wobble > 0 and left % 30 == 2
      fill(
        edit screen,
        left,
        top + 63,
        2,
        2,
        if is_odd { u32(rng.between(1, 0xff_ff_ff)) } else { 0xff_ff_ff },
      )
    }
  }

  screen
}

// A strip may pay the corrections of a few cells in new colors itself. Paying them for each of
// these would take about a second on one core, and the size shows that on any number.
fn check_large_copies() {
  var packer = Packer.new()
  _ = packer.pack(large_copies(0xff_ff_ff, 0))
  size = packer.pack(large_copies(0xf0_e0_d0, 2)).size
  Console.print("large copies in new colors: {size.with_commas()} bytes")
  if size > 1_000_000 { fail error.other("each copy paid its own corrections") }
}

fn check_tiling(tiling: Tiling, memory_limit: Int = smoothtext.default_memory_limit) {
  check_alone("{tiling} in {memory_limit}", tiling.draw(), memory_limit: memory_limit)
}

// A screen may begin by forgetting what its last try learned, the renditions, or everything. The
// largest dictionary is four times this one's size, so here each may take only a small part of the
// second.
fn check_forgetting(edit rng: random.Rng) {
  var dictionary = Dictionary.new(1 << 30)
  while dictionary.masks.has_room(150) {
    _ = dictionary.learn(Mask { width: 10, height: 15, coverage: rng.bytes(150) })
  }

  full = dictionary.masks.size
  for kept in [full, full - 1, full - rng.between(2, 10_000), 0] {
    var fastest = 1h
    for _ in 0..3 {
      var spare = copy dictionary
      start = Clock.monotonic()
      spare.forget(kept)
      fastest = min(fastest, Clock.monotonic() - start)
    }

    Console.print("forgetting {full - kept} masks: {fastest.ms()} ms")
    if fastest > 50ms { fail error.other("forgetting took too long") }
  }
}

fn main() {
  for size in [12, 16, 40] {
    (screen, characters) = draw_board(width, height, Font.new(size, :twice), 1)
    check_alone("{characters} characters", screen, 2 * characters + 50_000)
  }

  var rng = random.new(1)
  raw_size = 3 * width * height
  check_alone(
    "noise",
    Screen { width, height, rgb: rng.bytes(raw_size) },
    raw_size + raw_size / 100,
  )
  check_alone("dots", grays((x, y) => x % 2 * (y % 2) * 255), 10_000)
  check_alone("specks", grays((_, _) => if rng.below(4) == 0 { 255 } else { 0 }), raw_size / 16)
  check_alone("marks that never repeat", marks(edit rng), raw_size / 3)
  check_alone("blots that repeat once", blots_twice(edit rng), raw_size)

  // Words in random colors don't repeat, so they're not worth forgetting for. The later ones are.
  var pages = 0
  check_forgetful_series("subpixel text in random colors, then in one", 1 << 20, 6, () => {
    pages += 1
    if pages > 4 {
      return draw_page(width, height, 0x10_10_10, pages, () => u32(pages << 20))
    }

    draw_page(width, height, 0x10_10_10, rng.below(1000), () => u32(rng.below(1 << 24)))
  })

  check_forgetful_series("blots", smoothtext.default_memory_limit, 3, () => blots_twice(edit rng))

  // With these limits, room runs out early in a screen and then just before the end of one.
  check_forgetful_series("marks", smoothtext.default_memory_limit, 2, () => marks(edit rng))
  check_forgetful_series("marks in 32 MiB", 32 << 20, 3, () => marks(edit rng))

  for _ in 0..40 {
    check_tiling(any_tiling(edit rng), limits[rng.below(limits.size)])
  }

  check_prices_in_own_colors()
  check_large_copies()
  check_forgetting(edit rng)

  // These lines are followed to the left, for as far as a line can go.
  check_tiling(Tiling { width: 65_535, height: 16, mark_width: 1, mark_height: 1, lead: 100 })

  // These marks have many copies, and the dictionary has no room to remember them.
  check_tiling(Tiling { mark_width: 9, mark_height: 14, kinds: 300, tint: 60 }, 20_000)

  // These never repeat, and each is just close enough to an earlier one to be tried as its mask.
  check_tiling(Tiling { mark_width: 29, mark_height: 29, kinds: 1 << 30, grain: 20, tint: 5 })
}
