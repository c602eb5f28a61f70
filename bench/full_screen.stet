// Packs 4K screens, both of text and of the kinds that are slowest, and fails if one isn't restored
// or takes a second.
import error
import random
import ../demo/board { draw_board }
import ../demo/drawing { Font }
import ../demo/page { draw_page }
import ../smoothtext { Screen }

const width = 3840
const height = 2160

fn check(name: Str, screen: Screen, max_size: Int) {
  // A slow run gets more tries, since other work on the machine can only slow it down.
  var packed = List<u8>(), best = 1h
  for _ in 0..5 {
    start = Clock.monotonic()
    packed = smoothtext.pack(screen)
    best = min(best, Clock.monotonic() - start)
    if best < 1s { break }
  }

  Console.print("{name}: {packed.size.with_commas()} bytes in {best.ms()} ms")
  if smoothtext.unpack(packed) != screen { fail error.other("{name}: it wasn't restored") }
  if packed.size > max_size { fail error.other("{name}: it's over {max_size} bytes") }
  if best >= 1s { fail error.other("{name}: it took too long") }
}

fn grays(level_at: fn(Int, Int) -> Int) -> Screen {
  var rgb = List<u8>()
  for y in 0..height {
    for x in 0..width { rgb.grow_by(3, u8(level_at(x, y))) }
  }

  Screen { width, height, rgb }
}

// Blots of random colors. The bottom half repeats the top, but from too far back to be remembered.
fn blots_twice(edit rng: random.Rng) -> Screen {
  rows = 1088
  var rgb = rng.bytes(3 * width * rows)
  for i, edit byte in rgb {
    if i / 3 % 10 == 0 or i / (3 * width) % 16 == 0 { byte = 0 }
  }

  Screen { width, height, rgb: concat([rgb, rgb[..3 * width * (height - rows)]]) }
}

fn main() {
  for size in [12, 16, 40] {
    (screen, characters) = draw_board(width, height, Font.new(size, :twice), 1)
    check("{characters} characters", screen, 2 * characters + 50_000)
  }

  // The first format takes 1.85 MB for this page. The second is known to be far worse on such text,
  // as README.md says, and mustn't get any worse unnoticed.
  check("a page of subpixel text", draw_page(width, height, 0xff_ff_ff, 1, () => 0), 5_300_000)

  var rng = random.new(1)
  raw_size = 3 * width * height
  check("noise", Screen { width, height, rgb: rng.bytes(raw_size) }, raw_size + raw_size / 100)
  check("dots", grays((x, y) => x % 2 * (y % 2) * 255), 10_000)
  check("specks", grays((_, _) => if rng.below(4) == 0 { 255 } else { 0 }), raw_size / 16)
  check(
    "marks that never repeat",
    grays((x, y) => if x % 10 == 0 or y % 16 == 0 { 0 } else { rng.below(256) }),
    raw_size / 3,
  )

  check("blots that repeat once", blots_twice(edit rng), raw_size)
}
