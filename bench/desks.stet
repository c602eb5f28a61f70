// Packs series with a screen allowance. It fails if a screen isn't restored, takes a second, or
// pays for more than what changed.
import random
import ../codec/geometry { Rect }
import ../codec/moves
import ../codec/packet
import ../codec/strips { Strips }
import ../demo/board { draw_board }
import ../demo/desk { Desk, Habits, any_desk }
import ../demo/drawing { Font, Pane, blank, fill, noise, paste, scroll }
import ../demo/floor { Floor }
import ../demo/page { draw_page }
import ../demo/tiling { Tiling }
import ../smoothtext { Packer, Screen, Unpacker }
import ./checks { expect_that, refusal, seeds_from_args }
import ./ends { Ends, allowance }

const width = 3840
const height = 2160

fn page(seed: Int) -> Screen { draw_page(width, height, 0xff_ff_ff, seed, () => 0) }

fn board(seed: Int) -> Screen { draw_board(width, height, Font.new(14, :twice), seed).0 }

// An unchanged screen takes at most 256 bytes, in any shape and even with no dictionary.
fn check_repeats() {
  for screen in [page(1), noise(width, height, 1), noise(30_841, 268, 1), noise(126, 65_535, 1)] {
    for limit in [smoothtext.default_memory_limit, 0] {
      var ends = Ends.new(limit)
      _ = ends.check("a screen", screen)
      _ = ends.check("the same again", screen, 256)
      expect_that(ends.packer.pixels_taken == screen.width * screen.height, "it's all taken")
    }
  }
}

// A small change costs little, and a refused screen doesn't lose the one that an unpacker keeps.
fn check_small_changes() {
  var screens = List.filled(3, noise(width, height, 1)), ends = Ends.new()
  for edit screen in screens[1..] {
    paste(
      edit screen,
      Pane { left: 1001, top: 503, width: 100, height: 100 },
      noise(width, height, 2),
    )
  }

  screens[2].rgb[allowance - 1] ^= 1
  _ = ends.check("noise", screens[0])
  var packer = copy ends.packer, unpacker = copy ends.unpacker
  _ = ends.check("another square", screens[1], 40_000)
  _ = ends.check("another level", screens[2], 2000)

  (second, third) = (packer.pack(screens[1]), packer.pack(screens[2]))
  var damaged = copy second
  damaged[second.size / 2] ^= 4
  expect_that(refusal(edit unpacker, third) == :out_of_order, "the third is refused")
  expect_that(refusal(edit unpacker, damaged) == :damaged, "damage is refused")
  expect_that(unpacker.unpack(second) == screens[1], "the second opens")
  expect_that(unpacker.unpack(third) == screens[2], "the third opens")
}

// A page that scrolls pays only for the rows that come in.
fn check_scrolled_page() {
  var ends = Ends.new(), screen = page(2)
  scroll(edit screen, Pane { left: 0, top: 0, width, height }, page(1), 0, -41)
  _ = ends.check("a page", page(1))
  _ = ends.check("moved up", screen, 40_000)
}

// Panes that scroll in different ways on one screen are all followed.
fn check_three_panes() {
  var ends = Ends.new(), first = page(1)
  picture = Pane { left: 2000, top: 1200, width: 1500, height: 800 }
  paste(edit first, picture, noise(width, height, 1))
  var second = copy first
  for (pane, fresh, right, down) in [
    (Pane { left: 0, top: 0, width: 1900, height }, page(2), 0, -13),
    (Pane { left: 1900, top: 0, width: 1940, height: 1100 }, page(2), 0, 26),
    (picture, noise(width, height, 2), -5, 0),
  ] {
    paste(edit second, pane, fresh)
    scroll(edit second, pane, first, right, down)
  }

  _ = ends.check("a page with noise", first)
  _ = ends.check("three panes", second, 100_000)
}

// An allowance pays on a real load, and the floor's exact size with none shows any change in the
// packer's choices. The sum leaves out the first screen, those with a photograph and those that
// follow one.
fn check_floor() {
  var floor = Floor.new(1), ends = Ends.new(), plain = Packer.new(), sum = 0, plain_sum = 0
  for number in 0..60 {
    screen = floor.next_screen()
    size = ends.check("the floor, screen {number}", screen).size
    if number % 10 is 1..=8 { sum += size }
    plain_sum += plain.pack(screen).size
  }

  Console.print("48 screens of the floor: {sum.with_commas()} bytes")
  expect_that(sum <= 2_400_000, "they're within 2,400,000 bytes")
  expect_that(plain_sum == 22_748_082, "the floor takes 22,748,082 bytes with no allowance")
}

// Each end keeps a screen only if its allowance holds it, to the byte.
fn check_allowances() {
  screen = noise(640, 480, 1)
  var packer = Packer.new(screen_allowance: 921_600), short = Packer.new(screen_allowance: 921_599)
  var unpacker = Unpacker.new(screen_allowance: 921_600)
  var short_unpacker = Unpacker.new(screen_allowance: 921_599)
  var plain = Unpacker.new()
  (first, second) = (packer.pack(screen), packer.pack(screen))
  expect_that(second.size <= 256, "an allowance that just holds it is enough")
  expect_that(unpacker.unpack(first) == screen and unpacker.unpack(second) == screen, "both open")
  expect_that(short_unpacker.unpack(first) == screen, "the first opens with a byte less")
  expect_that(
    refusal(edit short_unpacker, second) == :needs_allowance(921_600),
    "the second is refused",
  )
  for _ in 0..2 {
    expect_that(
      plain.unpack(short.pack(screen)) == screen and short.pixels_taken == 0,
      "a byte less takes none",
    )
  }
}

// Nothing is taken after a restart, or from a screen of another shape.
fn check_fresh_starts() {
  var ends = Ends.new()
  _ = ends.check("a page", page(1))
  ends.packer.restart()
  expect_that(smoothtext.unpack(ends.packer.pack(page(1))) == page(1), "a restart opens alone")
  expect_that(ends.packer.pixels_taken == 0, "a restart takes none")

  ends = Ends.new()
  wide = noise(640, 480, 1)
  tall = Screen { width: 480, height: 640, rgb: wide.rgb }
  _ = ends.check("wide", wide)
  _ = ends.check("tall", tall)
  expect_that(ends.packer.pixels_taken == 0, "another shape takes none")
  _ = ends.check("tall again", tall, 256)
}

// A page's letters would use up a strip's time for unfamiliar cells, if those that are taken
// counted.
fn check_recognition() {
  var ends = Ends.new(), screen = page(1)
  font = Font.new(16)
  for i in 0..3 {
    for top in [10, 250, 1060, 2100] {
      fill(edit screen, 3000, top, 200, 22, u32(0x10_20_08 * i))
      font.draw(edit screen, 3010, top + 3, "0123456789", 0xff_ff_ff - u32(0x11_00_20 * i))
    }

    _ = ends.check("digits on a page", screen)
    expect_that(
      i == 0 or (ends.packer.counts.reused, ends.packer.counts.learned) == (40, 0),
      "digits are recognized in new colors",
    )
  }
}

// Twelve of the smallest panes scroll, each in its own way, on a screen that otherwise stays. Nine
// tenths of what's left of each has to be taken, and the screen may cost twice what came in.
fn check_small_panes(name: Str, seed: Int, first: Screen, fresh: Screen) {
  white = blank(width, height, 0xff_ff_ff)
  var rng = random.new(seed), second = copy first, alone = copy white, remains = List<Rect>()
  for i in 0..12 {
    (left, top) = (i % 4 * 900 + rng.below(640), i / 4 * 700 + rng.below(570))
    pane = Pane { left, top, width: 256, height: 128 }
    half = if i % 2 == 0 { 128 } else { 64 }
    distance = [1, half, rng.between(2, half)][i % 3] * if rng.chance(0.5) { 1 } else { -1 }
    (right, down) = if i % 2 == 0 { (distance, 0) } else { (0, distance) }
    paste(edit second, pane, fresh)
    scroll(edit second, pane, first, right, down)
    paste(edit alone, pane, fresh)
    scroll(edit alone, pane, white, right, down)
    remains.push(Rect {
      left: left + max(right, 0),
      top: top + max(down, 0),
      right: left + 256 + min(right, 0),
      bottom: top + 128 + min(down, 0),
    })
  }

  var ends = Ends.new()
  _ = ends.send(first)
  packed = ends.check("small panes of {name}", second, 2 * smoothtext.pack(alone).size)
  parts = packet.read(packed) else panic("the packet is real")
  taken = (moves.read(parts.moves, Strips { width, height }) else panic("it has moves")).flatten()
  for box in remains {
    area = taken.sum(move => shared_area(move.box, box))
    expect_that(10 * area >= 9 * box.area(), "the pane of {name} at {box} is followed")
  }
}

fn shared_area(a: Rect, b: Rect) -> Int {
  max(min(a.right, b.right) - max(a.left, b.left), 0)
    * max(min(a.bottom, b.bottom) - max(a.top, b.top), 0)
}

// Specks break what can be taken into a great many boxes. That's the slowest to plan, and it's not
// worth it if the marks were cheap anyway.
fn check_specks(tiling: Tiling, memory_limit: Int, gap: Int) {
  screen = tiling.draw()
  var rng = random.new(gap)
  var specked = copy screen
  var ends = Ends.new(memory_limit)
  var plain = Packer.new(memory_limit)
  for _ in 0..screen.rgb.size / 3 / gap { specked.rgb[rng.below(screen.rgb.size)] ^= 1 }
  _ = ends.send(specked)
  _ = plain.pack(specked)
  size = plain.pack(screen).size
  _ = ends.check("{tiling} after specks", screen, size + size / 50 + 100)
}

const sizes = [(1920, 1080), (1280, 720), (640, 480), (3840, 400)]
const limits = [0, 20_000, 300_000, 1 << 20, 8 << 20, 8 << 20]

// After each screen, the series is within 2% and 100 bytes a screen of one with no allowance.
fn compare(name: Str, memory_limit: Int, count: Int, next_screen: fn() -> Screen) {
  Console.print(name)
  var ends = Ends.new(memory_limit), plain = Packer.new(memory_limit), plain_size = 0
  for number in 1..=count {
    screen = next_screen()
    _ = ends.send(screen)
    plain_size += plain.pack(screen).size
    expect_that(
      ends.size <= plain_size + plain_size / 50 + 100 * number,
      "{name} is within its bound",
    )
  }

  Console.print("  {ends.size.with_commas()} bytes, against {plain_size.with_commas()}")
}

fn compare_any_desk(seed: Int) {
  var rng = random.new(seed)
  ((across, down), limit) = (sizes[rng.below(sizes.size)], limits[rng.below(limits.size)])
  var desk = any_desk(seed, across, down)
  compare("desk {seed}", limit, 10, () => desk.next_screen())
}

// Here nothing else is saved to make up for it, if taking pixels leaves the dictionary or the
// layout worse off. That takes many screens to show.
fn compare_any_board(seed: Int) {
  var rng = random.new(seed), desk = Desk.new(seed, 1280, 720)
  desk.add(
    Pane { left: 0, top: 0, width: 1280, height: 720 },
    Habits {
      content: :prices,
      is_sideways: rng.chance(0.3),
      scrolls: [0.0, 0.02, 0.3][rng.below(3)],
      max_step: 1 << rng.below(8),
      is_replaced: [0.0, 0.03][rng.below(2)],
      ticks: [15, 60, 180, 600][rng.below(4)],
    },
  )

  limit = [60_000, 150_000, 300_000, 1 << 20, 8 << 20][rng.below(5)]
  compare("board {seed}", limit, 50, () => desk.next_screen())
}

fn main() {
  seeds = seeds_from_args()
  for seed in seeds {
    compare_any_desk(seed)
    compare_any_board(seed)
  }

  // Its dictionary forgets during a scroll, and its layout is too small for the lower strips.
  compare_any_board(1333)

  // Their dictionaries can't hold one screen's characters, so they forget on each.
  for seed in [2417, 4040, 5077, 7202] { compare_any_board(seed) }

  // A scroll leaves some of their characters across the top of a strip.
  for seed in [8753, 8942] { compare_any_board(seed) }

  for i in 0..seeds.size by 8 {
    seed = seeds[i]
    check_small_panes("text", seed, page(1), page(2))
    check_small_panes("noise", seed, noise(width, height, 1), noise(width, height, 2))
    check_small_panes("prices", seed, board(1), board(2))
  }

  check_recognition()
  check_specks(Tiling { mark_width: 6, mark_height: 6 }, 20_000, 300)
  check_specks(Tiling { mark_width: 3, mark_height: 4, kinds: 3000, grain: 20 }, 300_000, 10)
  check_specks(
    Tiling { mark_width: 29, mark_height: 29, kinds: 1 << 30, grain: 20, tint: 5 },
    8 << 20,
    10,
  )

  check_repeats()
  check_small_changes()
  check_scrolled_page()
  check_three_panes()
  check_floor()
  check_allowances()
  check_fresh_starts()
}
