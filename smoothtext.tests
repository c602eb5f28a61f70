import random
import ./bench/ends { Ends }
import ./demo/board { draw_board }
import ./demo/collage { Collage }
import ./demo/desk { Desk, Habits }
import ./demo/drawing { Font, Pane, Rounding, blank, fill, noise, paste, scroll }
import ./tests/screens { Color, small_board, small_page }

test "noise of any small size is restored" (seed: u8) {
  screen = noise(each(0, 1, 2, 17), each(0, 1, 2, 9), seed)
  expect unpack(pack(screen)) == screen
}

test "a board of prices is restored" {
  (screen, _) = draw_board(300, 90, Font.new(each(9, 16), each(Rounding.all)), 1)
  expect unpack(pack(screen, memory_limit: each(0, 1000, 8000, 400_000))) == screen
}

test "a screen of several strips is restored" {
  // At the largest width, a strip has 16 rows.
  var screen = Screen { width: 65_535, height: 17, rgb: List.filled(3 * 65_535 * 17, u8(9)) }
  screen.rgb[screen.rgb.size - 1] = 10
  packed = pack(screen)
  expect packed.size < 100 and unpack(packed) == screen
}

test "after a restart, a screen needs none of the earlier ones" {
  var packer = Packer.new(), unpacker = Unpacker.new()
  _ = unpacker.unpack(packer.pack(small_board(1)))
  packer.restart()
  packed = packer.pack(small_board(2))
  expect packed == pack(small_board(2)) and unpacker.unpack(packed) == small_board(2)
}

test "a packer says whether its last screen started a series, until it packs another" {
  var packer = Packer.new()
  expect not packer.started_series
  _ = packer.pack(noise(8, 6, 1))
  expect packer.started_series
  _ = packer.pack(noise(8, 6, 2))
  expect not packer.started_series
  packer.restart()
  expect not packer.started_series
  _ = packer.pack(noise(8, 6, 3))
  expect packer.started_series
  packer.restart()
  expect packer.started_series
}

// Text lands on other text, across patches, and partly off the screen.
fn collage(edit rng: random.Rng, font: Font) -> Screen {
  colors: List<Color> = [0, 0xff_ff_ff, 0x01_00_00, 0xe0_30_30, u32(rng.below(1 << 24))]
  var screen = blank(rng.between(1, 70), rng.between(1, 40), colors[rng.below(5)])
  for _ in 0..rng.below(12) {
    (x, y, color) = (rng.between(-8, 60), rng.between(-8, 36), colors[rng.below(5)])
    if rng.below(4) == 0 {
      fill(edit screen, x, y, rng.between(1, 40), rng.between(1, 16), color)
    } else {
      font.draw(edit screen, x, y, "{rng.below(300)}.1", color)
    }
  }

  screen
}

test "any series of collages is restored" (seed: u32) {
  var rng = random.new(seed), unpacker = Unpacker.new()
  var packer = Packer.new([0, 900, 3000, 50_000][rng.below(4)])
  font = Font.new(rng.between(6, 14), Rounding.all[rng.below(2)])
  for _ in 0..3 {
    screen = collage(edit rng, font)
    expect unpacker.unpack(packer.pack(screen)) == screen
  }
}

test "a solid mark is restored on two backgrounds, though its pixels don't show which" {
  var screen = blank(60, 12, 0x10_10_10), packer = Packer.new(), unpacker = Unpacker.new()
  fill(edit screen, 30, 0, 30, 12, 0x00_60_00)
  for left in [8, 45] { fill(edit screen, left, 4, 2, 3, 0xff_ff_ff) }
  for _ in 0..2 { expect unpacker.unpack(packer.pack(screen)) == screen }
}

// A small dictionary is quicker to set up.
fn small_ends(
  memory_limit: Int = 400_000,
  screen_allowance: Int = 1 << 24,
  series_length: Int = 0,
) -> Ends {
  Ends.new(memory_limit, screen_allowance, series_length)
}

test "an unchanged screen is taken whole, at any memory limit" {
  var ends = small_ends(memory_limit: each(0, 400_000))
  screen = each(noise(40, 30, 1), small_board(1), small_page(1))
  _ = ends.send(screen)
  expect ends.packer.pixels_taken == 0
  for _ in 0..2 {
    expect ends.send(screen).size <= 256
      and ends.packer.pixels_taken == screen.width * screen.height
    expect ends.packer.counts == Counts {}
  }

  _ = ends.send(small_board(2))
}

test "a screen is kept only if the packer's allowance holds it" {
  (screen, allowance) = (noise(40, 30, 1), each(0, 3599))
  var packer = Packer.new(400_000, allowance)
  var plain = Packer.new(400_000)
  var unpacker = Unpacker.new()
  for _ in 0..2 {
    packed = packer.pack(screen)
    expect packer.pixels_taken == 0 and packed == plain.pack(screen)
    expect unpacker.unpack(packed) == screen
  }
}

test "a screen of no pixels takes none" {
  var packer = Packer.new(0, each(0, 100))
  for _ in 0..2 { expect packer.pack(noise(0, 0, 1)).starts_with("STC2") }
}

test "nothing is taken after a restart, or from a screen of another shape or an earlier one" {
  var ends = small_ends(screen_allowance: 3600)
  wide = noise(40, 30, 1)
  tall = Screen { width: 30, height: 40, rgb: wide.rgb }
  for screen in [wide, tall, noise(41, 30, 1), tall] {
    _ = ends.send(screen)
    expect ends.packer.pixels_taken == 0
  }

  expect ends.send(tall).size <= 256
  ends.packer.restart()
  expect unpack(ends.packer.pack(tall)) == tall and ends.packer.pixels_taken == 0
}

test "only what changed is paid for, even if it's one level of one pixel" {
  var ends = small_ends(), screen = noise(100, 60, 1)
  _ = ends.send(screen)
  at = each(0, 3 * 2950 + 1, 3 * 6000 - 1)
  screen.rgb[at] ^= 1
  expect ends.send(screen).size < 150 and ends.packer.pixels_taken > 5980
}

test "exactly the still half of a screen is taken" {
  set_time_limit(120s)
  var ends = small_ends(each(default_memory_limit, 0), 921_600), screen = noise(640, 480, 1)
  _ = ends.send(screen)
  paste(edit screen, Pane { left: 0, top: 0, width: 320, height: 480 }, noise(640, 480, 2))
  packed = ends.send(screen)
  expect packed.starts_with("STCM") and packed.size < 462_000
  expect ends.packer.pixels_taken == 153_600
}

// A strip this small may have only a move or two.
test "a thin screen is restored, however many parts of it stayed" {
  var ends = small_ends(memory_limit: 0), screen = noise(each(27, 31, 63, 127), 1, 1)
  _ = ends.send(screen)
  for x in 13..screen.width by each(14, 17) { screen.rgb[3 * x] ^= 1 }
  expect ends.send(screen) succeeds
}

test "characters that are taken aren't counted, and those that changed are still recognized" {
  var ends = small_ends(), screen = noise(200, 60, 1)
  font = Font.new(16)
  fill(edit screen, 20, 10, 160, 44, 0)
  font.draw(edit screen, 24, 12, "0123456789", 0xff_ff_ff)
  _ = ends.send(screen)
  fill(edit screen, 30, 32, 100, 20, 0x10_60_10)
  font.draw(edit screen, 34, 34, "4096", 0xff_e0_40)
  expect ends.send(screen).size < 200 and ends.packer.counts == Counts { reused: 4 }
}

test "any series of collages is restored with an allowance" (seed: u32) {
  set_time_limit(120s)
  var ends = small_ends(memory_limit: [0, 3000, 50_000][seed % 3])
  var changing = Collage.new(seed, 90, 40)
  for _ in 0..5 { expect ends.send(changing.next_screen(6)) succeeds }
}

test "a pane that scrolled pays only for what came in" {
  set_time_limit(120s)
  var ends = small_ends(), screen = noise(150, 110, 1)
  (first, pane) = (copy screen, Pane { left: 7, top: 5, width: 130, height: 100 })
  (right, down) = each((3, 0), (-50, 0), (0, 40), (0, -1))
  _ = ends.send(first)
  paste(edit screen, pane, noise(150, 110, 2))
  scroll(edit screen, pane, first, right, down)
  fresh = right.abs() * pane.height + down.abs() * pane.width
  expect ends.send(screen).size < 4 * fresh + 200
  expect ends.packer.pixels_taken == 150 * 110 - fresh
}

// The finder takes each square between the lines for a cell.
test "grid lines that stay put don't lose a pane that scrolls under them" {
  set_time_limit(120s)
  var ends = small_ends(), desk = Desk.new(1, 160, 100)
  desk.add(
    Pane { left: 0, top: 0, width: 160, height: 100 },
    Habits { content: :noise, is_sideways: each(false, true), scrolls: 1.0, max_step: 4, grid: 20 },
  )
  first = ends.send(desk.next_screen()).size
  expect 6 * ends.send(desk.next_screen()).size < first
}

// Packs the screens, and returns the numbers of those that started a series, counting from 1.
fn starts_among(edit packer: Packer, screens: [Screen]) -> List<Int> {
  var unpacker = Unpacker.new(screen_allowance: 1 << 24), starts = List<Int>()
  for i, screen in screens {
    packed = packer.pack(screen)
    expect unpacker.unpack(packed) == screen
    if packer.started_series {
      expect packed == pack(screen, packer.memory_limit) and unpack(packed) == screen
      starts.push(i + 1)
    } else {
      expect unpack(packed) fails :out_of_order | :needs_allowance(_)
    }
  }

  starts
}

test "a new series starts each time that one has its length" {
  (length, starts): (Int, List<Int>) =
    each((0, [1]), (1, [1, 2, 3, 4, 5]), (2, [1, 3, 5]), (4, [1, 5]), (5, [1]), (0xffff_ffff, [1]))
  var packer = Packer.new(100_000, each(0, 3600), series_length: length)
  expect starts_among(edit packer, List.filled_by(5, seed => noise(8, 6, seed))) == starts
}

test "screens of any size count toward a series' length" {
  var packer = Packer.new(each(0, 100_000), 3600, series_length: 3)
  screens = [noise(8, 6, 1), noise(6, 8, 2), noise(0, 0, 3), noise(0, 0, 4), noise(8, 6, 5)]
  expect starts_among(edit packer, screens) == [1, 4]
}

test "the count begins again at a restart, and a second restart changes nothing" {
  var packer = Packer.new(100_000, series_length: 3)
  screens = List.filled_by(7, seed => noise(8, 6, seed))
  _ = starts_among(edit packer, screens[..each(0..=4)])
  for _ in 0..each(1, 2) { packer.restart() }
  expect starts_among(edit packer, screens) == [1, 4, 7]
}

test "a full series goes on while its screen is unchanged, so that the screen stays small" {
  var ends = small_ends(series_length: each(1, 2, 3))
  screen = each(noise(40, 30, 1), small_board(1), small_page(1))
  _ = ends.send(screen)
  for _ in 0..4 {
    expect ends.send(screen).size <= 256 and not ends.packer.started_series
  }

  _ = ends.send(small_board(2))
  expect ends.packer.started_series
}

test "unchanged screens count, and after a late start the count begins there" {
  var packer = Packer.new(100_000, 3600, series_length: 3)
  screens = [1, 1, 1, 2, 3, 4, 4, 4, 5, 6, 7, 8].map(seed => noise(40, 30, seed))
  expect starts_among(edit packer, screens) == [1, 4, 9, 12]
}

test "an unchanged screen starts a series on time if the allowance doesn't hold it" {
  var packer = Packer.new(100_000, each(0, 3599), series_length: 2)
  expect starts_among(edit packer, List.filled(5, noise(40, 30, 1))) == [1, 3, 5]
}

test "a restart isn't put off for an unchanged screen" {
  var packer = Packer.new(100_000, 3600, series_length: 2)
  screens = List.filled(each(1..=4), noise(40, 30, 1))
  _ = starts_among(edit packer, screens)
  packer.restart()
  expect starts_among(edit packer, screens) == [1]
}

test "an unchanged screen starts a series on time if it's small enough alone" {
  var packer = Packer.new(100_000, 3600, series_length: 2)
  expect starts_among(edit packer, List.filled(5, blank(40, 30, 0x10_20_30))) == [1, 3, 5]
}

test "small enough is 256 bytes" {
  (screen, size) = each((noise(68, 1, 1), 256), (noise(32, 2, 1), 257))
  expect pack(screen, 0).size == size
  var packer = Packer.new(0, 3600, series_length: 1)
  expect starts_among(edit packer, [screen, screen]).has(2) == (size == 256)
}

// The model is a recorder that counts screens and restarts its own packer.
test "any series has the same bytes as if its packer was restarted by hand" (seed: u32) {
  set_time_limit(120s)
  var rng = random.new(seed), changing = Collage.new(seed, 60, 24)
  (limit, allowance) = ([0, 3000, 50_000][rng.below(3)], [0, 2000, 4320, 4320][rng.below(4)])
  length = rng.below(4)
  var packer = Packer.new(limit, allowance, length), by_hand = Packer.new(limit, allowance)
  var unpacker = Unpacker.new(screen_allowance: allowance), screen = blank(0, 0, 0), count = 0
  for _ in 0..8 {
    last = copy screen
    if rng.chance(0.5) { screen = changing.next_screen(12) }
    if rng.chance(0.1) {
      packer.restart()
      count = 0
    }

    is_held = screen == last and screen.rgb.size <= allowance and pack(screen, limit).size > 256
    if 0 < length <= count and not is_held { count = 0 }
    if count == 0 { by_hand.restart() }
    count += 1

    packed = packer.pack(screen)
    expect packed == by_hand.pack(screen) and packer.started_series == (count == 1)
    expect (packer.counts, packer.pixels_taken) == (by_hand.counts, by_hand.pixels_taken)

    // Playback may begin at any screen that started a series.
    if packer.started_series {
      expect unpack(packed) == screen
      if rng.chance(0.5) { unpacker = Unpacker.new(screen_allowance: allowance) }
    }

    expect unpacker.unpack(packed) == screen
  }
}
