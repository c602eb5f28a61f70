// With a screen allowance, a screen pays only for what has changed.
import ../demo/collage { Collage }
import ../demo/desk { Desk, Habits }
import ../demo/drawing { Font, Pane, fill, noise, paste, scroll }
import ../smoothtext { Counts, Packer, Screen, Unpacker, default_memory_limit, unpack }
import ./screens { small_board, small_ends, small_page }

test "an unchanged screen is taken whole, at any memory limit" {
  var ends = small_ends(memory_limit: each(0, 400_000))
  screen = each(noise(40, 30, 1), small_board(1), small_page(1))
  _ = ends.send(screen)
  expect ends.packer.pixels_taken == 0
  for _ in 0..2 {
    expect ends.send(screen).size <= 256
      and ends.packer.pixels_taken == screen.width * screen.height
    expect ends.packer.counts == Counts {}
  }

  _ = ends.send(small_board(2))
}

test "a screen is kept only if the packer's allowance holds it" {
  (screen, allowance) = (noise(40, 30, 1), each(0, 3599))
  var packer = Packer.new(400_000, allowance)
  var plain = Packer.new(400_000)
  var unpacker = Unpacker.new()
  for _ in 0..2 {
    packed = packer.pack(screen)
    expect packer.pixels_taken == 0 and packed == plain.pack(screen)
    expect unpacker.unpack(packed) == screen
  }
}

test "a screen of no pixels takes none" {
  var packer = Packer.new(0, each(0, 100))
  for _ in 0..2 { expect packer.pack(noise(0, 0, 1)).starts_with("STC2") }
}

test "nothing is taken after a restart, or from a screen of another shape or an earlier one" {
  var ends = small_ends(screen_allowance: 3600)
  wide = noise(40, 30, 1)
  tall = Screen { width: 30, height: 40, rgb: wide.rgb }
  for screen in [wide, tall, noise(41, 30, 1), tall] {
    _ = ends.send(screen)
    expect ends.packer.pixels_taken == 0
  }

  expect ends.send(tall).size <= 256
  ends.packer.restart()
  expect unpack(ends.packer.pack(tall)) == tall and ends.packer.pixels_taken == 0
}

test "only what changed is paid for, even if it's one level of one pixel" {
  var ends = small_ends(), screen = noise(100, 60, 1)
  _ = ends.send(screen)
  at = each(0, 3 * 2950 + 1, 3 * 6000 - 1)
  screen.rgb[at] ^= 1
  expect ends.send(screen).size < 150 and ends.packer.pixels_taken > 5980
}

test "exactly the still half of a screen is taken" {
  set_time_limit(120s)
  var ends = small_ends(each(default_memory_limit, 0), 921_600), screen = noise(640, 480, 1)
  _ = ends.send(screen)
  paste(edit screen, Pane { left: 0, top: 0, width: 320, height: 480 }, noise(640, 480, 2))
  packed = ends.send(screen)
  expect packed.starts_with("STCM") and packed.size < 462_000
  expect ends.packer.pixels_taken == 153_600
}

// A strip this small may have only a move or two.
test "a thin screen is restored, however many parts of it stayed" {
  var ends = small_ends(memory_limit: 0), screen = noise(each(27, 31, 63, 127), 1, 1)
  _ = ends.send(screen)
  for x in 13..screen.width by each(14, 17) { screen.rgb[3 * x] ^= 1 }
  expect ends.send(screen) succeeds
}

test "characters that are taken aren't counted, and those that changed are still recognized" {
  var ends = small_ends(), screen = noise(200, 60, 1)
  font = Font.new(16)
  fill(edit screen, 20, 10, 160, 44, 0)
  font.draw(edit screen, 24, 12, "0123456789", 0xff_ff_ff)
  _ = ends.send(screen)
  fill(edit screen, 30, 32, 100, 20, 0x10_60_10)
  font.draw(edit screen, 34, 34, "4096", 0xff_e0_40)
  expect ends.send(screen).size < 200 and ends.packer.counts == Counts { reused: 4 }
}

test "any series of collages is restored with an allowance" (seed: u32) {
  set_time_limit(120s)
  var ends = small_ends(memory_limit: [0, 3000, 50_000][seed % 3])
  var changing = Collage.new(seed, 90, 40)
  for _ in 0..5 { expect ends.send(changing.next_screen(6)) succeeds }
}

test "a pane that scrolled pays only for what came in" {
  set_time_limit(120s)
  var ends = small_ends(), screen = noise(150, 110, 1)
  (first, pane) = (copy screen, Pane { left: 7, top: 5, width: 130, height: 100 })
  (right, down) = each((3, 0), (-50, 0), (0, 40), (0, -1))
  _ = ends.send(first)
  paste(edit screen, pane, noise(150, 110, 2))
  scroll(edit screen, pane, first, right, down)
  fresh = right.abs() * pane.height + down.abs() * pane.width
  expect ends.send(screen).size < 4 * fresh + 200
  expect ends.packer.pixels_taken == 150 * 110 - fresh
}

// The finder takes each square between the lines for a cell.
test "grid lines that stay put don't lose a pane that scrolls under them" {
  set_time_limit(120s)
  var ends = small_ends(), desk = Desk.new(1, 160, 100)
  desk.add(
    Pane { left: 0, top: 0, width: 160, height: 100 },
    Habits { content: :noise, is_sideways: each(false, true), scrolls: 1.0, max_step: 4, grid: 20 },
  )
  first = ends.send(desk.next_screen()).size
  expect 6 * ends.send(desk.next_screen()).size < first
}
