// When a new series starts, by a restart or by the series length.
import random
import ../demo/collage { Collage }
import ../demo/drawing { blank, noise }
import ../smoothtext { Packer, Screen, Unpacker, pack, unpack }
import ./screens { small_board, small_ends, small_page }

test "after a restart, a screen needs none of the earlier ones" {
  var packer = Packer.new(), unpacker = Unpacker.new()
  _ = unpacker.unpack(packer.pack(small_board(1)))
  packer.restart()
  packed = packer.pack(small_board(2))
  expect packed == pack(small_board(2)) and unpacker.unpack(packed) == small_board(2)
}

test "a packer says whether its last screen started a series, until it packs another" {
  var packer = Packer.new()
  expect not packer.started_series
  _ = packer.pack(noise(8, 6, 1))
  expect packer.started_series
  _ = packer.pack(noise(8, 6, 2))
  expect not packer.started_series
  packer.restart()
  expect not packer.started_series
  _ = packer.pack(noise(8, 6, 3))
  expect packer.started_series
  packer.restart()
  expect packer.started_series
}

// Packs the screens, and returns the numbers of those that started a series, counting from 1.
fn starts_among(edit packer: Packer, screens: [Screen]) -> List<Int> {
  var unpacker = Unpacker.new(screen_allowance: 1 << 24), starts = List<Int>()
  for i, screen in screens {
    packed = packer.pack(screen)
    expect unpacker.unpack(packed) == screen
    if packer.started_series {
      expect packed == pack(screen, packer.memory_limit) and unpack(packed) == screen
      starts.push(i + 1)
    } else {
      expect unpack(packed) fails :out_of_order | :needs_allowance(_)
    }
  }

  starts
}

test "a new series starts each time that one has its length" {
  (length, starts): (Int, List<Int>) =
    each((0, [1]), (1, [1, 2, 3, 4, 5]), (2, [1, 3, 5]), (4, [1, 5]), (5, [1]), (0xffff_ffff, [1]))
  var packer = Packer.new(100_000, each(0, 3600), series_length: length)
  expect starts_among(edit packer, List.filled_by(5, seed => noise(8, 6, seed))) == starts
}

test "screens of any size count toward a series' length" {
  var packer = Packer.new(each(0, 100_000), 3600, series_length: 3)
  screens = [noise(8, 6, 1), noise(6, 8, 2), noise(0, 0, 3), noise(0, 0, 4), noise(8, 6, 5)]
  expect starts_among(edit packer, screens) == [1, 4]
}

test "the count begins again at a restart, and a second restart changes nothing" {
  var packer = Packer.new(100_000, series_length: 3)
  screens = List.filled_by(7, seed => noise(8, 6, seed))
  _ = starts_among(edit packer, screens[..each(0..=4)])
  for _ in 0..each(1, 2) { packer.restart() }
  expect starts_among(edit packer, screens) == [1, 4, 7]
}

test "a full series goes on while its screen is unchanged, so that the screen stays small" {
  var ends = small_ends(series_length: each(1, 2, 3))
  screen = each(noise(40, 30, 1), small_board(1), small_page(1))
  _ = ends.send(screen)
  for _ in 0..4 {
    expect ends.send(screen).size <= 256 and not ends.packer.started_series
  }

  _ = ends.send(small_board(2))
  expect ends.packer.started_series
}

test "unchanged screens count, and after a late start the count begins there" {
  var packer = Packer.new(100_000, 3600, series_length: 3)
  screens = [1, 1, 1, 2, 3, 4, 4, 4, 5, 6, 7, 8].map(seed => noise(40, 30, seed))
  expect starts_among(edit packer, screens) == [1, 4, 9, 12]
}

test "an unchanged screen starts a series on time if the allowance doesn't hold it" {
  var packer = Packer.new(100_000, each(0, 3599), series_length: 2)
  expect starts_among(edit packer, List.filled(5, noise(40, 30, 1))) == [1, 3, 5]
}

test "a restart isn't put off for an unchanged screen" {
  var packer = Packer.new(100_000, 3600, series_length: 2)
  screens = List.filled(each(1..=4), noise(40, 30, 1))
  _ = starts_among(edit packer, screens)
  packer.restart()
  expect starts_among(edit packer, screens) == [1]
}

test "an unchanged screen starts a series on time if it's small enough alone" {
  var packer = Packer.new(100_000, 3600, series_length: 2)
  expect starts_among(edit packer, List.filled(5, blank(40, 30, 0x10_20_30))) == [1, 3, 5]
}

test "an unchanged screen starts a series on time at 256 bytes alone, and not at 257" {
  (screen, size) = each((noise(68, 1, 1), 256), (noise(32, 2, 1), 257))
  expect pack(screen, 0).size == size
  var packer = Packer.new(0, 3600, series_length: 1)
  expect starts_among(edit packer, [screen, screen]).has(2) == (size == 256)
}

// The model is a recorder that counts screens and restarts its own packer.
test "any series has the same bytes as if its packer was restarted by hand" (seed: u32) {
  set_time_limit(120s)
  var rng = random.new(seed), changing = Collage.new(seed, 60, 24)
  (limit, allowance) = ([0, 3000, 50_000][rng.below(3)], [0, 2000, 4320, 4320][rng.below(4)])
  length = rng.below(4)
  var packer = Packer.new(limit, allowance, length), by_hand = Packer.new(limit, allowance)
  var unpacker = Unpacker.new(screen_allowance: allowance), screen = blank(0, 0, 0), count = 0
  for _ in 0..8 {
    last = copy screen
    if rng.chance(0.5) { screen = changing.next_screen(12) }
    if rng.chance(0.1) {
      packer.restart()
      count = 0
    }

    is_held = screen == last and screen.rgb.size <= allowance and pack(screen, limit).size > 256
    if 0 < length <= count and not is_held { count = 0 }
    if count == 0 { by_hand.restart() }
    count += 1

    packed = packer.pack(screen)
    expect packed == by_hand.pack(screen) and packer.started_series == (count == 1)
    expect (packer.counts, packer.pixels_taken) == (by_hand.counts, by_hand.pixels_taken)

    // Playback may begin at any screen that started a series.
    if packer.started_series {
      expect unpack(packed) == screen
      if rng.chance(0.5) { unpacker = Unpacker.new(screen_allowance: allowance) }
    }

    expect unpacker.unpack(packed) == screen
  }
}
