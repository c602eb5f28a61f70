// What happens when the dictionary is too small, or fills up.
import random
import ../demo/board { draw_board }
import ../demo/drawing { Font, blank }
import ../smoothtext { Packer, Screen, Unpacker, pack }
import ./screens { forgetting_before, small_board }

test "a series is restored, though its dictionary keeps filling up" {
  var packer = Packer.new(each(1500, 6000, 20_000)), unpacker = Unpacker.new()
  for seed in 0..4 {
    expect unpacker.unpack(packer.pack(small_board(seed))) == small_board(seed)
  }
}

test "a dictionary that's too small for a screen keeps what fits, and makes room for the next" {
  var packer = Packer.new(4000)
  screen = draw_board(1000, 200, Font.new(14), 1).0
  expect packer.pack(screen).size < pack(screen, memory_limit: 0).size
  expect 0 < packer.counts.learned <= 7 and packer.counts.plain > 0

  _ = packer.pack(draw_board(1000, 200, Font.new(16), 1).0)
  expect 0 < packer.counts.learned <= 7 and packer.counts.reused > 100
}

// Gray marks that never repeat, so that each one is learned.
fn marks(seed: Int) -> Screen {
  var rng = random.new(seed), screen = blank(1000, 321, 0)
  for i in 0..screen.width * screen.height {
    if i % 10 != 0 and i / screen.width % 16 != 0 {
      screen.rgb.chunk(i, 3).fill(u8(rng.below(256)))
    }
  }

  screen
}

// Packing it again would take twice as long, which for a 4K screen was over a second.
test "a screen that fills the dictionary late isn't packed again, and the next one forgets" {
  set_time_limit(120s)
  var packer = Packer.new(2_500_000), unpacker = Unpacker.new()
  expect unpacker.unpack(packer.pack(marks(1))) == marks(1) and packer.counts.plain == 0

  // Renditions run out early enough to start again, and then masks run out late.
  late = packer.pack(marks(2))
  expect forgetting_before(late) == :renditions and packer.counts.plain > 0
  expect unpacker.unpack(late) == marks(2)

  next = packer.pack(blank(8, 8, 0))
  expect forgetting_before(next) == :everything and unpacker.unpack(next) == blank(8, 8, 0)
  expect forgetting_before(packer.pack(small_board(1))) == :nothing
}
