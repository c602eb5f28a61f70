// Both ends of a series, for the programs that check its sizes and times.
import ../smoothtext { Packer, Screen, Unpacker }
import ./checks { expect_that }
import ./timing { timed }

// This holds a 4K screen.
pub const allowance = 3 * 3840 * 2160

pub data Ends { packer: Packer, unpacker: Unpacker }

pub fn Ends.new(
  memory_limit: Int = smoothtext.default_memory_limit,
  screen_allowance: Int = allowance,
) -> Ends {
  Ends {
    packer: Packer.new(memory_limit, screen_allowance),
    unpacker: Unpacker.new(screen_allowance: screen_allowance),
  }
}

// Packs and unpacks the next screen, and returns its bytes.
pub fn Ends.check(
  edit self,
  name: Str,
  screen: Screen,
  max_size: Int = Int.max_value(),
) -> List<u8> {
  before = copy @packer
  packed = timed(name, () => {
    @packer = copy before
    @packer.pack(screen)
  })

  expect_that(@unpacker.unpack(packed) == screen, "{name} is restored")
  expect_that(packed.size <= max_size, "{name} is within {max_size} bytes")
  packed
}
