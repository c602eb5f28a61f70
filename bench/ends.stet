// Both ends of a series, for the programs and tests that check what it takes.
import ../smoothtext { Packer, Screen, Unpacker, default_memory_limit }
import ./checks { expect_that }
import ./timing { timed }

// This holds a 4K screen.
pub const allowance = 3 * 3840 * 2160

// `count` and `size` are the screens and bytes so far. `starts` has the numbers of the screens that
// started a series, counting from 1.
pub data Ends {
  packer: Packer,
  unpacker: Unpacker,
  count: Int = 0,
  size: Int = 0,
  starts: List<Int> = [],
}

// The unpacker has the default memory limit, unless the packer's is larger.
pub fn Ends.new(
  memory_limit: Int = default_memory_limit,
  screen_allowance: Int = allowance,
  series_length: Int = 0,
) -> Ends {
  Ends {
    packer: Packer.new(memory_limit, screen_allowance, series_length),
    unpacker: Unpacker.new(
      max(memory_limit, default_memory_limit),
      screen_allowance: screen_allowance,
    ),
  }
}

// Packs and unpacks the next screen, and returns its bytes. It fails unless the screen is restored.
pub fn Ends.send(edit self, screen: Screen) -> List<u8> {
  packed = @packer.pack(screen)
  @receive("screen {@count + 1}", screen, packed)
  packed
}

// Sends the next screen, and also fails if it takes a second or more than `max_size` bytes.
pub fn Ends.check(
  edit self,
  name: Str,
  screen: Screen,
  max_size: Int = Int.max_value(),
) -> List<u8> {
  before = copy @packer
  packed = timed(name, () => {
    @packer = copy before
    @packer.pack(screen)
  })

  @receive(name, screen, packed)
  expect_that(packed.size <= max_size, "{name} is within {max_size} bytes")
  packed
}

fn Ends.receive(edit self, name: Str, screen: Screen, packed: [u8]) {
  expect_that(@unpacker.unpack(packed) == screen, "{name} is restored")
  (@count, @size) = (@count + 1, @size + packed.size)
  if @packer.started_series { @starts.push(@count) }
}

// Checks a screen as the first of a series with no allowance.
pub fn check_alone(
  name: Str,
  screen: Screen,
  max_size: Int = Int.max_value(),
  memory_limit: Int = default_memory_limit,
) {
  var ends = Ends.new(memory_limit, screen_allowance: 0)
  _ = ends.check(name, screen, max_size)
}
