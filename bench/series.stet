// Packs a trading floor's 60 screens in order, unpacks them in order, and prints the time that
// those calls took. It fails if a screen isn't restored.
import crc
import error
import ../demo/floor { Floor }
import ../smoothtext { Packer, Unpacker }

const screen_count = 60

fn report(job: Str, times: [Duration]) {
  var total = 0s
  for time in times { total += time }
  typical = times.sorted()[times.size / 2]
  Console.print("{job} in {total}: the first {times[0]}, the tenth {times[9]}, typically {typical}")
}

fn main() {
  var floor = Floor.new(1), packer = Packer.new(), times = List<Duration>()
  var series = List<(List<u8>, u32)>()
  for _ in 0..screen_count {
    screen = floor.next_screen()
    start = Clock.monotonic()
    packed = packer.pack(screen)
    times.push(Clock.monotonic() - start)
    series.push((packed, crc.crc32(0, screen.rgb)))
  }

  size = series.sum(((packed, _)) => packed.size)
  Console.print("{floor.characters().with_commas()} characters on each screen")
  Console.print(
    "{size.with_commas()} bytes: the first {series[0].0.size}, the tenth {series[9].0.size}, the last but one {series[58].0.size}"
  )
  report("packed", times)

  var unpacker = Unpacker.new()
  times.clear()
  for (packed, checksum) in series {
    start = Clock.monotonic()
    screen = unpacker.unpack(packed)
    times.push(Clock.monotonic() - start)
    if crc.crc32(0, screen.rgb) != checksum { fail error.other("a screen wasn't restored") }
  }

  report("unpacked", times)
}
