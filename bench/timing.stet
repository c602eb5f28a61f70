// Holds a packer to its second.
import error

// Returns what `pack` does, unless it takes a second.
pub fn timed(name: Str, pack: fn() -> List<u8>) -> List<u8> {
  // A slow run gets more tries, since other work on the machine can only slow it down.
  for _ in 0..5 {
    start = Clock.monotonic()
    packed = pack()
    time = Clock.monotonic() - start
    Console.print("{name}: {packed.size.with_commas()} bytes in {time.ms()} ms")
    if time < 1s { return packed }
  }

  fail error.other("{name}: it took too long")
}
