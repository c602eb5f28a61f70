// Packs a series of screens, checks that they come back exactly, and prints the sizes and times.
// The screens are the PPM files that are named, or else three made-up boards of prices.
import error
import io
import ../smoothtext { Packer, Screen, Unpacker }
import ./board { draw_board }
import ./drawing { Font }
import ./ppm

fn try_screen(edit packer: Packer, edit unpacker: Unpacker, name: Str, screen: Screen) {
  start = Clock.monotonic()
  packed = packer.pack(screen)
  middle = Clock.monotonic()
  restored = unpacker.unpack(packed)
  end = Clock.monotonic()
  if restored != screen { fail error.other("{name} didn't come back the same") }

  sizes = "{screen.rgb.size.with_commas()} bytes to {packed.size.with_commas()}"
  times = "packed in {(middle - start).ms()} ms, unpacked in {(end - middle).ms()} ms"
  Console.print("{name}: {sizes}, {times}")
  Console.print(
    "  {packer.counts.learned} masks learned, {packer.counts.reused.with_commas()} reused"
  )
}

fn main() {
  var packer = Packer.new(), unpacker = Unpacker.new()
  for file in Env.args() {
    screen = ppm.read(io.read("{file}")) else fail error.other("{file} isn't a binary PPM file")
    try_screen(edit packer, edit unpacker, file, screen)
  }

  if Env.args().is_empty() {
    font = Font.new(16, :twice)
    for seed in 1..=3 {
      (screen, characters) = draw_board(3840, 2160, font, seed)
      try_screen(edit packer, edit unpacker, "{characters.with_commas()} characters", screen)
    }
  }
}
