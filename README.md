# smoothtext
A lossless coder for screenshots that are full of smoothed (antialiased) text, such as a trading floor's displays. It learns each character's coverage once, and then recognizes it in other pairs of colors. A 4K screen with 57,000 characters packs to 85 KB in a tenth of a second, where a PNG takes 2.5 MB.

## Using it
Add the package to your project with `stet add PATH/TO/THIS/FOLDER trading/smoothtext`.

```stet
import trading/smoothtext { Packer, Screen, Unpacker }

fn main() {
  // Three bytes for each pixel, row by row from the top.
  screen = Screen { width: 640, height: 480, rgb: List.filled(3 * 640 * 480, u8(20)) }

  // A screen that stands alone.
  packed = smoothtext.pack(screen)
  Console.print("{packed.size} bytes, restored: {smoothtext.unpack(packed) == screen}")

  // A series shares one dictionary, and has to be unpacked in order.
  var packer = Packer.new(memory_limit: 2 << 20)
  var unpacker = Unpacker.new(max_pixels: 3840 * 2160)
  for _ in 0..3 {
    next = packer.pack(screen)
    Console.print("restored: {unpacker.unpack(next) == screen}")
  }
}
```

- `memory_limit` is the most bytes that the dictionary may take, and is 8 MiB by default. Unpacking refuses a screen that was packed with a larger limit than its own.
- `max_pixels` has no limit by default. Pass it if the bytes come from a stranger, since a few of them can stand for a huge screen.
- `packer.restart()` begins a new series. Call it now and then in an archive, so that a lost screen takes only a few others with it.
- `packer.counts` says how many of the last screen's characters were reused, learned or coded as plain pixels.
- Unpacking fails with `unknown_format`, `damaged`, `out_of_order`, `too_many_pixels` or `needs_memory`.

The demo packs three made-up boards of prices, or any binary PPM files that you name:

    stet build demo/main.stet -o tmp/demo
    tmp/demo
    tmp/demo samples/cairo.ppm

## How it works
| Step | Modules in codec/ |
|-|-|
| Characters on a flat background are lifted off the screen as *cells*, each with a background and an ink. No grid or font is needed. | finder, outline, split, sift |
| A new cell's pixels are unblended into a *mask* of coverage. Masks are hashed by size and center of mass, which hardly depend on color. | blend, shape, dictionary |
| A later cell is a mask's number, a position and colors, with corrections where the blend misses. Corrections are remembered for each pair of colors. | matcher, heading, corrections, renditions, cells |
| Before a mask is reused, the cell is written both that way and as plain pixels, and the exact lengths are compared. | chooser, range_coder |
| What's left of the screen is predicted from neighboring pixels, in strips, on all cores. | canvas, plain |

codec/packet.stet describes the layout of a packed screen.

## Sizes and times
These 3840 × 2160 screens were drawn by Cairo and FreeType, and each was packed alone on four cores. The PNGs are Cairo's.

| Screen | Characters | PNG | smoothtext | Time to pack |
|-|-:|-:|-:|-:|
| Flashing prices, 12 px monospaced | 57,208 | 2,564 KB | 85 KB | 0.1 s |
| Flashing prices, 13 px proportional | 46,633 | 2,275 KB | 57 KB | 0.1 s |
| The same, with subpixel (LCD) smoothing | 46,633 | 2,382 KB | 403 KB | 0.1 s |
| Prices that touch the edges of their fields | 86,447 | 3,655 KB | 542 KB | 0.2 s |
| Every price in random colors of its own | 40,890 | 4,870 KB | 656 KB | 0.4 s |

The slowest 4K screens that we could make up, in bench/full_screen.stet, take about half a second. On one core, pure noise takes 0.9 s, and grows by 0.5%. Packing a 4K screen of text also takes about 70 MB of working memory, which is freed afterward, and isn't part of the dictionary.

## What's proved
- The tables of a Packer's or an Unpacker's dictionary never add up to more than its `memory_limit`, and learning a mask allocates nothing. That the real layout and the allocator's rounding fit too is only tested, by measuring them.
- If some coverage blends to exactly a given pixel, then the coverage that's worked out from that pixel does too.
- A blend is the exact mix of its two colors, rounded to the nearest level.
- A correction restores a channel's level exactly, however far off the prediction was. Writing it and reading it back are only tested.

## What's only tested
- Every pixel of a whole screen or series is restored. This is tested on generated collages, noise, a real renderer's text and 4K screens. Unpacking also checks each screen against a checksum of the original pixels.
- A known mask is reused only when it and its corrections cost less than the cell's plain pixels. This is tested against writing both in full.
- Characters that were learned in white on black are recognized in random colors, if some channel differs by 64 or more.
- A 4K screen packs within a second.
- Damaged or out-of-order bytes give no wrong screen and no panic, even if the packet's own checksum was mended. The checksums are CRCs, so they don't show who packed a screen. Indexes and sums that aren't proved safe are checked at run time.
