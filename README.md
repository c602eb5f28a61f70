# smoothtext
smoothtext is a lossless coder for screenshots that are full of smoothed (antialiased) text, such as a trading floor's displays. It learns how much ink covers each pixel of a character, which is the character's *mask*, and then recognizes that character in other pairs of colors. Anything else is coded as plain pixels. Every pixel comes back exactly, and a full screen of 3840 × 2160 (4K) packs within a second.

## Packing and unpacking
Add the package to your project with `stet add PATH/TO/THIS/FOLDER trading/smoothtext`. This program packs one screen alone, and then a series.

```stet
import trading/smoothtext { Packer, Screen, Unpacker }

fn main() {
  // A screen has three bytes for each pixel, row by row from the top, with no alpha channel.
  rgb = List.filled_by(3 * 640 * 480, i => u8(i * i % 1009 % 256))
  var screen = Screen { width: 640, height: 480, rgb }

  // A screen that's packed alone can be unpacked alone.
  packed = smoothtext.pack(screen)
  Console.print("alone: {packed.size} bytes, restored: {smoothtext.unpack(packed) == screen}")

  // A series shares one dictionary of masks, and has to be unpacked in order. With an allowance,
  // each screen may also take pixels from the last.
  var packer = Packer.new(screen_allowance: rgb.size, series_length: 3)
  var unpacker = Unpacker.new(max_pixels: 640 * 480, screen_allowance: rgb.size)
  for number in 1..=4 {
    screen.rgb[3 * number] = 255
    next = packer.pack(screen)
    is_restored = unpacker.unpack(next) == screen
    Console.print("screen {number}: {next.size} bytes, restored: {is_restored}")
    if packer.started_series { Console.print("  playback can begin here") }
  }
}
```

It prints this:

```text
alone: 32593 bytes, restored: true
screen 1: 32594 bytes, restored: true
  playback can begin here
screen 2: 55 bytes, restored: true
screen 3: 55 bytes, restored: true
screen 4: 32830 bytes, restored: true
  playback can begin here
```

To try your own screenshots, build the demo with `stet build demo/main.stet -o tmp/demo`, and give it binary PPM files, as in `tmp/demo samples/cairo.ppm`.

### Options
A screen may be from 0 to 65,535 pixels wide and high. One that's larger than 4K takes longer in proportion. The same screens, options and restarts always give the same bytes, on any number of cores.

- `memory_limit` is the most bytes that the dictionary may take. It's 8 MiB by default, and may be from 0 to just under 4 GiB.
- `screen_allowance` is the most bytes that each end may keep of the last screen, apart from the dictionary. It's 0 by default, and has the same range. A screen is kept if it fits at three bytes a pixel, so a 4K one needs 24,883,200.
- `series_length` is how many screens a series has before the packer starts another, up to 4,294,967,295. The default of 0 means that a series goes on until you restart it. Only the packer needs it.
- `max_pixels` is the largest screen that an unpacker accepts, and has no limit by default. Pass it if the bytes come from a stranger, since a few of them can stand for a huge screen.

After each screen, `packer.counts` says how many of its characters were reused, learned or coded as plain pixels, and `packer.pixels_taken` says how many of its pixels came from the screen before.

### Paying only for what changed
If a screen has the same width and height as the one that was kept, and is in the same series, it takes the areas that stayed and the panes that scrolled from there. You don't say where those are. An unchanged screen of up to 4K takes at most 256 bytes.

### Starting a new series
A lost screen takes the rest of its series with it, so set a `series_length` in an archive. With a length of 20, screens 1, 21, 41 and so on each start a series. You can also call `packer.restart()`, which starts one at the next screen.

`packer.started_series` says whether the last screen started a series. Such a screen has the same bytes as if it were packed alone, and playback can begin there, even with no allowance.

A series can run past its length while the display is idle. If the allowance holds an unchanged screen of up to 4K that would take over 256 bytes alone, that screen stays in the old series, and the next one that differs starts the new one. Your own restart is never put off.

### When unpacking fails
If several of these apply, you get the first, except that damage behind a matching checksum may be found last.

| Failure | What it means |
|-|-|
| `unknown_format` | The bytes aren't a packed screen. |
| `damaged` | The bytes were changed or cut short. |
| `too_many_pixels(count)` | The screen has more pixels than `max_pixels`. |
| `needs_memory(limit)` | The screen was packed with a larger `memory_limit` than the unpacker's. |
| `needs_allowance(size)` | The screen takes pixels from the last, and the unpacker's allowance can't hold that one. |
| `out_of_order` | The screen follows one other than the last that was unpacked. |

A refusal doesn't lose the unpacker's place in its series or the screen that it kept, unless the damage was hidden behind a matching checksum. Then it accepts only the start of a series. If a screen never opens, the rest of its series is refused too, even screens that take no pixels, and the unpacker picks up at the next series.

The checksums are CRCs, which find accidents but don't show who packed a screen. A forger can pass off another screen, or the same pixels in another shape.

Everything that earlier versions saved still unpacks, including the *first format*, STC1. They can't read a newer format, so update the programs that unpack first.

## Sizes and times
These are made-up 4K screens from demo/, with the default memory limit. Each time is the best of nine runs on four cores.

| Screen | With no allowance | With one |
|-|-:|-:|
| 46,000 characters of prices and a chart, first in its series | 99 KB in 11 ms | 99 KB in 14 ms |
| The 29th screen of that series | 77 KB in 2 ms | 28 KB in 15 ms |
| A page of small text with subpixel (LCD) smoothing | 637 KB in 124 ms | 637 KB in 116 ms |
| That page again, unchanged | 523 KB in 79 ms | 43 bytes in 5 ms |
| That page, scrolled up by 41 rows | 594 KB in 87 ms | 20 KB in 39 ms |
| Noise | 24,885 KB in 14 ms | 24,885 KB in 21 ms |

The slowest screens that we could make up take about 0.6 s, mostly on one core, and can take about a second if other work shares that core.

## Limits and exceptions
These affect only how many bytes a screen takes. It's always restored exactly.

**Recognition.** A character may be paid for again in new colors if its text is faint (a contrast under 128 levels), has subpixel smoothing, or was blended in linear light. It may be learned again if it overlaps its neighbor, or is drawn at another fraction of a pixel. Text on a gradient or a picture, and any mark over 96 pixels high or 256 wide, is coded as plain pixels. Photographs, specks and overlapping text cost more than they did in the first format.

**Scrolling.** A pane of 256 × 128 or more costs next to nothing if it scrolls up, down, left or right by a whole number of pixels, up to half its size. That holds for at least eight panes on a screen, even under grid lines or with a few prices changed. You pay for what comes into view, and for characters that the pane's edge cuts. These may be packed as with no allowance:
- A pane moves diagonally or is zoomed, or its text moves over a gradient, stripes or a picture that stays.
- The lines of a grid that stays over it are less than about 20 pixels apart.
- Taking the pixels would save too little, as in a pane that's nearly empty, or on a board where many prices change at once.

**A page of subpixel text** takes at most a tenth more than in the first format, plus 10,000 bytes. That's with the default memory limit and at any size up to 4K, alone or in a series, and even for prices in colored fields. It doesn't cover:
- letters of 90 px or more, text that's barely visible, or text that overruns its fields;
- a board with more characters in more colors than the dictionary holds, where one screen can take 4.5 times the first format's bytes;
- what a wallpaper or a photograph adds.

The next three bounds aren't guaranteed.

**A board of prices.** With the default memory limit, a later screen takes at most a tenth more than it does alone, plus 2,000 bytes, with an allowance or without, however many prices change. Tiny subpixel digits that run together can miss that slightly.

**A still area.** With an allowance and the default memory limit, a later screen takes at most a tenth more than it would with that area blank throughout, plus 2% of what the area takes alone. About one in twenty of the series that we drew missed that on some screen, in one of these ways:
- What changes beside the area fills the dictionary by itself, as new enlarged text on every screen does. Most such misses are by under a third, but a screen can take four times the bound.
- The first screen spent the dictionary on the still area, so the characters beside it are learned later, or from worse masks. Most such misses are by under a tenth, but a screen can take nearly three times the bound.
- The area's edge is translucent, and tints the text that changes beside it. That can go over the bound by 40%, and a sharp edge that cuts through text by 7%.

**A whole series** with an allowance is at most 2%, plus 100 bytes a screen, larger than with none, if both are cut at the same screens. A rare board of prices misses that.

## What's proved
**Damaged bytes can't crash an unpacker.**
- Unpacking never panics and always ends, whatever bytes it's given, in any format and at any point in a series. That doesn't cover running out of memory, or say how long it takes. `stet add` still counts the unpacker's guards as unproved, since they stay in the code.
- Except in the first format, a forged screen can't make an unpacker read more than one character for every 10 pixels, plus one for each that the last screen had. A smaller screen counts as a 4K one.
- The boxes that a screen takes from the last one lie inside both screens, and their areas add up to no more than the screen's.
- An unpacker that refuses a screen as `out_of_order` or `needs_allowance` is exactly as it was before.

**Memory stays within your limits.** At either end, the dictionary never takes more than the `memory_limit`, and the kept screen never more than the `screen_allowance`. The proofs count bytes from the sizes of lists. The limits don't cover the working memory for packing or unpacking a screen.

**A new series starts on time.** `started_series` is true for a packer's first screen, and for the first after a restart. Otherwise it's true only once a series has reached its length, and never with a length of 0. A series runs past its length only with screens that are the same as the one that the packer has kept.

**These steps of restoring a screen are exact,** in the formats that are written today:
- The range coder reads back whatever decisions were written. The two codes that compress what's behind the characters read back the bytes that they wrote, given a table that has all those bytes.
- The corrections to a character's pixels are read back, however badly its mask fits.
- A blend is the exact mix of two colors, rounded to the nearest level, and the coverage that's worked out from such a pixel gives that pixel again.
- The test of whether a character has the same pixels as one in the dictionary is exact.
- A packer's dictionary and an unpacker's stay the same as long as both make the same changes in the same order, even if the packer throws away a try at a screen.

**A character's plain pixels cost more than two bytes, and more than any one yes-or-no decision.** So the packer can reuse a mask without comparing the two, if that takes under two bytes or the character has stayed in place.

**A screen is tried three times at most,** however often the dictionary fills up.

## What's only tested
The packer isn't proved free of panics or hangs, so what's proved of it holds whenever it finishes. Its indexes and sums are checked as it runs.

- **Every pixel of a whole screen or series is restored.** This is tested on generated collages, noise, a real renderer's text and 4K screens. It covers all that joins the proved steps, such as choosing those tables, making the same changes to both dictionaries, keeping the last screen and finding what stayed in it. Unpacking also checks every screen against a checksum of its original pixels.
- **Damaged or out-of-order bytes give no other pixels,** even if the packet's own checksum was mended. The tests also show the order of the refusals, and that an unpacker keeps its place after those that the proof leaves out.
- **A character is recognized in other colors,** even among 3,000 others of its size.
- **A mask is reused only when it and its corrections cost less than the plain pixels.** This is tested against writing both in full, and includes that a character which has stayed costs only one decision.
- **A 4K screen packs within a second,** with an allowance or without, on the slowest screens that we could make up.
- **The sizes keep within their bounds,** for an unchanged screen, scrolling panes, pages, boards, still areas and whole series. These are tested on fixed cases, and most also on series that are drawn at random.
- **A screen that started a series opens alone,** and a series length gives the same bytes as restarting by hand, even on an idle display.
- **The real room on the heap is within the limits,** though the allocator may round the kept screen up to a page of memory.
- **The bytes are the same on 1, 2, 3 and 8 cores,** or on as many as the machine has.
- **Saved screens of every format still unpack.** The folder samples/ has some of each.
