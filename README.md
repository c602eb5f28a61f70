# smoothtext
A lossless coder for screenshots that are full of smoothed (antialiased) text, such as a trading floor's displays. It learns each character's coverage once, and then recognizes it in other pairs of colors. A 4K screen with 42,000 characters and a chart packs to 151 KB in a fiftieth of a second, where a PNG takes 2.5 MB. Later screens of a series take a few milliseconds, and with a screen allowance they pay only for what has changed.

## Using it
Add the package to your project with `stet add PATH/TO/THIS/FOLDER trading/smoothtext`.

```stet
import trading/smoothtext { Packer, Screen, Unpacker }

fn main() {
  // Three bytes for each pixel, row by row from the top.
  screen = Screen { width: 640, height: 480, rgb: List.filled(3 * 640 * 480, u8(20)) }

  // A screen that stands alone.
  packed = smoothtext.pack(screen)
  Console.print("{packed.size} bytes, restored: {smoothtext.unpack(packed) == screen}")

  // A series shares one dictionary, and has to be unpacked in order. With an allowance, each screen
  // may also take pixels from the last. With a length, a new series starts every so many screens.
  var packer = Packer.new(memory_limit: 2 << 20, screen_allowance: 3 * 640 * 480, series_length: 20)
  var unpacker = Unpacker.new(max_pixels: 3840 * 2160, screen_allowance: 3 * 640 * 480)
  for _ in 0..3 {
    next = packer.pack(screen)
    Console.print("{next.size} bytes, with {packer.pixels_taken} pixels taken")
    Console.print("playback can begin here: {packer.started_series}")
    Console.print("restored: {unpacker.unpack(next) == screen}")
  }
}
```

- `memory_limit` is the most bytes that the dictionary may take, and is 8 MiB by default. Unpacking refuses a screen that was packed with a larger limit than its own.
- `screen_allowance` is the most bytes that may be kept of the last screen, apart from the dictionary. It's 0 by default, and a 4K screen needs 24,883,200. See below.
- `max_pixels` has no limit by default. Pass it if the bytes come from a stranger, since a few of them can stand for a huge screen. With it set to 4K, the worst forgery that we could make takes 150 MB to unpack.
- `series_length` is how many screens a series has before the packer starts another, up to 4,294,967,295. It's 0 by default, for no limit. Set it in an archive, so that a lost screen takes only a few others with it. See below.
- `packer.restart()` begins a new series at the next screen, and the count begins again there.
- `packer.started_series` says whether the last screen that was packed started a series. Playback can begin at such a screen, even with no allowance.
- `packer.counts` says how many of the last screen's characters were reused, learned or coded as plain pixels.
- Unpacking fails with `unknown_format`, `damaged`, `out_of_order`, `too_many_pixels`, `needs_memory` or `needs_allowance`.
- Screens are packed in the second format, STC2, and pages of subpixel text in an extension of it, STCP. Those that take pixels from the last are STCM and STCQ, or STCR if nothing changed. One series may have all five. All that earlier versions packed still unpacks, but they can't read a newer format, so update the programs that unpack first.

Two kinds of text are restored exactly, but may not be recognized in other colors, and are then paid for again in each pair of colors:
- **Faint text.** Below a contrast of 128 levels an edge can round away, which leaves another shape. Over 130 made-up fonts, that missed under 1% of the characters at a contrast of 64, 5% at 32 and 21% at 8.
- **Text from a renderer that blends in linear light,** whose shapes change with the colors. With a gamma of 2.2, none of 19 characters learned in white on black was recognized in black on white.

The demo packs three made-up boards of prices, or any binary PPM files that you name:

    stet build demo/main.stet -o tmp/demo
    tmp/demo
    tmp/demo samples/cairo.ppm

## Paying only for what changed
Each end keeps the last screen if it fits in the `screen_allowance`, at three bytes a pixel. If the next has the same width and height, it takes the areas that stayed and the panes that scrolled from there, whatever they show. You don't say where the panes are. The first screen of a series takes nothing.

An unpacker whose allowance is too small opens a series up to the first screen that takes pixels. That one fails with `needs_allowance`, which says how many bytes it needs. The rest of the series is refused too, with `out_of_order` if a screen takes no pixels, and the unpacker picks up at the next screen that starts a series.

`packer.pixels_taken` says how many of the last screen's pixels came from the one before. Characters that lie wholly in those pixels aren't in `packer.counts`, so an unchanged screen counts none. One that's partly taken is counted as usual if it's coded as a character, and so are a few that are coded again at the top of a strip. Pixels are taken only where that saves bytes, so the number may be well under what stayed: flat areas, and characters that the dictionary keeps in place, cost next to nothing anyway.

An area that stays still is taken whatever changes beside it. Beside changing words, a window of enlarged text that takes 1,430 KB alone adds about 2 KB to each later screen. "What a later screen may take" below has the bound and its exceptions.

A pane of 256 × 128 or more is followed if it scrolls up, down, left or right by a whole number of pixels, up to half its size. Twelve on one screen are tested. What comes into view is paid for, and so are characters that the pane's edge cuts, and pixels that come out from under a grid line. These are packed as with no allowance:
- A pane that moves diagonally or by a fraction of a pixel, or is zoomed.
- Text that moves over a gradient, stripes or a picture that stays.
- Most of a pane under a grid that stays, if the lines are about 10 pixels apart or less. From about 20 it's followed. A small pane that moves sideways may be lost at 16.
- A pane with very little in it, or the prices that stay on a board where about a fifth change at once. Taking those would save too little. So may a small or scrolling pane of text on a board that's mostly changing, if the memory limit can't hold one screen's characters.

## Starting a new series every so many screens
A lost screen takes the rest of its series with it. With a `series_length` of 20, screens 1, 21, 41 and so on each start a series, whatever their sizes. Note the screens for which `packer.started_series` is true, since playback can begin there. Unpackers need no option.

A series' first screen has the same bytes as if it were packed alone, and the next few pay to learn their colors again. These are the bytes for the 60 screens of bench/series.stet:

| Series length | No allowance | With one |
|-|-:|-:|
| 0 | 22,748,082 | 19,697,497 |
| 20 | 23,229,767 (+2.1%) | 20,266,914 (+2.9%) |
| 10 | 23,826,134 (+4.7%) | 20,983,740 (+6.5%) |
| 5 | 24,667,345 (+8.4%) | 22,125,115 (+12%) |
| 1 | 26,430,260 (+16%) | 26,430,260 (+34%) |

With a length of 20, each new series costs 240 to 290 KB there. Six photographs take most of those bytes, so the share is larger for screens that have only text.

**A series can run past its length while the screen doesn't change.** With an allowance that holds it, an unchanged screen of up to 4K takes at most 256 bytes, and that comes first. So if it would take more alone, it stays in the old series, and the next screen that differs starts the new one. Finding that out takes as long as packing the screen alone, once for each series. Your own `restart()` is never put off, so a recorder can restart an idle display by hand.

## How it works
A screen is cut into strips, which are packed and unpacked on all the cores.

| Step | Modules in codec/ |
|-|-|
| Characters that are where they were on the last screen are checked and kept. Where many prices change, only whole words may be kept, and the rest are coded as on a new screen. | layout, carrier, spots, turnover |
| Other characters on a flat background are lifted off the screen as *cells*, each with a background and an ink. No grid or font is needed. | scan, finder, outline, split, sift |
| A new cell's pixels are unblended into a *mask* of coverage. Masks are hashed by size and center of mass, which hardly depend on color, and more finely where those are crowded. This step runs on one core. | lessons, blend, shape, mask_table |
| A later cell is a mask's number, a position and colors, with corrections where the blend misses. The corrected pixels are remembered for each pair of colors, as a *rendition*. | matcher, heading, corrections, nudges, renditions, cells |
| Before a mask is reused, the cell is written that way, and as plain pixels until they're sure to be longer. | chooser, plain, range_coder |
| What's left is the *backdrop*. Each row is predicted from the one above, and a photograph's pixels from their neighbors. | changes, backdrop, texture, photo, stream, entropy, prefix |

In small text with subpixel smoothing, neighboring letters run together, so few cells come twice. Such a screen is packed as a *page*:

| Step | Modules in codec/ |
|-|-|
| A sample of edges shows whether the text has colored fringes. A board of prices that mostly stays the same is still packed as above. | fringes, series |
| Cells are kept if they have copies anywhere on the page, and are coded in one run, each guessed from the two before it. | lessons, sequence |
| A new cell's pixels, and the text that's left on the backdrop, are guessed from what followed the same patterns of pixels before. | patterns, leftovers |

With a screen allowance, a strip may also have *moves*, which are boxes that it takes from the last screen:

| Step | Modules in codec/ |
|-|-|
| A screen that's the same as the kept one is only a header. | kept, series |
| Hashes of rows and columns, in tiles of 32 pixels, suggest how far each part has scrolled. | scrolls |
| Boxes are grown for as long as their pixels match exactly. | planner |
| A strip is packed without moves, then with its large still boxes, and then with the others too. It keeps those that pay. | taker, moves |
| Characters that scrolled are moved in the layout too, so that the next screen can keep them. | followers |

codec/packet.stet describes the layout of a packed screen. stc1/ has the first format.

## Sizes and times
Each time is the best of several runs on four cores of a shared machine. When that was busy, they were up to three times as long.

bench/series.stet packs and then unpacks 60 screens of 3840 × 2160. Each has 45,000 characters of changing prices and a chart, and every tenth has a photograph.

| | First format | Now |
|-|-:|-:|
| Packing all 60 | 10.1 s | 0.23 s |
| Unpacking all 60 | 3.2 s | 0.13 s |
| A screen without a photograph | 105 KB | 73 KB |
| All 60 | 24.3 MB | 22.7 MB |
| The packer's memory, with its dictionary | 66 MB | 29 MB |

These 3840 × 2160 screens were drawn by Cairo and FreeType, and each was packed alone. The PNGs are Cairo's.

| Screen | Characters | PNG | First format | Now |
|-|-:|-:|-:|-:|
| Prices and a chart, 12 px monospaced | 42,000 | 2,495 KB | 168 KB in 122 ms | 151 KB in 17 ms |
| Prices and a chart, 13 px proportional | 42,000 | 2,973 KB | 169 KB in 151 ms | 152 KB in 16 ms |
| Prices and a chart, with subpixel (LCD) smoothing | 34,000 | 1,892 KB | 417 KB in 94 ms | 252 KB in 31 ms |
| Prices that run over the edges of their fields | 67,000 | 3,734 KB | 508 KB in 198 ms | 702 KB in 40 ms |
| Every price in random colors of its own | 51,000 | 5,192 KB | 581 KB in 457 ms | 649 KB in 224 ms |

Content that isn't clean text costs more than in the first format: about a tenth more for a photograph, and a quarter to two fifths more for specks, grain and text that overlaps.

These are 4K pages of 11 px DejaVu Serif with subpixel smoothing, each packed alone. The first three are from demo/page.stet, and the rest were drawn by Cairo in black on white, with unhinted widths. Cairo's subpixel screens, here and above, were measured with an earlier packer.

| Page | PNG | First format | Now |
|-|-:|-:|-:|
| Random letters with uneven gaps, black on white | 2,472 KB | 1,854 KB | 637 KB in 123 ms |
| The same in amber on a dark gray | 2,501 KB | 1,498 KB | 529 KB in 105 ms |
| The same with each word in a random color | 7,982 KB | 7,180 KB | 6,990 KB in 160 ms |
| Made-up words | 2,000 KB | 1,679 KB | 518 KB in 160 ms |
| English words | 1,798 KB | 664 KB | 200 KB in 80 ms |
| An order blotter of letters and digits | 1,898 KB | 901 KB | 314 KB in 67 ms |

With the default memory limit, a page takes at most a tenth more than in the first format, plus 10,000 bytes, alone or in a series, and even if it's prices in colored fields. test/pages.sh fails otherwise. That bound doesn't cover these kinds of text, which missed it in series that we drew with Cairo in random fonts, sizes and colors:
- Letters of 90 px or more, by up to 70%.
- Text that's barely visible, at a contrast of 16. It may not be seen to be a page, and then takes over twice the bytes.
- Tiny text that runs over the edges of its fields, on a page that repeats an earlier one. It took 43 KB for the first format's 13 KB.

It can also be missed on a board with more characters in more colors than the dictionary holds, such as 24 px digits in 4 inks on 256 shades. The two formats forget at different screens, and a screen that forgets took up to 4.5 times the first format's bytes.

Nor does it cover what a wallpaper or a photograph adds to a page. A smooth wallpaper can take twice the first format's bytes.

The slowest 4K screens that we could make up, in bench/full_screen.stet, take about 0.6 s, mostly on one core. Where other work shares that core they can take about a second, and then the scripts that time them may fail. A later screen of a series takes little longer, since it's only packed again if the dictionary fills up early in it. Pure noise takes 0.05 s, and grows by under 0.01%.

These are later 4K screens of a series, most of them from bench/desks.stet. They were timed on a machine about a third slower than the one above.

| Screen | No allowance | With one |
|-|-:|-:|
| A page of subpixel text, unchanged | 523 KB | 43 bytes in 5 ms |
| Noise, unchanged | 24,885 KB | 43 bytes in 5 ms |
| Noise with a new square of 100 × 100 | 24,885 KB | 30 KB in 30 ms |
| A page that scrolled up by 41 rows | 594 KB | 20 KB in 41 ms |
| Two panes of text and one of noise, each scrolling its own way | 4,240 KB | 25 KB in 55 ms |
| A desk with prices, a still chart, a blotter and news, whose prices alone take 4.1 KB | 50 KB in 5 ms | 5.6 KB in 14 ms |
| A screen of bench/series.stet without a photograph | 78 KB in 3 ms | 29 KB in 15 ms |

That last screen unpacks in 5 ms instead of 3. The slowest screens that we could make up take about 0.1 s more with an allowance. Each end holds the kept screen, which is 24.9 MB at 4K, and the packer takes about 14 MB more while it plans. A process with both ends of that series grew from 67 MB to 132 MB.

## What a later screen may take
These bounds are tested and not guaranteed. The first two are for the default memory limit.

**A still area.** With an allowance, a later screen takes at most a tenth more than it would with that area blank throughout, plus 2% of what the area takes alone. Of 710 series that bench/windows.stet drew at random, 39 missed that on some screen, and so did 4 of 80 that Cairo drew. These are the exceptions that we found:
- What changes beside the area fills the dictionary by itself, as new enlarged text on every screen does. The dictionary then forgets at other screens than it would have. Most such misses are by under a third, but a screen can take four times the bound.
- The first screen spent the dictionary on the still area, so that the characters beside it are learned later, or from worse masks. Most such misses are by under a tenth, and the worst took 2.7 times the bound on one screen.
- The area's edge is translucent, and tints the text that changes beside it. That text is then coded as plain pixels, which went over the bound by up to 40%. Beside a sharp edge that cuts through text, the worst was 7%.

**A board of prices.** A later screen takes at most a tenth more than it does alone, plus 2,000 bytes, with an allowance or without, however many prices change. A heat map that takes 30 KB alone takes 29 KB if every price changes, and 21 KB if half do. None of 240 series that bench/boards.stet drew missed that. One of about 360 that Cairo drew did, by 2%. It had 10 px subpixel digits that ran together.

**A whole series.** A series is meant to be at most 2%, plus 100 bytes a screen, larger than with no allowance, if both are cut at the same screens. That's tested and not guaranteed. The packer can't check it, since it would need a second dictionary, so it takes pixels only for a clear gain. No drawn desk of several panes has broken the bound, but about one drawn board of prices in a thousand has, by up to 3.9%. One series that Cairo drew, a ruled board of subpixel prices that sometimes scrolled, was 8.4% larger. test/desks.sh keeps the boards that have been mended.

## What's proved
Nothing here proves that packing finishes without a panic. What's proved of a packer holds whenever it does.

**Damaged bytes**
- Unpacking never panics and always ends, whatever bytes it's given, in any format and at any point in a series. That doesn't cover running out of memory, or say how long it takes, so pass `max_pixels` for a stranger's bytes. `stet add` still counts the unpacker's guards as unproved, since they stay in the code.
- In the second format, a forged screen can't make an unpacker read more than one character for every 10 pixels, plus one for each that the last screen had. A smaller screen counts as a 4K one. How much memory a character takes isn't proved.
- The boxes that a screen takes from the last one lie inside both screens, and their areas add up to no more than the screen's.
- An Unpacker that refuses a screen as `out_of_order` or `needs_allowance` is exactly as it was before. That it keeps its place after `damaged` is only tested, and it doesn't if the damage was hidden behind a matching checksum. Then it may accept only the start of a series.

**Every pixel is restored.** That's only tested for a whole screen. These steps of it are proved:
- The second format's range coder reads back whatever decisions were written, and ends exactly where its bytes do. Taking back a trial, as the packer does to compare two ways of writing a character, is only tested.
- The corrections to a character's pixels are read back exactly, however badly its mask fits. So are *nudges*, their short form, wherever that form is allowed. See codec/round_trips.stet.
- The backdrop's two ways of compressing bytes, a prefix code and tANS, read back exactly what they wrote, given a table that has all those bytes. Choosing the table and passing it to the unpacker are only tested.
- In the second format, a packer's dictionary and an unpacker's stay the same as long as both make the same changes in the same order, even if the packer throws away a try at a screen. That they do make the same changes is only tested. See codec/in_step.stet.
- The test of whether a character has the same pixels as one in the dictionary is exact. Finding the areas that stayed or scrolled uses another comparison, which is only tested.
- A blend is the exact mix of its two colors, rounded to the nearest level. If a pixel is such a blend, the coverage that's worked out from it gives that pixel again.

**A mask is reused only when it's cheaper than the plain pixels.** The packer usually compares the two, which is only tested. It has two shortcuts:
- It skips the comparison if reusing the mask costs under two bytes. It's proved that plain pixels always cost more than that.
- It skips it for a character that's kept in place from the last screen. It's proved that plain pixels cost more than any one yes-or-no decision. That keeping a character costs only one is tested.

**A new series starts on time**
- `started_series` is true for a packer's first screen, and for the first after a restart. Otherwise it's true only once a series has reached its length, and never with a length of 0. A restart doesn't change it until the next screen is packed.
- A series runs past its length only with screens that are the same as the one that the packer has kept.
- It's only tested that the kept screen is the last one, that an unchanged screen starts a series if it's small enough alone, and that a screen which started a series opens alone.

**A full screen packs within a second.** That's only tested. It's proved that a screen is tried three times at most, however often the dictionary fills up.

**Memory stays within your limits.** They cover what's kept between screens, and not the working memory for packing or unpacking one.
- At either end, the dictionary's tables never add up to more than the `memory_limit`. That includes where the last screen's characters were. Learning a mask allocates nothing.
- At either end, the pixels that are kept of the last screen never take more bytes than the `screen_allowance`.
- Both proofs count bytes from the sizes of lists. The real room on the heap is only tested, by measuring it, and the kept screen's may be rounded up to a page.

## What's checked at run time
- Unpacking checks each packet against its checksum, and each screen against a checksum of the original pixels. These are CRCs, so they find accidents but don't show who packed a screen. The second doesn't cover the width and height, so a forger can give the same pixels another shape.
- The packer isn't proved free of panics or hangs. Its indexes and sums are checked as it runs.

## What's only tested
- Every pixel of a whole screen or series is restored. This is tested on generated collages, noise, a real renderer's text and 4K screens. The first format's packer is kept as a plain version, and packs the same collages. Headings, plain pixels, a page's patterns, mask numbers and leftovers, the backdrop, repeats and whole entropy-coded blocks each have their own round trips.
- Both ends have the same dictionary and layout after every screen of a generated series.
- Any other cell reuses a mask only when it and its corrections cost less than the cell's plain pixels. This is tested against writing both in full, for cells that are fresh, kept, in new colors, on another background, in another's place or on a page.
- The characters of a 16 px font that were learned in white on black are recognized in random colors, if some channel differs by 64 or more. At a few other sizes, some are learned again below 128.
- A mask is recognized among up to 3,000 others of its size.
- A 4K screen packs within a second, alone or in a series whose dictionary keeps filling up. So do generated screens of marks that look alike, in several shapes and with small dictionaries too.
- A page keeps within its size and its second. This is tested against the first format's packer, on series of pages that are drawn at random, and on one that keeps filling the dictionary.
- With an allowance, every pixel is restored, an unchanged screen takes at most 256 bytes, small panes are followed, and a 4K screen packs within a second. The 2% bound is tested against a packer with no allowance, on desks and boards that are drawn at random. test/desks.sh runs these.
- A still area and a board of prices keep within their bounds, on the series that showed the faults and on others that are drawn at random. test/windows.sh and test/boards.sh run these.
- With a series length or without, a packer gives the same bytes as one that's restarted by hand, and each series opens from its first screen. This is tested on generated series, and by test/series_length.sh at 4K.
- An unpacker whose allowance is too small opens each series up to the first screen that takes pixels, and refuses the rest of it.
- The bytes are the same on 1, 2, 3 and 8 cores, or as many as the machine has, with an allowance or without.
- Screens that were saved in any format still unpack, including series that forget masks and renditions. samples/ has some of each.
- Damaged or out-of-order bytes give no other pixels, even if the packet's own checksum was mended. bench/forger.stet forges headers, streams, cells and moves.
