# Reviews

## 2027-01-09, at 80d5c35
**Tried,** through a caller that isn't committed, mostly on text that Cairo drew in DejaVu fonts:
- About 1,200 random series of prose, prices, charts and pictures, with scrolls, grids, changes of size, restarts, series lengths and memory limits from 0 to 64 MiB. Every pixel came back, nothing panicked, and each screen that started a series opened alone.
- Screens from 0 × 5 to 65,535 × 2,000, the largest memory limit and allowance, and 3,000 copies of a packet that were cut short, changed or added to. All of those copies were refused, and the series went on.
- Digits of 10 to 100 px in new colors, 360 scrolls of one pane, and crowded 4K boards in random colors. The slowest of those boards packed in 0.9 s.
- Subpixel text against the first format, and series with an allowance against the same with none.

### Bugs
**1. Subpixel text can cost more than rule 7 allows.** A page may take a tenth more than in the first format, plus 10,000 bytes. These screens are 3840 × 2160, have the default limit and no allowance, and are packed as pages (STCP). Their letters are small and clear, and stay inside their fields, so none of the rule's exceptions applies.

- *A heat map of prices.* Tile a screen of 0x101218 with whole fields of 70 × 21. Fill each with red or green, at one of the levels 0x40, 0x50 … 0xb0. Draw a random price from 0.00 to 999.99 at (4, 15) in each, in white 14 px DejaVu Sans with RGB subpixel smoothing and slight hinting. Draw each screen of the series afresh. Other seeds fail too.
- *A window of text on a wallpaper.* With `d` the whole-pixel distance from (1920, 1080), each pixel is `(60 - d / 40, 130 - d / 20, 255 - d / 11)`. Paste the top left 800 × 600 of `Prose { vocabulary: 3000, gap: 1 }.draw(line => line)` over it, and pack it alone.

| Screen | First format | Allowed | Packed |
|-|-:|-:|-:|
| Heat map, screen 1 | 67,504 | 84,254 | 85,309 |
| Heat map, screen 2, and much the same after it | 40,353 | 54,388 | 57,885 |
| Window on a wallpaper | 306,874 | 347,561 | 371,804 |

Half a screen of Cairo's 12 px English beside a smooth, wavy wallpaper took 2,622,741 bytes, against the first format's 1,628,787. Of 670 random series with no wallpaper, three boards of prices broke the bound too. The worst scrolled under a grid, and took 85,373 against 48,022.

**2. An unpacker whose allowance is too small also refuses screens that take no pixels.** NOTES.md says that it "refuses only the screens that take pixels", and README.md that it "still opens screens that take no pixels".

- *Input.* With `Packer.new(screen_allowance: 921_600)`, pack 640 × 480 noise, the same again, and then other noise. Give all three in order to `Unpacker.new()`.
- *Right answer.* The second is refused with `needs_allowance`. The third opens, since it's STC2 and its `pixels_taken` is 0.
- *What happened.* The third is refused with `out_of_order`. So a player with too small an allowance loses the rest of the series after one refusal.

### For the owner to decide
- **On an idle display, one lost screen takes more than the series length with it.** This is the open question in NOTES.md. With a length of 20 and an allowance, I packed one 4K board 300 times. Only screen 1 started a series, and losing screen 5 lost the other 295. Each new series would have cost 29,920 bytes.
- **A series can cost twice as much as its screens do alone, when every price changes.** No rule forbids it for gray smoothing, but README.md shows only that a shorter series costs more. With gray smoothing, the heat map above takes 64,000 to 72,000 bytes a screen after the first, with an allowance or without. Each takes about 30,000 alone, and 23,000 in the first format. With no colored fields, it's 36,000 against 19,500 alone.
- **The 2% bound can be missed by more than "a few percent".** One of about 400 series missed it, with the default limit. It was a 1920 × 1080 ruled board in 14 px subpixel text, with a tenth of its prices changing and an occasional scroll. After 15 screens it had taken 91,458 bytes against 84,368 with no allowance, which is 8.4% more.
- **By default, a few bytes can make an unpacker take gigabytes.** README.md warns of it. A black screen of 20,000 × 20,000 packs to 9,262 bytes, and unpacks to 1.2 GB unless `max_pixels` is set.

## 2027-01-09, second review, at fc61a7d
**Tried,** through callers that aren't committed, where the first review didn't look. Its two bugs weren't tried again, and the code hasn't changed since.
- About 3,700 random series with dithered, tinted or JPEG text, box drawing, other scripts, specks and patterns. They had sides of 1 to 32,767 pixels and limits of 0 to 64 MiB. Every pixel came back and nothing panicked. A quarter were also packed on three cores, and had the same bytes as on one.
- About 25,000 screens from the packers of five earlier commits (e4926a1, 5aa27a6, 399992e, 14d2572 and f0bdd1d), in all six kinds of packet. All unpacked exactly. In 437 series, today's packer gave the same bytes as f0bdd1d's, as rule 11 asks.
- About 1,500 crowded 4K screens with an allowance, many of them scaled, dithered or on a gradient. The slowest packed in 0.62 s.
- 69 characters in three fonts, six sizes, two weights and eleven pairs of colors. At most one on a sheet was learned again or coded as plain pixels.
- 288 scrolls of one pane or eight, three series of 12,000 screens, and README.md's example through `stet add`. I found no bug in those.
- Panes that stay still beside others that change, which is where both bugs are.

### Bugs
Both break the rule in NOTES.md that "areas that stayed cost next to nothing". Its exception is for a board where many prices change at once, or where taking pixels clashes with the 2% bound, and neither applies. The screens are 3840 × 2160, with the default memory limit and an allowance of 24,883,200. All were restored exactly.

**1. A window that hasn't changed is sometimes paid for again, at 20 to over 100 times the screen's usual bytes.**
- *Input.* With Cairo, fill a 1097 × 1234 picture of 0x101218 with random words in 0xe0e0e0. Use 13 px DejaVu Sans Mono with gray smoothing and slight hinting, on lines 16 pixels apart. Enlarge it to 1920 × 2160 with Cairo's default filter, as a display at 175% does to an old program's window. That's the right half of all 24 screens, and never changes. The left half is unscaled, in 13 px DejaVu Sans. It's either new words on each screen, or a board on which one price in 20 changes.
- *Right answer.* Each screen after the first takes the right half's 4,147,200 pixels, and costs about what the left half does with nothing beside it. That's 37,000 bytes for the words, and 5,700 for the board.
- *What happened.* See the table. With the words, every other screen from 3 to 17 took over 766,000 bytes. Screen 3 failed with both left halves for all five seeds of the window that I tried, and with the words, three of the seeds kept failing. Most other fonts and scales had smaller jumps or none, but the same font enlarged by about a tenth once took 931,311 bytes.

| Left half | Screen 2 | Screen 3 | Screen 4 | Screen 5 | Pixels that screen 3 took |
|-|-:|-:|-:|-:|-:|
| New words | 31,655 | 876,290 | 30,638 | 840,305 | 497,280 |
| One price in 20 changes | 4,301 | 740,058 | 4,950 | 4,779 | 1,620,476 |

**2. A still pane of text isn't taken at all, if the text beside it keeps changing.**
- *Input.* The right half of each screen is `Prose { width: 1920, gap: 1 }.draw(line => line)`, from demo/page.stet. The left half of screen `n`, from 1 to 12, is `Prose { width: 1920, vocabulary: 3000, gap: 1 }.draw(line => 1000 * n + line)`.
- *Right answer.* About 75,000 bytes for each screen after the first. That's what they take if the right half is blank, and also if it's drawn with `gap: 0`, when it's taken whole.
- *What happened.* Screens 2 to 12 took 102,474 to 139,988 bytes each, and `pixels_taken` was always 0. Those are the same sizes as with no allowance.

Cairo's text does it too, if either half has subpixel smoothing. New words in gray 11 px DejaVu Sans take 50,000 bytes a screen, and 97,000 beside a still pane of subpixel DejaVu Sans Mono.

### For the owner to decide
- **On an idle display of scaled text, changing one pixel can cost 57 KB every time.** I enlarged 13 px DejaVu Serif with gray smoothing by a tenth, to fill a 4K screen, and changed one corner pixel 20 times. The 20th screen still took 57,158 bytes, where most unscaled text takes about 300. That's about 1% of the screen alone, so you may count it as next to nothing. But a clock that ticks each second would cost 5 GB a day. With a memory limit of 64 KB, a scaled heat map took 92,066 bytes each time, which is 3% of it.
