import random
import ./bench/ends { Ends }
import ./demo/board { draw_board }
import ./demo/collage { Collage }
import ./demo/desk { Desk, Habits }
import ./demo/drawing { Font, Pane, Rounding, blank, fill, noise, paste, scroll }
import ./demo/face { Face }
import ./demo/ideographs { draw_ideographs }
import ./demo/page { Prose }
import ./tests/screens { Color, cairo_screen, fading, forgetting_before, small_board, small_page }

test "noise of any small size is restored" (seed: u8) {
  screen = noise(each(0, 1, 2, 17), each(0, 1, 2, 9), seed)
  expect unpack(pack(screen)) == screen
}

test "a board of prices is restored" {
  (screen, _) = draw_board(300, 90, Font.new(each(9, 16), each(Rounding.all)), 1)
  expect unpack(pack(screen, memory_limit: each(0, 1000, 8000, 400_000))) == screen
}

test "pages of subpixel text and boards are restored from one series" {
  set_time_limit(120s)
  var packer = Packer.new(each(0, 8000, 400_000)), unpacker = Unpacker.new()
  for screen in [small_page(1), small_board(1), small_page(2), small_page(3), small_board(1)] {
    packed = packer.pack(screen)
    expect packed.starts_with(if screen == small_board(1) { "STC2" } else { "STCP" })
    expect unpacker.unpack(packed) == screen
  }
}

test "a page with few different cells has them all learned, so that they're there for the next" {
  var packer = Packer.new()
  _ = packer.pack(small_page(1))
  first = packer.counts
  _ = packer.pack(small_page(1))
  expect first.learned > 30 and first.plain == 0 and packer.counts.learned == 0
}

test "prices in green on black aren't packed as a page, though fringes can't be ruled out" {
  var screen = blank(300, 60, 0)
  for top in 0..60 by 15 {
    Font.new(14).draw(edit screen, 4, top, "0123456789 ".repeat(3), 0x00_ff_00)
  }

  expect pack(screen).starts_with("STC2")
}

// In green on black, letters that run together are still a blend, and the first format learns them.
test "a crowded page in one channel is learned, though few of its cells have copies" {
  set_time_limit(120s)
  page = Prose { width: 800, height: 120, paper: 0, inks: [0x00_ff_00], line_height: 9 }.draw(
    line => line
  )
  spaced =
    Prose { width: 800, height: 120, paper: 0, inks: [0x00_ff_00], jitter: 1 }.draw(line => line)
  var packer = Packer.new()
  _ = packer.pack(Screen { width: 800, height: 240, rgb: page.rgb + spaced.rgb })
  expect packer.counts.learned > 300 and packer.counts.plain == 0
}

// The first format takes 17,551 bytes for this. With strokes for its backdrop, it took nearly
// 50,000.
test "lines that touch can't be lifted, and are still packed small" {
  set_time_limit(120s)
  page = Prose { width: 600, height: 100, line_height: 9 }.draw(line => line)
  packed = pack(page)
  expect packed.size < 17_000 and unpack(packed) == page
}

test "gray text is a page once, when the dictionary has over 4,095 masks" {
  set_time_limit(120s)
  (count, kinds) =
    each((4096, ["STC2", "STCP", "STC2", "STC2"]), (4095, ["STC2", "STC2", "STCP", "STC2"]))
  var packer = Packer.new(), unpacker = Unpacker.new()
  for i, kind in kinds {
    screen = if i == 0 {
      draw_ideographs(count, 12, 0, 0xff_ff_ff)
    } else {
      Face.mono_13.draw_words(640, 480, 16, i)
    }

    packed = packer.pack(screen)
    expect packed.starts_with(kind) and unpacker.unpack(packed) == screen
    expect i > 0 or packer.counts.learned == count
  }
}

test "a screen of several strips is restored" {
  // At the largest width, a strip has 16 rows.
  var screen = Screen { width: 65_535, height: 17, rgb: List.filled(3 * 65_535 * 17, u8(9)) }
  screen.rgb[screen.rgb.size - 1] = 10
  packed = pack(screen)
  expect packed.size < 100 and unpack(packed) == screen
}

test "a series learns its characters once" {
  var packer = Packer.new(), unpacker = Unpacker.new()
  screen = small_board(1)
  first = packer.pack(screen)
  expect packer.counts.learned > 10
  second = packer.pack(screen)
  expect packer.counts.learned == 0 and 3 * second.size < first.size
  expect unpacker.unpack(first) == screen and unpacker.unpack(second) == screen
}

test "a series is restored, though its dictionary keeps filling up" {
  var packer = Packer.new(each(1500, 6000, 20_000)), unpacker = Unpacker.new()
  for seed in 0..4 {
    expect unpacker.unpack(packer.pack(small_board(seed))) == small_board(seed)
  }
}

test "after a restart, a screen needs none of the earlier ones" {
  var packer = Packer.new(), unpacker = Unpacker.new()
  _ = unpacker.unpack(packer.pack(small_board(1)))
  packer.restart()
  packed = packer.pack(small_board(2))
  expect packed == pack(small_board(2)) and unpacker.unpack(packed) == small_board(2)
}

test "a packer says whether its last screen started a series, until it packs another" {
  var packer = Packer.new()
  expect not packer.started_series
  _ = packer.pack(noise(8, 6, 1))
  expect packer.started_series
  _ = packer.pack(noise(8, 6, 2))
  expect not packer.started_series
  packer.restart()
  expect not packer.started_series
  _ = packer.pack(noise(8, 6, 3))
  expect packer.started_series
  packer.restart()
  expect packer.started_series
}

const alphabet = "0123456789.+-AEKNRT"

fn alphabet_in(font: Font, background: Color, ink: Color) -> Screen {
  var screen = blank(font.advance * alphabet.size + 8, font.height + 4, background)
  font.draw(edit screen, 4, 2, alphabet, ink)
  screen
}

// The most that any one channel differs.
fn contrast(a: Color, b: Color) -> Int {
  List.filled_by(4, i => (Int(a.be_bytes()[i]) - b.be_bytes()[i]).abs()).max() else 0
}

test "characters that were learned in white on black are recognized in other colors" (seed: u32) {
  var rng = random.new(seed), packer = Packer.new(100_000), unpacker = Unpacker.new()
  (background, ink) = (u32(rng.below(1 << 24)), u32(rng.below(1 << 24)))
  rounding = Rounding.all[rng.below(2)]
  font = Font.new(16, rounding)
  _ = unpacker.unpack(packer.pack(alphabet_in(font, 0, 0xff_ff_ff)))
  expect packer.counts == Counts { learned: alphabet.size }

  screen = alphabet_in(font, background, ink)
  packed = packer.pack(screen)
  expect unpacker.unpack(packed) == screen

  // In fainter text, an edge can round away altogether, which leaves another shape.
  if contrast(background, ink) >= 64 {
    expect packer.counts == Counts { reused: alphabet.size }
    if rounding == :once { expect packed.size < 45 + 2 * alphabet.size }
  }
}

test "a thousand characters of one size are all recognized in other colors" {
  set_time_limit(120s)
  var packer = Packer.new()
  _ = packer.pack(draw_ideographs(1000, 12, 0, 0xff_ff_ff))
  expect packer.counts == Counts { learned: 1000 }
  _ = packer.pack(draw_ideographs(1000, 12, 0x10_20_60, 0xff_e0_40))
  expect packer.counts == Counts { reused: 1000 }
}

test "a board of prices costs a fraction of its plain pixels" {
  (screen, characters) = draw_board(1000, 400, Font.new(16), 1)
  size = pack(screen).size
  expect size < 2 * characters and 5 * size < pack(screen, memory_limit: 0).size
}

test "a real renderer's text is restored, and its digits are recognized in each color" {
  var packer = Packer.new()
  expect unpack(packer.pack(cairo_screen())) == cairo_screen()
  expect packer.counts.reused >= 3 * 11
}

// Text lands on other text, across patches, and partly off the screen.
fn collage(edit rng: random.Rng, font: Font) -> Screen {
  colors: List<Color> = [0, 0xff_ff_ff, 0x01_00_00, 0xe0_30_30, u32(rng.below(1 << 24))]
  var screen = blank(rng.between(1, 70), rng.between(1, 40), colors[rng.below(5)])
  for _ in 0..rng.below(12) {
    (x, y, color) = (rng.between(-8, 60), rng.between(-8, 36), colors[rng.below(5)])
    if rng.below(4) == 0 {
      fill(edit screen, x, y, rng.between(1, 40), rng.between(1, 16), color)
    } else {
      font.draw(edit screen, x, y, "{rng.below(300)}.1", color)
    }
  }

  screen
}

test "any series of collages is restored" (seed: u32) {
  var rng = random.new(seed), unpacker = Unpacker.new()
  var packer = Packer.new([0, 900, 3000, 50_000][rng.below(4)])
  font = Font.new(rng.between(6, 14), Rounding.all[rng.below(2)])
  for _ in 0..3 {
    screen = collage(edit rng, font)
    expect unpacker.unpack(packer.pack(screen)) == screen
  }
}

test "a solid mark is restored on two backgrounds, though its pixels don't show which" {
  var screen = blank(60, 12, 0x10_10_10), packer = Packer.new(), unpacker = Unpacker.new()
  fill(edit screen, 30, 0, 30, 12, 0x00_60_00)
  for left in [8, 45] { fill(edit screen, left, 4, 2, 3, 0xff_ff_ff) }
  for _ in 0..2 { expect unpacker.unpack(packer.pack(screen)) == screen }
}

fn with_dot(background: Color, left: Int) -> Screen {
  var screen = blank(60, 20, background)
  fill(edit screen, left, 12, 2, 2, 0xff_ff_ff)
  screen
}

test "a dot isn't reused if the background that it was learned on makes it dearer than its pixels" {
  var packer = Packer.new(), unpacker = Unpacker.new()
  _ = unpacker.unpack(packer.pack(with_dot(0x10_90_30, 50)))
  expect unpacker.unpack(packer.pack(with_dot(0, 8))) == with_dot(0, 8)
  expect packer.counts == Counts { plain: 1 }
}

test "it's reused on the new background instead, if its ink is in use there" {
  var packer = Packer.new(), unpacker = Unpacker.new()
  for (background, left) in [(u32(0x10_90_30), 50), (0x20_00_40, 20), (0x20_00_40, 30)] {
    var screen = with_dot(background, left)
    Font.new(12).draw(edit screen, 4, 1, "4", 0xff_ff_ff)
    expect unpacker.unpack(packer.pack(screen)) == screen
    expect left == 50 or packer.counts == Counts { reused: 2 }
  }
}

// Returns the counts for a line that begins with a solid dot, after it's moved to another
// background.
fn counts_beside_dot(font: Font, first: Color, second: Color) -> Counts {
  var packer = Packer.new(100_000)
  for (background, left) in [(first, 32), (second, 8)] {
    var screen = blank(140, 24, background)
    fill(edit screen, left, 4 + font.height / 2, 2, 2, 0xff_ff_ff)
    font.draw(edit screen, left + 3, 4, "+ 4 7 1 0", 0xff_ff_ff)
    _ = packer.pack(screen)
  }

  packer.counts
}

test "the characters beside a dot from another background are still recognized" {
  expect counts_beside_dot(Font.new(12), 0x11_13_2b, 0x16_10_28).learned == 0
}

test "they are in any font, and between any two dark backgrounds, however alike" (seed: u32) {
  var rng = random.new(seed)
  first = u32(rng.below(1 << 24)) & 0x7f_7f_7f
  second = first ^ (u32(rng.below(1 << 24)) & (0x01_01_01 * u32((1 << rng.between(1, 7)) - 1)))
  expect counts_beside_dot(Font.new(rng.between(8, 16)), first, second).learned == 0
}

test "a flash's shades are paid for once, though its screens have several strips" {
  set_time_limit(120s)
  var packer = Packer.new(100_000), unpacker = Unpacker.new(), sizes = List<Int>()
  font = Font.new(16, :twice)
  for shade in [u32(0x10_90_10), 0x10_70_10, 0x10_90_10, 0x10_70_10, 0x10_70_10] {
    screen = fading(font, shade)
    packed = packer.pack(screen)
    expect unpacker.unpack(packed) == screen
    expect packer.counts
      == if sizes.is_empty() { Counts { reused: 14, learned: 11 } } else { Counts { reused: 25 } }
    sizes.push(packed.size)
  }

  expect sizes[4] < sizes[3] < sizes[1]
}

test "a dictionary that's too small for a screen keeps what fits, and makes room for the next" {
  var packer = Packer.new(4000)
  screen = draw_board(1000, 200, Font.new(14), 1).0
  expect packer.pack(screen).size < pack(screen, memory_limit: 0).size
  expect 0 < packer.counts.learned <= 7 and packer.counts.plain > 0

  _ = packer.pack(draw_board(1000, 200, Font.new(16), 1).0)
  expect 0 < packer.counts.learned <= 7 and packer.counts.reused > 100
}

// Gray marks that never repeat, so that each one is learned.
fn marks(seed: Int) -> Screen {
  var rng = random.new(seed), screen = blank(1000, 321, 0)
  for i in 0..screen.width * screen.height {
    if i % 10 != 0 and i / screen.width % 16 != 0 {
      screen.rgb.chunk(i, 3).fill(u8(rng.below(256)))
    }
  }

  screen
}

// Packing it again would take twice as long, which for a 4K screen was over a second.
test "a screen that fills the dictionary late isn't packed again, and the next one forgets" {
  set_time_limit(120s)
  var packer = Packer.new(2_500_000), unpacker = Unpacker.new()
  expect unpacker.unpack(packer.pack(marks(1))) == marks(1) and packer.counts.plain == 0

  // Renditions run out early enough to start again, and then masks run out late.
  late = packer.pack(marks(2))
  expect forgetting_before(late) == :renditions and packer.counts.plain > 0
  expect unpacker.unpack(late) == marks(2)

  next = packer.pack(blank(8, 8, 0))
  expect forgetting_before(next) == :everything and unpacker.unpack(next) == blank(8, 8, 0)
  expect forgetting_before(packer.pack(small_board(1))) == :nothing
}

// A small dictionary is quicker to set up.
fn small_ends(
  memory_limit: Int = 400_000,
  screen_allowance: Int = 1 << 24,
  series_length: Int = 0,
) -> Ends {
  Ends.new(memory_limit, screen_allowance, series_length)
}

test "an unchanged screen is taken whole, at any memory limit" {
  var ends = small_ends(memory_limit: each(0, 400_000))
  screen = each(noise(40, 30, 1), small_board(1), small_page(1))
  _ = ends.send(screen)
  expect ends.packer.pixels_taken == 0
  for _ in 0..2 {
    expect ends.send(screen).size <= 256
      and ends.packer.pixels_taken == screen.width * screen.height
    expect ends.packer.counts == Counts {}
  }

  _ = ends.send(small_board(2))
}

test "a screen is kept only if the packer's allowance holds it" {
  (screen, allowance) = (noise(40, 30, 1), each(0, 3599))
  var packer = Packer.new(400_000, allowance)
  var plain = Packer.new(400_000)
  var unpacker = Unpacker.new()
  for _ in 0..2 {
    packed = packer.pack(screen)
    expect packer.pixels_taken == 0 and packed == plain.pack(screen)
    expect unpacker.unpack(packed) == screen
  }
}

test "a screen of no pixels takes none" {
  var packer = Packer.new(0, each(0, 100))
  for _ in 0..2 { expect packer.pack(noise(0, 0, 1)).starts_with("STC2") }
}

test "nothing is taken after a restart, or from a screen of another shape or an earlier one" {
  var ends = small_ends(screen_allowance: 3600)
  wide = noise(40, 30, 1)
  tall = Screen { width: 30, height: 40, rgb: wide.rgb }
  for screen in [wide, tall, noise(41, 30, 1), tall] {
    _ = ends.send(screen)
    expect ends.packer.pixels_taken == 0
  }

  expect ends.send(tall).size <= 256
  ends.packer.restart()
  expect unpack(ends.packer.pack(tall)) == tall and ends.packer.pixels_taken == 0
}

test "only what changed is paid for, even if it's one level of one pixel" {
  var ends = small_ends(), screen = noise(100, 60, 1)
  _ = ends.send(screen)
  at = each(0, 3 * 2950 + 1, 3 * 6000 - 1)
  screen.rgb[at] ^= 1
  expect ends.send(screen).size < 150 and ends.packer.pixels_taken > 5980
}

test "exactly the still half of a screen is taken" {
  set_time_limit(120s)
  var ends = small_ends(each(default_memory_limit, 0), 921_600), screen = noise(640, 480, 1)
  _ = ends.send(screen)
  paste(edit screen, Pane { left: 0, top: 0, width: 320, height: 480 }, noise(640, 480, 2))
  packed = ends.send(screen)
  expect packed.starts_with("STCM") and packed.size < 462_000
  expect ends.packer.pixels_taken == 153_600
}

// A strip this small may have only a move or two.
test "a thin screen is restored, however many parts of it stayed" {
  var ends = small_ends(memory_limit: 0), screen = noise(each(27, 31, 63, 127), 1, 1)
  _ = ends.send(screen)
  for x in 13..screen.width by each(14, 17) { screen.rgb[3 * x] ^= 1 }
  expect ends.send(screen) succeeds
}

test "characters that are taken aren't counted, and those that changed are still recognized" {
  var ends = small_ends(), screen = noise(200, 60, 1)
  font = Font.new(16)
  fill(edit screen, 20, 10, 160, 44, 0)
  font.draw(edit screen, 24, 12, "0123456789", 0xff_ff_ff)
  _ = ends.send(screen)
  fill(edit screen, 30, 32, 100, 20, 0x10_60_10)
  font.draw(edit screen, 34, 34, "4096", 0xff_e0_40)
  expect ends.send(screen).size < 200 and ends.packer.counts == Counts { reused: 4 }
}

test "any series of collages is restored with an allowance" (seed: u32) {
  set_time_limit(120s)
  var ends = small_ends(memory_limit: [0, 3000, 50_000][seed % 3])
  var changing = Collage.new(seed, 90, 40)
  for _ in 0..5 { expect ends.send(changing.next_screen(6)) succeeds }
}

test "a pane that scrolled pays only for what came in" {
  set_time_limit(120s)
  var ends = small_ends(), screen = noise(150, 110, 1)
  (first, pane) = (copy screen, Pane { left: 7, top: 5, width: 130, height: 100 })
  (right, down) = each((3, 0), (-50, 0), (0, 40), (0, -1))
  _ = ends.send(first)
  paste(edit screen, pane, noise(150, 110, 2))
  scroll(edit screen, pane, first, right, down)
  fresh = right.abs() * pane.height + down.abs() * pane.width
  expect ends.send(screen).size < 4 * fresh + 200
  expect ends.packer.pixels_taken == 150 * 110 - fresh
}

// The finder takes each square between the lines for a cell.
test "grid lines that stay put don't lose a pane that scrolls under them" {
  set_time_limit(120s)
  var ends = small_ends(), desk = Desk.new(1, 160, 100)
  desk.add(
    Pane { left: 0, top: 0, width: 160, height: 100 },
    Habits { content: :noise, is_sideways: each(false, true), scrolls: 1.0, max_step: 4, grid: 20 },
  )
  first = ends.send(desk.next_screen()).size
  expect 6 * ends.send(desk.next_screen()).size < first
}

// Packs the screens, and returns the numbers of those that started a series, counting from 1.
fn starts_among(edit packer: Packer, screens: [Screen]) -> List<Int> {
  var unpacker = Unpacker.new(screen_allowance: 1 << 24), starts = List<Int>()
  for i, screen in screens {
    packed = packer.pack(screen)
    expect unpacker.unpack(packed) == screen
    if packer.started_series {
      expect packed == pack(screen, packer.memory_limit) and unpack(packed) == screen
      starts.push(i + 1)
    } else {
      expect unpack(packed) fails :out_of_order | :needs_allowance(_)
    }
  }

  starts
}

test "a new series starts each time that one has its length" {
  (length, starts): (Int, List<Int>) =
    each((0, [1]), (1, [1, 2, 3, 4, 5]), (2, [1, 3, 5]), (4, [1, 5]), (5, [1]), (0xffff_ffff, [1]))
  var packer = Packer.new(100_000, each(0, 3600), series_length: length)
  expect starts_among(edit packer, List.filled_by(5, seed => noise(8, 6, seed))) == starts
}

test "screens of any size count toward a series' length" {
  var packer = Packer.new(each(0, 100_000), 3600, series_length: 3)
  screens = [noise(8, 6, 1), noise(6, 8, 2), noise(0, 0, 3), noise(0, 0, 4), noise(8, 6, 5)]
  expect starts_among(edit packer, screens) == [1, 4]
}

test "the count begins again at a restart, and a second restart changes nothing" {
  var packer = Packer.new(100_000, series_length: 3)
  screens = List.filled_by(7, seed => noise(8, 6, seed))
  _ = starts_among(edit packer, screens[..each(0..=4)])
  for _ in 0..each(1, 2) { packer.restart() }
  expect starts_among(edit packer, screens) == [1, 4, 7]
}

test "a full series goes on while its screen is unchanged, so that the screen stays small" {
  var ends = small_ends(series_length: each(1, 2, 3))
  screen = each(noise(40, 30, 1), small_board(1), small_page(1))
  _ = ends.send(screen)
  for _ in 0..4 {
    expect ends.send(screen).size <= 256 and not ends.packer.started_series
  }

  _ = ends.send(small_board(2))
  expect ends.packer.started_series
}

test "unchanged screens count, and after a late start the count begins there" {
  var packer = Packer.new(100_000, 3600, series_length: 3)
  screens = [1, 1, 1, 2, 3, 4, 4, 4, 5, 6, 7, 8].map(seed => noise(40, 30, seed))
  expect starts_among(edit packer, screens) == [1, 4, 9, 12]
}

test "an unchanged screen starts a series on time if the allowance doesn't hold it" {
  var packer = Packer.new(100_000, each(0, 3599), series_length: 2)
  expect starts_among(edit packer, List.filled(5, noise(40, 30, 1))) == [1, 3, 5]
}

test "a restart isn't put off for an unchanged screen" {
  var packer = Packer.new(100_000, 3600, series_length: 2)
  screens = List.filled(each(1..=4), noise(40, 30, 1))
  _ = starts_among(edit packer, screens)
  packer.restart()
  expect starts_among(edit packer, screens) == [1]
}

test "an unchanged screen starts a series on time if it's small enough alone" {
  var packer = Packer.new(100_000, 3600, series_length: 2)
  expect starts_among(edit packer, List.filled(5, blank(40, 30, 0x10_20_30))) == [1, 3, 5]
}

test "small enough is 256 bytes" {
  (screen, size) = each((noise(68, 1, 1), 256), (noise(32, 2, 1), 257))
  expect pack(screen, 0).size == size
  var packer = Packer.new(0, 3600, series_length: 1)
  expect starts_among(edit packer, [screen, screen]).has(2) == (size == 256)
}

// The model is a recorder that counts screens and restarts its own packer.
test "any series has the same bytes as if its packer was restarted by hand" (seed: u32) {
  set_time_limit(120s)
  var rng = random.new(seed), changing = Collage.new(seed, 60, 24)
  (limit, allowance) = ([0, 3000, 50_000][rng.below(3)], [0, 2000, 4320, 4320][rng.below(4)])
  length = rng.below(4)
  var packer = Packer.new(limit, allowance, length), by_hand = Packer.new(limit, allowance)
  var unpacker = Unpacker.new(screen_allowance: allowance), screen = blank(0, 0, 0), count = 0
  for _ in 0..8 {
    last = copy screen
    if rng.chance(0.5) { screen = changing.next_screen(12) }
    if rng.chance(0.1) {
      packer.restart()
      count = 0
    }

    is_held = screen == last and screen.rgb.size <= allowance and pack(screen, limit).size > 256
    if 0 < length <= count and not is_held { count = 0 }
    if count == 0 { by_hand.restart() }
    count += 1

    packed = packer.pack(screen)
    expect packed == by_hand.pack(screen) and packer.started_series == (count == 1)
    expect (packer.counts, packer.pixels_taken) == (by_hand.counts, by_hand.pixels_taken)

    // Playback may begin at any screen that started a series.
    if packer.started_series {
      expect unpack(packed) == screen
      if rng.chance(0.5) { unpacker = Unpacker.new(screen_allowance: allowance) }
    }

    expect unpacker.unpack(packed) == screen
  }
}
