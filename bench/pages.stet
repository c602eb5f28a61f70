// Packs pages of subpixel text. It fails if one isn't restored, takes a second, or takes more than
// a tenth and 10,000 bytes over what the first format does.
import random
import ../demo/board { draw_board }
import ../demo/drawing { Font, blank }
import ../demo/page { Prose, any_prose, draw_page }
import ../demo/quotes { Quotes, Style, any_style }
import ../demo/tiling { Tiling, any_tiling }
import ../smoothtext { Packer, Screen, Unpacker }
import ../stc1/dictionary { Dictionary }
import ../stc1/series as stc1_series
import ./checks { expect_that, refusal, seeds_from_args }
import ./ends { Ends, check_alone }

fn black_on_white(seed: Int, width: Int = 3840, height: Int = 2160) -> Screen {
  draw_page(width, height, 0xff_ff_ff, seed, () => 0)
}

// An archive of such pages mustn't grow when it leaves the first format. Each size is what that
// format takes, with a tenth and 10,000 bytes added.
fn check_known_pages() {
  var ends = Ends.new(screen_allowance: 0), rng = random.new(1)
  for i, max_size in [2_049_925, 1_654_285, 1_554_607] {
    _ = ends.check("black on white, page {i + 1}", black_on_white(i + 1), max_size)
  }

  check_alone("amber", draw_page(3840, 2160, 0x10_12_18, 2, () => 0xff_b0_00), 1_657_296)
  colorful = draw_page(3840, 2160, 0x10_10_10, 3, () => u32(rng.below(1 << 24)))
  check_alone("random inks", colorful, 7_907_489)
  check_alone("1920 by 1080", black_on_white(1, 1920, 1080), 567_614)
  check_alone("640 by 480", black_on_white(1, 640, 480), 105_482)

  for limit in [0, 200_000] {
    check_alone("a limit of {limit}", black_on_white(1), memory_limit: limit)
  }
}

// A series that's packed in the first format too.
type Comparison {
  ends: Ends = Ends.new(screen_allowance: 0),
  dictionary: Dictionary = Dictionary.new(smoothtext.default_memory_limit),
}

fn Comparison.first_format_size(edit self, screen: Screen) -> Size {
  stc1_series.pack(screen.width, screen.height, screen.rgb, none, edit @dictionary).0.size
}

fn Comparison.check_page(edit self, name: Str, page: Screen) {
  size = @first_format_size(page)
  _ = @ends.check("{name} (first format {size.with_commas()})", page, size + size / 10 + 10_000)
}

// After the first page, each is a new one, has some lines rewritten, or comes after a board.
fn check_prose(seed: Int) {
  var rng = random.new(seed), comparison = Comparison {}, without_pages = Packer.new()
  prose = any_prose(edit rng)
  Console.print("series {seed}: {prose}")
  var lines = List.filled_by(prose.height, _ => rng.below(1 << 30))
  for number in 0..4 {
    comparison.check_page("  page {number}", prose.draw(line => lines[line]))
    share = [1.0, 1.0, 0.6, 0.4, 0.05][rng.below(5)]
    for edit line in lines {
      if rng.chance(share) { line = rng.below(1 << 30) }
    }

    if rng.chance(0.2) {
      board = draw_board(prose.width, prose.height, Font.new(14), number).0
      _ = comparison.first_format_size(board)

      // However many masks the pages have left, it takes about what it would had they been blank.
      _ = without_pages.pack(blank(prose.width, prose.height, 0))
      size = without_pages.pack(board).size
      _ = comparison.ends.check("  a board", board, size + size / 8)
    }
  }
}

fn check_prices(style: Style, seed: Int) {
  Console.print("prices {seed}: {style}")
  var quotes = Quotes.new(seed, style), comparison = Comparison {}
  for number in 1..=4 {
    comparison.check_page("  screen {number}", quotes.next_screen())
  }
}

fn check_any_prices(seed: Int) {
  var rng = random.new(seed)
  check_prices(Style { ..any_style(edit rng, 3840, 2160), face: :subpixel_digits_14 }, seed)
}

// The crowded pages fill the dictionary in both formats, which forget at different times. The
// simple ones between them are cheap only while their words are remembered.
fn check_long_series() {
  var comparison = Comparison {}
  for number in 0..6 {
    crowded = Prose { inks: [u32(0x20_00_00 * (number / 2))], jitter: 1, vocabulary: 3000 }
    comparison.check_page("crowded page {number}", crowded.draw(line => 1000 * number + line))
    simple = Prose { paper: 0, inks: [0xff_b0_00], vocabulary: 300 }
    comparison.check_page("simple page {number}", simple.draw(line => 1000 * number + line))
  }
}

// A damaged page doesn't lose the place in its series.
fn check_damage() {
  board = draw_board(3840, 2160, Font.new(12, :twice), 1).0
  var packer = Packer.new(), unpacker = Unpacker.new()
  for screen in [board, black_on_white(1), board] {
    packed = packer.pack(screen)
    var damaged = copy packed
    damaged[packed.size / 2] ^= 4
    expect_that(refusal(edit unpacker, damaged) == :damaged, "a damaged screen is refused")
    expect_that(unpacker.unpack(packed) == screen, "the series goes on")
  }
}

// Marks that only look like a page have no size to keep to, but they do have the second.
fn check_tiling(tiling: Tiling, memory_limit: Int) {
  fringed = Tiling { ..tiling, has_fringes: true }
  check_alone("{fringed} in {memory_limit}", fringed.draw(), memory_limit: memory_limit)
}

fn main() {
  for seed in seeds_from_args() {
    check_prose(seed)
    check_any_prices(seed)
    var rng = random.new(seed)
    check_tiling(any_tiling(edit rng), [0, 300_000, smoothtext.default_memory_limit][seed % 3])
  }

  // In the first of these, each strip has too few cells to learn their spacings. In the second,
  // most words have copies on the page but not in their own strip. The third has two boards.
  for seed in [21, 45, 17] { check_prose(seed) }
  check_known_pages()
  check_prices(Style { face: :subpixel_digits_14, shades: 8 }, 1)

  // This has more digits in more colors than the dictionary holds.
  inks = List.filled_by(12, i => u32(0xff_ff_ff - 0x00_10_14 * i))
  check_prices(Style { face: :subpixel_digits_14, field_width: 100, shades: 128, inks }, 1)
  check_long_series()
  check_damage()

  // These pay for both slow lessons and slow leftovers.
  check_tiling(Tiling { mark_width: 29, mark_height: 29, kinds: 3000, grain: 16, tint: 6 }, 300_000)
}
