// Screens that earlier versions saved still unpack. If one of these tests fails, a format has
// changed, and the screens that people have kept can't be read.
import ../codec/forgetting { Forgetting }
import ../demo/board { draw_board }
import ../demo/drawing { Font, fill }
import ../demo/page { Prose, draw_page }
import ../smoothtext { Packer, Screen, Unpacker, unpack }
import ./screens { cairo_screen, fading, forgetting_before, small_board }

const cairo_packed: [u8] = embed "../samples/cairo.stc"

test "a screen that was saved as STC1 can still be unpacked" {
  expect unpack(cairo_packed) == cairo_screen()
}

// This is three of `small_board`. Its dictionary of 20,000 bytes fills up with renditions along the
// way.
const saved_stc1_series = embed "../samples/series/"

test "a series that was saved as STC1 can still be unpacked" {
  var unpacker = Unpacker.new()
  expect saved_stc1_series.size == 3
  for seed, (_, packed) in saved_stc1_series { expect unpacker.unpack(packed) == small_board(seed) }
}

// This is `sample_screens()`, packed with a dictionary of 200,000 bytes.
const saved_stc2_series = embed "../samples/series2/"

// Between them, these have known masks, fades, two strips, and a photograph with long streams.
fn sample_screens() -> List<Screen> {
  font = Font.new(16, :twice)
  photo =
    List.filled_by(3 * 128 * 100, i => u8(i % 384 / 4 + i / 384 + (i / 3) * (i / 3) % 10_007 % 8))
  [
    cairo_screen(),
    small_board(0),
    small_board(1),
    fading(font, 0x10_90_10),
    fading(font, 0x10_70_10),
    Screen { width: 128, height: 100, rgb: photo },
  ]
}

test "a series that was saved as STC2 can still be unpacked" {
  set_time_limit(120s)
  var unpacker = Unpacker.new()
  screens = sample_screens()
  expect saved_stc2_series.size == screens.size
  for i, (_, packed) in saved_stc2_series { expect unpacker.unpack(packed) == screens[i] }
}

// The last version that packed every screen as STC2 saved these.
const board_and_page = embed "../samples/board_and_page/"

test "a page of subpixel text that was saved as STC2, before STCP, can still be unpacked" {
  set_time_limit(120s)
  var unpacker = Unpacker.new()
  screens = [small_board(1), draw_page(640, 480, 0xff_ff_ff, 1, () => 0), small_board(1)]
  expect board_and_page.size == screens.size
  for i, (_, packed) in board_and_page { expect unpacker.unpack(packed) == screens[i] }
}

// The first version that had STCP packed `sample_pages()`.
const saved_pages = embed "../samples/pages/"

// Between them, these have leftovers, new and known cells, and a board after a page.
fn sample_pages() -> List<Screen> {
  words = Prose { width: 400, height: 60, vocabulary: 30 }
  [
    Prose { width: 400, height: 100, line_height: 9 }.draw(line => line),
    words.draw(line => line),
    small_board(1),
    words.draw(line => 10 + line),
  ]
}

test "a series that was saved with STCP pages can still be unpacked" {
  set_time_limit(120s)
  var unpacker = Unpacker.new(screen_allowance: each(0, 24_883_200))
  screens = sample_pages()
  expect saved_pages.map(((_, packed)) => packed.starts_with("STCP")) == [true, true, false, true]
  for i, (_, packed) in saved_pages { expect unpacker.unpack(packed) == screens[i] }
}

// These are `boards_that_overflow()`, as STC1 with a dictionary of 12,000 bytes, and as STC2 with
// one of 24,000.
const forgetting_in_stc1 = embed "../samples/forgetting1/"
const forgetting_in_stc2 = embed "../samples/forgetting2/"

// Each font brings new masks. A board that's repeated is coded by what the last one left behind.
fn boards_that_overflow() -> List<Screen> {
  sizes = [14, 14, 14, 12, 16, 16, 18, 18, 18, 14]
  seeds = [0, 1, 1, 2, 3, 3, 4, 4, 5, 0]
  heights = [60, 16, 16, 60, 60, 60, 20, 20, 60, 60]
  List.filled_by(10, i => draw_board(300, heights[i], Font.new(sizes[i], :twice), seeds[i]).0)
}

// This fails if a full dictionary comes to forget in another way.
test "a saved STC1 or STC2 series whose dictionary filled up and forgot can still be unpacked" {
  set_time_limit(120s)
  screens = boards_that_overflow()
  for saved in [forgetting_in_stc1[..], forgetting_in_stc2[..]] {
    var unpacker = Unpacker.new()
    expect saved.size == screens.size
    for i, (_, packed) in saved { expect unpacker.unpack(packed) == screens[i] }
  }
}

test "the saved STC2 series that overflows its dictionary forgets in every way there is" {
  ways = forgetting_in_stc2.filter_map(((_, packed)) => forgetting_before(packed))
  expect ways.has(each(Forgetting.all))
}

// The first version that had a screen allowance packed `screens_that_scroll()`.
const saved_moves = embed "../samples/moves/"

// Between them, these have a repeat, moves on a board and among a page's leftovers, and cells that
// are carried over after they've scrolled.
fn screens_that_scroll() -> List<Screen> {
  board = draw_board(400, 150, Font.new(14), 1).0
  page = Prose { width: 400, height: 150, line_height: 9 }.draw(line => line)
  (first, scrolled) = (rows_of(board, 0), rows_of(board, 31))
  var changed = copy scrolled
  fill(edit changed, 57, 14, 56, 14, 0x10_60_10)
  Font.new(14).draw(edit changed, 62, 14, "40.96", 0xff_ff_ff)
  [first, scrolled, scrolled, changed, rows_of(page, 7), rows_of(page, 0)]
}

fn rows_of(screen: Screen, top: Int) -> Screen {
  Screen {
    width: screen.width,
    height: 100,
    rgb: screen.rgb[3 * screen.width * top..][..300 * screen.width],
  }
}

test "a series that was saved with STCM, STCQ and STCR screens can still be unpacked" {
  set_time_limit(120s)
  var unpacker = Unpacker.new(screen_allowance: 120_000)
  screens = screens_that_scroll()
  expect saved_moves.map(((_, packed)) => packed[3]) == "2MRMPQ".bytes
  for i, (_, packed) in saved_moves { expect unpacker.unpack(packed) == screens[i] }
}

test "one unpacker takes STC1 and STC2 series, but neither goes on after the other" {
  var packer = Packer.new(), unpacker = Unpacker.new()
  series = List.filled_by(2, seed => packer.pack(small_board(seed)))
  expect unpacker.unpack(saved_stc1_series[0].1) == small_board(0)
  expect unpacker.unpack(series[1]) fails :out_of_order
  expect unpacker.unpack(saved_stc1_series[1].1) == small_board(1)

  expect unpacker.unpack(series[0]) == small_board(0)
  expect unpacker.unpack(saved_stc1_series[2].1) fails :out_of_order
  expect unpacker.unpack(series[1]) == small_board(1)
}
