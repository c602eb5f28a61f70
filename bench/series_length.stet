// Packs series with a series length. It fails if one starts at the wrong screen, doesn't open from
// there, or has a screen that takes a second.
import ../demo/drawing { blank, noise }
import ../demo/floor { Floor }
import ../demo/page { draw_page }
import ../demo/tiling { Tiling }
import ../smoothtext { Packer, Screen, UnpackError, Unpacker, default_memory_limit }
import ./checks { expect_that, refusal }
import ./ends { Ends, allowance }

const width = 3840
const height = 2160

// A length gives the same bytes as restarts by hand, a lost screen takes only the rest of its own
// series with it, and a length that's never reached changes nothing. The floor is slow to draw, so
// these share one pass.
fn check_floor() {
  var floor = Floor.new(1), lossy = Unpacker.new(screen_allowance: allowance)
  var twenties = [Ends.new(series_length: 20), Ends.new(screen_allowance: 0, series_length: 20)]
  var by_hand = [Packer.new(screen_allowance: allowance), Packer.new()]
  var unbroken = [0, 60, 4_294_967_295].map(length => Ends.new(series_length: length))
  for number in 1..=60 {
    screen = floor.next_screen()
    for edit ends in unbroken { _ = ends.send(screen) }
    for i, edit ends in twenties {
      if number is 21 | 41 { by_hand[i].restart() }
      packed = ends.send(screen)
      expect_that(packed == by_hand[i].pack(screen), "restarts give the same bytes")
      if i == 0 { check_loss_of_fifth(edit lossy, number, packed, screen) }
    }
  }

  for i, size in [20_266_914, 23_229_767] {
    expect_that(twenties[i].starts == [1, 21, 41], "every twentieth screen starts a series")
    expect_that(twenties[i].size == size, "the floor takes {size} bytes")
  }

  for ends in unbroken {
    expect_that(ends.starts == [1], "there's only one series")
    expect_that(ends.size == 19_697_497, "one series takes 19,697,497 bytes")
  }
}

fn check_loss_of_fifth(edit unpacker: Unpacker, number: Int, packed: [u8], screen: Screen) {
  match number {
    5 => {}
    6..=20 => expect_that(refusal(edit unpacker, packed) == :out_of_order, "{number} is refused")
    else => expect_that(unpacker.unpack(packed) == screen, "{number} opens")
  }

  if number == 41 {
    expect_that(smoothtext.unpack(packed) == screen, "41 opens alone")
  }
}

// An archive in which every screen opens alone pays no more than `smoothtext.pack` would.
fn check_length_of_one() {
  var floor = Floor.new(1), ends = Ends.new(series_length: 1)
  for size in [98_769, 100_089, 103_363] {
    screen = floor.next_screen()
    packed = ends.send(screen)
    expect_that(ends.packer.started_series, "each screen starts a series")
    expect_that(ends.packer.pixels_taken == 0, "it takes no pixels")
    expect_that(packed == smoothtext.pack(screen), "it has the same bytes as alone")
    expect_that(packed.size == size, "it takes {size} bytes")
  }
}

// `restarts` has the screens that come just after one, counting from 1.
fn check_restarts(restarts: [Int], starts: [Int]) {
  var ends = Ends.new(series_length: 3)
  for number in 1..=9 {
    for _ in 0..restarts.count(before => before == number) { ends.packer.restart() }
    _ = ends.send(noise(640, 480, number))
  }

  expect_that(ends.starts == starts, "the count begins again at a restart")
}

// A change of size neither starts a series nor stops the count.
fn check_other_sizes() {
  for limit in [default_memory_limit, 0] {
    var ends = Ends.new(limit, series_length: 3)
    var fresh = Unpacker.new(screen_allowance: allowance)
    screens = [
      noise(640, 480, 1),
      noise(480, 640, 2),
      noise(0, 0, 3),
      noise(640, 480, 4),
      noise(640, 480, 5),
    ]
    packed = screens.map(screen => ends.send(screen))
    expect_that(ends.starts == [1, 4], "screens of any size count")
    expect_that(refusal(edit fresh, packed[1]) == :out_of_order, "2 is refused alone")
  }
}

fn check_what_is_told() {
  var packer = Packer.new(screen_allowance: allowance), told = List<Bool>()
  for number in 1..=3 {
    if number == 3 { packer.restart() }
    if number != 2 { told.push(packer.started_series) }
    _ = packer.pack(noise(640, 480, number))
    told.push(packer.started_series)
  }

  expect_that(told == [false, true, false, false, true], "only packing changes what's told")
}

// A player that can't keep a screen still picks up at each start of a series.
fn check_player_with_no_allowance() {
  var ends = Ends.new(screen_allowance: 921_600, series_length: 3), player = Unpacker.new()
  screens = [1, 1, 2, 3, 3].map(seed => noise(640, 480, seed))
  packed = screens.map(screen => ends.send(screen))
  short = UnpackError.needs_allowance(921_600)
  expect_that(player.unpack(packed[0]) == screens[0], "1 opens")
  expect_that(refusal(edit player, packed[1]) == short, "2 needs the allowance")
  expect_that(refusal(edit player, packed[2]) == :out_of_order, "3 is out of order")
  expect_that(player.unpack(packed[3]) == screens[3], "4 opens")
  expect_that(refusal(edit player, packed[4]) == short, "5 needs the allowance")
}

// Packs one screen three times with a length of 1. The second is tried alone, which takes longest.
fn check_unchanged(name: Str, screen: Screen, starts_series: Bool) {
  var ends = Ends.new(screen_allowance: screen.rgb.size, series_length: 1)
  _ = ends.send(screen)
  for _ in 0..2 {
    packed = ends.check("{name}, unchanged", screen)
    expect_that(ends.packer.started_series == starts_series, "{name} starts when it should")
    expect_that(packed.size <= 256 or screen.rgb.size > allowance, "{name} stays small")
  }

  _ = ends.send(noise(640, 480, 1))
  expect_that(ends.packer.started_series, "the next screen that differs starts a series")
}

fn main() {
  slow = Tiling { mark_width: 29, mark_height: 29, kinds: 1 << 30, grain: 20, tint: 5 }
  check_unchanged("marks that look alike", slow.draw(), starts_series: false)
  check_unchanged("a page", draw_page(width, height, 0xff_ff_ff, 1, () => 0), starts_series: false)
  check_unchanged("noise", noise(width, height, 1), starts_series: false)
  check_unchanged("tall noise", noise(126, 65_535, 1), starts_series: false)
  check_unchanged("noise over 4K", noise(width, height + 1, 1), starts_series: true)
  check_unchanged("a blank screen", blank(width, height, 0x10_20_30), starts_series: true)

  check_floor()
  check_length_of_one()
  check_restarts([3, 3], [1, 3, 6, 9])
  check_restarts([4], [1, 4, 7])
  check_other_sizes()
  check_what_is_told()
  check_player_with_no_allowance()
}
