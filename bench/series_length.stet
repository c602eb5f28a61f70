// Packs series with a series length. It fails if one starts at the wrong screen, doesn't open from
// there, or has a screen that takes a second.
import ../demo/drawing { blank, noise }
import ../demo/floor { Floor }
import ../demo/page { draw_page }
import ../demo/tiling { Tiling }
import ../smoothtext { Packer, Screen, UnpackError, Unpacker, default_memory_limit }
import ./checks { expect_that, refusal }
import ./timing { timed }

const width = 3840
const height = 2160
const allowance = 3 * width * height

// Screens are counted from 1, and `starts` has those that started a series.
data Recorder {
  packer: Packer,
  unpacker: Unpacker,
  packed: List<List<u8>> = [],
  starts: List<Int> = [],
}

fn Recorder.new(
  series_length: Int,
  screen_allowance: Int = allowance,
  memory_limit: Int = default_memory_limit,
) -> Recorder {
  Recorder {
    packer: Packer.new(memory_limit, screen_allowance, series_length),
    unpacker: Unpacker.new(screen_allowance: screen_allowance),
  }
}

fn Recorder.record(edit self, screen: Screen) {
  packed = @packer.pack(screen)
  expect_that(@unpacker.unpack(packed) == screen, "each screen is restored")
  @packed.push(packed)
  if @packer.started_series { @starts.push(@packed.size) }
}

fn Recorder.size(self) -> Int { @packed.sum(packed => packed.size) }

// The floor is slow to draw, so all its cases share one pass.
fn check_floor() {
  var floor = Floor.new(1), lossy = Unpacker.new(screen_allowance: allowance)
  var twenties = [Recorder.new(20), Recorder.new(20, 0)]
  var by_hand = [Packer.new(screen_allowance: allowance), Packer.new()]
  var unbroken = [0, 60, 4_294_967_295].map(length => Recorder.new(length))
  for number in 1..=60 {
    screen = floor.next_screen()
    for edit recorder in unbroken { recorder.record(screen) }
    for i, edit recorder in twenties {
      if number is 21 | 41 { by_hand[i].restart() }
      recorder.record(screen)
      expect_that(recorder.packed.last() == by_hand[i].pack(screen), "restarts give the same bytes")
    }

    check_loss_of_fifth(edit lossy, number, twenties[0].packed[number - 1], screen)
  }

  for i, size in [20_266_914, 23_229_767] {
    expect_that(twenties[i].starts == [1, 21, 41], "every twentieth screen starts a series")
    expect_that(twenties[i].size() == size, "the floor takes {size} bytes")
  }

  for recorder in unbroken {
    expect_that(recorder.starts == [1], "there's only one series")
    expect_that(recorder.size() == 19_697_497, "one series takes 19,697,497 bytes")
  }
}

fn check_loss_of_fifth(edit unpacker: Unpacker, number: Int, packed: [u8], screen: Screen) {
  match number {
    5 => {}
    6..=20 => expect_that(refusal(edit unpacker, packed) == :out_of_order, "{number} is refused")
    else => expect_that(unpacker.unpack(packed) == screen, "{number} opens")
  }

  if number == 41 {
    expect_that(smoothtext.unpack(packed) == screen, "41 opens alone")
  }
}

fn check_length_of_one() {
  var floor = Floor.new(1), recorder = Recorder.new(1)
  for i, size in [98_769, 100_089, 103_363] {
    screen = floor.next_screen()
    recorder.record(screen)
    expect_that(recorder.packer.started_series, "each screen starts a series")
    expect_that(recorder.packer.pixels_taken == 0, "it takes no pixels")
    expect_that(recorder.packed[i] == smoothtext.pack(screen), "it has the same bytes as alone")
    expect_that(recorder.packed[i].size == size, "it takes {size} bytes")
  }
}

fn check_restarts(restarts: [Int], starts: [Int]) {
  var recorder = Recorder.new(3)
  for number in 1..=9 {
    for _ in 0..restarts.count(before => before == number) { recorder.packer.restart() }
    recorder.record(noise(640, 480, number))
  }

  expect_that(recorder.starts == starts, "the count begins again at a restart")
}

fn check_other_sizes() {
  for limit in [default_memory_limit, 0] {
    var recorder = Recorder.new(3, memory_limit: limit)
    var fresh = Unpacker.new(screen_allowance: allowance)
    for screen in [
      noise(640, 480, 1),
      noise(480, 640, 2),
      noise(0, 0, 3),
      noise(640, 480, 4),
      noise(640, 480, 5),
    ] {
      recorder.record(screen)
    }

    expect_that(recorder.starts == [1, 4], "screens of any size count")
    expect_that(refusal(edit fresh, recorder.packed[1]) == :out_of_order, "2 is refused alone")
  }
}

fn check_what_is_told() {
  var packer = Packer.new(screen_allowance: allowance), told = List<Bool>()
  for number in 1..=3 {
    if number == 3 { packer.restart() }
    if number != 2 { told.push(packer.started_series) }
    _ = packer.pack(noise(640, 480, number))
    told.push(packer.started_series)
  }

  expect_that(told == [false, true, false, false, true], "only packing changes what's told")
}

fn check_player_with_no_allowance() {
  var recorder = Recorder.new(3, 921_600), player = Unpacker.new()
  screens = [1, 1, 2, 3, 3].map(seed => noise(640, 480, seed))
  for screen in screens { recorder.record(screen) }
  short = UnpackError.needs_allowance(921_600)
  packed = recorder.packed
  expect_that(player.unpack(packed[0]) == screens[0], "1 opens")
  expect_that(refusal(edit player, packed[1]) == short, "2 needs the allowance")
  expect_that(refusal(edit player, packed[2]) == :out_of_order, "3 is out of order")
  expect_that(player.unpack(packed[3]) == screens[3], "4 opens")
  expect_that(refusal(edit player, packed[4]) == short, "5 needs the allowance")
}

// Packs one screen three times with a length of 1. The second is tried alone, which takes longest.
fn check_unchanged(name: Str, screen: Screen, starts_series: Bool) {
  var recorder = Recorder.new(1, screen.rgb.size)
  recorder.record(screen)
  for _ in 0..2 {
    packed = timed("{name}, unchanged", () => {
      var packer = copy recorder.packer
      packer.pack(screen)
    })

    recorder.record(screen)
    expect_that(recorder.packer.started_series == starts_series, "{name} starts when it should")
    expect_that(packed.size <= 256 or screen.rgb.size > allowance, "{name} stays small")
  }

  recorder.record(noise(640, 480, 1))
  expect_that(recorder.packer.started_series, "the next screen that differs starts a series")
}

fn main() {
  slow = Tiling { mark_width: 29, mark_height: 29, kinds: 1 << 30, grain: 20, tint: 5 }
  check_unchanged("marks that look alike", slow.draw(), starts_series: false)
  check_unchanged("a page", draw_page(width, height, 0xff_ff_ff, 1, () => 0), starts_series: false)
  check_unchanged("noise", noise(width, height, 1), starts_series: false)
  check_unchanged("tall noise", noise(126, 65_535, 1), starts_series: false)
  check_unchanged("noise over 4K", noise(width, height + 1, 1), starts_series: true)
  check_unchanged("a blank screen", blank(width, height, 0x10_20_30), starts_series: true)

  // The owner gave these cases.
  check_floor()
  check_length_of_one()
  check_restarts([3, 3], [1, 3, 6, 9])
  check_restarts([4], [1, 4, 7])
  check_other_sizes()
  check_what_is_told()
  check_player_with_no_allowance()
}
