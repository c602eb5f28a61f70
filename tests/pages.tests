// Which screens are packed as pages, and what a page learns.
import ../demo/drawing { Font, blank }
import ../demo/face { Face }
import ../demo/ideographs { draw_ideographs }
import ../demo/page { Prose }
import ../smoothtext { Packer, Screen, Unpacker, pack, unpack }
import ./screens { small_board, small_page }

test "pages of subpixel text and boards are restored from one series" {
  set_time_limit(120s)
  var packer = Packer.new(each(0, 8000, 400_000)), unpacker = Unpacker.new()
  for screen in [small_page(1), small_board(1), small_page(2), small_page(3), small_board(1)] {
    packed = packer.pack(screen)
    expect packed.starts_with(if screen == small_board(1) { "STC2" } else { "STCP" })
    expect unpacker.unpack(packed) == screen
  }
}

test "prices in green on black aren't packed as a page, though fringes can't be ruled out" {
  var screen = blank(300, 60, 0)
  for top in 0..60 by 15 {
    Font.new(14).draw(edit screen, 4, top, "0123456789 ".repeat(3), 0x00_ff_00)
  }

  expect pack(screen).starts_with("STC2")
}

test "gray text is a page once, when the dictionary has over 4,095 masks" {
  set_time_limit(120s)
  (count, kinds) =
    each((4096, ["STC2", "STCP", "STC2", "STC2"]), (4095, ["STC2", "STC2", "STCP", "STC2"]))
  var packer = Packer.new(), unpacker = Unpacker.new()
  for i, kind in kinds {
    screen = if i == 0 {
      draw_ideographs(count, 12, 0, 0xff_ff_ff)
    } else {
      Face.mono_13.draw_words(640, 480, 16, i)
    }

    packed = packer.pack(screen)
    expect packed.starts_with(kind) and unpacker.unpack(packed) == screen
    expect i > 0 or packer.counts.learned == count
  }
}

test "a page with few different cells has them all learned, so that they're there for the next" {
  var packer = Packer.new()
  _ = packer.pack(small_page(1))
  first = packer.counts
  _ = packer.pack(small_page(1))
  expect first.learned > 30 and first.plain == 0 and packer.counts.learned == 0
}

// In green on black, letters that run together are still a blend, and the first format learns them.
test "a crowded page in one channel is learned, though few of its cells have copies" {
  set_time_limit(120s)
  page = Prose { width: 800, height: 120, paper: 0, inks: [0x00_ff_00], line_height: 9 }.draw(
    line => line
  )
  spaced =
    Prose { width: 800, height: 120, paper: 0, inks: [0x00_ff_00], jitter: 1 }.draw(line => line)
  var packer = Packer.new()
  _ = packer.pack(Screen { width: 800, height: 240, rgb: page.rgb + spaced.rgb })
  expect packer.counts.learned > 300 and packer.counts.plain == 0
}

// The first format takes 17,551 bytes for this. With strokes for its backdrop, it took nearly
// 50,000.
test "lines that touch can't be lifted, and are still packed small" {
  set_time_limit(120s)
  page = Prose { width: 600, height: 100, line_height: 9 }.draw(line => line)
  packed = pack(page)
  expect packed.size < 17_000 and unpack(packed) == page
}
