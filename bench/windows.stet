// Packs series that have a still window beside a pane that changes. It fails if a screen isn't
// restored, takes a second, or pays for the window again.
import random { Rng }
import ../demo/desk { Content, Desk, Habits }
import ../demo/drawing { Pane, blank, enlarged, place }
import ../demo/face { Face }
import ../demo/page { Prose, any_prose }
import ../demo/quotes { Quotes, Style, any_style }
import ../smoothtext { Screen }
import ./checks { expect_that, seeds_from_args }
import ./ends { Ends }

const width = 3840
const height = 2160

// The window's corner, and that of the pane that changes.
data Places { window: (Int, Int) = (1920, 0), pane: (Int, Int) = (0, 0) }

// A later screen may take a tenth more than with the window blank, and 2% of what that takes alone.
fn check(
  name: Str,
  window: Screen,
  count: Int,
  next_pane: fn(Int) -> Screen,
  places: Places = Places {},
  paper: u32 = face.paper,
) {
  Console.print(name)
  var ends = Ends.new(), without = Ends.new()
  spare = smoothtext.pack(window).size / 50
  for number in 1..=count {
    var screen = blank(width, height, paper)
    place(edit screen, places.pane.0, places.pane.1, next_pane(number))
    size = without.packer.pack(screen).size
    max_size = if number == 1 { Int.max_value() } else { size + size / 10 + spare }
    place(edit screen, places.window.0, places.window.1, window)
    _ = ends.check("  screen {number} (blank {size.with_commas()})", screen, max_size)
  }
}

fn enlarged_words(seed: Int) -> Screen {
  enlarged(Face.mono_13.draw_words(1097, 1234, 16, seed), 1920, height)
}

// Enlarged text overflows the dictionary, so it's never learned for good, and has to be taken.
fn check_enlarged_windows() {
  check(
    "words",
    enlarged_words(1),
    12,
    number => Face.sans_13.draw_words(1920, height, 16, 100 + number),
  )
  for seed in 1..=3 {
    var quotes =
      Quotes.new(seed, Style { width: 1920, face: :digits_13, inks: [0xe0_e0_e0], share: 0.05 })
    check("a quiet board", enlarged_words(seed), 12, _ => quotes.next_screen())
  }
}

// A still pane is taken even beside text that keeps changing, when either has subpixel smoothing.
fn check_subpixel_panes() {
  changing = Prose { width: 1920, vocabulary: 3000, gap: 1 }
  for gap in [1, 0] {
    still = Prose { width: 1920, gap }.draw(line => line)
    check(
      "prose",
      still,
      12,
      number => changing.draw(line => 1000 * number + line),
      paper: 0xff_ff_ff,
    )
  }

  pane = Face.subpixel_mono_11.draw_words(1920, height, 14, 1)
  check("small words", pane, 8, number => Face.sans_11.draw_words(1920, height, 14, 100 + number))
}

// Only an eighth of the text has fringes. That makes a page only if it's seen to be what changed,
// which takes an allowance.
fn check_page_by_what_changed(screen_allowance: Int, expected: [(Str, Int)]) {
  var ends = Ends.new(screen_allowance: screen_allowance)
  var screen = Face.mono_13.draw_words(1920, 1080, 16, 1)
  for i, (kind, size) in expected {
    place(edit screen, 0, 0, Prose { width: 240, height: 1080 }.draw(line => 1000 * (i + 1) + line))
    packed = ends.check("a column of subpixel text, screen {i + 1}", screen)
    expect_that(packed.starts_with(kind) and packed.size == size, "it's {kind} of {size} bytes")
  }
}

// What a pane shows. Only a board's prices and a desk's may stay from one screen to the next.
type Showing = words(Face, Int) | scaled(Face, Int) | prose(Prose) | prices(Quotes) | other(Desk)

fn any_showing(edit rng: Rng, across: Int, down: Int) -> (Showing, Text) {
  (font, seed) = (Face.all[rng.below(4)], rng.below(1 << 30))
  match rng.below(9) {
    0 | 1 => {
      line_height = rng.between(14, 18)
      (:words(font, line_height), "{font} on lines of {line_height}")
    }
    2 | 3 => {
      percent = [110, 125, 150, 175, 200][rng.below(5)]
      (:scaled(font, percent), "{font} at {percent}%")
    }
    4 | 5 => {
      prose = Prose { ..any_prose(edit rng), width: across, height: down }
      (:prose(prose), "{prose}")
    }
    6 | 7 => {
      style = any_style(edit rng, across, down)
      (:prices(Quotes.new(seed, style)), "{style}")
    }
    else => {
      habits = Habits { content: Content.all[rng.below(Content.all.size)], is_replaced: 1.0 }
      var desk = Desk.new(seed, across, down)
      desk.add(Pane { left: 0, top: 0, width: across, height: down }, habits)
      (:other(desk), "{habits.content}")
    }
  }
}

fn Showing.next(edit self, across: Int, down: Int, seed: Int) -> Screen {
  match edit self {
    :words(font, line_height) => font.draw_words(across, down, line_height, seed)
    :scaled(font, percent) => enlarged(
      font.draw_words(100 * across / percent, 100 * down / percent, 16, seed),
      across,
      down,
    )
    :prose(prose) => prose.draw(line => 1000 * seed + line)
    :prices(quotes) => quotes.next_screen()
    :other(desk) => desk.next_screen()
  }
}

// The window is to the left or right of the pane, or above or below it, and has a tenth to nine
// tenths of the screen.
fn check_any(seed: Int) {
  var rng = random.new(seed)
  (is_beside, is_first) = (rng.chance(0.7), rng.chance(0.5))
  whole = if is_beside { width } else { height }
  size = rng.between(whole / 10, 9 * whole / 10)
  (start, pane_start) = if is_first { (0, size) } else { (whole - size, 0) }
  (places, window_size, pane_size) = if is_beside {
    (Places { window: (start, 0), pane: (pane_start, 0) }, (size, height), (whole - size, height))
  } else {
    (Places { window: (0, start), pane: (0, pane_start) }, (width, size), (width, whole - size))
  }

  var (still, still_name) = any_showing(edit rng, window_size.0, window_size.1)
  var (changing, name) = any_showing(edit rng, pane_size.0, pane_size.1)
  window = still.next(window_size.0, window_size.1, 0)
  check(
    "series {seed}: {still_name} in {window_size} at {places.window}, beside {name}",
    window,
    6,
    number => changing.next(pane_size.0, pane_size.1, number),
    places,
  )
}

fn main() {
  for seed in seeds_from_args() { check_any(seed) }
  check_enlarged_windows()
  check_subpixel_panes()
  check_page_by_what_changed(6_220_800, [("STC2", 88_859), ("STCQ", 22_123), ("STCQ", 20_167)])
  check_page_by_what_changed(0, [("STC2", 88_859), ("STC2", 62_407), ("STC2", 52_217)])
}
