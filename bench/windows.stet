// Packs series that have a still window beside a pane that changes. It fails if a screen isn't
// restored, takes a second, or pays for the window again.
import ../demo/drawing { blank, enlarged, place }
import ../demo/face { Face }
import ../demo/page { Prose }
import ../demo/quotes { Quotes, Style }
import ../smoothtext { Screen }
import ./ends { Ends }

const width = 3840
const height = 2160

// The window's corner, and that of the pane that changes.
data Places { window: (Int, Int) = (1920, 0), pane: (Int, Int) = (0, 0) }

// A later screen may take a tenth more than with the window blank, and 2% of what that takes alone.
fn check(
  name: Str,
  window: Screen,
  count: Int,
  next_pane: fn(Int) -> Screen,
  places: Places = Places {},
  paper: u32 = face.paper,
) {
  Console.print(name)
  var ends = Ends.new(), without = Ends.new()
  spare = smoothtext.pack(window).size / 50
  for number in 1..=count {
    var screen = blank(width, height, paper)
    place(edit screen, places.pane.0, places.pane.1, next_pane(number))
    size = without.packer.pack(screen).size
    max_size = if number == 1 { Int.max_value() } else { size + size / 10 + spare }
    place(edit screen, places.window.0, places.window.1, window)
    _ = ends.check("  screen {number} (blank {size.with_commas()})", screen, max_size)
  }
}

fn enlarged_words(seed: Int) -> Screen {
  enlarged(Face.mono_13.draw_words(1097, 1234, 16, seed), 1920, height)
}

// The owner gave these cases.
fn check_enlarged_windows() {
  check(
    "words",
    enlarged_words(1),
    12,
    number => Face.sans_13.draw_words(1920, height, 16, 100 + number),
  )
  for seed in 1..=3 {
    var quotes =
      Quotes.new(seed, Style { width: 1920, face: :digits_13, inks: [0xe0_e0_e0], share: 0.05 })
    check("a quiet board", enlarged_words(seed), 12, _ => quotes.next_screen())
  }
}

fn check_subpixel_panes() {
  changing = Prose { width: 1920, vocabulary: 3000, gap: 1 }
  for gap in [1, 0] {
    still = Prose { width: 1920, gap }.draw(line => line)
    check(
      "prose",
      still,
      12,
      number => changing.draw(line => 1000 * number + line),
      paper: 0xff_ff_ff,
    )
  }

  pane = Face.subpixel_mono_11.draw_words(1920, height, 14, 1)
  check("small words", pane, 8, number => Face.sans_11.draw_words(1920, height, 14, 100 + number))
}

fn main() {
  check_enlarged_windows()
  check_subpixel_panes()
}
