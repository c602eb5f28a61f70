// Packs series of boards of prices. It fails if a screen isn't restored, takes a second, or takes
// more than a tenth and 2,000 bytes over what it does alone.
import random
import ../demo/quotes { Quotes, Style, any_style }
import ../smoothtext { Screen }
import ./checks { seeds_from_args }
import ./ends { Ends }

fn bound_for(screen: Screen) -> Int {
  alone = smoothtext.pack(screen).size
  alone + alone / 10 + 2000
}

// `max_sizes` are for a later screen with an allowance, and with none.
fn check(style: Style, seed: Int, count: Int, max_sizes: [Int] = []) {
  Console.print("series {seed}: {style}")
  var quotes = Quotes.new(seed, style)
  var both = [Ends.new(), Ends.new(screen_allowance: 0)]
  for number in 1..=count {
    screen = quotes.next_screen()
    bound = bound_for(screen)
    for i, edit ends in both {
      max_size = if number > 1 and not max_sizes.is_empty() { max_sizes[i] } else { bound }
      _ = ends.check("  screen {number} (at most {max_size.with_commas()})", screen, max_size)
    }
  }
}

fn main() {
  for seed in seeds_from_args() {
    var rng = random.new(seed)
    (width, height) = [(3840, 2160), (3840, 2160), (1920, 1080), (800, 2160)][rng.below(4)]
    check(any_style(edit rng, width, height), seed, 10)
  }

  // Where most prices change, digits that stay by chance mustn't make a screen dearer than alone.
  check(Style { shades: 8 }, 1, 6)
  check(Style { shades: 8, share: 0.5 }, 1, 6)
  check(Style {}, 1, 8)

  // A quiet heat map mustn't pay for that. It may grow by a tenth from 10,300 and 16,000 bytes.
  check(Style { shades: 8, share: 0.05 }, 1, 6, [11_330, 17_600])
}
