// Tells subpixel smoothing by the colored fringes at the edges of letters. It looks at a sample of
// the pixels, and only makes a choice.
//
// With gray smoothing, every pixel of an edge is a blend of the same two colors. With subpixel
// smoothing, the ink reaches blue before red on the way into each letter, or else red before blue.
import ./color { Color, level, mix }
import ./picture { Picture, color_at }

// It looks at runs of pixels in scattered places, until it has seen enough edges.
const run_length = 64
const max_runs = 512
const enough_edges = 48

// A slighter edge says too little, since it's mostly rounding.
const min_strength = 16

// How many soft edges were seen, and how many had fringes.
pub data Tally { edges: Int = 0, fringes: Int = 0 }

// Whether much of a screen's text has subpixel smoothing.
pub fn is_page(picture: Picture) -> Bool {
  Tally { edges, fringes } = tally(picture)
  fringes >= 8 and 4 * fringes >= edges
}

// On a display that's turned on its side, the fringes are above and below the letters.
pub fn tally(picture: Picture) -> Tally {
  (across, down) = (tally_by(picture.rgb, 1), tally_by(picture.rgb, picture.width))
  if across.fringes >= down.fringes { across } else { down }
}

// Neighbors are `step` pixels apart. A run counts once, so that a long rule can't outvote the text.
fn tally_by(rgb: [u8], step: Int) -> Tally {
  starts = rgb.size / 3 - 3 * step - run_length
  var edges = 0, in_one_channel = 0, leaning = 0
  for run in 0..min(max_runs, starts / run_length) {
    start = (Int(mix(mix(1, u32(run)), 0) >> 8) * starts) >> 24
    (outer, inner) = first_edge(rgb[3 * start..], step) else continue

    // If only one channel changes, as in green on black, then fringes can't be ruled out.
    if 8 * max(inner.red, max(inner.green, inner.blue)) >= 7 * inner.sum() {
      in_one_channel += 1
    } else {
      leaning += outer.leaning(inner)
    }

    edges += 1
    if edges == enough_edges { break }
  }

  // Noise leans both ways, and cancels out.
  Tally { edges, fringes: in_one_channel + leaning.abs() }
}

// Finds two pixels of one color in a run, and then two that go further and further from it.
fn first_edge(rgb: [u8], step: Int) -> (Ink, Ink)? {
  for at in 0..run_length {
    (background, first) = (color_at(rgb, at + step), color_at(rgb, at + 2 * step))
    if (first == background) | (color_at(rgb, at) != background) { continue }
    (outer, inner) = (Ink.of(first, background), Ink.of(color_at(rgb, at + 3 * step), background))
    if inner.sum() >= max(outer.sum() + 1, min_strength) { return (outer, inner) }
  }

  none
}

// How far each channel of a pixel is from the background.
data Ink { red: Int, green: Int, blue: Int }

inline fn Ink.of(pixel: Color, background: Color) -> Ink {
  Ink {
    red: (Int(level(pixel, 2)) - level(background, 2)).abs(),
    green: (Int(level(pixel, 1)) - level(background, 1)).abs(),
    blue: (Int(level(pixel, 0)) - level(background, 0)).abs(),
  }
}

inline fn Ink.sum(self) -> Int { @red + @green + @blue }

// Returns 1 if it's nearer the blue end than the other is, -1 if it's nearer the red end, or 0 if
// rounding could explain the difference.
inline fn Ink.leaning(self, other: Ink) -> Int {
  bluer = @blue * (other.red + other.green) + @green * other.red
  redder = other.blue * (@red + @green) + other.green * @red
  if (bluer - redder).abs() > @sum() + other.sum() { (bluer - redder).sign() } else { 0 }
}
