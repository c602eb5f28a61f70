// Tells subpixel smoothing by the colored fringes at the edges of letters. It looks at a sample of
// the pixels, and only makes a choice.
//
// With gray smoothing, every pixel of an edge is a blend of the same two colors. With subpixel
// smoothing, the ink reaches blue before red on the way into each letter, or else red before blue.
import random
import ./color { Color, distance, level }
import ./cover { Cover }
import ./geometry { Rect }
import ./picture { Picture, color_at }

// It looks at runs of pixels in scattered places, until it has seen enough edges.
const run_length = 64
const max_runs = 384
const enough_edges = 48

// A fainter pixel says too little, since it's mostly rounding.
const min_strength = 12

// The soft edges that were seen. If only one channel changes, as in green on black, then fringes
// can't be ruled out, and the edge is `unsure`.
data Tally { bluer: Int = 0, redder: Int = 0, gray: Int = 0, unsure: Int = 0 }

fn Tally.edges(self) -> Int { @bluer + @redder + @gray + @unsure }

// Most screens are, and stopping early keeps them quick.
fn Tally.is_plainly_gray(self) -> Bool { @gray >= 16 + 3 * (@edges() - @gray) }

// Whether much of a screen's text has subpixel smoothing, or much of the text that differs from the
// `last` screen's.
pub fn are_seen(picture: Picture, last: Picture? = none) -> Bool {
  if are_common(tallies(picture, _ => true)) { return true }
  last is some(kept)
    and are_common(tallies(picture, at => color_at(picture.rgb, at) != color_at(kept.rgb, at)))
}

// Noise leans both ways, and cancels out.
fn are_common(seen: [Tally]) -> Bool {
  seen.any(tally => {
    fringes = (tally.bluer - tally.redder).abs() + tally.unsure
    fringes >= 8 and 4 * fringes >= tally.edges()
  })
}

// Whether most of the edges that show in a strip have fringes, and so aren't a chart's or a
// photograph's.
pub fn is_text_left(picture: Picture, strip: Rect, cover: Cover) -> Bool {
  rows = Picture {
    ..picture,
    height: strip.height(),
    rgb: picture.from(0, strip.top)[..3 * strip.area()],
  }

  seen = tallies(rows, at => {
    (x, y) = (at % picture.width, strip.top + at / picture.width)
    (cover.word(x / 64, y) >> (x % 64)) & 1 == 0
  })

  seen.any(tally => 2 * tally.gray < tally.edges())
}

// On a display that's turned on its side, the fringes are above and below the letters.
fn tallies(picture: Picture, shows: fn(Int) -> Bool) -> [Tally; 2] {
  [tally_by(picture.rgb, 1, shows), tally_by(picture.rgb, picture.width, shows)]
}

// Neighbors are `step` pixels apart. A run counts once, so that a long rule can't outvote the text.
fn tally_by(rgb: [u8], step: Int, shows: fn(Int) -> Bool) -> Tally {
  starts = rgb.size / 3 - 4 * step - run_length
  var tally = Tally {}, places = random.new(0)
  for _ in 0..min(max_runs, starts / run_length) {
    if first_edge(rgb, places.below(starts), step, shows) is some((outer, inner)) {
      tally.add(outer, inner)
    }

    if tally.edges() == enough_edges or tally.is_plainly_gray() { break }
  }

  tally
}

fn Tally.add(edit self, outer: Ink, inner: Ink) {
  // This is zero if they're in proportion, and rounding moves it by up to about the sums.
  leaning = outer.blue * (inner.red + inner.green)
    + outer.green * inner.red
    - inner.blue * (outer.red + outer.green)
    - inner.green * outer.red
  if 8 * max(inner.red, max(inner.green, inner.blue)) >= 7 * inner.sum() {
    @unsure += 1
  } else if leaning.abs() <= outer.sum() + inner.sum() {
    @gray += 1
  } else if leaning > 0 {
    @bluer += 1
  } else {
    @redder += 1
  }
}

// Finds two pixels of one color in a run, and then two that go further and further from it. A faint
// one may come between.
fn first_edge(rgb: [u8], run: Int, step: Int, shows: fn(Int) -> Bool) -> (Ink, Ink)? {
  for at in run..run + run_length {
    (background, first) = (color_at(rgb, at + step), color_at(rgb, at + 2 * step))
    if (first == background) | (color_at(rgb, at) != background) { continue }
    if not shows(at + 2 * step) { continue }
    start = at + step * if distance(first, background) < min_strength { 3 } else { 2 }
    outer = Ink.of(color_at(rgb, start), background)
    inner = Ink.of(color_at(rgb, start + step), background)
    if min_strength <= outer.sum() < inner.sum() { return (outer, inner) }
  }

  none
}

// How far each channel of a pixel is from the background.
data Ink { red: Int, green: Int, blue: Int }

inline fn Ink.of(pixel: Color, background: Color) -> Ink {
  Ink {
    red: (Int(level(pixel, 2)) - level(background, 2)).abs(),
    green: (Int(level(pixel, 1)) - level(background, 1)).abs(),
    blue: (Int(level(pixel, 0)) - level(background, 0)).abs(),
  }
}

inline fn Ink.sum(self) -> Int { @red + @green + @blue }
