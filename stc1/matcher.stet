// Recognizes a cell as a known mask in some ink.
import ../codec/blend { Colors, Coverage }
import ../codec/color { Color, distance, level, rgb }
import ../codec/corrections { worst_error }
import ../codec/shape { Shape }
import ./dictionary { Dictionary }

// The share of a cell's ink, in thousandths, that may be out of place in a mask that's offered for
// it. Rounding moves less than this, and another character moves much more.
const max_mismatch = 100

// Returns the number of the mask that looks most like these pixels, if any is close.
pub fn closest_mask(
  dictionary: Dictionary,
  width: Int,
  background: Color,
  pixels: [Color],
) -> Int? {
  strengths = pixels.map(pixel => distance(pixel, background))
  mass = strengths.sum()
  var closest: Int? = none, least = max_mismatch
  dictionary.each_near(Shape.of(width, pixels.size / width, i => strengths[i]), number => {
    if mismatch_below(least, strengths, mass, dictionary.mask(number).coverage) is some(mismatch) {
      (closest, least) = (number, mismatch)
    }
  })

  closest
}

// Returns none as soon as the mismatch reaches the bound. The cell and the mask are scaled to the
// same amount of ink, so that the colors don't matter.
fn mismatch_below(bound: Int, strengths: [Int], cell_mass: Int, mask: [Coverage]) -> Int? {
  require strengths.size == mask.size, mask.size > 0

  mask_mass = mask.sum(coverage => Int(coverage))
  whole = cell_mass * mask_mass
  var misplaced = 0
  for i, strength in strengths {
    misplaced += 1000 * (strength * mask_mass - Int(mask[i]) * cell_mass).abs()
    if misplaced >= bound * whole { return none }
  }

  misplaced / whole
}

// Returns the ink in which a mask gives these pixels. `likely` are inks that would be cheap to
// code, best first, and one of them is used unless it's clearly worse than the best fit.
pub fn ink_for(mask: [Coverage], background: Color, pixels: [Color], likely: [Color]) -> Color {
  var best = fitted_ink(mask, background, pixels)
  var least = worst_error(Colors { background, ink: best }, mask, pixels) + 2
  for ink in likely {
    error = worst_error(Colors { background, ink }, mask, pixels)
    if error < least { (best, least) = (ink, error) }
  }

  best
}

// The least-squares fit of each channel.
fn fitted_ink(mask: [Coverage], background: Color, pixels: [Color]) -> Color {
  var along = [0; 3], length = 0
  for i, pixel in pixels {
    coverage = Int(mask[i])
    length += coverage * coverage
    for channel in 0..3 {
      along[channel] += coverage * (Int(level(pixel, channel)) - level(background, channel))
    }
  }

  if length == 0 { return background }
  var ink = [u8(0); 3]
  for channel in 0..3 {
    contrast = (510 * along[channel] + length).floor_div(2 * length)
    ink[channel] = u8((contrast + level(background, channel)).clamp(0, 255))
  }

  rgb(ink[2], ink[1], ink[0])
}
