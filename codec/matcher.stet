// Recognizes a cell as a known mask in some ink.
import ./blend { Colors, Coverage }
import ./color { Color, distance, level, rgb }
import ./corrections { worst_error }
import ./mask_table { MaskTable }
import ./picture { max_height, max_width }
import ./shape { Shape }

// The share of a cell's ink, in thousandths, that may be out of place in a mask that's offered for
// it. Rounding moves less than this, and another character moves much more.
const max_mismatch = 100

const max_area = max_width * max_height

// A mask is compared this many pixels at a time, and most are ruled out by the first run.
const run = 32

// Returns the number of the mask that looks most like these pixels, if any is close. Adds to
// `effort` about how many decisions could have been coded in the time.
pub simd fn closest_mask(
  masks: MaskTable,
  width: Int,
  background: Color,
  pixels: [Color],
  edit effort: Int,
) -> Int? {
  require pixels.size <= max_area

  var strengths = List.filled(pixels.size, u16(0)), mass = 0
  for i, pixel in pixels {
    strengths[i] = u16(distance(pixel, background))
    mass += strengths[i]
  }

  var closest: Int? = none, least = max_mismatch
  masks.each_near(Shape.of(width, pixels.size / width, i => strengths[i]), number => {
    effort += 4 + pixels.size / 16
    if closest != number
        and mismatch(strengths, u32(mass), masks.get(number).coverage, least) is some(share) {
      (closest, least) = (number, share)
    }
  })

  closest
}

// The cell and the mask are scaled to the same amount of ink, so that the colors don't matter.
// Returns none if either has no ink, or as soon as the share is sure to reach `bound`.
simd fn mismatch(strengths: [u16], cell_mass: u32, mask: [Coverage], bound: Int) -> Int? {
  require strengths.size == mask.size, mask.size <= max_area, cell_mass <= 765 * max_area

  var sum = 0
  for coverage in mask { sum += coverage }
  mask_mass = u32(sum)
  if cell_mass == 0 or mask_mass == 0 { return none }

  // This is at most twice the product of the masses, so it can't wrap.
  var misplaced = 0
  product = Int(cell_mass) * mask_mass
  for start in 0..mask.size by run {
    end = min(start + run, mask.size)
    (cell_run, mask_run) = (strengths[start..end], mask[start..end])
    for i, strength in cell_run {
      (in_cell, in_mask) = (Int(strength) * mask_mass, Int(mask_run[i]) * cell_mass)
      misplaced = misplaced +% (in_cell - in_mask).abs()
    }

    if 1000 * misplaced >= bound * product { return none }
  }

  1000 * misplaced / product
}

// Returns the ink in which a mask gives these pixels. `likely` are inks that would be cheap to
// code, best first, and one of them is used unless it's clearly worse than the best fit.
pub fn ink_for(mask: [Coverage], background: Color, pixels: [Color], likely: [Color]) -> Color {
  var best = fitted_ink(mask, background, pixels)
  var least = worst_error(Colors { background, ink: best }, mask, pixels) + 2
  for ink in likely {
    error = worst_error(Colors { background, ink }, mask, pixels)
    if error < least { (best, least) = (ink, error) }
  }

  best
}

// The least-squares fit of each channel.
simd fn fitted_ink(mask: [Coverage], background: Color, pixels: [Color]) -> Color {
  require pixels.size == mask.size, mask.size <= max_area

  // With so few pixels, these sums can't wrap.
  var red = u32(0), green = u32(0), blue = u32(0), mass = u32(0), length = u32(0)
  for i, pixel in pixels {
    coverage = u32(mask[i])
    red = red +% coverage * level(pixel, 2)
    green = green +% coverage * level(pixel, 1)
    blue = blue +% coverage * level(pixel, 0)
    mass = mass +% coverage
    length = length +% coverage * coverage
  }

  if length == 0 { return background }
  rgb(
    fitted_level(level(background, 2), red, mass, length),
    fitted_level(level(background, 1), green, mass, length),
    fitted_level(level(background, 0), blue, mass, length),
  )
}

inline fn fitted_level(background: u8, weighted: Int, mass: Int, length: Int) -> u8 {
  contrast = (510 * (weighted - mass * background) + length).floor_div(2 * length)
  u8((contrast + background).clamp(0, 255))
}
