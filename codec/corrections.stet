// Codes a cell's pixels as corrections to its mask, blended in its colors.
import ./blend { Colors, Coverage, scaled_blend }
import ./coder { Coder }
import ./color { Channel, Color, level, rgb }
import ./numbers { code_residual, corrected, residual, residual_slots }

// Errors from rounding differ so much from larger ones that they have their own odds.
pub const rounding_error = 2
const fractions = 4
const contrasts = 3
const trends = 6

const any_odds = 0
const large_odds = 1
const pixel_odds = 2
const residual_odds = pixel_odds + 2 * 3
const residuals_per_scale = fractions * contrasts * trends * residual_slots
pub const slot_count = residual_odds + 2 * residuals_per_scale

pub fn code_corrected<C: Coder>(
  edit coder: C,
  slots: Int,
  colors: Colors,
  mask: [Coverage],
  edit pixels: [Color],
) {
  require pixels.size == mask.size

  worst = worst_error(colors, mask, pixels)
  if not coder.code_bit(slots + any_odds, worst > 0) {
    for i, edit pixel in pixels { pixel = colors.blend(mask[i]) }
    return
  }

  scale = Int(coder.code_bit(slots + large_odds, worst > rounding_error))
  for i, edit pixel in pixels {
    coverage = mask[i]
    blended = colors.blend(coverage)
    odds = slots + pixel_odds + 3 * scale + Int(coverage > 0) + Int(coverage == 255)
    pixel = if coder.code_bit(odds, pixel == blended) {
      blended
    } else {
      code_errors(
        edit coder,
        slots + residual_odds + scale * residuals_per_scale,
        colors,
        coverage,
        pixel,
      )
    }
  }
}

// The most that any channel of any pixel differs from the blend.
pub simd fn worst_error(colors: Colors, mask: [Coverage], pixels: [Color]) -> Int {
  require pixels.size == mask.size

  var worst = u8(0)
  for i, pixel in pixels { worst = max(worst, error_of(colors, mask[i], pixel)) }
  worst
}

// The most that any channel of a pixel differs from its blend.
pub inline fn error_of(colors: Colors, coverage: Coverage, pixel: Color) -> u8 {
  var worst = u8(0)
  for channel in 0..3 {
    (actual, blended) = (level(pixel, channel), colors.blend_channel(channel, coverage))
    worst = max(worst, max(actual, blended) - min(actual, blended))
  }

  worst
}

// An error is counted toward the ink. If the coverage is off, all three then have the same sign.
inline fn code_errors<C: Coder>(
  edit coder: C,
  slots: Int,
  colors: Colors,
  coverage: Coverage,
  given: Color,
) -> Color {
  var levels = [u8(0); 3], trend = trends - 1
  for channel in 0..3 {
    blended = colors.blend_channel(channel, coverage)
    sign = if level(colors.ink, channel) >= level(colors.background, channel) { i8(1) } else { -1 }
    odds = slots + (situation(colors, channel, coverage, sign) * trends + trend) * residual_slots
    error = code_residual(edit coder, odds, residual(level(given, channel), blended) *% sign)
    levels[channel] = corrected(blended, error *% sign)
    if error != 0 or channel == 0 { trend = Int(error).clamp(-2, 2) + 2 }
  }

  rgb(levels[2], levels[1], levels[0])
}

// A blend that was nearly rounded the other way is the likeliest to need correcting.
inline fn situation(colors: Colors, channel: Channel, coverage: Coverage, sign: Int) -> Int {
  (background, ink) = (level(colors.background, channel), level(colors.ink, channel))
  rounded_off =
    scaled_blend(background, ink, coverage) - 255 * Int(colors.blend_channel(channel, coverage))
  contrast = (Int(ink) - background).abs()
  (sign * rounded_off + 128) / 64 * contrasts + Int(contrast > 0) + Int(contrast > 96)
}
