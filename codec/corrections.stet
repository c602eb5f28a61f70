// Codes a cell's pixels as corrections to its mask, blended in its colors.
import ./blend { Colors, Coverage, scaled_blend }
import ./coder { Coder, code_branch }
import ./color { Channel, Color, are_colors, level, rgb }
import ./interval { Interval }
import ./numbers { after_residual, code_residual, corrected, residual, residual_slots }

// Errors from rounding differ so much from larger ones that they have their own odds.
pub const rounding_error = 2
const fractions = 4
const contrasts = 3
const trends = 6

const any_odds = 0
const large_odds = 1
const pixel_odds = 2
const residual_odds = pixel_odds + 2 * 3
const residuals_per_scale = fractions * contrasts * trends * residual_slots
pub const slot_count = residual_odds + 2 * residuals_per_scale

pub fn code_corrected<C: Coder>(
  edit coder: C,
  slots: Int,
  colors: Colors,
  mask: [Coverage],
  edit pixels: [Color],
) {
  require pixels.size == mask.size
  proved require coder.has_slots(slots, slot_count)
  claim coder.is_past(old coder)
  spec start = (old coder).interval()
  claim every meant: List<Color> {
    if are_colors(meant, mask.size) {
      spec end = after_corrections(start, slots, colors, mask, meant)
      if (old coder).is_bound_for(end, meant == old pixels) {
        pixels == meant and coder.has_reached(end, old coder)
      }
    }
  }

  worst = worst_error(colors, mask, pixels)
  if not coder.code_bit(slots + any_odds, worst > 0) {
    for i, edit pixel in pixels { pixel = colors.blend(mask[i]) }
    return
  }

  scale = Int(coder.code_bit(slots + large_odds, worst > rounding_error))
  spec opened = coder.interval()
  spec before = coder
  prove every meant: List<Color> {
    if are_colors(meant, mask.size) {
      spec end = after_corrections(start, slots, colors, mask, meant)
      if (old coder).is_bound_for(end, meant == old pixels) {
        end == after_pixels(opened, slots, scale, colors, mask, meant, mask.size)
          and coder.source() == (old coder).source()
      }
    }
  }

  for i, edit pixel in pixels {
    invariant every meant: List<Color> {
      if are_colors(meant, mask.size) {
        spec end = after_pixels(opened, slots, scale, colors, mask, meant, mask.size)
        if before.is_bound_for(end, meant == old pixels) {
          pixels[..i] == meant[..i]
            and coder.has_reached(
              after_pixels(opened, slots, scale, colors, mask, meant, i),
              before,
            )
        }
      }
    }

    prove every meant: List<Color> {
      if are_colors(meant, mask.size) {
        after_pixels(opened, slots, scale, colors, mask, meant, mask.size)
          .is_within(after_pixels(opened, slots, scale, colors, mask, meant, i + 1))
      }
    } by {
      passes_through(opened, slots, scale, colors, mask, meant, i + 1, mask.size)
    }

    pixel = code_pixel(edit coder, slots, scale, colors, mask[i], pixel)
  }
}

inline fn code_pixel<C: Coder>(
  edit coder: C,
  slots: Int,
  scale: Int,
  colors: Colors,
  coverage: Coverage,
  given: Color,
) -> Color {
  proved require coder.has_slots(slots, slot_count) and 0 <= scale <= 1
  claim coder.is_past(old coder)
  claim every meant: Color {
    spec end = after_pixel((old coder).interval(), slots, scale, colors, coverage, meant)
    if meant < 1 << 24 and (old coder).is_bound_for(end, meant == given) {
      result == meant and coder.has_reached(end, old coder)
    }
  }

  blended = colors.blend(coverage)
  odds = slots + pixel_odds + 3 * scale + Int(coverage > 0) + Int(coverage == 255)
  if code_branch(edit coder, odds, given == blended) { return blended }
  code_errors(
    edit coder,
    slots + residual_odds + scale * residuals_per_scale,
    colors,
    coverage,
    given,
  )
}

// The most that any channel of any pixel differs from the blend.
pub simd fn worst_error(colors: Colors, mask: [Coverage], pixels: [Color]) -> Int {
  require pixels.size == mask.size
  claim result == largest_error(colors, mask, pixels, mask.size)

  var worst = u8(0)
  for i, pixel in pixels { worst = max(worst, error_of(colors, mask[i], pixel)) }

  worst
}

// The most that any channel of a pixel differs from its blend.
pub inline fn error_of(colors: Colors, coverage: Coverage, pixel: Color) -> u8 {
  claim every channel in 0..3 {
    (Int(level(pixel, channel)) - colors.blend_channel(channel, coverage)).abs() <= result
  }

  claim if pixel < 1 << 24 { (result == 0) == (pixel == colors.blend(coverage)) }

  var worst = u8(0)
  for channel in 0..3 {
    (actual, blended) = (level(pixel, channel), colors.blend_channel(channel, coverage))
    worst = max(worst, max(actual, blended) - min(actual, blended))
  }

  worst
}

// An error is counted toward the ink. If the coverage is off, all three then have the same sign.
inline fn code_errors<C: Coder>(
  edit coder: C,
  slots: Int,
  colors: Colors,
  coverage: Coverage,
  given: Color,
) -> Color {
  proved require coder.has_slots(slots, residuals_per_scale)
  claim coder.is_past(old coder)
  spec start = (old coder).interval()
  claim every meant: Color {
    spec end = after_errors(start, slots, colors, coverage, meant, 3)
    if meant < 1 << 24 and (old coder).is_bound_for(end, meant == given) {
      result == meant and coder.has_reached(end, old coder)
    }
  }

  var levels = [u8(0); 3], trend = trends - 1
  for channel in 0..3 {
    invariant 0 <= trend < trends and coder.is_past(old coder)
    invariant every meant: Color {
      if (old coder).is_bound_for(
        after_errors(start, slots, colors, coverage, meant, 3),
        meant == given,
      ) {
        coder.has_reached(after_errors(start, slots, colors, coverage, meant, channel), old coder)
          and trend == trend_after(colors, coverage, meant, channel)
          and every done in 0..channel { levels[done] == level(meant, done) }
      }
    }

    prove every meant: Color {
      after_errors(start, slots, colors, coverage, meant, 3)
        .is_within(after_errors(start, slots, colors, coverage, meant, channel + 1))
    } by {
      cases channel
    }

    blended = colors.blend_channel(channel, coverage)
    sign = if level(colors.ink, channel) >= level(colors.background, channel) { i8(1) } else { -1 }
    odds = slots + (situation(colors, channel, coverage, sign) * trends + trend) * residual_slots
    error = code_residual(edit coder, odds, residual(level(given, channel), blended) *% sign)
    levels[channel] = if C.is_reader {
      corrected(blended, error *% sign)
    } else {
      level(given, channel)
    }

    if error != 0 or channel == 0 { trend = Int(error).clamp(-2, 2) + 2 }
  }

  rgb(levels[2], levels[1], levels[0])
}

// A blend that was nearly rounded the other way is the likeliest to need correcting.
inline fn situation(colors: Colors, channel: Channel, coverage: Coverage, sign: Int) -> Int {
  claim if sign.abs() == 1 { 0 <= result < fractions * contrasts }

  (background, ink) = (level(colors.background, channel), level(colors.ink, channel))
  rounded_off =
    scaled_blend(background, ink, coverage) - 255 * Int(colors.blend_channel(channel, coverage))
  contrast = (Int(ink) - background).abs()
  ((sign * rounded_off + 128) >> 6) * contrasts + Int(contrast > 0) + Int(contrast > 96)
}

// The rest is only for proofs. numbers.stet explains the `after_` functions.

pub spec fn after_corrections(
  start: Interval,
  slots: Int,
  colors: Colors,
  mask: [Coverage],
  pixels: [Color],
) -> Interval {
  require pixels.size == mask.size
  claim result.is_within(start)

  worst = largest_error(colors, mask, pixels, mask.size)
  if worst == 0 { return start.then_bit(slots + any_odds, false) }
  opened =
    start.then_bit(slots + any_odds, true).then_bit(slots + large_odds, worst > rounding_error)
  after_pixels(opened, slots, Int(worst > rounding_error), colors, mask, pixels, mask.size)
}

spec fn largest_error(colors: Colors, mask: [Coverage], pixels: [Color], count: Int) -> Int {
  require count <= mask.size, pixels.size == mask.size
  claim result >= 0 and every i in 0..count { error_of(colors, mask[i], pixels[i]) <= result }

  if count <= 0 { return 0 }
  max(
    largest_error(colors, mask, pixels, count - 1),
    Int(error_of(colors, mask[count - 1], pixels[count - 1])),
  )
}

spec fn after_pixels(
  start: Interval,
  slots: Int,
  scale: Int,
  colors: Colors,
  mask: [Coverage],
  pixels: [Color],
  count: Int,
) -> Interval {
  require count <= mask.size, pixels.size == mask.size
  claim result.is_within(start)

  if count <= 0 { return start }
  before = after_pixels(start, slots, scale, colors, mask, pixels, count - 1)
  after_pixel(before, slots, scale, colors, mask[count - 1], pixels[count - 1])
}

proof fn passes_through(
  start: Interval,
  slots: Int,
  scale: Int,
  colors: Colors,
  mask: [Coverage],
  pixels: [Color],
  count: Int,
  later: Int,
) {
  require 0 <= count <= later <= mask.size, pixels.size == mask.size
  decreases later
  claim after_pixels(start, slots, scale, colors, mask, pixels, later)
    .is_within(after_pixels(start, slots, scale, colors, mask, pixels, count))

  if count < later {
    passes_through(start, slots, scale, colors, mask, pixels, count, later - 1)
  }
}

spec fn after_pixel(
  start: Interval,
  slots: Int,
  scale: Int,
  colors: Colors,
  coverage: Coverage,
  pixel: Color,
) -> Interval {
  opaque

  claim result.is_within(start)

  odds = slots + pixel_odds + 3 * scale + Int(coverage > 0) + Int(coverage == 255)
  if pixel == colors.blend(coverage) { return start.then_bit(odds, true) }
  after_errors(
    start.then_bit(odds, false),
    slots + residual_odds + scale * residuals_per_scale,
    colors,
    coverage,
    pixel,
    3,
  )
}

spec fn after_errors(
  start: Interval,
  slots: Int,
  colors: Colors,
  coverage: Coverage,
  pixel: Color,
  count: Int,
) -> Interval {
  require count <= 3
  claim result.is_within(start)

  if count <= 0 { return start }
  channel = count - 1
  context = situation(colors, channel, coverage, toward_ink(colors, channel)) * trends
    + trend_after(colors, coverage, pixel, channel)
  before = after_errors(start, slots, colors, coverage, pixel, channel)
  after_residual(
    before,
    slots + context * residual_slots,
    error_in(colors, coverage, pixel, channel),
  )
}

spec fn trend_after(colors: Colors, coverage: Coverage, pixel: Color, count: Int) -> Int {
  require count <= 3

  if count <= 0 { return trends - 1 }
  error = error_in(colors, coverage, pixel, count - 1)
  if error != 0 or count == 1 {
    Int(error).clamp(-2, 2) + 2
  } else {
    trend_after(colors, coverage, pixel, count - 1)
  }
}

spec fn error_in(colors: Colors, coverage: Coverage, pixel: Color, channel: Channel) -> i8 {
  residual(level(pixel, channel), colors.blend_channel(channel, coverage))
    *% toward_ink(colors, channel)
}

spec fn toward_ink(colors: Colors, channel: Channel) -> i8 {
  if level(colors.ink, channel) >= level(colors.background, channel) { 1 } else { -1 }
}
