// Blending ink over a background, and working backward from the result.
import ./color { Channel, Color, level, rgb }

// How much of a pixel the ink covers, from none at 0 to all at 255.
pub type Coverage = u8

pub data Colors { background: Color, ink: Color }

// 255 times the exact blend, before any rounding.
pub inline fn scaled_blend(background: u8, ink: u8, coverage: Coverage) -> Int {
  255 * Int(background) + (Int(ink) - Int(background)) * Int(coverage)
}

// Rounds to the nearest level. Renderers that round in other ways are why there are corrections.
pub inline fn blend_level(background: u8, ink: u8, coverage: Coverage) -> u8 {
  claim (255 * Int(result) - scaled_blend(background, ink, coverage)).abs() <= 127
  claim min(background, ink) <= result <= max(background, ink)
  claim if coverage == 0 { result == background }
  claim if coverage == 255 { result == ink }

  // This is (scaled_blend + 127) / 255, in 16 bits so that many fit in a vector. It can't wrap.
  u8.wrap((u16(background) * u16(255 - coverage) +% u16(ink) * u16(coverage) +% 127) / 255)
}

pub inline fn Colors.blend(self, coverage: Coverage) -> Color {
  claim level(result, 2) == @blend_channel(2, coverage)
  claim level(result, 1) == @blend_channel(1, coverage)
  claim level(result, 0) == @blend_channel(0, coverage)

  rgb(@blend_channel(2, coverage), @blend_channel(1, coverage), @blend_channel(0, coverage))
}

pub inline fn Colors.blend_channel(self, channel: Channel, coverage: Coverage) -> u8 {
  blend_level(level(@background, channel), level(@ink, channel), coverage)
}

// Returns the coverage that best explains a pixel.
pub fn Colors.unblend(self, pixel: Color) -> Coverage {
  // If any coverage gives exactly this pixel, then the result does.
  claim every coverage: Coverage {
    if @blend(coverage) == pixel { @blend(result) == pixel }
  }

  if pixel == @background { return 0 }
  if pixel == @ink { return 255 }

  blue = coverages_giving(level(@background, 0), level(@ink, 0), level(pixel, 0))
  green = coverages_giving(level(@background, 1), level(@ink, 1), level(pixel, 1))
  red = coverages_giving(level(@background, 2), level(@ink, 2), level(pixel, 2))
  low = max(blue.low, max(green.low, red.low))
  high = min(blue.high, min(green.high, red.high))

  if low <= high { u8((low + high) / 2) } else { @nearest_coverage(pixel) }
}

// It's empty if low > high.
data Span { low: Int, high: Int } where 0 <= low and high <= 255

// Returns the coverages that blend to a level. The less contrast there is, the more there are.
fn coverages_giving(background: u8, ink: u8, blended: u8) -> Span {
  claim every coverage: Coverage {
    (result.low <= coverage <= result.high) == (blend_level(background, ink, coverage) == blended)
  }

  contrast = (Int(ink) - Int(background)).abs()
  change = if ink >= background { Int(blended) - background } else { Int(background) - blended }
  if change == 0 and contrast == 0 { return Span { low: 0, high: 255 } }
  if change < 0 or change > contrast { return Span { low: 1, high: 0 } }

  Span {
    low: if change == 0 { 0 } else { (255 * change - 128) / contrast + 1 },
    high: min((255 * change + 127) / contrast, 255),
  }
}

// The least-squares fit, for a pixel that no coverage gives exactly.
pub fn Colors.nearest_coverage(self, pixel: Color) -> Coverage {
  var along = 0, length = 0
  for channel in 0..3 {
    background = Int(level(@background, channel))
    contrast = Int(level(@ink, channel)) - background
    along += contrast * (Int(level(pixel, channel)) - background)
    length += contrast * contrast
  }

  if length == 0 { 0 } else { u8(((255 * along + length / 2) / length).clamp(0, 255)) }
}
