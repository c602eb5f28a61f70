// Codes corrections that are only a matter of rounding, at five bits for each pixel that has ink.
//
// That's many times quicker than the adaptive corrections, and as short as they are before their
// odds have been learned. A *nudge* says whether each channel is a level below its blend, on it or
// above.
import ./blend { Colors, Coverage }
import ./coder { Coder }
import ./color { Color, level }
import ./corrections { error_of }

const nudge_bits = 5
const no_nudge = 9 + 3 + 1

// What each nudge adds to a color.
const shifts: List<u32> = List.filled_by(1 << nudge_bits, nudge => {
  u32.wrap((nudge / 9 - 1) * 0x1_00_00 + (nudge / 3 % 3 - 1) * 0x1_00 + nudge % 3 - 1)
})

// Whether the pixels need correcting, and nudges can do it.
pub simd fn can_nudge(colors: Colors, mask: [Coverage], pixels: [Color]) -> Bool {
  require pixels.size == mask.size

  var worst = u8(0)
  for i, pixel in pixels {
    error = error_of(colors, mask[i], pixel)
    worst = max(worst, if (mask[i] == 0) & (error > 0) { 2 } else { error })
  }

  worst == 1
}

// About how many bytes a mask's nudges take.
pub simd fn size_for(mask: [Coverage]) -> Size {
  mask.count(coverage => coverage > 0) * nudge_bits / 8
}

// A writer's pixels have to pass `can_nudge`.
pub simd fn code_nudged<C: Coder>(
  edit coder: C,
  colors: Colors,
  mask: [Coverage],
  edit pixels: [Color],
) {
  require pixels.size == mask.size

  var nudges = List.filled(mask.size + 3, u8(no_nudge))
  for i, edit pixel in pixels {
    blended = colors.blend(mask[i])
    nudges[i] = (level(pixel, 2) -% level(blended, 2)) *% 9
      +% (level(pixel, 1) -% level(blended, 1)) *% 3
      +% (level(pixel, 0) -% level(blended, 0))
      +% no_nudge
    pixel = blended
  }

  // Only the pixels with ink are coded, three at a time.
  var count: Size = 0
  for i, coverage in mask {
    nudges[count] = nudges[i]
    count += Int(coverage > 0)
  }

  nudges[count..].fill(no_nudge)
  for at in 0..count by 3 {
    edit three = nudges[at..at + 3]
    given = Int(three[0]) | (Int(three[1]) << nudge_bits) | (Int(three[2]) << (2 * nudge_bits))
    coded = coder.code_raw(3 * nudge_bits, given)
    for k in 0..3 { three[k] = u8((coded >> (k * nudge_bits)) & 31) }
  }

  count = 0
  for i, edit pixel in pixels {
    pixel = (pixel +% shifts[nudges[count]] * u32(Int(mask[i] > 0))) & 0xff_ffff
    count += Int(mask[i] > 0)
  }
}
