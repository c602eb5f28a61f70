// Codes corrections that are only a matter of rounding, at five bits for each pixel that has ink.
//
// That's many times quicker than the adaptive corrections, and as short as they are before their
// odds have been learned. A *nudge* says whether each channel is a level below its blend, on it or
// above.
import ./blend { Colors, Coverage }
import ./coder { Coder }
import ./color { Color, are_colors, level }
import ./corrections { error_of }
import ./interval { Interval }

const nudge_bits = 5
const no_nudge = 9 + 3 + 1

// What each nudge adds to a color.
const shifts: List<u32> = List.filled_by(1 << nudge_bits, nudge => {
  u32.wrap((nudge / 9 - 1) * 0x1_00_00 + (nudge / 3 % 3 - 1) * 0x1_00 + nudge % 3 - 1)
})

// Whether the pixels need correcting, and nudges can do it.
pub simd fn can_nudge(colors: Colors, mask: [Coverage], pixels: [Color]) -> Bool {
  require pixels.size == mask.size
  claim if result and are_colors(pixels, mask.size) { are_nudged(colors, mask, pixels) }

  var worst = u8(0)
  for i, pixel in pixels {
    error = error_of(colors, mask[i], pixel)
    worst = max(worst, if (mask[i] == 0) & (error > 0) { 2 } else { error })
  }

  worst == 1
}

// About how many bytes a mask's nudges take.
pub simd fn size_for(mask: [Coverage]) -> Size {
  mask.count(coverage => coverage > 0) * nudge_bits / 8
}

// A writer's pixels have to pass `can_nudge`.
pub simd fn code_nudged<C: Coder>(
  edit coder: C,
  colors: Colors,
  mask: [Coverage],
  edit pixels: [Color],
) {
  require pixels.size == mask.size
  claim coder.is_past(old coder)
  claim every meant: List<Color> {
    if are_nudged(colors, mask, meant) {
      spec end = after_nudges((old coder).interval(), colors, mask, meant)
      if (old coder).is_bound_for(end, meant == old pixels) {
        pixels == meant and coder.has_reached(end, old coder)
      }
    }
  }

  var nudges = List.filled(mask.size + 3, u8(no_nudge))
  for i, edit pixel in pixels {
    invariant nudges.size == mask.size + 3 and pixels[i..] == (old pixels)[i..]
    invariant every k in 0..i {
      pixels[k] == colors.blend(mask[k]) and nudges[k] == nudge_for((old pixels)[k], pixels[k])
    }

    blended = colors.blend(mask[i])
    nudges[i] = nudge_for(pixel, blended)
    pixel = blended
  }

  // Only the pixels with ink are coded, three at a time.
  var count: Size = 0
  spec all = nudges
  for i, coverage in mask {
    invariant count == inked(mask, i) and nudges.size == all.size and nudges[i..] == all[i..]
    invariant nudges[..count] == nudges_of(colors, mask, old pixels, i)

    nudges[count] = nudges[i]
    count += Int(coverage > 0)
  }

  nudges[count..].fill(no_nudge)
  prove every meant: List<Color> {
    if are_nudged(colors, mask, meant) {
      every nudge in nudges_of(colors, mask, meant, mask.size) { nudge < 32 }
    }
  } by {
    nudges_restore(colors, mask, meant, mask.size)
  }

  code_in_threes(edit coder, count, edit nudges)

  count = 0
  for i, edit pixel in pixels {
    invariant count == inked(mask, i)
    invariant every k in i..mask.size { pixels[k] == colors.blend(mask[k]) }
    invariant every k in 0..i {
      pixels[k] == nudged(colors.blend(mask[k]), nudges[inked(mask, k)], mask[k])
    }

    pixel = nudged(pixel, nudges[count], mask[i])
    count += Int(mask[i] > 0)
  }

  prove every meant: List<Color> {
    if are_nudged(colors, mask, meant)
        and nudges[..count] == nudges_of(colors, mask, meant, mask.size) {
      pixels == meant
    }
  } by {
    nudges_restore(colors, mask, meant, mask.size)
  }
}

inline fn nudge_for(pixel: Color, blended: Color) -> u8 {
  (level(pixel, 2) -% level(blended, 2)) *% 9
    +% (level(pixel, 1) -% level(blended, 1)) *% 3
    +% (level(pixel, 0) -% level(blended, 0))
    +% no_nudge
}

inline fn nudged(blended: Color, nudge: u8, coverage: Coverage) -> Color {
  (blended +% shifts[nudge] * u32(Int(coverage > 0))) & 0xff_ffff
}

// Codes the first `count` nudges. A writer's others have to be `no_nudge`.
inline fn code_in_threes<C: Coder>(edit coder: C, count: Size, edit nudges: [u8]) {
  require count + 3 <= nudges.size
  proved require every k in count..nudges.size { nudges[k] == no_nudge }
  spec start = (old coder).interval()
  spec groups = (count + 2) / 3
  claim every k in 0..=count { nudges[k] < 32 }
  claim every meant: List<u8> {
    if meant.size == count and every nudge in meant { nudge < 32 } {
      spec end = after_groups(start, meant, groups)
      if (old coder).is_bound_for(end, meant == (old nudges)[..count]) {
        nudges[..count] == meant and coder.has_reached(end, old coder)
      }
    }
  }

  for group in 0..(count + 2) / 3 {
    invariant nudges[3 * group..] == (old nudges)[3 * group..]
    invariant every k in 0..3 * group { nudges[k] < 32 }
    invariant every meant: List<u8> {
      if meant.size == count and every nudge in meant { nudge < 32 } {
        if (old coder).is_bound_for(
          after_groups(start, meant, groups),
          meant == (old nudges)[..count],
        ) {
          coder.has_reached(after_groups(start, meant, group), old coder)
            and every k in 0..3 * group { nudges[k] == padded(meant, k) }
        }
      }
    }

    prove every meant: List<u8> {
      after_groups(start, meant, groups).is_within(after_groups(start, meant, group + 1))
    } by {
      passes_through(start, meant, group + 1, groups)
    }

    edit three = nudges[3 * group..3 * group + 3]
    coded = coder.code_raw(3 * nudge_bits, joined(three[0], three[1], three[2]))
    for k in 0..3 { three[k] = u8((coded >> (k * nudge_bits)) & 31) }
  }
}

inline fn joined(first: u8, second: u8, third: u8) -> Int {
  Int(first) + (Int(second) << nudge_bits) + (Int(third) << (2 * nudge_bits))
}

// The rest is only for proofs. numbers.stet explains the `after_` functions.

// Whether each pixel is within a level of its blend, and is the background where there's no ink.
pub spec fn are_nudged(colors: Colors, mask: [Coverage], pixels: [Color]) -> Bool {
  are_colors(pixels, mask.size)
    and every i in 0..mask.size { error_of(colors, mask[i], pixels[i]) <= Int(mask[i] > 0) }
}

pub spec fn after_nudges(
  start: Interval,
  colors: Colors,
  mask: [Coverage],
  pixels: [Color],
) -> Interval {
  require pixels.size == mask.size
  claim result.is_within(start)

  after_groups(start, nudges_of(colors, mask, pixels, mask.size), (inked(mask, mask.size) + 2) / 3)
}

// How many of the first pixels have ink.
spec fn inked(mask: [Coverage], count: Int) -> Int {
  require 0 <= count <= mask.size
  claim 0 <= result <= count

  if count == 0 { 0 } else { inked(mask, count - 1) + Int(mask[count - 1] > 0) }
}

spec fn nudges_of(colors: Colors, mask: [Coverage], pixels: [Color], count: Int) -> List<u8> {
  require 0 <= count <= mask.size, pixels.size == mask.size
  claim result.size == inked(mask, count)

  if count == 0 { return [] }
  (earlier, coverage) = (nudges_of(colors, mask, pixels, count - 1), mask[count - 1])
  if coverage > 0 {
    earlier + [nudge_for(pixels[count - 1], colors.blend(coverage))]
  } else {
    earlier
  }
}

proof fn nudges_restore(colors: Colors, mask: [Coverage], pixels: [Color], count: Int) {
  require 0 <= count <= mask.size
  claim if are_nudged(colors, mask, pixels) {
    spec nudges = nudges_of(colors, mask, pixels, count)
    (every nudge in nudges { nudge < 32 }) and every k in 0..count {
      if mask[k] == 0 {
        pixels[k] == colors.blend(0)
      } else {
        inked(mask, k) < nudges.size
          and pixels[k] == nudged(colors.blend(mask[k]), nudges[inked(mask, k)], mask[k])
      }
    }
  }

  if count > 0 and are_nudged(colors, mask, pixels) {
    nudges_restore(colors, mask, pixels, count - 1)
    nudge_restores(pixels[count - 1], colors.blend(mask[count - 1]))
  }
}

proof fn nudge_restores(pixel: Color, blended: Color) {
  require pixel < 1 << 24, blended < 1 << 24
  require every channel in 0..3 {
    (Int(level(pixel, channel)) - level(blended, channel)).abs() <= 1
  }

  claim nudge_for(pixel, blended) < 27
  claim every coverage: Coverage {
    coverage == 0 or nudged(blended, nudge_for(pixel, blended), coverage) == pixel
  }

  red = Int(level(pixel, 2)) - level(blended, 2)
  green = Int(level(pixel, 1)) - level(blended, 1)
  blue = Int(level(pixel, 0)) - level(blended, 0)
  prove -1 <= red <= 1 and -1 <= green <= 1 and -1 <= blue <= 1
  prove nudge_for(pixel, blended) == 9 * red + 3 * green + blue + 13
  prove Int(pixel) == blended + 65_536 * red + 256 * green + blue
}

spec fn padded(nudges: [u8], at: Int) -> u8 {
  if 0 <= at < nudges.size { nudges[at] } else { no_nudge }
}

spec fn after_groups(start: Interval, nudges: [u8], count: Int) -> Interval {
  claim result.is_within(start)

  if count <= 0 { return start }
  at = 3 * (count - 1)
  bits = joined(padded(nudges, at), padded(nudges, at + 1), padded(nudges, at + 2))
  after_groups(start, nudges, count - 1).then_raw(3 * nudge_bits, bits)
}

proof fn passes_through(start: Interval, nudges: [u8], count: Int, later: Int) {
  require 0 <= count <= later
  decreases later
  claim after_groups(start, nudges, later).is_within(after_groups(start, nudges, count))

  if count < later { passes_through(start, nudges, count, later - 1) }
}
