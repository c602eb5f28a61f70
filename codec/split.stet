// Splits a word whose characters touch. Smoothing often joins them by faint pixels, and without
// splitting, every pair of neighbors would need a mask of its own.
import ./color { Color, level }
import ./picture { Patch, max_width, padded }

// For each column, `peaks` has its strongest pixel, and `bonds` the strongest pair of pixels that
// joins it to the column on its left, as a product.
pub type Splitter {
  peaks: [u32; max_width + 16] = [0; max_width + 16],
  bonds: [u32; max_width + 16] = [0; max_width + 16],
  pub readonly ends: [u16; max_width] = [0; max_width],
}

pub fn Splitter.new() -> Splitter { Splitter {} }

// Returns how many characters there are, and leaves their right edges in `ends`, counted from the
// word's left edge. Each has some ink, if the word does.
pub inline fn Splitter.split(edit self, word: Patch, background: Color) -> Size {
  @measure(word, background)
  var peak = 0
  for x in 0..word.width { peak = max(peak, @peaks[x]) }

  // Between each two solid columns, cut at the weakest bond, unless even that one is strong. The
  // bond is kept in the high bits, so that the least number is the first of the weakest.
  var weakest = 0, has_started = false, count = 0
  for x in 0..word.width {
    weakest = min(weakest, (Int(@bonds[x]) << 8) + x)
    is_solid = 3 * Int(@peaks[x]) >= peak
    @ends[count] = u16(weakest & 0xff)
    count += Int(is_solid & has_started & (6 * (weakest >> 8) < peak * peak))
    weakest = if is_solid { 1 << 40 } else { weakest }
    has_started = has_started | is_solid
  }

  @ends[count] = u16(word.width)
  count + 1
}

// Takes 16 columns at a time. The first of them has no neighbor, so the next group does it again.
simd fn Splitter.measure(edit self, word: Patch, background: Color) {
  (red, green, blue) = (level(background, 2), level(background, 1), level(background, 0))
  for group in reverse 0..max((word.width + 13) / 15, 1) {
    start = 15 * group
    var peaks = [u32(0); 16], bonds = [u32(0); 16]
    for y in 0..word.height {
      strengths = padded(word.bytes[y * word.stride + 3 * start..], 64, pixels => {
        var sums = [u32(0); 16]
        for x in 0..16 {
          sums[x] = (i32(pixels[3 * x]) - i32(red)).abs()
            + (i32(pixels[3 * x + 1]) - i32(green)).abs()
            + (i32(pixels[3 * x + 2]) - i32(blue)).abs()
        }

        sums
      })

      for x in 0..16 {
        peaks[x] = max(peaks[x], strengths[x])
        bonds[x] = max(bonds[x], strengths[x] *% strengths[max(x - 1, 0)])  // It's under 1 << 20.
      }
    }

    for x in 0..16 { @peaks[start + x] = peaks[x] }
    for x in 0..16 { @bonds[start + x] = bonds[x] }
  }
}
