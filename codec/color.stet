// Colors, packed as 0xRRGGBB.

pub type Color = u32

// Blue is 0, green is 1 and red is 2.
pub type Channel = Int where 0 <= it <= 2

pub inline fn rgb(red: u8, green: u8, blue: u8) -> Color {
  claim level(result, 2) == red and level(result, 1) == green and level(result, 0) == blue by bits
  claim Int(result) == 65_536 * red + 256 * green + blue

  (u32(red) << 16) | (u32(green) << 8) | u32(blue)
}

pub inline fn level(color: Color, channel: Channel) -> u8 { u8.wrap(color >> (8 * channel)) }

// Whether there are this many, and none has a fourth byte.
pub spec fn are_colors(colors: [Color], count: Int) -> Bool {
  colors.size == count and every color in colors { color < 1 << 24 }
}

// The sum of the differences in each channel. A blend's distance from its background is
// proportional to its coverage, whatever the ink.
pub inline fn distance(a: Color, b: Color) -> Int {
  var sum = 0
  for channel in 0..3 {
    sum += (Int(level(a, channel)) - Int(level(b, channel))).abs()
  }

  sum
}

// Stirs a value into a hash, whose high bits are the best mixed.
pub inline fn mix(hash: u32, value: u32) -> u32 { (hash.rotate_left(13) ^ value) *% 0x9e37_79b1 }

pub fn hash_pixels(pixels: [Color]) -> u32 {
  var hash = u32(0)
  for pixel in pixels { hash = mix(hash, pixel) }
  hash
}
