// Decides which of a strip's unfamiliar cells are worth lifting, before much time is spent on them.
import ./blend { Colors }
import ./color { Color, level }
import ./picture { Patch }

pub type Sifting =
  | usual
  // Copies count against the allowance too, since the dictionary won't remember the first.
  | strict
  | later  // Every cell is lifted, and they're sifted once the whole page's are known.

data Verdict { ink: Color, is_kept: Bool, effort: Int }

// A cell that the dictionary remembers is quick to pack, but an unfamiliar one takes many times as
// long. So a strip has an allowance for those, in pixels, which keeps even random marks to under a
// second. It's enough for a screen on which every number has colors of its own.
pub type Sift {
  allowance: Int,
  benefit_of_doubt: Int,
  sifting: Sifting,

  // Cells whose pixels have the same hash are taken to be copies. A mistake only costs bytes.
  verdicts: Map<u32, Verdict> = Map(),
  pixels: List<Color> = [],
}

pub const effort_per_cell = 24

// `area` is the strip's share of the pixels that may take a second.
pub fn Sift.new(area: Int, sifting: Sifting) -> Sift {
  Sift { allowance: allowance_for(area), benefit_of_doubt: area / 8, sifting }
}

pub fn allowance_for(area: Int) -> Int { area / 2 }

// Returns the cell's strongest color if it's to be lifted. While the allowance lasts, that's so if
// it looks like text, or has appeared before, as an icon or text with colored fringes would. The
// first few others are lifted too, in case they do appear again.
pub fn Sift.admit(edit self, patch: Patch, hash: u32, background: Color) -> Color? {
  earlier = copy @verdicts.get(hash)
  if earlier is some(verdict) and verdict.is_kept {
    if @sifting is not :strict { return verdict.ink }
    if @allowance <= 0 { return none }
    @allowance -= verdict.effort
    return verdict.ink
  }

  if @allowance <= 0 { return none }

  patch.read_colors(edit @pixels)
  ink = strongest(@pixels, background)
  if @sifting is :later {
    @verdicts[hash] = Verdict { ink, is_kept: true, effort: 0 }
    return ink
  }

  is_text = is_blend(Colors { background, ink }, @pixels)
  is_kept = is_text or earlier is not none or (@benefit_of_doubt > 0 and is_upright(patch))

  // Large corrections take about twice as long as the mask does.
  effort = effort_per_cell + @pixels.size * if is_text { 1 } else { 3 }
  @verdicts[hash] = Verdict { ink, is_kept, effort }
  if not is_kept { return none }

  if not is_text { @benefit_of_doubt -= @pixels.size }
  @allowance -= effort
  ink
}

// Whether a cell has the proportions of a character, and not those of a piece of a chart's line.
fn is_upright(patch: Patch) -> Bool { patch.width <= min(patch.height + 4, 32) }

pub fn looks_like_character(patch: Patch, colors: Colors) -> Bool {
  is_upright(patch) and is_blend(colors, patch.colors())
}

// Returns a pixel that's as far as any from the background.
simd fn strongest(pixels: [Color], background: Color) -> Color {
  var best = u64(0)
  for pixel in pixels {
    best = max(best, (u64(color.distance(pixel, background)) << 32) | u64(pixel))
  }

  u32.wrap(best)
}

// Whether each pixel is close to some mix of the two colors.
pub simd fn is_blend(colors: Colors, pixels: [Color]) -> Bool {
  full = Offset.of(colors.ink, colors.background)
  scale = 1.0 / max(full.dot(full), 1.0)
  var misses = u32(0)
  for pixel in pixels {
    part = Offset.of(pixel, colors.background)
    share = min(max(part.dot(full) * scale, 0.0), 1.0)
    miss = (part.red - share * full.red).abs()
      + (part.green - share * full.green).abs()
      + (part.blue - share * full.blue).abs()
    misses |= if miss > 12.5 { 1 } else { 0 }
  }

  misses == 0
}

data Offset { red: F32, green: F32, blue: F32 }

inline fn Offset.of(pixel: Color, background: Color) -> Offset {
  Offset {
    red: F32(i32(level(pixel, 2)) - i32(level(background, 2))),
    green: F32(i32(level(pixel, 1)) - i32(level(background, 1))),
    blue: F32(i32(level(pixel, 0)) - i32(level(background, 0))),
  }
}

inline fn Offset.dot(self, other: Offset) -> F32 {
  @red * other.red + @green * other.green + @blue * other.blue
}
