// Codes plain pixels, by predicting each from its neighbors above and to the left.
//
// Screens repeat exact colors, so a pixel is first compared with a few guesses. Only if they all
// miss is it coded as a difference from a prediction, as a photograph's would be.
import ./coder { Coder, code_branch }
import ./color { Color, level, mix, rgb }
import ./numbers { code_residual, code_tree, corrected, residual, residual_slots }

// How a pixel was coded. The next one is likely to go the same way.
type Outcome = continued | recalled | above | recent | predicted

const situations = 16 * 5  // Four comparisons of the neighbors, and the last pixel's Outcome.
const follower_bits = 14
const recent_bits = 8
const magnitudes = 9

// Where each part of the model starts.
const guess_odds = 0
const followers = guess_odds + 4 * situations
const recent_colors = followers + (1 << follower_bits)
const recent_odds = recent_colors + (1 << recent_bits)
const residual_odds = recent_odds + (1 << recent_bits)
pub const difference_slots = 3 * magnitudes * residual_slots
pub const slot_count = residual_odds + difference_slots

pub data Neighbors { left: Color, above: Color, above_left: Color, above_right: Color }

// Codes a small picture, row by row.
pub fn code_rows<C: Coder>(
  edit coder: C,
  slots: Int,
  width: Int,
  edit pixels: [Color],
  outside: Color,
) {
  proved require coder.has_slots(slots, slot_count)
  proved require not C.is_reader or (width > 0 and pixels.size % width == 0)
  claim coder.is_past(old coder)

  for start in 0..pixels.size by width {
    invariant start % width == 0 and coder.is_past(old coder)

    if coder.has_given_up() { return }
    above = max(start - width, 0)
    code_row(edit coder, slots, pixels[above..start], edit pixels[start..start + width], outside)
  }
}

// Codes a row, given the one above it, which is empty for the first. Whatever lies beyond the edges
// is taken to have the color `outside`.
pub simd fn code_row<C: Coder>(
  edit coder: C,
  slots: Int,
  above: [Color],
  edit row: [Color],
  outside: Color,
) {
  proved require coder.has_slots(slots, slot_count)
  claim coder.is_past(old coder)

  var left = outside, above_left = outside, outcome = Outcome.continued
  for x, edit pixel in row {
    near = Neighbors {
      left,
      above: above.get(x) else outside,
      above_left,
      above_right: above.get(x + 1) else outside,
    }

    (pixel, outcome) = code_pixel(edit coder, slots, near, outcome, pixel)
    left = pixel
    above_left = near.above
  }
}

inline fn code_pixel<C: Coder>(
  edit coder: C,
  slots: Int,
  near: Neighbors,
  last: Outcome,
  given: Color,
) -> (Color, Outcome) {
  proved require coder.has_slots(slots, slot_count)
  claim coder.is_past(old coder)

  odds = slots + guess_odds + 4 * (16 * Int(last) + near.pattern())

  // This carries on both flat areas and straight edges.
  continued = if near.left == near.above_left { near.above } else { near.left }
  if code_branch(edit coder, odds, given == continued) { return (continued, :continued) }

  // This is the color that came after the same four neighbors last time.
  follower = slots + followers + Int(near.hash() >> (32 - follower_bits))
  recalled = coder.recall(follower)
  if recalled != continued and code_branch(edit coder, odds + 1, given == recalled) {
    return (recalled, :recalled)
  }

  is_above_untried = near.above != continued and near.above != recalled
  (pixel, outcome) = if is_above_untried
      and code_branch(edit coder, odds + 2, given == near.above) {
    (near.above, Outcome.above)
  } else if code_branch(
    edit coder,
    odds + 3,
    coder.recall(slots + recent_colors + recent_place(given)) == given,
  ) {
    place = code_tree(edit coder, slots + recent_odds, recent_bits, recent_place(given))
    (coder.recall(slots + recent_colors + place), Outcome.recent)
  } else {
    (code_difference(edit coder, slots + residual_odds, near, given), Outcome.predicted)
  }

  coder.remember(follower, pixel)
  coder.remember(slots + recent_colors + recent_place(pixel), pixel)
  (pixel, outcome)
}

inline fn recent_place(color: Color) -> Int { Int(mix(0, color) >> (32 - recent_bits)) }

// Codes green first. Its error then improves the predictions of red and blue.
pub inline fn code_difference<C: Coder>(
  edit coder: C,
  slots: Int,
  near: Neighbors,
  given: Color,
) -> Color {
  proved require coder.has_slots(slots, difference_slots)
  claim coder.is_past(old coder)

  predicted = near.prediction(1)
  green = code_level(edit coder, slots, near.roughness(), predicted, level(given, 1))
  green_error = residual(green, predicted)

  red_slots = slots + magnitudes * residual_slots
  predicted_red = corrected(near.prediction(2), green_error)
  red = code_level(edit coder, red_slots, green_error, predicted_red, level(given, 2))

  blue_slots = red_slots + magnitudes * residual_slots
  predicted_blue = corrected(near.prediction(0), green_error)
  red_error = residual(red, predicted_red)
  rgb(red, green, code_level(edit coder, blue_slots, red_error, predicted_blue, level(given, 0)))
}

// `hint` is a number of about the size that the error is likely to have.
inline fn code_level<C: Coder>(
  edit coder: C,
  slots: Int,
  hint: Int,
  predicted: u8,
  given: u8,
) -> u8 {
  proved require coder.has_slots(slots, magnitudes * residual_slots) and hint.abs() < 256
  claim coder.is_past(old coder)

  odds = slots + hint.abs().bit_width() * residual_slots
  error = code_residual(edit coder, odds, residual(given, predicted))

  // A writer would only get back what it was given.
  if C.is_reader { corrected(predicted, error) } else { given }
}

pub inline fn Neighbors.pattern(self) -> Int {
  Int(@left == @above)
    + 2 * Int(@left == @above_left)
    + 4 * Int(@above == @above_left)
    + 8 * Int(@above == @above_right)
}

inline fn Neighbors.hash(self) -> u32 {
  mix(mix(mix(mix(0, @left), @above), @above_left), @above_right)
}

// The median edge detector, as in JPEG-LS.
inline fn Neighbors.prediction(self, channel: color.Channel) -> u8 {
  left = Int(level(@left, channel))
  above = Int(level(@above, channel))
  slope = left + above - Int(level(@above_left, channel))
  u8(slope.clamp(min(left, above), max(left, above)))
}

// How much green changes among the neighbors, from 0 to 255.
inline fn Neighbors.roughness(self) -> Int {
  above = Int(level(@above, 1))
  max((above - Int(level(@left, 1))).abs(), (above - Int(level(@above_right, 1))).abs())
}
