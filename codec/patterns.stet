// Codes the plain pixels of a page, by recalling what came after the same neighbors before.
//
// Letters that run together seldom make the same cell twice, but their pixels come in the same
// patterns over and over. A wide pattern tells letters apart, and a narrow one still matches next
// to a new neighbor. So each pixel is guessed from three, widest first.
import ./coder { Coder, code_branch }
import ./color { Color, mix }
import ./numbers { code_tree }
import ./plain { Neighbors, code_difference, difference_slots }

// How a pixel was coded. The next one is likely to go the same way.
type Outcome = first_guess | later_guess | missed

const pattern_count = 3
const memory_bits = 18
const recent_bits = 12

// Where each part of the model starts.
const repeat_odds = 0
const guess_odds = repeat_odds + 2
const continued_odds = guess_odds + 3 * pattern_count * 4 * 2 * 16
const is_recent_odds = continued_odds + 3 * 16
const recent_odds = is_recent_odds + 3 * 16
const recent_colors = recent_odds + (1 << recent_bits)
const difference_odds = recent_colors + (1 << recent_bits)
const memories = difference_odds + difference_slots
pub const slot_count = memories + (1 << memory_bits)

// What came after a pattern. Its `trust` grows while it's right, and is zero if there's nothing to
// recall.
data Memory { color: Color, trust: Trust }

type Trust = Int where 0 <= it <= 3

// A slot also has six more bits of the pattern's hash, to tell it from most others that share it.
inline fn check_of(hash: u32) -> u32 { (hash >> (26 - memory_bits)) & 63 }

inline fn slot_of(hash: u32) -> Int { memories + Int(hash >> (32 - memory_bits)) }

inline fn Memory.of(saved: u32, hash: u32) -> Memory {
  trust = if saved >> 26 == check_of(hash) { (saved >> 24) & 3 } else { 0 }
  Memory { color: saved & 0xff_ffff, trust }
}

inline fn Memory.saved(self, hash: u32) -> u32 {
  (check_of(hash) << 26) | (u32(@trust) << 24) | @color
}

// A color that has been right before isn't given up at its first miss.
inline fn Memory.after(self, pixel: Color) -> Memory {
  if pixel == @color { return Memory { color: pixel, trust: min(@trust + 1, 3) } }
  if @trust > 1 {
    Memory { color: @color, trust: @trust - 1 }
  } else {
    Memory { color: pixel, trust: 1 }
  }
}

// Codes a picture, row by row. Whatever lies beyond its edges is taken to have the color `outside`.
// Pixels that are marked as `known` are ones that a reader has already. They're only learned from.
pub fn code_rows<C: Coder>(
  edit coder: C,
  slots: Int,
  width: Int,
  edit pixels: [Color],
  outside: Color,
  known: [Bool] = [],
) {
  proved require coder.has_slots(slots, slot_count)
  proved require not C.is_reader or (width > 0 and pixels.size % width == 0)
  claim coder.is_past(old coder)

  for start in 0..pixels.size by width {
    invariant start % width == 0 and coder.is_past(old coder)

    if coder.has_given_up() { return }
    (above, higher) = (max(start - width, 0), max(start - 2 * width, 0))
    code_row(
      edit coder,
      slots,
      pixels[higher..above],
      pixels[above..start],
      edit pixels[start..start + width],
      outside,
      known.slice(start, start + width) else [],
    )
  }
}

// Where the last two rows are the same for this many pixels, one decision says if this one is too.
const span = 32

// `higher` is the row over `above`. Either is empty if there's no such row.
simd fn code_row<C: Coder>(
  edit coder: C,
  slots: Int,
  higher: [Color],
  above: [Color],
  edit row: [Color],
  outside: Color,
  known: [Bool],
) {
  proved require coder.has_slots(slots, slot_count)
  claim coder.is_past(old coder)

  var is_repeat = false, outcome = Outcome.first_guess
  for start in 0..row.size by span {
    end = min(start + span, row.size)
    is_repeat = end <= min(higher.size, above.size)
      and higher[start..end] == above[start..end]
      and if end <= known.size and not known[start..end].has(false) {
        row[start..end] == above[start..end]
      } else {
        code_branch(
          edit coder,
          slots + repeat_odds + Int(is_repeat),
          row[start..end] == above[start..end],
        )
      }

    if is_repeat {
      row[start..end].copy_from(above[start..end])
      continue
    }

    var left = row.get(start - 1) else outside, far_left = row.get(start - 2) else outside
    for x in start..end {
      near = Neighbors {
        left,
        above: above.get(x) else outside,
        above_left: above.get(x - 1) else outside,
        above_right: above.get(x + 1) else outside,
      }

      narrow = mix(mix(1, near.left), near.above)
      middle = mix(mix(narrow, near.above_left), near.above_right)
      var far = mix(mix(0, above.get(x - 2) else outside), above.get(x + 2) else outside)
      for step in 0..3 { far = mix(far, higher.get(x + step - 1) else outside) }
      wide = mix(mix(far, far_left), middle)

      if x < known.size and known[x] {
        coder.remember(slots + recent_colors + recent_place(row[x]), row[x])
        learn(edit coder, slots, [wide, middle, narrow], row[x])
      } else {
        (row[x], outcome) =
          code_pixel(edit coder, slots, [wide, middle, narrow], near, outcome, row[x])
      }

      (left, far_left) = (row[x], left)
    }
  }
}

// No color is this.
const unguessed: Color = 1 << 24

inline fn code_pixel<C: Coder>(
  edit coder: C,
  slots: Int,
  hashes: [u32; pattern_count],
  near: Neighbors,
  last: Outcome,
  given: Color,
) -> (Color, Outcome) {
  proved require coder.has_slots(slots, slot_count)
  claim coder.is_past(old coder)

  situation = 16 * Int(last) + near.pattern()
  var wrong = [unguessed; pattern_count], has_guessed = false
  for rank, hash in hashes {
    guess = Memory.of(coder.recall(slots + slot_of(hash)), hash)
    if guess.trust == 0 or wrong.has(guess.color) { continue }
    kind = 2 * (4 * rank + guess.trust) + Int(has_guessed)
    if code_branch(edit coder, slots + guess_odds + 48 * kind + situation, given == guess.color) {
      if rank > 0 or guess.trust < 3 { learn(edit coder, slots, hashes, guess.color) }
      return (guess.color, if has_guessed { :later_guess } else { :first_guess })
    }

    (wrong[rank], has_guessed) = (guess.color, true)
  }

  continued = if near.left == near.above_left { near.above } else { near.left }
  pixel = if not wrong.has(continued)
      and code_branch(edit coder, slots + continued_odds + situation, given == continued) {
    continued
  } else if code_branch(
    edit coder,
    slots + is_recent_odds + situation,
    coder.recall(slots + recent_colors + recent_place(given)) == given,
  ) {
    place = code_tree(edit coder, slots + recent_odds, recent_bits, recent_place(given))
    coder.recall(slots + recent_colors + place)
  } else {
    code_difference(edit coder, slots + difference_odds, near, given)
  }

  coder.remember(slots + recent_colors + recent_place(pixel), pixel)
  learn(edit coder, slots, hashes, pixel)
  (pixel, :missed)
}

inline fn learn<C: Coder>(edit coder: C, slots: Int, hashes: [u32; pattern_count], pixel: Color) {
  proved require coder.has_slots(slots, slot_count)
  claim coder.is_past(old coder)

  for hash in hashes {
    slot = slots + slot_of(hash)
    coder.remember(slot, Memory.of(coder.recall(slot), hash).after(pixel).saved(hash))
  }
}

inline fn recent_place(color: Color) -> Int { Int(mix(0, color) >> (32 - recent_bits)) }
