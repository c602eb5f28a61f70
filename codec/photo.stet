// Predicts a span of a photograph from the pixels above and to the left, and keeps the errors.
//
// A level is predicted as (lean * (left + above) - (2 * lean - 8) * above_left) / 8. Being linear,
// most of that can be worked out ahead, a vector at a time. The first pixel is predicted by the one
// above it. All the sums wrap, so that any level can be reached.
import ./color { Color, level, rgb }
import ./numbers { corrected, residual }

// Green's error is taken out of the other two, since the channels tend to move together.
pub data Errors { green: List<u8> = [], red: List<u8> = [], blue: List<u8> = [] }

// Small errors of either sign become small bytes, which keeps a table of weights short.
inline fn folded(error: i8) -> u8 {
  claim unfolded(result) == error by bits

  (u8.wrap(error) <<% 1) ^ u8.wrap(error >> 7)
}

inline fn unfolded(code: u8) -> i8 { i8.wrap((code >> 1) ^ (0 -% (code & 1))) }

// How far a prediction follows the slope. At 4 it's the mean of two neighbors, which suits grain,
// and at 8 it's the plane through all three, which suits a smooth picture.
pub type Lean = i16 where 4 <= it <= 8

pub const leans: [Lean; 3] = [4, 6, 8]

inline fn predicted(lean: Lean, left: u8, above: u8, above_left: u8) -> u8 {
  u8.wrap((lean * i16(left) + from_above(lean, above, above_left)) >> 3)
}

inline fn from_above(lean: Lean, above: u8, above_left: u8) -> i16 {
  lean * i16(above) - (2 * lean - 8) * i16(above_left) + 4
}

// Returns the place in `leans` of the one that best predicts a sample from the middle of a span.
pub simd fn best_lean(row: [u8], above: [u8]) -> Int {
  require row.size == above.size, row.size >= 3

  size = min(row.size - 3, 384)
  start = (row.size - 3 - size) / 2
  (here, over) = (row[start..start + size + 3], above[start..start + size + 3])
  errors = leans.map(lean => {
    var sum = u32(0)
    for i in 0..size {
      sum = sum
        +% u32(folded(residual(here[i + 3], predicted(lean, here[i], over[i + 3], over[i]))))
    }

    sum
  })

  errors.find_min_by(sum => sum) else panic("there are leans")
}

pub fn Errors.add_pixel(edit self, color: Color, guess: Color) {
  green = residual(level(color, 1), level(guess, 1))
  @green.push(folded(green))
  @red.push(folded(residual(level(color, 2), level(guess, 2)) -% green))
  @blue.push(folded(residual(level(color, 0), level(guess, 0)) -% green))
}

// Undoes `add_pixel`, for the errors at an index.
pub fn Errors.pixel(self, at: Int, guess: Color) -> Color {
  green = unfolded(@green[at])
  rgb(
    corrected(level(guess, 2), unfolded(@red[at]) +% green),
    corrected(level(guess, 1), green),
    corrected(level(guess, 0), unfolded(@blue[at]) +% green),
  )
}

pub fn Errors.add_span(edit self, lean: Lean, row: [u8], above: [u8]) {
  require row.size == above.size, row.size % 3 == 0, row.size > 0

  @add_pixel(rgb(row[0], row[1], row[2]), rgb(above[0], above[1], above[2]))
  (start, count) = (@green.size, row.size / 3 - 1)
  @green.grow_by(count, 0)
  @red.grow_by(count, 0)
  @blue.grow_by(count, 0)
  subtract(lean, row, above, edit @green[start..], edit @red[start..], edit @blue[start..])
}

// Spans are worked on in pieces of this many pixels.
const piece = 512

simd fn subtract(
  lean: Lean,
  row: [u8],
  above: [u8],
  edit green: [u8],
  edit red: [u8],
  edit blue: [u8],
) {
  require row.size == 3 * green.size + 3, above.size == row.size
  require red.size == green.size, blue.size == green.size

  var errors = [i8(0); 3 * piece]
  for start in 0..green.size by piece {
    count = min(green.size - start, piece)
    (here, over) =
      (row[3 * start..3 * (start + count + 1)], above[3 * start..3 * (start + count + 1)])
    for i in 0..3 * count {
      errors[i] = residual(here[i + 3], predicted(lean, here[i], over[i + 3], over[i]))
    }

    for x in 0..count {
      green[start + x] = folded(errors[3 * x + 1])
      red[start + x] = folded(errors[3 * x] -% errors[3 * x + 1])
      blue[start + x] = folded(errors[3 * x + 2] -% errors[3 * x + 1])
    }
  }
}

// Undoes `add_span`, for the errors from an index on. `row` starts as the row above.
pub simd fn Errors.restore_span(self, lean: Lean, at: Size, edit row: [u8]) {
  require row.size % 3 == 0, row.size > 0, at + row.size / 3 <= @green.size
  proved require @red.size == @green.size and @blue.size == @green.size
  claim never panics

  first = @pixel(at, rgb(row[0], row[1], row[2]))
  var red = level(first, 2), green = level(first, 1), blue = level(first, 0)
  var errors = [i8(0); 3 * piece], ahead = [i16(0); 3 * piece]
  for start in 0..row.size / 3 - 1 by piece {
    count = min(row.size / 3 - 1 - start, piece)
    (from, to) = (at + 1 + start, at + 1 + start + count)
    (greens, reds, blues) = (@green[from..to], @red[from..to], @blue[from..to])
    for x in 0..count {
      errors[3 * x] = unfolded(reds[x]) +% unfolded(greens[x])
      errors[3 * x + 1] = unfolded(greens[x])
      errors[3 * x + 2] = unfolded(blues[x]) +% unfolded(greens[x])
    }

    // Each pixel is stored a step late, so that the next piece still finds the one above it.
    edit pixels = row[3 * start..3 * (start + count + 1)]
    for i in 0..3 * count {
      ahead[i] = from_above(lean, pixels[i + 3], pixels[i]) + 8 * i16(errors[i])
    }

    for x in 0..count {
      (pixels[3 * x], pixels[3 * x + 1], pixels[3 * x + 2]) = (red, green, blue)
      red = u8.wrap((lean * Int(red) + ahead[3 * x]) >> 3)
      green = u8.wrap((lean * Int(green) + ahead[3 * x + 1]) >> 3)
      blue = u8.wrap((lean * Int(blue) + ahead[3 * x + 2]) >> 3)
    }
  }

  row[row.size - 3..].copy_from([red, green, blue])
}
