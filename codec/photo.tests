import random
import ./picture { color_at }

// Predicts one pixel at a time.
fn plain_errors(lean: Int, row: [u8], above: [u8]) -> Errors {
  var errors = Errors {}
  errors.add_pixel(color_at(row, 0), color_at(above, 0))
  for x in 1..row.size / 3 {
    guess = List.filled_by(3, channel => {
      i = 3 * x + channel
      u8.wrap(
        (lean * (Int(row[i - 3]) + above[i]) - (2 * lean - 8) * Int(above[i - 3]) + 4).floor_div(8)
      )
    })

    errors.add_pixel(color_at(row, x), color_at(guess, 0))
  }

  errors
}

test "a span has the plain errors, and is restored from them" (seed: u32) {
  var rng = random.new(seed), errors = Errors {}
  size = 3 * [1, 2, 70, piece, piece + 1, piece + 2][rng.below(6)]
  (row, above) = (rng.bytes(size), rng.bytes(size))
  lean = leans[rng.below(3)]
  errors.add_span(lean, row, above)
  expect errors == plain_errors(lean, row, above)

  var restored = copy above
  errors.restore_span(lean, 0, edit restored)
  expect restored == row
}

test "a smooth slope leans all the way, and grain doesn't" {
  var rng = random.new(1)
  slope = List.filled_by(120, i => u8(2 * i))
  expect leans[best_lean(slope.map(shade => shade + 9), slope)] == 8
  grain = rng.bytes(600).map(byte => byte / 16)
  expect leans[best_lean(grain[..300], grain[300..])] == 4
}

test "a gray pixel has an error only in green" (shade: u8, guess: u8) {
  var errors = Errors {}
  errors.add_pixel(rgb(shade, shade, shade), rgb(guess, guess, guess))
  expect errors.red == [0] and errors.blue == [0]
  expect errors.pixel(0, rgb(guess, guess, guess)) == rgb(shade, shade, shade)
}
