// Made-up characters of eight strokes. Like Chinese ones, they all fill the same square, and are
// heaviest near its middle.
import random
import ../smoothtext { Screen }
import ./drawing { blank, paint }

pub fn draw_ideographs(count: Int, side: Int, background: u32, ink: u32) -> Screen {
  var screen = blank(50 * (side + 3) + 8, count.ceil_div(50) * (side + 6), background)
  var rng = random.new(1)
  for number in 0..count {
    (left, top) = (4 + number % 50 * (side + 3), 3 + number / 50 * (side + 6))
    for i, coverage in any_ideograph(edit rng, side) {
      paint(edit screen, left + i % side, top + i / side, ink, coverage, :twice)
    }
  }

  screen
}

// Returns a mask. Its strokes go across and down by turns, and the first two go all the way.
pub fn any_ideograph(edit rng: random.Rng, side: Int) -> List<u8> {
  var mask = List.filled(side * side, u8(0))
  for stroke in 0..8 {
    (along, across) = if stroke % 2 == 0 { (1, side) } else { (side, 1) }
    (line, share) = (rng.below(side - 1), rng.between(32, 223))
    (from, to) = if stroke < 2 {
      (0, side)
    } else {
      (rng.below(side / 2), side - rng.below(side / 2))
    }

    for i in from..to {
      for k, coverage in [share, 255 - share] {
        edit pixel = mask[i * along + (line + k) * across]
        pixel = u8(min(coverage + pixel, 255))
      }
    }
  }

  mask
}
