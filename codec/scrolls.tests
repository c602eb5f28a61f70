import random
import ./sketch { Sketch }

// Noise that's seen through a grid, from this far to the right and down.
fn view(from: Shift) -> Sketch {
  Sketch.of(96, List.filled_by(96 * 96, i => {
    (x, y) = (i % 96, i / 96)
    if x % 20 == 0 or y % 17 == 0 {
      0
    } else {
      u32(random.new(1000 * (y + from.y) + x + from.x).below(1 << 24))
    }
  }))
}

fn middle_guesses(now: Sketch, last: Sketch) -> List<Shift> {
  var shifts = List<Shift>()
  find(now.picture(), last.picture()).add_guesses((1, 2), (1, 2), edit shifts)
  shifts
}

test "a scroll is told in each direction, under a grid that stays" {
  distance = each(-32, -1, 5, 32)
  shift = each(Shift { x: distance }, Shift { y: distance })
  expect middle_guesses(view(shift), view(Shift {})) == [shift]
}

test "there's no guess for a tile that stayed, or for one that's new" {
  expect middle_guesses(view(each(Shift {}, Shift { y: 500 })), view(Shift {})).is_empty()
}

fn bars(from: Int) -> Sketch {
  Sketch.of(96, List.filled_by(96 * 96, i => u32((i % 96 + from) / 30)))
}

test "a small scroll of wide bars is told, either way" {
  x = each(-3, 3)
  expect middle_guesses(bars(10 + x), bars(10)) == [Shift { x }]
}
