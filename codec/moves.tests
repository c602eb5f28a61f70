import random
import ./sketch { sketch }

// At this width, a strip has 16 rows.
const cut = Strips { width: 40_000, height: 20 }

fn written(first: [Move], second: [Move] = []) -> List<u8> {
  write([(cut.strip(0), first), (cut.strip(1), second)])
}

fn move_of(left: Int, top: Int, right: Int, bottom: Int, shift: Shift = still) -> Move {
  Move { box: Rect { left, top, right, bottom }, shift }
}

// They lie side by side, and often reach the strip's edges.
fn any_moves(strip: Rect, edit rng: random.Rng) -> List<Move> {
  var moves = List<Move>(), left = rng.below(2)
  while left < strip.right and rng.chance(0.9) {
    right = min(left + rng.between(1, 1 << rng.below(17)), strip.right)
    top = rng.between(strip.top, strip.bottom - 1)
    bottom = rng.between(top + 1, strip.bottom)
    shift = [
      still,
      Shift { x: -left },
      Shift { x: cut.width - right, y: cut.height - bottom },
      Shift { y: -top },
    ][rng.below(4)]
    moves.push(move_of(left, top, right, bottom, shift))
    left = right + rng.below(2)
  }

  moves.sorted_by(move => move.box.top)
}

test "any moves are read back" (seed: u32) {
  var rng = random.new(seed)
  all = List.filled_by(2, number => any_moves(cut.strip(number), edit rng))
  expect read(written(all[0], all[1]), cut) == all
}

test "a move that leaves its strip, or comes from off the screen, is refused" {
  move = each(
    move_of(0, 10, 5, 17),
    move_of(39_999, 0, 40_001, 1),
    move_of(3, 0, 5, 5, Shift { x: -4 }),
    move_of(3, 0, 5, 5, Shift { x: 39_996 }),
    move_of(0, 2, 5, 5, Shift { y: -3 }),
    move_of(0, 2, 5, 5, Shift { y: 16 }),
  )
  expect read(written([move]), cut) is none
}

test "more moves or more pixels than a strip has room for are refused" {
  dots = List.filled_by(5002, x => move_of(x, 16, x + 1, 17))
  expect read(written([], dots[..5001]), cut) is not none and read(written([], dots), cut) is none
  expect read(written([move_of(0, 0, 40_000, 16), move_of(0, 1, 1, 2)]), cut) is none
}

test "moves are drawn from where they were" {
  last = sketch(["1234", "5678", "9abc"])
  var rgb = sketch(["....", "...."]).rgb
  moves = [
    move_of(0, 1, 2, 3, Shift { y: -1 }),
    move_of(2, 1, 3, 2, Shift { x: 1 }),
    move_of(3, 2, 4, 3),
  ]
  draw(moves, last.picture(), Rect { left: 0, top: 1, right: 4, bottom: 3 }, edit rgb)
  expect rgb == sketch(["128.", "56.c"]).rgb
}
