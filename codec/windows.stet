// Says which of the boxes that have stayed in a strip get special treatment. This only makes
// choices. There are two questions, whose thresholds differ because a wrong answer risks more for
// one than for the other.
//
// - Is the box a *window*? One is taken whenever that pays on this screen, since there may never be
//   a need to learn it. If its characters do change, later screens pay for not knowing them. So it
//   has to be large, or to cost a lot. The planner looks for the large ones before any other box.
// - Is it left *unsearched*? That's asked only of boxes that the strip is being packed with, whose
//   pixels won't be coded either way. So half the size is enough, and it needn't be a window.
import ./cover { Cover }
import ./geometry { Rect }
import ./moves { Move, still }

// A box has to be at least one part in this many of its strip.
const window_share = 8
const unsearched_share = 16

// A smaller window has to cost this many bytes, which is about 200 familiar characters.
const window_cost = 400

pub inline fn is_large(box: Rect, strip: Rect) -> Bool { window_share * box.area() >= strip.area() }

// `cost` has a bit for about each byte that the strip takes without moves.
pub inline fn is_window(move: Move, strip: Rect, cost: Cover, may_be_small: Bool) -> Bool {
  move.shift == still
    and (is_large(move.box, strip) or (may_be_small and cost.count(move.box) >= window_cost))
}

// A character that changed may have the same top rows as before, and has to be found from its top.
const searched_rows = 16

// Returns the boxes that aren't searched for characters. Otherwise their text could run into that
// beside them, and spoil its outlines or use up the finder's effort.
pub fn unsearched(moves: [Move], strip: Rect) -> List<Rect> {
  moves
    .filter(move => move.shift == still and unsearched_share * move.box.area() >= strip.area())
    .map(move => {
      margin = if move.box.bottom < strip.bottom { searched_rows } else { 0 }
      Rect { ..move.box, bottom: move.box.bottom - margin }
    })
    .filter(box => box.top < box.bottom)
}
