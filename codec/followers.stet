// Cells that scrolled aren't coded, since moves take their pixels. Both ends still put them in the
// layout, at their new places, or else the screens that follow would pay to find them again.
import ./dictionary { Dictionary }
import ./geometry { Rect }
import ./layout { Placement, are_within }
import ./moves { Move, Shift, are_inside, still }
import ./picture { Picture }
import ./strips { Strips }

// Each one takes a pass over the last screen's cells, so a strip follows only its first few shifts.
// This is part of the format.
const max_shifts = 32

// Adds to a strip's placements those of the last screen that have their pixels at one of its
// shifts, near the moves that have it. The dictionary still has the last screen's layout.
pub fn add(
  edit placements: List<Placement>,
  picture: Picture,
  moves: [Move],
  dictionary: Dictionary,
) {
  panes = panes_of(moves)
  if panes.is_empty() { return }
  var corners = Set.of(placements.map(placement => (placement.left, placement.top)))
  cut = Strips { width: picture.width, height: picture.height }
  for pane in panes {
    cut.each_touched(pane.source(), number => {
      for earlier in dictionary.layout.strip(number) {
        patch = dictionary.renditions.patch(earlier.rendition)
        (left, top) = (earlier.left - pane.shift.x, earlier.top - pane.shift.y)
        box = Rect { left, top, right: left + patch.width, bottom: top + patch.height }
        if box.overlaps(pane.box)
            and picture.screen().contains(box)
            and patch.has_same_pixels(picture.patch(box))
            and corners.add((u16(left), u16(top))) {
          placements.push(Placement.of(box, earlier.rendition))
        }
      }
    })
  }
}

// Returns a move for each shift but `still`, whose box is around all those that have it.
fn panes_of(moves: [Move]) -> List<Move> {
  var panes = List<Move>()
  for move in moves {
    if panes.find_where(pane => pane.shift == move.shift) is some(i) {
      panes[i].box = panes[i].box.around(move.box)
    } else if move.shift != still and panes.size < max_shifts {
      panes.push(move)
    }
  }

  panes
}
