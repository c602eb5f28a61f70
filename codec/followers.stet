// Cells that scrolled aren't coded, since moves take their pixels. Both ends still put them in the
// layout, at their new places, or else the screens that follow would pay to find them again.
import ./dictionary { Dictionary }
import ./geometry { Rect }
import ./layout { Placement, are_within }
import ./moves { Move, Shift, are_inside, still }
import ./picture { Picture }
import ./strips { Strips, pixels_per_cell }

// These keep a small input from taking hours or much memory, and are part of the format. A strip
// follows only its first few shifts, and compares only so many times its own pixels.
const max_shifts = 32
const max_passes = 16

// Adds to a strip's placements those of the last screen that have their pixels at one of its
// shifts, near the moves that have it. The dictionary still has the last screen's layout.
pub fn add(
  edit placements: List<Placement>,
  picture: Picture,
  strip: Rect,
  moves: [Move],
  dictionary: Dictionary,
) {
  claim terminates
  claim if dictionary.is_sound() and are_within(old placements, dictionary.renditions.size) {
    are_within(placements, dictionary.renditions.size)
  }

  panes = panes_of(moves)
  if panes.is_empty() { return }
  var corners = Set.of(placements.map(placement => (placement.left, placement.top)))
  var area_left = max_passes * strip.area()
  cut = Strips { width: picture.width, height: picture.height }
  for pane in panes {
    // A cell that crosses between two strips may have been found in only one of them.
    source = pane.source()
    (from, to) = (max(source.top - 1, 0), min(source.bottom + 1, picture.height))
    cut.each_touched(Rect { ..source, top: from, bottom: to }, number => {
      for earlier in dictionary.layout.strip(number) {
        if area_left < 0 or placements.size > strip.area() / pixels_per_cell { return }
        patch = dictionary.renditions.patch(earlier.rendition)
        (left, top) = (earlier.left - pane.shift.x, earlier.top - pane.shift.y)
        box = Rect { left, top, right: left + patch.width, bottom: top + patch.height }
        if not box.overlaps(pane.box) or not picture.screen().contains(box) { continue }
        area_left -= box.area()
        if patch.has_same_pixels(picture.patch(box)) and corners.add((u16(left), u16(top))) {
          placements.push(Placement.of(box, earlier.rendition))
        }
      }
    })
  }
}

// Returns a move for each shift but `still`, whose box is around all those that have it.
fn panes_of(moves: [Move]) -> List<Move> {
  claim every strip: Rect, screen: Rect {
    if are_inside(moves, strip, screen) { are_inside(result, strip, screen) }
  }

  var panes = List<Move>()
  for move in moves {
    if panes.find_where(pane => pane.shift == move.shift) is some(i) {
      panes[i].box = panes[i].box.around(move.box)
    } else if move.shift != still and panes.size < max_shifts {
      panes.push(move)
    }
  }

  panes
}
