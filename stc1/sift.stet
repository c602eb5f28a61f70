// Returns to the canvas the cells that aren't worth a mask, before any time is spent on them.
import ../codec/blend { Colors }
import ../codec/color { Color, distance, hash_pixels }
import ./canvas { Canvas }
import ./dictionary { Dictionary }
import ./finder { Cell, Cells }

// A cell that repeats another is quick to pack, but an unfamiliar one takes ten times as long. So a
// screen has an allowance for those, in pixels, which keeps even random marks to under a second.
// It's enough for a 4K screen on which every number has colors of its own.
pub fn allowance_for(canvas: Canvas) -> Int { canvas.budgeted_area() / 2 }

const effort_per_cell = 24

// Keeps a cell if it's already in the dictionary. While the allowance lasts, it also keeps one that
// looks like text, or that appears more than once, as an icon or text with colored fringes would.
pub fn sift(edit found: Cells, dictionary: Dictionary, edit canvas: Canvas, allowance: Int) {
  // Cells whose pixels have the same hash are taken to be copies. A mistake only costs bytes.
  var by_hash = Map<u32, Int>(), copies = List<Int>()
  groups = found.list.map(cell => {
    group = by_hash.get_or_insert(hash_pixels(found.pixels_of(cell)), copies.size)
    if group == copies.size { copies.push(0) }
    copies[group] += 1
    copy group
  })

  var is_kept = List<Bool>(), left = allowance, kept = 0
  for i, group in groups {
    cell = Cell { ..found.list[i], is_repeated: copies[group] > 1 }
    pixels = found.pixels_of(cell)
    if group == is_kept.size {
      is_known = dictionary.renditions.key_of(pixels, _ => true) is not none
      is_kept.push(is_known or spend_on(cell, pixels, edit left))
    }

    if is_kept[group] {
      found.list[kept] = cell
      kept += 1
    } else {
      canvas.put_back(cell.box, cell.colors.background, pixels)
    }
  }

  found.list.truncate(kept)
}

// Returns whether an unfamiliar cell is worth keeping, and if so takes its effort from the
// allowance.
fn spend_on(cell: Cell, pixels: [Color], edit allowance: Int) -> Bool {
  if allowance <= 0 { return false }
  is_text = is_blend(cell.colors, pixels)
  if not is_text and not cell.is_repeated { return false }

  // Large corrections take about twice as long as the mask does.
  allowance -= effort_per_cell + pixels.size * if is_text { 1 } else { 3 }
  true
}

// Whether each pixel is close to some mix of the two colors.
fn is_blend(colors: Colors, pixels: [Color]) -> Bool {
  pixels.all(pixel => {
    pixel == colors.background
      or distance(colors.blend(colors.nearest_coverage(pixel)), pixel) <= 12
  })
}
