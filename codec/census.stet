// Lists the cells that the strips have left for the lessons, and measures them.
import ./dictionary { Dictionary, room_for }
import ./finder { Cell }
import ./strip_packer { PackedStrip }
import ./strips { Strips }

// A cell that crosses from one strip to another is usually found in both, and is listed once.
pub fn lesson_cells(strips: Strips, packed: [PackedStrip]) -> List<Cell> {
  var found = List<Cell>(), crossing = Set<(Int, Int, Int, Int)>()
  found.reserve_exact(packed.sum(strip => strip.for_lessons.size))
  for number, one in packed {
    strip = strips.strip(number)
    for cell in one.for_lessons {
      box = cell.box
      if strip.contains(box) or crossing.add((box.left, box.top, box.right, box.bottom)) {
        found.push(cell)
      }
    }
  }

  found
}

// Few screens need the cells' hashes counted, so that's done when it's first asked.
pub fn has_copies(cell: Cell, found: [Cell], edit copies: Map<u32, Int>) -> Bool {
  if copies.is_empty() {
    for other in found { copies.increment(other.hash) }
  }

  copies.get(cell.hash) != 1
}

// Returns the area of the different unfamiliar cells, and that of the copies of those that the
// dictionary has no room for.
pub fn unfamiliar_areas(found: [Cell], dictionary: Dictionary) -> (Int, Int) {
  var room = dictionary.room(), is_remembered = Map<u32, Bool>(), firsts = 0, slow_copies = 0
  for cell in found {
    if cell.rendition is not none { continue }
    if is_remembered.get(cell.hash) is some(is_quick) {
      if not is_quick { slow_copies += cell.box.area() }
    } else {
      room -= room_for(cell.box.area())
      is_remembered[cell.hash] = room >= 0
      firsts += cell.box.area()
    }
  }

  (firsts, slow_copies)
}

// The area of the different renditions among the cells.
pub fn familiar_area(found: [Cell]) -> Int {
  var seen = Set<Int>(), area = 0
  for cell in found {
    if cell.rendition is some(number) and seen.add(number) { area += cell.box.area() }
  }

  area
}
