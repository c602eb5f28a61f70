// Where the renditions were on the last screen, strip by strip. Most are still there on the next.
import ./geometry { Rect }
import ./picture { Patch }

pub data Placement { left: u16 = 0, top: u16 = 0, rendition: u32 = 0 }

pub inline fn Placement.of(box: Rect, rendition: Int) -> Placement {
  Placement { left: u16(box.left), top: u16(box.top), rendition: u32(rendition) }
}

// `patch` is its rendition's.
pub inline fn Placement.box(self, patch: Patch) -> Rect {
  Rect { left: @left, top: @top, right: Int(@left) + patch.width, bottom: Int(@top) + patch.height }
}

// Returns the placements' indexes in order of their top rows. Any that start outside the strip
// count as being in its nearest row.
pub fn order_by_top(placements: [Placement], strip: Rect) -> List<u32> {
  require 0 <= strip.top < strip.bottom <= 65_535

  var starts = List.filled(strip.height() + 1, u32(0)), order = List.filled(placements.size, u32(0))
  for placement in placements { starts[placement.row_in(strip) + 1] += 1 }
  for row in 1..starts.size { starts[row] += starts[row - 1] }
  for i, placement in placements {
    edit start = starts[placement.row_in(strip)]
    order[start] = u32(i)
    start += 1
  }

  order
}

inline fn Placement.row_in(self, strip: Rect) -> Int {
  Int(@top).clamp(strip.top, strip.bottom - 1) - strip.top
}

const placement_bytes = 8

// There's room for a strip for each this many placements.
const typical_count = 32

// `ends` has where each strip's placements end.
pub type Layout { placements: List<Placement>, ends: List<u32>, strip_count: Size = 0 }

pub fn Layout.new(memory: Size) -> Layout {
  claim result.memory() <= memory

  capacity = memory / (4 + typical_count * placement_bytes)
  Layout {
    placements: List.filled(capacity * typical_count, Placement {}),
    ends: List.filled(capacity, u32(0)),
  }
}

// The bytes that its lists take.
pub spec fn Layout.memory(self) -> Int { placement_bytes * @placements.size + 4 * @ends.size }

pub fn Layout.clear(edit self) {
  claim @memory() == (old self).memory()

  @strip_count = 0
}

// Keeps as many of the next strip's placements as there's room for.
pub fn Layout.add_strip(edit self, placements: [Placement]) {
  claim @memory() == (old self).memory()
  claim never allocates

  if @strip_count >= @ends.size { return }
  start = @start_of(@strip_count)
  kept = placements.first_items(@placements.size - start)
  @placements[start..start + kept.size].copy_from(kept)
  @ends[@strip_count] = u32(start + kept.size)
  @strip_count += 1
}

pub fn Layout.strip(self, number: Size) -> [Placement] {
  if number < @strip_count { @placements[@start_of(number)..@ends[number]] } else { [] }
}

fn Layout.start_of(self, number: Size) -> Size {
  if number == 0 { 0 } else { @ends[number - 1] }
}
