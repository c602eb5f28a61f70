// Where the renditions were on the last screen, strip by strip. Most are still there on the next.
import ./geometry { Rect }
import ./picture { Patch }

pub data Placement { left: u16 = 0, top: u16 = 0, rendition: u32 = 0 }

pub inline fn Placement.of(box: Rect, rendition: Int) -> Placement {
  Placement { left: u16(box.left), top: u16(box.top), rendition: u32(rendition) }
}

// `patch` is its rendition's.
pub inline fn Placement.box(self, patch: Patch) -> Rect {
  Rect { left: @left, top: @top, right: Int(@left) + patch.width, bottom: Int(@top) + patch.height }
}

const placement_bytes = 8

// There's room for a strip for each this many placements.
const typical_count = 32

// `ends` has where each strip's placements end.
pub type Layout { placements: List<Placement>, ends: List<u32>, strip_count: Size = 0 }

pub fn Layout.new(memory: Size) -> Layout {
  claim result.memory() <= memory

  capacity = memory / (4 + typical_count * placement_bytes)
  Layout {
    placements: List.filled(capacity * typical_count, Placement {}),
    ends: List.filled(capacity, u32(0)),
  }
}

// The bytes that its lists take.
pub spec fn Layout.memory(self) -> Int { placement_bytes * @placements.size + 4 * @ends.size }

pub fn Layout.clear(edit self) {
  claim @memory() == (old self).memory()

  @strip_count = 0
}

// Keeps as many of the next strip's placements as there's room for.
pub fn Layout.add_strip(edit self, placements: [Placement]) {
  claim @memory() == (old self).memory()
  claim never allocates

  if @strip_count >= @ends.size { return }
  start = @start_of(@strip_count)
  kept = placements.first_items(@placements.size - start)
  @placements[start..start + kept.size].copy_from(kept)
  @ends[@strip_count] = u32(start + kept.size)
  @strip_count += 1
}

pub fn Layout.strip(self, number: Size) -> [Placement] {
  if number < @strip_count { @placements[@start_of(number)..@ends[number]] } else { [] }
}

fn Layout.start_of(self, number: Size) -> Size {
  if number == 0 { 0 } else { @ends[number - 1] }
}
