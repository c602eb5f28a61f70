// Where the renditions were on the last screen, strip by strip. Most are still there on the next.
import ./geometry { Rect }
import ./picture { Patch }

pub data Placement { left: u16 = 0, top: u16 = 0, rendition: u32 = 0 }

pub inline fn Placement.of(box: Rect, rendition: Int) -> Placement {
  Placement { left: u16(box.left), top: u16(box.top), rendition: u32(rendition) }
}

// `patch` is its rendition's.
pub inline fn Placement.box(self, patch: Patch) -> Rect {
  Rect { left: @left, top: @top, right: Int(@left) + patch.width, bottom: Int(@top) + patch.height }
}

// Whether each is of one of the first `count` renditions.
pub spec fn are_within(placements: [Placement], count: Int) -> Bool {
  every placement in placements { placement.rendition < count }
}

const placement_bytes = 8

// There's room for a strip for each this many placements.
const typical_count = 32

// `ends` has where each strip's placements end.
pub type Layout { placements: List<Placement>, ends: List<u32>, strip_count: Size = 0 }
  claim @strip_count <= @ends.size and @placements.size < 1 << 32
  claim every number in 0..@strip_count {
    (if number == 0 { 0 } else { @ends[number - 1] }) <= @ends[number] <= @placements.size
  }

// Whether they have the same placements and room. What's left from earlier screens doesn't count.
pub spec fn Layout.agrees_with(self, other: Layout) -> Bool {
  @has_size_of(other)
    and @strip_count == other.strip_count
    and @ends[..@strip_count] == other.ends[..@strip_count]
    and every number in 0..@strip_count { @strip(number) == other.strip(number) }
}

pub spec fn Layout.has_size_of(self, other: Layout) -> Bool {
  @placements.size == other.placements.size and @ends.size == other.ends.size
}

// Whether it has each of these strips' placements, as far as there's room for them.
pub spec fn Layout.holds(self, strips: [[Placement]]) -> Bool {
  @strip_count == min(strips.size, @ends.size) and every number in 0..@strip_count {
    @ends[number] == min(strips[..=number].sum(strip => strip.size), @placements.size)
      and @strip(number) == strips[number].first_items(@placements.size - @start_of(number))
  }
}

pub spec fn Layout.is_within(self, rendition_count: Int) -> Bool {
  every number in 0..@strip_count { are_within(@strip(number), rendition_count) }
}

pub fn Layout.new(memory: Size) -> Layout {
  require memory < 1 << 32
  claim result.memory() <= memory

  capacity = memory / (4 + typical_count * placement_bytes)
  Layout {
    placements: List.filled(capacity * typical_count, Placement {}),
    ends: List.filled(capacity, u32(0)),
  }
}

// The bytes that its lists take.
pub spec fn Layout.memory(self) -> Int { placement_bytes * @placements.size + 4 * @ends.size }

pub fn Layout.capacity(self) -> Size { @placements.size }

pub fn Layout.clear(edit self) {
  claim @has_size_of(old self) and @strip_count == 0

  @strip_count = 0
}

// Keeps as many of the next strip's placements as there's room for.
pub fn Layout.add_strip(edit self, placements: [Placement]) {
  spec before = old self
  claim @has_size_of(before)
  claim never allocates
  claim every number in 0..before.strip_count { @strip(number) == before.strip(number) }
  claim @ends[..before.strip_count] == before.ends[..before.strip_count]
  claim @strip_count == min(before.strip_count + 1, @ends.size)
  claim if before.strip_count < @ends.size {
    spec start = before.start_of(before.strip_count)
    @strip(before.strip_count) == placements.first_items(@placements.size - start)
      and @ends[before.strip_count] == min(start + placements.size, @placements.size)
  }

  if @strip_count >= @ends.size { return }
  start = @start_of(@strip_count)
  kept = placements.first_items(@placements.size - start)
  @placements[start..start + kept.size].copy_from(kept)
  @ends[@strip_count] = u32(start + kept.size)
  @strip_count += 1
}

pub fn Layout.strip(self, number: Size) -> [Placement] {
  if number < @strip_count { @placements[@start_of(number)..@ends[number]] } else { [] }
}

fn Layout.start_of(self, number: Size) -> Size {
  require number <= @strip_count

  if number == 0 { 0 } else { @ends[number - 1] }
}
