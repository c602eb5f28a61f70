// The masks that have been learned, numbered from 0 and hashed by their shapes.
import ./blend { Coverage }
import ./chains { Chains }
import ./picture { CellHeight, CellWidth, max_height, max_width }
import ./shape { Shape, deepest }

// `start` is where its coverage begins.
data Entry { start: u32 = 0, width: u16 = 0, height: u16 = 0 }

const entry_bytes = 8

// There's an entry for each this many bytes of coverage.
pub const typical_area = 80

pub data Mask { width: CellWidth, height: CellHeight, coverage: [Coverage] }

pub type MaskTable {
  pub readonly size: Size = 0,
  entries: List<Entry>,
  by_shape: Chains,
  coverage: List<Coverage>,
  coverage_used: Size = 0,
}
  claim @size <= @entries.size and @entries.size == @by_shape.capacity()
  claim @coverage_used <= @coverage.size < 1 << 32
  claim if @size == 0 { @coverage_used == 0 } else { @entries[0].start == 0 }
  claim every number in 0..@size { @entries[number].end() <= @coverage_used }
  claim every number in 0..@size {
    0 < @entries[number].width <= max_width and 0 < @entries[number].height <= max_height
  }
  claim every later in 0..@size {
    every number in 0..later { @entries[number].end() <= @entries[later].start }
  }

spec fn Entry.end(self) -> Int { @start + Int(@width) * @height }

// Whether it has the first `count` masks of another table of the same size, in the same places.
pub spec fn MaskTable.starts_as(self, other: MaskTable, count: Int) -> Bool {
  @entries.size == other.entries.size
    and @coverage.size == other.coverage.size
    and 0 <= count <= min(@size, other.size)
    and @used_by(count) == other.used_by(count)
    and @entries[..count] == other.entries[..count]
    and @coverage[..@used_by(count)] == other.coverage[..@used_by(count)]
}

spec fn MaskTable.used_by(self, count: Int) -> Int {
  if 0 <= count < @size { @entries[count].start } else { @coverage_used }
}

// Whether they have the same masks and room. What's left of forgotten ones doesn't count.
pub spec fn MaskTable.agrees_with(self, other: MaskTable) -> Bool {
  @size == other.size and @starts_as(other, @size)
}

pub fn MaskTable.new(memory: Size) -> MaskTable {
  require memory < 1 << 32
  claim result.memory() <= memory

  capacity = memory / (entry_bytes + chains.bytes_per_entry + typical_area)
  MaskTable {
    entries: List.filled(capacity, Entry {}),
    by_shape: Chains.new(capacity),
    coverage: List.filled(capacity * typical_area, u8(0)),
  }
}

// The bytes that its lists take.
pub spec fn MaskTable.memory(self) -> Int {
  entry_bytes * @entries.size + @by_shape.memory() + @coverage.size
}

pub spec fn MaskTable.has_size(self, number: Int, width: Int, height: Int) -> Bool {
  0 <= number < @size and @entries[number].width == width and @entries[number].height == height
}

pub fn MaskTable.has_room(self, area: Int) -> Bool {
  @size < @entries.size and 0 < area <= @coverage.size - @coverage_used
}

// In pixels, with each entry that's left counted as a typical one.
pub fn MaskTable.room(self) -> Int {
  min(typical_area * (@entries.size - @size), @coverage.size - @coverage_used)
}

pub fn MaskTable.is_half_full(self) -> Bool {
  2 * @size > @entries.size or 2 * @coverage_used > @coverage.size
}

// Returns the new mask's number.
pub fn MaskTable.learn(edit self, mask: Mask) -> Size {
  require @has_room(mask.coverage.size), mask.coverage.size == mask.width * mask.height
  claim never allocates
  claim @memory() == (old self).memory()
  claim result == old @size and @size == result + 1 and @starts_as(old self, result)
  claim @coverage_used == old @coverage_used + mask.coverage.size
  claim @coverage[old @coverage_used..@coverage_used] == mask.coverage
  claim @get(result) == mask

  (number, start) = (@size, @coverage_used)
  @size += 1
  @coverage_used += mask.coverage.size
  @coverage[start..@coverage_used].copy_from(mask.coverage)
  @entries[number] = Entry { start: u32(start), width: u16(mask.width), height: u16(mask.height) }
  @by_shape.add(free_key(@by_shape, mask.shape()), number)
  number
}

fn Mask.shape(self) -> Shape { Shape.of(@width, @height, i => @coverage[i]) }

// A search only goes so far along a chain, so a mask goes in the first of its chains that isn't
// full.
fn free_key(by_shape: Chains, shape: Shape) -> u32 {
  for depth in 0..deepest {
    if by_shape.has_room(shape.key(depth)) { return shape.key(depth) }
  }

  shape.key(deepest)
}

// Forgets all but the first `count` masks.
pub fn MaskTable.truncate(edit self, count: Size) {
  claim @memory() == (old self).memory()
  claim @size == min(count, old @size) and @starts_as(old self, @size)

  if count >= @size { return }
  if count == 0 {
    @by_shape.clear()
  } else {
    for number in reverse count..@size {
      shape = @get(number).shape()
      for depth in 0..=deepest { @by_shape.take_back(shape.key(depth), number) }
    }
  }

  (@size, @coverage_used) = (count, @entries[count].start)
}

pub inline fn MaskTable.get(self, number: Int) -> Mask {
  require 0 <= number < @size

  Entry { start, width, height } = @entries[number]
  Mask { width, height, coverage: @coverage[start..Int(start) + Int(width) * height] }
}

// Visits the numbers of masks that have this size and may have nearly this center.
pub inline fn MaskTable.each_near(self, shape: Shape, visit: fn(Int)) {
  for depth in 0..=deepest {
    keys = shape.nearby_keys(depth)
    for key in keys {
      _ = @by_shape.find(key, number => {
        entry = @entries[number]
        if entry.width == shape.width and entry.height == shape.height { visit(number) }
        false
      })
    }

    if keys.all(key => @by_shape.has_room(key)) { break }
  }
}
