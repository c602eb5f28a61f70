// The masks that have been learned, numbered from 0 and hashed by their shapes.
import ./blend { Coverage }
import ./chains { Chains }
import ./shape { Shape }

// `start` is where its coverage begins.
data Entry { start: u32 = 0, width: u16 = 0, height: u16 = 0 }

const entry_bytes = 8

// There's an entry for each this many bytes of coverage.
const typical_area = 80

pub data Mask { width: Int, height: Int, coverage: [Coverage] }

pub type MaskTable {
  pub readonly size: Size = 0,
  entries: List<Entry>,
  by_shape: Chains,
  coverage: List<Coverage>,
  coverage_used: Size = 0,
}

pub fn MaskTable.new(memory: Size) -> MaskTable {
  claim result.memory() <= memory

  capacity = memory / (entry_bytes + chains.bytes_per_entry + typical_area)
  MaskTable {
    entries: List.filled(capacity, Entry {}),
    by_shape: Chains.new(capacity),
    coverage: List.filled(capacity * typical_area, u8(0)),
  }
}

// The bytes that its lists take.
pub spec fn MaskTable.memory(self) -> Int {
  entry_bytes * @entries.size + @by_shape.memory() + @coverage.size
}

pub fn MaskTable.has_room(self, area: Int) -> Bool {
  @size < @entries.size and 0 < area <= @coverage.size - @coverage_used
}

pub fn MaskTable.is_half_full(self) -> Bool {
  2 * @size > @entries.size or 2 * @coverage_used > @coverage.size
}

// Returns the new mask's number.
pub fn MaskTable.learn(edit self, mask: Mask) -> Size {
  require @has_room(mask.coverage.size), mask.coverage.size == mask.width * mask.height
  claim never allocates
  claim @memory() == (old self).memory()

  (number, start) = (@size, @coverage_used)
  @size += 1
  @coverage_used += mask.coverage.size
  @coverage[start..@coverage_used].copy_from(mask.coverage)
  @entries[number] = Entry { start: u32(start), width: u16(mask.width), height: u16(mask.height) }
  @by_shape.add(mask.key(), number)
  number
}

fn Mask.key(self) -> u32 { Shape.of(@width, @height, i => @coverage[i]).key() }

// Forgets all but the first `count` masks.
pub fn MaskTable.truncate(edit self, count: Size) {
  claim @memory() == (old self).memory()

  if count >= @size { return }
  (@size, @coverage_used) = (count, @entries[count].start)
  @by_shape.clear()
  for number in 0..count { @by_shape.add(@get(number).key(), number) }
}

pub inline fn MaskTable.get(self, number: Int) -> Mask {
  require 0 <= number < @size

  Entry { start, width, height } = @entries[number]
  Mask { width, height, coverage: @coverage[start..Int(start) + Int(width) * height] }
}

// Visits the numbers of masks that have this size and may have nearly this center.
pub inline fn MaskTable.each_near(self, shape: Shape, visit: fn(Int)) {
  for key in shape.nearby_keys() {
    _ = @by_shape.find(key, number => {
      entry = @entries[number]
      if entry.width == shape.width and entry.height == shape.height { visit(number) }
      false
    })
  }
}
