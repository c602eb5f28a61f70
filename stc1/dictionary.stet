// The masks that have been learned, numbered from 0 and hashed by their shapes, and how they've
// come out in particular colors.
//
// All of its memory is set aside when it's made. When that's used up it forgets every mask, and
// learns again those that are still on the screen.
import ../codec/blend { Coverage }
import ../codec/chains { Chains }
import ../codec/color { Color }
import ../codec/geometry { Side }
import ../codec/shape { Shape }
import ./renditions { Key, Renditions }

// The format stores the limit in 32 bits.
pub type MemoryLimit = Int where 0 <= it <= 0xffff_ffff

// `start` is where its coverage begins.
data Entry { start: u32 = 0, width: u16 = 0, height: u16 = 0 }

const entry_bytes = 8

// There's an entry for each this many bytes of coverage.
const typical_area = 80

pub data Mask { width: Side, height: Side, coverage: [Coverage] }

pub type Dictionary {
  pub readonly limit: MemoryLimit,
  pub readonly size: Size = 0,
  entries: List<Entry>,
  by_shape: Chains,
  coverage: List<Coverage>,
  coverage_used: Size = 0,
  pub readonly renditions: Renditions,
}
  claim @memory() <= @limit
  claim @size <= @entries.size and @entries.size == @by_shape.capacity()
  claim @coverage_used <= @coverage.size and @coverage.size == typical_area * @entries.size
  claim every entry in @entries[..@size] {
    entry.start + Int(entry.width) * entry.height <= @coverage.size
  }
  claim every number in 0..@renditions.size {
    @has_mask(@renditions.key_at(number).mask, @renditions.area_at(number))
  }

pub spec fn Dictionary.has_mask(self, number: Int, area: Int) -> Bool {
  0 <= number < min(@size, @entries.size)
    and Int(@entries[number].width) * @entries[number].height == area
}

pub fn Dictionary.new(limit: MemoryLimit) -> Dictionary {
  claim result.limit == limit

  // A mask is a quarter the size of a rendition, but forgetting one costs more.
  for_masks = usable(limit) / 4
  capacity = for_masks / (entry_bytes + chains.bytes_per_entry + typical_area)
  Dictionary {
    limit,
    entries: List.filled(capacity, Entry {}),
    by_shape: Chains.new(capacity),
    coverage: List.filled(capacity * typical_area, u8(0)),
    renditions: Renditions.new(usable(limit) - for_masks),
  }
}

// The allocator rounds each list up, by as much as a quarter or a page, so that's left unspent.
fn usable(limit: MemoryLimit) -> Size { max(limit - min(limit / 4, 65_536) - 256, 0) }

// The bytes that its lists take.
pub spec fn Dictionary.memory(self) -> Int {
  entry_bytes * @entries.size + @by_shape.memory() + @coverage.size + @renditions.memory()
}

// Whether a mask of this area would fit, if all the others were forgotten.
pub fn Dictionary.can_hold(self, area: Int) -> Bool { 0 < area <= @coverage.size }

// Whether it would fit beside them.
pub fn Dictionary.has_room(self, area: Int) -> Bool {
  @size < @entries.size and area <= @coverage.size - @coverage_used
}

// Returns the new mask's number.
pub fn Dictionary.learn(edit self, mask: Mask) -> Size {
  require @can_hold(mask.coverage.size), mask.coverage.size == mask.width * mask.height
  claim never panics
  claim @has_mask(result, mask.coverage.size)
  claim never allocates
  claim @limit == old @limit

  if not @has_room(mask.coverage.size) { @forget_all() }

  (number, start) = (@size, @coverage_used)
  @size += 1
  @coverage_used += mask.coverage.size
  @coverage[start..@coverage_used].copy_from(mask.coverage)
  @entries[number] = Entry { start: u32(start), width: u16(mask.width), height: u16(mask.height) }
  @by_shape.add(Shape.of(mask.width, mask.height, i => mask.coverage[i]).key(), number)
  number
}

pub fn Dictionary.add_rendition(edit self, key: Key, pixels: [Color]) {
  require pixels.size == @mask(key.mask).coverage.size
  claim never allocates
  claim @limit == old @limit

  @renditions.add(key, pixels)
}

pub fn Dictionary.forget_all(edit self) {
  claim @size == 0 and @coverage_used == 0
  claim @limit == old @limit

  @by_shape.clear()
  @renditions.forget_all()
  (@size, @coverage_used) = (0, 0)
}

pub fn Dictionary.mask(self, number: Int) -> Mask {
  require 0 <= number < @size

  Entry { start, width, height } = @entries[number]
  Mask { width, height, coverage: @coverage[start..Int(start) + Int(width) * height] }
}

// Visits the numbers of masks that have this size and may have nearly this center.
pub inline fn Dictionary.each_near(self, shape: Shape, visit: fn(Int)) {
  for key in shape.nearby_keys() {
    _ = @by_shape.find(key, number => {
      entry = @entries[number]
      if entry.width == shape.width and entry.height == shape.height { visit(number) }
      false
    })
  }
}
