// Remembers how masks came out in particular colors, corrections and all.
//
// A renderer rounds the same way each time, so the corrections for a character in a pair of colors
// only have to be paid for once. The pixels are kept as a screen has them, so that they can be
// compared and drawn as they are.
import ./blend { Colors }
import ./chains { Chains }
import ./color { Color, mix }
import ./picture { CellHeight, CellWidth, Patch, are_bytes_of, max_height, patch_slack, set_colors }

pub data Key { mask: u32, colors: Colors }

// Where a rendition's pixels begin, and their size. `check` is the low half of their hash.
pub type Extent { start: u32 = 0, last_column: u8 = 0, last_row: LastRow = 0, check: u16 = 0 }

type LastRow = u8 where it < max_height

pub fn Extent.unset() -> Extent { Extent {} }

pub inline fn Extent.width(self) -> CellWidth { Int(@last_column) + 1 }
pub inline fn Extent.height(self) -> CellHeight { Int(@last_row) + 1 }

data Entry { key: Key, extent: Extent }

const vacant = Entry {
  key: Key { mask: 0, colors: Colors { background: 0, ink: 0 } },
  extent: Extent {},
}

const entry_bytes = 20

// There's an entry for each this many bytes of pixels.
const typical_bytes = 3 * 64

pub type Renditions {
  pub readonly size: Size = 0,
  entries: List<Entry>,
  by_key: Chains,
  by_pixels: Chains,
  bytes: List<u8>,
  bytes_used: Size = 0,
}
  claim @size > 0 or @bytes_used == 0
  claim @size <= @entries.size and @bytes_used <= @bytes.size < 1 << 32
  claim @by_key.capacity() == @entries.size and @by_pixels.capacity() == @entries.size
  claim @by_key.is_within(@size)
  claim every number in 0..@size { @entries[number].extent.end() <= @bytes_used }

spec fn Extent.end(self) -> Int { @start + 3 * @width() * @height() }

// Whether they have the same renditions and room. What's left of forgotten ones doesn't count, and
// nor does the index of pixels, which only a packer keeps.
pub spec fn Renditions.agrees_with(self, other: Renditions) -> Bool {
  opaque

  @has_size_of(other)
    and (@size, @bytes_used) == (other.size, other.bytes_used)
    and @by_key.agrees_with(other.by_key, @size)
    and @bytes[..@bytes_used] == other.bytes[..@bytes_used]
    and every number in 0..@size {
      @key(number) == other.key(number)
        and @extent(number).start == other.extent(number).start
        and @extent(number).last_column == other.extent(number).last_column
        and @extent(number).last_row == other.extent(number).last_row
    }
}

pub spec fn Renditions.has_size_of(self, other: Renditions) -> Bool {
  @entries.size == other.entries.size and @bytes.size == other.bytes.size
}

// Whether an extent's pixels are all inside the table.
pub spec fn Renditions.covers(self, extent: Extent) -> Bool { extent.end() <= @bytes.size }

// A rendition's RGB bytes.
pub spec fn Renditions.rgb(self, number: Int) -> [u8] {
  require 0 <= number < @size

  @bytes[@extent(number).start..@extent(number).end()]
}

// Whether it's an earlier table with one more rendition.
spec fn Renditions.extends(
  self,
  earlier: Renditions,
  key: Key,
  width: Int,
  pixels: [Color],
) -> Bool {
  opaque

  (number, start) = (earlier.size, earlier.bytes_used)
  @has_size_of(earlier)
    and (@size, @bytes_used) == (number + 1, start + 3 * pixels.size)
    and @by_key.extends(earlier.by_key, key.hash(), number)
    and @entries[..number] == earlier.entries[..number]
    and @key(number) == key
    and (@extent(number).start, @extent(number).width()) == (start, width)
    and width * @extent(number).height() == pixels.size
    and @bytes[..start] == earlier.bytes[..start]
    and are_bytes_of(@bytes[start..@bytes_used], pixels)
}

proof fn additions_agree(
  ours: Renditions,
  theirs: Renditions,
  ours_after: Renditions,
  theirs_after: Renditions,
  key: Key,
  width: Int,
  pixels: [Color],
) {
  require ours.agrees_with(theirs)
  require ours_after.extends(ours, key, width, pixels),
    theirs_after.extends(theirs, key, width, pixels)

  about ours_after.extends(ours, key, width, pixels),
    theirs_after.extends(theirs, key, width, pixels)
  claim ours_after.agrees_with(theirs_after)
}

pub proof fn finds_the_same(ours: Renditions, theirs: Renditions, key: Key) {
  require ours.agrees_with(theirs)

  about ours.agrees_with(theirs), ours.by_key.candidates(key.hash())
  claim ours.find(key) == theirs.find(key)
  claim ours.is_free(key) == theirs.is_free(key)

  chains.candidates_agree(ours.by_key, theirs.by_key, ours.size, key.hash())
}

pub proof fn compares_the_same(ours: Renditions, theirs: Renditions, number: Int, patch: Patch) {
  require ours.agrees_with(theirs), 0 <= number < ours.size

  spec end = 3 * ours.extent(number).width()
  claim ours.patch(number).matches(patch, 0, end) == theirs.patch(number).matches(patch, 0, end)
}

pub fn Renditions.new(memory: Size) -> Renditions {
  require memory < 1 << 32
  claim result.memory() <= memory

  capacity = memory / (entry_bytes + 2 * chains.bytes_per_entry + typical_bytes)
  Renditions {
    entries: List.filled(capacity, vacant),
    by_key: Chains.new(capacity),
    by_pixels: Chains.new(capacity),
    bytes: List.filled(capacity * typical_bytes, u8(0)),
  }
}

// The bytes that its lists take.
pub spec fn Renditions.memory(self) -> Int {
  entry_bytes * @entries.size + @by_key.memory() + @by_pixels.memory() + @bytes.size
}

pub fn Renditions.has_room(self, area: Int) -> Bool {
  @size < @entries.size and 3 * area + patch_slack <= @bytes.size - @bytes_used
}

// In pixels, with each entry that's left counted as a typical one.
pub fn Renditions.room(self) -> Int {
  min(typical_bytes * (@entries.size - @size), @bytes.size - @bytes_used - patch_slack) / 3
}

// Whether there would be room for this many, with this many pixels in all, if it were empty.
pub fn Renditions.could_hold(self, count: Int, area: Int) -> Bool {
  count <= @entries.size and 3 * area <= @bytes.size
}

// Whether a key has no rendition yet, and one could be added with every key still to be found.
pub fn Renditions.is_free(self, key: Key) -> Bool {
  @find(key) is none and @by_key.has_room(key.hash())
}

pub fn Renditions.is_half_full(self) -> Bool {
  2 * @size > @entries.size or 2 * @bytes_used > @bytes.size
}

// Returns the rendition's number. Only a packer looks pixels up, so only it passes their hash.
pub fn Renditions.add(
  edit self,
  key: Key,
  width: CellWidth,
  height: CellHeight,
  pixels: [Color],
  hash: u32?,
) -> Size {
  require pixels.size == width * height, @has_room(pixels.size)
  claim @memory() == (old self).memory()
  claim never allocates
  claim result == old @size and @size == result + 1 and @key(result) == key
  claim @extent(result).width() == width and @extent(result).height() == height
  claim every number in 0..result { @extent(number) == (old self).extent(number) }
  claim are_bytes_of(@rgb(result), pixels) and @extends(old self, key, width, pixels)
  claim every number in 0..result {
    @key(number) == (old self).key(number) and @rgb(number) == (old self).rgb(number)
  }

  (number, start) = (@size, @bytes_used)
  @size += 1
  @bytes_used += 3 * pixels.size
  set_colors(edit @bytes[start..@bytes_used], pixels)
  extent = Extent {
    start: u32(start),
    last_column: u8(width - 1),
    last_row: u8(height - 1),
    check: u16.wrap(hash else 0),
  }

  @entries[number] = Entry { key, extent }
  @by_key.add(key.hash(), number)
  if hash is some(of_pixels) { @by_pixels.add(of_pixels, number) }
  number
}

pub fn Renditions.forget_all(edit self) {
  claim @memory() == (old self).memory()

  if @size == 0 { return }
  @by_key.clear()
  @by_pixels.clear()
  (@size, @bytes_used) = (0, 0)
}

// Returns the number of the rendition that was last added with this key.
pub inline fn Renditions.find(self, key: Key) -> Int? {
  claim if result is some(number) { 0 <= number < @size and @key(number) == key }
  claim result == @by_key.candidates(key.hash())
    .first_where(number => 0 <= number < @size and @entries[number].key == key)

  @by_key.find(key.hash(), number => @entries[number].key == key)
}

// Returns the number of a rendition that has these very pixels.
pub inline fn Renditions.find_pixels(self, patch: Patch, hash: u32) -> Int? {
  @by_pixels.find(hash, number => {
    kept = @patch(number)
    @extent(number).check == u16.wrap(hash)
      and (kept.width, kept.height) == (patch.width, patch.height)
      and kept.has_same_pixels(patch)
  })
}

pub inline fn Renditions.key(self, number: Int) -> Key { @entries[number].key }

pub inline fn Renditions.extent(self, number: Int) -> Extent { @entries[number].extent }
pub inline fn Renditions.patch(self, number: Int) -> Patch { @pixels(@extent(number)) }

pub inline fn Renditions.pixels(self, extent: Extent) -> Patch {
  Patch.packed(@bytes[extent.start..], extent.width(), extent.height())
}

// Each of these starts to load what a later call will need, since few renditions stay in a core's
// cache.
pub inline fn Renditions.prefetch_entry(self, number: Int) { @entries.prefetch(number) }

pub inline fn Renditions.prefetch_pixels(self, extent: Extent) {
  for line in 0..4 { @bytes.prefetch(Int(extent.start) + 64 * line) }
}

pub inline fn Renditions.prefetch_chain(self, hash: u32) { @by_pixels.prefetch(hash) }

// Returns the rendition that `find_pixels` would look at first.
pub inline fn Renditions.likeliest(self, hash: u32) -> Int? { @by_pixels.find(hash, _ => true) }

inline fn Key.hash(self) -> u32 { mix(mix(mix(0, @mask), @colors.background), @colors.ink) }
