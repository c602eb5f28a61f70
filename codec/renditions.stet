// Remembers how masks came out in particular colors, corrections and all.
//
// A renderer rounds the same way each time, so the corrections for a character in a pair of colors
// only have to be paid for once. The pixels are kept as a screen has them, so that they can be
// compared and drawn as they are.
import ./blend { Colors }
import ./chains { Chains }
import ./color { Color, mix }
import ./picture { CellHeight, CellWidth, Patch, max_height, patch_slack, set_colors }

pub data Key { mask: u32, colors: Colors }

// Where a rendition's pixels begin, and their size. `check` is the low half of their hash.
pub type Extent { start: u32 = 0, last_column: u8 = 0, last_row: LastRow = 0, check: u16 = 0 }

type LastRow = u8 where it < max_height

pub fn Extent.unset() -> Extent { Extent {} }

pub inline fn Extent.width(self) -> CellWidth { Int(@last_column) + 1 }
pub inline fn Extent.height(self) -> CellHeight { Int(@last_row) + 1 }

data Entry { key: Key, extent: Extent }

const vacant = Entry {
  key: Key { mask: 0, colors: Colors { background: 0, ink: 0 } },
  extent: Extent {},
}

const entry_bytes = 20

// There's an entry for each this many bytes of pixels.
const typical_bytes = 3 * 64

pub type Renditions {
  pub readonly size: Size = 0,
  entries: List<Entry>,
  by_key: Chains,
  by_pixels: Chains,
  bytes: List<u8>,
  bytes_used: Size = 0,
}

pub fn Renditions.new(memory: Size) -> Renditions {
  claim result.memory() <= memory

  capacity = memory / (entry_bytes + 2 * chains.bytes_per_entry + typical_bytes)
  Renditions {
    entries: List.filled(capacity, vacant),
    by_key: Chains.new(capacity),
    by_pixels: Chains.new(capacity),
    bytes: List.filled(capacity * typical_bytes, u8(0)),
  }
}

// The bytes that its lists take.
pub spec fn Renditions.memory(self) -> Int {
  entry_bytes * @entries.size + @by_key.memory() + @by_pixels.memory() + @bytes.size
}

pub fn Renditions.has_room(self, area: Int) -> Bool {
  @size < @entries.size and 3 * area + patch_slack <= @bytes.size - @bytes_used
}

// Whether a key has no rendition yet, and one could be added with every key still to be found.
pub fn Renditions.is_free(self, key: Key) -> Bool {
  @find(key) is none and @by_key.has_room(key.hash())
}

pub fn Renditions.is_half_full(self) -> Bool {
  2 * @size > @entries.size or 2 * @bytes_used > @bytes.size
}

// Returns the rendition's number. Only a packer looks pixels up, so only it passes their hash.
pub fn Renditions.add(
  edit self,
  key: Key,
  width: CellWidth,
  height: CellHeight,
  pixels: [Color],
  hash: u32?,
) -> Size {
  require pixels.size == width * height, @has_room(pixels.size)
  claim @memory() == (old self).memory()
  claim never allocates

  (number, start) = (@size, @bytes_used)
  @size += 1
  @bytes_used += 3 * pixels.size
  set_colors(edit @bytes[start..@bytes_used], pixels)
  extent = Extent {
    start: u32(start),
    last_column: u8(width - 1),
    last_row: u8(height - 1),
    check: u16.wrap(hash else 0),
  }

  @entries[number] = Entry { key, extent }
  @by_key.add(key.hash(), number)
  if hash is some(of_pixels) { @by_pixels.add(of_pixels, number) }
  number
}

pub fn Renditions.forget_all(edit self) {
  claim @memory() == (old self).memory()

  if @size == 0 { return }
  @by_key.clear()
  @by_pixels.clear()
  (@size, @bytes_used) = (0, 0)
}

// Returns the number of the rendition that was last added with this key.
pub inline fn Renditions.find(self, key: Key) -> Int? {
  @by_key.find(key.hash(), number => @entries[number].key == key)
}

// Returns the number of a rendition that has these very pixels.
pub inline fn Renditions.find_pixels(self, patch: Patch, hash: u32) -> Int? {
  @by_pixels.find(hash, number => {
    kept = @patch(number)
    @extent(number).check == u16.wrap(hash)
      and (kept.width, kept.height) == (patch.width, patch.height)
      and kept.has_same_pixels(patch)
  })
}

pub inline fn Renditions.key(self, number: Int) -> Key { @entries[number].key }

pub inline fn Renditions.extent(self, number: Int) -> Extent { @entries[number].extent }
pub inline fn Renditions.patch(self, number: Int) -> Patch { @pixels(@extent(number)) }

pub inline fn Renditions.pixels(self, extent: Extent) -> Patch {
  Patch.packed(@bytes[extent.start..], extent.width(), extent.height())
}

// Each of these starts to load what a later call will need, since few renditions stay in a core's
// cache.
pub inline fn Renditions.prefetch_entry(self, number: Int) { @entries.prefetch(number) }

pub inline fn Renditions.prefetch_pixels(self, extent: Extent) {
  for line in 0..4 { @bytes.prefetch(Int(extent.start) + 64 * line) }
}

pub inline fn Renditions.prefetch_chain(self, hash: u32) { @by_pixels.prefetch(hash) }

// Returns the rendition that `find_pixels` would look at first.
pub inline fn Renditions.likeliest(self, hash: u32) -> Int? { @by_pixels.find(hash, _ => true) }

inline fn Key.hash(self) -> u32 { mix(mix(mix(0, @mask), @colors.background), @colors.ink) }
