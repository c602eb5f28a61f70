// Remembers how masks came out in particular colors, corrections and all.
//
// A renderer rounds the same way each time, so the corrections for a character in a pair of colors
// only have to be paid for once. When there's no room left, all renditions are forgotten.
import ../codec/blend { Colors }
import ../codec/chains { Chains }
import ../codec/color { Color, hash_pixels, mix }

pub data Key { mask: u32, colors: Colors }

data Entry { key: Key, start: u32, area: u32 }

const vacant = Entry {
  key: Key { mask: 0, colors: Colors { background: 0, ink: 0 } },
  start: 0,
  area: 0,
}

const entry_bytes = 20

// There's an entry for each this many pixels.
const typical_area = 80

pub type Renditions {
  pub readonly size: Size = 0,
  entries: List<Entry>,
  by_key: Chains,
  by_pixels: Chains,
  pixels: List<Color>,
  pixels_used: Size = 0,
}
  claim @size <= @entries.size and @pixels_used <= @pixels.size < 1 << 32
  claim @pixels.size == typical_area * @entries.size
  claim @by_key.capacity() == @entries.size and @by_pixels.capacity() == @entries.size
  claim @by_key.is_within(@size)
  claim every entry in @entries { entry.start + entry.area <= @pixels.size }

pub spec fn Renditions.key_at(self, number: Int) -> Key {
  if 0 <= number < @size { @entries[number].key } else { vacant.key }
}

pub spec fn Renditions.area_at(self, number: Int) -> Int {
  if 0 <= number < @size { @entries[number].area } else { 0 }
}

pub fn Renditions.new(memory: Size) -> Renditions {
  require memory < 1 << 32
  claim result.size == 0
  claim result.memory() <= memory

  capacity = memory / (entry_bytes + 2 * chains.bytes_per_entry + 4 * typical_area)
  Renditions {
    entries: List.filled(capacity, vacant),
    by_key: Chains.new(capacity),
    by_pixels: Chains.new(capacity),
    pixels: List.filled(capacity * typical_area, u32(0)),
  }
}

// The bytes that its lists take.
pub spec fn Renditions.memory(self) -> Int {
  entry_bytes * @entries.size + @by_key.memory() + @by_pixels.memory() + 4 * @pixels.size
}

// Does nothing if there could never be room for the pixels.
pub fn Renditions.add(edit self, key: Key, pixels: [Color]) {
  claim never panics
  claim every number in 0..@size {
    (@key_at(number), @area_at(number)) == (key, pixels.size)
      or (number < old @size
        and (@key_at(number), @area_at(number))
          == ((old self).key_at(number), (old self).area_at(number)))
  }

  claim @memory() == (old self).memory()
  claim never allocates

  if not 0 < pixels.size <= @pixels.size { return }
  if @size == @entries.size or @pixels_used + pixels.size > @pixels.size { @forget_all() }

  @entries[@size] = Entry { key, start: u32(@pixels_used), area: u32(pixels.size) }
  @pixels[@pixels_used..@pixels_used + pixels.size].copy_from(pixels)
  @by_key.add(key.hash(), @size)
  @by_pixels.add(hash_pixels(pixels), @size)
  @size += 1
  @pixels_used += pixels.size
}

pub fn Renditions.forget_all(edit self) {
  claim @size == 0
  claim @memory() == (old self).memory()

  @by_key.clear()
  @by_pixels.clear()
  (@size, @pixels_used) = (0, 0)
}

// Returns the pixels that were last added with this key.
pub fn Renditions.get(self, key: Key) -> [Color]? {
  claim never panics
  claim if result is some(pixels) {
    any number in 0..@size { @key_at(number) == key and @area_at(number) == pixels.size }
  }

  @pixels_of(try @by_key.find(key.hash(), number => @entries[number].key == key))
}

// Returns a key that passes the test, and that these very pixels were added with.
pub inline fn Renditions.key_of(self, pixels: [Color], is_wanted: fn(Key) -> Bool) -> Key? {
  found = try @by_pixels.find(hash_pixels(pixels), number => {
    @pixels_of(number) == pixels and is_wanted(@entries[number].key)
  })

  @entries[found].key
}

fn Renditions.pixels_of(self, number: Int) -> [Color] {
  Entry { start, area, .. } = @entries[number]
  @pixels[start..Int(start) + area]
}

fn Key.hash(self) -> u32 { mix(mix(mix(0, @mask), @colors.background), @colors.ink) }
