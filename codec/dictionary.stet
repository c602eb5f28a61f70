// All that's kept from one screen to the next: masks, their renditions, and where those were.
//
// All of its memory is set aside when it's made. It forgets only between screens, so that the
// strips of a screen can share it.
import ./color { Color }
import ./layout { Layout, Placement, are_within }
import ./mask_table { Mask, MaskTable }
import ./picture { Patch }
import ./renditions { Key, Renditions }

// The format stores the limit in 32 bits.
pub type MemoryLimit = Int where 0 <= it <= 0xffff_ffff

pub type Dictionary {
  pub readonly limit: MemoryLimit,
  pub readonly masks: MaskTable,
  pub readonly renditions: Renditions,
  pub readonly layout: Layout,
  pub readonly has_pages: Bool = false,  // Whether any of its masks may be a page's.
}
  claim @memory() <= @limit
  claim every number in 0..@renditions.size {
    spec extent = @renditions.extent(number)
    @masks.has_size(@renditions.key(number).mask, extent.width(), extent.height())
  }
  claim every method except [forget, end_page] { @has_grown_from(old self) }

pub fn Dictionary.new(limit: MemoryLimit) -> Dictionary {
  claim result.limit == limit and result.is_sound()

  // A mask is a third the size of a rendition, but forgetting one costs more.
  eighth = usable(limit) / 8
  Dictionary {
    limit,
    masks: MaskTable.new(2 * eighth),
    renditions: Renditions.new(5 * eighth),
    layout: Layout.new(eighth),
  }
}

// The allocator rounds each list up, by as much as a quarter or a page, so that's left unspent.
fn usable(limit: MemoryLimit) -> Size { max(limit - min(limit / 4, 65_536) - 256, 0) }

// The bytes that its lists take.
pub spec fn Dictionary.memory(self) -> Int {
  @masks.memory() + @renditions.memory() + @layout.memory()
}

// Whether a packer's dictionary and an unpacker's have the same contents and the same room.
pub spec fn Dictionary.agrees_with(self, other: Dictionary) -> Bool {
  @masks.agrees_with(other.masks)
    and @renditions.agrees_with(other.renditions)
    and @layout.agrees_with(other.layout)
    and @has_pages == other.has_pages
}

// Whether it has all of an earlier dictionary's masks, and tables of the same sizes.
pub spec fn Dictionary.has_grown_from(self, earlier: Dictionary) -> Bool {
  @masks.starts_as(earlier.masks, earlier.masks.size)
    and @renditions.has_size_of(earlier.renditions)
    and @layout.has_size_of(earlier.layout)
    and @has_pages == earlier.has_pages
}

pub spec fn Dictionary.only_has_more_renditions(self, earlier: Dictionary) -> Bool {
  @limit == earlier.limit
    and identical(@masks, earlier.masks)
    and identical(@layout, earlier.layout)
    and @renditions.size >= earlier.renditions.size
}

// Whether the layout only places renditions that it has.
pub spec fn Dictionary.is_sound(self) -> Bool { @layout.is_within(@renditions.size) }

// Cells can each be given a mask and a rendition, as long as their `room_for` adds up to no more.
pub fn Dictionary.room(self) -> Int { min(@masks.room(), @renditions.room()) }

// However small it is, a cell takes an entry in each table.
pub fn room_for(area: Int) -> Int { max(area, mask_table.typical_area) }

// Returns the new mask's number.
pub fn Dictionary.learn(edit self, mask: Mask) -> Size {
  require @masks.has_room(mask.coverage.size), mask.coverage.size == mask.width * mask.height
  claim never panics
  claim never allocates
  claim @limit == old @limit
  claim result + 1 == @masks.size and @masks.get(result) == mask

  @masks.learn(mask)
}

// Returns the rendition's number, or none if there's no room for it or the key already has one.
pub fn Dictionary.add_rendition(edit self, key: Key, pixels: [Color], hash: u32?) -> Int? {
  require key.mask < @masks.size, pixels.size == @masks.get(key.mask).coverage.size
  claim never panics
  claim never allocates
  claim @only_has_more_renditions(old self)
  claim if result is some(number) { 0 <= number < @renditions.size }

  if not @renditions.has_room(pixels.size) or not @renditions.is_free(key) { return none }
  Mask { width, height, .. } = @masks.get(key.mask)
  @renditions.add(key, width, height, pixels, hash)
}

// Returns the rendition that has this key and these pixels, and adds one if it can. Several strips
// of a screen may have come across the same one.
pub fn Dictionary.adopt(edit self, key: Key, patch: Patch, hash: u32?) -> Int? {
  require key.mask < @masks.size, patch.is_whole()
  require patch.width == @masks.get(key.mask).width, patch.height == @masks.get(key.mask).height
  claim never panics
  claim @only_has_more_renditions(old self)
  claim if result is some(number) { 0 <= number < @renditions.size }

  if @renditions.find(key) is some(number) {
    return if @renditions.patch(number).has_same_pixels(patch) { number } else { none }
  }

  @add_rendition(key, patch.colors(), hash)
}

// Takes the placements in each strip of a screen.
pub fn Dictionary.set_layout(edit self, strips: [[Placement]]) {
  claim never allocates
  claim @limit == old @limit
  claim @layout.holds(strips) and @layout.has_size_of(old @layout)
  claim never panics
  claim if every strip in strips { are_within(strip, @renditions.size) } { @is_sound() }

  @layout.clear()
  for placements in strips { @layout.add_strip(placements) }
}

// A page may leave thousands of masks, so later screens give odds to the higher numbers too.
pub fn Dictionary.end_page(edit self) { @has_pages = true }

// Forgets all but the first `mask_count` masks, and every rendition.
pub fn Dictionary.forget(edit self, mask_count: Size) {
  claim never panics
  claim @limit == old @limit and @is_sound()

  if mask_count == 0 { @has_pages = false }
  @masks.truncate(mask_count)
  @renditions.forget_all()
  @layout.clear()
}
