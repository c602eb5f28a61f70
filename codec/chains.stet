// A hash index of numbered entries, whose size is fixed when it's made.

// A search gives up after this many entries, so that crowded hashes can't make it slow.
const max_steps = 12

// A link is an entry's number plus one, or zero at the end of a chain.
pub type Chains { heads: List<u32>, links: List<u32> } where heads.size == links.size
  claim @links.size < 1 << 31
  claim (every head in @heads { head <= @links.size })
    and every link in @links { link <= @links.size }

pub const bytes_per_entry = 8

pub fn Chains.new(capacity: Size) -> Chains {
  require capacity < 1 << 31
  claim result.capacity() == capacity and result.is_within(0)

  Chains { heads: List.filled(capacity, u32(0)), links: List.filled(capacity, u32(0)) }
}

pub fn Chains.capacity(self) -> Size { @links.size }

pub spec fn Chains.memory(self) -> Int { 4 * @heads.size + 4 * @links.size }

// Whether a search can only reach the first `count` entries.
pub spec fn Chains.is_within(self, count: Int) -> Bool {
  0 <= count <= @links.size
    and (every head in @heads { head <= count })
    and every number in 0..count { @links[number] <= count }
}

// Whether both have the same chains of their first `count` entries.
pub spec fn Chains.agrees_with(self, other: Chains, count: Int) -> Bool {
  @is_within(count)
    and @heads == other.heads
    and @links.size == other.links.size
    and @links[..count] == other.links[..count]
}

// Whether it's an earlier index with one more entry.
pub spec fn Chains.extends(self, earlier: Chains, hash: u32, number: Int) -> Bool {
  0 <= number < earlier.links.size
    and @heads == earlier.heads.with_item_at(earlier.head_of(hash), u32.wrap(number + 1))
    and @links == earlier.links.with_item_at(number, earlier.heads[earlier.head_of(hash)])
}

// The entries that a search for this hash looks at, in order.
pub spec fn Chains.candidates(self, hash: u32) -> List<Int> {
  if @heads.is_empty() { [] } else { @walk(@heads[@head_of(hash)], max_steps) }
}

spec fn Chains.walk(self, link: Int, steps: Int) -> List<Int> {
  decreases max(steps, 0)

  if steps <= 0 or not 0 < link <= @links.size { return [] }
  [link - 1] + @walk(@links[link - 1], steps - 1)
}

pub proof fn candidates_agree(ours: Chains, theirs: Chains, count: Int, hash: u32) {
  require ours.agrees_with(theirs, count)
  claim ours.candidates(hash) == theirs.candidates(hash)
  claim every number in ours.candidates(hash) { 0 <= number < count }

  if not ours.heads.is_empty() {
    walks_agree(ours, theirs, count, ours.heads[ours.head_of(hash)], max_steps)
  }
}

proof fn walks_agree(ours: Chains, theirs: Chains, count: Int, link: Int, steps: Int) {
  require ours.agrees_with(theirs, count), 0 <= link <= count
  decreases max(steps, 0)
  claim ours.walk(link, steps) == theirs.walk(link, steps)
  claim every number in ours.walk(link, steps) { 0 <= number < count }

  if steps > 0 and link > 0 {
    walks_agree(ours, theirs, count, ours.links[link - 1], steps - 1)
  }
}

// Numbers have to be added in order, starting from 0 after each `clear`.
pub fn Chains.add(edit self, hash: u32, number: Size) {
  require number < @capacity()
  claim @capacity() == (old self).capacity()

  head = @head_of(hash)
  @links[number] = @heads[head]
  @heads[head] = u32(number + 1)
}

// Undoes the last `add`, which was of this number, if it was with this hash.
pub fn Chains.take_back(edit self, hash: u32, number: Size) {
  require number < @capacity()
  claim @capacity() == (old self).capacity()

  head = @head_of(hash)
  if @heads[head] == number + 1 { @heads[head] = @links[number] }
}

pub fn Chains.clear(edit self) {
  claim @capacity() == (old self).capacity()

  @heads.fill(0)
}

// Returns the newest entry that may have this hash and that passes the test.
pub inline fn Chains.find(self, hash: u32, matches: fn(Int) -> Bool) -> Int? {
  if @heads.is_empty() { return none }
  var link = Int(@heads[@head_of(hash)])
  for step in 0..max_steps {
    invariant step <= @candidates(hash).size
      and @candidates(hash)[step..] == @walk(link, max_steps - step)

    if link == 0 { break }
    if matches(link - 1) { return link - 1 }
    link = @links[link - 1]
  }

  none
}

// Whether every entry with this hash could still be found after one more was added.
pub fn Chains.has_room(self, hash: u32) -> Bool {
  claim result == (@candidates(hash).size < max_steps)

  var count = 0
  _ = @find(hash, _ => {
    count += 1
    false
  })

  count < max_steps
}

// Starts to load what a search for this hash will need first.
pub inline fn Chains.prefetch(self, hash: u32) { @heads.prefetch(@head_of(hash)) }

inline fn Chains.head_of(self, hash: u32) -> Int { (Int(hash) * @heads.size) >> 32 }
