// A hash index of numbered entries, whose size is fixed when it's made.

// A search gives up after this many entries, so that crowded hashes can't make it slow.
const max_steps = 12

// A link is an entry's number plus one, or zero at the end of a chain.
pub type Chains { heads: List<u32>, links: List<u32> } where heads.size == links.size

pub const bytes_per_entry = 8

pub fn Chains.new(capacity: Size) -> Chains {
  claim result.capacity() == capacity

  Chains { heads: List.filled(capacity, u32(0)), links: List.filled(capacity, u32(0)) }
}

pub fn Chains.capacity(self) -> Size { @links.size }

pub spec fn Chains.memory(self) -> Int { 4 * @heads.size + 4 * @links.size }

// Numbers have to be added in order, starting from 0 after each `clear`.
pub fn Chains.add(edit self, hash: u32, number: Size) {
  require number < @capacity()
  claim @capacity() == (old self).capacity()

  head = @head_of(hash)
  @links[number] = @heads[head]
  @heads[head] = u32(number + 1)
}

pub fn Chains.clear(edit self) {
  claim @capacity() == (old self).capacity()

  @heads.fill(0)
}

// Returns the newest entry that may have this hash and that passes the test.
pub inline fn Chains.find(self, hash: u32, matches: fn(Int) -> Bool) -> Int? {
  if @heads.is_empty() { return none }
  var link = Int(@heads[@head_of(hash)])
  for _ in 0..max_steps {
    if link == 0 { break }
    if matches(link - 1) { return link - 1 }
    link = @links[link - 1]
  }

  none
}

// Whether every entry with this hash could still be found after one more was added.
pub fn Chains.has_room(self, hash: u32) -> Bool {
  var count = 0
  _ = @find(hash, _ => {
    count += 1
    false
  })

  count < max_steps
}

// Starts to load what a search for this hash will need first.
pub inline fn Chains.prefetch(self, hash: u32) { @heads.prefetch(@head_of(hash)) }

inline fn Chains.head_of(self, hash: u32) -> Int { (Int(hash) * @heads.size) >> 32 }
