// Why each entry of a reader's table belongs to exactly one byte. This is only for proofs.
//
// Read with its first bit highest, a code is the start of its share of the table. The shares are
// laid end to end, shortest code first.
part of prefix

// How much of the table goes to the codes of one length.
spec fn shares_of(lengths: [Int], wanted: Int) -> Int {
  claim 0 <= result <= table_size * lengths.size

  lengths.sum(length => if length == wanted and 0 <= length <= max_length {
    share_of(length)
  } else {
    0
  })
}

spec fn shares_below(lengths: [Int], limit: Int) -> Int {
  claim result >= 0

  lengths.sum(length => if length < limit and 0 <= length <= max_length {
    share_of(length)
  } else {
    0
  })
}

proof fn shares_add_up(lengths: [Int], length: Int) {
  require is_complete(lengths)
  claim shares_below(lengths, length + 1)
    == shares_below(lengths, length) + shares_of(lengths, length)
  claim shares_below(lengths, length + 1) <= table_size
}

spec fn start_of(lengths: [Int], byte: Int) -> Int {
  require 0 <= byte < lengths.size

  shares_below(lengths, lengths[byte]) + shares_of(lengths[..byte], lengths[byte])
}

spec fn flipped(bits: Int) -> Int {
  opaque

  claim 0 <= result < table_size

  u16.wrap(bits).reverse_bits() >> (16 - max_length)
}

// Whether some bits begin with a byte's code.
spec fn begins_with(bits: Int, lengths: [Int], byte: Int) -> Bool {
  0 <= byte < lengths.size
    and 0 < lengths[byte] <= max_length
    and bits % (1 << lengths[byte]) == flipped(start_of(lengths, byte))
}

spec fn owns(lengths: [Int], byte: Int, place: Int) -> Bool {
  0 <= byte < lengths.size
    and 0 < lengths[byte] <= max_length
    and start_of(lengths, byte) <= place < start_of(lengths, byte) + share_of(lengths[byte])
}

// The byte whose share has this place, among the first `count` that have codes of this length.
spec fn owner_among(lengths: [Int], length: Int, count: Int, place: Int) -> Int {
  require count <= lengths.size

  if count <= 0 { return 0 }
  if shares_below(lengths, length) + shares_of(lengths[..count - 1], length) <= place {
    return count - 1
  }

  owner_among(lengths, length, count - 1, place)
}

spec fn length_at(lengths: [Int], most: Int, place: Int) -> Int {
  claim most <= 0 or 0 <= result <= most

  if most <= 0 { return 0 }
  if shares_below(lengths, most) <= place { most } else { length_at(lengths, most - 1, place) }
}

// The byte whose code these bits begin with.
spec fn first_byte(lengths: [Int], bits: Int) -> Int {
  opaque

  owner_among(lengths, length_at(lengths, max_length, flipped(bits)), lengths.size, flipped(bits))
}

proof fn length_is_found(lengths: [Int], most: Int, place: Int) {
  require is_complete(lengths),
    0 <= most <= max_length,
    0 <= place < shares_below(lengths, most + 1)

  spec length = length_at(lengths, most, place)
  claim length > 0 and shares_below(lengths, length) <= place < shares_below(lengths, length + 1)

  if most > 0 and shares_below(lengths, most) > place { length_is_found(lengths, most - 1, place) }
}

proof fn owner_is_found(lengths: [Int], length: Int, count: Int, place: Int) {
  require 0 < length <= max_length, 0 <= count <= lengths.size
  require 0 <= place - shares_below(lengths, length) < shares_of(lengths[..count], length)
  claim owns(lengths, owner_among(lengths, length, count, place), place)

  if count > 0 and shares_below(lengths, length) + shares_of(lengths[..count - 1], length) > place {
    owner_is_found(lengths, length, count - 1, place)
  }
}

proof fn share_is_inside(lengths: [Int], byte: Int, count: Int) {
  require is_complete(lengths), 0 <= byte < count <= lengths.size

  spec length = lengths[byte]
  claim shares_of(lengths[..byte], length) + share_of(length) <= shares_of(lengths[..count], length)
}

proof fn shares_are_in_order(lengths: [Int], first: Int, second: Int) {
  require is_complete(lengths), 0 <= first < lengths.size, 0 <= second < lengths.size
  require lengths[first] < lengths[second] or (lengths[first] == lengths[second] and first < second)
  claim start_of(lengths, first) + share_of(lengths[first]) <= start_of(lengths, second)

  if lengths[first] == lengths[second] {
    share_is_inside(lengths, first, second)
  } else {
    share_is_inside(lengths, first, lengths.size)
    shares_add_up(lengths, lengths[first])
    prove shares_below(lengths, lengths[first] + 1) <= shares_below(lengths, lengths[second])
  }
}

proof fn shares_are_aligned(lengths: [Int], length: Int) {
  require 0 < length <= max_length
  decreases lengths.size
  claim shares_below(lengths, length) % share_of(length) == 0
  claim shares_of(lengths, length) % share_of(length) == 0

  if lengths.last() is some(last) {
    shares_are_aligned(lengths[..lengths.size - 1], length)
    prove if 0 <= last <= length { share_of(last) % share_of(length) == 0 }
  }
}

proof fn flipping_turns_a_share_into_a_code(bits: Int, start: Int, length: Int) {
  require 0 <= bits < table_size,
    0 <= start < table_size,
    0 < length <= max_length,
    start % share_of(length) == 0
  claim flipped(start) < 1 << length by { cases length }

  claim (bits % (1 << length) == flipped(start))
    == (start <= flipped(bits) < start + share_of(length))
}

proof fn code_is_a_share(lengths: [Int], byte: Int, bits: Int) {
  require is_complete(lengths), 0 <= bits < table_size, 0 <= byte < lengths.size, lengths[byte] > 0
  claim start_of(lengths, byte) < table_size
    and flipped(start_of(lengths, byte)) < 1 << lengths[byte]
  claim begins_with(bits, lengths, byte) == owns(lengths, byte, flipped(bits))

  length = lengths[byte]
  shares_add_up(lengths, length)
  shares_are_aligned(lengths, length)
  shares_are_aligned(lengths[..byte], length)
  flipping_turns_a_share_into_a_code(bits, start_of(lengths, byte), length)
}

// Any bits begin with one byte's code, and no other's.
proof fn codes_are_unambiguous(lengths: [Int], bits: Int, byte: Int) {
  require is_complete(lengths), 0 <= bits < table_size
  claim begins_with(bits, lengths, first_byte(lengths, bits))
  claim if begins_with(bits, lengths, byte) { byte == first_byte(lengths, bits) }

  place = flipped(bits)
  length = length_at(lengths, max_length, place)
  length_is_found(lengths, max_length, place)
  owner_is_found(lengths, length, lengths.size, place)
  owner = first_byte(lengths, bits)
  code_is_a_share(lengths, owner, bits)
  if begins_with(bits, lengths, byte) and byte != owner {
    code_is_a_share(lengths, byte, bits)
    if lengths[byte] < lengths[owner] or (lengths[byte] == lengths[owner] and byte < owner) {
      shares_are_in_order(lengths, byte, owner)
    } else {
      shares_are_in_order(lengths, owner, byte)
    }
  }
}
