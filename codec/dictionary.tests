import bytes
import ./blend { Colors }
import ./shape { Shape }
import ./sketch { Sketch }

fn near(dictionary: Dictionary, shape: Shape) -> List<Int> {
  var numbers = List<Int>()
  dictionary.masks.each_near(shape, number => numbers.push_unique(number))
  numbers
}

test "a mask is found by its shape until it's forgotten" {
  var dictionary = Dictionary.new(40_000)
  falling = dictionary.learn(Mask { width: 2, height: 2, coverage: [255, 40, 0, 100] })
  rising = dictionary.learn(Mask { width: 2, height: 2, coverage: [0, 100, 255, 255] })
  like_falling = Shape.of(2, 2, i => [60, 9, 0, 24][i])
  like_rising = Shape.of(2, 2, i => [0, 24, 60, 60][i])
  expect near(dictionary, like_falling) == [falling] and near(dictionary, like_rising) == [rising]

  dictionary.forget(1)
  expect near(dictionary, like_falling) == [falling] and near(dictionary, like_rising).is_empty()
  expect dictionary.learn(Mask { width: 1, height: 1, coverage: [7] }) == 1
  expect dictionary.masks.get(0).coverage == [255, 40, 0, 100]
}

type Row = List<u8> where 1 <= it.size <= 256
type SmallLimit = Int where 0 <= it <= 12_000

test "a dictionary gives back what it had room for, and never outgrows its limit" (
  limit: SmallLimit,
  rows: List<Row>,
) {
  var dictionary = Dictionary.new(limit), model = List<Row>()
  for row in rows {
    if not dictionary.masks.has_room(row.size) {
      dictionary.forget(0)
      model.clear()
      continue
    }

    expect dictionary.learn(Mask { width: row.size, height: 1, coverage: row }) == model.size
    key = Key { mask: u32(model.size), colors: Colors { background: 0, ink: 1 } }
    model.push(row)
    for i, kept in model { expect dictionary.masks.get(i).coverage == kept }

    colors = row.map(coverage => u32(coverage))
    drawn = Sketch.of(row.size, colors)
    patch = Patch.packed(drawn.rgb, row.size, 1)
    expect dictionary.renditions.find(key) is none
    number = dictionary.add_rendition(key, colors, patch.hash())
    expect dictionary.renditions.find(key) == number
    expect dictionary.add_rendition(key, colors, none) is none
    if number is some(added) {
      expect dictionary.renditions.patch(added).has_same_pixels(patch)
      expect dictionary.renditions.find_pixels(patch, patch.hash()) == added
      other = Sketch.of(row.size, colors.map(color => color + 256))
      expect dictionary.renditions.find_pixels(Patch.packed(other.rgb, row.size, 1), patch.hash())
        is none
    }

    dictionary.set_layout([List.filled(row.size, Placement {})])
  }

  expect heap_bytes(dictionary) <= limit
}

test "cells fit in both tables for as long as there's said to be room" (
  limit: SmallLimit,
  rows: List<Row>,
) {
  var dictionary = Dictionary.new(limit), room = dictionary.room()
  for row in rows {
    room -= room_for(row.size)
    if room < 0 { break }
    expect dictionary.masks.has_room(row.size) and dictionary.renditions.has_room(row.size)
    mask = dictionary.learn(Mask { width: row.size, height: 1, coverage: row })
    _ = dictionary.add_rendition(
      Key { ..key_in(1), mask: u32(mask) },
      List.filled(row.size, u32(0)),
      none,
    )
    expect dictionary.room() >= room
  }
}

// Measures the real layout and the allocator's rounding, which the claim about memory can't see.
fn heap_bytes(dictionary: Dictionary) -> Int {
  (whole, empty) = (bytes.memory_size(dictionary), bytes.memory_size(Dictionary.new(0)))
  (whole else panic("it can be measured")) - (empty else panic("it can be measured"))
}

test "the allocator's rounding is within the limit, at every scale" {
  var limit = 864
  while limit < 8 << 20 {
    expect heap_bytes(Dictionary.new(limit)) <= limit
    limit += limit / 9
  }
}

test "a layout keeps the first placements that fit, until it's forgotten" {
  var dictionary = Dictionary.new(6000)
  strips = List.filled_by(3, top => List.filled_by(40, left => Placement {
    left: u16(left),
    top: u16(top),
  }))

  dictionary.set_layout(strips.map(strip => strip[..]))
  expect dictionary.layout.strip(0) == strips[0] and dictionary.layout.strip(1) == strips[1][..24]
  expect dictionary.layout.strip(2).is_empty()
  dictionary.forget(0)
  expect dictionary.layout.strip(0).is_empty()
}

// Returns how many masks, renditions and placements of one pixel each fit.
fn capacities(limit: MemoryLimit) -> (Int, Int, Int) {
  var dictionary = Dictionary.new(limit), renditions = 0
  while dictionary.masks.has_room(1) {
    _ = dictionary.learn(Mask { width: 1, height: 1, coverage: [255] })
  }

  while dictionary.add_rendition(key_in(u32(renditions)), [0], none) is not none { renditions += 1 }
  dictionary.set_layout([List.filled(limit / 8, Placement {})])
  (dictionary.masks.size, renditions, dictionary.layout.strip(0).size)
}

fn key_in(ink: Color) -> Key { Key { mask: 0, colors: Colors { background: 0, ink } } }

// A reader has to run out of room just where the writer did, and no saved series is this large.
test "what fits in a dictionary is part of the format" {
  set_time_limit(120s)
  expect capacities(100_000) == (194, 204, 1120)
  expect capacities(8 << 20) == (21_674, 22_814, 128_032)

  full = Dictionary.new(8 << 20)
  expect full.masks.has_room(1_733_920) and not full.masks.has_room(1_733_921)
  expect full.renditions.has_room(1_460_085) and not full.renditions.has_room(1_460_086)
}

// These inks' keys share a chain in a dictionary of this size.
test "a chain's thirteenth rendition is left out, which is part of the format too" {
  var dictionary = Dictionary.new(10_000), kept = List<Bool>()
  _ = dictionary.learn(Mask { width: 1, height: 1, coverage: [255] })
  for ink in [0, 13, 34, 47, 68, 89, 102, 123, 136, 157, 178, 191, 212] {
    kept.push(dictionary.add_rendition(key_in(u32(ink)), [0], none) is not none)
  }

  expect kept == List.filled(12, true) + [false] and dictionary.renditions.has_room(1)
}
