import bytes
import ../codec/blend { Colors }

fn near(dictionary: Dictionary, shape: Shape) -> List<Int> {
  var numbers = List<Int>()
  dictionary.each_near(shape, number => numbers.push_unique(number))
  numbers
}

test "a mask is found by its shape, at another scale and with other rounding" {
  var dictionary = Dictionary.new(40_000)
  falling = dictionary.learn(Mask { width: 2, height: 2, coverage: [255, 40, 0, 100] })
  _ = dictionary.learn(Mask { width: 2, height: 2, coverage: [0, 100, 255, 255] })
  _ = dictionary.learn(Mask { width: 4, height: 1, coverage: [255, 40, 0, 100] })
  expect near(dictionary, Shape.of(2, 2, i => [60, 9, 0, 24][i])) == [falling]
}

type Row = List<u8> where 1 <= it.size <= 300
type SmallLimit = Int where 0 <= it <= 12_000

test "it keeps the latest masks, and never outgrows its limit" (
  limit: SmallLimit,
  rows: List<Row>,
) {
  var dictionary = Dictionary.new(limit), model = List<Row>()
  for row in rows {
    if not dictionary.can_hold(row.size) { continue }
    number = dictionary.learn(Mask { width: row.size, height: 1, coverage: row })
    if number == 0 { model.clear() }
    model.push(row)
    key = Key { mask: u32(number), colors: Colors { background: 0, ink: 1 } }
    expect dictionary.renditions.get(key) is none
    dictionary.add_rendition(key, row.map(coverage => u32(coverage)))

    expect number == model.size - 1 and dictionary.size == model.size
    for i, kept in model { expect dictionary.mask(i).coverage == kept }
    expect near(dictionary, Shape.of(row.size, 1, i => row[i])).all(found => found < model.size)
  }

  expect heap_bytes(dictionary) <= limit
}

// Measures the real layout and the allocator's rounding, which the claim about memory can't see.
fn heap_bytes(dictionary: Dictionary) -> Int {
  (whole, empty) = (bytes.memory_size(dictionary), bytes.memory_size(Dictionary.new(0)))
  (whole else panic("it can be measured")) - (empty else panic("it can be measured"))
}

test "the allocator's rounding is within the limit, at every scale" {
  var limit = 864
  while limit < 8 << 20 {
    expect heap_bytes(Dictionary.new(limit)) <= limit
    limit += limit / 9
  }
}

test "it forgets only when it's full" {
  var dictionary = Dictionary.new(5600)
  (area, room) = each((1, 10), (typical_area, 10), (3 * typical_area, 3))
  mask = List.filled(area, u8(9))
  for count in 0..2 * room {
    expect dictionary.learn(Mask { width: area, height: 1, coverage: mask }) == count % room
  }
}
