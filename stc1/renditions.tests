type Few = Int where 0 <= it < 3
type Area = Int where 1 <= it <= 200
data Sample { mask: Few, ink: Few, area: Area, shade: Few }

fn Sample.key(self) -> Key {
  Key { mask: u32(@mask), colors: Colors { background: 0, ink: u32(@ink) } }
}

test "it may forget, but never gives the wrong pixels" (samples: List<Sample>) {
  var renditions = Renditions.new(each(1100, 4000)), model = Map<Key, List<Color>>()
  for sample in samples {
    pixels = List.filled(sample.area, u32(sample.shade))
    renditions.add(sample.key(), pixels)
    model[sample.key()] = pixels

    expect renditions.get(sample.key()) == pixels
    expect renditions.key_of(pixels, _ => true) == sample.key()
    expect renditions.key_of(pixels, _ => false) is none
    expect renditions.key_of(pixels + [9], _ => true) is none
    for key, latest in model {
      if renditions.get(key) is some(kept) { expect kept == latest }
    }
  }
}

test "with no memory, nothing is kept" {
  var renditions = Renditions.new(0)
  renditions.add(vacant.key, [1])
  expect renditions.get(vacant.key) is none
}
