import bytes

// The allocator hands out whole pages.
const page_size = 4096

fn heap_bytes(kept: Kept) -> Int {
  (whole, empty) = (bytes.memory_size(kept), bytes.memory_size(Kept.new(0)))
  (whole else panic("it can be measured")) - (empty else panic("it can be measured"))
}

// This measures the list's real room, which the claim about its size can't see.
test "no more than the last screen is kept, whatever was kept before" {
  var kept = Kept.new(921_600)
  for (width, height) in [(320, 480), (640, 480), (480, 640), (641, 480), (640, 480), (64, 64)] {
    rgb = List.filled(3 * width * height, u8.wrap(width))
    kept.keep(Picture { width, height, rgb })
    fits = width != 641
    expect heap_bytes(kept) == if fits { rgb.size.round_up(page_size) } else { 0 }
    expect (kept.source_for(width, height)?.rgb == rgb[..]) == fits
  }

  kept.forget()
  expect heap_bytes(kept) == 0
}
