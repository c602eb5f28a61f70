import random
import ../demo/board { draw_board }
import ../demo/collage { Collage }
import ../demo/drawing { Font, blank, fill }
import ../demo/page { Prose, draw_page }
import ./color { Color }
import ./mask_table { Mask }

// A difference might not spoil a screen until much later, or only in a rare case.
fn expect_same_contents(ours: Dictionary, theirs: Dictionary, strip_count: Size) {
  expect ours.masks.size == theirs.masks.size and ours.renditions.size == theirs.renditions.size
  expect ours.has_pages == theirs.has_pages
  for number in 0..ours.masks.size { expect ours.masks.get(number) == theirs.masks.get(number) }

  var our_pixels = List<Color>(), their_pixels = List<Color>()
  for number in 0..ours.renditions.size {
    key = ours.renditions.key(number)
    expect ours.renditions.find(key) == number and theirs.renditions.find(key) == number
    ours.renditions.patch(number).read_colors(edit our_pixels)
    theirs.renditions.patch(number).read_colors(edit their_pixels)
    expect our_pixels == their_pixels
  }

  for number in 0..=strip_count {
    expect ours.layout.strip(number) == theirs.layout.strip(number)
  }
}

// Returns what was forgotten before the screen.
fn expect_in_step(
  picture: Picture,
  overdue: Forgetting,
  edit packing: Dictionary,
  edit unpacking: Dictionary,
) -> Forgetting {
  bytes = pack(picture, 0, overdue, edit packing).bytes
  parts = packet.read(bytes) else panic("the packet was refused")
  expect unpack(parts, edit unpacking) == picture.rgb
  expect_same_contents(packing, unpacking, parts.strips.size)
  parts.header.forgetting
}

test "both ends have the same dictionary and layout after every screen" (seed: u32) {
  set_time_limit(120s)
  var rng = random.new(seed), collage = Collage.new(seed, 120, 50)
  limit = [1500, 3000, 48_000, 20_000, 100_000][rng.below(5)]
  var packing = Dictionary.new(limit), unpacking = Dictionary.new(limit)
  for _ in 0..6 {
    screen = collage.next_screen(12)
    picture = Picture { width: screen.width, height: screen.height, rgb: screen.rgb }
    overdue: Forgetting = if rng.chance(0.8) { :nothing } else { Forgetting.all[rng.below(3)] }
    _ = expect_in_step(picture, overdue, edit packing, edit unpacking)
  }
}

// At this width, a strip has 16 rows. Each strip has a price that flashes, and most text stays.
fn flashing(font: Font, shade: Color) -> List<u8> {
  var screen = blank(32_768, 32, 0x10_10_10)
  for top in [1, 17] {
    font.draw(edit screen, 4, top, "0123456789 98765 43210", 0xff_ff_ff)
    fill(edit screen, 200, top, 60, font.height, shade)
    font.draw(edit screen, 204, top, if top == 1 { "40.96" } else { "41.27" }, 0xff_ff_ff)
  }

  screen.rgb
}

test "both ends stay in step as strips bring new renditions, and when those are forgotten" {
  set_time_limit(120s)
  var packing = Dictionary.new(16_000), unpacking = Dictionary.new(16_000)
  font = Font.new(14, :twice)
  ways = [u32(0x10_90_10), 0x10_70_10, 0x10_50_10, 0x10_30_10].map(shade => {
    rgb = flashing(font, shade)
    expect_in_step(
      Picture { width: 32_768, height: 32, rgb },
      :nothing,
      edit packing,
      edit unpacking,
    )
  })

  expect ways == [:nothing, :nothing, :nothing, :renditions]
}

// At this width, a strip has 16 rows, so the second line is in two. Returns whether it was packed
// as a page, and the size of its lessons.
fn expect_page_in_step(
  seeds: [Int],
  edit packing: Dictionary,
  edit unpacking: Dictionary,
) -> (Bool, Size) {
  prose = Prose { width: 16_000, height: 40, inks: [0, 0x80_00_00, 0x00_40_80], vocabulary: 60 }
  text = prose.draw(line => seeds[line])
  var rgb = blank(32_768, 40, prose.paper).rgb
  for y in 0..40 {
    rgb.chunk(y, 3 * 32_768)[..48_000].copy_from(text.rgb.chunk(y, 48_000))
  }

  bytes = pack(Picture { width: 32_768, height: 40, rgb }, 0, :nothing, edit packing).bytes
  parts = packet.read(bytes) else panic("the packet was refused")
  expect unpack(parts, edit unpacking) == rgb
  expect_same_contents(packing, unpacking, parts.strips.size)
  (parts.header.kind.is_page, parts.lessons.size)
}

test "a page's familiar cells are lessons too, unless they've stayed where they were" {
  set_time_limit(120s)
  var packing = Dictionary.new(2 << 20), unpacking = Dictionary.new(2 << 20)
  packed = [[1, 2, 3], [1, 2, 3], [3, 1, 2], [3, 1, 2]].map(
    seeds => expect_page_in_step(seeds, edit packing, edit unpacking)
  )
  expect packed.map(one => one.0) == [true, false, true, false]
  sizes = packed.map(one => one.1)
  expect 20 * sizes[1] < sizes[2] and 20 * sizes[3] < sizes[2] < sizes[0]
}

test "a board costs no more after a page, though its masks have high numbers" {
  set_time_limit(120s)
  var packing = Dictionary.new(2 << 20)
  for _ in 0..5000 {
    _ = packing.learn(Mask { width: 1, height: 1, coverage: [9] })
  }

  var unpacking = copy packing
  (page, board) =
    (draw_page(200, 40, 0xff_ff_ff, 1, () => 0), draw_board(600, 150, Font.new(14), 1).0)
  _ = expect_in_step(
    Picture { width: 200, height: 40, rgb: page.rgb },
    :nothing,
    edit packing,
    edit unpacking,
  )
  expect packing.has_pages

  picture = Picture { width: 600, height: 150, rgb: board.rgb }
  var crowded = copy packing, empty = Dictionary.new(2 << 20)
  expect pack(picture, 0, :nothing, edit crowded).bytes.size
    < pack(picture, 0, :nothing, edit empty).bytes.size + 50
  for overdue in Forgetting.all {
    _ = expect_in_step(picture, overdue, edit packing, edit unpacking)
    expect packing.has_pages == (overdue is not :everything)
  }
}

test "cells that scrolled are in both ends' layouts, and are then carried over" {
  set_time_limit(120s)
  var packing = Dictionary.new(200_000), unpacking = Dictionary.new(200_000)
  board = draw_board(400, 200, Font.new(14), 1).0
  (first, second) = (board.rgb[..1200 * 150], board.rgb[1200 * 31..1200 * 181])
  (before, picture) = (
    Picture { width: 400, height: 150, rgb: first },
    Picture { width: 400, height: 150, rgb: second },
  )
  _ = expect_in_step(before, :nothing, edit packing, edit unpacking)
  var plain = copy packing
  _ = pack(picture, 0, :nothing, edit plain)

  packed = pack(picture, 0, :nothing, edit packing, before)
  parts = packet.read(packed.bytes) else panic("the packet was refused")
  expect unpack(parts, edit unpacking, first) == second and packed.pixels_taken > 400 * 100
  expect_same_contents(packing, unpacking, 1)
  expect strip_packer.pack(picture, 0, packing).carried == plain.layout.strip(0).size
}
