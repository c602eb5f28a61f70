import ../demo/drawing { fill }
import ../demo/page { draw_page }
import ./moves { still }

const strip = Rect { left: 0, top: 10, right: 120, bottom: 30 }

test "a strip's leftovers are read back, with a background in each hole" {
  var page = draw_page(120, 40, 0xff_ff_ff, 1, () => 0)
  holes = [
    Hole { box: Rect { left: 5, top: 4, right: 25, bottom: 14 }, background: 0x10_20_30 },
    Hole { box: Rect { left: 100, top: 25, right: 120, bottom: 40 }, background: 0xff_ff_ff },
  ]

  bytes = write(Picture { width: 120, height: 40, rgb: page.rgb }, strip, holes)
  fill(edit page, 5, 4, 20, 10, 0x10_20_30)
  fill(edit page, 100, 25, 20, 15, 0xff_ff_ff)
  var rgb = List.filled(3 * strip.area(), u8(0))
  expect read(bytes, strip, edit rgb) and rgb == page.rgb[3 * 120 * 10..3 * 120 * 30]
  expect not read(bytes[..bytes.size - 3], strip, edit rgb)
}

test "pixels that moves take aren't coded, even under a hole" {
  page = draw_page(120, 40, 0xff_ff_ff, 1, () => 0)
  picture = Picture { width: 120, height: 40, rgb: page.rgb }
  taken = [Rect { ..strip, right: 70 }, Rect { ..strip, left: 71, bottom: 28 }].map(box => Move {
    box,
    shift: still,
  })

  hole = Hole { box: Rect { left: 5, top: 4, right: 25, bottom: 14 }, background: 0x10_20_30 }
  bytes = write(picture, strip, [hole], taken)

  var rgb = List.filled(3 * strip.area(), u8(7))
  moves.draw(taken, picture, strip, edit rgb)
  expect read(bytes, strip, edit rgb, taken) and rgb == page.rgb[3 * 120 * 10..3 * 120 * 30]
  expect 8 * bytes.size < write(picture, strip, []).size
}
