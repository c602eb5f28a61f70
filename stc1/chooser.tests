import ../demo/drawing { Font, blank }
import ./finder { lift_cells }
import ./sift { sift }
import ./sketch { sketch }

// Writes a cell in full on a copy of the writer, with no trial and no budget.
fn bits_as(
  writer: Writer,
  trail: Trail,
  dictionary: Dictionary,
  canvas: Canvas,
  heading: Heading,
  pixels: [Color],
) -> F64 {
  var spare = copy writer, draft = Draft { heading, pixels }
  write(edit spare, trail, dictionary, canvas, edit draft)
  8.0 * F64(spare.length().bytes) - F64(spare.length().range).log2()
}

// Returns how many masks that were offered were reused, and how many were turned down.
fn expect_cheaper_choices(take picture: Canvas) -> (Int, Int) {
  var canvas = take picture, dictionary = Dictionary.new(100_000)
  var found = lift_cells(edit canvas)
  sift(edit found, dictionary, edit canvas, 100_000)

  var writer = Writer.new(cells.slot_count), trail = Trail {}, reused = 0, turned_down = 0
  for cell in found.list {
    pixels = found.pixels_of(cell)
    var draft = Draft { pixels }
    choose(edit writer, trail, dictionary, canvas, cell, true, edit draft)

    if recognize(dictionary, trail, cell, pixels) is some(offer) {
      as_plain = Heading { kind: :plain, box: cell.box, colors: cell.colors }
      offer_bits = bits_as(writer, trail, dictionary, canvas, offer, pixels)
      if offer_bits < bits_as(writer, trail, dictionary, canvas, as_plain, pixels) {
        expect draft.heading == offer
        reused += 1
      } else {
        expect draft.heading.kind is :plain | :new
        turned_down += 1
      }
    } else {
      expect draft.heading.kind is :plain | :new
    }

    write(edit writer, trail, dictionary, canvas, edit draft)
    finish_cell(draft, edit trail, edit dictionary, edit canvas)
  }

  (reused, turned_down)
}

type Ink = u32 where it <= 0xff_ffff

test "a known mask is reused exactly when it costs less than the plain pixels" (a: Ink, b: Ink) {
  font = Font.new(10, :twice)
  var screen = blank(60, 22, 0x20_20_20)
  font.draw(edit screen, 2, 1, "1.-7 1.-7", a)
  font.draw(edit screen, 2, 11, "7-.1 7-.1", b)
  _ = expect_cheaper_choices(Canvas.of_rgb(60, 22, screen.rgb))
}

// The second bar is close enough to the first to be offered its mask. But it's one flat blue, and
// nearly every pixel of the mask would need correcting.
const mottled_then_flat = [
  "..............", ".98989..zzzzz.", ".89898..zzzzz.", ".98989..zzzzz.", "..............",
]

test "a mask whose corrections cost more than the plain pixels is turned down" {
  expect expect_cheaper_choices(sketch(mottled_then_flat)) == (0, 1)
}

test "a cell that fits a mask badly gets its own, if it has copies to pay for that" {
  rows = mottled_then_flat.map(row => "{row}{row[7..]}")
  var canvas = sketch(rows.map(row => row[..]))
  var dictionary = Dictionary.new(100_000), found = lift_cells(edit canvas)
  sift(edit found, dictionary, edit canvas, 100_000)
  expect write_cells(found, edit dictionary, edit canvas).1 == Counts { reused: 1, learned: 2 }
}
