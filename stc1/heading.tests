import ./dictionary { Mask }
import ./range_coder { Reader, Writer }

fn black_canvas(width: Int) -> Canvas {
  Canvas { width, height: 40, pixels: List.filled(width * 40, u32(0)) }
}

fn one_mask() -> Dictionary {
  var dictionary = Dictionary.new(4000)
  _ = dictionary.learn(Mask { width: 2, height: 3, coverage: [1, 2, 3, 4, 5, 6] })
  dictionary
}

fn code_all<C: Coder>(
  edit coder: C,
  dictionary: Dictionary,
  canvas: Canvas,
  given: [Heading],
) -> List<Heading> {
  var trail = Trail {}, coded = List<Heading>()
  for each_given in given {
    heading = code_heading(edit coder, trail, dictionary, canvas, each_given) else break
    trail = trail.then(heading)
    coded.push(heading)
  }

  coded
}

fn write_all(headings: [Heading]) -> List<u8> {
  var writer = Writer.new(slot_count)
  expect code_all(edit writer, one_mask(), black_canvas(300), headings) == headings
  writer.finish()
}

// Reads up to the first heading that's refused.
fn read_all(bytes: [u8], count: Int, dictionary: Dictionary, width: Int) -> List<Heading> {
  var reader = Reader.new(slot_count, bytes)
  code_all(edit reader, dictionary, black_canvas(width), List.filled(count, unread))
}

fn heading_at(kind: Kind, left: Int, top: Int, background: Color, ink: Color) -> Heading {
  box = Rect { left, top, right: left + 2, bottom: top + 3 }
  Heading {
    kind,
    box,
    colors: Colors { background, ink: if kind is :plain { background } else { ink } },
  }
}

type Pick = Int where 0 <= it < 3
type Near = Int where 0 <= it < 16
data Sample { kind: Pick, left: Near, top: Near, background: Pick, ink: Pick }

test "headings are read back" (samples: List<Sample>) {
  kinds: List<Kind> = [:known(0), :new, :plain]
  colors: List<Color> = [0, 0xff_ff_ff, 0x12_34_56]
  headings = samples.map(
    it => heading_at(kinds[it.kind], it.left, it.top, colors[it.background], colors[it.ink])
  )
  expect read_all(write_all(headings), headings.size, one_mask(), 300) == headings
}

test "a row of the same character costs well under a byte each" {
  expect write_all(List.filled_by(100, i => heading_at(:known(0), 3 * i, 9, 0, 0xff))).size < 24
}

test "an unknown mask, or a box that's off the canvas, is refused" {
  bytes = write_all([heading_at(:known(0), 298, 0, 0, 1)])
  expect read_all(bytes, 1, one_mask(), 300).size == 1
  expect read_all(bytes, 1, one_mask(), 299).is_empty()
  expect read_all(bytes, 1, Dictionary.new(4000), 300).is_empty()
}
