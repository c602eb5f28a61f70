import ./mask_table { Mask }
import ./range_coder { Reader, Writer }

fn one_mask() -> MaskTable {
  var masks = MaskTable.new(1000)
  _ = masks.learn(Mask { width: 2, height: 3, coverage: [1, 2, 3, 4, 5, 6] })
  masks
}

// Stops at the first heading that's refused.
fn code_all<C: Coder>(
  edit coder: C,
  masks: MaskTable,
  width: Int,
  given: [Heading],
) -> List<Heading> {
  var trail = Trail {}, coded = List<Heading>()
  screen = Rect { left: 0, top: 0, right: width, bottom: 40 }
  for each_given in given {
    opening = code_opening(edit coder, trail, each_given.box, each_given.colors.background)
    heading = code_heading(edit coder, trail, opening, masks, screen, each_given) else break
    trail = trail.then(heading)
    coded.push(heading)
  }

  coded
}

fn write_all(headings: [Heading]) -> List<u8> {
  var writer = Writer.new(slot_count)
  expect code_all(edit writer, one_mask(), 300, headings) == headings
  writer.finish()
}

fn read_all(bytes: [u8], count: Int, masks: MaskTable, width: Int) -> List<Heading> {
  var reader = Reader.new(slot_count, bytes)
  code_all(edit reader, masks, width, List.filled(count, unread))
}

fn heading_at(kind: Kind, left: Int, top: Int, background: Color, ink: Color) -> Heading {
  box = Rect { left, top, right: left + 2, bottom: top + 3 }
  Heading {
    kind,
    box,
    colors: Colors { background, ink: if kind is :plain { background } else { ink } },
  }
}

type Pick = Int where 0 <= it < 3
type Near = Int where 0 <= it < 16
data Sample { kind: Pick, left: Near, top: Near, background: Pick, ink: Pick }

test "headings are read back" (samples: List<Sample>) {
  kinds: List<Kind> = [:known(0), :new, :plain]
  colors: List<Color> = [0, 0xff_ff_ff, 0x12_34_56]
  headings = samples.map(
    it => heading_at(kinds[it.kind], it.left, it.top, colors[it.background], colors[it.ink])
  )
  expect read_all(write_all(headings), headings.size, one_mask(), 300) == headings
}

test "more colors than a palette holds are read back" {
  headings = List.filled_by(3000, i => heading_at(:new, 0, 0, u32(i % 1100), u32(i * i % 1999)))
  expect read_all(write_all(headings), headings.size, one_mask(), 300) == headings
}

test "a row of the same character costs well under a byte each" {
  expect write_all(List.filled_by(100, i => heading_at(:known(0), 3 * i, 9, 0, 0xff))).size < 24
}

test "an unknown mask, or a box that's off the screen, is refused" {
  bytes = write_all([heading_at(:known(0), 298, 0, 0, 1)])
  expect read_all(bytes, 1, one_mask(), 300).size == 1
  expect read_all(bytes, 1, one_mask(), 299).is_empty()
  expect read_all(bytes, 1, MaskTable.new(1000), 300).is_empty()
}
