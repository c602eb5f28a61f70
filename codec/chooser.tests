import ../demo/drawing { Font, blank, fill }
import ../demo/page { draw_page }
import ./carrier { Carrier }
import ./finder { Finder }
import ./scan
import ./series
import ./sketch { Sketch, sketch }

// Writes a cell in full on a copy of the writer, with no trial and no budget.
fn Chooser.bits_as(self, dictionary: Dictionary, picture: Picture, take draft: Draft) -> F64 {
  var spare = copy @writer, tried = take draft
  picture.patch(tried.heading.box).read_colors(edit tried.pixels)
  opening = code_opening(edit spare, @trail, tried.heading.box, tried.heading.colors.background)
  write_draft(edit spare, @section, @trail, opening, dictionary, picture, edit tried)
  24.0 * F64(spare.length().digits) - F64(spare.length().range).log2()
}

// Returns how many masks that were offered were reused, and how many were turned down.
fn expect_cheaper_choices(
  drawn: Sketch,
  may_nudge: Bool = false,
  earlier: Sketch? = none,
  section: Section = :lessons,
) -> (Int, Int) {
  picture = drawn.picture()
  var dictionary = Dictionary.new(100_000)
  if earlier is some(taught) {
    _ = series.pack(taught.picture(), none, :nothing, edit dictionary)
  }

  var chooser = Chooser.new(section), reused = 0, turned_down = 0
  for cell in cells_of(picture) {
    rendition = dictionary.renditions.find_pixels(picture.patch(cell.box), cell.hash)
    offer = if rendition is some(number) {
      chooser.vet(dictionary, picture, cell, Offer.of(dictionary, number))
    } else {
      picture.patch(cell.box).read_colors(edit chooser.draft.pixels)
      like = lookalike(
        dictionary,
        cell,
        chooser.draft.pixels,
        chooser.trail.last.colors.ink,
        edit chooser.effort,
      )
      if may_nudge { nudged_if_it_can_be(like, dictionary, chooser.draft.pixels) } else { like }
    }

    var expected: Heading? = none
    if offer is some(offered) {
      as_known = Heading {
        kind: :known(offered.key.mask),
        box: cell.box,
        colors: offered.key.colors,
      }

      // The plain pixels are weighed on the mask's background, and on the one that's around them.
      as_plain = Heading { ..as_known, kind: :plain }
      least_plain = min(
        chooser.bits_as(dictionary, picture, Draft { heading: as_plain }),
        chooser.bits_as(dictionary, picture, Draft {
          heading: Heading { ..as_plain, colors: cell.colors },
        }),
      )

      known = Draft {
        heading: as_known,
        rendition: offered.rendition,
        is_nudged: offered.is_nudged,
      }

      if chooser.bits_as(dictionary, picture, known) < least_plain {
        expected = as_known
        reused += 1
      } else {
        turned_down += 1
      }
    }

    opening = chooser.open(cell, offer)
    chooser.write(dictionary, picture, cell, opening, offer, _ => true)
    if expected is none {
      expect chooser.draft.heading.kind is :plain | :new
    } else {
      expect chooser.draft.heading == expected
    }

    cells.learn_from(edit chooser.draft, edit dictionary, cell.hash)
    chooser.trail = chooser.trail.then(chooser.draft.heading)
  }

  (reused, turned_down)
}

fn nudged_if_it_can_be(like: Offer?, dictionary: Dictionary, pixels: [Color]) -> Offer? {
  offer = try like
  coverage = dictionary.masks.get(offer.key.mask).coverage
  Offer { ..offer, is_nudged: nudges.can_nudge(offer.key.colors, coverage, pixels) }
}

fn cells_of(picture: Picture) -> List<Cell> {
  strip = Rect { left: 0, top: 0, right: picture.width, bottom: picture.height }
  empty = Dictionary.new(0)
  var carrier = Carrier.new(picture, empty.renditions, strip, [])
  var finder = Finder.new(picture, empty.renditions, strip, strip.area(), 1 << 20)
  _ = scan.scan(picture, strip, edit carrier, edit finder)
  finder.cells
}

type Ink = u32 where it <= 0xff_ffff

test "a known mask is reused exactly when it costs less than the plain pixels" (a: Ink, b: Ink) {
  font = Font.new(10, :twice)
  var screen = blank(60, 22, 0x20_20_20)
  font.draw(edit screen, 2, 1, "1.-7 1.-7", a)
  font.draw(edit screen, 2, 11, "7-.1 7-.1", b)
  _ = expect_cheaper_choices(Sketch { width: 60, height: 22, rgb: screen.rgb }, each(false, true))
}

test "on a page, a known mask is reused exactly when it's cheaper" (a: Ink, b: Ink, seed: u8) {
  set_time_limit(120s)
  rgb = [a, b].map(ink => draw_page(70, 26, 0x20_20_20, seed, () => ink).rgb)
  _ = expect_cheaper_choices(
    Sketch { width: 70, height: 52, rgb: rgb[0] + rgb[1] },
    section: :page_lessons,
  )
}

// Each stripe has a white dot, of one of two sizes.
fn dotted(backgrounds: [Ink; 3], places: [u8; 6]) -> Sketch {
  var screen = blank(60, 48, 0)
  for i, place in places {
    fill(edit screen, 0, 8 * i, 60, 8, backgrounds[place % 3])
    fill(edit screen, 8 + place % 32, 8 * i + 3, 1 + place / 128, 2, 0xff_ff_ff)
  }

  Sketch { width: 60, height: 48, rgb: screen.rgb }
}

test "a solid mark from another background is reused only when it's cheaper" (
  before: [Ink; 3],
  now: [Ink; 3],
  places: [u8; 6],
) {
  _ = expect_cheaper_choices(dotted(now, places), earlier: dotted(before, places))
}

// The second bar is close enough to the first to be offered its mask. But it's one flat blue, and
// nearly every pixel of the mask would need correcting.
const mottled_then_flat = [
  "..............", ".98989..zzzzz.", ".89898..zzzzz.", ".98989..zzzzz.", "..............",
]

test "a mask whose corrections cost more than the plain pixels is turned down" {
  expect expect_cheaper_choices(sketch(mottled_then_flat)) == (0, 1)
}

test "the laws about plain pixels hold for the cheapest cell there is" {
  drawn = sketch(["."])
  var chooser = Chooser.new(each(Section.all))
  chooser.draft.pixels = [0]
  opening = code_opening(edit chooser.writer, chooser.trail, chooser.draft.heading.box, 0)
  expect shortcut_is_safe(chooser, Dictionary.new(0), drawn.picture(), opening)
  expect keeping_is_cheaper(chooser, Dictionary.new(0), drawn.picture(), opening, 0, false)
}
