// Makes series of boards that have a price in each field, for tests.
import random { Rng }
import ../smoothtext { Screen }
import ./drawing { blank, fill }
import ./face { Face, paper }

// What happens to a field: it's drawn afresh, or only its cents or its color change.
pub type Change = afresh | cents | color

// On each screen, each field changes with the chance `share`. With any `shades`, it's a heat map,
// whose fields are red or green at one of that many levels. Prices are below `max_cents`.
pub data Style {
  width: Int = 3840,
  height: Int = 2160,
  face: Face = :digits_14,
  field_width: Int = 70,
  field_height: Int = 21,
  shades: Int = 0,
  inks: List<u32> = [0xff_ff_ff],
  max_cents: Int = 100_000,
  share: F64 = 1.0,
  change: Change = :afresh,
}

pub fn any_style(edit rng: Rng, width: Int, height: Int) -> Style {
  inks: List<u32> = [0xff_ff_ff, 0xff_e0_40, 0x60_c0_ff]
  Style {
    width,
    height,
    face: [Face.digits_13, :digits_14, :subpixel_digits_14][rng.below(3)],
    field_width: rng.between(58, 90),
    field_height: rng.between(17, 24),
    shades: [0, 0, 1, 8, 8, 32][rng.below(6)],
    inks: inks[..[1, 1, 3][rng.below(3)]],
    max_cents: [1000, 100_000, 100_000][rng.below(3)],
    share: [0.02, 0.05, 0.1, 0.15, 0.3, 0.5, 0.8, 1.0][rng.below(8)],
    change: [Change.afresh, :afresh, :afresh, :cents, :color][rng.below(5)],
  }
}

data Field { cents: Int, background: u32, ink: u32 }

pub type Quotes { style: Style, rng: Rng, fields: List<Field> }

pub fn Quotes.new(seed: Int, style: Style) -> Quotes {
  var rng = random.new(seed)
  count = (style.width / style.field_width) * (style.height / style.field_height)
  fields = List.filled_by(count, _ => any_field(edit rng, style))
  Quotes { style, rng, fields }
}

fn any_field(edit rng: Rng, style: Style) -> Field {
  background = if style.shades == 0 {
    paper
  } else {
    u32(0x40 + 0x80 * rng.below(style.shades) / style.shades) << (8 * rng.between(1, 2))
  }

  Field {
    cents: rng.below(style.max_cents),
    background,
    ink: style.inks[rng.below(style.inks.size)],
  }
}

pub fn Quotes.next_screen(edit self) -> Screen {
  Style { width, height, face, field_width, field_height, share, change, .. } = @style
  var screen = blank(width, height, paper)
  columns = width / field_width
  for i, edit field in @fields {
    if @rng.chance(share) { field = field.changed(change, any_field(edit @rng, @style)) }
    (left, top) = (i % columns * field_width, i / columns * field_height)
    if field.background != paper {
      fill(edit screen, left, top, field_width, field_height, field.background)
    }

    price = "{field.cents / 100}.{(field.cents % 100).zero_pad(2)}"
    face.draw(edit screen, left + 4, top + 15, price, field.ink)
  }

  screen
}

fn Field.changed(self, change: Change, other: Field) -> Field {
  match change {
    :afresh => other
    :cents => Field { ..self, cents: @cents - @cents % 100 + other.cents % 100 }
    :color => Field { ..self, background: other.background }
  }
}
