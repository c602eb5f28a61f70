// Makes screens that are slow to pack, for tests: lines of gray marks that look alike, on black.
import random
import ../smoothtext { Screen }
import ./drawing { blank }

// One mark of each line is a pixel taller than the rest, so the line is found there. `lead` says
// how far along that is, in hundredths. Each of the `kinds` of mark has its own noise: up to
// `grain` levels of gray, and `tint` more in each channel. With `has_fringes`, each mark's top row
// is blue, which makes the screen a page.
pub data Tiling {
  width: Int = 3840,
  height: Int = 2160,
  mark_width: Int,
  mark_height: Int,
  lead: Int = 0,
  kinds: Int = 1,
  grain: Int = 0,
  tint: Int = 0,
  has_fringes: Bool = false,
}

// None has more pixels than a 4K screen.
const screens = [(3840, 2160), (3840, 2160), (65_535, 16), (65_535, 126), (126, 65_535)]
const marks = [(1, 1), (3, 4), (6, 6), (9, 14), (29, 29), (120, 90)]
const kind_counts = [1, 30, 300, 3000, 1 << 30]

pub fn any_tiling(edit rng: random.Rng) -> Tiling {
  (width, height) = screens[rng.below(screens.size)]
  (mark_width, mark_height) = marks[rng.below(marks.size)]
  Tiling {
    width,
    height,
    mark_width,
    mark_height: min(mark_height, height - 2),
    lead: 50 * rng.below(3),
    kinds: kind_counts[rng.below(kind_counts.size)],
    grain: rng.below(30),
    tint: rng.below(1 << rng.between(2, 6)),
  }
}

pub fn Tiling.draw(self) -> Screen {
  var screen = blank(@width, @height, 0), rng = random.new(1)
  grays = List.filled_by(@mark_width * @mark_height, _ => 60 + rng.below(100))
  columns = (@width - 1) / (@mark_width + 1)
  for top in 2..=@height - @mark_height by @mark_height + 2 {
    for column in 0..columns {
      corner = top * @width + 1 + column * (@mark_width + 1)
      if column == (columns - 1) * @lead / 100 { screen.rgb.chunk(corner - @width, 3).fill(99) }
      var noise = random.new(rng.below(@kinds))
      for i, gray in grays {
        shade = gray + noise.below(@grain + 1)
        edit pixel = screen.rgb.chunk(corner + i / @mark_width * @width + i % @mark_width, 3)
        for edit level in pixel { level = u8(shade + noise.below(@tint + 1)) }
        if @has_fringes and i < @mark_width { pixel[..2].fill(0) }
      }
    }
  }

  screen
}
