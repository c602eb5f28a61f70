// Makes series of screens that no program would draw, for tests: text on other text, across
// patches, lines and grain, and partly off the screen. Each screen is the last with a few changes.
import random
import ../smoothtext { Screen }
import ./drawing { Font, Rounding, blank, fill, paint }

type Shape = label(Text) | patch | grain(Int) | line

data Mark { shape: Shape, left: Int, top: Int, width: Int, height: Int, color: u32, behind: u32? }

pub type Collage {
  rng: random.Rng,
  font: Font,
  width: Int,
  height: Int,
  colors: List<u32>,
  marks: List<Mark> = [],
}

pub fn Collage.new(seed: Int, width: Int, height: Int) -> Collage {
  var rng = random.new(seed)
  font = Font.new(rng.between(6, min(max(height, 6), 24)), Rounding.all[rng.below(2)])
  colors: List<u32> = [0, 0xff_ff_ff, 0x01_00_00, 0xe0_30_30, u32(rng.below(1 << 24))]
  Collage { rng, font, width, height, colors }
}

// Adds or changes up to this many marks, and returns the screen. Now and then it has another size.
pub fn Collage.next_screen(edit self, changes: Int) -> Screen {
  for _ in 0..@rng.between(0, changes) {
    fresh = @any_mark()
    if edit @marks.get(@rng.below(@marks.size + changes)) is some(mark) {
      mark = match @rng.below(3) {
        0 => Mark { ..mark, shape: fresh.shape }
        1 => Mark { ..mark, behind: fresh.behind }
        else => Mark { ..mark, color: fresh.color }
      }
    } else {
      @marks.push(fresh)
    }
  }

  shrink = Int(@rng.below(8) == 0)
  var screen =
    blank(@width - shrink * @rng.below(@width), @height - shrink * @rng.below(@height), @colors[4])
  for number, mark in @marks { mark.draw(edit screen, @font, number) }
  screen
}

fn Collage.any_mark(edit self) -> Mark {
  shape: Shape = match @rng.below(12) {
    0 => :patch
    1 => :grain(1 << @rng.between(1, 8))
    2 => :line
    else => :label("{@rng.below(3000)}.1")
  }

  // Marks gather at the two sides of a wide screen, so that they meet each other and its edges.
  near_edge = @rng.between(-8, min(@width, 500))
  Mark {
    shape,
    left: if @rng.chance(0.8) { near_edge } else { @width - near_edge },
    top: @rng.between(-8, @height),
    width: @rng.between(1, 200),
    height: @rng.between(1, 20),
    color: @colors[@rng.below(5)],
    behind: if @rng.chance(0.5) { u32(@rng.below(8) * 0x02_11_00) } else { none },
  }
}

fn Mark.draw(self, edit screen: Screen, font: Font, seed: Int) {
  var rng = random.new(seed)
  match @shape {
    :label(text) => {
      if @behind is some(color) {
        fill(edit screen, @left - 4, @top, text.size * font.advance + 6, font.height, color)
      }

      font.draw(edit screen, @left, @top, text, @color)
    }
    :patch => fill(edit screen, @left, @top, @width, @height, @color)
    :grain(levels) => {
      for i in 0..@width * @height {
        color = u32((rng.below(levels) << 16) | (rng.below(levels) << 8) | rng.below(levels))
        paint(edit screen, @left + i % @width, @top + i / @width, color, 255, :once)
      }
    }
    :line => {
      for x in 0..@width {
        y = 256 * x * @height / @width
        paint(edit screen, @left + x, @top + y / 256, @color, 255 - y % 256, :once)
        paint(edit screen, @left + x, @top + y / 256 + 1, @color, y % 256, :once)
      }
    }
  }
}
