import random
import ../demo/drawing { Font, blank }
import ./dictionary { Dictionary }
import ./picture { Picture }
import ./series
import ./strip_packer { PackedStrip }

const lines = 30

// Packs a strip for the second time. Each line has `text` in the first band, with a new random
// character for each x, and `still` in the other three.
fn second_strip(text: Str, still: Str = "") -> PackedStrip {
  var rng = random.new(1)
  screens = List.filled_by(2, _ => {
    var screen = blank(4 * band_width, 16 * lines, 0), font = Font.new(14)
    for top in 0..screen.height by 16 {
      var line = ""
      for c in text.chars {
        line.push_char(if c == 'x' { Char("0123456789.+-"[rng.below(13)]) } else { c })
      }

      for i, words in [line[..], still, still, still] {
        font.draw(edit screen, i * band_width + 4, top, words, 0xff_ff_ff)
      }
    }

    screen
  })

  pictures = screens.map(one => Picture { width: one.width, height: one.height, rgb: one.rgb })
  var dictionary = Dictionary.new(400_000)
  _ = series.pack(pictures[0], none, :nothing, edit dictionary)
  strip_packer.pack(pictures[1], 0, dictionary)
}

test "a changed digit on each line doesn't make a strip busy" {
  packed = second_strip("3089  6935  358x")
  expect not packed.turnover.is_busy() and packed.for_lessons.all(cell => cell.rendition is none)
}

test "a busy strip carries over its words that stayed, and not the digits that did by chance" {
  packed = second_strip("xxxxxx  6935  xxxxxx")
  expect packed.carried == 4 * lines and packed.for_lessons.size == 12 * lines
}

test "still text beside a busy band doesn't hide that it's busy" {
  packed = second_strip("xxxxxx", "035689035689035689035689")
  expect packed.carried == 3 * 24 * lines and packed.for_lessons.size == 6 * lines
}
