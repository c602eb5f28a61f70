// Splits a word whose characters touch. Smoothing often joins them by faint pixels, and without
// splitting, every pair of neighbors would need a mask of its own.
import ../codec/color { Color, distance }
import ../codec/geometry { Rect }
import ./canvas { Canvas }

// `peak` is a column's strongest pixel, and `bond` is the strongest pair of pixels that joins it to
// the column on its left, as a product.
data Column { peak: Int = 0, bond: Int = 0 }

// Returns the right edge of each character. Each has some ink, if the word does.
pub fn character_ends(canvas: Canvas, word: Rect, background: Color) -> List<Int> {
  columns = measure(canvas, word, background)
  var peak = 0
  for column in columns { peak = max(peak, column.peak) }

  // Between each two solid columns, cut at the weakest bond, unless even that one is strong.
  var ends = List<Int>(), weakest: Int? = none
  for x, column in columns {
    if weakest is some(at) and column.bond < columns[at].bond { weakest = x }
    if 3 * column.peak < peak { continue }
    if weakest is some(at) and 6 * columns[at].bond < peak * peak { ends.push(word.left + at) }
    weakest = if x + 1 < columns.size { x + 1 } else { none }
  }

  ends.push(word.right)
  ends
}

fn measure(canvas: Canvas, word: Rect, background: Color) -> List<Column> {
  var columns = List.filled(word.width(), Column {})
  for y in word.top..word.bottom {
    var left = 0
    for x, edit column in columns {
      strength = distance(canvas.at(word.left + x, y), background)
      column = Column { peak: max(column.peak, strength), bond: max(column.bond, left * strength) }
      left = strength
    }
  }

  columns
}
