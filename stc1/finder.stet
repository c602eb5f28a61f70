// Finds the characters on a canvas, and lifts each one out as a cell with a background and an ink.
//
// There's no grid. A scan finds the top of some character, and the finder then follows its line to
// the left and right, so that the cells of a number or a sentence come out in reading order.
import ../codec/blend { Colors }
import ../codec/color { Color, distance }
import ../codec/geometry { Rect }
import ./canvas { Canvas }
import ./outline { Outliner }
import ./split

// `start` is where its pixels begin in Cells.pixels. `is_repeated` is set by the sift module.
pub data Cell { box: Rect, colors: Colors, start: Int, is_repeated: Bool = false }

// Cells may overlap, but between them they never have more pixels than the canvas.
pub data Cells { list: List<Cell> = [], pixels: List<Color> = [] }

pub fn Cells.pixels_of(self, cell: Cell) -> [Color] {
  @pixels[cell.start..cell.start + cell.box.area()]
}

// A texture can look like the start of a character at every step. So each band of columns earns a
// few looks for each of its pixels, and is skipped while failed outlines have left it in debt.
const band_width = 64
const looks_per_row = 8 * band_width
const max_saved_rows = 256

// Even the smallest text that can be read has more pixels than this for each character. Finding
// more cells than that would mean spending too long on specks, so the rest are left on the canvas.
const min_pixels_per_cell = 40

type Finder {
  max_cells: Int,
  cells: Cells = Cells {},
  in_debt_until: List<Int>,  // A row for each band, in units of looks.
  scan_row: Int = 0,
}

// Leaves each cell's background in its place.
pub fn lift_cells(edit canvas: Canvas) -> Cells {
  bands = canvas.width.ceil_div(band_width)
  var finder = Finder {
    max_cells: canvas.budgeted_area() / min_pixels_per_cell,
    in_debt_until: List.filled(bands, -max_saved_rows * looks_per_row),
  }

  for y in 1..canvas.height {
    finder.scan_row = y
    var x = 0
    while next_corner(canvas, x + 1, y) is some(corner) {
      x = corner
      if finder.can_afford(x) { finder.lift_line(edit canvas, x, y) }
    }
  }

  finder.cells
}

// Finds the next pixel that differs from a flat corner above it and to its left.
fn next_corner(canvas: Canvas, from: Int, y: Int) -> Int? {
  above = canvas.pixels.chunk(y - 1, canvas.width)
  row = canvas.pixels.chunk(y, canvas.width)
  for x in from..row.size {
    left = row[x - 1]
    if (row[x] != left) & (above[x] == left) & (above[x - 1] == left) { return x }
  }

  none
}

fn Finder.can_afford(self, x: Int) -> Bool {
  @cells.list.size < @max_cells and @in_debt_until[x / band_width] <= @scan_row * looks_per_row
}

// Lifts the word at a corner, and those on each side of it.
fn Finder.lift_line(edit self, edit canvas: Canvas, x: Int, y: Int) {
  background = canvas.at(x - 1, y)
  seed =
    @outline(canvas, background, Rect { left: x, top: y, right: x + 1, bottom: y + 1 }) else return
  first = @cells.list.size
  @lift_word(edit canvas, background, seed)

  // A line keeps the rows of all its words, so that it isn't lost at a period or a dash.
  var line = seed
  for step in [-1, 1] {
    while @next_word(canvas, background, line, step) is some(word) {
      @lift_word(edit canvas, background, word)
      line = Rect {
        left: min(line.left, word.left),
        top: word.top,
        right: max(line.right, word.right),
        bottom: word.bottom,
      }
    }
  }

  @cells.list[first..].sort_by(cell => cell.box.left)
  share_inks(edit @cells.list[first..])
}

// Looks past one end of a line, for as far as a wide space.
fn Finder.next_word(edit self, canvas: Canvas, background: Color, line: Rect, step: Int) -> Rect? {
  var x = if step < 0 { line.left - 1 } else { line.right }
  for _ in 0..line.height() + 4 {
    if not 0 <= x < canvas.width { return none }
    column = Rect { ..line, left: x, right: x + 1 }
    if not canvas.is_clear(column, background) {
      var outliner = Outliner.new(canvas, background)
      if outliner.is_wall(x, column) or not @can_afford(x) { return none }
      return @outline(canvas, background, column)
    }

    x += step
  }

  none
}

fn Finder.outline(edit self, canvas: Canvas, background: Color, start: Rect) -> Rect? {
  var outliner = Outliner.new(canvas, background)
  if not outliner.is_on_rule(start.left, start.top) or start.height() > 1 {
    if outliner.outline(start) is some(box)
        and @cells.pixels.size + box.area() <= canvas.pixels.size {
      return box
    }
  }

  edit debt = @in_debt_until[start.left / band_width]
  debt = max(debt, (@scan_row - max_saved_rows) * looks_per_row) + outliner.looks
  none
}

// A word is one or more characters that touch.
fn Finder.lift_word(edit self, edit canvas: Canvas, background: Color, word: Rect) {
  var left = word.left
  for right in split.character_ends(canvas, word, background) {
    box = canvas.trim_rows(Rect { ..word, left, right }, background)
    start = @cells.pixels.size
    canvas.lift(box, background, edit @cells.pixels)
    ink = @cells.pixels[start..].max_by(pixel => distance(pixel, background))
      else panic("a cell is empty")
    @cells.list.push(Cell { box, colors: Colors { background, ink }, start })
    left = right
  }
}

// A thin character may have no pixel that's fully covered, so its strongest pixel falls short of
// its ink. A bolder character on the same line then shows what the ink is.
fn share_inks(edit line: [Cell]) {
  for i in 1..line.size { line[i].colors = fuller(line[i].colors, line[i - 1].colors) }
  for i in reverse 1..line.size {
    line[i - 1].colors = fuller(line[i - 1].colors, line[i].colors)
  }
}

fn fuller(own: Colors, neighbor: Colors) -> Colors {
  if own == neighbor { return own }
  coverage = neighbor.nearest_coverage(own.ink)
  is_stronger = distance(neighbor.ink, own.background) > distance(own.ink, own.background)
  if is_stronger and coverage >= 128 and distance(neighbor.blend(coverage), own.ink) <= 4 {
    neighbor
  } else {
    own
  }
}
