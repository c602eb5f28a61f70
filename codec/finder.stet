// Finds the characters in a strip, and lifts each one out as a cell with a background and an ink.
//
// There's no grid. The finder is shown a corner of some character, and then follows its line to the
// left and right, so that the cells of a number or a sentence come out in reading order. A
// character that crosses the strip's edge is lifted whole.
import ./blend { Colors }
import ./color { Color, distance }
import ./cover { Cover }
import ./geometry { Rect }
import ./outline { Outliner, is_on_rule, is_one_color }
import ./picture { Picture }
import ./renditions { Renditions }
import ./sift { Sift, Sifting }
import ./split { Splitter }

// `hash` is of its pixels, and `rendition` is one that has just those, if there is any. That
// one may have been on another background.
pub data Cell { box: Rect, colors: Colors, hash: u32, rendition: Int? }

// A texture can look like the start of a character at every step. So each band of columns earns a
// little effort for each of its rows, and is skipped while failed outlines have left it in debt.
const band_width = 64
const effort_per_row = 64
const max_saved_rows = 128

// Even the smallest text that can be read has more pixels than this for each character. Finding
// more cells than that would mean spending too long on specks, so the rest are left on the
// backdrop. This has to stay well above the `pixels_per_cell` that a reader allows.
const min_pixels_per_cell = 40

// A column of one color that goes down this far from the top of a field is a grid line.
const grid_line_height = 10

pub type Finder {
  picture: Picture,
  renditions: read Renditions,
  strip: Rect,
  max_cells: Int,
  pub area_left: Int,
  sift: Sift,
  taken: Cover?,
  outliner: Outliner,
  splitter: Splitter = Splitter.new(),
  in_debt_until: List<Int>,  // A row for each band, in units of effort.
  pub cells: List<Cell> = [],
}

// Between them, the cells have at most `area_left` pixels. The finder's time is in proportion to
// `budgeted_area`. Cells that are wholly `taken` from the last screen are to be dropped, so they
// aren't sifted, and leave the time for those that changed. Those at the strip's top may be kept.
// No cell reaches into an `unsearched` box that goes from the strip's top to its bottom.
pub fn Finder.new(
  picture: Picture,
  renditions: read Renditions,
  strip: Rect,
  area_left: Int,
  budgeted_area: Int,
  sifting: Sifting = :usual,
  take taken: Cover? = none,
  unsearched: [Rect] = [],
) -> Finder {
  from picture, renditions

  Finder {
    picture,
    renditions,
    strip,
    max_cells: budgeted_area / min_pixels_per_cell,
    area_left,
    sift: Sift.new(budgeted_area, sifting),
    taken,
    outliner: Outliner.new(picture, unsearched.filter(box => box.height() == strip.height())),
    in_debt_until: List.filled(
      picture.width.ceil_div(band_width),
      -max_saved_rows * effort_per_row,
    ),
  }
}

// Lifts the word at a corner, and those on each side of it, and adds them to the cover.
pub simd fn Finder.lift_line(edit self, x: Int, y: Int, background: Color, edit cover: Cover) {
  if (cover.word(x / 64, y) >> (x % 64)) & 1 == 1 or not @can_afford(x, y) { return }
  if not @may_start_text(x, y, background) { return }

  // Whatever is in the rows above has had its chance. This is what soon stops a chart's line.
  first = @cells.size
  (seed_limit, limit) = if y == @strip.top { (0, 0) } else { (y - 2, y - 16) }
  @outliner.start(background, Rect { left: x, top: y, right: x + 1, bottom: y + 1 })
  var line = @lift_word(x, y, seed_limit, background, edit cover) else return

  // A line keeps the rows of all its words, so that it isn't lost at a period or a dash. Going
  // left, the cells are listed backward, and then turned around once.
  @cells[first..].reverse()
  while @outliner.next_ink(line.left - 1, -1) is some(column) {
    count = @cells.size
    word = @lift_word(column, y, limit, background, edit cover) else break
    @cells[count..].reverse()
    line = Rect { ..word, right: max(line.right, word.right) }
  }

  @cells[first..].reverse()
  if (@outliner.top, @outliner.bottom) != (line.top, line.bottom) {
    @outliner.start(background, Rect { ..line, left: line.right })
  }

  while @outliner.next_ink(line.right, 1) is some(column) {
    line = @lift_word(column, y, limit, background, edit cover) else break
  }

  share_inks(edit @cells[first..])
}

inline fn Finder.may_start_text(self, x: Int, y: Int, background: Color) -> Bool {
  if @picture.at(x, y) == background { return false }

  // With no background above it, it has to be at the top of a field, and not on a thin line.
  if y == @strip.top or @picture.at(x, y - 1) != background {
    is_field = @has_color_before(x, y + 2, background)
      or (y == @strip.top and @has_color_before(x, y - 2, background))
    if not is_field or is_one_color(@picture, x, y, y + grid_line_height) { return false }
  }

  x + 1 == @picture.width
    or @picture.at(x + 1, y) != @picture.at(x, y)
    or not is_on_rule(@picture, x, y)
}

// Whether one of the four pixels to the left of a place has a color. Any row off the screen does.
inline fn Finder.has_color_before(self, x: Int, y: Int, color: Color) -> Bool {
  if not 0 <= y < @picture.height { return true }
  for column in max(x - 4, 0)..x {
    if @picture.at(column, y) == color { return true }
  }

  x == 0
}

inline fn Finder.can_afford(self, x: Int, y: Int) -> Bool {
  @cells.size < @max_cells and @in_debt_until[x / band_width] <= y * effort_per_row
}

// A word is one or more characters that touch. Returns its outline, if any of them was lifted.
simd fn Finder.lift_word(
  edit self,
  x: Int,
  y: Int,
  highest: Int,
  background: Color,
  edit cover: Cover,
) -> Rect? {
  if not @can_afford(x, y) { return none }
  (count, effort) = (@cells.size, @outliner.effort)
  if @outliner.outline(x, highest) is some(word) {
    @lift_characters(word, background, edit cover)
    if @cells.size > count { return word }
  }

  edit debt = @in_debt_until[x / band_width]
  debt = max(debt, (y - max_saved_rows) * effort_per_row) + @outliner.effort - effort + 4
  none
}

inline fn Finder.lift_characters(edit self, word: Rect, background: Color, edit cover: Cover) {
  // Most words that are no wider than a character are one that's already known.
  if word.width() <= word.height() + 2 {
    box = @outliner.trim(word.left, word.right)
    if @lift(box, background, edit cover, only_if_known: true) { return }
  }

  if not @outliner.may_be_text(word) { return }
  var left = word.left
  for i in 0..@splitter.split(@picture.patch(word), background) {
    right = word.left + @splitter.ends[i]
    _ = @lift(@outliner.trim(left, right), background, edit cover)
    left = right
  }
}

// Returns whether the box is now hidden.
simd fn Finder.lift(
  edit self,
  box: Rect,
  background: Color,
  edit cover: Cover,
  only_if_known: Bool = false,
) -> Bool {
  if cover.hides(box) { return true }
  if box.area() > @area_left { return false }

  patch = @picture.patch(box)
  hash = patch.hash()
  rendition = @renditions.find_pixels(patch, hash)
  ink = if rendition is some(number) {
    @renditions.key(number).colors.ink
  } else if only_if_known {
    return false
  } else if @taken is some(taken) and box.top != @strip.top and taken.hides(box) {
    background
  } else {
    @sift.admit(patch, hash, background) else return false
  }

  @area_left -= box.area()
  cover.add(box)
  @cells.push(Cell { box, colors: Colors { background, ink }, hash, rendition })
  true
}

// A thin character may have no pixel that's fully covered, so its strongest pixel falls short of
// its ink. A bolder character on the same line then shows what the ink is.
inline fn share_inks(edit line: [Cell]) {
  for i in 1..line.size { line[i].borrow_ink(line[i - 1].colors) }
  for i in reverse 1..line.size { line[i - 1].borrow_ink(line[i].colors) }
}

inline fn Cell.borrow_ink(edit self, neighbor: Colors) {
  if @rendition is none and @colors != neighbor { @colors = fuller(@colors, neighbor) }
}

fn fuller(own: Colors, neighbor: Colors) -> Colors {
  if distance(neighbor.ink, own.background) <= distance(own.ink, own.background) { return own }
  coverage = neighbor.nearest_coverage(own.ink)
  if coverage >= 128 and distance(neighbor.blend(coverage), own.ink) <= 4 { neighbor } else { own }
}
