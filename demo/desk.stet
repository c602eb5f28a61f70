// Makes series of desks, for tests: panes of prices, text and pictures that stay, scroll, tick or
// are replaced, each in its own way.
import random { Rng }
import ../smoothtext { Screen }
import ./board { draw_board }
import ./drawing { Font, Pane, blank, fill, paint }
import ./page { Prose, any_prose }

pub type Content = prices | text | noise | chart | tiles

// On each screen, `ticks` of its prices change. With these chances, it also scrolls by up to
// `max_step`, or shows something else. Unless `grid` is zero, lines that far apart stay put over
// it.
pub data Habits {
  content: Content,
  is_sideways: Bool = false,
  scrolls: F64 = 0.0,
  max_step: Int = 1,
  is_replaced: F64 = 0.0,
  ticks: Int = 0,
  grid: Int = 0,
}

// It shows part of a canvas that's twice as long, and whose ends meet.
data Window { pane: Pane, habits: Habits, seed: Int, canvas: Screen, offset: Int = 0 }

pub type Desk { rng: Rng, width: Int, height: Int, font: Font, windows: List<Window> = [] }

pub fn Desk.new(seed: Int, width: Int, height: Int) -> Desk {
  Desk { rng: random.new(seed), width, height, font: Font.new(14, :twice) }
}

// Fills a screen with up to twelve panes.
pub fn any_desk(seed: Int, width: Int, height: Int) -> Desk {
  var desk = Desk.new(seed, width, height), rng = random.new(seed + 1)
  (columns, rows) = [(1, 1), (1, 1), (2, 1), (2, 2), (4, 3)][rng.below(5)]
  for i in 0..columns * rows {
    (left, top) = (i % columns * width / columns, i / columns * height / rows)
    pane = Pane { left, top, width: width / columns, height: height / rows }
    desk.add(pane, Habits {
      content: [Content.prices, :prices, :prices, :text, :text, :chart, :tiles, :noise][rng.below(
        8
      )],
      is_sideways: rng.chance(0.3),
      scrolls: [0.0, 0.05, 0.5, 1.0][rng.below(4)],
      max_step: 1 << rng.below(10),
      is_replaced: [0.0, 0.0, 0.1, 1.0][rng.below(4)],
      ticks: pane.width * pane.height * [0, 1, 10, 100][rng.below(4)] / 300_000,
      grid: [0, 0, 0, 24, 80][rng.below(5)],
    })
  }

  desk
}

pub fn Desk.add(edit self, pane: Pane, habits: Habits) {
  seed = @rng.below(1 << 30)
  @windows.push(Window { pane, habits, seed, canvas: draw_canvas(pane, habits, @font, seed, seed) })
}

pub fn Desk.habits(self) -> List<Habits> { @windows.map(window => window.habits) }

pub fn Desk.next_screen(edit self) -> Screen {
  var screen = blank(@width, @height, 0x20_24_30)
  for edit window in @windows {
    window.advance(@font, edit @rng)
    window.draw(edit screen)
  }

  screen
}

fn Window.advance(edit self, font: Font, edit rng: Rng) {
  if rng.chance(@habits.is_replaced) {
    @canvas = draw_canvas(@pane, @habits, font, @seed, rng.below(1 << 30))
  }

  if rng.chance(@habits.scrolls) {
    half = if @habits.is_sideways { @pane.width / 2 } else { @pane.height / 2 }
    step = min(rng.between(1, @habits.max_step), half)
    @offset += if @seed % 2 == 0 { step } else { -step }
  }

  // These are the fields of `draw_board`. One in four flashes, and the others keep their
  // background.
  (field_width, field_height) = (8 * font.advance + 1, font.height + 1)
  for _ in 0..2 * @habits.ticks {
    left = field_width * rng.below(@canvas.width / field_width)
    top = field_height * rng.below(@canvas.height / field_height)
    behind = @canvas.rgb.load_be32(3 * (top * @canvas.width + left)) >> 8
    fill(
      edit @canvas,
      left,
      top,
      field_width - 1,
      font.height,
      if rng.chance(0.25) { 0x10_60_18 } else { behind },
    )
    font.draw(
      edit @canvas,
      left + 2 * font.advance - 2,
      top,
      "{rng.between(100, 999)}.{rng.between(10, 99)}",
      0x40_e0_70,
    )
  }
}

fn Window.draw(self, edit screen: Screen) {
  Pane { left, top, width, height } = @pane
  (across, down) = if @habits.is_sideways { (@offset, 0) } else { (0, @offset) }
  start = 3 * across.floor_mod(@canvas.width)
  for y in 0..height {
    row = @canvas.rgb.chunk((y + down).floor_mod(@canvas.height), 3 * @canvas.width)
    screen.rgb[3 * ((top + y) * screen.width + left)..][..3 * width].copy_from(
      (row[start..] + row)[..3 * width]
    )
  }

  if @habits.grid == 0 { return }
  for x in 0..width by @habits.grid { fill(edit screen, left + x, top, 1, height, 0x50_54_60) }
  for y in 0..height by @habits.grid { fill(edit screen, left, top + y, width, 1, 0x50_54_60) }
}

// Canvases with the same `style` look alike.
fn draw_canvas(pane: Pane, habits: Habits, font: Font, style: Int, seed: Int) -> Screen {
  (width, height) = if habits.is_sideways {
    (2 * pane.width, pane.height)
  } else {
    (pane.width, 2 * pane.height)
  }

  var rng = random.new(seed), styles = random.new(style)
  match habits.content {
    :prices => draw_board(width, height, font, seed).0
    :text => Prose { ..any_prose(edit styles), width, height }.draw(line => seed + line)
    :noise => Screen { width, height, rgb: rng.bytes(3 * width * height) }
    :chart => draw_chart(width, height, edit rng)
    :tiles => draw_tiles(width, height, styles.between(2, 40), 2 << styles.below(8), edit rng)
  }
}

// Smoothed lines that wander across it.
fn draw_chart(width: Int, height: Int, edit rng: Rng) -> Screen {
  var screen = blank(width, height, 0x08_08_0c)
  for top in 0..height by 60 {
    var y = 256 * (top + 30), slope = 0
    for x in 0..width {
      if x % 4 == 0 { slope = rng.between(-256, 256) }
      y = (y + slope).clamp(256 * top, 256 * (top + 58))
      paint(edit screen, x, y / 256, 0x60_c0_ff, 255 - y % 256, :once)
      paint(edit screen, x, y / 256 + 1, 0x60_c0_ff, y % 256, :once)
    }
  }

  screen
}

// Squares of flat colors, as on a heat map.
fn draw_tiles(width: Int, height: Int, side: Int, colors: Int, edit rng: Rng) -> Screen {
  var screen = blank(width, height, 0)
  for top in 0..height by side {
    for left in 0..width by side {
      fill(edit screen, left, top, side, side, u32(rng.below(colors) * 0x00_c3_01))
    }
  }

  screen
}
