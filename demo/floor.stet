// A made-up series of 4K screens from a trading floor: a ruled board of prices that change, flash
// and fade, a scrolling chart, and now and then a photograph.
import random
import ../smoothtext { Screen }
import ./drawing { Font, blank, fill, paint }

const width = 3840
const height = 2160

const field_width = 60
const field_height = 17

// The chart takes the top right sixth of the screen.
const chart_left = 2560
const chart_height = 1080
const chart_step = 4

const rule: u32 = 0x30_34_40
const stripes: List<u32> = [0x10_12_18, 0x18_1c_26]
const inks: List<u32> = [0xe8_e8_e8, 0x40_e0_70, 0xff_58_50, 0xff_b0_30, 0x60_c0_ff]
const flashes: List<u32> = [0x10_90_30, 0xa0_20_20]
const fade_steps = 24

// `fade` counts down from `fade_steps` after a flash.
data Price { left: Int, top: Int, text: Text = "", ink: u32 = 0, flash: u32 = 0, fade: Int = 0 }

pub type Floor {
  rng: random.Rng,
  fonts: List<Font>,
  prices: List<Price> = [],
  lines: List<List<F64>> = [],
  number: Int = 0,
}

pub fn Floor.new(seed: Int) -> Floor {
  var floor = Floor { rng: random.new(seed), fonts: [Font.new(12, :twice), Font.new(13, :twice)] }
  for top in 0..=height - field_height by field_height {
    right = if top < chart_height { chart_left } else { width }
    for left in 0..=right - field_width by field_width {
      var price = Price { left, top }
      price.change(edit floor.rng)
      floor.prices.push(price)
    }
  }

  for line in 0..6 { floor.lines.push([F64(chart_height * (line + 1) / 7)]) }
  floor
}

pub fn Floor.characters(self) -> Int { @prices.sum(price => price.text.size) }

pub fn Floor.next_screen(edit self) -> Screen {
  for edit price in @prices {
    price.fade = max(price.fade - 1, 0)
    if @rng.below(20) == 0 {
      price.change(edit @rng)
      if @rng.below(8) == 0 {
        (price.flash, price.fade) = (flashes[@rng.below(2)], fade_steps)
      }
    }
  }

  var screen = blank(width, height, rule)
  for price in @prices {
    price.draw(edit screen, @fonts[price.left / (8 * field_width) % 2])
  }

  @draw_chart(edit screen)
  @number += 1
  if @number % 10 == 0 { @draw_photograph(edit screen) }
  screen
}

fn Price.change(edit self, edit rng: random.Rng) {
  @text = "{["", "+", "-"][rng.below(3)]}{rng.between(50, 1200)}.{rng.below(100).zero_pad(2)}"
  @ink = inks[rng.below(inks.size)]
}

fn Price.draw(self, edit screen: Screen, font: Font) {
  stripe = stripes[@top / field_height % 2]
  var background = u32(0)
  for shift in [0, 8, 16] {
    (from, to) = (Int(u8.wrap(stripe >> shift)), Int(u8.wrap(@flash >> shift)))
    background |= u32(from + (to - from) * @fade / fade_steps) << shift
  }

  fill(edit screen, @left, @top, field_width - 1, field_height - 1, background)
  font.draw(edit screen, @left + field_width - 2 - @text.size * font.advance, @top + 2, @text, @ink)
}

// Each line is a random walk, which moves one step to the left on each screen.
fn Floor.draw_chart(edit self, edit screen: Screen) {
  columns = width - chart_left
  fill(edit screen, chart_left, 0, columns, chart_height, 0x08_08_0c)
  for x in chart_left..width by 80 { fill(edit screen, x, 0, 1, chart_height, rule) }
  for y in 0..chart_height by 60 { fill(edit screen, chart_left, y, columns, 1, rule) }

  for number, edit line in @lines {
    line.remove(0)
    while line.size <= columns / chart_step {
      last = line.last() else F64(chart_height * (number + 1) / 7)
      line.push((last + 16.0 * (@rng.float() - 0.5)).clamp(20.0, F64(chart_height - 20)))
    }

    for x in 0..columns {
      from = line[x / chart_step]
      slope = (line[x / chart_step + 1] - from) / F64(chart_step)
      center = from + slope * F64(x % chart_step)
      middle = center.to_int_clamped(0, chart_height)
      for y in middle - 4..=middle + 4 {
        inside = 1.3 - (F64(y) - center).abs() / (1.0 + slope * slope).sqrt()
        coverage = (255.0 * inside).to_int_clamped(0, 255)
        paint(edit screen, chart_left + x, y, inks[number % inks.size], coverage, :twice)
      }
    }
  }
}

// Waves of color, with grain that's partly shared by the three channels.
fn Floor.draw_photograph(edit self, edit screen: Screen) {
  (left, top) = (@rng.below(width / 2), @rng.below(height / 2))
  across = List.filled_by(width, i => 50.0 * (F64(i) / 37.0).sin() + 20.0 * (F64(i) / 5.3).sin())
  for y in top..top + height / 2 {
    for x in left..left + width / 2 {
      grain = @rng.next()
      for channel in 0..3 {
        wave = across[(x + y / 3 + 40 * channel) % width] + 0.6 * across[y + x / 7]
        noise = Int(grain & 7) + Int((grain >> (8 + 8 * channel)) & 3)
        screen.rgb[3 * (y * width + x) + channel] =
          u8((120.0 + wave).to_int_clamped(0, 245) + noise)
      }
    }
  }
}
