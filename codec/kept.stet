// The last screen's pixels, which each end keeps if its allowance holds them.
import ./geometry { Side }
import ./picture { Picture }

pub type ScreenAllowance = Int where 0 <= it <= 0xffff_ffff

// With nothing kept, it has a screen of no pixels.
pub type Kept {
  pub readonly allowance: ScreenAllowance,
  width: Side = 0,
  height: Side = 0,
  rgb: List<u8> = [],
}
  claim @rgb.size == 3 * @width * @height and @rgb.size <= @allowance

pub fn Kept.new(allowance: ScreenAllowance) -> Kept {
  claim result.allowance == allowance

  Kept { allowance }
}

// Returns the kept screen, if one of this size may take pixels from it.
pub fn Kept.source_for(self, width: Side, height: Side) -> Picture? {
  claim (result is not none) == (width == @width and height == @height and width * height > 0)
  claim if result is some(last) {
    last.width == width and last.height == height and last.rgb == @rgb
  }

  if (width, height) != (@width, @height) or @rgb.is_empty() { return none }
  Picture { width, height, rgb: @rgb }
}

// Keeps a screen in place of the last, or else nothing if it doesn't fit.
pub fn Kept.keep(edit self, screen: Picture) {
  require screen.rgb.size == 3 * screen.width * screen.height
  claim never panics
  claim @allowance == old @allowance
  claim if screen.rgb.size <= @allowance {
    @width == screen.width and @height == screen.height and @rgb == screen.rgb
  } else {
    @rgb.is_empty()
  }

  if screen.rgb.size == @rgb.size {
    @rgb.copy_from(screen.rgb)
  } else {
    // This frees the old one first, so there are never two, and no room is left over.
    @forget()
    if screen.rgb.size > @allowance { return }
    @rgb = copy screen.rgb
  }

  (@width, @height) = (screen.width, screen.height)
}

pub fn Kept.forget(edit self) {
  claim @allowance == old @allowance and @rgb.is_empty()

  self = Kept.new(@allowance)
}
