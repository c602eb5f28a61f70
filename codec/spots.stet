// Puts a strip's placements in the order that its rows are worked on, each with its rendition's
// size.
import ./geometry { Rect }
import ./layout { Placement, are_within }
import ./picture { Patch }
import ./renditions { Extent, Renditions }

// `index` is its place in the list of placements.
pub data Spot { left: u16 = 0, top: u16 = 0, index: u32 = 0, extent: Extent = Extent.unset() }

pub inline fn Spot.box(self) -> Rect {
  Rect { left: @left, top: @top, right: @left + @extent.width(), bottom: @top + @extent.height() }
}

// Any that start outside the strip count as being in its nearest row.
pub fn by_top(placements: [Placement], renditions: Renditions, strip: Rect) -> List<Spot> {
  require 0 <= strip.top < strip.bottom <= 65_535, placements.size < 1 << 32
  claim result.size == placements.size
  claim if are_within(placements, renditions.size) {
    every spot in result { renditions.covers(spot.extent) }
  }

  // These count the placements, so they can't wrap.
  var starts = List.filled(strip.height() + 1, u32(0))
  for i, placement in placements {
    // Each row's count is kept one place up, so that a running sum gives where it starts.
    invariant every row in 0..starts.size { starts[row] == in_row(placements[..i], strip, row - 1) }

    renditions.prefetch_entry(placement.rendition)
    edit count = starts[row_in(strip, placement.top) + 1]
    count = count +% 1
  }

  prove every row in 0..=starts.size {
    above(placements, strip, row)
      == above(placements, strip, row - 1) + in_row(placements, strip, row - 1)
  }

  for row in 1..starts.size {
    invariant every k in 0..starts.size {
      starts[k]
        == if k < row { above(placements, strip, k) } else { in_row(placements, strip, k - 1) }
    }

    starts[row] += starts[row - 1]
  }

  var spots = List.filled(placements.size, Spot {})
  for i, placement in placements {
    invariant every row in 0..starts.size {
      starts[row] == above(placements, strip, row) + in_row(placements[..i], strip, row)
    }

    invariant if are_within(placements, renditions.size) {
      every spot in spots { renditions.covers(spot.extent) }
    }

    Placement { left, top, rendition } = placement
    edit start = starts[row_in(strip, top)]
    spots[start] = Spot { left, top, index: u32(i), extent: renditions.extent(rendition) }
    start = start +% 1
  }

  spots
}

spec fn in_row(placements: [Placement], strip: Rect, row: Int) -> Int {
  placements.count(placement => placement_row(placement, strip) == row)
}

spec fn above(placements: [Placement], strip: Rect, row: Int) -> Int {
  placements.count(placement => placement_row(placement, strip) < row)
}

spec fn placement_row(placement: Placement, strip: Rect) -> Int {
  min(max(Int(placement.top), strip.top), strip.bottom - 1) - strip.top
}

inline fn row_in(strip: Rect, y: Int) -> Int {
  min(max(y, strip.top), strip.bottom - 1) - strip.top
}

// How many spots ahead the pixels are fetched.
const lookahead = 8

// Returns a spot's pixels, and starts to load those of a later one.
pub inline fn patch_at(spots: [Spot], at: Size, renditions: Renditions) -> Patch {
  renditions.prefetch_pixels(spots[min(at + lookahead, spots.size - 1)].extent)
  renditions.pixels(spots[at].extent)
}
