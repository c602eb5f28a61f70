// Carries the last screen's cells over to a strip of this one, wherever their pixels are the same.
import ./cover { Cover }
import ./geometry { Rect }
import ./layout { Placement, order_by_top }
import ./picture { Picture }
import ./renditions { Renditions }

// It works down the strip a few rows at a time, while they're in the cache.
pub type Carrier {
  picture: Picture,
  renditions: read Renditions,
  strip: Rect,
  earlier: [Placement],
  order: List<u32>,
  done: Size = 0,
  pub readonly tallest: Int,
  pub is_gone: List<Bool>,
}

pub fn Carrier.new(
  picture: Picture,
  renditions: read Renditions,
  strip: Rect,
  earlier: [Placement],
) -> Carrier {
  var tallest = 0
  for placement in earlier {
    tallest = max(tallest, renditions.patch(placement.rendition).height)
  }

  order = order_by_top(earlier, strip)
  Carrier {
    picture,
    renditions,
    strip,
    earlier,
    order,
    tallest,
    is_gone: List.filled(earlier.size, true),
  }
}

// How many placements ahead the pixels are fetched.
const lookahead = 6

// Checks the cells whose tops are above a row, and covers those that are still there.
pub simd fn Carrier.advance(edit self, row: Int, edit cover: Cover, edit area_left: Int) {
  while @done < @order.size and @earlier[@order[@done]].top < row {
    if @order.get(@done + lookahead) is some(soon) {
      @renditions.prefetch_pixels(@earlier[soon].rendition)
    }

    index = @order[@done]
    @done += 1

    placement = @earlier[index]
    patch = @renditions.patch(placement.rendition)
    box = placement.box(patch)
    if box.area() <= area_left
        and box.touches(@strip, @picture.height)
        and patch.has_same_pixels(@picture.patch(box)) {
      @is_gone[index] = false
      area_left -= box.area()
      cover.add(box)
    }
  }
}
