// Carries the last screen's cells over to a strip of this one. Most have the same pixels as before,
// and most of the rest have those of another rendition, as when a background fades.
import ./cover { Cover }
import ./geometry { Rect }
import ./layout { Placement, order_by_top }
import ./picture { Picture }
import ./renditions { Renditions }

pub const gone = u32.max_value()

data Changed { index: u32, hash: u32, box: Rect }

// It works down the strip a few rows at a time, while they're in the cache.
pub type Carrier {
  picture: Picture,
  renditions: read Renditions,
  strip: Rect,
  earlier: [Placement],
  order: List<u32>,
  done: Size = 0,
  pub readonly tallest: Int,
  changed: List<Changed> = [],
  pub readonly successors: List<u32>,  // For each earlier placement, the rendition there now.
}

pub fn Carrier.new(
  picture: Picture,
  renditions: read Renditions,
  strip: Rect,
  earlier: [Placement],
) -> Carrier {
  var tallest = 0
  for placement in earlier {
    tallest = max(tallest, renditions.patch(placement.rendition).height)
  }

  order = order_by_top(earlier, strip)
  Carrier {
    picture,
    renditions,
    strip,
    earlier,
    order,
    tallest,
    successors: List.filled(earlier.size, gone),
  }
}

// How many placements ahead the pixels are fetched.
const lookahead = 6

// Checks the cells whose tops are above a row, and covers those that are still there.
pub simd fn Carrier.advance(edit self, row: Int, edit cover: Cover, edit area_left: Int) {
  while @done < @order.size and @earlier[@order[@done]].top < row {
    if @order.get(@done + lookahead) is some(soon) {
      @renditions.prefetch_pixels(@earlier[soon].rendition)
    }

    index = @order[@done]
    @done += 1

    placement = @earlier[index]
    patch = @renditions.patch(placement.rendition)
    box = placement.box(patch)
    if box.area() > area_left or not box.touches(@strip, @picture.height) { continue }
    if patch.has_same_pixels(@picture.patch(box)) {
      @successors[index] = placement.rendition
      area_left -= box.area()
      cover.add(box)
    } else {
      hash = @picture.patch(box).hash()
      @renditions.prefetch_chain(hash)
      @changed.push(Changed { index, hash, box })
    }
  }

  @find_successors(edit cover, edit area_left)
}

// Each step of a search waits for memory, so all the searches take their steps together.
simd fn Carrier.find_successors(edit self, edit cover: Cover, edit area_left: Int) {
  for cell in @changed {
    if @renditions.likeliest(cell.hash) is some(number) { @renditions.prefetch_entry(number) }
  }

  for cell in @changed {
    if @renditions.likeliest(cell.hash) is some(number) { @renditions.prefetch_pixels(number) }
  }

  for cell in @changed {
    if cell.box.area() <= area_left
        and @renditions.find_pixels(@picture.patch(cell.box), cell.hash) is some(number) {
      @successors[cell.index] = u32(number)
      area_left -= cell.box.area()
      cover.add(cell.box)
    }
  }

  @changed.clear()
}
