// Carries the last screen's cells over to a strip of this one. Most have the same pixels as before,
// and most of the rest have those of another rendition, as when a background fades.
import ./cover { Cover }
import ./finder { Cell }
import ./geometry { Rect }
import ./heading { is_neighbor }
import ./layout { Placement }
import ./picture { Picture }
import ./renditions { Renditions }
import ./spots { Spot }

pub const gone = u32.max_value()

// What's carried over: each cell that's there or has a successor, or only words that haven't
// changed.
pub type Carrying = cells | words

data Changed { spot: Spot, hash: u32 }

// It works down the strip a few rows at a time, while they're in the cache.
pub type Carrier {
  picture: Picture,
  renditions: read Renditions,
  earlier: [Placement],
  spots: List<Spot>,
  done: Size = 0,
  changed: List<Changed> = [],
  pub readonly tallest: Int,
  pub readonly successors: List<u32>,  // For each earlier placement, the rendition there now.
}

// A few cells stay in place by chance, and those cost more than they save, since each breaks up a
// word. So on a screen that `has_fringes`, cells are only carried over if most of them have stayed.
pub fn Carrier.new(
  picture: Picture,
  renditions: read Renditions,
  strip: Rect,
  earlier: [Placement],
  has_fringes: Bool = false,
  carrying: Carrying = :cells,
) -> Carrier {
  var in_order = spots.by_top(earlier, renditions, strip), tallest = 0
  var successors = earlier.map(placement => placement.rendition)

  // The last screen may have had another size.
  in_order.retain(spot => {
    tallest = max(tallest, spot.extent.height())
    if spot.box().touches(strip, picture.height) { return true }
    successors[spot.index] = gone
    false
  })

  // Words are only known once the finder has lifted them, so nothing is covered before then.
  if carrying is :words {
    successors.fill(gone)
    return Carrier {
      picture,
      renditions,
      earlier,
      done: in_order.size,
      spots: in_order,
      tallest,
      successors,
    }
  }

  if has_fringes and not have_mostly_stayed(in_order, picture, renditions) {
    in_order.clear()
    successors.fill(gone)
  }

  Carrier { picture, renditions, earlier, spots: in_order, tallest, successors }
}

const sample_size = 64

fn have_mostly_stayed(all: [Spot], picture: Picture, renditions: Renditions) -> Bool {
  var lead = 0
  for i in 0..all.size by all.size / sample_size + 1 {
    is_same = renditions.pixels(all[i].extent).has_same_pixels(picture.patch(all[i].box()))
    lead += if is_same { 1 } else { -1 }
  }

  lead >= 0
}

// Checks the cells whose tops are above a row, and covers those that are still there.
pub fn Carrier.advance(edit self, row: Int, edit cover: Cover, edit area_left: Int) {
  end = @done + @spots[@done..].partition_point(spot => spot.top < row)
  area_left -= cover_same(
    @spots[@done..],
    end - @done,
    @picture,
    @renditions,
    area_left,
    edit cover,
    edit @changed,
  )
  @done = end
  @find_successors(edit cover, edit area_left)
}

// Small text may have no spaces that are wide enough to end a word, so this many cells are as good.
const long_run = 12

// Carries over the words among the finder's cells that haven't changed, and leaves it the others.
pub fn Carrier.carry_words(edit self, edit found: List<Cell>) {
  by_corner = Map.of(@spots, spot => ((Int(spot.left), Int(spot.top)), spot))
  earlier = found.map(cell => {
    spot = try by_corner.get((cell.box.left, cell.box.top))
    if spot.box() == cell.box
        and @renditions.pixels(spot.extent).has_same_pixels(@picture.patch(cell.box)) {
      some(spot.index)
    } else {
      none
    }
  })

  var others = List<Cell>(), start = 0
  while start < found.size {
    var end = start + 1
    while is_joined(found, end) and (earlier[end] is none) == (earlier[start] is none) { end += 1 }
    is_whole = end - start >= long_run or not (is_joined(found, start) or is_joined(found, end))
    for i in start..end {
      if is_whole and earlier[i] is some(index) {
        @successors[index] = @earlier[index].rendition
      } else {
        others.push(found[i])
      }
    }

    start = end
  }

  found = others
}

// Whether there's a cell here that goes on with the word of the one before.
fn is_joined(found: [Cell], at: Int) -> Bool {
  0 < at < found.size and is_neighbor(found[at - 1].box, found[at].box)
}

// Gives up the cells that are wholly hidden by `scrolled`.
pub fn Carrier.give_up(edit self, scrolled: Cover) {
  for spot in @spots {
    if scrolled.hides(spot.box()) { @successors[spot.index] = gone }
  }
}

// Visits each cell that's carried over or replaced, with its place among the earlier placements.
pub fn Carrier.each_carried(self, visit: fn(Int, Rect)) {
  for spot in @spots {
    if @successors[spot.index] != gone { visit(spot.index, spot.box()) }
  }
}

// Covers those of the first `count` spots that still have their pixels, and lists the others.
// Returns the area that it covered.
simd fn cover_same(
  all: [Spot],
  count: Size,
  picture: Picture,
  renditions: Renditions,
  max_area: Int,
  edit cover: Cover,
  edit changed: List<Changed>,
) -> Int {
  var area = 0
  for i, spot in all[..count] {
    box = spot.box()
    if spots.patch_at(all, i, renditions).has_same_pixels(picture.patch(box))
        and box.area() <= max_area - area {
      area += box.area()
      cover.add(box)
    } else {
      changed.push(Changed { spot, hash: 0 })
    }
  }

  area
}

// Each step of a search waits for memory, so all the searches take their steps together.
simd fn Carrier.find_successors(edit self, edit cover: Cover, edit area_left: Int) {
  for edit cell in @changed {
    cell.hash = @picture.patch(cell.spot.box()).hash()
    @renditions.prefetch_chain(cell.hash)
  }

  for cell in @changed {
    if @renditions.likeliest(cell.hash) is some(number) { @renditions.prefetch_entry(number) }
  }

  for cell in @changed {
    if @renditions.likeliest(cell.hash) is some(number) {
      @renditions.prefetch_pixels(@renditions.extent(number))
    }
  }

  for cell in @changed {
    box = cell.spot.box()
    @successors[cell.spot.index] = gone
    if box.area() <= area_left
        and @renditions.find_pixels(@picture.patch(box), cell.hash) is some(number) {
      @successors[cell.spot.index] = u32(number)
      area_left -= box.area()
      cover.add(box)
    }
  }

  @changed.clear()
}
