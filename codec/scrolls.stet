// Guesses how far each tile of a screen has scrolled. This only makes choices.
//
// Each row of a tile is hashed, so that a column of tiles becomes a *lane* of numbers, in which a
// scroll up or down is a shift. Each row of tiles is a lane too, for scrolls to the left and right.
// A grid that stays put doesn't hide a scroll: the lines that run along a lane are the same in
// every number, and those that cross it spoil only a few.
import crc
import parallel
import ./color { mix }
import ./moves { Shift }
import ./picture { Picture }

// What's left of the smallest pane, after it has scrolled by half, still has whole tiles in it.
pub const tile = 32

// `across` has a list for each row of tiles, and `down` one for each column. Zero is no guess.
pub type Scrolls { across: List<List<i32>>, down: List<List<i32>> }

// Adds the guesses for the tiles in these ranges, as far as there are any.
pub fn Scrolls.add_guesses(self, columns: (Int, Int), rows: (Int, Int), edit shifts: List<Shift>) {
  for row in max(rows.0, 0)..min(rows.1, @across.size) {
    for column in max(columns.0, 0)..min(columns.1, @down.size) {
      (x, y) = (@across[row][column], @down[column][row])
      if x != 0 { shifts.push_unique(Shift { x }) }
      if y != 0 { shifts.push_unique(Shift { y }) }
    }
  }
}

// The hashes of a row of tiles: of each column of pixels, and of each tile's rows in turn.
data Band { columns: List<u32>, rows: List<u32> }

pub fn find(picture: Picture, last: Picture) -> Scrolls {
  bands = parallel.filled_by(
    picture.height.ceil_div(tile),
    row => (Band.of(picture, row), Band.of(last, row)),
  )
  down = parallel.filled_by(picture.width.ceil_div(tile), column => {
    var now = List<u32>(), before = List<u32>()
    for (ours, theirs) in bands {
      now.extend(ours.rows.chunk(column, tile))
      before.extend(theirs.rows.chunk(column, tile))
    }

    shifts_along(now[..picture.height], before[..picture.height])
  })

  Scrolls {
    across: parallel.map(bands, ((ours, theirs)) => shifts_along(ours.columns, theirs.columns)),
    down,
  }
}

simd fn Band.of(picture: Picture, row: Int) -> Band {
  var sums = List.filled(3 * picture.width, u16(0))
  var rows = List.filled(picture.width.round_up(tile), u32(0))
  for y in row * tile..min((row + 1) * tile, picture.height) {
    levels = picture.rgb.chunk(y, sums.size)
    for i, edit sum in sums { sum = sum *% 0x9e35 +% u16(levels[i]) }
    for column in 0..picture.width.ceil_div(tile) {
      rows[column * tile + y % tile] = crc.crc32c(0, levels.chunk_up_to(column, 3 * tile))
    }
  }

  columns = List.filled_by(
    picture.width,
    x => mix(mix(mix(0, sums[3 * x]), sums[3 * x + 1]), sums[3 * x + 2]),
  )
  Band { columns, rows }
}

// A tile looks up this many of its steps, and tries this many of the nearest places on each side
// for each.
const max_anchors = 4
const max_places = 8

// A tile alone may fit in several places, so this much of the lane on each side has a say too.
const margin = 48

// Hashes each number with the one before it, or gives zero if they're the same.
inline fn steps_of(lane: [u32]) -> List<u32> {
  List.filled_by(lane.size, i => if i == 0 or lane[i] == lane[i - 1] {
    0
  } else {
    mix(lane[i - 1], lane[i])
  })
}

// Returns a shift for each tile of a lane.
simd fn shifts_along(lane: [u32], last_lane: [u32]) -> List<i32> {
  var shifts = List.filled(lane.size.ceil_div(tile), i32(0))
  if lane == last_lane { return shifts }

  // A step tells something only if it wasn't there before.
  (now, before) = (steps_of(lane), steps_of(last_lane))
  is_telling = List.filled_by(now.size, i => u32(Int(now[i] != 0 and now[i] != before[i])))
  var index = List<Int>(), telling = List<Int>(), latest = 0
  for i, step in before {
    if step != 0 { index.push(entry_for(before, i)) }
  }

  index.sort_by_int(entry => entry)
  for number, edit shift in shifts {
    (start, end) = (number * tile, min((number + 1) * tile, now.size))
    telling.clear()
    for i in start..end {
      if is_telling[i] == 1 { telling.push(i) }
    }

    // A shift has to explain a third of the tile, and a lone step needs another to back it up.
    if telling.is_empty() { continue }
    needed = telling.size.ceil_div(3)
    var best = 3
    each_candidate(now, index, telling, latest, candidate => {
      own = agreement(now, before, is_telling, start, end, candidate)
      if own < needed { return }
      score = 2 * own + agreement(now, before, is_telling, start - margin, end + margin, candidate)
      if score > best { (best, shift) = (score, i32(candidate)) }
    })

    if shift != 0 { latest = shift }
  }

  shifts
}

// A step, above its place.
inline fn entry_for(steps: [u32], at: Int) -> Int { (Int(steps[at]) << 16) + at }

// Visits the last tile's shift, and then those that lead to an anchor's copies, nearest first.
inline fn each_candidate(now: [u32], index: [Int], telling: [Int], latest: Int, visit: fn(Int)) {
  if latest != 0 { visit(latest) }
  for k in 0..telling.size by telling.size.ceil_div(max_anchors) {
    wanted = entry_for(now, telling[k])
    middle = index.partition_point(entry => entry < wanted)
    for step in 0..max_places {
      for place in [middle + step, middle - 1 - step] {
        if index.get(place) is some(entry)
            and entry >> 16 == wanted >> 16
            and entry - wanted != latest {
          visit(entry - wanted)
        }
      }
    }
  }
}

// How many of the telling steps in a range are found at a shift.
inline fn agreement(
  now: [u32],
  before: [u32],
  is_telling: [u32],
  from: Int,
  to: Int,
  shift: Int,
) -> Int {
  (start, end) = (max(from, max(-shift, 0)), min(to, now.size - max(shift, 0)))
  if start >= end { return 0 }
  (ours, theirs, weights) =
    (now[start..end], before[start + shift..end + shift], is_telling[start..end])
  var count = u32(0)
  for i in 0..ours.size {
    count = count +% if ours[i] == theirs[i] { weights[i] } else { 0 }
  }

  count
}
