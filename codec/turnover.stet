// Tells how much of a strip's text has changed since the last screen. This only makes choices.
import ./carrier { gone }
import ./finder { Cell }
import ./layout { Placement }
import ./renditions { Renditions }

// Columns this wide in which nothing has changed don't count, so that a still window can't hide how
// busy its neighbor is.
const band_width = 256

// These count cells. One that's replaced by another character is both `lost` and `fresh`.
pub data Turnover { kept: Int = 0, recolored: Int = 0, lost: Int = 0, fresh: Int = 0 }

// `successors` are those of the `earlier` cells, and `found` are the strip's other cells.
pub fn Turnover.of(
  earlier: [Placement],
  successors: [u32],
  found: [Cell],
  renditions: Renditions,
) -> Turnover {
  var turnover = Turnover { fresh: found.size }
  var kept = List.filled(65_536 / band_width, 0), has_changed = List.filled(kept.size, false)
  for cell in found { has_changed[cell.box.left / band_width] = true }
  for i, placement in earlier {
    band = placement.left / band_width
    if successors[i] == placement.rendition {
      kept[band] += 1
      continue
    }

    has_changed[band] = true
    if successors[i] == gone {
      turnover.lost += 1
    } else if renditions.key(successors[i]).mask == renditions.key(placement.rendition).mask {
      turnover.recolored += 1
    } else {
      turnover.lost += 1
      turnover.fresh += 1
    }
  }

  for band, count in kept {
    if has_changed[band] { turnover.kept += count }
  }

  turnover
}

// Fewer changes than this cost little, however they're coded.
const few_changes = 32

fn Turnover.cells(self) -> Int { @kept + @recolored + @fresh }

// Whether so many cells have taken others' places that whole words may be cheaper.
pub fn Turnover.is_busy(self) -> Bool {
  min(@lost, @fresh) > max(@cells() / 10, few_changes)
    or @recolored > max(@cells() / 3, few_changes)
}

pub fn Turnover.is_mostly_fresh(self) -> Bool { @fresh > max(4 * @cells() / 5, few_changes) }
