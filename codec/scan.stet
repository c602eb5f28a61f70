// Goes down a strip once, lifting its cells and coding the backdrop that they leave.
import crc
import ./backdrop
import ./carrier { Carrier }
import ./changes { Block, compare_rows, each_corner, find_changes, padded_size }
import ./cover { Cover }
import ./finder { Finder }
import ./geometry { Rect }
import ./picture { Picture, with_zeros }

// A strip is too large to stay in the cache, so each job on it follows a few rows behind the last.
const band_rows = 8

// What's learned as the rows are first read from memory: their CRC-32C, and a bit for each pixel
// that differs from the one above.
type Survey { top: Int, bottom: Int, blocks: Size, differing: List<u64>, checksum: u32 = 0 }

fn Survey.new(strip: Rect) -> Survey {
  blocks = strip.width().ceil_div(64)
  var differing = List.filled(blocks * strip.height(), u64(0))
  differing[..blocks].fill(~u64(0))
  Survey { top: strip.top, bottom: strip.top, blocks, differing }
}

fn Survey.advance(edit self, picture: Picture, bottom: Int) {
  for y in max(@bottom, @top + 1)..bottom {
    edit words = @differing.chunk(y - @top, @blocks)
    with_row(
      picture,
      y,
      row => with_row(picture, y - 1, above => compare_rows(row, above, edit words)),
    )
  }

  @checksum =
    crc.crc32c(@checksum, picture.rgb[3 * picture.width * @bottom..3 * picture.width * bottom])
  @bottom = bottom
}

// Passes on a padded row. The rows on each side serve as padding, since what's in it doesn't
// matter.
inline fn with_row(picture: Picture, y: Int, use: fn([u8])) {
  (start, size) = (3 * y * picture.width - 3, padded_size(picture.width))
  is_inside = 0 <= start <= picture.rgb.size - size
  spare: List<u8> = if is_inside {
    []
  } else {
    with_zeros([0, 0, 0] + picture.rgb.chunk(y, 3 * picture.width), size)
  }

  use(if is_inside { picture.rgb[start..] } else { spare[..] })
}

// Returns the backdrop, what the cells hide, and the CRC-32C of the strip's pixels. The
// `unsearched` boxes count as hidden from the start.
pub simd fn scan(
  picture: Picture,
  strip: Rect,
  edit carrier: Carrier,
  edit finder: Finder,
  unsearched: [Rect] = [],
) -> (backdrop.Writer, Cover, u32) {
  var writer = backdrop.Writer.new(picture.width, picture.at(0, strip.top))
  var survey = Survey.new(strip)
  var cover = Cover.new(strip)
  for box in unsearched { cover.add(box) }
  var blocks = List.filled(survey.blocks, Block {})
  for y in strip.top..strip.bottom {
    // A line's old cells have to be covered before the finder follows it, down to its periods.
    if (y - strip.top) % band_rows == 0 {
      carried_to = y + band_rows + carrier.tallest + carrier.tallest / 2
      survey.advance(picture, min(carried_to + carrier.tallest, strip.bottom))
      carrier.advance(carried_to, edit cover, edit finder.area_left)
    }

    with_row(picture, y, row => {
      (differing, is_first) = (survey.differing.chunk(y - strip.top, blocks.size), y == strip.top)
      var count = find_changes(row, writer.above, differing, cover, y, is_first, edit blocks)
      each_corner(blocks[..count], row, writer.above, is_first, (x, background) => {
        finder.lift_line(x, y, background, edit cover)
      })

      if is_first {
        count = find_changes(row, writer.above, differing, cover, y, false, edit blocks)
      }

      writer.write_row(row, cover, y, edit blocks[..count])
    })
  }

  (writer, cover, survey.checksum)
}

// Codes the backdrop again, behind a cover that's already complete.
pub simd fn backdrop_behind(picture: Picture, strip: Rect, cover: Cover) -> backdrop.Writer {
  var writer = backdrop.Writer.new(picture.width, picture.at(0, strip.top))
  var blocks = List.filled(strip.width().ceil_div(64), Block {})
  differing = List.filled(blocks.size, ~u64(0))
  for y in strip.top..strip.bottom {
    with_row(picture, y, row => {
      count = find_changes(row, writer.above, differing, cover, y, false, edit blocks)
      writer.write_row(row, cover, y, edit blocks[..count])
    })
  }

  writer
}
