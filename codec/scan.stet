// Goes down a strip once, lifting its cells and coding the backdrop that they leave.
import ./backdrop
import ./changes { Block, each_corner, find_changes, padded_size }
import ./cover { Cover }
import ./finder { Finder }
import ./geometry { Rect }
import ./picture { Picture, with_zeros }

// `cover` starts with whatever cells are already known to be there.
pub simd fn scan(
  picture: Picture,
  strip: Rect,
  edit cover: Cover,
  edit finder: Finder,
) -> backdrop.Writer {
  var writer = backdrop.Writer.new(picture.width, picture.at(0, strip.top)), spare = List<u8>()
  var blocks = List.filled(picture.width.ceil_div(64), Block {})
  size = padded_size(picture.width)
  for y in strip.top..strip.bottom {
    // The rows on each side serve as padding, since what's in it doesn't matter.
    start = 3 * y * picture.width - 3
    is_inside = 0 <= start <= picture.rgb.size - size
    if not is_inside {
      spare = with_zeros([0, 0, 0] + picture.rgb.chunk(y, 3 * picture.width), size)
    }

    row = if is_inside { picture.rgb[start..start + size] } else { spare[..] }

    var count = find_changes(row, writer.above, cover, y, y == strip.top, edit blocks)
    each_corner(blocks[..count], row, writer.above, y == strip.top, (x, background) => {
      finder.lift_line(x, y, background, edit cover)
    })

    if y == strip.top {
      count = find_changes(row, writer.above, cover, y, false, edit blocks)
    }

    writer.write_row(row, cover, y, edit blocks[..count])
  }

  writer
}
