import ./geometry { Rect }
import ./picture { with_zeros }
import ./sketch { sketch }

// Returns the corners in a row, less `indent`, with their backgrounds. The first pixel is repeated
// that many times, to move the row across the end of a block.
fn corners(indent: Int, above: Str, row: Str, hidden: Int = 0) -> List<(Int, Color)> {
  width = indent + row.size
  rows = [above, row].map(text => {
    with_zeros([0, 0, 0] + sketch([text[..1].repeat(indent) + text]).rgb, padded_size(width))
  })

  var cover = Cover.new(Rect { left: 0, top: 0, right: width, bottom: 1 })
  if hidden > 0 {
    cover.add(Rect { left: 0, top: 0, right: indent + hidden, bottom: 1 })
  }

  var blocks = List.filled(width.ceil_div(64), Block {}), found = List<(Int, Color)>()
  count =
    find_changes(rows[1], rows[0], List.filled(blocks.size, ~u64(0)), cover, 0, false, edit blocks)
  each_corner(
    blocks[..count],
    rows[1],
    rows[0],
    false,
    (x, color) => found.push((x - indent, color)),
  )
  found
}

test "the top of each mark on a flat color is a corner, unless it's hidden" {
  indent = each(0, 58, 61, 62, 63)
  expect corners(indent, "zzzzzzzz", "z59zz3zz") == [(1, 'z'), (5, 'z')]
  expect corners(indent, "zzzzzzzz", "z59zz3zz", hidden: 3) == [(5, 'z')]
}

test "a line that carries on from above has no corners" {
  expect corners(each(0, 70), "...59...", each(".59.....", ".....59.", "..5995..")).is_empty()
}

test "a mark that touches the top of its field is a corner" {
  expect corners(each(0, 58, 60, 63), "########", "#zzzz59z").has((5, 'z'))
}
