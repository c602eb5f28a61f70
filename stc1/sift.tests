import ./dictionary { Mask }
import ./finder { lift_cells }
import ./renditions { Key }
import ./sketch { sketch }

// Returns the row that's left on the canvas, and whether each cell that's kept is repeated.
fn sifted(
  row: Str,
  allowance: Int,
  dictionary: Dictionary = Dictionary.new(0),
) -> (List<Color>, List<Bool>) {
  var canvas = sketch([".".repeat(row.size), row, ".".repeat(row.size)])
  var found = lift_cells(edit canvas)
  sift(edit found, dictionary, edit canvas, allowance)
  (canvas.pixels.chunk(1, row.size), found.list.map(cell => cell.is_repeated))
}

test "a mark in three colors is kept only if it's repeated" {
  expect sifted(".95.z2.y3.y3.", 1000) == (sketch(["....z2......."]).pixels, [false, true, true])
}

test "when the allowance is spent, only copies of earlier cells are kept" {
  expect sifted(".95.59.95.", 1) == (sketch(["....59...."]).pixels, [true, true])
}

test "a cell that's in the dictionary needs no allowance" {
  var dictionary = Dictionary.new(4000)
  number = dictionary.learn(Mask { width: 2, height: 1, coverage: [255, 0] })
  key = Key { mask: u32(number), colors: Colors { background: 0, ink: 'z' } }
  dictionary.add_rendition(key, sketch(["z2"]).pixels)
  expect sifted(".z2.95.", 0, dictionary) == (sketch(["....95."]).pixels, [false])
}
