import ./range_coder { Reader, Writer }

test "every residual is read back" {
  var writer = Writer.new(residual_slots)
  for value in -128..128 { expect code_residual(edit writer, 0, i8(value)) == value }
  bytes = writer.finish()
  var reader = Reader.new(residual_slots, bytes)
  for value in -128..128 { expect code_residual(edit reader, 0, 0) == value }
  expect reader.is_finished()
}

test "numbers of every width are read back" {
  values = List
    .filled_by(33, width => [(1 << width) - 1, (1 << width) / 3, (1 << width) / 2])
    .flat_map(three => three.list())
  var writer = Writer.new(number_slots)
  for value in values {
    expect code_number(edit writer, 0, value) == value
    expect code_signed(edit writer, 0, -value / 2) == -value / 2
  }

  bytes = writer.finish()
  var reader = Reader.new(number_slots, bytes)
  for value in values {
    expect code_number(edit reader, 0, 0) == value and code_signed(edit reader, 0, 0) == -value / 2
  }

  expect reader.is_finished()
}
