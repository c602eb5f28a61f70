import ./range_coder { Reader, Writer }

test "every residual is read back" {
  var writer = Writer.new(residual_slots)
  for value in -128..128 { expect code_residual(edit writer, 0, i8(value)) == value }
  bytes = writer.finish()
  var reader = Reader.new(residual_slots, bytes)
  for value in -128..128 { expect code_residual(edit reader, 0, 0) == value }
  expect reader.is_finished()
}
