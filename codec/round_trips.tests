// These are proved for calls that return, so the tests show that they do.
test "decisions are read back" (bits: List<Bool>, width: RawWidth, value: u16) {
  expect decisions_are_read_back(1, bits.map(bit => Decision.bit(0, bit)) + [:raw(width, value)])
}
