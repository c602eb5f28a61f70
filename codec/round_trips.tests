// These are proved for calls that return, so the tests show that they do.
test "decisions are read back" (bits: List<Bool>, width: RawWidth, value: u16) {
  expect decisions_are_read_back(1, bits.map(bit => Decision.bit(0, bit)) + [:raw(width, value)])
}

test "corrections are read back" {
  colors = Colors { background: 0x10_10_10, ink: 0xf0_f0_f0 }
  expect corrections_are_read_back(colors, [0, 99, 255], [0x10_10_10, 0x12_34_56, 0], [7, 7, 7])
}

test "nudges are read back" {
  colors = Colors { background: 0x10_10_10, ink: 0xf0_f0_f0 }
  expect nudges_are_read_back(colors, [0, 255], [0x10_10_10, 0xf1_ef_f0], [7, 7])
}

test "prefix codes are read back" (later: List<u8>) {
  expect prefix_codes_are_read_back([1, 0, 2, 2], [u8(0), 2, 0, 3].repeat(30), later)
}
