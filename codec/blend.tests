test "a blend, worked by hand" {
  colors = Colors { background: 0x00_40_ff, ink: 0xff_40_00 }
  expect colors.blend(0) == 0x00_40_ff and colors.blend(255) == 0xff_40_00
  expect colors.blend(0x33) == 0x33_40_cc
  expect blend_level(0, 1, 127) == 0 and blend_level(0, 1, 128) == 1
}

test "full contrast in any one channel gives back the very coverage" {
  colors = Colors { background: 0x20_00_20, ink: each(0x20_ff_20, 0xff_ff_00) }
  for coverage in 0..256 {
    expect colors.unblend(colors.blend(u8(coverage))) == coverage
  }
}

test "a pixel that was rounded in another way gets a coverage that's close" {
  colors = Colors { background: 0x10_10_10, ink: 0xf0_c0_80 }
  for coverage in 1..255 {
    pixel = colors.blend(u8(coverage)) + 0x01_00_00 - 0x00_00_01
    expect (Int(colors.unblend(pixel)) - coverage).abs() <= 2
  }
}

test "a pixel beyond either color gets the nearer end" {
  colors = Colors { background: 0x40_40_40, ink: 0x80_80_80 }
  expect colors.unblend(0x10_10_10) == 0 and colors.unblend(0xf0_f0_f0) == 255
  expect Colors { background: 5, ink: 5 }.unblend(9) == 0
}
