// test/forgeries.sh tries many more, on larger screens.
test "forged packets give no other pixels and no panic" (seed: u32) {
  set_time_limit(120s)
  expect try_series(seed, 70, 40, 2, has_pages: false) succeeds
}

test "forged pages give no other pixels and no panic" {
  set_time_limit(120s)
  expect try_series(each(0, 5), 120, 40, 4, has_pages: true) succeeds
}

test "forged screens that take pixels from the last give no other pixels and no panic" {
  set_time_limit(120s)
  expect try_desk(each(0..5), 120, 64, 3) succeeds
}
