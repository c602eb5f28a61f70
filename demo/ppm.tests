test "a header may have comments, and the pixels may start with a blank" {
  expect read("P6\n# a note\n2 1\n255\n abcde")
    == Screen { width: 2, height: 1, rgb: " abcde".bytes }
}

test "other files are refused" {
  expect read(each("", "P5 1 1 255 a", "P6 1 1 255 ab", "P6 1 1 15 abc", "P6 70000 0 255 ")) is none
}
