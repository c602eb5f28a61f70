test "strips cover a screen exactly" (width: Side, height: Side) {
  strips = Strips { width, height }
  expect List.filled_by(strips.count(), number => strips.strip(number).area()).sum()
    == width * height
}
