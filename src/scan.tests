test "there are no contenders among no points" (shortcut: Shortcut) {
  expect contenders(shortcut, [], []).is_empty()
}

test "floats never put a point on the wrong side of a tolerance" (
  points: [Point; 3],
  scales: [u8; 2],
  nudge: i8,
) {
  // The point is near the shortcut's middle, so that the floats cancel.
  [from, to, offset] = points
  (wide, near) = (1 << (Int(scales[0]) % 60), 2 << (Int(scales[1]) % 60))
  shortcut = Shortcut {
    from: Point { x: from.x / 2 / wide, y: from.y / 2 / wide },
    to: Point { x: to.x / 2 / wide, y: to.y / 2 / wide },
  }

  point = Point {
    x: (shortcut.from.x + shortcut.to.x) / 2 + offset.x / 2 / near,
    y: (shortcut.from.y + shortcut.to.y) / 2 + offset.y / 2 / near,
  }

  distance = squared_distance(shortcut, point)
  guess = distance.sqrt() * (1.0 + F64(nudge) * 3e-8)
  tolerance = guess.to_int_clamped(1, geometry.max_coordinate)
  bracket = Bracket(tolerance, shortcut.from.bounds().union(shortcut.to.bounds()))
  if F32(distance) <= F32(bracket.near) { expect shortcut.passes_within(tolerance, point) }
  if F32(distance) > F32(bracket.far) { expect not shortcut.passes_within(tolerance, point) }
}
