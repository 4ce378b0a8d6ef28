fn at(x: Coordinate, y: Coordinate) -> Point { Point { x, y } }

fn is_exactly(distance: Tolerance, shortcut: Shortcut, point: Point) -> Bool {
  shortcut.passes_within(distance, point) and not shortcut.passes_within(distance - 1, point)
}

test "distance is measured to the segment, and not to the endless line through it" {
  shortcut = Shortcut { from: at(0, 0), to: at(10, 0) }
  expect is_exactly(7, shortcut, at(4, -7))
  expect is_exactly(5, shortcut, at(-3, 4))
  expect is_exactly(90, shortcut, at(100, 0))
}

test "a closed boundary's shortcut is a single spot" {
  expect is_exactly(5, Shortcut { from: at(1, 1), to: at(1, 1) }, at(4, 5))
}

test "the last digit counts, even across the whole grid" {
  step = max_coordinate / 4
  shortcut = Shortcut { from: at(-4 * step, -3 * step), to: at(4 * step, 3 * step) }
  expect is_exactly(5, shortcut, at(-3, 4))
  expect is_exactly(5 * (step / 2), shortcut, at(-3 * (step / 2), 4 * (step / 2)))
}
