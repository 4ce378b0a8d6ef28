part of geometry

proof fn gap_at_ends(shortcut: Shortcut, point: Point, whole: Int) {
  claim shortcut.gap_at(0, whole, point) == squared_distance(shortcut.from, point) * whole * whole
  claim shortcut.gap_at(whole, whole, point) == squared_distance(shortcut.to, point) * whole * whole
}

proof fn gap_at_foot(shortcut: Shortcut, point: Point, part: Int, whole: Int, cross: Int) {
  require part == shortcut.along(point), whole == squared_distance(shortcut.from, shortcut.to)
  require cross == shortcut.across(point)
  claim shortcut.gap_at(part, whole, point) == cross * cross * whole

  (from, to) = (shortcut.from, shortcut.to)
  perpendicular(
    to.x - from.x,
    to.y - from.y,
    point.x - from.x,
    point.y - from.y,
    part,
    whole,
    cross,
  )
}

// The perpendicular from (x, y) to a segment that runs from the origin to (u, v) is as long as
// their cross product says.
proof fn perpendicular(u: Int, v: Int, x: Int, y: Int, part: Int, whole: Int, cross: Int) {
  require part == u * x + v * y, whole == u * u + v * v, cross == u * y - v * x
  claim (x * whole - u * part) * (x * whole - u * part)
      + (y * whole - v * part) * (y * whole - v * part)
    == cross * cross * whole
}
