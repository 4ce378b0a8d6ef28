part of geometry

proof fn gap_at_ends(shortcut: Shortcut, point: Point, whole: Int) {
  claim shortcut.gap_at(0, whole, point) == squared_distance(shortcut.from, point) * whole * whole
  claim shortcut.gap_at(whole, whole, point) == squared_distance(shortcut.to, point) * whole * whole
}

proof fn gap_at_foot(shortcut: Shortcut, point: Point, part: Int, whole: Int, cross: Int) {
  require part == shortcut.along(point), whole == squared_distance(shortcut.from, shortcut.to)
  require cross == shortcut.across(point)
  claim shortcut.gap_at(part, whole, point) == cross * cross * whole

  (from, to) = (shortcut.from, shortcut.to)
  perpendicular(
    to.x - from.x,
    to.y - from.y,
    point.x - from.x,
    point.y - from.y,
    part,
    whole,
    cross,
  )
}

// The perpendicular from (x, y) to a segment that runs from the origin to (u, v) is as long as
// their cross product says.
proof fn perpendicular(u: Int, v: Int, x: Int, y: Int, part: Int, whole: Int, cross: Int) {
  require part == u * x + v * y, whole == u * u + v * v, cross == u * y - v * x
  claim (x * whole - u * part) * (x * whole - u * part)
      + (y * whole - v * part) * (y * whole - v * part)
    == cross * cross * whole
}

pub proof fn gap_by_offsets(shortcut: Shortcut, point: Point) {
  spec offsets = shortcut.offsets(point)
  claim shortcut.gap(point) == offsets.deviation() * max(offsets.squared_length(), 1)
  claim every tolerance: Tolerance {
    shortcut.is_within(tolerance, point)
      == (offsets.deviation() <= tolerance * tolerance * max(offsets.squared_length(), 1))
  }

  Offsets { u, v, x, y } = offsets
  (length, along, across) = (offsets.squared_length(), offsets.along(), offsets.across())
  deviation = offsets.deviation()
  prove shortcut.scale() == max(length, 1)
  if u == 0 and v == 0 {
    prove deviation == x * x + y * y by { unfold offsets.deviation() }
    prove shortcut.along(point) == 0
    gap_at_ends(shortcut, point, 1)
  } else {
    prove length >= 1, along == shortcut.along(point), across == shortcut.across(point)
    prove deviation == across * across + offsets.beyond() * offsets.beyond()
    gap_at_ends(shortcut, point, length)
    if along <= 0 {
      past_an_end(
        u,
        v,
        x,
        y,
        across,
        offsets.beyond(),
        length,
        squared_distance(shortcut.from, point),
      )
      prove shortcut.gap(point) == shortcut.gap_at(0, length, point)
    } else if along >= length {
      past_an_end(
        u,
        v,
        x - u,
        y - v,
        across,
        offsets.beyond(),
        length,
        squared_distance(shortcut.to, point),
      )
      prove shortcut.gap(point) == shortcut.gap_at(length, length, point)
    } else {
      gap_at_foot(shortcut, point, along, length, across)
    }
  }
}

pub proof fn gaps_keep_order(shortcut: Shortcut, a: Point, b: Point) {
  claim (shortcut.gap(a) < shortcut.gap(b))
    == (shortcut.offsets(a).deviation() < shortcut.offsets(b).deviation())

  gap_by_offsets(shortcut, a)
  gap_by_offsets(shortcut, b)
}

// Lagrange's identity.
proof fn past_an_end(
  u: Int,
  v: Int,
  x: Int,
  y: Int,
  across: Int,
  beyond: Int,
  length: Int,
  distance: Int,
) {
  require across == u * y - v * x, beyond == u * x + v * y or -beyond == u * x + v * y
  require length == u * u + v * v, distance == x * x + y * y
  claim across * across + beyond * beyond == distance * length
}
