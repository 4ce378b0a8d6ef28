part of geometry

proof fn gap_at_ends(shortcut: Shortcut, point: Point, whole: Int) {
  claim shortcut.gap_at(0, whole, point) == squared_distance(shortcut.from, point) * whole * whole
  claim shortcut.gap_at(whole, whole, point) == squared_distance(shortcut.to, point) * whole * whole
}

// Whether a point is no farther across the shortcut, or no farther from the end that it's past.
spec fn Shortcut.is_bounded(self, point: Point, beside: Int, past_end: Int) -> Bool {
  if @along(point) <= 0 { return squared_distance(@from, point) <= past_end }
  if @along(point) >= @scale() { return squared_distance(@to, point) <= past_end }
  -beside <= @across(point) <= beside
}

proof fn square_is_under(n: Int, bound: Int, most: Int, scale: Int) {
  require -bound <= n <= bound, bound * bound <= most, scale >= 1
  claim n * n * scale <= most * scale
}

proof fn bounded_is_under(
  shortcut: Shortcut,
  point: Point,
  beside: Int,
  past_end: Int,
  most: Wide,
) {
  require shortcut.is_bounded(point, beside, past_end)
  require beside * beside <= most.value(), past_end * shortcut.scale() <= most.value()
  claim shortcut.is_under(most, point)

  (along, across, scale) = (shortcut.along(point), shortcut.across(point), shortcut.scale())
  if 0 < along < scale {
    gap_at_foot(shortcut, point, along, scale, across)
    square_is_under(across, beside, most.value(), scale)
  } else {
    gap_at_ends(shortcut, point, scale)
    distance = squared_distance(if along <= 0 { shortcut.from } else { shortcut.to }, point)
    prove distance * scale <= past_end * scale
    prove shortcut.gap(point) == distance * scale * scale
  }
}

proof fn gap_at_foot(shortcut: Shortcut, point: Point, part: Int, whole: Int, cross: Int) {
  require part == shortcut.along(point), whole == squared_distance(shortcut.from, shortcut.to)
  require cross == shortcut.across(point)
  claim shortcut.gap_at(part, whole, point) == cross * cross * whole

  (from, to) = (shortcut.from, shortcut.to)
  perpendicular(
    to.x - from.x,
    to.y - from.y,
    point.x - from.x,
    point.y - from.y,
    part,
    whole,
    cross,
  )
}

// The perpendicular from (x, y) to a segment that runs from the origin to (u, v) is as long as
// their cross product says.
proof fn perpendicular(u: Int, v: Int, x: Int, y: Int, part: Int, whole: Int, cross: Int) {
  require part == u * x + v * y, whole == u * u + v * v, cross == u * y - v * x
  claim (x * whole - u * part) * (x * whole - u * part)
      + (y * whole - v * part) * (y * whole - v * part)
    == cross * cross * whole
}

pub proof fn gap_by_offsets(shortcut: Shortcut, point: Point) {
  spec offsets = shortcut.offsets(point)
  claim shortcut.gap(point) == offsets.deviation() * max(offsets.squared_length(), 1)
  claim every tolerance: Tolerance {
    shortcut.is_within(tolerance, point)
      == (offsets.deviation() <= tolerance * tolerance * max(offsets.squared_length(), 1))
  }

  Offsets { u, v, x, y } = offsets
  (length, along, across) = (offsets.squared_length(), offsets.along(), offsets.across())
  deviation = offsets.deviation()
  prove shortcut.scale() == max(length, 1)
  if u != 0 or v != 0 {
    prove length >= 1, along == shortcut.along(point), across == shortcut.across(point)
    prove deviation == across * across + offsets.beyond() * offsets.beyond()
    gap_at_ends(shortcut, point, length)
    if along <= 0 {
      past_an_end(
        u,
        v,
        x,
        y,
        across,
        offsets.beyond(),
        length,
        squared_distance(shortcut.from, point),
      )
    } else if along >= length {
      past_an_end(
        u,
        v,
        x - u,
        y - v,
        across,
        offsets.beyond(),
        length,
        squared_distance(shortcut.to, point),
      )
      prove shortcut.gap(point) == shortcut.gap_at(length, length, point)
    } else {
      gap_at_foot(shortcut, point, along, length, across)
    }
  }
}

pub proof fn gaps_keep_order(shortcut: Shortcut, a: Point, b: Point) {
  claim (shortcut.gap(a) < shortcut.gap(b))
    == (shortcut.offsets(a).deviation() < shortcut.offsets(b).deviation())

  gap_by_offsets(shortcut, a)
  gap_by_offsets(shortcut, b)
}

// Lagrange's identity.
proof fn past_an_end(
  u: Int,
  v: Int,
  x: Int,
  y: Int,
  across: Int,
  beyond: Int,
  length: Int,
  distance: Int,
) {
  require across == u * y - v * x, beyond == u * x + v * y or -beyond == u * x + v * y
  require length == u * u + v * v, distance == x * x + y * y
  claim across * across + beyond * beyond == distance * length
}

// Only a point's place counts, and not whether it's a corner.
pub proof fn same_offsets(a: Shortcut, p: Point, b: Shortcut, q: Point, tolerance: Tolerance) {
  require a.offsets(p) == b.offsets(q)
  claim a.gap(p) == b.gap(q), a.is_within(tolerance, p) == b.is_within(tolerance, q)

  gap_by_offsets(a, p)
  gap_by_offsets(b, q)
}

pub proof fn ends_have_no_gap(shortcut: Shortcut, point: Point) {
  claim shortcut.gap(shortcut.from) == 0, shortcut.gap(shortcut.to) == 0, shortcut.gap(point) >= 0

  gap_by_offsets(shortcut, shortcut.from)
  gap_by_offsets(shortcut, shortcut.to)
  gap_by_offsets(shortcut, point)
  prove shortcut.offsets(shortcut.from).deviation() == 0
  prove shortcut.offsets(shortcut.to).across() == 0, shortcut.offsets(shortcut.to).beyond() == 0
}

spec fn Shortcut.is_clear_of(self, bounds: Bounds, deviation: Int) -> Bool {
  extremes = bounds.extremes()
  ((every k in 0..4 { @across(extremes[k]) > 0 }) or (every k in 0..4 { @across(extremes[k]) < 0 }))
    and every k in 0..4 { @across(extremes[k]) * @across(extremes[k]) > deviation }
}

proof fn between_products(factor: Int, low: Int, value: Int, high: Int) {
  require low <= value <= high
  claim min(factor * low, factor * high) <= factor * value <= max(factor * low, factor * high)
}

proof fn larger_square(nearer: Int, farther: Int, beyond: Int, deviation: Int, scale: Int) {
  require scale >= 1
  claim if (0 < nearer <= farther or farther <= nearer < 0) and nearer * nearer > deviation {
    (farther * farther + beyond * beyond) * scale > deviation * scale
  }
}

proof fn cleared_point_is_farther(
  shortcut: Shortcut,
  bounds: Bounds,
  deviation: Int,
  point: Point,
) {
  require shortcut.is_clear_of(bounds, deviation), bounds.has(point)
  claim shortcut.gap(point) > deviation * shortcut.scale()

  (offsets, from, extremes) = (shortcut.offsets(point), shortcut.from, bounds.extremes())
  between_products(offsets.u, bounds.south - from.y, offsets.y, bounds.north - from.y)
  between_products(offsets.v, bounds.west - from.x, offsets.x, bounds.east - from.x)
  prove offsets.u != 0 or offsets.v != 0
  prove every k in 0..4 {
    nearer = shortcut.across(extremes[k])
    if 0 < nearer <= offsets.across() or offsets.across() <= nearer < 0 {
      (offsets.across() * offsets.across() + offsets.beyond() * offsets.beyond()) * shortcut.scale()
        > deviation * shortcut.scale()
    }
  } by {
    larger_square(
      shortcut.across(extremes[k]),
      offsets.across(),
      offsets.beyond(),
      deviation,
      shortcut.scale(),
    )
  }

  gap_by_offsets(shortcut, point)
  prove offsets.deviation()
    == offsets.across() * offsets.across() + offsets.beyond() * offsets.beyond()
}
