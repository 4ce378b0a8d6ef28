// From a deviation's error to that of a squared distance, and so to the width of a bracket.
part of scan

// What a gauge divides a deviation by.
spec fn unit_of(half: F64) -> F64 {
  if half == 0.0 { shrink * shrink } else { 2.0 * shrink * half }
}

spec fn is_unit(unit: F64) -> Bool { 4e-20 <= unit <= 2e18 }
spec fn is_limit(limit: F64) -> Bool { 0.0 <= limit <= 2e36 }

proof fn unit_is_near(half: F64, length: F64, scale: F64, diagonal: F64) {
  require 0.0 <= length <= 5e27,
    is_half(half, length),
    scale == if length == 0.0 { shrink } else { length }
  require 0.0 <= diagonal <= 3e27, half <= 1.01 * diagonal

  spec unit = unit_of(half)
  claim is_unit(unit),
    unit <= scale * shrink * (1.0 + 1e-12),
    scale * shrink <= unit * (1.0 + 1e-12)
  claim half * half * 3e-19 + 1e-23 <= (diagonal * (1.6e-19 / shrink) + 3e-4) * unit
}

proof fn limit_is_near(limit: F64, squared: F64, scale: F64, unit: F64, exact: F64) {
  require 1.0 <= limit <= 2e36,
    2e-10 <= squared <= 5e27,
    2e-10 <= scale <= 5e27,
    is_unit(unit),
    4e-20 <= exact <= 3e55
  require limit * shrink <= squared * (1.0 + 1e-12), squared <= limit * shrink * (1.0 + 1e-12)
  require unit <= scale * shrink * (1.0 + 1e-12), scale * shrink <= unit * (1.0 + 1e-12)
  require is_alike(scale * squared, exact, 1e-9)
  claim exact <= limit * unit * (1.0 + 1e-8) + 1e-24, limit * unit <= exact * (1.0 + 1e-8) + 1e-24
}

proof fn tolerance_is_near(tolerance: F64, squared: F64) {
  require 1.0 <= tolerance <= 1.1e18,
    2e-10 <= squared <= 5e27,
    is_term(tolerance * shrink * tolerance, squared)

  spec limit = tolerance * tolerance
  claim 1.0 <= limit <= 2e36
  claim limit * shrink <= squared * (1.0 + 1e-12), squared <= limit * shrink * (1.0 + 1e-12)
}

// The deviation of a point that's right at the tolerance.
proof fn limit_in_floats(tolerance: Tolerance, scale: Int, limit: Int, unit: F64) {
  require scale >= 1, is_area(scale), limit == tolerance * tolerance * scale, is_unit(unit)
  require unit <= area(scale) * shrink * (1.0 + 1e-12), area(scale) * shrink <= unit * (1.0 + 1e-12)

  spec estimate = F64(tolerance) * F64(tolerance)
  claim is_square(limit), is_limit(estimate)
  claim square(limit) <= estimate * unit * (1.0 + 1e-8) + 1e-24,
    estimate * unit <= square(limit) * (1.0 + 1e-8) + 1e-24

  squared = tolerance * tolerance
  if tolerance == 0 { return }

  rounding.area_of_product(tolerance, tolerance)
  rounding.square_of_product(squared, scale, limit)
  tolerance_is_near(F64(tolerance), area(squared))
  limit_is_near(estimate, area(squared), area(scale), unit, square(limit))
}

// A deviation that's on one side of the limit is measured as nearly on that side.
proof fn order_is_near(
  estimate: F64,
  exact: F64,
  exact_limit: F64,
  limit: F64,
  half: F64,
  slack: F64,
) {
  require is_squared(exact),
    is_squared(exact_limit),
    0.0 <= limit <= 1e56,
    0.0 <= half <= 3e27,
    0.0 <= slack <= 1e56
  require is_estimate(estimate, exact, half), half * half * 3e-19 + 1e-23 <= slack
  require exact_limit <= limit * (1.0 + 1e-8) + 1e-24, limit <= exact_limit * (1.0 + 1e-8) + 1e-24
  claim if exact <= exact_limit * (1.0 + 1e-12) + 1e-28 {
    estimate <= limit * (1.0 + 1.1e-6) + 1.2 * slack
  }

  claim if exact_limit <= exact * (1.0 + 1e-12) + 1e-28 {
    limit <= estimate * (1.0 + 1.1e-6) + 1.2 * slack
  }
}

proof fn divided(estimate: F64, unit: F64, limit: F64, slack: F64) {
  require 0.0 <= estimate <= 3e56, is_unit(unit), is_limit(limit), 2e-4 <= slack <= 1e20

  spec distance = estimate / unit
  claim if estimate <= limit * unit * (1.0 + 1.1e-6) + 1.2 * (slack * unit) {
    0.0 <= distance <= limit * (1.0 + 1.2e-6) + 1.21 * slack
  }

  claim if limit * unit <= estimate * (1.0 + 1.1e-6) + 1.2 * (slack * unit) {
    distance >= 0.0 and distance >= limit * (1.0 - 1.2e-6) - 1.21 * slack
  }
}

proof fn sides_of_bracket(distance: F64, limit: F64, diagonal: F64) {
  require is_limit(limit), 0.0 <= diagonal <= 3e27, distance >= 0.0

  spec slack = diagonal * (1.6e-19 / shrink) + 3e-4
  spec bracket = bracket_around(limit, diagonal)
  claim if distance <= limit * (1.0 + 1.2e-6) + 1.21 * slack {
    distance <= bracket.far and F32(distance) <= F32(bracket.far)
  }

  claim if distance >= limit * (1.0 - 1.2e-6) - 1.21 * slack {
    distance > bracket.near and F32(distance) > F32(bracket.near)
  }

  least = limit * (1.0 - 1.2e-6) - 1.21 * slack
  prove bracket.near == -1.0 or (1e-4 <= least <= 3e36 and F32(least) > F32(bracket.near))
}

proof fn halves_keep_order(half: F64, length: F64, diagonal: F64, whole: F64) {
  require 0.0 <= length <= 5e27,
    0.0 <= whole <= 5e27,
    is_half(half, length),
    is_half(diagonal, whole)
  require length <= 1.001 * (whole + 0.0) + 1e-38
  claim 0.0 <= half <= 3e27, 0.0 <= diagonal <= 3e27, half <= 1.01 * diagonal
}

proof fn diagonal_is_longest(u: Int, v: Int, width: Int, height: Int) {
  require u.abs() <= width, v.abs() <= height, is_length(width), is_length(height)

  spec (half, diagonal) = (Gauge(u, v).half, Gauge(width, height).half)
  claim 0.0 <= half <= 3e27, 0.0 <= diagonal <= 3e27, half <= 1.01 * diagonal

  (length, whole) = (u * u + v * v, width * width + height * height)
  half_is_near(u, v)
  half_is_near(width, height)
  rounding.area_within_sum(length, whole, 0)
  halves_keep_order(half, area(length), diagonal, area(whole))
}

proof fn bracket_is_right(tolerance: Tolerance, bounds: Bounds, shortcut: Shortcut, point: Point) {
  require bounds.has(shortcut.from), bounds.has(shortcut.to)

  spec diagonal = Gauge(bounds.east - bounds.west, bounds.north - bounds.south).half
  spec limit = F64(tolerance) * F64(tolerance)
  claim bracket_around(limit, diagonal).judges(tolerance, shortcut, point)

  offsets = shortcut.offsets(point)
  gauge = Gauge(offsets.u, offsets.v)
  (length, deviation) = (offsets.squared_length(), offsets.deviation())
  (estimate, unit) = (gauge.deviation(offsets.x, offsets.y), unit_of(gauge.half))
  exact_limit = tolerance * tolerance * max(length, 1)
  slack = diagonal * (1.6e-19 / shrink) + 3e-4

  geometry.gap_by_offsets(shortcut, point)
  deviation_is_near(offsets)
  half_is_near(offsets.u, offsets.v)
  diagonal_is_longest(offsets.u, offsets.v, bounds.east - bounds.west, bounds.north - bounds.south)
  rounding.area_of_limb(1)
  unit_is_near(gauge.half, area(length), area(max(length, 1)), diagonal)
  limit_in_floats(tolerance, max(length, 1), exact_limit, unit)
  rounding.square_keeps_order(deviation, exact_limit)
  rounding.square_keeps_order(exact_limit, deviation)
  order_is_near(
    estimate,
    square(deviation),
    square(exact_limit),
    limit * unit,
    gauge.half,
    slack * unit,
  )
  divided(estimate, unit, limit, slack)
  sides_of_bracket(estimate / unit, limit, diagonal)
  prove identical(squared_distance(shortcut, point), estimate / unit)
}
