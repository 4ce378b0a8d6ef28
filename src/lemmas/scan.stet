// How far rounding can move what a gauge measures. Each measure is a sum of two terms that may
// cancel, so its error is a share of a `size` that no term exceeds. Squaring turns that into a
// share of the deviation, plus a far smaller share of the shortcut's length.
part of scan

pub spec fn is_in_range(offsets: Offsets) -> Bool {
  is_length(offsets.u) and is_length(offsets.v) and is_length(offsets.x) and is_length(offsets.y)
}

pub proof fn term_is_small(term: Int, across: Int, along: Int) {
  require term * term <= across * across + along * along
  claim term.abs() <= across.abs() + along.abs()
}

proof fn terms_are_small(u: Int, v: Int, x: Int, y: Int) {
  spec size = (u * y - v * x).abs() + (u * x + v * y).abs()
  claim (u * y).abs() <= size, (v * x).abs() <= size, (u * x).abs() <= size, (v * y).abs() <= size

  (across, along) = (u * y - v * x, u * x + v * y)
  (p, q, r, s) = (u * y, v * x, u * x, v * y)
  term_is_small(p, across, along)
  term_is_small(q, across, along)
  term_is_small(r, across, along)
}

spec fn is_scaled(u: F64) -> Bool { u.abs() <= 5e8 }
spec fn is_offset(x: F64) -> Bool { x.abs() <= 2.1e18 }
spec fn is_bounded(a: F64) -> Bool { -2e28 <= a <= 2e28 }
spec fn is_size(size: F64) -> Bool { 2e-10 <= size <= 2e28 }

// Two terms in floats, and their exact sum.
spec fn are_terms(p: F64, q: F64, sum: F64, size: F64) -> Bool {
  p.abs() <= 1.001 * size and q.abs() <= 1.001 * size and is_near(p + q, sum, 1.3e-14 * size)
}

proof fn term_is_near(p: F64, exact: F64, size: F64) {
  require is_bounded(p), is_bounded(exact), is_size(size), exact.abs() <= size
  require is_term(p, exact)
  claim p.abs() <= 1.001 * size, is_near(p, exact, 3e-15 * size)
}

proof fn sum_is_near(a: F64, b: F64, sum: F64, size: F64) {
  require is_bounded(a), is_bounded(b), is_bounded(sum), is_size(size)
  require a.abs() <= size, b.abs() <= size, sum.abs() <= size, is_sum(a, b, sum)
  claim is_near(a + b, sum, 5.8e-15 * size)
}

proof fn add_terms(p: F64, q: F64, first: F64, second: F64, sum: F64, size: F64) {
  require is_bounded(p),
    is_bounded(q),
    is_bounded(first),
    is_bounded(second),
    is_bounded(sum),
    is_size(size)
  require first.abs() <= size, second.abs() <= size, sum.abs() <= size
  require p.abs() <= 1.001 * size, q.abs() <= 1.001 * size
  require is_near(p, first, 3e-15 * size), is_near(q, second, 3e-15 * size)
  require is_near(first + second, sum, 5.8e-15 * size)
  claim is_near(p + q, sum, 1.3e-14 * size)
}

proof fn sum_of_terms(p: F64, q: F64, first: Int, second: Int, sum: Int, size: F64) {
  require is_area(first), is_area(second), is_area(sum), sum == first + second
  require is_bounded(p), is_bounded(q), is_term(p, area(first)), is_term(q, area(second))
  require is_size(size),
    area(first).abs() <= size,
    area(second).abs() <= size,
    area(sum).abs() <= size
  claim are_terms(p, q, area(sum), size)

  rounding.area_of_sum(first, second, sum)
  term_is_near(p, area(first), size)
  term_is_near(q, area(second), size)
  sum_is_near(area(first), area(second), area(sum), size)
  add_terms(p, q, area(first), area(second), area(sum), size)
}

proof fn fusing(u: F64, x: F64, q: F64, size: F64) {
  require is_scaled(u), is_offset(x), is_bounded(q), is_size(size)
  require (u * x).abs() <= 1.001 * size, q.abs() <= 2.1 * size
  claim is_near(u.mul_add(x, q), u * x + q, 1.5e-15 * size),
    u.mul_add(x, q).abs() <= q.abs() + 1.01 * size

  cases u >= 0.0, x >= 0.0, q >= 0.0
}

proof fn fused_sum(fused: F64, p: F64, q: F64, sum: F64, size: F64) {
  require is_size(size), is_bounded(sum), sum.abs() <= size, are_terms(p, q, sum, size)
  require fused.abs() <= 3.2 * size, is_near(fused, p + q, 1.5e-15 * size)
  require fused.abs() <= 1e29, p.abs() <= 1e29, q.abs() <= 1e29
  claim is_near(fused, sum, 1.6e-14 * size)
}

proof fn fused_twice(outer: F64, inner: F64, p: F64, q: F64, half: F64, along: F64, size: F64) {
  require is_size(size),
    is_bounded(along),
    along.abs() <= size,
    0.0 <= half <= size,
    are_terms(p, q, along, size)
  require outer.abs() <= 3.2 * size, inner.abs() <= 2.1 * size
  require outer.abs() <= 1e29, inner.abs() <= 1e29, p.abs() <= 1e29, q.abs() <= 1e29, half <= 1e29
  require is_near(inner, q + -half, 1.5e-15 * size), is_near(outer, p + inner, 1.5e-15 * size)
  claim is_near(outer + half, along, 1.9e-14 * size)
}

proof fn past_end_is_near(centered: F64, half: F64, along: F64, length: F64, past: F64, size: F64) {
  require is_size(size),
    centered.abs() <= 1e29,
    is_bounded(half),
    is_bounded(along),
    is_bounded(length),
    is_bounded(past)
  require centered.abs() <= 3.2 * size,
    0.0 <= half <= size,
    along.abs() <= size,
    0.0 <= length <= size,
    past.abs() <= size
  require is_near(centered + half, along, 1.9e-14 * size)
  require is_near(2.0 * half, length, 1.9e-14 * size),
    is_near(along + -length, past, 5.8e-15 * size)
  claim is_near(centered - half, past, 4.8e-14 * size)
  claim is_near(-centered - half, -along, 4.8e-14 * size)
}

proof fn square_is_near(a: F64, b: F64, error: F64) {
  require 0.0 <= a <= 1e28, 0.0 <= b <= 1e28, 0.0 <= error <= 1e16, a <= b + error
  claim a * a <= b * b * (1.0 + 4e-7) + 1.1e7 * (error * error) + 1e-30

  cases error <= 1.9e-7 * b
}

proof fn error_is_small(error: F64, across: F64, beyond: F64, half: F64) {
  require 0.0 <= across <= 5e27, 0.0 <= beyond <= 5e27, 0.0 <= half <= 5e27, error >= 0.0
  require error <= 4.9e-14 * (across + beyond + 2.0 * half) + 1.5e-23
  claim error * error
    <= 1e-20 * (across * across + beyond * beyond) + 1.1e-26 * (half * half) + 1e-35

  most = max(across, beyond)
  if most <= 0.02 * half {
    prove error <= 1e-13 * half + 2e-23
    prove error * error <= 1.1e-26 * (half * half) + 1e-35
  } else {
    prove error <= 6e-12 * most + 2e-23
    prove error * error <= 1e-20 * (most * most) + 1e-35
  }
}

proof fn lengths_in_floats(a: Int, b: Int) {
  require is_length(a), is_length(b)
  claim is_scaled(F64(a) * shrink), is_offset(F64(b)), is_bounded(F64(a) * shrink * F64(b))
  claim (a * b).abs() <= 4_000_000_000_000_000_000 * 1_000_000_000_000_000_000
}

// Half of a shortcut's squared length, as a gauge has it.
spec fn is_half(half: F64, length: F64) -> Bool {
  if length == 0.0 {
    half == 0.0
  } else {
    1e-10 <= half <= 3e27 and is_near(2.0 * half, length, 1.8e-14 * length)
  }
}

proof fn halved(whole: F64, length: F64) {
  require 2.3e-10 <= length <= 5e27, whole.abs() <= 1e29, is_near(whole, length, 1.7e-14 * length)
  claim is_half(0.5 * whole, length)
}

proof fn half_is_near(u: Int, v: Int) {
  require is_length(u), is_length(v)
  claim is_area(u * u + v * v) and is_half(Gauge(u, v).half, area(u * u + v * v))
  claim identical(Gauge(u, v).u, F64(if u == 0 and v == 0 { 1 } else { u }) * shrink)

  if u == 0 and v == 0 {
    prove identical(Gauge(0, 0).u, F64(1) * shrink)
    return
  }

  (first, second) = (u * u, v * v)
  length = first + second
  (p, q) = (F64(u) * shrink * F64(u), F64(v) * shrink * F64(v))
  size = 1.002 * area(length)
  lengths_in_floats(u, u)
  lengths_in_floats(v, v)
  prove first >= 0, second >= 0, length >= 1
  rounding.area_of_product(u, u)
  rounding.area_of_product(v, v)
  rounding.area_within_sum(first, length, 0)
  rounding.area_within_sum(second, length, 0)
  sum_of_terms(p, q, first, second, length, size)
  fusing(F64(u) * shrink, F64(u), q, size)
  whole = (F64(u) * shrink).mul_add(F64(u), q)
  fused_sum(whole, p, q, area(length), size)
  halved(whole, area(length))
}

// Whether a float stands for a square, which is a deviation from a shortcut whose gauge has this
// `half`. The second error comes from terms that cancel.
pub spec fn is_estimate(estimate: F64, exact: F64, half: F64) -> Bool {
  0.0 <= estimate <= 3e56
    and estimate <= exact * (1.0 + 1e-6) + half * half * 3e-19 + 1e-23
    and exact <= estimate * (1.0 + 1e-6) + half * half * 3e-19 + 1e-23
}

proof fn add_squares(
  a: F64,
  b: F64,
  x: F64,
  y: F64,
  error: F64,
  half: F64,
  exact: F64,
  estimate: F64,
) {
  require 0.0 <= a <= 1e56,
    0.0 <= b <= 1e56,
    is_squared(x),
    is_squared(y),
    0.0 <= error <= 1e33,
    is_squared(half),
    is_squared(exact),
    0.0 <= estimate <= 3e56
  require a <= x * (1.0 + 4e-7) + 1.1e7 * error + 1e-30,
    x <= a * (1.0 + 4e-7) + 1.1e7 * error + 1e-30
  require b <= y * (1.0 + 4e-7) + 1.1e7 * error + 1e-30,
    y <= b * (1.0 + 4e-7) + 1.1e7 * error + 1e-30
  require error <= 1e-20 * (x + y) + 1.1e-26 * half + 1e-35
  require is_alike(x + y, exact, 1e-8), is_alike(estimate, a + b, 1e-13)
  claim estimate <= exact * (1.0 + 1e-6) + half * 3e-19 + 1e-23
  claim exact <= estimate * (1.0 + 1e-6) + half * 3e-19 + 1e-23
}

proof fn fused_square(a: F64, b: F64) {
  require a.abs() <= 1e28, 0.0 <= b <= 1e28
  claim 0.0 <= a.mul_add(a, b * b) <= 3e56,
    is_alike(a.mul_add(a, b * b), a.abs() * a.abs() + b * b, 1e-13)
}

proof fn squares_are_near(
  across: F64,
  beyond: F64,
  x: F64,
  y: F64,
  error: F64,
  half: F64,
  exact: F64,
) {
  require across.abs() <= 1e28,
    0.0 <= beyond <= 1e28,
    0.0 <= x <= 5e27,
    0.0 <= y <= 5e27,
    0.0 <= half <= 5e27,
    is_squared(exact)
  require is_near(across.abs(), x, error), is_near(beyond, y, error), 0.0 <= error <= 1e16
  require error <= 4.9e-14 * (x + y + 2.0 * half) + 1.5e-23, is_alike(x * x + y * y, exact, 1e-8)
  claim is_estimate(across.mul_add(across, beyond * beyond), exact, half)

  square_is_near(across.abs(), x, error)
  square_is_near(x, across.abs(), error)
  square_is_near(beyond, y, error)
  square_is_near(y, beyond, error)
  error_is_small(error, x, y, half)
  fused_square(across, beyond)
  add_squares(
    across.abs() * across.abs(),
    beyond * beyond,
    x * x,
    y * y,
    error * error,
    half * half,
    exact,
    across.mul_add(across, beyond * beyond),
  )
}

proof fn two_squares(a: F64, b: F64, first: F64, second: F64, sum: F64) {
  require is_squared(a), is_squared(b), is_squared(first), is_squared(second), is_squared(sum)
  require is_alike(a, first, 1e-9), is_alike(b, second, 1e-9), is_alike(first + second, sum, 1e-13)
  claim is_alike(a + b, sum, 1e-8)
}

pub proof fn square_of_sides(a: Int, b: Int, sum: Int) {
  require a >= 0, b >= 0, is_area(a), is_area(b), sum == a * a + b * b, is_square(sum)
  claim is_alike(area(a) * area(a) + area(b) * area(b), square(sum), 1e-8)

  (first, second) = (a * a, b * b)
  rounding.square_of_product(a, a, first)
  rounding.square_of_product(b, b, second)
  rounding.square_of_sum(first, second, sum)
  two_squares(area(a) * area(a), area(b) * area(b), square(first), square(second), square(sum))
}

// How far a gauge has a point past the nearer end of its shortcut.
spec fn measured_beyond(centered: F64, half: F64) -> F64 {
  past_end = centered.abs() - half
  if past_end > 0.0 { past_end } else { 0.0 }
}

pub proof fn larger_is_near(a: F64, b: F64, x: F64, y: F64, error: F64) {
  require a.abs() <= 1e30, b.abs() <= 1e30, x.abs() <= 1e30, y.abs() <= 1e30, 0.0 <= error <= 1e16
  require is_near(a, x, error), is_near(b, y, error)
  claim is_near(max(max(a, b), 0.0), max(max(x, y), 0.0), error)
}

proof fn beyond_is_near(
  u: F64,
  v: F64,
  x: F64,
  y: F64,
  half: F64,
  along: F64,
  length: F64,
  past: F64,
  beyond: F64,
  size: F64,
) {
  require is_scaled(u),
    is_scaled(v),
    is_offset(x),
    is_offset(y),
    is_size(size),
    is_half(half, length)
  require is_bounded(along),
    is_bounded(past),
    0.0 <= length <= 5e27,
    is_bounded(u * x),
    is_bounded(v * y)
  require along.abs() <= size, past.abs() <= size, length <= size
  require are_terms(u * x, v * y, along, size), is_sum(along, -length, past)
  require beyond == max(max(past, -along), 0.0)
  claim 0.0 <= measured_beyond(u.mul_add(x, v.mul_add(y, -half)), half) <= 1e30
  claim is_near(measured_beyond(u.mul_add(x, v.mul_add(y, -half)), half), beyond, 4.8e-14 * size)

  inner = v.mul_add(y, -half)
  centered = u.mul_add(x, inner)
  prove 0.0 <= half <= size, is_near(2.0 * half, length, 1.9e-14 * size) by { cases length == 0.0 }
  fusing(v, y, -half, size)
  fusing(u, x, inner, size)
  fused_twice(centered, inner, u * x, v * y, half, along, size)
  sum_is_near(along, -length, past, size)
  past_end_is_near(centered, half, along, length, past, size)
  larger_is_near(centered - half, -centered - half, past, -along, 4.8e-14 * size)
  prove measured_beyond(centered, half) == max(max(centered - half, -centered - half), 0.0) by {
    cases centered >= 0.0
  }
}

proof fn across_is_near(u: F64, y: F64, q: F64, across: F64, size: F64) {
  require is_scaled(u),
    is_offset(y),
    is_bounded(q),
    is_bounded(u * y),
    is_size(size),
    is_bounded(across)
  require across.abs() <= size, are_terms(u * y, q, across, size)
  claim is_near(u.mul_add(y, q).abs(), across.abs(), 4.8e-14 * size)

  fusing(u, y, q, size)
  fused_sum(u.mul_add(y, q), u * y, q, across, size)
}

// No term of a point's measures is larger than this.
spec fn size_of(across: F64, beyond: F64, length: F64) -> F64 {
  1.004 * (across + beyond + length) + 2e-10
}

proof fn size_bounds(across: F64, beyond: F64, length: F64, along: F64, term: F64) {
  require 0.0 <= across <= 5e27,
    0.0 <= beyond <= 5e27,
    0.0 <= length <= 5e27,
    0.0 <= along <= 5e27,
    0.0 <= term <= 5e27
  require along <= 1.001 * (beyond + length) + 1e-38, term <= 1.001 * (across + along) + 1e-38

  spec size = size_of(across, beyond, length)
  claim is_size(size), across <= size, length <= size, along <= size, term <= size
}

proof fn size_fits(term: Int, across: Int, along: Int, length: Int, beyond: Int) {
  require is_area(across.abs() + along.abs()), is_area(beyond + length), length >= 0, beyond >= 0
  require along.abs() <= beyond + length, term.abs() <= across.abs() + along.abs()

  spec size = size_of(area(across).abs(), area(beyond), area(length))
  claim is_size(size), area(length) <= size, area(term).abs() <= size

  rounding.area_within_sum(along, beyond, length)
  rounding.area_within_sum(term, across, along)
  size_bounds(area(across).abs(), area(beyond), area(length), area(along).abs(), area(term).abs())
}

proof fn estimate_from_sides(
  across: F64,
  beyond: F64,
  x: F64,
  y: F64,
  length: F64,
  half: F64,
  exact: F64,
) {
  require across.abs() <= 1e30,
    0.0 <= beyond <= 1e30,
    0.0 <= x <= 5e27,
    0.0 <= y <= 5e27,
    0.0 <= length <= 5e27,
    is_squared(exact)
  require is_half(half, length), is_alike(x * x + y * y, exact, 1e-8)
  require is_near(across.abs(), x, 4.8e-14 * size_of(x, y, length))
  require is_near(beyond, y, 4.8e-14 * size_of(x, y, length))
  claim is_estimate(across.mul_add(across, beyond * beyond), exact, half)

  error = 4.8e-14 * size_of(x, y, length)
  squares_are_near(across, beyond, x, y, error, half, exact)
}

proof fn term_fits(a: Int, b: Int, across: Int, along: Int, length: Int, beyond: Int) {
  require is_area(across.abs() + along.abs()), is_area(beyond + length), length >= 0, beyond >= 0
  require is_length(a),
    is_length(b),
    along.abs() <= beyond + length,
    (a * b).abs() <= across.abs() + along.abs()

  spec size = size_of(area(across).abs(), area(beyond), area(length))
  spec term = F64(a) * shrink * F64(b)
  claim is_scaled(F64(a) * shrink), is_offset(F64(b)), is_bounded(term), is_bounded(-term)
  claim is_term(term, area(a * b)), is_term(-term, area(-(a * b)))
  claim area(a * b).abs() <= size, area(-(a * b)).abs() <= size

  lengths_in_floats(a, b)
  rounding.area_of_product(a, b)
  size_fits(a * b, across, along, length, beyond)
}

proof fn sums_in_floats(
  u: Int,
  v: Int,
  x: Int,
  y: Int,
  across: Int,
  along: Int,
  length: Int,
  beyond: Int,
) {
  require is_length(u), is_length(v), is_length(x), is_length(y)
  require across == u * y - v * x,
    along == u * x + v * y,
    length >= 0,
    beyond == max(max(along - length, -along), 0)
  require is_area(across.abs() + along.abs()), is_area(beyond + length)

  spec size = size_of(area(across).abs(), area(beyond), area(length))
  spec (east, north) = (F64(u) * shrink, F64(v) * shrink)
  claim is_scaled(east), is_scaled(north), is_offset(F64(x)), is_offset(F64(y)), is_size(size)
  claim is_bounded(east * F64(x)),
    is_bounded(east * F64(y)),
    is_bounded(-(north * F64(x))),
    is_bounded(north * F64(y))
  claim area(across).abs() <= size,
    area(along).abs() <= size,
    area(length) <= size,
    area(along - length).abs() <= size
  claim are_terms(east * F64(y), -(north * F64(x)), area(across), size)
  claim are_terms(east * F64(x), north * F64(y), area(along), size)

  terms_are_small(u, v, x, y)
  term_fits(u, x, across, along, length, beyond)
  term_fits(u, y, across, along, length, beyond)
  term_fits(v, x, across, along, length, beyond)
  term_fits(v, y, across, along, length, beyond)
  size_fits(across, across, along, length, beyond)
  size_fits(along, across, along, length, beyond)
  rounding.area_within_sum(along - length, beyond, length)
  size_bounds(area(across).abs(), area(beyond), area(length), area(along - length).abs(), 0.0)
  sum_of_terms(east * F64(y), -(north * F64(x)), u * y, -(v * x), across, size)
  sum_of_terms(east * F64(x), north * F64(y), u * x, v * y, along, size)
}

pub proof fn sides_fit(across: Int, beyond: Int) {
  spec most = 8_000_000_000_000_000_000 * 1_000_000_000_000_000_000

  require across.abs() <= most, 0 <= beyond <= 2 * most

  claim is_square(across * across + beyond * beyond)

  prove 0 <= across * across <= most * most, 0 <= beyond * beyond <= 4 * most * most
}

proof fn offsets_fit(offsets: Offsets) {
  require is_in_range(offsets)

  spec most = 8_000_000_000_000_000_000 * 1_000_000_000_000_000_000
  claim offsets.across().abs() <= most,
    offsets.along().abs() <= most,
    offsets.beyond() + offsets.squared_length() <= 2 * most,
    0 <= offsets.squared_length() <= most
  claim is_square(offsets.deviation())

  lengths_in_floats(offsets.east(), offsets.x)
  lengths_in_floats(offsets.east(), offsets.y)
  lengths_in_floats(offsets.v, offsets.y)
  lengths_in_floats(offsets.u, offsets.u)
  lengths_in_floats(offsets.v, offsets.v)
  sides_fit(offsets.across(), offsets.beyond())
}

// Rounding never changes a deviation by more than `is_estimate` allows.
pub proof fn deviation_is_near(offsets: Offsets) {
  require is_in_range(offsets)

  spec gauge = Gauge(offsets.u, offsets.v)
  claim is_square(offsets.deviation())
  claim is_estimate(gauge.deviation(offsets.x, offsets.y), square(offsets.deviation()), gauge.half)

  (u, v, x, y) = (offsets.east(), offsets.v, offsets.x, offsets.y)
  (across, along, length, beyond) =
    (offsets.across(), offsets.along(), offsets.squared_length(), offsets.beyond())
  (east, north) = (F64(u) * shrink, F64(v) * shrink)
  offsets_fit(offsets)
  half_is_near(offsets.u, v)
  prove is_area(across), is_area(along), is_area(beyond), is_area(length), is_area(along - length)
  size = size_of(area(across).abs(), area(beyond), area(length))
  sums_in_floats(u, v, x, y, across, along, length, beyond)
  across_is_near(east, F64(y), -(north * F64(x)), area(across), size)
  rounding.area_of_sum(along, -length, along - length)
  rounding.area_of_size(length)
  rounding.area_of_size(along)
  rounding.area_of_size(across)
  beyond_is_near(
    east,
    north,
    F64(x),
    F64(y),
    gauge.half,
    area(along),
    area(length),
    area(along - length),
    area(beyond),
    size,
  )
  prove identical(gauge.u, east), identical(gauge.v, north)
  prove area(across.abs()) == area(across).abs()
  square_of_sides(across.abs(), beyond, offsets.deviation())
  estimate_from_sides(
    east.mul_add(F64(y), -(north * F64(x))),
    measured_beyond(east.mul_add(F64(x), north.mul_add(F64(y), -gauge.half)), gauge.half),
    area(across).abs(),
    area(beyond),
    area(length),
    gauge.half,
    square(offsets.deviation()),
  )
}

proof fn estimates_differ(low: F64, high: F64, exact_low: F64, exact_high: F64, half: F64) {
  require is_squared(exact_low), is_squared(exact_high), 0.0 <= half <= 3e27
  require is_estimate(low, exact_low, half), is_estimate(high, exact_high, half)
  claim high >= least_rival(high, half)
  claim low >= least_rival(high, half) or exact_high > exact_low * (1.0 + 1e-12) + 1e-28
}

// A point that's measured as below another's least rival is really nearer.
pub proof fn rivals_are_complete(shortcut: Shortcut, point: Point, best: Point) {
  spec (low, high) = (shortcut.offsets(point), shortcut.offsets(best))
  spec gauge = Gauge(low.u, low.v)
  spec most = gauge.deviation(high.x, high.y)
  claim identical(F64.from_bits(most.bits()), most), most >= least_rival(most, gauge.half)
  claim gauge.deviation(low.x, low.y) >= least_rival(most, gauge.half)
    or shortcut.gap(point) < shortcut.gap(best)

  deviation_is_near(low)
  deviation_is_near(high)
  half_is_near(low.u, low.v)
  estimates_differ(
    gauge.deviation(low.x, low.y),
    most,
    square(low.deviation()),
    square(high.deviation()),
    gauge.half,
  )
  rounding.square_keeps_order(high.deviation(), low.deviation())
  geometry.gaps_keep_order(shortcut, point, best)
}
