// How far rounding can move what a ruler measures. The exact measures fit an Int here, so a double
// float can stand for each of them.
part of sieve

type Steps = Int where -2 * exact_steps <= it <= 2 * exact_steps
type Area = Int where -(1 << 61) <= it <= 1 << 61

spec fn is_side(a: F64) -> Bool { 0.0 <= a <= 1e19 }
spec fn is_signed(a: F64) -> Bool { a.abs() <= 1e19 }

proof fn product_in_floats(a: Steps, b: Steps, product: Area) {
  require product == a * b
  claim is_signed(F64(a) * F64(b)),
    is_near(F64(a) * F64(b), F64(product), 1e-12 * F64(product.abs()) + 1e-12)
  claim (F64(a) * F64(b)).abs() <= F64(product.abs()) * (1.0 + 1e-12) + 1e-12

  (x, y) = (a.abs(), b.abs())
  sizes_in_floats(x, y, product.abs())
  cases a < 0, b < 0
}

proof fn sizes_in_floats(a: Steps, b: Steps, product: Area) {
  require a >= 0, b >= 0, product == a * b, product >= 0
  claim is_side(F64(a) * F64(b)),
    is_near(F64(a) * F64(b), F64(product), 1e-13 * F64(product) + 1e-13)
}

proof fn size_in_floats(n: Area, size: Area) {
  require n.abs() <= size
  claim F64(n).abs() == F64(n.abs()), F64(n).abs() <= F64(size)

  if n < 0 { prove F64(n) == -F64(-n), F64(n) < 0.0 } else { prove F64(n) >= 0.0 }
}

proof fn sum_in_floats(a: Area, b: Area, sum: Area, size: Area) {
  require sum == a + b, a.abs() + b.abs() <= size, size >= 1
  claim is_near(F64(a) + F64(b), F64(sum), 1e-12 * F64(size))
  claim F64(a.abs()) + F64(b.abs()) <= F64(size) * (1.0 + 1e-12)
  claim F64(a).abs() <= F64(size), F64(b).abs() <= F64(size), F64(sum).abs() <= F64(size)

  size_in_floats(a, size)
  size_in_floats(b, size)
  size_in_floats(sum, size)
}

// Two terms in double floats, with their exact sum, and a size that they don't exceed together.
spec fn are_terms(p: F64, q: F64, sum: F64, size: F64) -> Bool {
  is_signed(p)
    and is_signed(q)
    and is_signed(sum)
    and 1.0 <= size <= 3e18
    and sum.abs() <= size
    and p.abs() + q.abs() <= 1.0001 * size
    and is_near(p + q, sum, 1e-10 * size)
}

proof fn add_terms(p: F64, q: F64, a: F64, b: F64, a_size: F64, b_size: F64, sum: F64, size: F64) {
  require is_signed(p),
    is_signed(q),
    is_signed(a),
    is_signed(b),
    is_signed(sum),
    is_side(a_size),
    is_side(b_size),
    1.0 <= size <= 3e18
  require is_near(p, a, 1e-12 * a_size + 1e-12), p.abs() <= a_size * (1.0 + 1e-12) + 1e-12
  require is_near(q, b, 1e-12 * b_size + 1e-12), q.abs() <= b_size * (1.0 + 1e-12) + 1e-12
  require is_near(a + b, sum, 1e-12 * size), a_size + b_size <= size * (1.0 + 1e-12)
  require a.abs() <= size, b.abs() <= size, sum.abs() <= size
  claim are_terms(p, q, sum, size)
}

proof fn dot_product(a: Steps, b: Steps, c: Steps, d: Steps, sum: Area, size: Area) {
  require sum == a * b + c * d, (a * b).abs() + (c * d).abs() <= size, size >= 1
  claim are_terms(F64(a) * F64(b), F64(c) * F64(d), F64(sum), F64(size))

  (p, q) = (a * b, c * d)
  product_in_floats(a, b, p)
  product_in_floats(c, d, q)
  sum_in_floats(p, q, sum, size)
  add_terms(
    F64(a) * F64(b),
    F64(c) * F64(d),
    F64(p),
    F64(q),
    F64(p.abs()),
    F64(q.abs()),
    F64(sum),
    F64(size),
  )
}

spec fn measured_across(u: Steps, v: Steps, x: Steps, y: Steps) -> F32 {
  F32(u).mul_add(F32(y), -(F32(v) * F32(x)))
}

spec fn measured_along(u: Steps, v: Steps, x: Steps, y: Steps, half: F32) -> F32 {
  F32(u).mul_add(F32(x), F32(v).mul_add(F32(y), -half))
}

proof fn across_in_singles(u: Steps, v: Steps, x: Steps, y: Steps) {
  spec (p, q) = (F64(u) * F64(y), F64(-v) * F64(x))
  spec measured = F64(measured_across(u, v, x, y))
  claim is_signed(measured), is_near(measured, p + q, 2.45e-7 * (p.abs() + q.abs()) + 1e-12)

  term = -(F32(v) * F32(x))
  rounded_product(v, x)
  fused_product(u, y, term)
  two_roundings(measured, p, F64(term), q, 0.0, 0.0)
}

proof fn along_in_singles(u: Steps, v: Steps, x: Steps, y: Steps, half: F32) {
  require 0.0 <= half <= 1e18

  spec (p, q) = (F64(u) * F64(x), F64(v) * F64(y))
  spec measured = F64(measured_along(u, v, x, y, half))
  claim is_signed(measured),
    is_near(
      measured,
      p + q - F64(half),
      2.45e-7 * (p.abs() + q.abs()) + 1.25e-7 * F64(half) + 1e-12,
    )

  inner = F32(v).mul_add(F32(y), -half)
  fused_product(v, y, -half)
  fused_product(u, x, inner)
  two_roundings(measured, p, F64(inner), q, F64(half), F64(-half))
}

// Whether a float is a product plus a term, but for the rounding of its factors and of itself.
spec fn is_fused(fused: F64, product: F64, term: F64) -> Bool {
  is_near(fused, product + term, 1.8e-7 * product.abs() + 6e-8 * term.abs() + 1e-20)
}

proof fn rounded_product(a: Steps, b: Steps) {
  spec rounded = -(F32(a) * F32(b))
  claim rounded.abs() <= 1e18, is_fused(F64(rounded), F64(-a) * F64(b), 0.0)

  cases a >= 0, b >= 0
}

proof fn fused_product(a: Steps, b: Steps, term: F32) {
  require term.abs() <= 2e18

  spec fused = F32(a).mul_add(F32(b), term)
  claim fused.abs() <= term.abs() * 1.001 + 4e17, is_signed(F64(a) * F64(b))
  claim is_fused(F64(fused), F64(a) * F64(b), F64(term))

  (product, exact) = (F64(F32(a)) * F64(F32(b)), F64(a) * F64(b))
  rounded_factors(a, b)
  rounded_sum(F32(a), F32(b), term)
  add_errors(F64(fused), product, exact, F64(term), exact.abs(), F64(term).abs())
}

proof fn rounded_factors(a: Steps, b: Steps) {
  spec (product, exact) = (F64(F32(a)) * F64(F32(b)), F64(a) * F64(b))
  claim F32(a).abs() <= 6e8, F32(b).abs() <= 6e8, is_signed(product), is_signed(exact)
  claim is_near(product, exact, 1.195e-7 * exact.abs() + 1e-22),
    product.abs() <= 1.0001 * exact.abs() + 1e-22

  cases a >= 0, b >= 0
}

proof fn rounded_sum(a: F32, b: F32, term: F32) {
  require a.abs() <= 6e8, b.abs() <= 6e8, term.abs() <= 2e18

  spec (product, fused) = (F64(a) * F64(b), F64(a.mul_add(b, term)))
  claim is_signed(fused),
    is_near(fused, product + F64(term), 5.97e-8 * (product.abs() + F64(term).abs()) + 1e-22)

  cases a >= 0.0, b >= 0.0, term >= 0.0
}

proof fn add_errors(fused: F64, product: F64, exact: F64, term: F64, size: F64, term_size: F64) {
  require is_signed(fused),
    is_signed(product),
    is_signed(exact),
    is_signed(term),
    is_side(size),
    is_side(term_size)
  require exact.abs() <= size, term.abs() <= term_size, product.abs() <= 1.0001 * size + 1e-22
  require is_near(product, exact, 1.195e-7 * size + 1e-22)
  require is_near(fused, product + term, 5.97e-8 * (product.abs() + term_size) + 1e-22)
  claim is_near(fused, exact + term, 1.8e-7 * size + 6e-8 * term_size + 1e-20)

  prove fused.abs() <= 1.01 * (size + term_size) + 1e-21
}

proof fn two_roundings(outer: F64, p: F64, inner: F64, q: F64, half: F64, term: F64) {
  require is_signed(outer),
    is_signed(p),
    is_signed(inner),
    is_signed(q),
    0.0 <= half <= 1e18,
    term == -half
  require is_fused(inner, q, term), is_fused(outer, p, inner)
  claim is_near(outer, p + q - half, 2.45e-7 * (p.abs() + q.abs()) + 1.25e-7 * half + 1e-12)

  prove inner.abs() <= 1.001 * (q.abs() + half) + 1e-19 by { cases q >= 0.0, inner >= 0.0 }
  prove is_near(inner, q - half, 1.81e-7 * q.abs() + 6.1e-8 * half + 1e-19)
  prove is_near(outer, p + inner, 1.81e-7 * p.abs() + 6.1e-8 * (q.abs() + half) + 1e-19)

  chain_errors(outer, p, inner, q, half, p.abs(), q.abs())
}

proof fn chain_errors(outer: F64, p: F64, inner: F64, q: F64, half: F64, p_size: F64, q_size: F64) {
  require is_signed(outer),
    is_signed(p),
    is_signed(inner),
    is_signed(q),
    0.0 <= half <= 1e18,
    is_side(p_size),
    is_side(q_size)
  require p.abs() <= p_size, q.abs() <= q_size, inner.abs() <= 1.001 * (q_size + half) + 1e-19
  require is_near(inner, q - half, 1.81e-7 * q_size + 6.1e-8 * half + 1e-19)
  require is_near(outer, p + inner, 1.81e-7 * p_size + 6.1e-8 * (q_size + half) + 1e-19)
  claim is_near(outer, p + q - half, 2.45e-7 * (p_size + q_size) + 1.25e-7 * half + 1e-12)

  prove outer.abs() <= 1.01 * (p_size + q_size + half) + 1e-18
}

spec fn is_half(half: F32, length: F64) -> Bool {
  0.4 <= half <= 1e18
    and 1.0 <= length <= 1e18
    and is_near(2.0 * F64(half), length, 3.05e-7 * length)
}

proof fn half_in_singles(u: Steps, v: Steps, length: Area) {
  require length == u * u + v * v, 1 <= length <= 1 << 59
  claim is_half(half_of(F32(u), F32(v)), F64(length))

  prove is_near(
    F64(F32(u).mul_add(F32(u), F32(v) * F32(v))),
    F64(length),
    2.4e-7 * F64(length) + 1e-20,
  )
}

proof fn across_is_near(measured: F64, p: F64, q: F64, across: F64, size: F64) {
  require is_signed(measured),
    are_terms(p, q, across, size),
    is_near(measured, p + q, 2.45e-7 * (p.abs() + q.abs()) + 1e-12)
  claim is_near(measured.abs(), across.abs(), 2.55e-7 * size)

  prove measured.abs() <= 2.0 * size
  prove is_near(measured, across, 2.52e-7 * size)

  cases measured >= 0.0, across >= 0.0
}

proof fn along_is_near(
  measured: F64,
  p: F64,
  q: F64,
  half: F64,
  along: F64,
  length: F64,
  size: F64,
) {
  require is_signed(measured),
    are_terms(p, q, along, size),
    0.0 <= half <= 1e18,
    1.0 <= length <= size
  require is_near(2.0 * half, length, 3.05e-7 * length)
  require is_near(measured, p + q - half, 2.45e-7 * (p.abs() + q.abs()) + 1.25e-7 * half + 1e-12)
  claim measured.abs() <= 1.6 * size
  claim is_near(measured - half, along - length, 6.3e-7 * size),
    is_near(-measured - half, -along, 6.3e-7 * size)

  prove p.abs() <= 1.001 * size, q.abs() <= 1.001 * size, half <= 0.501 * size
  prove is_near(measured, p + q - half, 3.1e-7 * size)
  prove measured.abs() <= 1.6 * size
  prove is_near(measured + half, along, 3.15e-7 * size)
  prove is_near(2.0 * half, length, 3.1e-7 * size)
}

proof fn beyond_in_singles(measured: F32, half: F32, size: F64) {
  require measured.abs() <= 1e19,
    0.0 <= half <= 1e18,
    1.0 <= size <= 3e18,
    F64(measured).abs() <= 1.6 * size

  spec beyond = F64(larger(measured.abs() - half, 0.0))
  claim is_side(beyond),
    is_near(
      beyond,
      max(max(F64(measured) - F64(half), -F64(measured) - F64(half)), 0.0),
      1e-7 * size,
    )

  cases measured >= 0.0, measured.abs() - half > 0.0
}

proof fn beyond_in_floats(along: Area, length: Area, beyond: Area, size: Area) {
  require beyond == max(max(along - length, -along), 0), 1 <= length <= size, -size <= along <= size
  claim is_near(
    max(max(F64(along) - F64(length), -F64(along)), 0.0),
    F64(beyond),
    1e-12 * F64(size),
  )
}

proof fn beyond_is_near(measured: F64, a: F64, b: F64, x: F64, y: F64, beyond: F64, size: F64) {
  require is_side(measured),
    is_side(beyond),
    1.0 <= size <= 3e18,
    a.abs() <= 1e20,
    b.abs() <= 1e20,
    x.abs() <= 1e20,
    y.abs() <= 1e20
  require is_near(measured, max(max(a, b), 0.0), 1e-7 * size), beyond <= size
  require is_near(a, x, 6.3e-7 * size),
    is_near(b, y, 6.3e-7 * size),
    is_near(max(max(x, y), 0.0), beyond, 1e-12 * size)
  claim is_near(measured, beyond, 7.4e-7 * size)

  scan.larger_is_near(a, b, x, y, 6.3e-7 * size)
  three_steps(measured, max(max(a, b), 0.0), max(max(x, y), 0.0), beyond, size)
}

proof fn three_steps(a: F64, b: F64, c: F64, d: F64, size: F64) {
  require 0.0 <= a <= 1e20,
    0.0 <= b <= 1e20,
    0.0 <= c <= 1e20,
    0.0 <= d <= size,
    1.0 <= size <= 3e18
  require is_near(a, b, 1e-7 * size), is_near(b, c, 6.3e-7 * size), is_near(c, d, 1e-12 * size)
  claim is_near(a, d, 7.4e-7 * size)
}

proof fn terms_are_small(u: Int, v: Int, x: Int, y: Int) {
  spec size = (u * y - v * x).abs() + (u * x + v * y).abs()
  claim (u * y).abs() + (v * x).abs() <= size, (u * x).abs() + (v * y).abs() <= size
}

// Whether (a, b) stands for a point's exact offsets across a shortcut and beyond it, (x, y).
spec fn are_sides(a: F64, b: F64, x: F64, y: F64, length: F64) -> Bool {
  0.0 <= a <= 2e18
    and 0.0 <= b <= 2e18
    and 0.0 <= x <= 2e18
    and 0.0 <= y <= 2e18
    and 1.0 <= length <= 1e18
    and is_near(a, x, 2.6e-7 * (x + y + length))
    and is_near(b, y, 7.5e-7 * (x + y + length))
}

proof fn sizes_add_up(a: F64, b: F64, x: Area, y: Area, length: Area, size: Area) {
  require 0 <= x <= 1 << 59,
    0 <= y <= 1 << 60,
    1 <= length <= 1 << 59,
    size == x + y + length,
    is_side(a),
    is_side(b)
  require is_near(a, F64(x), 2.55e-7 * F64(size)), is_near(b, F64(y), 7.4e-7 * F64(size))
  claim are_sides(a, b, F64(x), F64(y), F64(length))
}

proof fn sides_are_near(
  u: Steps,
  v: Steps,
  x: Steps,
  y: Steps,
  across: Area,
  along: Area,
  length: Area,
  beyond: Area,
) {
  require across == u * y - v * x, along == u * x + v * y, length == u * u + v * v
  require across.abs() <= 1 << 59,
    along.abs() <= 1 << 59,
    1 <= length <= 1 << 59,
    beyond == max(max(along - length, -along), 0)

  spec half = half_of(F32(u), F32(v))
  spec (a, centered) = (measured_across(u, v, x, y), measured_along(u, v, x, y, half))
  spec b = larger(centered.abs() - half, 0.0)
  claim is_half(half, F64(length))
  claim are_sides(F64(a).abs(), F64(b), F64(across.abs()), F64(beyond), F64(length))

  size = across.abs() + beyond + length
  terms_are_small(u, v, x, y)
  half_in_singles(u, v, length)
  dot_product(u, y, -v, x, across, size)
  across_in_singles(u, v, x, y)
  across_is_near(F64(a), F64(u) * F64(y), F64(-v) * F64(x), F64(across), F64(size))
  dot_product(u, x, v, y, along, size)
  along_in_singles(u, v, x, y, half)
  along_is_near(
    F64(centered),
    F64(u) * F64(x),
    F64(v) * F64(y),
    F64(half),
    F64(along),
    F64(length),
    F64(size),
  )
  beyond_in_singles(centered, half, F64(size))
  beyond_in_floats(along, length, beyond, size)
  beyond_is_near(
    F64(b),
    F64(centered) - F64(half),
    -F64(centered) - F64(half),
    F64(along) - F64(length),
    -F64(along),
    F64(beyond),
    F64(size),
  )
  size_in_floats(across, size)
  sizes_add_up(F64(a).abs(), F64(b), across.abs(), beyond, length, size)
}

// The triangle inequality, for sides that have each grown a little.
proof fn norm_grows(a: F64, b: F64, x: F64, y: F64, norm: F64, length: F64) {
  require 0.0 <= a <= 2e18,
    0.0 <= b <= 2e18,
    0.0 <= x <= 2e18,
    0.0 <= y <= 2e18,
    1.0 <= length <= 1e18,
    1e-9 <= norm <= 1e19
  require x * x + y * y <= norm * norm
  require a <= x + 2.62e-7 * (x + y + length), b <= y + 7.52e-7 * (x + y + length)

  spec grown = norm * (1.0 + 2.2e-6) + 1.02e-6 * length
  claim (a * a + b * b) * (1.0 + 1e-7) <= grown * grown

  within_norm(x, y, norm)
  within_norm(y, x, norm)
  size = 2.001 * norm + length
  (first, second) = (2.63e-7 * size, 7.53e-7 * size)
  side_grows(a, x, norm, first)
  side_grows(b, y, norm, second)
  error = 1.0165e-6 * size
  prove first * first + second * second <= error * error
  prove norm * first + norm * second <= 0.9999 * (norm * error)
  sides_grow(
    a * a,
    b * b,
    x * x,
    y * y,
    norm * norm,
    norm * first,
    norm * second,
    norm * error,
    first * first,
    second * second,
    error * error,
  )
  whole_grows(a * a + b * b, norm, error, grown)
}

proof fn within_norm(x: F64, y: F64, norm: F64) {
  require 0.0 <= x <= 2e18,
    0.0 <= y <= 2e18,
    1e-9 <= norm <= 1e19,
    x * x + y * y <= norm * norm or y * y + x * x <= norm * norm
  claim x <= 1.00001 * norm

  prove x * x <= 1.000001 * (norm * norm)

  if x > 1.00001 * norm { prove (1.00001 * norm) * (1.00001 * norm) <= x * x }
}

proof fn side_grows(a: F64, x: F64, norm: F64, error: F64) {
  require 0.0 <= a <= 2e18,
    0.0 <= x <= 2e18,
    1e-9 <= norm <= 1e19,
    1e-7 <= error <= 1e14,
    x <= 1.00001 * norm,
    a <= x + error
  claim a * a <= (x * x + 2.0001 * (norm * error) + error * error) * (1.0 + 1e-12)
}

spec fn is_square(a: F64) -> Bool { 0.0 <= a <= 1e39 }

proof fn sides_grow(
  a: F64,
  b: F64,
  x: F64,
  y: F64,
  norm: F64,
  p: F64,
  q: F64,
  both: F64,
  first: F64,
  second: F64,
  error: F64,
) {
  require is_square(a),
    is_square(b),
    is_square(x),
    is_square(y),
    is_square(norm),
    is_square(p),
    is_square(q),
    is_square(both),
    is_square(first),
    is_square(second),
    1e-14 <= error <= 1e39
  require a <= (x + 2.0001 * p + first) * (1.0 + 1e-12),
    b <= (y + 2.0001 * q + second) * (1.0 + 1e-12)
  require x + y <= norm, p + q <= 0.9999 * both, first + second <= error
  claim a + b <= (norm + 2.0 * both + error) * (1.0 + 1e-10)
}

proof fn whole_grows(sum: F64, norm: F64, error: F64, grown: F64) {
  require is_square(sum),
    1e-9 <= norm <= 1e19,
    1e-7 <= error <= 1e14,
    grown <= 2e19,
    (norm + error) * (1.0 + 1e-7) <= grown
  require sum <= (norm * norm + 2.0 * (norm * error) + error * error) * (1.0 + 1e-10)
  claim sum * (1.0 + 1e-7) <= grown * grown
}

proof fn errors_turn_round(a: F64, b: F64, x: F64, y: F64, length: F64) {
  require are_sides(a, b, x, y, length)
  claim x <= a + 2.62e-7 * (a + b + length), y <= b + 7.52e-7 * (a + b + length)
  claim a <= x + 2.62e-7 * (x + y + length), b <= y + 7.52e-7 * (x + y + length)
}

proof fn square_in_singles(a: F32, b: F32) {
  require F64(a).abs() <= 2e18, 0.0 <= F64(b) <= 2e18

  spec deviation = a.mul_add(a, b * b)
  spec sum = F64(a).abs() * F64(a).abs() + F64(b) * F64(b)
  claim 0.0 <= deviation <= 1e37
  claim F64(deviation) <= sum * (1.0 + 2e-7) + 1e-30, sum <= F64(deviation) * (1.0 + 2e-7) + 1e-30
}

// Whether `deviation` is what a ruler has for a point with exact sides x and y.
spec fn is_measure(deviation: F32, a: F64, b: F64, x: F64, y: F64, length: F64) -> Bool {
  are_sides(a, b, x, y, length)
    and 0.0 <= deviation <= 1e37
    and F64(deviation) <= (a * a + b * b) * (1.0 + 2e-7) + 1e-30
    and a * a + b * b <= F64(deviation) * (1.0 + 2e-7) + 1e-30
}

// Whether there's room for both errors between two measures, the lower of which has this root.
spec fn are_apart(low: F32, high: F32, root: F64, length: F64) -> Bool {
  top = root * (1.0 + 5.5e-6) + 2.05e-6 * length
  1e-9 <= root <= 4e18 and F64(low) * (1.0 + 3e-7) + 1e-29 <= root * root and top * top < F64(high)
}

proof fn apart_are_in_order(
  low: F32,
  a: F64,
  b: F64,
  x: F64,
  y: F64,
  high: F32,
  c: F64,
  d: F64,
  p: F64,
  q: F64,
  root: F64,
  length: F64,
) {
  require is_measure(low, a, b, x, y, length),
    is_measure(high, c, d, p, q, length),
    are_apart(low, high, root, length)
  claim (x * x + y * y) * (1.0 + 1e-7) < p * p + q * q

  errors_turn_round(a, b, x, y, length)
  errors_turn_round(c, d, p, q, length)
  prove a * a + b * b <= root * root
  norm_grows(x, y, a, b, root, length)
  middle = root * (1.0 + 2.2e-6) + 1.02e-6 * length
  if p * p + q * q <= middle * middle {
    norm_grows(c, d, p, q, middle, length)
    grown = middle * (1.0 + 2.2e-6) + 1.02e-6 * length
    below_top(F64(high), c * c + d * d, grown, root * (1.0 + 5.5e-6) + 2.05e-6 * length)
  }
}

proof fn below_top(high: F64, sum: F64, grown: F64, top: F64) {
  require is_square(high),
    is_square(sum),
    1e-7 <= grown <= 1e19,
    top <= 1e19,
    grown * (1.0 + 5e-7) <= top
  require high <= sum * (1.0 + 2e-7) + 1e-30, sum * (1.0 + 1e-7) <= grown * grown
  claim high <= top * top
}

proof fn below_least_rival(low: F32, high: F32, half: F32, length: F64) {
  require 0.0 <= low <= 1e37,
    0.0 <= high <= 1e37,
    is_half(half, length),
    low < least_rival(high, half, 0.0)
  claim are_apart(low, high, F64(high.sqrt()) * (1.0 - 7e-6) - 2.06e-6 * length, length)
}

proof fn above_most_rivaled(low: F32, high: F32, half: F32, length: F64) {
  require 0.0 <= low <= 1e37,
    0.0 <= high <= 1e37,
    is_half(half, length),
    most_rivaled(low, half) < high
  claim are_apart(low, high, F64(low).sqrt() * (1.0 + 2e-7) + 1e-9, length)

  root = F64(low).sqrt() * (1.0 + 2e-7) + 1e-9
  top_is_below(root, length, F64(low), F64(high), F64(half) * F64(half))
}

proof fn top_is_below(root: F64, length: F64, low: F64, high: F64, half: F64) {
  require 1e-9 <= root <= 4e18,
    1.0 <= length <= 1e18,
    is_square(low),
    is_square(high),
    is_square(half)
  require root * root <= low * (1.0 + 2e-6) + 1e-11, length * length <= 4.001 * half
  require low * 1.000999 + half * 7.99e-8 <= high

  spec top = root * (1.0 + 5.5e-6) + 2.05e-6 * length
  claim top * top < high

  prove top * top <= root * root * 1.00099 + length * length * 1.9e-8 by {
    cases length <= 230.0 * root
  }
}

spec fn are_steps(offsets: Offsets) -> Bool {
  max(max(offsets.u.abs(), offsets.v.abs()), max(offsets.x.abs(), offsets.y.abs()))
    <= 2 * exact_steps
}

// How a ruler measures a point.
spec fn measured(offsets: Offsets) -> F32 {
  opaque
  if not are_steps(offsets) { return 0.0 }

  (u, v) = (F32(offsets.u), F32(offsets.v))
  deviation_of(u, v, half_of(u, v), F32(offsets.x), F32(offsets.y))
}

spec fn measured_half(offsets: Offsets) -> F32 {
  if are_steps(offsets) { half_of(F32(offsets.u), F32(offsets.v)) } else { 0.0 }
}

spec fn measured_sides(offsets: Offsets) -> (F64, F64) {
  opaque

  require are_steps(offsets)

  Offsets { u, v, x, y } = offsets
  half = half_of(F32(u), F32(v))
  (
    F64(measured_across(u, v, x, y)).abs(),
    F64(larger(measured_along(u, v, x, y, half).abs() - half, 0.0)),
  )
}

proof fn product_fits(a: Steps, b: Steps) { claim (a * b).abs() <= 1 << 58 }

proof fn measure_is_near(offsets: Offsets, across: Int, beyond: Int, length: Int) {
  require are_steps(offsets), length == offsets.squared_length(), length >= 1
  require across == offsets.across().abs(), beyond == offsets.beyond()
  claim 0 <= across <= 1 << 60, 0 <= beyond <= 1 << 60, length <= 1 << 60
  claim offsets.deviation() == across * across + beyond * beyond
  claim is_half(measured_half(offsets), F64(length))
  claim is_measure(
    measured(offsets),
    measured_sides(offsets).0,
    measured_sides(offsets).1,
    F64(across),
    F64(beyond),
    F64(length),
  )

  Offsets { u, v, x, y } = offsets
  prove offsets.east() == u
  product_fits(u, u)
  product_fits(u, y)
  sides_are_near(u, v, x, y, offsets.across(), offsets.along(), length, beyond)
  half = half_of(F32(u), F32(v))
  square_in_singles(
    measured_across(u, v, x, y),
    larger(measured_along(u, v, x, y, half).abs() - half, 0.0),
  )
  unfold measured_sides(offsets)
}

proof fn nothing_is_measured(offsets: Offsets) {
  require are_steps(offsets), offsets.u == 0, offsets.v == 0
  claim measured(offsets) == 0.0, measured_half(offsets) == 0.0

  prove -1e9 <= F32(offsets.x) <= 1e9, -1e9 <= F32(offsets.y) <= 1e9
}

proof fn squares_are_in_order(x: F64, y: F64, p: F64, q: F64, low: F64, high: F64) {
  require is_side(x),
    is_side(y),
    is_side(p),
    is_side(q),
    rounding.is_squared(low),
    rounding.is_squared(high)
  require (x * x + y * y) * (1.0 + 1e-7) < p * p + q * q, p >= 1.0 or q >= 1.0
  require rounding.is_alike(x * shrink * (x * shrink) + y * shrink * (y * shrink), low, 1e-8)
  require rounding.is_alike(p * shrink * (p * shrink) + q * shrink * (q * shrink), high, 1e-8)
  claim high > low * (1.0 + 1e-12) + 1e-28
}

proof fn zeros_are_rivals(low: F32, high: F32, half: F32) {
  require low == 0.0, high == 0.0, half == 0.0
  claim low >= least_rival(high, half, 0.0), most_rivaled(low, half) >= high
}

proof fn margins_are_numbers(deviation: F32, half: F32) {
  require 0.0 <= deviation <= 1e37, 0.0 <= half <= 1e18
  claim -1e34 <= least_rival(deviation, half, 0.0) <= 2e37
  claim deviation <= most_rivaled(deviation, half) <= 2e37
}

// A point that either search passes over is really nearer than its rival.
proof fn rival_is_nearer(low: Offsets, high: Offsets) {
  require are_steps(low), are_steps(high), low.u == high.u, low.v == high.v

  spec half = measured_half(low)
  claim if measured(low) < least_rival(measured(high), half, 0.0)
      or most_rivaled(measured(low), half) < measured(high) {
    low.deviation() < high.deviation()
  }

  if low.u == 0 and low.v == 0 {
    nothing_is_measured(low)
    zeros_are_rivals(measured(low), measured(high), half)
    return
  }

  length = low.squared_length()
  (x, y, p, q) = (low.across().abs(), low.beyond(), high.across().abs(), high.beyond())
  measure_is_near(low, x, y, length)
  measure_is_near(high, p, q, length)
  (lower, higher) = (measured(low), measured(high))
  if lower < least_rival(higher, half, 0.0) {
    below_least_rival(lower, higher, half, F64(length))
    apart_are_nearer(
      lower,
      measured_sides(low),
      x,
      y,
      higher,
      measured_sides(high),
      p,
      q,
      F64(higher.sqrt()) * (1.0 - 7e-6) - 2.06e-6 * F64(length),
      F64(length),
    )
  } else if most_rivaled(lower, half) < higher {
    above_most_rivaled(lower, higher, half, F64(length))
    apart_are_nearer(
      lower,
      measured_sides(low),
      x,
      y,
      higher,
      measured_sides(high),
      p,
      q,
      F64(lower).sqrt() * (1.0 + 2e-7) + 1e-9,
      F64(length),
    )
  }
}

proof fn apart_are_nearer(
  low: F32,
  near: (F64, F64),
  x: Area,
  y: Area,
  high: F32,
  far: (F64, F64),
  p: Area,
  q: Area,
  root: F64,
  length: F64,
) {
  require x >= 0, y >= 0, p >= 0, q >= 0, are_apart(low, high, root, length)
  require is_measure(low, near.0, near.1, F64(x), F64(y), length),
    is_measure(high, far.0, far.1, F64(p), F64(q), length)
  claim x * x + y * y < p * p + q * q

  apart_are_in_order(
    low,
    near.0,
    near.1,
    F64(x),
    F64(y),
    high,
    far.0,
    far.1,
    F64(p),
    F64(q),
    root,
    length,
  )
  order_is_exact(x, y, p, q, x * x + y * y, p * p + q * q)
}

proof fn order_is_exact(x: Area, y: Area, p: Area, q: Area, low: Int, high: Int) {
  require x >= 0, y >= 0, p >= 0, q >= 0, low == x * x + y * y, high == p * p + q * q
  require (F64(x) * F64(x) + F64(y) * F64(y)) * (1.0 + 1e-7) < F64(p) * F64(p) + F64(q) * F64(q)
  claim low < high

  prove p >= 1 or q >= 1

  sides_in_floats(x, y, low)
  sides_in_floats(p, q, high)
  rounding.square_keeps_order(high, low)
  squares_are_in_order(F64(x), F64(y), F64(p), F64(q), rounding.square(low), rounding.square(high))
}

proof fn sides_in_floats(x: Area, y: Area, sum: Int) {
  require x >= 0, y >= 0, sum == x * x + y * y
  claim rounding.is_square(sum)
  claim rounding.is_alike(
    F64(x) * shrink * (F64(x) * shrink) + F64(y) * shrink * (F64(y) * shrink),
    rounding.square(sum),
    1e-8,
  )

  scan.square_of_sides(x, y, sum)
  rounding.area_of_limb(x)
  rounding.area_of_limb(y)
}
