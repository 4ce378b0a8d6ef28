// Lets a proof compare floats with exact numbers that are too large for an Int. None of this runs.
// An *area* is a sum of products of two lengths, and a *square* is a sum of products of two areas.

// Proofs only follow floats up to 1e60. So an area is scaled by this power of two, which rounds
// nothing, and a square by its square.
pub const shrink = 1.0 / 4_294_967_296.0

const limb = 1 << 62
const float_limb = 4_611_686_018_427_387_904.0
const middle_scale = float_limb * shrink
const high_scale = float_limb * middle_scale

type Limb = Int where 0 <= it < limb

spec fn base() -> Int { limb * limb }

pub spec fn is_length(n: Int) -> Bool { n.abs() <= 2_000_000_000_000_000_000 }
pub spec fn is_area(n: Int) -> Bool { n.abs() < base() }
pub spec fn is_square(n: Int) -> Bool { 0 <= n < base() * base() }

// The prover combines these far more readily than it does bounds on `(a - b).abs()`.
pub spec fn is_near(a: F64, b: F64, error: F64) -> Bool { a <= b + error and b <= a + error }

// For areas that aren't negative. The last term allows for underflow.
spec fn is_close(a: F64, b: F64) -> Bool {
  a <= b * (1.0 + 1.6e-15) + 1e-40 and b <= a * (1.0 + 1.6e-15) + 1e-40
}

// The same for squares, which may differ by this share.
pub spec fn is_alike(a: F64, b: F64, share: F64) -> Bool {
  a <= b * (1.0 + share) + 1e-20 * share and b <= a * (1.0 + share) + 1e-20 * share
}

spec fn is_magnitude(a: F64) -> Bool { 0.0 <= a <= 5e27 }

spec fn joined(high: Limb, low: Limb) -> F64 { F64(high) * middle_scale + F64(low) * shrink }

spec fn magnitude(n: Int) -> F64 {
  opaque

  require 0 <= n < base()
  claim if n > 0 { 2e-10 <= result <= 5e27 } else { result == 0.0 }

  joined(n / limb, n % limb)
}

// An area as a float.
pub spec fn area(n: Int) -> F64 {
  opaque

  require is_area(n)
  claim -5e27 <= result <= 5e27
  claim if n > 0 { result >= 2e-10 } else if n < 0 { result <= -2e-10 } else { result == 0.0 }

  if n < 0 { -magnitude(-n) } else { magnitude(n) }
}

proof fn magnitude_of_product(a: Int, b: Int) {
  require 0 <= a < limb, 0 <= b < limb
  claim is_close(F64(a) * shrink * F64(b), magnitude(a * b))
}

pub spec fn is_term(a: F64, exact: F64) -> Bool { is_near(a, exact, 2.5e-15 * exact.abs() + 1e-39) }

pub proof fn area_of_product(a: Int, b: Int) {
  require is_length(a), is_length(b)
  claim is_area(a * b)
  claim is_term(F64(a) * shrink * F64(b), area(a * b))
  claim is_term(-(F64(a) * shrink * F64(b)), area(-(a * b)))

  (x, y) = (a.abs(), b.abs())
  magnitude_of_product(x, y)
  prove (a * b).abs() == x * y
  signed_products(F64(x) * shrink * F64(y), magnitude(x * y))
  cases a < 0, b < 0
}

proof fn signed_products(a: F64, b: F64) {
  require is_magnitude(a), is_magnitude(b), is_close(a, b)
  claim is_term(a, b), is_term(-a, -b)
}

proof fn magnitude_of_sum(a: Int, b: Int, sum: Int) {
  require a >= 0, b >= 0, sum == a + b, is_area(sum)
  claim is_close(magnitude(a) + magnitude(b), magnitude(sum))
}

pub spec fn is_sum(a: F64, b: F64, sum: F64) -> Bool {
  is_near(a + b, sum, 2.5e-15 * (a.abs() + b.abs()) + 1e-39)
}

proof fn signed_sums(a: F64, b: F64, sum: F64) {
  require is_magnitude(a), is_magnitude(b), is_magnitude(sum), is_close(a + b, sum)
  claim is_sum(a, b, sum), is_sum(-a, -b, -sum)
  claim is_sum(sum, -a, b), is_sum(-sum, a, -b)
  claim is_sum(-a, sum, b), is_sum(a, -sum, -b)
}

pub proof fn area_of_sum(a: Int, b: Int, sum: Int) {
  require is_area(a), is_area(b), is_area(sum), sum == a + b
  claim is_sum(area(a), area(b), area(sum))

  (x, y, z) = if (a < 0) == (b < 0) {
    (a, b, sum)
  } else if a.abs() < b.abs() {
    (a, sum, b)
  } else {
    (b, sum, a)
  }

  magnitude_of_sum(x.abs(), y.abs(), z.abs())
  signed_sums(magnitude(x.abs()), magnitude(y.abs()), magnitude(z.abs()))
}

pub proof fn area_of_limb(n: Int) {
  require 0 <= n < limb
  claim area(n) == F64(n) * shrink

  magnitude_of_limbs(0, n)
}

pub proof fn area_of_size(n: Int) {
  require is_area(n)
  claim area(n.abs()) == area(n).abs(), area(-n) == -area(n)
}

pub proof fn area_within_sum(n: Int, a: Int, b: Int) {
  require is_area(a.abs() + b.abs()), n.abs() <= a.abs() + b.abs()
  claim area(n).abs() <= 1.001 * (area(a).abs() + area(b).abs()) + 1e-38

  whole = a.abs() + b.abs()
  area_of_sum(a.abs(), b.abs(), whole)
  within_sum(area(n.abs()), area(whole - n.abs()), area(a.abs()), area(b.abs()), area(whole))
}

proof fn within_sum(part: F64, rest: F64, a: F64, b: F64, whole: F64) {
  require is_magnitude(part),
    is_magnitude(rest),
    is_magnitude(a),
    is_magnitude(b),
    is_magnitude(whole)
  require is_sum(a, b, whole), is_sum(part, rest, whole)
  claim part <= 1.001 * (a + b) + 1e-38
}

spec fn stacked(high: F64, low: F64) -> F64 { high * high_scale + low * shrink }

// A square as a float.
pub spec fn square(n: Int) -> F64 {
  opaque

  require is_square(n)
  claim if n > 0 { 4e-20 <= result <= 3e55 } else { result == 0.0 }

  stacked(magnitude(n / base()), magnitude(n % base()))
}

proof fn joined_carry(a: Limb, b: Limb, c: Limb, d: Limb, high: Limb, low: Limb) {
  require a * limb + b + c * limb + d == base() + high * limb + low
  claim is_close(joined(a, b) + joined(c, d), joined(high, low) + high_scale)
}

// The prover can't weigh terms whose scales are as far apart as a square's halves. So each half has
// lemmas of its own, and those that combine them take floats that have been scaled already.
pub spec fn is_squared(a: F64) -> Bool { 0.0 <= a <= 3e55 }

proof fn high_halves(a: F64, b: F64, both: F64, carry: F64, sum: F64) {
  require is_magnitude(a),
    is_magnitude(b),
    is_magnitude(both),
    is_magnitude(carry),
    is_magnitude(sum)
  require is_close(a + b, both), is_close(both + carry, sum)
  require sum >= 2e-10 or (sum == 0.0 and a == 0.0 and b == 0.0 and carry == 0.0)
  claim is_alike(a * high_scale + b * high_scale + carry * high_scale, sum * high_scale, 1e-14)
}

proof fn low_halves(a: F64, b: F64, carry: F64, sum: F64) {
  require is_magnitude(a), is_magnitude(b), is_magnitude(sum)
  require if carry == 0.0 {
    is_close(a + b, sum)
  } else {
    carry == shrink and is_close(a + b, sum + high_scale)
  }

  claim is_alike(a * shrink + b * shrink, sum * shrink + carry * high_scale, 1e-14)

  cases carry == 0.0
}

proof fn both_halves(a: F64, b: F64, c: F64, d: F64, carry: F64, high: F64, low: F64) {
  require is_squared(a), is_squared(b), is_squared(c), is_squared(d)
  require is_squared(carry), is_squared(high), is_squared(low)
  require is_alike(a + c + carry, high, 1e-14), is_alike(b + d, low + carry, 1e-14)
  claim is_alike((a + b) + (c + d), high + low, 1e-13)
}

pub proof fn square_of_sum(a: Int, b: Int, sum: Int) {
  require a >= 0, b >= 0, sum == a + b, is_square(sum)
  claim is_alike(square(a) + square(b), square(sum), 1e-13)

  (p, q, r, s, high, low) =
    (a / base(), a % base(), b / base(), b % base(), sum / base(), sum % base())
  carry = (q + s) / base()
  prove magnitude(carry) == if carry == 0 { 0.0 } else { shrink }
  magnitude_of_sum(p, r, p + r)
  magnitude_of_sum(p + r, carry, high)
  if carry == 0 {
    magnitude_of_sum(q, s, low)
  } else {
    joined_carry(q / limb, q % limb, s / limb, s % limb, low / limb, low % limb)
  }

  high_halves(magnitude(p), magnitude(r), magnitude(p + r), magnitude(carry), magnitude(high))
  low_halves(magnitude(q), magnitude(s), magnitude(carry), magnitude(low))
  both_halves(
    magnitude(p) * high_scale,
    magnitude(q) * shrink,
    magnitude(r) * high_scale,
    magnitude(s) * shrink,
    magnitude(carry) * high_scale,
    magnitude(high) * high_scale,
    magnitude(low) * shrink,
  )
}

pub proof fn square_keeps_order(a: Int, b: Int) {
  require is_square(a), is_square(b)
  claim if a <= b { square(a) <= square(b) * (1.0 + 1e-12) + 1e-28 }

  if a <= b {
    square_of_sum(a, b - a, b)
    part_of_square(square(a), square(b - a), square(b))
  }
}

proof fn part_of_square(part: F64, rest: F64, whole: F64) {
  require is_squared(part), is_squared(rest), is_squared(whole), is_alike(part + rest, whole, 1e-13)
  claim part <= whole * (1.0 + 1e-12) + 1e-28
}

proof fn shifted(high: F64, low: F64) {
  require 0.0 <= high <= 5e18, 0.0 <= low <= 5e18
  claim is_alike(
    (high * middle_scale + low * shrink) * middle_scale,
    stacked(high * shrink, low * middle_scale),
    1e-12,
  )

  (upper, lower) = (high * middle_scale * middle_scale, low * middle_scale * shrink)
  whole = (high * middle_scale + low * shrink) * middle_scale
  prove is_alike(whole, upper + lower, 1e-13)
}

proof fn magnitude_of_limbs(high: Limb, low: Limb) {
  claim magnitude(high * limb + low) == joined(high, low)
  claim magnitude(low) == F64(low) * shrink, magnitude(high * limb) == F64(high) * middle_scale
}

proof fn stacked_on_zero(high: F64) {
  require is_magnitude(high)
  claim stacked(high, 0.0) == high * high_scale
}

proof fn square_of_halves(high: Int, low: Int, n: Int) {
  require 0 <= high < base(), 0 <= low < base(), n == high * base() + low
  claim square(n) == stacked(magnitude(high), magnitude(low))
  claim if high == 0 { square(n) == magnitude(low) * shrink }
  claim if low == 0 { square(n) == magnitude(high) * high_scale }

  prove n / base() == high, n % base() == low

  stacked_on_zero(magnitude(high))
}

proof fn square_of_shift(n: Int) {
  require 0 <= n < base()
  claim is_alike(magnitude(n) * middle_scale, square(n * limb), 1e-12)

  (high, low) = (n / limb, n % limb)
  magnitude_of_limbs(low, high)
  shifted(F64(high), F64(low))
}

proof fn scaled_product(a: F64, b: F64, product: F64, middle: F64) {
  require 1.0 <= a <= 5e18, 1.0 <= b <= 5e18, 2e-10 <= product <= 5e27, is_squared(middle)
  require is_close(a * shrink * b, product), is_alike(product * middle_scale, middle, 1e-12)
  claim is_alike(a * shrink * (b * shrink), product * shrink, 1e-11)
  claim is_alike(a * shrink * (b * middle_scale), middle, 1e-11)
  claim is_alike(a * middle_scale * (b * shrink), middle, 1e-11)
  claim is_alike(a * middle_scale * (b * middle_scale), product * high_scale, 1e-11)
}

proof fn square_of_limbs(a: Limb, b: Limb, n: Int) {
  require n == a * b, 0 <= n < base()
  claim is_alike(F64(a) * shrink * (F64(b) * shrink), square(n), 1e-11)
  claim is_alike(F64(a) * shrink * (F64(b) * middle_scale), square(n * limb), 1e-11)
  claim is_alike(F64(a) * middle_scale * (F64(b) * shrink), square(n * limb), 1e-11)
  claim is_alike(F64(a) * middle_scale * (F64(b) * middle_scale), square(n * base()), 1e-11)

  if a > 0 and b > 0 {
    square_of_halves(0, n, n)
    square_of_halves(n, 0, n * base())
    square_of_shift(n)
    magnitude_of_product(a, b)
    scaled_product(F64(a), F64(b), magnitude(n), square(n * limb))
  } else {
    cases a == 0
  }
}

proof fn spread(p: F64, q: F64, r: F64, first: F64, second: F64, sum: F64, share: F64) {
  require is_magnitude(p), is_magnitude(q), is_magnitude(r), share == 1e-11 or share == 1e-10
  require is_squared(first), is_squared(second), is_squared(sum)
  require is_alike(p * r, first, share), is_alike(q * r, second, share)
  require is_alike(first + second, sum, 1e-13)
  claim is_alike(r * (p + q), sum, if share == 1e-11 { 1e-10 } else { 1e-9 })

  cases share == 1e-11
}

// Multiplies an area by a float, given the products of its two limbs.
proof fn square_by_limbs(n: Int, factor: F64, upper: Int, lower: Int, sum: Int, share: F64) {
  require 0 <= n < base(), is_magnitude(factor), share == 1e-11 or share == 1e-10
  require upper >= 0, lower >= 0, sum == upper + lower, is_square(sum)
  require is_alike(F64(n / limb) * middle_scale * factor, square(upper), share)
  require is_alike(F64(n % limb) * shrink * factor, square(lower), share)
  claim is_alike(factor * magnitude(n), square(sum), if share == 1e-11 { 1e-10 } else { 1e-9 })

  square_of_sum(upper, lower, sum)
  magnitude_of_limbs(n / limb, n % limb)
  spread(
    F64(n / limb) * middle_scale,
    F64(n % limb) * shrink,
    factor,
    square(upper),
    square(lower),
    square(sum),
    share,
  )
}

proof fn product_by_limbs(a: Int, b: Int, most: Int) {
  require 0 <= a < base(), 0 <= b < most, most == limb or most == base()
  claim a * b == a / limb * b * limb + a % limb * b
  claim 0 <= a / limb * b < limb * most, 0 <= a % limb * b < limb * most, 0 <= a * b < base() * most
}

proof fn square_of_limb_and_area(a: Limb, b: Int, n: Int) {
  require 0 <= b < base(), n == a * b, 0 <= n < limb * base()
  claim is_alike(F64(a) * shrink * magnitude(b), square(n), 1e-10)
  claim is_alike(F64(a) * middle_scale * magnitude(b), square(n * limb), 1e-10)

  (upper, lower) = (b / limb * a, b % limb * a)
  product_by_limbs(b, a, limb)
  square_of_limbs(b / limb, a, upper)
  square_of_limbs(b % limb, a, lower)
  square_by_limbs(b, F64(a) * shrink, upper * limb, lower, n, 1e-11)
  square_by_limbs(b, F64(a) * middle_scale, upper * base(), lower * limb, n * limb, 1e-11)
}

pub proof fn square_of_product(a: Int, b: Int, n: Int) {
  require 0 <= a < base(), 0 <= b < base(), n == a * b
  claim is_square(n) and is_alike(area(b) * area(a), square(n), 1e-9)

  (upper, lower) = (a / limb * b, a % limb * b)
  product_by_limbs(a, b, base())
  square_of_limb_and_area(a / limb, b, upper)
  square_of_limb_and_area(a % limb, b, lower)
  square_by_limbs(a, magnitude(b), upper * limb, lower, n, 1e-10)
}
