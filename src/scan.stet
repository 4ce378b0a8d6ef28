// Measures distances in floats, many at a time. A float never decides a close case: those go to the
// exact arithmetic in geometry and ranking.
import cpu/simd512
import ./geometry { Bounds, Coordinate, Shortcut, Tolerance }

// A shortcut as the vector (u, v) from its start, with half of its squared length.
pub data Gauge { x: Coordinate, y: Coordinate, u: F64, v: F64, half: F64 }

// A shortcut whose ends coincide gets a direction, but no length.
pub inline fn Gauge.new(shortcut: Shortcut) -> Gauge {
  (from, to) = (shortcut.from, shortcut.to)
  (u, v) = (F64(to.x - from.x), F64(to.y - from.y))
  half = 0.5 * u.mul_add(u, v * v)
  Gauge { x: from.x, y: from.y, u: if half == 0.0 { 1.0 } else { u }, v, half }
}

// Approximates `Shortcut.deviation`. If that's r squared, and the shortcut's length is L, this is
// the square of a number within (L * L + r) / 2^49 of r.
pub inline fn Gauge.deviation(self, x: Coordinate, y: Coordinate) -> F64 {
  (east, north) = (F64(x - @x), F64(y - @y))
  across = @u.mul_add(north, -(@v * east))
  past_end = @u.mul_add(east, @v.mul_add(north, -@half)).abs() - @half
  beyond = if past_end > 0.0 { past_end } else { 0.0 }
  across.mul_add(across, beyond * beyond)
}

// The distance that this is the square of is off by at most (L + the distance) / 2^48.
pub inline fn Gauge.squared_distance(self, x: Coordinate, y: Coordinate) -> F64 {
  @deviation(x, y) / if @half == 0.0 { 1.0 } else { 2.0 * @half }
}

// A point whose squared distance is measured as at most `near` is within a tolerance, and one
// that's measured as above `far` is beyond it. That still holds if they're all rounded to single
// floats.
pub data Bracket { near: F64, far: F64 }

// For shortcuts that lie within the bounds.
pub fn Bracket.new(tolerance: Tolerance, bounds: Bounds) -> Bracket {
  longest = F64(bounds.east - bounds.west) + F64(bounds.north - bounds.south)
  error = F64(tolerance) * 1e-6 + longest * 1e-14
  (near, far) = (F64(tolerance) - error, F64(tolerance) + error)
  Bracket { near: if near > 0.0 { near * near } else { -1.0 }, far: far * far }
}

// The positions of the points that may be farthest from the shortcut. There's usually just one.
pub simd fn contenders(shortcut: Shortcut, xs: [Coordinate], ys: [Coordinate]) -> List<Size> {
  require xs.size == ys.size

  simd512.enable()
  gauge = Gauge(shortcut)
  var most: u64 = 0
  for at in 0..xs.size { most = max(most, gauge.deviation(xs[at], ys[at]).bits()) }

  // Two errors in r change its square by less than r * r / 2^27 + L^4 / 2^68.
  least = F64.from_bits(most) * (1.0 - 2e-8) - gauge.half * gauge.half * 2e-20
  var found = List<Size>()
  for at in 0..xs.size {
    if gauge.deviation(xs[at], ys[at]) >= least { found.push(at) }
  }

  found
}
