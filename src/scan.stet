// Measures distances in floats, many at a time. A float never decides a close case: those go to the
// exact arithmetic in geometry and ranking.
import masks
import cpu/simd512
import ./geometry { Bounds, Coordinate, Point, Shortcut, Tolerance }

// A shortcut as the vector (u, v) from its start, with half of its squared length. Points are given
// from its start too.
pub data Gauge { u: F64, v: F64, half: F64 }

// A shortcut whose ends coincide gets a direction, but no length.
pub inline fn Gauge.new(east: Int, north: Int) -> Gauge {
  (u, v) = (F64(east), F64(north))
  half = 0.5 * u.mul_add(u, v * v)
  Gauge { u: if half == 0.0 { 1.0 } else { u }, v, half }
}

// Approximates `Shortcut.deviation`. If that's r squared, and the shortcut's length is L, this is
// the square of a number within (L * L + r) / 2^49 of r.
pub inline fn Gauge.deviation(self, x: Int, y: Int) -> F64 {
  (east, north) = (F64(x), F64(y))
  across = @u.mul_add(north, -(@v * east))
  past_end = @u.mul_add(east, @v.mul_add(north, -@half)).abs() - @half
  beyond = if past_end > 0.0 { past_end } else { 0.0 }
  across.mul_add(across, beyond * beyond)
}

// The distance that this is the square of is off by at most (L + the distance) / 2^48.
pub inline fn Gauge.squared_distance(self, x: Int, y: Int) -> F64 {
  @deviation(x, y) / if @half == 0.0 { 1.0 } else { 2.0 * @half }
}

pub inline fn squared_distance(shortcut: Shortcut, point: Point) -> F64 {
  (from, to) = (shortcut.from, shortcut.to)
  Gauge(to.x - from.x, to.y - from.y).squared_distance(point.x - from.x, point.y - from.y)
}

// A point whose squared distance is measured as at most `near` is within a tolerance, and one
// that's measured as above `far` is beyond it. That still holds if they're all rounded to single
// floats.
pub data Bracket { near: F64, far: F64 }

// For shortcuts that lie within the bounds.
pub fn Bracket.new(tolerance: Tolerance, bounds: Bounds) -> Bracket {
  longest = F64(bounds.east - bounds.west) + F64(bounds.north - bounds.south)
  error = F64(tolerance) * 1e-6 + longest * 1e-14
  (near, far) = (F64(tolerance) - error, F64(tolerance) + error)
  Bracket { near: if near > 0.0 { near * near } else { -1.0 }, far: far * far }
}

// The positions of the points that may be farthest from the shortcut. There's usually just one.
pub simd fn contenders(shortcut: Shortcut, xs: [Coordinate], ys: [Coordinate]) -> List<Size> {
  require xs.size == ys.size

  simd512.enable()
  (x, y) = (shortcut.from.x, shortcut.from.y)
  gauge = Gauge(shortcut.to.x - x, shortcut.to.y - y)
  var most: u64 = 0
  for at in 0..xs.size {
    most = max(most, gauge.deviation(xs[at] - x, ys[at] - y).bits())
  }

  // Two errors in r change its square by less than r * r / 2^27 + L^4 / 2^68.
  least = F64.from_bits(most) * (1.0 - 2e-8) - gauge.half * gauge.half * 2e-20
  var found = List<Size>(), at: Size = 0
  while at + 32 <= xs.size {
    (east, north) = (xs[at..at + 32], ys[at..at + 32])
    var mask = u64(masks.bitmask_x32(k => gauge.deviation(east[k] - x, north[k] - y) >= least))
    while mask != 0 {
      found.push(at + masks.first_set_bit(mask))
      mask = masks.clear_first_set_bit(mask)
    }

    at += 32
  }

  for rest in at..xs.size {
    if gauge.deviation(xs[rest] - x, ys[rest] - y) >= least { found.push(rest) }
  }

  found
}
