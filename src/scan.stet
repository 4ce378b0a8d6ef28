// Measures distances in floats, many at a time. A float never decides a close case: those go to the
// exact arithmetic in geometry and ranking.
import masks
import cpu/simd512
import ./geometry { Bounds, Coordinate, Offsets, Point, Shortcut, Tolerance }
import ./lemmas/rounding {
  area, is_alike, is_area, is_length, is_near, is_square, is_squared, is_sum, is_term, shrink,
  square,
}

part lemmas/scan, lemmas/bracket

// A shortcut as the vector (u, v) from its start, with half of its squared length, all times
// `shrink`. Points are given from its start too.
pub data Gauge { u: F64, v: F64, half: F64 }

// A shortcut whose ends coincide gets a direction, but no length.
pub inline fn Gauge.new(east: Int, north: Int) -> Gauge {
  (u, v) = (F64(east) * shrink, F64(north) * shrink)
  half = 0.5 * u.mul_add(F64(east), v * F64(north))
  Gauge { u: if half == 0.0 { shrink } else { u }, v, half }
}

// Approximates `Shortcut.deviation`, times `shrink` squared. `deviation_is_near` says how closely.
pub inline fn Gauge.deviation(self, x: Int, y: Int) -> F64 {
  (east, north) = (F64(x), F64(y))
  across = @u.mul_add(north, -(@v * east))
  past_end = @u.mul_add(east, @v.mul_add(north, -@half)).abs() - @half
  beyond = if past_end > 0.0 { past_end } else { 0.0 }
  across.mul_add(across, beyond * beyond)
}

pub inline fn Gauge.squared_distance(self, x: Int, y: Int) -> F64 {
  @deviation(x, y) / if @half == 0.0 { shrink * shrink } else { 2.0 * shrink * @half }
}

pub inline fn squared_distance(shortcut: Shortcut, point: Point) -> F64 {
  (from, to) = (shortcut.from, shortcut.to)
  Gauge(to.x - from.x, to.y - from.y).squared_distance(point.x - from.x, point.y - from.y)
}

// Squared distances that are measured as between these two are too near a tolerance to tell.
pub data Bracket { near: F64, far: F64 }

// Whether the bracket is right about this point, in double floats and in single ones.
pub spec fn Bracket.judges(self, tolerance: Int, shortcut: Shortcut, point: Point) -> Bool {
  opaque
  distance = squared_distance(shortcut, point)
  if shortcut.is_within(tolerance, point) {
    not (distance > @far) and not (F32(distance) > F32(@far))
  } else {
    distance > @near and F32(distance) > F32(@near)
  }
}

// For shortcuts that lie within the bounds.
pub fn Bracket.new(tolerance: Tolerance, bounds: Bounds) -> Bracket {
  claim result.near == -1.0 or 0.25 <= result.near <= 2e36
  claim every shortcut: Shortcut {
    every point: Point {
      if bounds.has(shortcut.from) and bounds.has(shortcut.to) {
        result.judges(tolerance, shortcut, point)
      }
    }
  }

  diagonal = Gauge(bounds.east - bounds.west, bounds.north - bounds.south)
  bracket = bracket_around(F64(tolerance) * F64(tolerance), diagonal.half)
  prove every shortcut: Shortcut {
    every point: Point {
      if bounds.has(shortcut.from) and bounds.has(shortcut.to) {
        bracket.judges(tolerance, shortcut, point)
      }
    }
  } by {
    bracket_is_right(tolerance, bounds, shortcut, point)
  }

  bracket
}

inline fn bracket_around(limit: F64, half_diagonal: F64) -> Bracket {
  error = limit * 3e-6 + half_diagonal * (2e-19 / shrink) + 1e-3
  near = limit - error
  Bracket { near: if near >= 0.25 { near } else { -1.0 }, far: limit + error }
}

// A point that's measured as below this is nearer than one that's measured as `most`.
inline fn least_rival(most: F64, half: F64) -> F64 {
  most * (1.0 - 3e-6) - half * half * 7e-19 - 1e-22
}

// How far the point at a position is from the shortcut, as `Shortcut.gap` measures it.
pub spec fn gap_of(shortcut: Shortcut, xs: [Coordinate], ys: [Coordinate], at: Int) -> Int {
  if 0 <= at < min(xs.size, ys.size) { shortcut.gap(Point { x: xs[at], y: ys[at] }) } else { 0 }
}

// A deep hierarchy splits its long stretches within about this many points of an end.
const near_end = 16

// Looking at the ends first only pays for a stretch with many times that many points. For one with
// up to this many, a wrong guess costs too much beside the pass that a right one saves.
const too_few_to_guess = 64 * near_end

// The positions of the points that may be farthest from the shortcut. There's usually just one.
pub fn contenders(shortcut: Shortcut, xs: [Coordinate], ys: [Coordinate]) -> List<Size> {
  require xs.size == ys.size
  claim every at in result { at < xs.size }

  // A point is only left out if one that's listed is really farther.
  claim every at in 0..xs.size {
    result.has(at) or any other in result {
      gap_of(shortcut, xs, ys, at) < gap_of(shortcut, xs, ys, other)
    }
  }

  // A correction that only removes points has none to compete with an old split.
  if xs.is_empty() { return [] }

  // Guessing that the farthest is near an end saves one of two passes over the points, and a wrong
  // guess soon shows.
  if xs.size > too_few_to_guess {
    for start in [0, xs.size - near_end] {
      found = rivals(shortcut, xs, ys, start, start + near_end, most_found: near_end)
      if found.size <= near_end { return found }
    }
  }

  rivals(shortcut, xs, ys, 0, xs.size, most_found: Int.max_value())
}

// The points that may be as far as the farthest from position `from` up to `to`. It may stop once
// it has more than `most_found`.
simd fn rivals(
  shortcut: Shortcut,
  xs: [Coordinate],
  ys: [Coordinate],
  from: Size,
  to: Size,
  most_found: Int,
) -> List<Size> {
  require xs.size == ys.size, from < to <= xs.size
  claim every at in result { at < xs.size }
  claim result.size > most_found or every at in 0..xs.size {
    result.has(at) or any other in result {
      gap_of(shortcut, xs, ys, at) < gap_of(shortcut, xs, ys, other)
    }
  }

  simd512.enable()
  (x, y) = (shortcut.from.x, shortcut.from.y)
  gauge = Gauge(shortcut.to.x - x, shortcut.to.y - y)
  var most: u64 = 0
  spec var best = 0
  for at in from..to {
    invariant if at == from {
      most == 0
    } else {
      0 <= best < at and most == gauge.deviation(xs[best] - x, ys[best] - y).bits()
    }

    spec best = if gauge.deviation(xs[at] - x, ys[at] - y).bits() >= most { at } else { best }
    most = max(most, gauge.deviation(xs[at] - x, ys[at] - y).bits())
  }

  least = least_rival(F64.from_bits(most), gauge.half)
  prove every at in 0..xs.size {
    gauge.deviation(xs[at] - x, ys[at] - y) >= least
      or (at != best and gap_of(shortcut, xs, ys, at) < gap_of(shortcut, xs, ys, best))
  } by {
    rivals_are_complete(
      shortcut,
      Point { x: xs[at], y: ys[at] },
      Point { x: xs[best], y: ys[best] },
    )
  }

  var found = List<Size>(), at: Size = 0
  while at + 32 <= xs.size {
    invariant every each in found { each < xs.size }
    invariant every k in 0..at {
      found.has(k) or not (gauge.deviation(xs[k] - x, ys[k] - y) >= least)
    }

    (east, north) = (xs[at..at + 32], ys[at..at + 32])
    var mask = u64(masks.bitmask_x32(k => gauge.deviation(east[k] - x, north[k] - y) >= least))
    while mask != 0 {
      invariant mask < 1 << 32
      invariant every k in 0..at + 32 {
        found.has(k)
          or (k >= at and has_bit(mask, k - at))
          or not (gauge.deviation(xs[k] - x, ys[k] - y) >= least)
      }

      found.push(at + masks.first_set_bit(mask))
      mask = masks.clear_first_set_bit(mask)
    }

    if found.size > most_found { return found }

    at += 32
  }

  for rest in at..xs.size {
    invariant every k in 0..rest {
      found.has(k) or not (gauge.deviation(xs[k] - x, ys[k] - y) >= least)
    }

    if gauge.deviation(xs[rest] - x, ys[rest] - y) >= least { found.push(rest) }
  }

  found
}
