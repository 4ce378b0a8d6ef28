// Distance from a segment is convex: going on in the direction that leads straight away from it
// never comes nearer. So the farthest of some points is one that's outermost in some direction.
part of geometry

// The direction from a shortcut's nearest spot to a point.
pub spec data Outward { shortcut: Shortcut, point: Point }

spec fn Outward.part(self) -> Int { min(max(@shortcut.along(@point), 0), @shortcut.scale()) }

pub spec fn Outward.east(self) -> Int {
  opaque
  (@point.x - @shortcut.from.x) * @shortcut.scale() - (@shortcut.to.x - @shortcut.from.x) * @part()
}

pub spec fn Outward.north(self) -> Int {
  opaque
  (@point.y - @shortcut.from.y) * @shortcut.scale() - (@shortcut.to.y - @shortcut.from.y) * @part()
}

// How far a point lies in this direction.
pub spec fn Outward.height(self, point: Point) -> Int {
  opaque
  @east() * point.x + @north() * point.y
}

// Whether no shortcut is farther from the point than from all of these.
pub spec fn surround(extremes: [Point], point: Point) -> Bool {
  opaque
  every shortcut: Shortcut {
    any extreme in extremes { shortcut.gap(point) <= shortcut.gap(extreme) }
  }
}

// (a, b) leads from the nearest spot to (x, y), and (c, d) from another spot to (p, q).
proof fn outward_vector(
  u: Int,
  v: Int,
  x: Int,
  y: Int,
  p: Int,
  q: Int,
  scale: Int,
  part: Int,
  other: Int,
  a: Int,
  b: Int,
  c: Int,
  d: Int,
) {
  require scale == max(u * u + v * v, 1),
    part == min(max(u * x + v * y, 0), scale),
    0 <= other <= scale
  require a == x * scale - u * part, b == y * scale - v * part
  require c == p * scale - u * other, d == q * scale - v * other
  require a * (p - x) + b * (q - y) >= 0
  claim c * c + d * d >= a * a + b * b

  (lean, gain) = (a * u + b * v, a * (p - x) + b * (q - y))
  if u == 0 and v == 0 { prove lean == 0 } else { prove lean == scale * (u * x + v * y - part) }

  // Neither added term is negative, so (c, d) reaches at least as far along (a, b) as that does.
  prove lean * (part - other) >= 0, scale * gain >= 0
  prove a * c + b * d == a * a + b * b + scale * gain + lean * (part - other)
}

pub proof fn higher_is_farther(shortcut: Shortcut, point: Point, other: Point) {
  spec way = Outward { shortcut, point }

  require way.height(point) <= way.height(other)

  claim shortcut.gap(point) <= shortcut.gap(other)

  (Offsets { u, v, x, y }, far) = (shortcut.offsets(point), shortcut.offsets(other))
  second = Outward { shortcut, point: other }
  (a, b, c, d) = (way.east(), way.north(), second.east(), second.north())
  gap_is_outward(way)
  gap_is_outward(second)
  outward_vector(u, v, x, y, far.x, far.y, shortcut.scale(), way.part(), second.part(), a, b, c, d)
}

proof fn gap_is_outward(way: Outward) {
  spec (shortcut, offsets) = (way.shortcut, way.shortcut.offsets(way.point))
  claim way.east() == offsets.x * shortcut.scale() - offsets.u * way.part()
  claim way.north() == offsets.y * shortcut.scale() - offsets.v * way.part()
  claim shortcut.gap(way.point) == way.east() * way.east() + way.north() * way.north()
}

pub proof fn extremes_surround(bounds: Bounds, point: Point) {
  require bounds.has(point)
  claim surround(bounds.extremes(), point)

  extremes = bounds.extremes()
  prove every shortcut: Shortcut {
    any extreme in extremes { shortcut.gap(point) <= shortcut.gap(extreme) }
  } by {
    way = Outward { shortcut, point }
    extreme = extremes[2 * Int(way.east() > 0) + Int(way.north() > 0)]
    higher_is_farther(shortcut, point, extreme)
  }
}

// Whether `a` comes no later than `b`, in the sweep whose chain of the hull faces this way.
pub spec fn Outward.orders(self, a: Point, b: Point) -> Bool {
  if @north() <= 0 {
    a.x < b.x or (a.x == b.x and a.y <= b.y)
  } else {
    a.x > b.x or (a.x == b.x and a.y >= b.y)
  }
}

// (u, v) is on or above the segment from the origin to (x, y).
proof fn below_an_end(east: Int, north: Int, u: Int, v: Int, x: Int, y: Int) {
  require north <= 0, 0 <= u <= x, u > 0 or v >= 0, u * y - v * x <= 0
  claim east * u + north * v <= max(east * x + north * y, 0)

  (middle, end) = (east * u + north * v, east * x + north * y)
  if u > 0 {
    prove north * (v * x - u * y) <= 0
    prove u * end <= x * max(end, 0)
  }
}

pub proof fn dent_is_lower(way: Outward, from: Point, to: Point, next: Point) {
  require way.orders(from, to), way.orders(to, next), not (Shortcut { from, to }).has_on_left(next)
  claim way.height(to) <= max(way.height(from), way.height(next))

  Offsets { u, v, x, y } = (Shortcut { from, to }).offsets(next)
  if way.north() <= 0 {
    below_an_end(way.east(), way.north(), u, v, x, y)
  } else {
    below_an_end(-way.east(), -way.north(), -u, -v, -x, -y)
  }
}
