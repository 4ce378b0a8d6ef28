// The triangle inequality for segments. It lets a stretch be passed over, from just its ends and
// how far it strays from them.
part of geometry

// If a point is within `stray` of a segment, whose ends are within `slack` of another, then it's
// within the sum of those of that other.
pub proof fn near_by_way_of(own: Shortcut, other: Shortcut, point: Point, stray: Int, slack: Int) {
  require stray >= 0, own.is_within(stray, point)
  require slack >= 0, other.is_within(slack, own.from), other.is_within(slack, own.to)
  claim other.is_within(stray + slack, point)

  // No spot on `own` is higher than its ends, in the direction from `other` to the point.
  (way, near) = (Outward { shortcut: other, point }, Outward { shortcut: own, point })
  (east, north, scale) = (way.east(), way.north(), other.scale())
  gap_is_outward(way)
  gap_is_outward(near)
  (rise, to_rise) = (
    east * (point.x - own.from.x) + north * (point.y - own.from.y),
    east * (point.x - own.to.x) + north * (point.y - own.to.y),
  )
  end = if rise <= to_rise { own.from } else { own.to }
  least = min(rise, to_rise)
  prove least == east * (point.x - end.x) + north * (point.y - end.y)
  lower_end(
    east,
    north,
    point.x - own.from.x,
    point.y - own.from.y,
    own.to.x - own.from.x,
    own.to.y - own.from.y,
    own.scale(),
    near.part(),
    near.east(),
    near.north(),
    rise,
    to_rise,
  )
  product_is_within(
    east,
    north,
    near.east(),
    near.north(),
    other.gap(point),
    stray * own.scale(),
    least * own.scale(),
  )

  far = Outward { shortcut: other, point: end }
  gap_is_outward(far)
  (Offsets { u, v, x, y }, offsets) = (other.offsets(point), other.offsets(end))
  projection_along(
    u,
    v,
    x,
    y,
    offsets.x,
    offsets.y,
    scale,
    way.part(),
    far.part(),
    east,
    north,
    far.east(),
    far.north(),
    least,
  )
  product_is_within(
    east,
    north,
    far.east(),
    far.north(),
    other.gap(point),
    slack * scale,
    other.gap(point) - scale * least,
  )
  unscaled(least, own.scale(), other.gap(point), stray, scale)
  roots_add(
    other.gap(point),
    scale * least,
    other.gap(point) - scale * least,
    stray * scale,
    slack * scale,
  )
}

// (a, b) leads to (x, y) from a spot on the segment from the origin to (u, v).
proof fn lower_end(
  east: Int,
  north: Int,
  x: Int,
  y: Int,
  u: Int,
  v: Int,
  scale: Int,
  part: Int,
  a: Int,
  b: Int,
  rise: Int,
  to_rise: Int,
) {
  require 0 <= part <= scale, a == x * scale - u * part, b == y * scale - v * part
  require rise == east * x + north * y, to_rise == east * (x - u) + north * (y - v)
  claim min(rise, to_rise) * scale <= east * a + north * b

  prove east * a + north * b == rise * (scale - part) + to_rise * part
}

// (a, b) leads from the nearest spot to (x, y), and (c, d) from another spot to (p, q).
proof fn projection_along(
  u: Int,
  v: Int,
  x: Int,
  y: Int,
  p: Int,
  q: Int,
  scale: Int,
  part: Int,
  other: Int,
  a: Int,
  b: Int,
  c: Int,
  d: Int,
  rise: Int,
) {
  require scale == max(u * u + v * v, 1),
    part == min(max(u * x + v * y, 0), scale),
    0 <= other <= scale
  require a == x * scale - u * part, b == y * scale - v * part
  require c == p * scale - u * other, d == q * scale - v * other
  require rise == a * (x - p) + b * (y - q)
  claim a * a + b * b - scale * rise <= a * c + b * d

  lean = a * u + b * v
  if u == 0 and v == 0 { prove lean == 0 } else { prove lean == scale * (u * x + v * y - part) }

  // The last term isn't negative, since the first spot is the nearest.
  prove lean * (part - other) >= 0
  prove a * c + b * d == a * a + b * b - scale * rise + lean * (part - other)
}

// Whether `value` is at most `factor` times the square root of `square`.
spec fn is_under_root(value: Int, factor: Int, square: Int) -> Bool {
  value <= 0 or value * value <= factor * factor * square
}

// The Cauchy-Schwarz inequality.
proof fn product_is_within(a: Int, b: Int, c: Int, d: Int, square: Int, length: Int, value: Int) {
  require square == a * a + b * b, c * c + d * d <= length * length, value <= a * c + b * d
  claim is_under_root(value, length, square)

  // Lagrange's identity has one more square, which isn't negative.
  past_an_end(a, b, c, d, a * d - b * c, a * c + b * d, square, c * c + d * d)
  drop_square(a * d - b * c, a * c + b * d, square, c * c + d * d, length, value)
}

proof fn drop_square(cross: Int, dot: Int, square: Int, other: Int, length: Int, value: Int) {
  require cross * cross + dot * dot == other * square
  require square >= 0, other <= length * length, value <= dot
  claim is_under_root(value, length, square)
}

proof fn unscaled(value: Int, scale: Int, square: Int, factor: Int, other: Int) {
  require scale >= 1, other >= 1, is_under_root(value * scale, factor * scale, square)
  claim is_under_root(other * value, factor * other, square)

  prove is_under_root(value, factor, square)
}

proof fn roots_add(square: Int, first: Int, second: Int, a: Int, b: Int) {
  require a >= 0, b >= 0, square == first + second
  require is_under_root(first, a, square), is_under_root(second, b, square)
  claim square <= (a + b) * (a + b)

  if square > (a + b) * (a + b) {
    root_is_less(first, a, square, a + b)
    root_is_less(second, b, square, a + b)

    // Those two bounds add up to less than this.
    prove square * (a + b) == first * (a + b) + second * (a + b)
  }
}

proof fn root_is_less(value: Int, factor: Int, square: Int, sum: Int) {
  require factor >= 0, sum >= 0, square > sum * sum, is_under_root(value, factor, square)
  claim value * sum <= factor * square, value <= 0 or value * sum < factor * square

  if value > 0 {
    prove factor > 0
    prove value * value * (sum * sum) < factor * factor * square * square
  }
}
