// Points, rectangles and the distance from a point to a segment, all in exact whole numbers.
import ./wide { Factor, Wide }

part lemmas/geometry, lemmas/convex, lemmas/triangle

// Lengths count billionths of the survey's unit. This limit lets a squared length fit a Factor.
pub const max_coordinate = 1_000_000_000_000_000_000

pub type Coordinate = Int where -max_coordinate <= it <= max_coordinate
pub type Tolerance = Int where 0 <= it <= max_coordinate

pub data Point { x: Coordinate, y: Coordinate, is_corner: Bool = false }

// The straight segment that stands in for a stretch of a line. Its ends may coincide, as they do
// for a closed boundary.
pub data Shortcut { from: Point, to: Point }

fn squared_distance(a: Point, b: Point) -> Factor {
  i128(b.x - a.x) * (b.x - a.x) + i128(b.y - a.y) * (b.y - a.y)
}

// How far the point is along the shortcut, times the shortcut's length.
fn Shortcut.along(self, point: Point) -> i128 {
  i128(@to.x - @from.x) * (point.x - @from.x) + i128(@to.y - @from.y) * (point.y - @from.y)
}

// How far the point is to the left of the shortcut, times the shortcut's length.
pub fn Shortcut.across(self, point: Point) -> i128 {
  i128(@to.x - @from.x) * (point.y - @from.y) - i128(@to.y - @from.y) * (point.x - @from.x)
}

pub fn Shortcut.has_on_left(self, point: Point) -> Bool { @across(point) > 0 }

// The factor that makes every squared distance from this shortcut a whole number.
fn Shortcut.scale(self) -> Factor { max(squared_distance(@from, @to), 1) }

// The squared distance from the point to the spot that's `part / whole` of the way along the
// shortcut, times `whole` squared.
pub spec fn Shortcut.gap_at(self, part: Int, whole: Int, point: Point) -> Int {
  opaque
  dx = (point.x - @from.x) * whole - (@to.x - @from.x) * part
  dy = (point.y - @from.y) * whole - (@to.y - @from.y) * part
  dx * dx + dy * dy
}

// The same for the nearest spot: the foot of the perpendicular, or the end that it falls beyond.
pub spec fn Shortcut.gap(self, point: Point) -> Int {
  opaque
  @gap_at(min(max(@along(point), 0), @scale()), @scale(), point)
}

pub spec fn Shortcut.is_within(self, tolerance: Int, point: Point) -> Bool {
  @gap(point) <= tolerance * tolerance * @scale() * @scale()
}

// The same as `deviation`, in the terms that floats use: the shortcut runs from the origin to
// (u, v), and the point is at (x, y). A shortcut whose ends coincide points east.
pub spec data Offsets { u: Int, v: Int, x: Int, y: Int }

pub spec fn Offsets.east(self) -> Int {
  if @u == 0 and @v == 0 { 1 } else { @u }
}

pub spec fn Offsets.squared_length(self) -> Int { @u * @u + @v * @v }
pub spec fn Offsets.across(self) -> Int { @east() * @y - @v * @x }
pub spec fn Offsets.along(self) -> Int { @east() * @x + @v * @y }
pub spec fn Offsets.beyond(self) -> Int { max(max(@along() - @squared_length(), -@along()), 0) }

pub spec fn Offsets.deviation(self) -> Int {
  opaque
  @across() * @across() + @beyond() * @beyond()
}

pub spec fn Shortcut.offsets(self, point: Point) -> Offsets {
  Offsets { u: @to.x - @from.x, v: @to.y - @from.y, x: point.x - @from.x, y: point.y - @from.y }
}

// The squared distance to the nearest spot on the shortcut, times its scale. So deviations can only
// be compared if they're from the same shortcut.
pub fn Shortcut.deviation(self, point: Point) -> Wide {
  claim result.value() * @scale() == @gap(point)

  along = @along(point)
  scale = @scale()
  proof gap_at_ends(self, point, scale)
  if along <= 0 { return wide.product(squared_distance(@from, point), scale) }
  if along >= scale { return wide.product(squared_distance(@to, point), scale) }

  across = @across(point)
  proof gap_at_foot(self, point, along, scale, across)
  wide.square(across)
}

pub fn Shortcut.passes_within(self, tolerance: Tolerance, point: Point) -> Bool {
  claim result == @is_within(tolerance, point)

  deviation = @deviation(point)
  limit = wide.product(i128(tolerance) * tolerance, @scale())
  not deviation.exceeds(limit)
}

// A rectangle, including its edges.
pub data Bounds { west: Coordinate, south: Coordinate, east: Coordinate, north: Coordinate }

pub fn Point.bounds(self) -> Bounds { Bounds { west: @x, south: @y, east: @x, north: @y } }

pub fn Bounds.union(self, other: Bounds) -> Bounds {
  Bounds {
    west: min(@west, other.west),
    south: min(@south, other.south),
    east: max(@east, other.east),
    north: max(@north, other.north),
  }
}

pub spec fn Bounds.has(self, point: Point) -> Bool {
  @west <= point.x <= @east and @south <= point.y <= @north
}

pub fn Bounds.meets(self, other: Bounds) -> Bool {
  claim every point: Point {
    if @has(point) and other.has(point) { result }
  }

  @west <= other.east and other.west <= @east and @south <= other.north and other.south <= @north
}

pub fn Bounds.covers(self, other: Bounds) -> Bool {
  @west <= other.west and other.east <= @east and @south <= other.south and other.north <= @north
}

pub fn Bounds.extremes(self) -> [Point; 4] {
  [
    Point { x: @west, y: @south },
    Point { x: @west, y: @north },
    Point { x: @east, y: @south },
    Point { x: @east, y: @north },
  ]
}

pub spec fn Shortcut.is_under(self, deviation: Wide, point: Point) -> Bool {
  @gap(point) <= deviation.value() * @scale()
}

// Nothing that lies between these points deviates more, since distance from a segment is convex.
pub fn Shortcut.max_deviation(self, extremes: [Point]) -> Wide {
  claim every extreme in extremes { @is_under(result, extreme) }

  // Wide products are slow, so only the farthest point beside it and past its ends get one.
  scale = @scale()
  var beside: Factor = 0, past_end: Factor = 0
  for at, extreme in extremes {
    // Each point so far is accounted for by one of the two.
    invariant every each in extremes[..at] { @is_bounded(each, beside, past_end) }

    along = @along(extreme)
    if along <= 0 {
      past_end = max(past_end, squared_distance(@from, extreme))
    } else if along >= scale {
      past_end = max(past_end, squared_distance(@to, extreme))
    } else {
      beside = max(beside, @across(extreme).abs())
    }
  }

  var most = wide.square(beside)
  if past_end > 0 { most = most.max(wide.product(past_end, scale)) }
  prove every extreme in extremes { @is_under(most, extreme) } by {
    bounded_is_under(self, extreme, beside, past_end, most)
  }

  most
}

// Whether the whole rectangle lies off to one side of the shortcut, by more than this deviation.
pub fn Shortcut.clears(self, bounds: Bounds, deviation: Wide) -> Bool {
  claim every point: Point {
    if result and bounds.has(point) { @gap(point) > deviation.value() * @scale() }
  }

  prove every point: Point {
    if @is_clear_of(bounds, deviation.value()) and bounds.has(point) {
      @gap(point) > deviation.value() * @scale()
    }
  } by {
    cleared_point_is_farther(self, bounds, deviation.value(), point)
  }

  offsets = bounds.extremes().map(extreme => @across(extreme))
  (offsets.all(offset => offset > 0) or offsets.all(offset => offset < 0))
    and offsets.all(offset => wide.square(offset).exceeds(deviation))
}
