// A slow and obvious version of the spec, for the other tests to compare with. It shares only types
// with the program. Its arithmetic is exact for coordinates of up to about 100,000.
import random
import splitmix
import ./geometry { Point }
import ./ranking { Stretch, Vertex }

// Generated lines lie on a tiny grid, so they're full of ties, repeats and straight runs.
pub type Small = Int where -6 <= it <= 6
pub type Die = Int where 1 <= it <= 8
pub data Peg { x: Small, y: Small, die: Die }

pub fn Peg.point(self) -> Point { Point { x: @x, y: @y, is_corner: @die == 5 } }

// A random walk that drifts east, with a corner now and then.
pub fn wander(seed: u64, size: Size) -> List<Point> {
  var rng = random.new(seed), points = List<Point>(), x = 0, y = 0
  for _ in 0..size {
    x += rng.between(-2, 4)
    y += rng.between(-3, 3)
    points.push(Point { x, y, is_corner: rng.below(size) < 3 })
  }

  points
}

pub fn stretch(line: [Point], first: Size, last: Size) -> Stretch {
  Stretch {
    first: Vertex { number: first, point: line[first - 1] },
    last: Vertex { number: last, point: line[last - 1] },
  }
}

data Fraction { above: i128, below: i128 = 1 }

fn Fraction.exceeds(self, other: Fraction) -> Bool { @above * other.below > other.above * @below }

fn squared_side(a: Point, b: Point) -> i128 { (a.x - b.x).pow(2) + (a.y - b.y).pow(2) }

// By the law of cosines and Heron's formula, from the squares of the triangle's sides.
fn squared_distance(point: Point, segment: Stretch) -> Fraction {
  a = squared_side(point, segment.first.point)
  b = squared_side(point, segment.last.point)
  base = squared_side(segment.first.point, segment.last.point)
  if a >= b + base or b >= a + base { return Fraction { above: min(a, b) } }

  Fraction { above: 4 * a * b - (a + b - base) * (a + b - base), below: 4 * base }
}

// The number of the point at which the stretch from `first` to `last` is split.
pub fn split(line: [Point], first: Size, last: Size) -> Size {
  segment = stretch(line, first, last)
  inside = line[first..last - 1]
  has_corner = inside.any(point => point.is_corner)
  eligible = inside.filter(point => point.is_corner == has_corner)

  var most = Fraction { above: 0 }
  for point in eligible {
    if squared_distance(point, segment).exceeds(most) { most = squared_distance(point, segment) }
  }

  farthest = eligible.filter(point => not most.exceeds(squared_distance(point, segment)))
  winner =
    farthest.max_by(point => splitmix.mix(splitmix.mix(u64.wrap(point.x)) +% u64.wrap(point.y)))
  numbers = List.filled_by(inside.size, i => first + 1 + i).filter(n => line[n - 1] == winner)
  numbers.min_by(n => (((n - first) - (last - n)).abs(), n)) else panic("the stretch is empty")
}

// The splits of a line, in preorder.
pub fn hierarchy(line: [Point]) -> List<Vertex> { splits_within(line, 1, line.size) }

fn splits_within(line: [Point], first: Size, last: Size) -> List<Vertex> {
  if last - first < 2 { return [] }

  number = split(line, first, last)
  top: List<Vertex> = [Vertex { number, point: line[number - 1] }]
  top + splits_within(line, first, number) + splits_within(line, number, last)
}

pub fn is_within(tolerance: Int, point: Point, segment: Stretch) -> Bool {
  not squared_distance(point, segment).exceeds(Fraction { above: tolerance * tolerance })
}

pub fn simplified(line: [Point], tolerance: Int) -> List<Stretch> {
  segments_within(line, 1, line.size, tolerance)
}

// What the whole line's view has from point `first` to `last`, with its end segments cut short.
pub fn cut(line: [Point], tolerance: Int, first: Size, last: Size) -> List<Stretch> {
  if first == last { return [] }

  kept = simplified(line, tolerance).map(segment => segment.last.number)
  numbers: List<Size> = [first] + kept.filter(number => first < number < last) + [last]
  List.filled_by(numbers.size - 1, at => stretch(line, numbers[at], numbers[at + 1]))
}

// The same, with each segment split further if it's too far from a point.
pub fn excerpt(line: [Point], tolerance: Int, first: Size, last: Size) -> List<Stretch> {
  cut(line, tolerance, first, last).flat_map(
    segment => segments_within(line, segment.first.number, segment.last.number, tolerance)
  )
}

fn segments_within(line: [Point], first: Size, last: Size, tolerance: Int) -> List<Stretch> {
  segment = stretch(line, first, last)
  inside = line[first..last - 1]
  if inside.all(
    point => tolerance > 0 and not point.is_corner and is_within(tolerance, point, segment)
  ) {
    return [segment]
  }

  number = split(line, first, last)
  segments_within(line, first, number, tolerance) + segments_within(line, number, last, tolerance)
}
