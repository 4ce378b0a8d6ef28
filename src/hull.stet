// The convex hull of some points. The farthest of them from any segment is one of its vertices.
import ./geometry { Point, Shortcut }

// Andrew's monotone chain.
pub fn around(take points: List<Point>) -> List<Point> {
  if points.size <= 2 { return points }

  points.sort_by(point => (point.x, point.y))
  lower = chain(points)
  points.reverse()
  lower + chain(points)
}

// One side of the hull, without the point where the other side begins.
fn chain(sorted: [Point]) -> List<Point> {
  var side = List<Point>()
  for point in sorted {
    while side.last_items(2) is [from, to] and not (Shortcut { from, to }).has_on_left(point) {
      _ = side.pop()
    }

    side.push(point)
  }

  _ = side.pop()
  side
}
