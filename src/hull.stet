// The convex hull of some points. The farthest of them from any segment is one of its vertices.
import ./geometry { Outward, Point, Shortcut, dent_is_lower, higher_is_farther, surround }

part lemmas/hull

// Andrew's monotone chain.
pub fn around(take points: List<Point>) -> List<Point> {
  claim every point in old points { surround(result, point) }

  if points.size <= 2 { return points }

  points.sort_by(point => (point.x, point.y))
  spec sorted = points
  lower = chain(points)
  points.reverse()
  upper = chain(points)
  proof chains_surround(sorted, lower, upper)
  lower + upper
}

// One side of the hull, without the point where the other side begins.
fn chain(sorted: [Point]) -> List<Point> {
  require sorted.size >= 2
  claim is_chain(result, sorted)

  var side = List<Point>()
  for at, point in sorted {
    invariant side.size >= min(at, 2),
      at == 0 or (side[0] == sorted[0] and side[side.size - 1] == sorted[at - 1])

    // In each direction that this side faces, it reaches as far as the points so far.
    invariant every way: Outward {
      if is_swept(way, sorted) { at == 0 or tops(way, side, sorted[at - 1], sorted[..at]) }
    }

    while side.last_items(2) is [from, to] and not (Shortcut { from, to }).has_on_left(point) {
      invariant every way: Outward {
        if is_swept(way, sorted) { tops(way, side, point, sorted[..at]) }
      }

      proof dent_can_go(side, point, sorted[..at])
      _ = side.pop()
    }

    side.push(point)
  }

  _ = side.pop()
  side
}
