// The convex hull of some points. The farthest of them from any segment is one of its vertices.
import ./geometry {
  Coordinate, Outward, Point, Shortcut, dent_is_lower, higher_is_farther, surround,
}
import ./wide { Wide }

part lemmas/hull

// An arc with no more vertices than this isn't worth passing over.
const short_arc = 24

// A curve's hull has nearly all of its points. So it's divided into arcs, and those into shorter
// ones, most of which can be passed over.
pub type Hull { pub readonly vertices: List<Point>, arc: Arc }
  claim @arc.fits(@vertices)

// A long arc has a few points that surround it, and two halves that meet at this position.
type Arc = short | long(List<Point>, Size, Arc, Arc)

pub fn Hull.new(take points: List<Point>) -> Hull {
  claim every point in old points { surround(result.vertices, point) }

  vertices = around(points)
  Hull { arc: Arc.of(vertices), vertices }
}

pub fn Hull.max_deviation(self, shortcut: Shortcut) -> Wide {
  claim every vertex in @vertices { shortcut.is_under(result, vertex) }

  var most = wide.zero
  @arc.measure(@vertices, shortcut, edit most)
  most
}

fn Arc.of(vertices: [Point]) -> Arc {
  claim result.fits(vertices)

  if vertices.size <= short_arc { return :short }

  // Halving it where it's farthest from its chord soon takes its sharp turns out.
  chord = Shortcut { from: vertices[0], to: vertices[vertices.size - 1] }
  middle = 1
    + (vertices[1..vertices.size - 1].find_min_by(vertex => chord.across(vertex))
      else panic("a long arc has a vertex inside it"))
  (before, after) = (vertices[..middle + 1], vertices[middle..])
  (earlier, later) = (Arc.of(before), Arc.of(after))
  cover = around(earlier.cover(before) + later.cover(after) + outposts(vertices))

  // What surrounds both halves' covers surrounds their vertices too.
  prove every vertex in before { surround(cover, vertex) }
  prove every vertex in after { surround(cover, vertex) }

  :long(cover, middle, earlier, later)
}

fn Arc.cover(self, vertices: [Point]) -> List<Point> {
  claim if @fits(vertices) {
    every vertex in vertices { surround(result, vertex) }
  }

  if self is :long(cover, _, _, _) { cover } else { copy vertices }
}

// Points that should leave few of an arc's vertices on a hull. Any others would only be slower.
fn outposts(vertices: [Point]) -> List<Point> {
  if apex(vertices) is some(point) { return [point] }

  var bounds = vertices[0].bounds()
  for vertex in vertices { bounds = bounds.union(vertex.bounds()) }
  copy bounds.extremes()[..]
}

// A point just beyond where an arc's first and last edges would meet.
fn apex(vertices: [Point]) -> Point? {
  (first, second, last) = (vertices[0], vertices[1], vertices[vertices.size - 1])
  last_edge = Shortcut { from: vertices[vertices.size - 2], to: last }
  gain = last_edge.across(first) - last_edge.across(second)
  if gain <= 0 { return none }

  steps = F64(last_edge.across(first)) / F64(gain)
  Point {
    x: try beyond(first.x, F64(second.x - first.x) * steps, (last.y - first.y).sign()),
    y: try beyond(first.y, F64(second.y - first.y) * steps, (first.x - last.x).sign()),
  }
}

// Rounds outward, with a little to spare.
fn beyond(from: Coordinate, by: F64, outward: Int) -> Coordinate? {
  Coordinate.of(try (from + 2 * outward).checked_add(try by.to_int()))
}

// Raises `most` to the deviation of the arc's farthest vertex.
fn Arc.measure(self, vertices: [Point], shortcut: Shortcut, edit most: Wide) {
  claim most.value() >= (old most).value()
  claim if @fits(vertices) {
    every vertex in vertices { shortcut.is_under(most, vertex) }
  }

  :long(cover, middle, earlier, later) = self else {
    most = most.max(shortcut.max_deviation(vertices))
    return
  }

  if not shortcut.max_deviation(cover).exceeds(most) { return }

  // A half can usually be passed over once its ends are measured.
  most =
    most.max(shortcut.max_deviation([vertices[0], vertices[middle], vertices[vertices.size - 1]]))
  earlier.measure(vertices[..middle + 1], shortcut, edit most)
  later.measure(vertices[middle..], shortcut, edit most)
}

// Andrew's monotone chain.
pub fn around(take points: List<Point>) -> List<Point> {
  claim every point in old points { surround(result, point) }

  if points.size <= 2 { return points }

  points.sort_by(point => (point.x, point.y))
  spec sorted = points
  lower = chain(points)
  points.reverse()
  upper = chain(points)
  proof chains_surround(sorted, lower, upper)
  lower + upper
}

// One side of the hull, without the point where the other side begins.
fn chain(sorted: [Point]) -> List<Point> {
  require sorted.size >= 2
  claim is_chain(result, sorted)

  var side = List<Point>()
  for at, point in sorted {
    invariant side.size >= min(at, 2),
      at == 0 or (side[0] == sorted[0] and side[side.size - 1] == sorted[at - 1])

    // In each direction that this side faces, it reaches as far as the points so far.
    invariant every way: Outward {
      if is_swept(way, sorted) { at == 0 or tops(way, side, sorted[at - 1], sorted[..at]) }
    }

    while side.last_items(2) is [from, to] and not (Shortcut { from, to }).has_on_left(point) {
      invariant every way: Outward {
        if is_swept(way, sorted) { tops(way, side, point, sorted[..at]) }
      }

      proof dent_can_go(side, point, sorted[..at])
      _ = side.pop()
    }

    side.push(point)
  }

  _ = side.pop()
  side
}
