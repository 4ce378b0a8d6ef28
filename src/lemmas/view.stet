part of view

// Whether a leaf has the line's points, none of which is a corner.
spec fn is_leaf_of(surveyed: [Point], leaf: Leaf) -> Bool {
  first = leaf.stretch.first.number
  is_stretch_of(surveyed, leaf.stretch) and every at in 1..=leaf.stretch.inner_count() {
    point = surveyed[first + at - 1]
    leaf.has(at, point.x, point.y) and not point.is_corner
  }
}

spec fn is_leaf_vertex(leaf: Leaf, at: Int, vertex: Vertex) -> Bool {
  vertex.number == leaf.stretch.first.number + at
    and leaf.has(at, vertex.point.x, vertex.point.y)
    and not vertex.point.is_corner
}

spec fn are_consecutive(surveyed: [Point], vertices: [Vertex]) -> Bool {
  vertices.size > 0 and every at, vertex in vertices {
    is_on(surveyed, vertex) and vertex.number == vertices[0].number + at
  }
}

proof fn leaf_has_point(surveyed: [Point], leaf: Leaf, at: Int) {
  require 0 <= at <= leaf.stretch.inner_count()
  claim if is_leaf_of(surveyed, leaf) {
    point = surveyed[leaf.stretch.first.number + at - 1]
    leaf.has(at, point.x, point.y)
  }
}

proof fn pass_leaf_by(
  surveyed: [Point],
  request: Request,
  drawn: [Stretch],
  leaf: Leaf,
  start: Int,
  end: Int,
) {
  require 0 <= start <= end <= leaf.stretch.inner_count()

  spec first = leaf.stretch.first.number
  claim if is_leaf_of(surveyed, leaf)
      and request.window is some(window)
      and leaf.stays_outside(window, start, end)
      and is_view(surveyed, request, drawn, first + start) {
    is_view(surveyed, request, drawn, first + end)
  }

  if is_leaf_of(surveyed, leaf)
      and request.window is some(window)
      and leaf.stays_outside(window, start, end) {
    prove every at in first + start - 1..first + end { not window.has(surveyed[at]) } by {
      leaf_has_point(surveyed, leaf, at - first + 1)
    }

    promise.skip_unwanted(surveyed, request, drawn, first + start, first + end)
  }
}

proof fn consecutive_run(
  surveyed: [Point],
  tolerance: Tolerance,
  vertices: [Vertex],
  start: Int,
  end: Int,
) {
  claim if are_consecutive(surveyed, vertices) and 0 <= start < end <= vertices.size {
    may_draw_run(surveyed, tolerance, vertices[start], vertices[start + 1..end])
  }
}
