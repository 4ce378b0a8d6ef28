// What an index holds, and what a search of it has achieved.
part of search

// Whether a vertex is one of the points that are numbered from `first`.
pub spec fn is_among(vertex: Vertex, first: Int, points: [Point]) -> Bool {
  0 <= vertex.number - first < points.size and vertex.point == points[vertex.number - first]
}

spec fn is_in_strip(
  vertex: Vertex,
  first: Int,
  sheet: Frozen<Sheet>,
  start: Size,
  end: Int,
) -> Bool {
  at = start + vertex.number - first
  start <= at < min(end, min(sheet.xs.size, sheet.ys.size)) and vertex.point == sheet.point(at)
}

// Only the parts that have been read count.
pub spec fn Index.has(self, vertex: Vertex) -> Bool {
  match @contents {
    :unread(_) => false
    :vertices(vertices) => vertices.has(vertex)
    :strip(sheet, start) => is_in_strip(vertex, @first, sheet, start, start + @last + 1 - @first)
    :halves(earlier, later) => earlier.has(vertex) or later.has(vertex)
  }
}

// Whether every part has been read, and sums up its points rightly.
pub spec fn Index.is_sound(self) -> Bool {
  (every vertex: Vertex {
    if @has(vertex) { @admits(vertex) }
  })
    and (@hull is none or @hull_surrounds())
    and match @contents {
      :unread(_) => false
      :halves(earlier, later) => earlier.is_sound() and later.is_sound()
      _ => true
    }
}

spec fn Index.admits(self, vertex: Vertex) -> Bool {
  @first <= vertex.number <= @last
    and @bounds.has(vertex.point)
    and (@has_corner or not vertex.point.is_corner)
}

spec fn Index.hull_surrounds(self) -> Bool {
  @hull is some(hull) and every vertex: Vertex {
    if @has(vertex) { surround(hull.vertices, vertex.point) }
  }
}

// Whether it's sound, and has the same points as the other.
pub spec fn Index.is_like(self, other: Index) -> Bool {
  @is_sound() and every vertex: Vertex { @has(vertex) == other.has(vertex) }
}

spec fn Index.is_fresh(self) -> Bool { @is_sound() and @hull is none and @first <= @last }

pub spec fn Parts.has(self, vertex: Vertex) -> Bool {
  any part in @list { part.has(vertex) }
}

pub spec fn Parts.is_sound(self) -> Bool {
  every part in @list { part.is_fresh() }
}

pub spec fn Parts.adds(self, earlier: Parts, first: Size, points: [Point]) -> Bool {
  (@is_sound() or not earlier.is_sound()) and every vertex: Vertex {
    @has(vertex) == (earlier.has(vertex) or is_among(vertex, first, points))
  }
}

pub spec fn Parts.adds_strips(
  self,
  earlier: Parts,
  first: Size,
  sheet: Frozen<Sheet>,
  start: Size,
  end: Size,
) -> Bool {
  (@is_sound() or not earlier.is_sound()) and every vertex: Vertex {
    @has(vertex) == (earlier.has(vertex) or is_in_strip(vertex, first, sheet, start, end))
  }
}

spec fn Search.leader(self) -> Vertex? { @contest?.leader.vertex }

spec fn Search.asks_as(self, other: Search) -> Bool {
  @stretch == other.stretch and @first == other.first and @last == other.last
}

spec fn Search.has_beaten(self, point: Point) -> Bool {
  @leader() is some(leader) and @stretch.yields(point, leader.point)
}

spec fn Search.keeps_lead(self, earlier: Search) -> Bool {
  if earlier.leader() is some(leader) { @has_beaten(leader.point) } else { true }
}

spec fn Search.considers(self, index: Index, vertex: Vertex) -> Bool {
  @first <= vertex.number <= @last and index.has(vertex)
}

spec fn Search.has_entered(self, earlier: Search, vertices: [Vertex]) -> Bool {
  @asks_as(earlier)
    and @keeps_lead(earlier)
    and (@leader() == earlier.leader()
      or (@leader() is some(leader) and @first <= leader.number <= @last and vertices.has(leader)))
    and every vertex in vertices {
      if @first <= vertex.number <= @last { @has_beaten(vertex.point) }
    }
}

spec fn Search.leads_from_strip(
  self,
  earlier: Search,
  first: Size,
  sheet: Frozen<Sheet>,
  from: Size,
  to: Size,
) -> Bool {
  @leader() == earlier.leader()
    or (@leader() is some(leader) and is_in_strip(leader, first, sheet, from, to))
}

spec fn Search.has_searched(self, earlier: Search, index: Index) -> Bool {
  @keeps_lead(earlier)
    and (@leader() == earlier.leader() or (@leader() is some(leader) and @considers(index, leader)))
    and every vertex: Vertex {
      if @considers(index, vertex) { @has_beaten(vertex.point) }
    }
}

// Whether the winner is one of those that compete, and none of them outranks it.
pub spec fn Search.is_won_by(self, index: Index, winner: Vertex) -> Bool {
  (@leader() == winner or @considers(index, winner)) and every vertex: Vertex {
    if @leader() == vertex or @considers(index, vertex) {
      @stretch.yields(vertex.point, winner.point)
    }
  }
}
