// Each chain of a hull goes as far as any point, in the directions that it faces.
part of hull

spec fn Arc.fits(self, vertices: [Point]) -> Bool {
  match self {
    :short => true
    :long(cover, middle, earlier, later) => middle < vertices.size
      and (every vertex in vertices { surround(cover, vertex) })
      and earlier.fits(vertices[..middle + 1])
      and later.fits(vertices[middle..])
  }
}

spec fn is_swept(way: Outward, points: [Point]) -> Bool {
  every j in 0..points.size {
    every i in 0..=j { way.orders(points[i], points[j]) }
  }
}

// Whether a side that's followed by `next` is in order, and goes as far this way as the points do.
spec fn tops(way: Outward, side: [Point], next: Point, points: [Point]) -> Bool {
  is_swept(way, side)
    and (every each in side { way.orders(each, next) })
    and every point in points {
      way.height(point) <= way.height(next)
        or any each in side { way.height(point) <= way.height(each) }
    }
}

spec fn is_chain(side: [Point], sorted: [Point]) -> Bool {
  sorted.size > 0 and side.size > 0 and side[0] == sorted[0] and every way: Outward {
    if is_swept(way, sorted) { tops(way, side, sorted[sorted.size - 1], sorted) }
  }
}

proof fn dent_can_go(side: [Point], next: Point, points: [Point]) {
  require side.size >= 2

  spec (from, to) = (side[side.size - 2], side[side.size - 1])

  require not (Shortcut { from, to }).has_on_left(next)

  claim every way: Outward {
    if tops(way, side, next, points) { tops(way, side[..side.size - 1], next, points) }
  } by {
    dent_is_lower(way, from, to, next)
  }
}

proof fn chains_surround(sorted: [Point], lower: [Point], upper: [Point]) {
  require every j in 0..sorted.size {
    every i in 0..=j { (sorted[i].x, sorted[i].y) <= (sorted[j].x, sorted[j].y) }
  }

  require is_chain(lower, sorted), is_chain(upper, sorted.reversed())
  claim every point in sorted { surround(lower + upper, point) } by {
    prove every shortcut: Shortcut {
      any extreme in lower + upper { shortcut.gap(point) <= shortcut.gap(extreme) }
    } by {
      way = Outward { shortcut, point }

      prove any extreme in lower + upper { way.height(point) <= way.height(extreme) }
      prove every extreme in lower + upper {
        if way.height(point) <= way.height(extreme) { shortcut.gap(point) <= shortcut.gap(extreme) }
      } by {
        higher_is_farther(shortcut, point, extreme)
      }
    }
  }
}
