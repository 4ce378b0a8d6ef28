type Small = Int where -2 <= it <= 2

fn at(x: Int, y: Int, is_corner: Bool = false) -> Point { Point { x, y, is_corner } }

// The split of a stretch that runs from (0, 0) through these points to (10, 0).
fn split_of(inside: [Point], backward: Bool = false) -> Split {
  stretch = Stretch {
    first: Vertex { number: 1, point: at(0, 0) },
    last: Vertex { number: inside.size + 2, point: at(10, 0) },
  }

  var vertices = List.filled_by(inside.size, i => Vertex { number: i + 2, point: inside[i] })
  if backward { vertices.reverse() }

  var contest = Contest(stretch, vertices[0])
  for vertex in vertices { contest.enter(vertex) }
  contest.leader
}

test "the farthest point wins, on either side or beyond an end" {
  expect split_of([at(2, 3), at(4, -5), at(6, 4)]).vertex.number == 3
  expect split_of([at(2, 3), at(4, -5), at(16, 0)]).vertex.number == 4
}

test "the farthest corner wins over any other point" {
  expect split_of([at(2, 90), at(4, 0, true), at(6, 1, true)]).vertex.number == 4
}

test "the middle copy of a repeated point wins" {
  expect split_of([at(1, 1); 5])
    == Split { vertex: Vertex { number: 4, point: at(1, 1) }, is_repeated: true }
  expect not split_of([at(1, 1), at(1, 1), at(1, 2)]).is_repeated
}

test "the order in which points enter a contest doesn't change its winner" (
  others: List<(Small, Small, Bool)>,
) {
  inside = others.map(((x, y, is_corner)) => at(x, y, is_corner)) + [at(1, 1)]
  expect split_of(inside) == split_of(inside, backward: true)
}
