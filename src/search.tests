import ./plain { Peg }

fn expect_plain_split(line: [Point], edit index: Index, first: Size, last: Size) {
  split = Search(plain.stretch(line, first, last)).finish(edit index)
  expect split.vertex.number == plain.split(line, first, last)
  expect split.vertex.point == line[split.vertex.number - 1]
  expect split.is_repeated == (line[first..last - 1].count(each => each == split.vertex.point) > 1)
}

test "a search finds the plain version's split of every stretch" (pegs: [Peg; 12]) {
  line = pegs.map(peg => peg.point())
  var index = index_of(line, 2)
  for first in 1..=line.size {
    for last in first + 2..=line.size { expect_plain_split(line, edit index, first, last) }
  }
}

test "passing over rectangles loses no winner on a longer line" (seed: u64, first: u8, inside: u8) {
  line = plain.wander(seed, 520)
  var index = index_of(line, 4)
  expect_plain_split(line, edit index, Int(first) + 1, Int(first) + inside + 3)
}

test "an index gives back any stretch, and knows whether it has a corner" (
  seed: u64,
  first: u8,
  inside: u8,
) {
  line = plain.wander(seed, 520)
  stretch = plain.stretch(line, Int(first) + 1, Int(first) + inside + 2)
  points = line[stretch.first.number - 1..stretch.last.number]
  var index = index_of(line, 2)
  sheet = index.gather(stretch, _ => nothing_unread()).sheet
  expect sheet.xs == points.map(point => point.x) and sheet.ys == points.map(point => point.y)
  expect index.has_corner_inside(stretch.span(), _ => nothing_unread())
    == points[1..points.size - 1].any(point => point.is_corner)
}

test "a corner at either end of a span isn't inside it" {
  (corner, bucket_points) = (each(1, 2, 3, 4, 5, 6), each(1, 2, 3, 6))
  line = List.filled_by(6, at => Point { x: at, y: 0, is_corner: at + 1 == corner })
  var parts = Parts(bucket_points)
  parts.add_points(1, line)
  var index = parts.finish()
  for first in 1..=6 {
    for last in first + 1..=6 {
      expect index.has_corner_inside(Span { first, last }, _ => nothing_unread())
        == (first < corner < last)
    }
  }
}
