import system { FakeDisk }
import ./filing { Layout }
import ./helpers { saved, tiny_pages }
import ./plain { Peg }

with Fs, Disk, FileInfo, FileControl = FakeDisk.new()

type Slack = Int where 0 <= it <= 9

// The segments of a view, and how many pages it read.
fn look(line: Line, request: Request) -> (List<Stretch>, Size) {
  var store = Store.open("s", :read_only), segments = List<Stretch>()
  each_segment(edit store, line, request, segment => segments.push(segment))
  (segments, store.pages_read)
}

// The spec's three promises about a point, which don't depend on how the line was split.
fn expect_represented(points: [Point], number: Size, segments: [Stretch], tolerance: Int) {
  point = points[number - 1]
  segment = segments.first_where(each => each.first.number <= number <= each.last.number)
    else panic("no segment stands for the point")
  expect segment == plain.stretch(points, segment.first.number, segment.last.number)
  expect plain.is_within(tolerance, point, segment)
  if point.is_corner or tolerance == 0 {
    expect number == segment.first.number or number == segment.last.number
  }
}

test "a view keeps the spec's promises, and is the plain version's" (
  first: Peg,
  inside: List<Peg>,
  last: Peg,
  tolerance: Slack,
) {
  points = ([first] + inside + [last]).map(peg => peg.point())
  (segments, _) = look(saved(points, tiny_pages), Request { tolerance })
  for number in 1..=points.size { expect_represented(points, number, segments, tolerance) }
  expect segments == plain.simplified(points, tolerance)
}

test "points on a straight run come back at zero tolerance, and its corner at any" {
  points = List.filled_by(9, i => Point { x: i / 2, y: 0, is_corner: i == 6 })
  line = saved(points, tiny_pages)
  expect look(line, Request {}).0.map(segment => segment.last.point) == points[1..]

  tolerance = each(1, geometry.max_coordinate)
  expect look(line, Request { tolerance }).0.map(segment => segment.last.number) == [7, 9]
}

test "an overview of a long line reads few pages" {
  points = plain.wander(1, 30_000).map(point => Point { ..point, is_corner: false })
  line = saved(points, Layout {})
  (segments, pages) = look(line, Request { tolerance: 60 })
  expect segments.size > 10 and pages == 1
  expect look(line, Request {}).1 > 100
}
