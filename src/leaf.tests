import ./plain
import ./sieve

fn ranked(points: [Point]) -> Sheet {
  var sheet = Sheet { xs: points.map(point => point.x), ys: points.map(point => point.y) }
  sieve.rank_whole(edit sheet)
  sheet
}

fn expect_round_trip(points: [Point]) {
  sheet = ranked(points)
  page = encode(sheet)
  stretch = plain.stretch(points, 1, points.size)
  expect Leaf.open(stretch, page.saved)?.sheet() == sheet
  expect Leaf.open(stretch, copy page.saved[..page.summary.track_size - 1]) is none

  track = Leaf.open(stretch, copy page.saved[..page.summary.track_size]) else panic("it fits")
  expect track.sheet() fails Damaged { .. }
}

test "a leaf reads back" (points: [Point; 3], more: List<Point>) {
  expect_round_trip(points + more)
}

test "a leaf with the longest steps of each width reads back, on each grid" {
  count = (1 << (each(1..8) * 8 - 1)) - each(0, 1)
  step = Int(10).pow(each(0, 6, 9))
  if count > geometry.max_coordinate / step { return }

  far = count * step
  expect_round_trip([0, far, 0, -far, step - far].map(x => Point { x: x + 1, y: -x }))
}

test "a step beyond the grid's edge is reported" {
  edge = geometry.max_coordinate
  sheet = ranked([0, 5, 0].map(x => Point { x, y: 0 }))
  stretch = plain.stretch([Point { x: edge, y: 0 }; 3], 1, 3)
  leaf = Leaf.open(stretch, encode(sheet).saved) else panic("it fits")
  expect leaf.sheet() fails Damaged { .. }
}
