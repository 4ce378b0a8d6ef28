import random
import system { FakeDisk }
import ./filing { Layout }
import ./helpers { saved, small_pages, tiny_pages }
import ./plain { Peg }
import ./store { Store }

with Fs, Disk, FileInfo, FileControl = FakeDisk.new()

type Slack = Int where 0 <= it <= 9

// The segments of a view, and how many pages it read.
fn look(line: Line, request: Request) -> (List<Stretch>, Size) {
  var store = Store.open("s"), segments = List<Stretch>()
  each_run(
    edit store.pages,
    line,
    request,
    (from, to) => for at, last in to {
      segments.push(Stretch { first: if at == 0 { from } else { to[at - 1] }, last })
    },
  )

  (segments, store.pages.pages_read)
}

// The spec's three promises about a point, which don't depend on how the line was split.
fn expect_represented(points: [Point], number: Size, segments: [Stretch], tolerance: Int) {
  point = points[number - 1]
  segment = segments.first_where(each => each.first.number <= number <= each.last.number)
    else panic("no segment stands for the point")
  expect segment == plain.stretch(points, segment.first.number, segment.last.number)
  expect plain.is_within(tolerance, point, segment)
  if point.is_corner or tolerance == 0 {
    expect number == segment.first.number or number == segment.last.number
  }
}

test "a view keeps the spec's promises, and is the plain version's" (
  first: Peg,
  inside: List<Peg>,
  last: Peg,
  tolerance: Slack,
  is_tiny: Bool,
) {
  points = ([first] + inside + [last]).map(peg => peg.point())
  (segments, _) =
    look(saved(points, if is_tiny { tiny_pages } else { small_pages }), Request { tolerance })
  for number in 1..=points.size { expect_represented(points, number, segments, tolerance) }
  expect segments == plain.simplified(points, tolerance)
}

test "points on a straight run come back at zero tolerance, and its corner at any" {
  points = List.filled_by(9, i => Point { x: i / 2, y: 0, is_corner: i == 6 })
  line = saved(points, tiny_pages)
  expect look(line, Request {}).0.map(segment => segment.last.point) == points[1..]

  tolerance = each(1, geometry.max_coordinate)
  expect look(line, Request { tolerance }).0.map(segment => segment.last.number) == [7, 9]
}

test "an overview of a long line reads few pages" {
  points = plain.wander(1, 30_000).map(point => Point { ..point, is_corner: false })
  line = saved(points, Layout {})
  (segments, pages) = look(line, Request { tolerance: 60 })
  expect segments.size > 10 and pages == 1
  expect look(line, Request {}).1 > points.size / Layout {}.leaf_points
}

// A line whose corners cut it into eight legs of 600 segments, each of which is a leaf.
const leg_length = 600

fn eight_legs(seed: u64) -> List<Point> {
  var points = plain.wander(seed, 8 * leg_length + 1)
  for at in 0..points.size { points[at].is_corner = at % leg_length == 0 }
  points
}

test "a window that holds the whole line changes neither an overview nor its page count" {
  line = saved(eight_legs(1), Layout {})
  window = Bounds { west: -9000, south: -9000, east: 9000, north: 9000 }
  (segments, pages) = look(line, Request { tolerance: 25, window })
  expect segments.size > 8
  expect (segments, pages) == look(line, Request { tolerance: 25 })
}

data Frame { west: plain.Small, south: plain.Small, width: Slack, height: Slack }

fn Frame.bounds(self) -> Bounds {
  Bounds { west: @west, south: @south, east: @west + @width, north: @south + @height }
}

// Walks along the segment in steps that land on each whole x, and then on each whole y.
fn crosses(segment: Stretch, window: Bounds) -> Bool {
  (from, to) = (segment.first.point, segment.last.point)
  for steps in [max((to.x - from.x).abs(), 1), max((to.y - from.y).abs(), 1)] {
    for step in 0..=steps {
      x = from.x * (steps - step) + to.x * step
      y = from.y * (steps - step) + to.y * step
      if window.west * steps <= x <= window.east * steps
          and window.south * steps <= y <= window.north * steps {
        return true
      }
    }
  }

  false
}

test "a window only drops segments, and loses nothing that's inside it" (
  ends: [Peg; 2],
  inside: List<Peg>,
  tolerance: Slack,
  frame: Frame,
  is_tiny: Bool,
) {
  points = ([ends[0]] + inside + [ends[1]]).map(peg => peg.point())
  (line, window) = (saved(points, if is_tiny { tiny_pages } else { small_pages }), frame.bounds())
  (segments, _) = look(line, Request { tolerance, window })
  expect segments == plain.simplified(points, tolerance)
    .filter(each => segments.has(each) or crosses(each, window))

  for number in 1..=points.size {
    if crosses(plain.stretch(points, number, number), window) {
      expect_represented(points, number, segments, tolerance)
    }
  }

  // An exact extract has just the surveyed segments that touch the window.
  expect look(line, Request { window }).0
    == plain.simplified(points, 0).filter(each => crosses(each, window))
}

test "a point in the window is stood for even by a segment outside it" {
  line = saved([Point { x: 0, y: 0 }, Point { x: 10, y: 5 }, Point { x: 20, y: 0 }], tiny_pages)
  window = Bounds { west: 9, south: 5, east: 11, north: 6 }
  expect look(line, Request { tolerance: 5, window }).0 == [line.whole]
}

test "an exact extract of a small window reads few pages" {
  points = plain.wander(1, 30_000)
  (segments, pages) = look(saved(points, Layout {}), Request { window: points[20_000].bounds() })
  expect segments.size >= 2 and pages <= 4
}

test "views of long leaves are the plain version's, with or without a window" (
  seed: u64,
  tolerance: Slack,
  middle: u8,
) {
  // Steps of up to 159 need two bytes, which have loops of their own.
  points = plain.wander(seed, 600)
    .map(each => Point { ..each, y: each.y * if seed % 2 == 0 { 1 } else { 53 } })
  line = saved(points, Layout {})
  segments = plain.simplified(points, tolerance)
  expect look(line, Request { tolerance }).0 == segments

  point = points[middle]
  window = Bounds { west: point.x - 90, south: point.y - 6, east: point.x + 90, north: point.y + 6 }
  found = look(line, Request { tolerance, window }).0
  expect found
    == segments.filter(each => crosses(each, window) or (tolerance > 0 and found.has(each)))
}

test "the last digit of a tolerance counts inside a leaf" {
  step = each(1, 1_000_000, geometry.max_coordinate / 40)
  var points = [(-20, -15), (-3, 4), (20, 15)].map(((x, y)) => Point { x: x * step, y: y * step })
  points.extend([Point { x: 40 * step, y: -40 * step }; 600])
  line = saved(points, Layout {})
  expect look(line, Request { tolerance: 5 * step }).0.size == 2
  expect look(line, Request { tolerance: 5 * step - 1 }).0.size == 3
}

// Turns a point about the origin, by quarters of a circle.
fn turned(point: Point, quarters: Int) -> Point {
  if quarters == 0 {
    point
  } else {
    turned(Point { ..point, x: -point.y, y: point.x }, quarters - 1)
  }
}

// The rectangle that has these opposite corners.
fn spanning(a: Point, b: Point) -> Bounds {
  Bounds { west: min(a.x, b.x), south: min(a.y, b.y), east: max(a.x, b.x), north: max(a.y, b.y) }
}

test "an extract of a leaf starts and ends with the segments that touch the window's edges" {
  // Steps of 2 and 200 take one byte and two. Points 129 and 257 each end a batch.
  (step, quarters) = (each(2, 200), each(0..4))
  points = List.filled_by(400, i => turned(Point { x: (1000 - i) * step, y: 0 }, quarters))
  line = saved(points, Layout {})
  for (first, last) in [(1, 1), (128, 256), (129, 129), (129, 257), (130, 258), (400, 400)] {
    for inset in [0, 1] {
      if inset == 1 and first == last { continue }

      near = turned(Point { x: (1001 - first) * step - inset, y: 0 }, quarters)
      far = turned(Point { x: (1001 - last) * step + inset, y: 0 }, quarters)
      (start, end) = (max(first - 1 + inset, 1), min(last + 1 - inset, 400))
      expect look(line, Request { window: spanning(near, far) }).0
        == List.filled_by(end - start, i => plain.stretch(points, start + i, start + i + 1))
    }
  }
}

test "a window whose edges run through a leaf's points loses nothing on those edges" (
  seed: u64,
  tolerance: Slack,
  picks: [u8; 2],
  quarters: u8,
) {
  // A line that never turns back has each batch's rectangle end at the batch's own ends.
  var rng = random.new(seed), x = 0, y = 0
  points = List.filled_by(300, _ => {
    (x, y) = (x + rng.between(0, 140), y + rng.between(0, 9))
    turned(Point { x, y }, quarters % 4)
  })

  line = saved(points, Layout {})
  (exact, simplified) = (plain.simplified(points, 0), plain.simplified(points, tolerance))
  for (first, last) in [(picks[0], picks[1]), (128, picks[0]), (picks[1], 128)] {
    window = spanning(points[first], points[last])
    expect look(line, Request { window }).0 == exact.filter(each => crosses(each, window))

    found = look(line, Request { tolerance, window }).0
    expect found == simplified.filter(each => found.has(each) or crosses(each, window))
    for number in min(first, last) + 1..=max(Int(first), last) + 1 {
      expect_represented(points, number, found, tolerance)
    }
  }
}

// The parts of the store that a view reads, by where they start and their sizes.
fn reads_for(line: Line, request: Request) -> List<(Int, Int)> {
  earlier = Disk.read_at.calls.size
  _ = look(line, request)
  Disk.read_at.calls[earlier..].map(call => {
    :ok(size) = call.result else panic("the fake disk doesn't fail")
    (call.args.at, size)
  })
}

fn around(points: [Point]) -> Bounds {
  var bounds = points[0].bounds()
  for point in points { bounds = bounds.union(point.bounds()) }
  bounds
}

// Whether the rectangle is partly in the window, and partly outside it.
fn is_cut_by(window: Bounds, bounds: Bounds) -> Bool {
  bounds.meets(window) and bounds.union(window) != window
}

type Coarseness = Int where 0 <= it <= 40
type Margin = Int where 0 <= it <= 400

test "a window adds no reading to a view, but for the legs that its edges cut" (
  seed: u64,
  tolerance: Coarseness,
  picks: [u16; 2],
  margin: Margin,
) {
  points = eight_legs(seed)
  line = saved(points, Layout {})
  inner = spanning(points[picks[0] % points.size], points[picks[1] % points.size])
  window = Bounds { ..inner, south: inner.south - margin, north: inner.north + margin }
  legs = List.filled_by(8, at => around(points[at * leg_length..=(at + 1) * leg_length]))

  needed = reads_for(line, Request { tolerance })
  added = reads_for(line, Request { tolerance, window }).filter(each => not needed.has(each))
  expect added.size <= legs.count(leg => is_cut_by(window, leg))
}

test "an overview through a window has no segment whose points all lie to one side of it" (
  seed: u64,
  tolerance: Coarseness,
  margin: Margin,
) {
  // The window holds the whole line but for a strip on one side.
  points = eight_legs(seed)
  (line, whole) = (saved(points, Layout {}), around(points))
  (middle, depth) = (points[4 * leg_length], margin + 1)
  for window in [
    Bounds { ..whole, west: min(whole.west + depth, middle.x) },
    Bounds { ..whole, south: min(whole.south + depth, middle.y) },
    Bounds { ..whole, east: max(whole.east - depth, middle.x) },
    Bounds { ..whole, north: max(whole.north - depth, middle.y) },
  ] {
    expect look(line, Request { tolerance, window }).0
      .all(each => around(points[each.first.number - 1..each.last.number]).meets(window))
  }
}

fn span_of(points: [Point], picks: [u16; 2]) -> Span {
  (a, b) = (Int(picks[0]) % points.size + 1, Int(picks[1]) % points.size + 1)
  Span { first: min(a, b), last: max(a, b) }
}

fn expect_excerpt(line: Line, points: [Point], span: Span, tolerance: Tolerance) {
  (segments, _) = look(line, Request { tolerance, span })
  expect segments == plain.excerpt(points, tolerance, span.first, span.last)
  prove excerpt.searches_agree(points)
  if span.first == span.last { return }

  var reached = span.first
  for segment in segments {
    expect segment.first.number == reached < segment.last.number
    reached = segment.last.number
  }

  expect reached == span.last
  for number in span.first..=span.last { expect_represented(points, number, segments, tolerance) }
}

test "a stretch runs between its ends, keeps the spec's promises, and is the plain version's" (
  ends: [Peg; 2],
  inside: List<Peg>,
  tolerance: Slack,
  picks: [u16; 2],
  is_tiny: Bool,
) {
  points = ([ends[0]] + inside + [ends[1]]).map(peg => peg.point())
  line = saved(points, if is_tiny { tiny_pages } else { small_pages })
  expect_excerpt(line, points, span_of(points, picks), tolerance)
}

test "a stretch of a longer line is the plain version's, however the line is filed" (
  seed: u64,
  tolerance: Coarseness,
  picks: [u16; 2],
  layout: u8,
) {
  points = plain.wander(seed, 300)
  line = saved(points, [tiny_pages, small_pages, Layout {}][layout % 3])
  expect_excerpt(line, points, span_of(points, picks), tolerance)
}

test "a stretch of one point is drawn as just that vertex" {
  points = plain.wander(3, 40)
  line = saved(points, each(tiny_pages, small_pages))
  var store = Store.open("s")
  for number in 1..=points.size {
    var drawn = List<Vertex>()
    request = Request { tolerance: 5, span: Span { first: number, last: number } }
    each_run(edit store.pages, line, request, (from, to) => drawn.extend([from] + to))
    expect drawn == [Vertex { number, point: points[number - 1] }]
  }
}

test "a stretch has only the overview's points, except where those would lose one" {
  points = plain.wander(3, 40).map(point => Point { ..point, is_corner: false })
  line = saved(points, each(tiny_pages, small_pages))
  tolerance = 5
  var clashes = 0
  for first in 1..points.size {
    for last in first + 1..=points.size {
      (segments, _) = look(line, Request { tolerance, span: Span { first, last } })
      for segment in plain.cut(points, tolerance, first, last) {
        inside = points[segment.first.number..segment.last.number - 1]
        is_near = inside.all(point => plain.is_within(tolerance, point, segment))
        expect segments.has(segment) == is_near
        expect segments.any(each => each.last == segment.last)
        clashes += Int(not is_near)
      }
    }
  }

  expect clashes > 0
}

test "a short stretch of a long line reads the pages on the way to it, and no more" {
  points = plain.wander(1, 30_000).map(point => Point { ..point, is_corner: false })
  line = saved(points, Layout {})
  span = Span { first: 20_000, last: 20_100 }
  for tolerance in [0, 3, 30, geometry.max_coordinate] {
    expect look(line, Request { tolerance, span }).1 == 2
  }
}

test "an overview of a long, straight and slanting stretch reads only the pages to its ends" {
  // Each page's rectangle reaches far beyond the tolerance, though none of its points does.
  var rng = random.new(1)
  points = List.filled_by(30_000, i => Point { x: 10_000 * i, y: 10_000 * i + rng.below(700) })
  line = saved(points, Layout { leaf_points: 200 })
  (segments, pages) =
    look(line, Request { tolerance: 2000, span: Span { first: 100, last: 29_900 } })
  expect segments == [plain.stretch(points, 100, 29_900)]

  to_ends =
    [100, 29_899].sum(first => look(line, Request { span: Span { first, last: first + 1 } }).1)
  expect pages <= to_ends < 20
}
