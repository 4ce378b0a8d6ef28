import random
import system { FakeDisk }
import ./audit
import ./helpers { Outcome, save_correction, saved, small_pages, stored_splits, tiny_pages }
import ./history { Revisions }
import ./plain { Peg }
import ./store { Store }

with Fs, Disk, FileInfo, FileControl = FakeDisk.new()

// A stored line, beside the points that it should have, and those of its earlier revisions.
type Boundary { line: Line, points: List<Point>, earlier: List<List<Point>> = [], layout: Layout }

fn Boundary.new(take points: List<Point>, layout: Layout = tiny_pages) -> Boundary {
  Boundary { line: saved(points, layout), points, layout }
}

fn Boundary.correct(edit self, first: Size, last: Size, points: [Point]) -> ignorable Outcome {
  outcome = save_correction(Span { first, last }, points, @layout)
  @line = outcome.line
  @earlier.push(@points)
  @points = @points[..first - 1] + points + @points[last..]
  outcome
}

fn Boundary.expect_as_if_imported(self) {
  var store = Store.open("s")
  expect @line.whole == plain.stretch(@points, 1, @points.size)
  expect stored_splits(edit store.pages, @line).map(split => split.vertex)
    == plain.hierarchy(@points)
  audit.check_store(edit store)
}

fn Boundary.expect_earlier_kept(self) {
  var store = Store.open("s")
  var revisions = Revisions(store.catalog.lines["line"])
  for at, points in @earlier {
    line = revisions.get(edit store.pages, at + 1).line
    expect line.whole == plain.stretch(points, 1, points.size)
    expect stored_splits(edit store.pages, line).map(split => split.vertex)
      == plain.hierarchy(points)
  }
}

data Edit { start: u8, length: u8, pegs: [Peg; 4], count: u8 }

// Squeezing a line onto a few spots makes most of its points repeats.
fn placed(pegs: [Peg], is_squeezed: Bool) -> List<Point> {
  pegs.map(peg => if is_squeezed {
    Point { x: peg.x % 2, y: peg.y.abs() % 2 }
  } else {
    peg.point()
  })
}

test "after each correction, the hierarchy is that of a fresh import" (
  pegs: [Peg; 16],
  edits: List<Edit>,
  is_squeezed: Bool,
  is_tiny: Bool,
) {
  var boundary = Boundary(placed(pegs, is_squeezed), if is_tiny { tiny_pages } else { small_pages })
  for step in edits {
    first = 1 + Int(step.start) % boundary.points.size
    last = first + Int(step.length) % (boundary.points.size - first + 1)
    points = placed(step.pegs[..1 + step.count % 4], is_squeezed)
    if size_after(boundary.line, Span { first, last }, points) >= 2 {
      boundary.correct(first, last, points)
    }

    boundary.expect_as_if_imported()
  }

  boundary.expect_earlier_kept()
}

test "nudges, spikes and new corners on a longer line match a fresh import" (
  seed: u64,
  is_tiny: Bool,
) {
  layout = if is_tiny { tiny_pages } else { small_pages }
  var boundary = Boundary(plain.wander(seed, 150), layout), rng = random.new(seed)
  for _ in 0..4 {
    first = rng.between(1, boundary.points.size)
    (near, radius) = (boundary.points[first - 1], 1 << rng.below(8))
    points = List.filled_by(rng.between(1, 9), _ => Point {
      x: near.x + rng.between(-radius, radius),
      y: near.y + rng.between(-radius, radius),
      is_corner: rng.chance(0.05),
    })

    boundary.correct(first, min(first + rng.below(9), boundary.points.size), points)
    boundary.expect_as_if_imported()
  }

  boundary.expect_earlier_kept()
}

test "a line can grow or shrink at either end, down to two points" {
  points = plain.wander(3, 40)
  var boundary = Boundary(points[10..30])
  boundary.correct(20, 20, points[29..])
  boundary.correct(1, 1, points[..11])
  expect boundary.points == points
  boundary.expect_as_if_imported()

  boundary.correct(21, 40, [points[20]])
  boundary.correct(1, 20, [points[19]])
  expect boundary.points == points[19..21]
  boundary.expect_as_if_imported()
  boundary.expect_earlier_kept()
}

test "a small correction to a long line does little work, even on a straight run" {
  straight = List.filled_by(20_000, i => Point { x: 2 * i, y: 2 * i })
  var boundary = Boundary(each(plain.wander(1, 20_000), straight), Layout {})
  near = boundary.points[12_344]
  work = boundary.correct(12_345, 12_345, [near, Point { x: near.x + 1, y: near.y + 1 }])
  expect work.read <= 4 and work.written <= 4 and work.reranked <= 20
}

test "restating points re-ranks and writes nothing" {
  points = plain.wander(1, 300)
  var boundary = Boundary(points)
  work = boundary.correct(1, 200, points[..200])
  expect work.written == 0 and work.reranked == 0
}

test "a widening zigzag, whose hierarchy is one long chain, is imported and corrected" {
  var boundary =
    Boundary(List.filled_by(300, i => Point { x: (50 + i % 2) * i, y: (51 - i % 2) * i }))
  boundary.expect_as_if_imported()

  number = each(1, 150, 300)
  boundary.correct(number, number, [Point { x: 1, y: 2 }])
  boundary.expect_as_if_imported()
}
