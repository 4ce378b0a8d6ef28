import ./geometry { Bounds }
import ./plain
import ./ranking { Contest }
import ./sieve

// The points inside a stretch that a view keeps. Unlike the plain version, it's exact at any scale.
fn kept_exactly(sheet: Sheet, start: Size, end: Size, tolerance: Int) -> List<Vertex> {
  if end - start < 2 { return [] }

  stretch = Stretch { first: sheet.vertex(start), last: sheet.vertex(end) }
  var contest = Contest(stretch, sheet.vertex(start + 1))
  for at in start + 2..end { contest.enter(sheet.vertex(at)) }
  top = contest.leader.vertex
  if stretch.shortcut().passes_within(tolerance, top.point) { return [] }

  kept_exactly(sheet, start, top.number - 1, tolerance)
    + [top].list()
    + kept_exactly(sheet, top.number - 1, end, tolerance)
}

type Slack = Int where 1 <= it <= 40

test "an outline gives the plain version's view, or says that it can't" (
  seed: u64,
  tolerance: Slack,
  step: Zeros,
) {
  scale = Int(10).pow(step)
  points = plain.wander(seed, 1100).map(each => Point { x: each.x * scale, y: each.y * scale })
  var sheet = Sheet { xs: points.map(each => each.x), ys: points.map(each => each.y) }
  sieve.rank_whole(edit sheet)

  var page = List<u8>()
  frame = grid.frame(sheet.xs, sheet.ys)
  outlines = append(edit page, sheet, frame)
  expect page.size == outlines.distance_from_end(1) and page.size <= room(sheet, frame)

  bracket = Bracket(tolerance * scale, sheet.bounds(0, sheet.size()))
  some(smallest) = outlines.level_for(bracket) else {
    expect tolerance < 8
    return
  }

  stretch = Stretch { first: sheet.vertex(0), last: sheet.vertex(points.size - 1) }
  wanted = kept_exactly(sheet, 0, points.size - 1, tolerance * scale)
  if step <= 1 {
    expect wanted == plain.simplified(points, tolerance * scale)[1..].map(each => each.first)
  }

  for level in smallest..3 {
    saved = if level == 0 {
      outlines.first[..]
    } else {
      page.last_items(outlines.distance_from_end(level))[..outlines.size(level)]
    }

    var kept = List<Vertex>()
    if outlines.select(level, saved, stretch, bracket, edit kept) { expect kept == wanted }
  }
}

test "a point that's right at the tolerance is left to the exact test" {
  var sheet = Sheet {
    xs: List.filled_by(601, i => i),
    ys: List.filled_by(601, i => 300 - (i - 300).abs()),
  }

  sieve.rank_whole(edit sheet)
  var page = List<u8>()
  outlines = append(edit page, sheet, grid.frame(sheet.xs, sheet.ys))
  stretch = Stretch { first: sheet.vertex(0), last: sheet.vertex(600) }
  for (tolerance, is_clear, count) in [(299, true, 1), (300, false, 0), (301, true, 0)] {
    bracket = Bracket(tolerance, Bounds { west: 0, south: 0, east: 600, north: 300 })
    var kept = List<Vertex>()
    expect outlines.level_for(bracket) == 0
    expect outlines.select(0, outlines.first, stretch, bracket, edit kept) == is_clear
    expect kept.size == count
  }
}
