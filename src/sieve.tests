import random
import ./geometry { Point }
import ./plain { Peg }
import ./ranking { Contest, Split }

fn ranked(points: [Point]) -> List<Split> {
  var sheet = Sheet { xs: points.map(point => point.x), ys: points.map(point => point.y) }
  rank_whole(edit sheet)

  var splits = List<Split>(), pending: List<Twig> = [sheet.whole()]
  while pending.pop() is some(twig) {
    if twig.inner_count() == 0 { continue }
    choice = sheet.choices[twig.slot]
    splits.push(sheet.split(twig, choice))
    pending.extend([twig.after(count_of(choice)), twig.before(count_of(choice))])
  }

  splits
}

// The splits in preorder, with every point entered in an exact contest.
fn contested(points: [Point], first: Size, last: Size) -> List<Split> {
  if last - first < 2 { return [] }

  var contest =
    Contest(plain.stretch(points, first, last), plain.stretch(points, first + 1, last).first)
  for number in first + 1..last { contest.enter(plain.stretch(points, number, last).first) }
  number = contest.leader.vertex.number
  [contest.leader].list() + contested(points, first, number) + contested(points, number, last)
}

test "the sieve's hierarchy is the plain version's" (first: Peg, inside: List<Peg>, last: Peg) {
  points = ([first] + inside + [last]).map(peg => Point { x: peg.x, y: peg.y })
  expect ranked(points).map(split => split.vertex) == plain.hierarchy(points)
  expect ranked(points) == contested(points, 1, points.size)
}

test "the sieve is exact for any coordinates" (first: Point, inside: List<Point>, last: Point) {
  points = ([first] + inside + [last]).map(point => Point { ..point, is_corner: false })
  expect ranked(points) == contested(points, 1, points.size)
}

type Bits = Int where 0 <= it <= 52

// A slanting run with little noise makes the floats cancel, and a ragged comb makes near ties.
test "the sieve is exact where rounding could swap two points" (
  seed: u64,
  length: Bits,
  tooth: Bits,
) {
  var rng = random.new(seed)
  size = rng.between(4, 70)
  (east, north) = (rng.between(-(1 << length), 1 << length), rng.between(0, 1 << length))
  (height, noise) = (rng.below(2) << tooth, 1 << rng.below(4))
  points = List.filled_by(size, i => Point {
    x: east * (if rng.chance(0.05) { size - i } else { i }) + rng.below(noise),
    y: north * i + i % 2 * height + rng.below(noise),
  })

  expect ranked(points) == contested(points, 1, size)
}

// The proof only covers columns with no slack.
test "a survey to the millimetre has no slack for 268 kilometres" {
  (millimetre, sign, spread) = (1_000_000, each(1, -1), each((1 << 28) - 1, 1 << 28))
  columns = Columns([5, 5 + millimetre, 5 + sign * spread * millimetre], [0, 0, 0])
  expect (columns.slack == 0.0) == (spread < 1 << 28)
}

// A far first point costs the counts their lowest bits, which are all that tell a huddle apart.
test "the sieve is exact where the counts lose bits" {
  (lost, kept) = (each(0, 1, 4, 20), each(0, 2, 4, 8))
  var rng = random.new(2)
  for _ in 0..40 {
    far = Point { x: (1 << (28 + lost)) - rng.below(2), y: 0 }
    huddle = List.filled_by(30, _ => Point {
      x: rng.below(2 << (lost + kept)),
      y: rng.below(2 << (lost + kept)),
    })

    points = [far].list() + huddle
    expect ranked(points) == contested(points, 1, points.size)
  }
}

test "the sieve is exact on a long river and a long fence, to the millimetre or finer" {
  step = each(1_000_000, 1)
  var rng = random.new(1), x = 0, y = 0
  points = List.filled_by(1500, i => {
    (x, y) =
      (x + 400_000_000, y + if i < 700 { rng.between(-300, 300) * 1_000_000 } else { 300_000_000 })
    Point { x: x + rng.below(20_000_000 / step) * step, y: y + rng.below(20_000_000 / step) * step }
  })

  expect ranked(points) == contested(points, 1, points.size)
}
