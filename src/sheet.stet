// Consecutive points of a line, kept in columns so that loops over them can use vectors.
import cpu/simd512
import ./damage { Damaged }
import ./geometry { Bounds, Coordinate, Point, Shortcut }
import ./page { Branch }
import ./ranking { Contest, Split, Stretch, Vertex }
import ./scan

// A sheet doesn't record corners, so only its two ends may be corners once it's ranked.
pub data Sheet {
  first: Size = 1,  // the number of its first point
  xs: List<Coordinate> = [],
  ys: List<Coordinate> = [],
  choices: List<Choice> = [],  // the splits in preorder, once it's ranked
}

// A split, as the count of points from its stretch's start, plus `repeated_flag`. So the choices
// for a stretch are consecutive, and stay the same wherever it moves.
pub type Choice = u16

const repeated_flag = 0x8000

// The most points inside a ranked sheet, which keeps a count below the flag.
pub const max_inner_points = 0x7ffe

pub fn choice(count: Size, is_repeated: Bool) -> Choice {
  require count < repeated_flag

  u16(count + Int(is_repeated) * repeated_flag)
}

pub fn count_of(choice: Choice) -> Size { Int(choice) % repeated_flag }

// The count in a choice that comes from a page.
pub fn checked_count(choice: Choice, inner_count: Int) -> Size {
  count = count_of(choice)
  if not (1 <= count <= inner_count) { fail Damaged { what: "a split is outside its stretch" } }
  count
}

pub fn is_repeated(choice: Choice) -> Bool { choice >= repeated_flag }

// A branch of a sheet's hierarchy, by the positions of its ends and of its first choice.
pub data Twig { start: Size, end: Size, slot: Size }

pub fn Twig.inner_count(self) -> Int { @end - @start - 1 }

// The half up to the point that's `count` from the start.
pub fn Twig.before(self, count: Size) -> Twig {
  Twig { start: @start, end: @start + count, slot: @slot + 1 }
}

pub fn Twig.after(self, count: Size) -> Twig {
  Twig { start: @start + count, end: @end, slot: @slot + count }
}

// A sheet with one point, and room for `size`.
pub fn Sheet.starting(first: Vertex, size: Size) -> Sheet {
  var sheet = Sheet { first: first.number }
  sheet.xs.reserve_exact(size)
  sheet.ys.reserve_exact(size)
  sheet.push(first.point)
  sheet
}

// Leaves just one point, and keeps the room.
pub fn Sheet.restart(edit self, first: Vertex) {
  @first = first.number
  @xs.clear()
  @ys.clear()
  @push(first.point)
}

pub fn Sheet.size(self) -> Size { @xs.size }

pub fn Sheet.whole(self) -> Twig { Twig { start: 0, end: @size() - 1, slot: 0 } }

pub fn Sheet.point(self, at: Size) -> Point { Point { x: @xs[at], y: @ys[at] } }

pub fn Sheet.vertex(self, at: Size) -> Vertex { Vertex { number: @first + at, point: @point(at) } }

pub fn Sheet.shortcut(self, twig: Twig) -> Shortcut {
  Shortcut { from: @point(twig.start), to: @point(twig.end) }
}

pub fn Sheet.push(edit self, point: Point) {
  @xs.push(point.x)
  @ys.push(point.y)
}

// Adds the other sheet's points from position `from` up to `to`.
pub fn Sheet.extend(edit self, other: Sheet, from: Size, to: Size) {
  @xs.extend(other.xs[from..to])
  @ys.extend(other.ys[from..to])
}

pub fn Sheet.bounds(self, from: Size, to: Size) -> Bounds {
  claim every at in from..to { result.has(@point(at)) }

  ((west, east), (south, north)) = (extremes(@xs[from..to]), extremes(@ys[from..to]))
  Bounds { west, south, east, north }
}

simd fn extremes(values: [Coordinate]) -> (Coordinate, Coordinate) {
  claim every value in values { result.0 <= value <= result.1 }

  simd512.enable()
  var least = values[0], most = values[0]
  for value in values { (least, most) = (min(least, value), max(most, value)) }
  (least, most)
}

// How far the point at a position is from a twig's shortcut, as `Shortcut.gap` measures it.
pub spec fn Sheet.gap(self, twig: Twig, at: Int) -> Int {
  size = min(@xs.size, @ys.size)
  if twig.start < size and twig.end < size { scan.gap_of(@shortcut(twig), @xs, @ys, at) } else { 0 }
}

// Whether each split in the twig is at a point that's farthest from its shortcut.
pub spec fn Sheet.is_ranked(self, twig: Twig) -> Bool {
  decreases twig.end - twig.start

  if not (twig.start < twig.end < min(@xs.size, @ys.size)) { return false }
  if twig.inner_count() == 0 { return true }
  if twig.slot >= @choices.size { return false }

  count = count_of(@choices[twig.slot])
  1 <= count <= twig.inner_count()
    and (every at in twig.start + 1..twig.end { @gap(twig, at) <= @gap(twig, twig.start + count) })
    and @is_ranked(twig.before(count))
    and @is_ranked(twig.after(count))
}

// Chooses a twig's split among the points from position `from` up to `to`, and any `holder`.
pub fn Sheet.choose(self, twig: Twig, from: Size, to: Size, holder: Size? = none) -> Choice {
  // No point among them is farther from the twig's shortcut than the one that's chosen.
  spec chosen = twig.start + count_of(result)
  claim from <= chosen < to or chosen == holder
  claim every at in from..to { @gap(twig, at) <= @gap(twig, chosen) }
  claim if holder is some(at) { @gap(twig, at) <= @gap(twig, chosen) }

  stretch = Stretch { first: @vertex(twig.start), last: @vertex(twig.end) }
  contenders = scan.contenders(stretch.shortcut(), @xs[from..to], @ys[from..to])
  if holder is none and contenders is [only] { return choice(from + only - twig.start, false) }

  var contest = Contest(stretch, @vertex(holder else (from + contenders[0])))
  for done, at in contenders {
    spec leader = contest.leader.vertex.number - @first

    invariant contest.stretch == stretch and (from <= leader < to or leader == holder)
    invariant 0 <= leader < min(@xs.size, @ys.size) and contest.leader.vertex == @vertex(leader)
    invariant every i in 0..done { @gap(twig, from + contenders[i]) <= @gap(twig, leader) }
    invariant if holder is some(held) { @gap(twig, held) <= @gap(twig, leader) }

    contest.enter(@vertex(from + at))
  }

  prove every at in 0..to - from {
    @gap(twig, from + at) == scan.gap_of(stretch.shortcut(), @xs[from..to], @ys[from..to], at)
  }

  choice(contest.leader.vertex.number - stretch.first.number, contest.leader.is_repeated)
}

pub fn Sheet.branch(self, twig: Twig) -> Branch {
  if twig.inner_count() == 0 { return :empty }

  choice = @choices[twig.slot]
  count = checked_count(choice, twig.inner_count())
  :split(@split(twig, choice), @branch(twig.before(count)), @branch(twig.after(count)))
}

pub fn Sheet.split(self, twig: Twig, choice: Choice) -> Split {
  Split { vertex: @vertex(twig.start + count_of(choice)), is_repeated: is_repeated(choice) }
}
