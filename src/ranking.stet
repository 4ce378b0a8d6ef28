// The rule that chooses where a stretch of a line is split. It depends only on the stretch's own
// points, and not on how they're numbered, so a correction elsewhere never changes a choice.
import splitmix
import ./geometry { Point, Shortcut }
import ./wide { Wide }

// A point with its place in a line, counting from 1.
pub data Vertex { number: Size, point: Point }

// A part of a line. The points between its two ends are said to be inside it.
pub data Stretch { first: Vertex, last: Vertex }

// The numbers of a stretch's ends, which identify it within one line.
pub data Span { first: Size, last: Size }

pub fn Span.covers(self, other: Span) -> Bool { @first <= other.first and other.last <= @last }

// Whether they share a segment, and not just a point.
pub fn Span.overlaps(self, other: Span) -> Bool {
  max(@first, other.first) < min(@last, other.last)
}

pub fn Stretch.span(self) -> Span { Span { first: @first.number, last: @last.number } }

pub fn Stretch.shortcut(self) -> Shortcut { Shortcut { from: @first.point, to: @last.point } }

pub fn Stretch.inner_count(self) -> Int { @last.number - @first.number - 1 }

pub fn Stretch.until(self, last: Vertex) -> Stretch { Stretch { first: @first, last } }

pub fn Stretch.since(self, first: Vertex) -> Stretch { Stretch { first, last: @last } }

// `is_repeated` says that the same point occurs again inside the stretch. The choice among those
// copies depends on the stretch's length, so a correction has to make it again.
pub data Split { vertex: Vertex, is_repeated: Bool = false }

// A corner ranks above any other point, and then the farther point ranks above the nearer.
pub data Rank { is_corner: Bool, deviation: Wide }

pub fn Rank.exceeds(self, other: Rank) -> Bool {
  if @is_corner == other.is_corner { @deviation.exceeds(other.deviation) } else { @is_corner }
}

pub fn Stretch.rank(self, point: Point) -> Rank {
  Rank { is_corner: point.is_corner, deviation: @shortcut().deviation(point) }
}

// What a rank means: `point` doesn't outrank `top`.
pub spec fn Stretch.yields(self, point: Point, top: Point) -> Bool {
  if point.is_corner != top.is_corner { return top.is_corner }
  @shortcut().gap(point) <= @shortcut().gap(top)
}

// Whether a point's rank is no higher than this limit.
pub spec fn Stretch.is_under(self, limit: Rank, point: Point) -> Bool {
  (limit.is_corner or not point.is_corner) and @shortcut().is_under(limit.deviation, point)
}

// Points of equal rank draw lots. Taking the first would turn a straight run into one long chain,
// and taking the middle one would re-rank the whole run whenever it gained a point.
fn lot(point: Point) -> (u64, Int, Int) {
  (splitmix.mix(splitmix.mix(u64.wrap(point.x)) +% u64.wrap(point.y)), point.x, point.y)
}

// Among copies of one point, the one nearest to the middle wins, and then the earlier.
fn Stretch.off_center(self, number: Size) -> (Int, Int) {
  ((2 * number - @first.number - @last.number).abs(), number)
}

// Finds a stretch's split among the points that are entered, in whatever order they come.
pub type Contest { pub readonly stretch: Stretch, pub readonly leader: Split, rank: Rank }
  claim @rank == @stretch.rank(@leader.vertex.point)

pub fn Contest.new(stretch: Stretch, vertex: Vertex) -> Contest {
  Contest { stretch, leader: Split { vertex }, rank: stretch.rank(vertex.point) }
}

// Whether a point of this rank could change the outcome.
pub fn Contest.is_open_to(self, rank: Rank) -> Bool {
  claim every point: Point {
    if not result and @stretch.is_under(rank, point) {
      @stretch.yields(point, @leader.vertex.point)
    }
  }

  not @rank.exceeds(rank)
}

pub fn Contest.enter(edit self, vertex: Vertex) {
  claim @stretch == old @stretch
  claim @leader.vertex == vertex or @leader.vertex == old @leader.vertex
  claim @stretch.yields(vertex.point, @leader.vertex.point)
  claim @stretch.yields(old @leader.vertex.point, @leader.vertex.point)

  rank = @stretch.rank(vertex.point)
  if not @is_open_to(rank) { return }

  if rank.exceeds(@rank) {
    @leader = Split { vertex }
    @rank = rank
  } else {
    @leader = @stretch.break_tie(@leader, vertex)
  }
}

fn Stretch.break_tie(self, leader: Split, rival: Vertex) -> Split {
  held = leader.vertex
  if rival.number == held.number { return leader }
  if rival.point != held.point {
    return if lot(rival.point) > lot(held.point) { Split { vertex: rival } } else { leader }
  }

  is_nearer = @off_center(rival.number) < @off_center(held.number)
  Split { vertex: if is_nearer { rival } else { held }, is_repeated: true }
}
