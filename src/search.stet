// Finds a stretch's split without measuring most of its points. An index is a balanced tree of
// rectangles, and a search passes over each one that's too near the shortcut to hold the winner.
// That keeps a lopsided hierarchy, such as a spiral's, from taking quadratic time.
import ./geometry { Bounds, Point }
import ./ranking { Contest, Rank, Split, Stretch, Vertex }

// The points numbered `first` to `last`.
pub type Index { first: Size, last: Size, bounds: Bounds, has_corner: Bool, contents: Contents }

type Contents = points(List<Point>) | halves(Index, Index)

// A run of points that a search measures either all or none of.
pub fn run(first: Size, take points: List<Point>) -> Index {
  require points.size > 0

  var bounds = points[0].bounds()
  for point in points { bounds = bounds.union(point.bounds()) }
  has_corner = points.any(point => point.is_corner)
  Index { first, last: first + points.size - 1, bounds, has_corner, contents: :points(points) }
}

pub fn runs(first: Size, points: [Point], run_points: Size) -> List<Index> {
  var parts = List<Index>()
  for chunk in points.chunks(run_points) { parts.push(run(first + parts.size * run_points, chunk)) }
  parts
}

// Joins parts that follow one another along a line.
pub fn join(take parts: List<Index>) -> Index {
  require parts.size > 0

  if parts.size == 1 { return parts.remove(0) }

  later = join(parts.split_off(parts.size / 2))
  earlier = join(parts)
  Index {
    first: earlier.first,
    last: later.last,
    bounds: earlier.bounds.union(later.bounds),
    has_corner: earlier.has_corner or later.has_corner,
    contents: :halves(earlier, later),
  }
}

// A search for a stretch's split, among the points numbered `first` to `last`.
pub unique type Search { stretch: Stretch, first: Int, last: Int, contest: Contest? }

pub fn Search.new(stretch: Stretch) -> Search {
  Search { stretch, first: stretch.first.number + 1, last: stretch.last.number - 1, contest: none }
}

pub fn Search.finish(take self, index: Index) -> Split {
  @visit(index)
  @contest?.leader else panic("a stretch that's split has a point inside it")
}

fn Search.visit(edit self, index: Index) {
  match index.contents {
    :points(points) => @measure(index.first, points)
    :halves(earlier, later) => {
      if later.first > @last { return @visit(earlier) }
      if earlier.last < @first { return @visit(later) }

      // The more promising half goes first, so that the other is likelier to be passed over.
      (earlier_limit, later_limit) = (@limit(earlier), @limit(later))
      if later_limit.exceeds(earlier_limit) {
        if @is_open_to(later_limit) { @visit(later) }
        if @is_open_to(earlier_limit) { @visit(earlier) }
      } else {
        if @is_open_to(earlier_limit) { @visit(earlier) }
        if @is_open_to(later_limit) { @visit(later) }
      }
    }
  }
}

// The highest rank that a point in this part could have.
fn Search.limit(self, part: Index) -> Rank {
  Rank { is_corner: part.has_corner, deviation: @stretch.shortcut().max_deviation(part.bounds) }
}

fn Search.is_open_to(self, rank: Rank) -> Bool { @contest?.is_open_to(rank) else true }

fn Search.measure(edit self, start: Size, points: [Point]) {
  for number in max(start, @first)..min(start + points.size, @last + 1) {
    vertex = Vertex { number, point: points[number - start] }
    if edit @contest is some(contest) {
      contest.enter(vertex)
    } else {
      @contest = Contest(@stretch, vertex)
    }
  }
}
