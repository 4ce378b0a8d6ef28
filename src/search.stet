// Finds a stretch's split without measuring most of its points. An index is a balanced tree of
// rectangles, and a search passes over each one that's too near the shortcut to hold the winner.
import ./geometry { Bounds, Point, extremes_surround, surround }
import ./hull { Hull }
import ./page { Link }
import ./ranking { Contest, Rank, Span, Split, Stretch, Vertex }
import ./scan
import ./sheet { Sheet }

part lemmas/search

// A lopsided hierarchy, such as a spiral's, searches the same points again and again, and would
// take quadratic time if their rectangles fit badly. So a part that's been searched this often gets
// a convex hull, which costs more to make but fits exactly.
const visits_before_hull = 48

// The points at the bottom of an index are measured together, as a *bucket* of vertices or a
// *strip* of a sheet. A strip is measured with vectors, so it holds this many times as many.
const strip_factor = 16

// Points that are numbered from `first` to `last`. Those that can't win a search may be left out.
pub type Index {
  first: Size,
  last: Size,
  bounds: Bounds,
  has_corner: Bool,
  contents: Contents,
  visits: Size = 0,
  hull: Hull? = none,  // none until it's needed
}

type Contents =
  | vertices(List<Vertex>)
  // plain points, from this position in a sheet
  | strip(Frozen<Sheet>, Size)
  | halves(Index, Index)
  // the inside of this stored stretch, which has the numbers that it was stored with
  | unread(Stretch)

// Gathers the parts of an index. They can come in any order, but mustn't overlap.
pub unique type Parts { bucket_points: Size, list: List<Index> }

pub fn Parts.new(bucket_points: Size) -> Parts { Parts { bucket_points, list: [] } }

pub fn Parts.add_point(edit self, number: Size, point: Point) {
  claim if (old self).is_sound() { @is_sound() }
  claim every vertex: Vertex {
    @has(vertex) == ((old self).has(vertex) or vertex == Vertex { number, point })
  }

  if edit @list.last() is some(bucket)
      and bucket.last + 1 == number
      and number - bucket.first < @bucket_points
      and edit bucket.contents is :vertices(vertices) {
    vertices.push(Vertex { number, point })
    bucket.last = number
    bucket.bounds = bucket.bounds.union(point.bounds())
    bucket.has_corner = bucket.has_corner or point.is_corner
    return
  }

  @list.push(Index {
    first: number,
    last: number,
    bounds: point.bounds(),
    has_corner: point.is_corner,
    contents: :vertices([Vertex { number, point }]),
  })
}

pub fn Parts.add_points(edit self, first: Size, points: [Point]) {
  claim @adds(old self, first, points)

  for at, point in points { @add_point(first + at, point) }
}

// Adds vertices that are in order. No other part may have a point among them.
pub fn Parts.add_vertices(edit self, vertices: [Vertex]) {
  for bucket in vertices.chunks(@bucket_points) {
    var bounds = bucket[0].point.bounds()
    for vertex in bucket { bounds = bounds.union(vertex.point.bounds()) }
    @list.push(Index {
      first: bucket[0].number,
      last: bucket[bucket.size - 1].number,
      bounds,
      has_corner: bucket.any(vertex => vertex.point.is_corner),
      contents: :vertices(copy bucket),
    })
  }
}

// Adds the sheet's points from position `start` up to `end`, and numbers them from `first`.
pub fn Parts.add_strips(edit self, first: Size, sheet: Frozen<Sheet>, start: Size, end: Size) {
  claim @adds_strips(old self, first, sheet, start, end)

  var from = start
  while from < end {
    invariant start <= from <= max(start, end) and @adds_strips(old self, first, sheet, start, from)

    to = min(from + strip_factor * @bucket_points, end)
    @push(Index.of_strip(first + from - start, sheet, from, to))
    from = to
  }
}

fn Index.of_strip(first: Size, sheet: Frozen<Sheet>, from: Size, to: Size) -> Index {
  require from < to
  claim result.is_fresh(),
    every vertex: Vertex {
      result.has(vertex) == is_in_strip(vertex, first, sheet, from, to)
    }

  Index {
    first,
    last: first + to - from - 1,
    bounds: sheet.bounds(from, to),
    has_corner: false,
    contents: :strip(sheet, from),
  }
}

fn Parts.push(edit self, take part: Index) {
  claim if (old self).is_sound() and (old part).is_fresh() { @is_sound() }
  claim every vertex: Vertex {
    @has(vertex) == ((old self).has(vertex) or (old part).has(vertex))
  }

  @list.push(part)
}

pub fn Parts.add_unread(edit self, first: Size, stored: Stretch, link: Link) {
  @list.push(Index {
    first,
    last: first + stored.inner_count() - 1,
    bounds: link.bounds,
    has_corner: link.top.is_corner,
    contents: :unread(stored),
  })
}

pub fn Parts.finish(take self) -> Index {
  claim if (old self).is_sound() { result.is_sound() }
  claim every vertex: Vertex { result.has(vertex) == (old self).has(vertex) }

  @list.sort_by(part => part.first)
  join(take @list)
}

// Indexes a whole line.
pub fn index_of(points: [Point], bucket_points: Size) -> Index {
  claim result.is_sound(),
    every vertex: Vertex { result.has(vertex) == is_among(vertex, 1, points) }

  sheet = Frozen.of(Sheet { xs: points.map(point => point.x), ys: points.map(point => point.y) })
  var parts = Parts(bucket_points), start: Size = 0
  for at, point in points {
    invariant start <= at, at < points.size or start == at, parts.is_sound()
    invariant every k in start..at { not points[k].is_corner }
    invariant every vertex: Vertex { parts.has(vertex) == is_among(vertex, 1, points[..start]) }

    if not point.is_corner and at < points.size - 1 { continue }

    if at - start > bucket_points {
      parts.add_strips(start + 1, sheet, start, at)
    } else {
      parts.add_points(start + 1, points[start..at])
    }

    parts.add_point(at + 1, point)
    start = at + 1
  }

  parts.finish()
}

// Joins parts that follow one another along a line.
fn join(take parts: List<Index>) -> Index {
  require parts.size > 0
  claim if every part in old parts { part.is_sound() } { result.is_sound() }
  claim every vertex: Vertex {
    result.has(vertex) == any part in old parts { part.has(vertex) }
  }

  if parts.size == 1 { return parts.remove(0) }

  later = join(parts.split_off(parts.size / 2))
  earlier = join(parts)
  Index {
    first: min(earlier.first, later.first),
    last: max(earlier.last, later.last),
    bounds: earlier.bounds.union(later.bounds),
    has_corner: earlier.has_corner or later.has_corner,
    contents: :halves(earlier, later),
  }
}

fn Index.make_hull<E>(edit self, read_part: fn(Stretch) -> Index fails E) {
  claim if succeeds and (old self).is_sound() { @is_like(old self) and @hull_surrounds() }

  if @hull is not none { return }
  if @contents is :unread(stored) { self = read_part(stored) }

  @hull = match edit @contents {
    :unread(_) => panic("a part that has been read has a point of its own")
    :vertices(vertices) => Hull(vertices.map(vertex => vertex.point))
    :strip(sheet, start) => Hull(List.filled_by(@last - @first + 1, at => sheet.point(start + at)))
    :halves(earlier, later) => {
      earlier.make_hull(read_part)
      later.make_hull(read_part)
      joined = Hull(earlier.hull_vertices() + later.hull_vertices())
      prove every vertex: Vertex {
        if earlier.hull_surrounds()
            and later.hull_surrounds()
            and (earlier.has(vertex) or later.has(vertex)) {
          surround(joined.vertices, vertex.point)
        }
      }

      joined
    }
  }
}

fn Index.hull_vertices(self) -> [Point] { (@hull else panic("its hull has been made")).vertices }

// Whether there's a corner inside the span. The claim is that none is missed.
pub fn Index.has_corner_inside<E>(
  edit self,
  span: Span,
  read_part: fn(Stretch) -> Index fails E,
) -> Bool {
  claim if succeeds and (old self).is_sound() {
    @is_like(old self) and every vertex: Vertex {
      if @has(vertex) and vertex.point.is_corner and span.first < vertex.number < span.last {
        result
      }
    }
  }

  if not @has_corner or @last <= span.first or @first >= span.last { return false }
  if span.first < @first and @last < span.last { return true }
  if @contents is :unread(stored) { self = read_part(stored) }

  match edit @contents {
    :unread(_) => panic("a part that has been read has a point of its own")
    :vertices(vertices) =>
      vertices.any(each => each.point.is_corner and span.first < each.number < span.last)
    :strip(_, _) => false
    :halves(earlier, later) =>
      earlier.has_corner_inside(span, read_part) or later.has_corner_inside(span, read_part)
  }
}

// The points of a stretch, and the sheets that some of them came from.
pub data Gathered { sheet: Sheet, sources: List<Frozen<Sheet>> = [] }

// The index has to have every point inside the stretch.
pub fn Index.gather<E>(
  edit self,
  stretch: Stretch,
  read_part: fn(Stretch) -> Index fails E,
) -> Gathered {
  var gathered = Gathered { sheet: Sheet.starting(stretch.first, stretch.inner_count() + 2) }
  @gather_inside(stretch.span(), edit gathered, read_part)
  gathered.sheet.push(stretch.last.point)
  if gathered.sheet.size() != stretch.inner_count() + 2 { panic("the index lacks a point") }
  gathered
}

fn Index.gather_inside<E>(
  edit self,
  span: Span,
  edit gathered: Gathered,
  read_part: fn(Stretch) -> Index fails E,
) {
  (first, last) = (max(@first, span.first + 1), min(@last, span.last - 1))
  if first > last { return }
  if @contents is :unread(stored) { self = read_part(stored) }

  match edit @contents {
    :unread(_) => panic("a part that has been read has a point of its own")
    :vertices(vertices) => for vertex in vertices {
      if first <= vertex.number <= last { gathered.sheet.push(vertex.point) }
    }
    :strip(sheet, start) => {
      gathered.sheet.extend(sheet, start + first - @first, start + last + 1 - @first)
      if gathered.sources.last()?.first != sheet.first { gathered.sources.push(sheet) }
    }
    :halves(earlier, later) => {
      earlier.gather_inside(span, edit gathered, read_part)
      later.gather_inside(span, edit gathered, read_part)
    }
  }
}

// A search for a stretch's split, among the points numbered `first` to `last`.
pub unique type Search { stretch: Stretch, first: Int, last: Int, contest: Contest? }
  claim if @contest is some(contest) { contest.stretch == @stretch }

pub fn Search.new(stretch: Stretch) -> Search {
  Search { stretch, first: stretch.first.number + 1, last: stretch.last.number - 1, contest: none }
}

// A search in which only the `count` points from number `first` on compete with `holder`.
pub fn Search.challenge(stretch: Stretch, holder: Vertex, first: Size, count: Size) -> Search {
  Search { stretch, first, last: first + count - 1, contest: Contest(stretch, holder) }
}

pub fn nothing_unread() -> Index { panic("the index has all of its points") }

pub fn Search.finish(take self, edit index: Index) -> Split {
  claim if (old index).is_sound() {
    index.is_like(old index) and (old self).is_won_by(old index, result.vertex)
  }

  @finish_reading(edit index, _ => nothing_unread())
}

// `read_part` indexes an unread part that may hold the winner.
pub fn Search.finish_reading<E>(
  take self,
  edit index: Index,
  read_part: fn(Stretch) -> Index fails E,
) -> Split {
  claim if succeeds and (old index).is_sound() {
    index.is_like(old index) and (old self).is_won_by(old index, result.vertex)
  }

  @visit(edit index, read_part)
  @contest?.leader else panic("a stretch that's split has a point inside it")
}

fn Search.visit<E>(edit self, edit index: Index, read_part: fn(Stretch) -> Index fails E) {
  claim @asks_as(old self)
  claim if succeeds and (old index).is_sound() {
    index.is_like(old index) and @has_searched(old self, old index)
  }

  if index.contents is :unread(stored) { index = read_part(stored) }
  if @first <= index.first and index.last <= @last { index.visits += 1 }
  if index.visits == visits_before_hull { index.make_hull(read_part) }

  match edit index.contents {
    :unread(_) => panic("a part that has been read has a point of its own")
    :vertices(vertices) => @enter_vertices(vertices)
    :strip(sheet, start) => {
      (first, last) = (max(index.first, @first), min(index.last, @last))
      (from, to) = (start + first - index.first, start + last + 1 - index.first)
      if from < to { @enter_strip(first, sheet, from, to) }
    }
    :halves(earlier, later) => {
      if later.first > @last { return @visit(edit earlier, read_part) }
      if earlier.last < @first { return @visit(edit later, read_part) }

      // The more promising half goes first, so that the other is likelier to be passed over.
      (earlier_limit, later_limit) = (@limit(earlier), @limit(later))
      if later_limit.exceeds(earlier_limit) {
        if @is_open_to(later_limit) { @visit(edit later, read_part) }
        if @is_open_to(earlier_limit) { @visit(edit earlier, read_part) }
      } else {
        if @is_open_to(earlier_limit) { @visit(edit earlier, read_part) }
        if @is_open_to(later_limit) { @visit(edit later, read_part) }
      }
    }
  }
}

fn Search.enter_vertices(edit self, vertices: [Vertex]) {
  claim @has_entered(old self, vertices)

  for at, vertex in vertices {
    invariant @has_entered(old self, vertices[..at])

    if @first <= vertex.number <= @last { @enter(vertex) }
  }
}

// Enters the sheet's points from position `from` up to `to`, which are numbered from `first`.
fn Search.enter_strip(edit self, first: Size, sheet: Frozen<Sheet>, from: Size, to: Size) {
  claim @asks_as(old self),
    @keeps_lead(old self),
    @leads_from_strip(old self, first, sheet, from, to)
  claim every vertex: Vertex {
    if is_in_strip(vertex, first, sheet, from, to) { @has_beaten(vertex.point) }
  }

  contenders = scan.contenders(@stretch.shortcut(), sheet.xs[from..to], sheet.ys[from..to])
  for done, at in contenders {
    invariant every each in contenders[..done] { @has_beaten(sheet.point(from + each)) }

    @enter(Vertex { number: first + at, point: sheet.point(from + at) })
  }
}

// The highest rank that a point in this part could have.
fn Search.limit(self, part: Index) -> Rank {
  claim if part.is_sound() {
    every vertex: Vertex {
      if part.has(vertex) { @stretch.is_under(result, vertex.point) }
    }
  }

  deviation = if part.hull is some(hull) {
    hull.max_deviation(@stretch.shortcut())
  } else {
    @stretch.shortcut().max_deviation(part.bounds.extremes())
  }

  prove every vertex: Vertex {
    if part.is_sound() and part.has(vertex) {
      @stretch.shortcut().is_under(deviation, vertex.point)
    }
  } by {
    extremes_surround(part.bounds, vertex.point)
    prove if part.hull is some(hull) { surround(hull.vertices, vertex.point) }
  }

  Rank { is_corner: part.has_corner, deviation }
}

fn Search.is_open_to(self, rank: Rank) -> Bool {
  claim every point: Point {
    if not result and @stretch.is_under(rank, point) { @has_beaten(point) }
  }

  @contest?.is_open_to(rank) else true
}

fn Search.enter(edit self, vertex: Vertex) {
  claim @asks_as(old self), @has_beaten(vertex.point), @keeps_lead(old self)
  claim @leader() == vertex or @leader() == (old self).leader()

  if edit @contest is some(contest) {
    contest.enter(vertex)
  } else {
    @contest = Contest(@stretch, vertex)
  }
}
