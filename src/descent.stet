// Finds the lowest page that a correction can be confined to. The pages above it keep all of their
// splits, and only need a new link and new numbers.
import ./geometry { Point }
import ./mending { Tally }
import ./page { Branch, Link }
import ./page_file { PageFile }
import ./ranking { Span, Split, Stretch, Vertex }
import ./search { Index, Search }

// A page on the way down. It has its branch if it's a tree page.
pub data Stop { stretch: Stretch, link: Link, branch: Branch }

// The pages from the root down, each with the span strictly inside its stretch. The last is a leaf,
// or has a split that may change.
pub fn descend(
  edit pages: PageFile,
  whole: Stretch,
  root: Link,
  span: Span,
  points: [Point],
  bucket_points: Size,
  edit tally: Tally,
) -> List<Stop> {
  require whole.first.number < span.first, span.last < whole.last.number

  var rivals = Rivals {
    span,
    points,
    has_corner: points.any(point => point.is_corner),
    bucket_points,
  }

  var stops = List<Stop>(), next: (Stretch, Link)? = (whole, root)
  while next.take() is some((stretch, link)) {
    branch: Branch = if link.kind is :leaf(_) { :empty } else { pages.read_page(stretch, link) }
    var rechecked: Size = 0
    next = rivals.pass_through(stretch, branch, edit rechecked)
    if next is not none { tally.rechecked += rechecked }
    stops.push(Stop { stretch, link, branch })
  }

  stops
}

// The points that replace a span. Their index numbers them from 1. Numbers only decide among copies
// of one point, and a descent stops at those.
type Rivals {
  span: Span,
  points: [Point],
  has_corner: Bool,
  bucket_points: Size,
  index: Index? = none,
}

// Returns the page below that has the span, if every split on the way to it holds.
fn Rivals.pass_through(
  edit self,
  stretch: Stretch,
  branch: Branch,
  edit rechecked: Size,
) -> (Stretch, Link)? {
  match branch {
    :empty => none
    :stored(link) => (stretch, link)
    :split(split, before, after) => {
      vertex = split.vertex
      if @span.first <= vertex.number <= @span.last or not @lose_to(stretch, split) { return none }

      rechecked += 1
      if @span.last < vertex.number {
        @pass_through(stretch.until(vertex), before, edit rechecked)
      } else {
        @pass_through(stretch.since(vertex), after, edit rechecked)
      }
    }
  }
}

fn Rivals.lose_to(edit self, stretch: Stretch, split: Split) -> Bool {
  if split.is_repeated { return false }
  if split.vertex.point.is_corner and not @has_corner { return true }

  // The holder gets a number that no rival has.
  holder = Vertex { ..split.vertex, number: 0 }
  var index = @index.take() else search.index_of(@points, @bucket_points)
  winner = Search.challenge(stretch, holder, 1, @points.size).finish(edit index)
  @index = index
  winner == Split { vertex: holder }
}

// Puts `link` in place of the page's link for `span`, which has gained `growth` points.
pub fn relink(edit branch: Branch, span: Span, take link: Link, growth: Int) {
  match edit branch {
    :empty => panic("a descent ends at a link")
    :stored(held) => held = link
    :split(split, before, after) => if span.last <= split.vertex.number {
      relink(edit before, span, link, growth)
      split.vertex.number += growth
      if growth != 0 { renumber(edit after, growth) }
    } else {
      relink(edit after, span, link, growth)
    }
  }
}

fn renumber(edit branch: Branch, growth: Int) {
  if edit branch is :split(split, before, after) {
    split.vertex.number += growth
    renumber(edit before, growth)
    renumber(edit after, growth)
  }
}
