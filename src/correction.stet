// Replaces a stretch of a stored line. Usually the change is confined to one leaf, which is mended
// by itself. Otherwise the lowest page that confines it is filed again from the top, as in an
// import, but each split comes from the old hierarchy wherever that still holds, and whole pages
// are kept. No old page is freed, since the earlier revision still has it.
import ./catalog { Line }
import ./descent { Stop }
import ./filing { Layout, Ranker }
import ./geometry { Point }
import ./indexer { Indexer }
import ./mending { Former, Tally }
import ./page { Link }
import ./page_file { PageFile }
import ./ranking { Span, Split, Stretch, Vertex }
import ./search { Index, Parts, Search }
import ./sheet { Sheet }
import ./splice { Splice }
import ./stored_tree { StoredTree }
import ./writer { Writer }

pub data Corrected { line: Line, tally: Tally }

// Puts `points` in place of those in `span`, including both of its ends.
pub fn replace_span(
  edit writer: Writer,
  line: Line,
  span: Span,
  points: [Point],
  layout: Layout = Layout {},
) -> Corrected {
  require 1 <= span.first <= span.last <= line.size(), points.size > 0
  require size_after(line, span, points) >= 2

  growth = size_after(line, span, points) - line.size()
  var tally = Tally {}, stops = List<Stop>()
  if line.root is some(root) and 1 < span.first and span.last < line.size() {
    stops = descent.descend(
      edit writer.pages,
      line.whole,
      root,
      span,
      points,
      layout.bucket_points,
      edit tally,
    )
  }

  // A leaf that can't stay one is filed again with the page above it.
  if stops.last() is some(stop)
      and stop.link.kind is :leaf(_)
      and (stop.stretch.inner_count() + growth > layout.leaf_points
        or points.any(point => point.is_corner)) {
    _ = stops.pop()
  }

  whole = whole_after(line.whole, span, points)
  revision = line.revision + 1
  lowest = stops.pop() else {
    previous = StoredTree.of(line.whole, line.root)
    root = refile(edit writer, previous, line.whole, span, points, layout, edit tally)
    return Corrected { line: Line { whole, root, revision }, tally }
  }

  var link = if lowest.link.kind is :leaf(_) {
    mend_leaf(edit writer, lowest, span, points, edit tally)
  } else {
    var previous = StoredTree.of(lowest.stretch, lowest.link)
    previous.learn(lowest.stretch, lowest.branch)
    refile(edit writer, previous, lowest.stretch, span, points, layout, edit tally)
      else panic("the new points are inside the stretch")
  }

  if link.address == lowest.link.address {
    return Corrected { line: Line { ..line, revision }, tally }
  }

  var below = lowest.stretch.span()
  while stops.pop() is some(above) {
    Stop { stretch, branch: page, .. } = take above
    var branch = take page
    descent.relink(edit branch, below, link, growth)
    link = writer.write_page(whole_after(stretch, span, points), branch)
    below = stretch.span()
  }

  Corrected { line: Line { whole, root: link, revision }, tally }
}

fn mend_leaf(
  edit writer: Writer,
  stop: Stop,
  span: Span,
  points: [Point],
  edit tally: Tally,
) -> Link {
  var sheet = writer.pages.read_leaf(stop.stretch, stop.link).sheet(more: points.size)
  had = List.filled_by(span.last - span.first + 1, at => sheet.point(span.first - sheet.first + at))
  change = splice.between(span.first, had, points)
  if change.removed + change.added == 0 { return stop.link }

  (from, added) = (change.start - sheet.first, points[change.start - span.first..][..change.added])
  sheet.xs.replace_range(from, from + change.removed, added.map(point => point.x))
  sheet.ys.replace_range(from, from + change.removed, added.map(point => point.y))
  choices = sheet.choices.take()
  mending.rank(edit sheet, change, [Former { first: sheet.first, choices }], edit tally)
  writer.write_leaf(sheet)
}

// Returns the new link for `whole`, which is an old stretch that has the span.
fn refile(
  edit writer: Writer,
  take previous: StoredTree,
  whole: Stretch,
  span: Span,
  points: [Point],
  layout: Layout,
  edit tally: Tally,
) -> Link? {
  change =
    splice.between(span.first, old_points(edit writer.pages, edit previous, whole, span), points)
  var indexer = Indexer { stored: previous, splice: change, bucket_points: layout.bucket_points }
  index = indexer.index_whole(
    edit writer.pages,
    whole,
    points[change.start - span.first..][..change.added],
  )
  var ranker = Reranker { indexer, index, tally }
  link = filing.file(edit writer, edit ranker, whole_after(whole, span, points), layout)
  tally = ranker.tally
  link
}

pub fn size_after(line: Line, span: Span, points: [Point]) -> Int {
  line.size() - (span.last - span.first + 1) + points.size
}

// What becomes of an old stretch that has the span.
fn whole_after(whole: Stretch, span: Span, points: [Point]) -> Stretch {
  (first, last) = (whole.first, whole.last)
  Stretch {
    first: Vertex {
      ..first,
      point: if span.first == first.number { points[0] } else { first.point },
    },
    last: Vertex {
      number: last.number - (span.last - span.first + 1) + points.size,
      point: if span.last == last.number { points[points.size - 1] } else { last.point },
    },
  }
}

// This reads every page that a change to these points could touch.
fn old_points(
  edit pages: PageFile,
  edit previous: StoredTree,
  whole: Stretch,
  span: Span,
) -> List<Point> {
  var points: List<Point> = if span.first == whole.first.number { [whole.first.point] } else { [] }
  for piece in previous.pieces(
    edit pages,
    whole,
    (each, _) => each.first <= span.last and each.last >= span.first,
  ) {
    (first, last) = (max(piece.first.number + 1, span.first), min(piece.last.number - 1, span.last))
    if first <= last and previous.leaf(edit pages, piece) is some(sheet) {
      for number in first..=last { points.push(sheet.point(number - sheet.first)) }
    }

    if span.first <= piece.last.number <= span.last { points.push(piece.last.point) }
  }

  points
}

type Reranker {
  indexer: Indexer,
  index: Index,  // of the corrected stretch
  tally: Tally,
}

Reranker is Ranker {
  fn split(edit self, edit pages: PageFile, stretch: Stretch) -> Split {
    change = @indexer.splice
    if change.old_stretch(stretch) is some(was)
        and @indexer.stored.split(edit pages, was) is some(old_split)
        and change.new_number(old_split.vertex.number) is some(number) {
      vertex = Vertex { ..old_split.vertex, number }
      if not change.touches(was.span()) { return Split { ..old_split, vertex } }

      // It has already beaten the other old points, so only an added one can take its place.
      if not old_split.is_repeated {
        @tally.rechecked += 1
        return @run_search(
          edit pages,
          Search.challenge(stretch, vertex, change.start, change.added),
        )
      }
    }

    @tally.reranked += 1
    @run_search(edit pages, Search(stretch))
  }

  fn keep_page(edit self, stretch: Stretch) -> Link? {
    span = (try @indexer.splice.old_stretch(stretch)).span()
    if @indexer.splice.touches(span) { return none }

    @indexer.stored.links.get(span)
  }

  fn sheet(edit self, edit pages: PageFile, stretch: Stretch) -> Sheet? {
    if @index.has_corner_inside(stretch.span(), unread => @indexer.index_page(edit pages, unread)) {
      return none
    }

    var gathered = @index.gather(stretch, unread => @indexer.index_page(edit pages, unread))
    formers =
      gathered.sources.map(source => Former { first: source.first, choices: source.choices })
    mending.rank(edit gathered.sheet, @indexer.splice, formers, edit @tally)
    take gathered.sheet
  }
}

fn Reranker.run_search(edit self, edit pages: PageFile, take search: Search) -> Split {
  search.finish_reading(edit @index, unread => @indexer.index_page(edit pages, unread))
}
