// Files a new line as its points arrive. Corners rank above all other points, so a *leg*, which
// runs from one corner or end to the next, is a branch whatever the rest of the line holds. A long
// leg is filed by itself, and then its points are no longer needed.
import ./catalog { Line }
import ./filing { Layout, Ranker }
import ./page { Link }
import ./page_file { PageFile }
import ./ranking { Span, Split, Stretch }
import ./search { Index, Parts, Search, nothing_unread }
import ./sheet { Sheet }
import ./sieve
import ./writer { Writer }

pub unique type Intake {
  layout: Layout,
  ends: Stretch? = none,  // the line's first point, and the last that has been taken
  loose: Parts,           // the corners, and the points of short legs
  waiting: List<Leg> = [],
  pub readonly waiting_points: Size = 0,
  filed: Map<Span, Link> = Map(),
}

type Leg { stretch: Stretch, sheet: Sheet }

pub fn Intake.new(layout: Layout = Layout {}) -> Intake {
  Intake { layout, loose: Parts(layout.bucket_points) }
}

// Takes the leg that's on the sheet, and leaves its last point there to begin the next.
pub fn Intake.end_leg(edit self, edit sheet: Sheet, at_corner: Bool) {
  if sheet.size() == 0 or (sheet.size() == 1 and @ends is not none) { return }

  var last = sheet.vertex(sheet.size() - 1)
  last.point.is_corner = at_corner
  first = @ends?.last else if sheet.size() == 1 { last } else { sheet.vertex(0) }
  @ends = Stretch { first: @ends?.first else first, last }

  stretch = Stretch { first, last }
  if stretch.inner_count() > @layout.tree_points {
    next = Sheet.starting(last, 1)
    @waiting.push(Leg { stretch, sheet: replace(edit sheet, next) })
    @waiting_points += stretch.inner_count()
  } else {
    for at in 1..sheet.size() - 1 { @loose.add_point(sheet.first + at, sheet.point(at)) }
    sheet.restart(last)
  }

  @loose.add_point(last.number, last.point)
}

// The number of points that have been taken.
pub fn Intake.size(self) -> Size { @ends?.last.number else 0 }

// Files the long legs that have been taken. `next` is the sheet that `end_leg` left, which gets the
// room that one of them had.
pub fn Intake.file_waiting(edit self, edit writer: Writer, edit next: Sheet) {
  for leg in take @waiting.take() {
    Leg { stretch, sheet: points } = take leg
    var sheet = take points
    @filed[stretch.span()] = file_leg(edit writer, stretch, edit sheet, @layout)
    if next.size() == 1 {
      sheet.restart(next.vertex(0))
      next = sheet
    }
  }

  @waiting_points = 0
}

fn file_leg(edit writer: Writer, stretch: Stretch, edit sheet: Sheet, layout: Layout) -> Link {
  if stretch.inner_count() <= layout.leaf_points {
    sieve.rank_whole(edit sheet)
    return writer.write_leaf(sheet)
  }

  frozen = Frozen.of(replace(edit sheet, Sheet {}))
  var parts = Parts(layout.bucket_points)
  parts.add_strips(stretch.first.number + 1, frozen, 1, frozen.size() - 1)
  var ranker = FreshRanker { index: parts.finish(), filed: Map() }
  link = filing.file(edit writer, edit ranker, stretch, layout) else panic("a long leg has a page")
  _ = take ranker
  sheet = frozen.into_owned()
  link
}

pub fn Intake.finish(take self, edit writer: Writer) -> Line {
  require @size() >= 2

  var unused = Sheet {}
  @file_waiting(edit writer, edit unused)
  whole = @ends else panic("the line has points")
  var ranker = FreshRanker { index: (take @loose).finish(), filed: take @filed }
  Line { whole, root: filing.file(edit writer, edit ranker, whole, @layout), revision: 1 }
}

// The index lacks the points inside the legs that are filed. A stretch that has one of those also
// has a corner inside it, which outranks them.
type FreshRanker { index: Index, filed: Map<Span, Link> }

FreshRanker is Ranker {
  fn split(edit self, edit _pages: PageFile, stretch: Stretch) -> Split {
    Search(stretch).finish(edit @index)
  }

  fn keep_page(edit self, stretch: Stretch) -> Link? { @filed.swap_remove(stretch.span()) }

  fn sheet(edit self, edit _pages: PageFile, stretch: Stretch) -> Sheet? {
    if @index.has_corner_inside(stretch.span(), _ => nothing_unread()) { return none }

    var gathered = @index.gather(stretch, _ => nothing_unread())
    sieve.rank_whole(edit gathered.sheet)
    take gathered.sheet
  }
}
