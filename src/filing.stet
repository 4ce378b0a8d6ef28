// Files a hierarchy in pages. A stretch with no corner inside it goes whole into a leaf page, if it
// fits. A longer one gets an upper page, with its most important splits, and what's left of it is
// filed in the pages below.
import io
import ./damage { Damaged }
import ./page { Branch, Link }
import ./page_file { PageFile }
import ./ranking { Span, Split, Stretch }
import ./scan
import ./sheet { Sheet }
import ./writer { Writer }

// Tests use smaller numbers, to get many pages from a few points.
pub data Layout {
  leaf_points: Size = 8192,  // the most in a leaf page, which makes about 60 KB
  tree_points: Size = 128,   // the most in a tree page that holds all of a stretch with corners
  upper_points: Size = 64,   // the most in an upper page, which makes up to 15 KB with its links
  bucket_points: Size = 32,  // the most vertices that a search measures together
}

// Where the splits come from.
pub trait Ranker {
  split(edit self, edit pages: PageFile, stretch: Stretch) -> Split fails Damaged | io.Error

  // Returns a page that already holds this stretch's hierarchy. The caller has to link to it.
  keep_page(edit self, stretch: Stretch) -> Link?

  // Returns the stretch's points, ranked, unless there's a corner inside it.
  sheet(edit self, edit pages: PageFile, stretch: Stretch) -> Sheet? fails Damaged | io.Error
}

// Writes a stretch's pages, and returns the link to the top one.
pub fn file<R: Ranker>(
  edit writer: Writer,
  edit ranker: R,
  whole: Stretch,
  layout: Layout,
) -> Link? {
  if whole.inner_count() == 0 { return none }
  if file_at_once(edit writer, edit ranker, whole, layout) is some(link) { return link }

  // A page is written after those that it links to.
  var draft =
    plan(edit writer, edit ranker, Candidate(whole, ranker.split(edit writer.pages, whole)), layout)
  var above = List<Draft>()
  loop {
    if draft.waiting.pop() is some(next) {
      above.push(replace(edit draft, plan(edit writer, edit ranker, next, layout)))
      continue
    }

    stretch = draft.stretch
    link = writer.write_page(stretch, draft.branch(stretch))
    draft = above.pop() else return link
    draft.links[stretch.span()] = link
  }
}

// Returns none if the stretch needs a new upper page.
fn file_at_once<R: Ranker>(
  edit writer: Writer,
  edit ranker: R,
  stretch: Stretch,
  layout: Layout,
) -> Link? {
  if ranker.keep_page(stretch) is some(link) { return link }
  if stretch.inner_count() <= layout.leaf_points
      and ranker.sheet(edit writer.pages, stretch) is some(sheet) {
    return writer.write_leaf(sheet)
  }

  if stretch.inner_count() > layout.tree_points { return none }

  branch = whole_branch(edit writer.pages, edit ranker, stretch)
  writer.write_page(stretch, branch)
}

fn whole_branch<R: Ranker>(edit pages: PageFile, edit ranker: R, stretch: Stretch) -> Branch {
  if stretch.inner_count() == 0 { return :empty }

  split = ranker.split(edit pages, stretch)
  before = whole_branch(edit pages, edit ranker, stretch.until(split.vertex))
  after = whole_branch(edit pages, edit ranker, stretch.since(split.vertex))
  :split(split, before, after)
}

// A split that needs a place in an upper page.
type Candidate { stretch: Stretch, split: Split, distance: F64 }

fn Candidate.new(stretch: Stretch, split: Split) -> Candidate {
  Candidate {
    stretch,
    split,
    distance: scan.squared_distance(stretch.shortcut(), split.vertex.point),
  }
}

fn is_more_important(a: Candidate, b: Candidate) -> Bool {
  is_corner = a.split.vertex.point.is_corner
  if is_corner == b.split.vertex.point.is_corner { a.distance > b.distance } else { is_corner }
}

// An upper page that's yet to be written. Each waiting split will head a page below it.
type Draft {
  stretch: Stretch,
  splits: Map<Span, Split>,
  links: Map<Span, Link>,
  waiting: List<Candidate>,
}

fn plan<R: Ranker>(edit writer: Writer, edit ranker: R, top: Candidate, layout: Layout) -> Draft {
  var splits = Map<Span, Split>(), links = Map<Span, Link>()
  var candidates = Heap.of([top], is_more_important)
  while splits.size < layout.upper_points and candidates.pop(is_more_important) is some(best) {
    splits[best.stretch.span()] = best.split
    for half in [best.stretch.until(best.split.vertex), best.stretch.since(best.split.vertex)] {
      if half.inner_count() == 0 { continue }
      if file_at_once(edit writer, edit ranker, half, layout) is some(link) {
        links[half.span()] = link
      } else {
        candidates.push(Candidate(half, ranker.split(edit writer.pages, half)), is_more_important)
      }
    }
  }

  Draft { stretch: top.stretch, splits, links, waiting: candidates.into_list() }
}

fn Draft.branch(self, stretch: Stretch) -> Branch {
  if stretch.inner_count() == 0 { return :empty }
  if @links.get(stretch.span()) is some(link) { return :stored(link) }

  split = @splits[stretch.span()]
  :split(split, @branch(stretch.until(split.vertex)), @branch(stretch.since(split.vertex)))
}
