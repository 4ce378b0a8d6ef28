// A line's hierarchy as it's stored. It's read a page at a time, as it's needed, and remembered by
// stretch.
import ./page { Branch, Link }
import ./page_file { PageFile }
import ./ranking { Span, Split, Stretch }
import ./sheet { Sheet }

pub type StoredTree {
  splits: Map<Span, Split>,  // those in tree pages
  pub readonly links: Map<Span, Link>,
  leaves: Map<Span, Frozen<Sheet>>,
}

// It knows nothing until it learns a branch.
pub fn StoredTree.new() -> StoredTree { StoredTree { splits: Map(), links: Map(), leaves: Map() } }

pub fn StoredTree.of(whole: Stretch, root: Link?) -> StoredTree {
  var tree = StoredTree()
  if root is some(link) { tree.links[whole.span()] = link }
  tree
}

// Takes in a page that has been read.
pub fn StoredTree.learn(edit self, stretch: Stretch, branch: Branch) {
  match branch {
    :empty => {}
    :stored(link) => @links[stretch.span()] = link
    :split(split, before, after) => {
      @splits[stretch.span()] = split
      @learn(stretch.until(split.vertex), before)
      @learn(stretch.since(split.vertex), after)
    }
  }
}

pub fn StoredTree.is_leaf(self, span: Span) -> Bool { @links.get(span)?.kind is some(:leaf(_)) }

// Returns none unless the stretch was a leaf page.
pub fn StoredTree.leaf(edit self, edit pages: PageFile, stretch: Stretch) -> Frozen<Sheet>? {
  span = stretch.span()
  if @is_leaf(span) and not @leaves.has(span) {
    @leaves[span] = Frozen.of(pages.read_leaf(stretch, @links[span]).sheet())
  }

  @leaves.get(span)
}

// Returns none if the stretch wasn't a branch in a tree page. A branch is a half of the split at
// one of its own ends, so it's known as soon as both of those have been read.
pub fn StoredTree.split(edit self, edit pages: PageFile, stretch: Stretch) -> Split? {
  if not @splits.has(stretch.span())
      and @links.get(stretch.span()) is some(link)
      and link.kind is not :leaf(_) {
    @learn(stretch, pages.read_page(stretch, link))
  }

  @splits.get(stretch.span())
}

// Splits a branch for as long as `divides` says to, but not into a leaf, and returns the pieces in
// order.
pub fn StoredTree.pieces(
  edit self,
  edit pages: PageFile,
  whole: Stretch,
  divides: fn(Span, Link?) -> Bool,
) -> List<Stretch> {
  var pieces = List<Stretch>(), pending: List<Stretch> = [whole]
  while pending.pop() is some(stretch) {
    if stretch.inner_count() > 0
        and divides(stretch.span(), @links.get(stretch.span()))
        and not @is_leaf(stretch.span()) {
      split = @split(edit pages, stretch) else panic("each half of a branch is a branch")
      pending.push(stretch.since(split.vertex))
      pending.push(stretch.until(split.vertex))
    } else {
      pieces.push(stretch)
    }
  }

  pieces
}
