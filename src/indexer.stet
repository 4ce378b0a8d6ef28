// Indexes a stored line's points for a search, which reads their pages only as it needs them.
import ./filing { Layout }
import ./geometry { Point }
import ./page_file { PageFile }
import ./ranking { Stretch, Vertex }
import ./search { Index, Parts }
import ./section { Section }
import ./sheet { Sheet }
import ./splice { Splice, no_change }
import ./stored_tree { StoredTree }

// During a correction, the points that its splice removes are left out, and the others are indexed
// by their new numbers. A view has no splice, and gets each point by its stored number.
pub data Indexer {
  stored: StoredTree = StoredTree(),
  splice: Splice = no_change,
  bucket_points: Size = Layout {}.bucket_points,
}

// Indexes a corrected stretch: its stored points that stay, and those that the splice adds.
pub fn Indexer.index_whole(
  edit self,
  edit pages: PageFile,
  whole: Stretch,
  added: [Point],
) -> Index {
  var parts = Parts(@bucket_points)
  @add_vertex(edit parts, whole.first)
  @add_inside(edit pages, edit parts, whole, whole.inner_count() + 1)
  @add_vertex(edit parts, whole.last)
  parts.add_points(@splice.start, added)
  parts.finish()
}

// Indexes sections that follow one another, without the first one's first point.
pub fn Indexer.index_sections(edit self, edit pages: PageFile, sections: [Section]) -> Index {
  var parts = Parts(@bucket_points)
  for section in sections {
    @stored.learn(section.stretch, section.branch)
    @add_inside(edit pages, edit parts, section.stretch, section.stretch.inner_count() + 1)
    @add_vertex(edit parts, section.stretch.last)
  }

  parts.finish()
}

// Indexes a page that a search has to look into. It reads on until what's left unread is in pieces
// of half the size, which keeps the index balanced even where the hierarchy isn't.
pub fn Indexer.index_page(edit self, edit pages: PageFile, old_stretch: Stretch) -> Index {
  var parts = Parts(@bucket_points)
  if @stored.leaf(edit pages, old_stretch) is some(sheet) {
    @add_leaf(edit parts, sheet)
  } else {
    @add_inside(edit pages, edit parts, old_stretch, old_stretch.inner_count() / 2)
  }

  parts.finish()
}

fn Indexer.add_inside(
  edit self,
  edit pages: PageFile,
  edit parts: Parts,
  old_stretch: Stretch,
  longest_unread: Int,
) {
  change = @splice
  pieces = @stored.pieces(edit pages, old_stretch, (span, link) => {
    link is none or change.touches(span) or span.last - span.first > longest_unread
  })

  for at, piece in pieces {
    if at > 0 { @add_vertex(edit parts, piece.first) }
    if change.touches(piece.span()) and @stored.leaf(edit pages, piece) is some(sheet) {
      @add_leaf(edit parts, sheet)
    } else if @stored.links.get(piece.span()) is some(link) {
      first = change.new_number(piece.first.number + 1) else panic("an unread page is untouched")
      parts.add_unread(first, piece, link)
    }
  }
}

// Adds the points inside a leaf that come before the splice, and those that come after it.
fn Indexer.add_leaf(self, edit parts: Parts, sheet: Frozen<Sheet>) {
  end = sheet.size() - 1
  removed_from = (@splice.start - sheet.first).clamp(1, end)
  removed_to = (@splice.start + @splice.removed - sheet.first).clamp(1, end)
  for (from, to) in [(1, removed_from), (removed_to, end)] {
    if from < to and @splice.new_number(sheet.first + from) is some(first) {
      parts.add_strips(first, sheet, from, to)
    }
  }
}

fn Indexer.add_vertex(self, edit parts: Parts, vertex: Vertex) {
  if @splice.new_number(vertex.number) is some(number) { parts.add_point(number, vertex.point) }
}
