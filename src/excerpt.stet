// The part of a view's segment that's in a stretch. Its shortcut isn't the segment's, so it can
// pass too far from a point that the segment stood for. The stored hierarchy doesn't say which.
import ./agreement { is_branch_of, is_top, trees_agree }
import ./geometry { Point, Shortcut, Tolerance }
import ./indexer { Indexer }
import ./page_file { PageFile }
import ./promise { is_on, is_stretch_of, may_draw, may_draw_run }
import ./ranking { Span, Stretch, Vertex }
import ./scan
import ./search { Index, Search }
import ./section { Section, are_next, push_halves }
import ./view { may_simplify }

part lemmas/excerpt

// Segments of a view that are drawn together. They go from `from` through each of `to`.
pub data Run { from: Vertex, to: List<Vertex> }

// Simplifies the section's part in the span, as if it were a line of its own.
pub fn simplify(
  edit pages: PageFile,
  take section: Section,
  span: Span,
  tolerance: Tolerance,
  surveyed: ProofOnly<List<Point>>,
) -> Run {
  require span.overlaps(section.stretch.span())

  spec segment = (old section).stretch
  spec start = max(span.first, segment.first.number)
  spec end = min(span.last, segment.last.number)
  spec is_sound = surveyed.size <= 1 << 48
    and is_branch_of(surveyed, segment, (old section).branch)
    and may_draw(surveyed, tolerance, segment)
  claim if succeeds and is_sound and trees_agree(surveyed) and searches_agree(surveyed) {
    result.from.number == start
      and (result.to.last() else result.from).number == end
      and may_draw_run(surveyed, tolerance, result.from, result.to)
  }

  parts = parts_within(edit pages, section, span, surveyed)
  whole = Stretch { first: parts[0].stretch.first, last: parts[parts.size - 1].stretch.last }
  proof if is_sound and trees_agree(surveyed) { parts_have_ends(surveyed, parts, start, end) }

  // A search can read every page of a line that's nearly straight, so it's avoided if it can be.
  if parts.all(part => stays_near(part, whole.shortcut(), tolerance, surveyed)) {
    proof if is_sound and trees_agree(surveyed) {
      parts_are_near(surveyed, parts, start, end, whole.shortcut(), tolerance)
    }

    return Run { from: whole.first, to: [whole.last] }
  }

  Run { from: whole.first, to: split_anew(edit pages, parts, whole, tolerance, surveyed) }
}

// The largest of the section's branches that lie in the span, in order.
fn parts_within(
  edit pages: PageFile,
  take whole: Section,
  span: Span,
  surveyed: ProofOnly<List<Point>>,
) -> List<Section> {
  require span.overlaps(whole.stretch.span())

  spec first = (old whole).stretch.first.number
  spec last = (old whole).stretch.last.number
  spec start = max(span.first, first)
  spec end = min(span.last, last)
  spec is_sound =
    surveyed.size <= 1 << 48 and is_branch_of(surveyed, (old whole).stretch, (old whole).branch)
  claim if succeeds and is_sound and trees_agree(surveyed) {
    are_parts(surveyed, result, start, end)
  }

  var parts = List<Section>(), pending: List<Section> = [whole]
  spec var reached = first
  while pending.pop() is some(section) {
    invariant if is_sound and trees_agree(surveyed) {
      first <= reached
        and are_next(surveyed, pending, reached, last)
        and are_parts(surveyed, parts, start, min(max(reached, start), end))
    }

    spec reached = section.stretch.last.number
    if not span.overlaps(section.stretch.span()) { continue }

    if span.covers(section.stretch.span()) {
      parts.push(section)
    } else {
      halves = section.divide(edit pages)
      spec reached = halves.before.stretch.first.number
      prove if is_sound and trees_agree(surveyed) {
        is_branch_of(surveyed, halves.before.stretch, halves.before.branch)
          and is_branch_of(surveyed, halves.after.stretch, halves.after.branch)
      }

      proof push_halves(surveyed, pending, halves, last)
      pending.push(halves.after)
      pending.push(halves.before)
    }
  }

  parts
}

// Whether it's plain from a section's ends and its top that it's all within the tolerance.
fn stays_near(
  section: Section,
  shortcut: Shortcut,
  tolerance: Tolerance,
  surveyed: ProofOnly<List<Point>>,
) -> Bool {
  spec is_sound = is_branch_of(surveyed, section.stretch, section.branch)
  claim if result and is_sound { is_near(surveyed, section.stretch, shortcut, tolerance) }

  own = section.stretch.shortcut()
  top = section.branch.top() else Point { ..own.from, is_corner: false }

  // Floats only guess how far it strays from its own shortcut, and that's then checked exactly.
  guess = scan.squared_distance(own, top).sqrt() * 1.001 + 1.0
  stray = guess.to_int(low: 0, high: tolerance) else return false
  is_clear = may_simplify(section.stretch, top, stray)
    and shortcut.passes_within(tolerance - stray, own.from)
    and shortcut.passes_within(tolerance - stray, own.to)
  proof if is_clear and is_sound {
    part_is_near(surveyed, section.stretch, shortcut, stray, tolerance)
  }

  is_clear
}

// Returns the points that are kept after the first. The parts make up the whole, which isn't a
// branch of the stored hierarchy, so its splits have to be searched for. An index of the parts lets
// a search pass over most of their pages unread.
fn split_anew(
  edit pages: PageFile,
  parts: [Section],
  whole: Stretch,
  tolerance: Tolerance,
  surveyed: ProofOnly<List<Point>>,
) -> List<Vertex> {
  claim if succeeds and is_stretch_of(surveyed, whole) and searches_agree(surveyed) {
    (result.last() else whole.first) == whole.last
      and may_draw_run(surveyed, tolerance, whole.first, result)
  }

  var indexer = Indexer {}
  var index = indexer.index_sections(edit pages, parts)
  var kept = List<Vertex>(), pending: List<Stretch> = [whole]
  while pending.pop() is some(stretch) {
    invariant if is_stretch_of(surveyed, whole) and searches_agree(surveyed) {
      are_next_stretches(surveyed, pending, kept.last() else whole.first, whole.last)
        and may_draw_run(surveyed, tolerance, whole.first, kept)
    }

    if stretch.inner_count() > 0 {
      top = find_top(edit pages, edit indexer, edit index, stretch)
      if not may_simplify(stretch, top.point, tolerance) {
        proof push_stretches(surveyed, pending, stretch, top, whole.last)
        pending.push(stretch.since(top))
        pending.push(stretch.until(top))
        continue
      }
    }

    kept.push(stretch.last)
  }

  kept
}

fn find_top(
  edit pages: PageFile,
  edit indexer: Indexer,
  edit index: Index,
  stretch: Stretch,
) -> Vertex {
  Search(stretch)
    .finish_reading(edit index, unread => indexer.index_page(edit pages, unread)).vertex
}
