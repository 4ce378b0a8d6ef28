// The part of a view's segment that's in a stretch. Its shortcut isn't the segment's, so it can
// pass too far from a point that the segment stood for. The stored hierarchy doesn't say which.
import ./filing { Layout }
import ./geometry { Point, Shortcut, Tolerance }
import ./previous { Previous }
import ./ranking { Span, Stretch, Vertex }
import ./scan
import ./search { Search }
import ./splice { Splice }
import ./store { Section, Store }
import ./survivors { Survivors }
import ./view { may_simplify }

// The segments that run from `from` through each of `to`.
pub data Run { from: Vertex, to: List<Vertex> }

// Simplifies the section's part in the span, as if it were a line of its own.
pub fn simplify(edit store: Store, take section: Section, span: Span, tolerance: Tolerance) -> Run {
  parts = parts_within(edit store, section, span)
  whole = Stretch { first: parts[0].stretch.first, last: parts[parts.size - 1].stretch.last }

  // A search can read every page of a line that's nearly straight, so it's avoided if it can be.
  if parts.all(part => stays_near(part, whole.shortcut(), tolerance)) {
    return Run { from: whole.first, to: [whole.last] }
  }

  Run { from: whole.first, to: split_anew(edit store, parts, whole, tolerance) }
}

// The largest of the section's branches that lie in the span, in order.
fn parts_within(edit store: Store, take whole: Section, span: Span) -> List<Section> {
  var parts = List<Section>(), pending: List<Section> = [whole]
  while pending.pop() is some(section) {
    if not span.overlaps(section.stretch.span()) { continue }

    if span.covers(section.stretch.span()) {
      parts.push(section)
    } else {
      halves = store.divide(section)
      pending.push(halves.after)
      pending.push(halves.before)
    }
  }

  parts
}

// Whether it's plain from a section's ends and its top that it's all within the tolerance.
fn stays_near(section: Section, shortcut: Shortcut, tolerance: Tolerance) -> Bool {
  own = section.stretch.shortcut()
  top = section.branch.top() else Point { ..own.from, is_corner: false }

  // Floats only guess how far it strays from its own shortcut, and that's then checked exactly.
  guess = scan.squared_distance(own, top).sqrt() * 1.001 + 1.0
  stray = guess.to_int(low: 0, high: tolerance) else return false
  may_simplify(section.stretch, top, stray)
    and shortcut.passes_within(tolerance - stray, own.from)
    and shortcut.passes_within(tolerance - stray, own.to)
}

// Returns the points that are kept after the first. The parts make up the whole.
fn split_anew(
  edit store: Store,
  parts: [Section],
  whole: Stretch,
  tolerance: Tolerance,
) -> List<Vertex> {
  var stored = Survivors {
    previous: Previous(whole, none),
    splice: Splice { start: 1, removed: 0, added: 0 },
    run_points: Layout {}.run_points,
  }

  var index = stored.index_sections(edit store, parts)
  var kept = List<Vertex>(), pending: List<Stretch> = [whole]
  while pending.pop() is some(stretch) {
    if stretch.inner_count() > 0 {
      top = Search(stretch)
        .finish_reading(edit index, unread => stored.index_page(edit store, unread)).vertex
      if not may_simplify(stretch, top.point, tolerance) {
        pending.push(stretch.since(top))
        pending.push(stretch.until(top))
        continue
      }
    }

    kept.push(stretch.last)
  }

  kept
}
