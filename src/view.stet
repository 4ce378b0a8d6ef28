// Simplifies a stored line, going down its hierarchy only as far as a request needs.
import io
import ./catalog { Line }
import ./geometry { Bounds, Point, Tolerance }
import ./ranking { Stretch }
import ./store { Damaged, Section, Store }

pub data Request { tolerance: Tolerance = 0, window: Bounds? = none }

// Whether a stretch can be drawn as its shortcut, given the point that splits it.
fn may_simplify(stretch: Stretch, top: Point, tolerance: Tolerance) -> Bool {
  claim if tolerance == 0 { not result }

  // Nothing that ranks below the top is lost if it's a corner, or lies beyond the tolerance.
  claim every point: Point {
    if result and stretch.yields(point, top) {
      not point.is_corner and stretch.shortcut().is_within(tolerance, point)
    }
  }

  // A stretch isn't divided without a reason.
  claim result
    or tolerance == 0
    or top.is_corner
    or not stretch.shortcut().is_within(tolerance, top)

  // Zero asks for the survey itself, including points that lie right on a shortcut.
  tolerance > 0 and not top.is_corner and stretch.shortcut().passes_within(tolerance, top)
}

// Passes `draw` each segment of the simplified line, in order. With a window, it leaves out the
// segments whose stretches can't reach it.
pub fn each_segment<E>(
  edit store: Store,
  line: Line,
  request: Request,
  draw: fn(Stretch) fails E | Damaged | io.Error,
) {
  var pending: List<Section> = [Section.of(line)]
  while pending.pop() is some(section) {
    if request.window is some(window) and not bounds_of(section).meets(window) { continue }

    if section.branch.top() is some(top)
        and not may_simplify(section.stretch, top, request.tolerance) {
      halves = store.divide(section)
      pending.push(halves.after)
      pending.push(halves.before)
    } else if not (request.window is some(window) and passes_by(section, window)) {
      draw(section.stretch)
    }
  }
}

fn bounds_of(section: Section) -> Bounds {
  ends = section.stretch.shortcut()
  section.branch.widen(ends.from.bounds().union(ends.to.bounds()))
}

// A slanting stretch can miss a window that its rectangle overlaps. Only ask this of a section with
// no corners inside it, whose top is therefore its farthest point.
fn passes_by(section: Section, window: Bounds) -> Bool {
  shortcut = section.stretch.shortcut()
  shortcut.clears(window, shortcut.deviation(section.branch.top() else shortcut.from))
}
