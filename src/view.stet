// Simplifies a stored line, going down its hierarchy only as far as a request needs.
import io
import ./geometry { Point, Tolerance }
import ./ranking { Stretch }
import ./store { Damaged, Line, Section, Store }

pub data Request { tolerance: Tolerance = 0 }

// Whether a stretch can be drawn as its shortcut, given the point that splits it.
fn may_simplify(stretch: Stretch, top: Point, tolerance: Tolerance) -> Bool {
  // Zero asks for the survey itself, including points that lie right on a shortcut.
  tolerance > 0 and not top.is_corner and stretch.shortcut().passes_within(tolerance, top)
}

// Passes `draw` each segment of the simplified line, in order.
pub fn each_segment<E>(
  edit store: Store,
  line: Line,
  request: Request,
  draw: fn(Stretch) fails E | Damaged | io.Error,
) {
  var pending: List<Section> = [line.section()]
  while pending.pop() is some(section) {
    if section.branch.top() is some(top)
        and not may_simplify(section.stretch, top, request.tolerance) {
      halves = store.divide(section)
      pending.push(halves.after)
      pending.push(halves.before)
    } else {
      draw(section.stretch)
    }
  }
}
