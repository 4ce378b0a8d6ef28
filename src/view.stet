// Simplifies a stored line, going down its hierarchy only as far as a request needs.
import io
import ./catalog { Line }
import ./geometry { Bounds, Point, Shortcut, Tolerance }
import ./leaf { Leaf }
import ./ranking { Stretch, Vertex }
import ./scan { Bracket }
import ./sheet { Twig, checked_count }
import ./store { Damaged, Section, Store }

pub data Request { tolerance: Tolerance = 0, window: Bounds? = none }

// Whether a stretch can be drawn as its shortcut, given the point that splits it.
fn may_simplify(stretch: Stretch, top: Point, tolerance: Tolerance) -> Bool {
  claim if tolerance == 0 { not result }

  // Nothing that ranks below the top is lost if it's a corner, or lies beyond the tolerance.
  claim every point: Point {
    if result and stretch.yields(point, top) {
      not point.is_corner and stretch.shortcut().is_within(tolerance, point)
    }
  }

  // A stretch isn't divided without a reason.
  claim result
    or tolerance == 0
    or top.is_corner
    or not stretch.shortcut().is_within(tolerance, top)

  // Zero asks for the survey itself, including points that lie right on a shortcut.
  tolerance > 0 and not top.is_corner and stretch.shortcut().passes_within(tolerance, top)
}

// Passes `draw` the segments of the simplified line in order, several at a time: those that run
// from a vertex through each of a list of others. With a window, it leaves out the segments whose
// stretches can't reach it.
pub fn each_run<E>(
  edit store: Store,
  line: Line,
  request: Request,
  draw: fn(Vertex, [Vertex]) fails E | Damaged | io.Error,
) {
  var pending: List<Section> = [Section.of(line)], kept = List<Vertex>()
  while pending.pop() is some(section) {
    (stretch, top) = (section.stretch, section.branch.top())
    if request.window is some(window) and not bounds_of(section).meets(window) { continue }

    if top is none or (top is some(point) and may_simplify(stretch, point, request.tolerance)) {
      if not (request.window is some(window) and passes_by(stretch.shortcut(), top, window)) {
        draw(stretch.first, [stretch.last])
      }
    } else if section.branch is :stored(link) and link.kind is :leaf(summary) {
      if request.tolerance == 0 {
        draw_survey(store.read_survey(stretch, link.address, summary), request.window, draw)
        continue
      }

      outlines = summary.outlines
      bracket = Bracket(request.tolerance, bounds_of(section))
      if request.window is none and outlines.level_for(bracket) is some(level) {
        var from_page = List<u8>()
        if level > 0 {
          from_page = store.read_outline(link.address, outlines, level)
        }

        kept.clear()
        saved = if level > 0 { from_page[..] } else { outlines.first[..] }
        if outlines.select(level, saved, stretch, bracket, edit kept) {
          kept.push(stretch.last)
          draw(stretch.first, kept)
          continue
        }
      }

      draw_simplified(store.read_leaf(stretch, link), request, bracket, draw)
    } else {
      halves = store.divide(section)
      pending.push(halves.after)
      pending.push(halves.before)
    }
  }
}

// The most segments of a leaf that are drawn together.
const batch_size = 128

// At zero tolerance a leaf's hierarchy isn't needed.
fn draw_survey<E>(leaf: Leaf, window: Bounds?, draw: fn(Vertex, [Vertex]) fails E | Damaged) {
  (first, count) = (leaf.stretch.first, leaf.stretch.inner_count())
  var batch = [first; batch_size + 1]
  for skipped in 0..count by batch_size {
    size = min(batch_size, count - skipped)
    before = copy batch[0].point
    if window is some(bounds) and leaf.pass_by(skipped, before, size, bounds) is some(point) {
      batch[0] = Vertex { number: first.number + skipped + size, point }
      continue
    }

    leaf.each_point(skipped, before, size, (at, x, y) => {
      batch[at + 1] = Vertex { number: first.number + skipped + at + 1, point: Point { x, y } }
    })

    draw_touching(batch[..=size], window, draw)
    batch[0] = batch[size]
  }

  draw_touching([batch[0], leaf.stretch.last], window, draw)
}

// Draws the surveyed segments between these vertices that touch any window.
fn draw_touching<E>(
  vertices: [Vertex],
  window: Bounds?,
  draw: fn(Vertex, [Vertex]) fails E | Damaged,
) {
  some(bounds) = window else return draw(vertices[0], vertices[1..])
  var start: Size = 0
  for end in 1..=vertices.size {
    if end < vertices.size and touches(vertices[end - 1].point, vertices[end].point, bounds) {
      continue
    }

    if end - start > 1 { draw(vertices[start], vertices[start + 1..end]) }
    start = end
  }
}

inline fn touches(from: Point, to: Point, window: Bounds) -> Bool {
  claim if window.has(from) or window.has(to) { result }

  from.bounds().union(to.bounds()).meets(window)
    and (to.bounds().meets(window) or not passes_by(Shortcut { from, to }, none, window))
}

fn draw_simplified<E>(
  leaf: Leaf,
  request: Request,
  bracket: Bracket,
  draw: fn(Vertex, [Vertex]) fails E | Damaged,
) {
  (sheet, whole) = (leaf.sheet(), leaf.stretch)
  var pending: List<Twig> = [sheet.whole()], from = whole.first, batch = List<Vertex>()
  while pending.pop() is some(twig) {
    var top: Point? = none
    if twig.inner_count() > 0 {
      count = checked_count(sheet.choices[twig.slot], twig.inner_count())
      point = sheet.point(twig.start + count)
      stretch = Stretch { first: sheet.vertex(twig.start), last: sheet.vertex(twig.end) }
      distance = scan.squared_distance(stretch.shortcut(), point)
      if distance > bracket.far
          or (distance > bracket.near and not may_simplify(stretch, point, request.tolerance)) {
        pending.push(twig.after(count))
        pending.push(twig.before(count))
        continue
      }

      top = point
    }

    last = if twig.end == sheet.size() - 1 { whole.last } else { sheet.vertex(twig.end) }
    is_hidden = request.window is some(window)
      and (not sheet.bounds(twig.start, twig.end + 1).meets(window)
        or passes_by(sheet.shortcut(twig), top, window))
    if not is_hidden { batch.push(last) }
    if is_hidden or batch.size == batch_size or pending.is_empty() {
      if not batch.is_empty() { draw(from, batch) }
      from = last
      batch.clear()
    }
  }
}

fn bounds_of(section: Section) -> Bounds {
  ends = section.stretch.shortcut()
  section.branch.widen(ends.from.bounds().union(ends.to.bounds()))
}

// A slanting stretch can miss a window that its rectangle overlaps. Only ask this of a stretch with
// no corners inside it, whose top is therefore its farthest point.
fn passes_by(shortcut: Shortcut, top: Point?, window: Bounds) -> Bool {
  claim every point: Point {
    if result and window.has(point) { shortcut.gap(point) > shortcut.gap(top else shortcut.from) }
  }

  shortcut.clears(window, shortcut.deviation(top else shortcut.from))
}
